// Joins two copies of a map without asking the player: those of the two saves, or two that a file
// has under one seed. taking_in.stet has the other way to combine them, which is for a backup.
part of journey

// Adds what was done on another copy of this map. Where both have something, this one's is kept.
pub fn Journey.joined_with(self, other: Journey) -> Journey {
  claim result.seed == @seed and result.latest == @latest
  claim every place: Place {
    result.finished.get(place)
      == (if @finished.has(place) { @finished.get(place) } else { other.finished.get(place) })
  }

  claim every place: Place {
    result.drafts.get(place)
      == if @drafts.has(place) or @finished.has(place) {
        @drafts.get(place)
      } else {
        other.drafts.get(place)
      }
  }

  var finished = @finished, drafts = @drafts
  for place, day in other.finished {
    if not @finished.has(place) { finished[place] = day }
  }

  for place, marks in other.drafts {
    if not @drafts.has(place) and not @finished.has(place) { drafts[place] = marks }
  }

  Journey { ..self, finished, drafts }
}

// Two copies of a map have finished at least as many districts between them as either has.
pub proof fn joining_is_earned(one: Journey, other: Journey) {
  require one.is_earned() and other.is_earned()

  spec joined = one.joined_with(other)
  claim joined.is_earned()

  pigeonhole(one.finished.keys(), place => place, joined.finished.keys())
  pigeonhole(other.finished.keys(), place => place, joined.finished.keys())
}

// Nor does joining the two saves give a backup any reason to leave a map out.
pub proof fn joining_is_plausible(one: Journey, other: Journey) {
  require one.seed == other.seed and one.is_plausible() and other.is_plausible()

  spec joined = one.joined_with(other)
  claim joined.is_plausible()

  reach_only_grows(one.finished, joined.finished)
  reach_only_grows(other.finished, joined.finished)
  prove joined.is_connected()
}
