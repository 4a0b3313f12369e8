// Takes in a backup's copy of a map. Unlike a join, this compares the two copies' sheets, so the
// fuller one is kept, and the player chooses between two that clash.
part of journey

// Two sheets for an unfinished district, each with a mark that the other lacks. It holds the sheets
// themselves, so a choice that was made between them says nothing about any others.
pub data Clash { seed: Text, place: Place, mine: Marks, theirs: Marks }

// What a backup's copy of a map would add to this one.
pub data News { districts: List<Place>, sheets: List<Place>, clashes: List<Clash> }

pub fn News.changes_map(self) -> Bool { not @districts.is_empty() or not @sheets.is_empty() }

// `yielded` has the clashes in which the player chose the backup's sheet.
pub fn Journey.news_in(self, other: Journey, yielded: [Clash]) -> News {
  // Each district is listed once, so the sizes of these lists are the preview's counts.
  claim result.districts.all_distinct(it => it) and result.sheets.all_distinct(it => it)
  claim every place: Place {
    result.districts.has(place) == (other.finished.has(place) and not @finished.has(place))
  }

  claim every place: Place {
    result.sheets.has(place) == @gives_way(other, place, yielded)
  }

  claim result.changes_map() == @gains_from(other, yielded)
  claim every clash: Clash { result.clashes.has(clash) == @clashes_with(other, clash) }

  var sheets = List<Place>(), clashes = List<Clash>()
  for place, theirs in other.drafts {
    invariant sheets.all_distinct(it => it) and every it: Place {
      sheets.has(it) == (@gives_way(other, it, yielded) and not _rest.has(it))
    }

    invariant every it: Clash {
      clashes.has(it) == (@clashes_with(other, it) and not _rest.has(it.place))
    }

    mine = @sheet_at(place)
    if @finished.has(place) or other.finished.has(place) or covers(mine, theirs) { continue }
    clash = Clash { seed: @seed, place, mine, theirs }
    if covers(theirs, mine) or yielded.has(clash) { sheets.push(place) }
    if not covers(theirs, mine) { clashes.push(clash) }
  }

  News {
    districts: other.finished.keys().filter(place => not @finished.has(place)),
    sheets,
    clashes,
  }
}

spec fn Journey.pairing(self, other: Journey, place: Place) -> Clash {
  Clash { seed: @seed, place, mine: @sheet_at(place), theirs: other.sheet_at(place) }
}

spec fn Journey.clashes_with(self, other: Journey, pair: Clash) -> Bool {
  pair == @pairing(other, pair.place)
    and not @finished.has(pair.place)
    and not other.finished.has(pair.place)
    and not covers(pair.mine, pair.theirs)
    and not covers(pair.theirs, pair.mine)
}

// The backup's sheet has a mark that this one lacks, and either has all of this one's or was
// chosen.
spec fn Journey.gives_way(self, other: Journey, place: Place, yielded: [Clash]) -> Bool {
  pair = @pairing(other, place)
  not @finished.has(place)
    and not other.finished.has(place)
    and not covers(pair.mine, pair.theirs)
    and (covers(pair.theirs, pair.mine) or yielded.has(pair))
}

pub spec fn Journey.gains_from(self, other: Journey, yielded: [Clash]) -> Bool {
  any place: Place {
    (other.finished.has(place) and not @finished.has(place)) or @gives_way(other, place, yielded)
  }
}

// A district that's finished in either is finished, with my date first, and any other has one whole
// sheet or the other. If nothing is gained, the map is exactly as it was.
pub spec fn Journey.results_from_taking_in(
  self,
  mine: Journey,
  theirs: Journey,
  yielded: [Clash],
) -> Bool {
  if not mine.gains_from(theirs, yielded) { return identical(self, mine) }
  @seed == mine.seed and @latest == theirs.latest and every place: Place {
    if mine.finished.has(place) {
      @finished.get(place) == mine.finished.get(place)
        and @drafts.get(place) == mine.drafts.get(place)
    } else if theirs.finished.has(place) {
      @finished.get(place) == theirs.finished.get(place) and not @drafts.has(place)
    } else if mine.gives_way(theirs, place, yielded) {
      not @finished.has(place) and @drafts.get(place) == theirs.drafts.get(place)
    } else {
      not @finished.has(place) and @drafts.get(place) == mine.drafts.get(place)
    }
  }
}

// This map, with the news from a backup's copy of it.
pub fn Journey.taking_in(self, other: Journey, yielded: [Clash]) -> Journey {
  claim result.results_from_taking_in(self, other, yielded)
  claim if @is_sound_for(@seed) and other.is_sound_for(@seed) { result.is_sound_for(@seed) }

  news = @news_in(other, yielded)
  if not news.changes_map() { return self }
  var finished = @finished, drafts = @drafts
  for i, place in news.districts {
    invariant every it: Place {
      if news.districts[..i].has(it) {
        finished.get(it) == other.finished.get(it) and not drafts.has(it)
      } else {
        finished.get(it) == @finished.get(it) and drafts.get(it) == @drafts.get(it)
      }
    }

    finished[place] = other.finished[place]
    _ = drafts.swap_remove(place)
  }

  spec kept = drafts
  for i, place in news.sheets {
    invariant every it: Place {
      drafts.get(it) == if news.sheets[..i].has(it) { other.drafts.get(it) } else { kept.get(it) }
    }

    prove @gives_way(other, place, yielded)
    prove other.drafts.get(place) == other.sheet_at(place)
    drafts[place] = other.sheet_at(place)
  }

  Journey { ..self, finished, drafts, latest: other.latest }
}

// A backup's copy has nothing more to give, unless another of its sheets is chosen.
pub proof fn taking_in_is_complete(
  after: Journey,
  mine: Journey,
  theirs: Journey,
  yielded: [Clash],
  again: [Clash],
) {
  require after.results_from_taking_in(mine, theirs, yielded)
    and every clash in again { yielded.has(clash) }

  claim not after.gains_from(theirs, again)
}

// A map that has taken in another that was made by playing is as good as one that was.
pub proof fn taking_in_is_like_play(
  after: Journey,
  mine: Journey,
  theirs: Journey,
  yielded: [Clash],
) {
  require after.results_from_taking_in(mine, theirs, yielded) and mine.seed == theirs.seed

  claim if mine.is_earned() and theirs.is_earned() { after.is_earned() }
  claim if mine.is_plausible() and theirs.is_plausible() { after.is_plausible() }

  pigeonhole(mine.finished.keys(), place => place, after.finished.keys())
  pigeonhole(theirs.finished.keys(), place => place, after.finished.keys())
}
