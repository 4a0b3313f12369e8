// All the maps that are saved in one browser.
import json { Json }
import time { Date }
import ./district { District }
import ./journey { Journey }
import ./sheet { Marks }

pub type Atlas { pub readonly journeys: Map<Text, Journey> = Map() }
  // A map only changes by being written in, whatever methods are added later.
  claim every method {
    every seed: Text {
      identical(@journey(seed), (old self).journey(seed)) or any district: District {
        any marks: Marks {
          any day: Date {
            identical(@journey(seed), written((old self).journey(seed), district, marks, day))
          }
        }
      }
    }
  }
  // No map is lost, and nor is a district that was finished on it.
  claim every method {
    every seed, earlier in old @journeys {
      @journeys.has(seed)
        and every place, day in earlier.finished { @journey(seed).finished.get(place) == day }
    }
  }

pub Atlas is Json

pub fn Atlas.new() -> Atlas { Atlas {} }

// Gives none for a save that can't be read.
pub fn Atlas.read(save: Str) -> Atlas? { json.try_decode<Atlas>(save) }

// A map that hasn't been written on isn't saved yet.
pub fn Atlas.journey(self, seed: Str) -> Journey { @journeys.get(seed) else Journey(seed) }

pub fn Atlas.write(edit self, seed: Str, district: District, marks: Marks, today: Date) {
  // The marks go to this seed's map, and every other map stays as it was.
  claim identical(@journey(seed), written((old self).journey(seed), district, marks, today))
  claim every other: Text {
    other == seed or identical(@journeys.get(other), (old @journeys).get(other))
  }

  @journeys.get_or_insert(seed, Journey(seed)).write(district, marks, today)
}

// Has the maps of both, and joins those that they share.
pub fn Atlas.joined_with(self, other: Atlas) -> Atlas {
  claim every seed: Text {
    identical(result.journeys.get(seed), match (@journeys.get(seed), other.journeys.get(seed)) {
      (some(ours), some(theirs)) => some(ours.joined_with(theirs))
      (ours, none) => ours
      (none, theirs) => theirs
    })
  }

  var journeys = copy @journeys
  for seed, theirs in other.journeys {
    journeys[seed] = if @journeys.get(seed) is some(ours) {
      ours.joined_with(theirs)
    } else {
      theirs
    }
  }

  Atlas { journeys }
}

// For the claims, which can't call a method that edits.
fn written(journey: Journey, district: District, marks: Marks, today: Date) -> Journey {
  var after = copy journey
  after.write(district, marks, today)
  after
}

// What's saved is read back as it was, with every map, finished district and mark.
pub proof fn reads_back(atlas: Atlas) { claim json.try_decode<Atlas>(json.encode(atlas)) == atlas }
