// All the maps that are saved in one browser.
import json { Json }
import time { Date }
import ./backup { Backup }
import ./district { District }
import ./filing { DamagedMap, FiledMap, split }
import ./journey { Clash, Journey, taking_in_is_complete }
import ./land { Land, cell_in, district_size }
import ./place { Place, clearing }
import ./sheet { Marks, is_own, sheet_size }

pub type Atlas { pub readonly journeys: Map<Text, Journey> = Map(), damaged: List<DamagedMap> = [] }
  // A map only changes by being written in, or from a backup, whatever methods are added later.
  claim every method except [take_in] {
    every seed: Text {
      identical(@journey(seed), (old self).journey(seed)) or any district: District {
        any marks: Marks {
          any day: Date {
            identical(@journey(seed), written((old self).journey(seed), district, marks, day))
          }
        }
      }
    }
  }
  // No map is lost, and nor is a district that was finished on it.
  claim every method {
    every seed, earlier in old @journeys {
      @journeys.has(seed)
        and every place, day in earlier.finished { @journey(seed).finished.get(place) == day }
    }
  }
  // Nor is what was stored for a damaged map.
  claim every method {
    every map in old @damaged { @keeps(map.seed, map.text) }
  }

pub Atlas is Json { omits_defaults = true }

pub fn Atlas.new() -> Atlas { Atlas {} }

// Judges each map by itself. Gives none for a save that can't be split into maps.
pub fn Atlas.read(text: Str) -> Atlas? {
  // Whatever the save holds, every seed opens a sound map.
  claim if result is some(atlas) {
    every seed: Text { atlas.journey(seed).is_sound_for(seed) }
  }

  // So there's always somewhere to begin, and the page can count the cells of where it opens.
  claim if result is some(atlas) {
    every seed: Text {
      every district: District {
        if district.land == Land(seed) and district.place == clearing {
          atlas.journey(seed).is_open(district) or atlas.journey(seed).finished.has(clearing)
        }
      } and cell_in(atlas.journey(seed).latest, district_size, district_size) returns _
    }
  }

  // Nearly every save has no damage, and needn't be taken apart.
  if json.try_decode<Atlas>(text) is some(atlas) and atlas.is_sound() { return atlas }
  (maps, set_aside) = try split(text)
  sifted(maps, set_aside)
}

fn Atlas.is_sound(self) -> Bool { @journeys.all((seed, journey) => journey.is_sound_for(seed)) }

fn sifted(maps: [FiledMap], set_aside: [DamagedMap]) -> Atlas {
  // A sound map opens as it was left, whatever damaged maps are beside it.
  claim every i, map in maps {
    if map.journey() is some(journey) and is_only_sound_copy(maps, i) {
      result.journeys.get(map.seed) == journey
    }
  }

  // Nothing is opened but sound maps.
  claim result.is_sound()
  claim every seed, _ in result.journeys {
    any map in maps { map.seed == seed and map.journey() is not none }
  }

  // The damaged maps, and no others, are added to those that were set aside before.
  claim result.damaged
    == set_aside + maps.filter(map => map.journey() is none).map(map => map.as_damaged())

  var journeys = Map<Text, Journey>(), damaged: List<DamagedMap> = set_aside
  for map in maps {
    journey = map.journey() else {
      damaged.push(map.as_damaged())
      continue
    }

    journeys[map.seed] = if journeys.get(map.seed) is some(earlier) {
      earlier.joined_with(journey)
    } else {
      journey
    }
  }

  Atlas { journeys, damaged }
}

// Someone who edits a save can file two maps under one seed.
spec fn is_only_sound_copy(maps: [FiledMap], at: Int) -> Bool {
  every i, other in maps {
    i == at or other.seed != maps[at].seed or other.journey() is none
  }
}

fn Atlas.keeps(self, seed: Str, text: Str) -> Bool {
  @damaged.any(map => map.seed == seed and map.text == text)
}

// Whether this seed's map was found damaged, and hasn't been written on or taken in since.
pub fn Atlas.warns_of(self, seed: Str) -> Bool {
  @damaged.any(map => map.seed == seed and not map.is_replaced)
}

// A map that hasn't been written on isn't saved yet.
pub fn Atlas.journey(self, seed: Str) -> Journey { @journeys.get(seed) else Journey(seed) }

pub fn Atlas.write(edit self, seed: Str, district: District, marks: Marks, today: Date) {
  // The marks go to this seed's map, and every other map stays as it was.
  claim identical(@journey(seed), written((old self).journey(seed), district, marks, today))
  claim every other: Text {
    other == seed or identical(@journeys.get(other), (old @journeys).get(other))
  }

  // It ends this map's warning, and no other's.
  claim every other: Text {
    @warns_of(other) == (other != seed and (old self).warns_of(other))
  }

  @journeys.get_or_insert(seed, Journey(seed)).write(district, marks, today)
  for edit map in @damaged {
    if map.seed == seed { map.is_replaced = true }
  }
}

// Takes in a backup's maps, and gives the seeds of those that changed. `yielded` has the
// clashes in which the player chose the backup's sheet.
pub fn Atlas.take_in(edit self, backup: Backup, yielded: [Clash]) -> List<Text> {
  // Each of the backup's maps is taken into this seed's, or taken whole. Others stay as they were.
  claim every seed: Text { is_taken_in(@journeys, old @journeys, backup, yielded, seed) }

  // It gives the seeds of just the maps that are new here, or have gained something.
  claim every seed: Text {
    result.has(seed)
      == (backup.journeys.get(seed) is some(theirs)
        and (not (old @journeys).has(seed) or (old self).journey(seed).gains_from(theirs, yielded)))
  }

  // No mark is lost from a district that stays unfinished, unless that very sheet was given up.
  claim every seed, earlier in old @journeys {
    every place: Place {
      @journey(seed).finished.has(place)
        or keeps_marks(@journey(seed).sheet_at(place), earlier.sheet_at(place))
        or any clash in yielded {
          clash.seed == earlier.seed
            and clash.place == place
            and clash.mine == earlier.sheet_at(place)
        }
    }
  }

  // It ends the warnings of the maps that are taken in, and no other's.
  claim every seed: Text {
    @warns_of(seed) == (not backup.journeys.has(seed) and (old self).warns_of(seed))
  }

  claim if (old self).is_sound() { @is_sound() }

  var changed = List<Text>()
  for seed, theirs in backup.journeys {
    invariant every it: Text {
      if _rest.has(it) {
        identical(@journeys.get(it), (old @journeys).get(it))
      } else {
        is_taken_in(@journeys, old @journeys, backup, yielded, it)
      }
    }

    if @journeys.get(seed) is some(ours) {
      if not ours.news_in(theirs, yielded).changes_map() { continue }
      @journeys[seed] = ours.taking_in(theirs, yielded)
    } else {
      @journeys[seed] = theirs
    }

    changed.push(seed)
  }

  for edit map in @damaged {
    if backup.journeys.has(map.seed) { map.is_replaced = true }
  }

  changed
}

spec fn is_taken_in(
  after: Map<Text, Journey>,
  before: Map<Text, Journey>,
  backup: Backup,
  yielded: [Clash],
  seed: Text,
) -> Bool {
  match (before.get(seed), backup.journeys.get(seed)) {
    (some(ours), some(theirs)) =>
      after.get(seed) is some(combined) and combined.results_from_taking_in(ours, theirs, yielded)
    (ours, none) => identical(after.get(seed), ours)
    (none, theirs) => identical(after.get(seed), theirs)
  }
}

spec fn keeps_marks(later: Marks, earlier: Marks) -> Bool {
  every spot in 0..sheet_size {
    if is_own(spot) and earlier[spot] != :blank { later[spot] == earlier[spot] }
  }
}

// Taking in the same backup again changes nothing, whether the same sheets are chosen or none are.
pub proof fn taking_in_again(atlas: Atlas, backup: Backup, yielded: [Clash], again: [Clash]) {
  require every clash in again { yielded.has(clash) }

  spec once = taken_in(atlas, backup, yielded)
  spec twice = taken_in(once, backup, again)
  claim every seed: Text {
    identical(twice.journeys.get(seed), once.journeys.get(seed))
      and twice.warns_of(seed) == once.warns_of(seed)
  }

  prove every seed, theirs in backup.journeys {
    not once.journey(seed).gains_from(theirs, again)
  } by {
    if atlas.journeys.get(seed) is some(ours) {
      taking_in_is_complete(once.journey(seed), ours, theirs, yielded, again)
    }
  }
}

// An empty browser gets just the backup's maps, exactly as they are.
pub proof fn restores_exactly(backup: Backup, yielded: [Clash]) {
  claim taken_in(Atlas(), backup, yielded).journeys == backup.journeys
}

// Has the maps of both, and joins those that they share.
pub fn Atlas.joined_with(self, other: Atlas) -> Atlas {
  claim every seed: Text {
    identical(result.journeys.get(seed), match (@journeys.get(seed), other.journeys.get(seed)) {
      (some(ours), some(theirs)) => some(ours.joined_with(theirs))
      (ours, none) => ours
      (none, theirs) => theirs
    })
  }

  claim if @is_sound() and other.is_sound() { result.is_sound() }

  // What either has kept of a damaged map is still kept.
  claim every map in @damaged { result.damaged.has(map) }
  claim every map in other.damaged { result.keeps(map.seed, map.text) }

  var journeys = copy @journeys
  for seed, theirs in other.journeys {
    journeys[seed] = if @journeys.get(seed) is some(ours) {
      ours.joined_with(theirs)
    } else {
      theirs
    }
  }

  // Damage that has been taken in before doesn't bring its warning back.
  var damaged = copy @damaged
  damaged.append(other.damaged.filter(map => not @keeps(map.seed, map.text)))
  Atlas { journeys, damaged }
}

// For the claims, which can't call a method that edits.
fn written(journey: Journey, district: District, marks: Marks, today: Date) -> Journey {
  var after = copy journey
  after.write(district, marks, today)
  after
}

fn taken_in(atlas: Atlas, backup: Backup, yielded: [Clash]) -> Atlas {
  var after = copy atlas
  _ = after.take_in(backup, yielded)
  after
}

// What's saved is read back as it was, with every map, finished district and mark.
pub proof fn reads_back(atlas: Atlas) {
  claim json.try_decode<Atlas>(json.encode(atlas)) == atlas
  claim if atlas.is_sound() { Atlas.read(json.encode(atlas)) == atlas }
}
