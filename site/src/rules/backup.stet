// The backup file, whose format README.md gives.
import json { Json, RawJson }
import time { Date }
import ./filing { FiledMap, maps_in }
import ./journey { Journey, joining_is_plausible }
import ./reach { reach_only_grows }
import ./seed { seed_from }

const format_name = "endless-pencil-puzzle-backup"
const present_version = 1

data Contents { format: Text, version: Int, journeys: Map<Text, Journey> }
Contents is Json { is_saved = true }

pub fn backup_text(journeys: Map<Text, Journey>) -> Text {
  json.encode(Contents { format: format_name, version: present_version, journeys })
}

// Why a whole file is refused.
pub type Refusal = not_a_backup | cut_short | later_version

// Why one map is left out.
pub type Fault = damaged | odd_seed | out_of_reach | solved_sheet
pub data LeftOut { seed: Text, fault: Fault }

// A file that has been opened. Only this module can make one, so its maps have all been judged.
pub type Backup {
  pub readonly journeys: Map<Text, Journey>,
  pub readonly left_out: List<LeftOut> = [],
}
  claim every seed, journey in @journeys { journey.is_sound_for(seed) }

// What every version has. The rest is left unread, since a later one may have changed it.
data Label is Json { format: Text, version: Int, journeys: RawJson? }

pub fn Backup.read(text: Str) -> Backup fails Refusal {
  // Whatever the file holds, no map gets in that should be left out.
  claim if succeeds {
    every seed, journey in result.journeys { passes(journey, seed) }
  }

  // A file whose maps all pass is opened whole.
  claim if json.try_decode<Contents>(text) is some(contents) and contents.is_faultless() {
    succeeds and result.journeys == contents.journeys and result.left_out == []
  }

  // Nearly every backup has nothing wrong, and needn't be taken apart.
  if json.try_decode<Contents>(text) is some(contents)
      and contents.format == format_name
      and contents.version == present_version
      and contents.journeys.all((seed, journey) => fault_in(journey, seed) is none) {
    return Backup { journeys: contents.journeys }
  }

  label = json.try_decode<Label>(text)
    else fail if text.contains(format_name) { Refusal.cut_short } else { Refusal.not_a_backup }
  if label.format != format_name or label.version < 1 { fail Refusal.not_a_backup }
  if label.version > present_version { fail Refusal.later_version }
  maps = maps_in(label.journeys else fail Refusal.not_a_backup) catch json.Error(_) {
    fail Refusal.not_a_backup
  }

  judged(maps)
}

// A backup of maps that were made by playing is never refused, and has them all as they were. A
// new map is earned and plausible, and stays so when it's written in, or joins or takes in another
// that is.
pub proof fn played_maps_come_back(journeys: Map<Text, Journey>) {
  require every seed, journey in journeys {
    journey.seed == seed
      and seed_from(seed) == seed
      and journey.is_earned()
      and journey.is_plausible()
      and journey.finished.size <= 1_000_000
  }

  claim if opened(backup_text(journeys)) returns backup {
    backup is some(it) and it.journeys == journeys and it.left_out == []
  }

  prove json.try_decode<Contents>(backup_text(journeys))
    == Contents { format: format_name, version: present_version, journeys }

  if json.try_decode<Contents>(backup_text(journeys)) is some(contents) {
    prove every seed, journey in contents.journeys { passes(journey, seed) } by {
      copy_passes(journey, journeys[seed], seed)
    }

    prove contents.journeys == journeys and contents.is_faultless()
  }
}

// A map that's read back is equal to the one that was written, though it may be in another order.
proof fn copy_passes(read_back: Journey, journey: Journey, seed: Text) {
  require read_back == journey and passes(journey, seed)

  claim passes(read_back, seed)

  reach_only_grows(journey.finished, read_back.finished)
}

// For the claim, which needs a refusal as a value.
fn opened(text: Str) -> Backup? {
  claim if json.try_decode<Contents>(text) is some(contents) and contents.is_faultless() {
    result is some(backup) and backup.journeys == contents.journeys and backup.left_out == []
  }

  Backup.read(text) catch _ { return none }
}

spec fn Contents.is_faultless(self) -> Bool {
  @format == format_name
    and @version == present_version
    and every seed, journey in @journeys { passes(journey, seed) }
}

spec fn passes(journey: Journey, seed: Str) -> Bool {
  journey.is_sound_for(seed) and seed_from(seed) == seed and journey.is_plausible()
}

fn judged(maps: [FiledMap]) -> Backup {
  claim every seed, journey in result.journeys { passes(journey, seed) }

  // A map that passes gets in, whatever is beside it, and any other is named.
  claim every map in maps {
    if map.journey() is some(journey) and passes(journey, map.seed) {
      result.journeys.has(map.seed)
    } else {
      any it in result.left_out { it.seed == map.seed }
    }
  }

  var journeys = Map<Text, Journey>(), left_out = List<LeftOut>()
  for map in maps {
    journey = map.journey() else {
      left_out.push(LeftOut { seed: map.seed, fault: :damaged })
      continue
    }

    if fault_in(journey, map.seed) is some(fault) {
      left_out.push(LeftOut { seed: map.seed, fault })
    } else if journeys.get(map.seed) is some(earlier) {
      proof joining_is_plausible(earlier, journey)
      journeys[map.seed] = earlier.joined_with(journey)
    } else {
      journeys[map.seed] = journey
    }
  }

  Backup { journeys, left_out }
}

fn fault_in(journey: Journey, seed: Str) -> Fault? {
  claim (result is none) == passes(journey, seed)

  if not journey.is_sound_for(seed) { return :damaged }
  if seed_from(seed) != seed { return :odd_seed }
  if not journey.is_in_one_piece() { return :out_of_reach }
  if journey.has_solved_sheet() { :solved_sheet } else { none }
}

// When a backup was saved, and how many finished districts each of its maps had.
pub type Receipt { pub readonly day: Date, counts: Map<Text, Int> }
pub Receipt is Json

pub fn Receipt.new(day: Date, journeys: Map<Text, Journey>) -> Receipt {
  Receipt { day, counts: Map.of(journeys.keys(), seed => (seed, journeys[seed].finished.size)) }
}

// A map that has been lost to damage since then mustn't hide what the others have gained.
pub fn Receipt.districts_since(self, journeys: Map<Text, Journey>) -> Int {
  journeys.keys().sum(seed => max(0, journeys[seed].finished.size - (@counts.get(seed) else 0)))
}
