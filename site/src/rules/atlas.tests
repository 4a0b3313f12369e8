import json { Sample }
import ./land { Land }
import ./place { clearing }
import ./saves { map_text, save_text, sheet_text }
import ./sheet { no_marks, own_spots }

const monday = Date.parse("2027-03-01") else panic("it's a date")

// With only three, the two saves and the marks often name the same one.
type Seed = heron | otter | stoat

type Condition = begun | explored | damaged(Damage)

type Damage =
  | wrong_sheet_size(u8)
  | unknown_mark
  | impossible_date
  | no_seed
  | seed_twice
  | not_a_map(Sample)
  | wrong_part(Sample)

data Filed { seed: Seed, condition: Condition }
type Few<T> = List<T> where it.size <= 4

fn Filed.text(self) -> Text {
  seed = @seed.name
  begun = map_text(seed, sheets: [((0, 0), sheet_text(100))])
  explored = map_text(seed, finished: [(0, 0), (0, 1)], latest: (0, 1))
  match @condition {
    :begun => begun
    :explored => explored
    :damaged(:wrong_sheet_size(size)) =>
      map_text(seed, sheets: [((0, 0), sheet_text(if size == 100 { 99 } else { size }))])
    :damaged(:unknown_mark) => begun.replace("shaded", "inked")
    :damaged(:impossible_date) => explored.replace("02-20", "02-30")
    :damaged(:no_seed) => explored.replace("seed", "weed")
    :damaged(:seed_twice) => explored.replace(`"latest"`, `"seed":"wren", "latest"`)
    :damaged(:not_a_map(value)) => "[{value.tree().json()}]"
    :damaged(:wrong_part(value)) =>
      begun.replace(`"finished":[]`, "\"finished\":[[{value.tree().json()}]]")
  }
}

fn Filed.is_damaged(self) -> Bool { @condition is :damaged(_) }

fn save_of(maps: [Filed]) -> Text { save_text(maps.map(it => (Text(it.seed.name), it.text()))) }

fn opened(save: Str) -> Atlas { Atlas.read(save) else panic("it can be split into maps") }

// Writes one mark in a clearing as the shelf does, and gives the new save.
fn marked(save: Str, first: Str, seed: Seed) -> Text {
  var atlas = opened(save).joined_with(opened(first)), marks = no_marks
  marks[own_spots[9]] = :clear
  atlas.write(seed.name, District(Land(seed.name), clearing), marks, monday)
  json.encode(atlas)
}

test "play goes on as if the damaged maps weren't there, and what was stored for them is kept" (
  present: Few<Filed>,
  first: Few<Filed>,
  turns: Few<Seed>,
) {
  set_time_limit(120s)

  (first_save, sound_first) = (save_of(first), save_of(first.filter(it => not it.is_damaged())))
  var save = save_of(present), sound = save_of(present.filter(it => not it.is_damaged()))
  for seed in turns {
    (save, sound) = (marked(save, first_save, seed), marked(sound, sound_first, seed))
    expect opened(save).journeys == opened(sound).journeys
    for it in (present + first).filter(it => it.is_damaged()) {
      expect save.contains(json.quote(it.text()))
    }
  }
}

test "whatever is stored for one map, the others open as they were left" (otter: Sample) {
  (heron, stoat) =
    (Filed { seed: :heron, condition: :explored }, Filed { seed: :stoat, condition: :begun })
  save =
    save_text([("heron", heron.text()), ("otter", otter.tree().json()), ("stoat", stoat.text())])
  for it in [heron, stoat] {
    expect json.encode(opened(save).journey(it.seed.name)) == it.text()
  }
}
