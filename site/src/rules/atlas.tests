import json { Sample }
import ../test_helpers/journeys { atlas_in, atlas_of }
import ../test_helpers/saves { map_text, save_text, sheet_text }
import ./sheet { no_marks, own_spots }

const monday = Date.parse("2027-03-01") else panic("it's a date")

// With only three, the two saves and the marks often name the same one.
type Seed = heron | otter | stoat

type Condition = begun | explored | damaged(Damage)

type Damage =
  | wrong_sheet_size(u8)
  | unknown_mark
  | impossible_date
  | no_seed
  | seed_twice
  | not_a_map(Sample)
  | wrong_part(Sample)
  | wrong_seed(Seed)
  | left_far_away(Far)
  | finished_far_away(Far)
  | sheet_far_away(Far)

data Far { x: Int, y: Int } where min(x, y) < -1_000_000 or max(x, y) > 1_000_000

data Filed { seed: Seed, condition: Condition }
type Few<T> = List<T> where it.size <= 4

fn Filed.text(self) -> Text {
  seed = @seed.name
  begun = map_text(seed, sheets: [((0, 0), sheet_text(100))])
  explored = map_text(seed, finished: [(0, 0), (0, 1)], latest: (0, 1))
  match @condition {
    :begun => begun
    :explored => explored
    :damaged(:wrong_sheet_size(size)) =>
      map_text(seed, sheets: [((0, 0), sheet_text(if size == 100 { 99 } else { size }))])
    :damaged(:unknown_mark) => begun.replace("shaded", "inked")
    :damaged(:impossible_date) => explored.replace("02-20", "02-30")
    :damaged(:no_seed) => explored.replace("seed", "weed")
    :damaged(:seed_twice) => explored.replace(`"latest"`, `"seed":"wren", "latest"`)
    :damaged(:not_a_map(value)) => "[{value.tree().json()}]"
    :damaged(:wrong_part(value)) =>
      begun.replace(`"finished":[]`, "\"finished\":[[{value.tree().json()}]]")
    :damaged(:wrong_seed(other)) => map_text(if other == @seed { "wren" } else { other.name })
    :damaged(:left_far_away(far)) => map_text(seed, latest: (far.x, far.y))
    :damaged(:finished_far_away(far)) => map_text(seed, finished: [(0, 0), (far.x, far.y)])
    :damaged(:sheet_far_away(far)) => map_text(seed, sheets: [((far.x, far.y), sheet_text(100))])
  }
}

fn Filed.is_damaged(self) -> Bool { @condition is :damaged(_) }

fn save_of(maps: [Filed]) -> Text { save_text(maps.map(it => (Text(it.seed.name), it.text()))) }

// Writes one mark in a clearing as the shelf does, and gives the new save.
fn marked(save: Str, first: Str, seed: Seed) -> Text {
  var atlas = atlas_in(save).joined_with(atlas_in(first)), marks = no_marks
  marks[own_spots[9]] = :clear
  atlas.write(seed.name, District(Land(seed.name), clearing), marks, monday)
  json.encode(atlas)
}

test "play goes on as if the damaged maps weren't there, and what was stored for them is kept" (
  present: Few<Filed>,
  first: Few<Filed>,
  turns: Few<Seed>,
) {
  set_time_limit(120s)

  (first_save, sound_first) = (save_of(first), save_of(first.filter(it => not it.is_damaged())))
  var save = save_of(present), sound = save_of(present.filter(it => not it.is_damaged()))
  for seed in turns {
    (save, sound) = (marked(save, first_save, seed), marked(sound, sound_first, seed))
    expect atlas_in(save).journeys == atlas_in(sound).journeys
    for it in (present + first).filter(it => it.is_damaged()) {
      expect save.contains(json.quote(it.text()))
    }
  }
}

test "just the seeds that have a damaged map are warned of, each until it's marked" (
  present: Few<Filed>,
  first: Few<Filed>,
  turns: Few<Seed>,
) {
  set_time_limit(120s)

  var save = save_of(present)
  for seed in turns { save = marked(save, save_of(first), seed) }
  atlas = atlas_in(save).joined_with(atlas_in(save_of(first)))
  for seed in Seed.all {
    is_damaged = (present + first).any(it => it.seed == seed and it.is_damaged())
    expect atlas.warns_of(seed.name) == (is_damaged and not turns.has(seed))
  }
}

const heron = map_text("heron", finished: [(0, 0)])

test "whatever is stored for one map, the others open as they were left" (otter: Sample) {
  stoat = map_text("stoat", sheets: [((0, 0), sheet_text(100))])
  atlas = atlas_of([("heron", heron), ("otter", otter.tree().json()), ("stoat", stoat)])
  expect json.encode(atlas.journey("heron")) == heron
  expect json.encode(atlas.journey("stoat")) == stoat
}

test "a map that's damaged again warns again, and both copies are kept" {
  again = each("null", "7")
  save = marked(save_text([("otter", "null")]), "\{}", :otter)
  atlas = atlas_in(save.replace(json.encode(atlas_in(save).journey("otter")), again))
  expect atlas.warns_of("otter") and atlas.damaged.map(it => it.text) == ["null", again]
}

test "damage to the list of damaged maps costs no map, and is kept too" {
  atlas = atlas_in(`{"damaged":[{"seed":7}],"journeys":{"heron":` + heron + "}}")
  expect json.encode(atlas.journey("heron")) == heron and not atlas.warns_of("heron")
  expect atlas.damaged.map(it => it.text) == [`[{"seed":7}]`]
}

test "a map is only damaged, however deep it goes or whatever its text holds" {
  otter = each("[".repeat(20_000) + "]".repeat(20_000), `{ "seed": "\ud800", "latest": 1e999 }`)
  atlas = atlas_of([("otter", otter), ("heron", heron)])
  expect atlas.journeys.keys() == ["heron"] and atlas.damaged.map(it => it.text) == [otter]
}

test "two sound maps that are filed under one seed are joined" {
  atlas = atlas_of([("heron", heron), ("heron", map_text("heron", finished: [(0, 1)]))])
  expect atlas.journey("heron").finished.size == 2 and not atlas.warns_of("heron")
}

test "a place is too far once it's over a million districts away, in any direction" {
  (distance, is_damaged) = each((1_000_000, false), (1_000_001, true), (Int.max_value(), true))
  place = each((distance, 0), (-distance, 0), (0, distance), (0, -distance), (distance, -distance))
  otter = each(
    map_text("otter", latest: place),
    map_text("otter", finished: [place]),
    map_text("otter", sheets: [(place, sheet_text(100))]),
  )
  atlas = atlas_of([("otter", otter)])
  expect (atlas.warns_of("otter"), atlas.journeys.has("otter")) == (is_damaged, not is_damaged)
}

test "a save that can't be split into maps can't be read at all" {
  whole = save_text([("heron", heron)])
  save =
    each("", "null", "[]", `{"journeys":[]}`, `{"journeys":7}`, whole.first_bytes(whole.size - 1))
  expect Atlas.read(save) is none
}

test "a save with no damage is written just as it always was" {
  save = save_text([("heron", heron), ("otter", map_text("otter"))])
  expect json.encode(atlas_in(save)) == save
}
