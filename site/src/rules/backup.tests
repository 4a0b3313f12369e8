import json { Sample }
import ../test_helpers/journeys { atlas_of }
import ../test_helpers/saves {
  backup_of, bad_otters, desk_backup, desk_heron, desk_maps, map_text, marked_sheet, save_text,
  sheet_text, solved_sheet,
}

test "districts since a backup are counted over all maps, and a lost map hides none of them" {
  receipt =
    Receipt(Date.parse("2027-01-09") else panic("it's a date"), atlas_of(desk_maps).journeys)
  otter = map_text("otter", finished: [(0, 0), (0, 1), (0, 2)])
  stoat = map_text("stoat", finished: [(0, 0)])
  later = atlas_of([
    ("heron", each("null", map_text("heron"))),
    ("otter", otter),
    ("stoat", stoat),
  ]).journeys
  expect receipt.districts_since(later) == 3
}

test "version 1 opens, however it's spaced" {
  backup = Backup.read(each(desk_backup, json.pretty(desk_backup) + "\n"))
  expect backup.journeys == atlas_of(desk_maps).journeys and backup.left_out == []
}

test "a file that isn't a backup is refused, even if it's a save" {
  file = each(
    "",
    "[]",
    "Dear diary",
    save_text(desk_maps),
    desk_backup.replace("pencil", "crayon"),
    desk_backup.replace(`"version":1`, `"version":0`),
    desk_backup.replace("journeys", "maps"),
    backup_of([]).replace("\{}", "[]"),
  )
  expect Backup.read(file) fails Refusal.not_a_backup
}

test "a backup that's cut short anywhere is refused" {
  named_by = `{"format":"endless-pencil-puzzle-backup`.size
  for size in 0..desk_backup.size {
    cut = desk_backup.first_bytes(size)
    if size < named_by {
      expect Backup.read(cut) fails Refusal.not_a_backup
    } else {
      expect Backup.read(cut) fails Refusal.cut_short
    }
  }
}

test "a later version is refused, whatever else it has" {
  later = desk_backup.replace(`"version":1`, `"version":2`)
  expect Backup.read(each(later, later.replace("journeys", "maps"))) fails Refusal.later_version
}

// Why this map is left out, if it is. Heron is beside it, and has to pass either way.
fn fault_of(seed: Text, map: Text) -> Fault? {
  backup = Backup.read(backup_of([(seed, map), ("heron", desk_heron)]))
  expect json.encode(backup.journeys["heron"]) == desk_heron
  expect backup.journeys.keys() + backup.left_out.map(it => it.seed)
    == if backup.left_out.is_empty() { [seed, "heron"] } else { ["heron", seed] }
  backup.left_out.first()?.fault
}

test "a map that no play could have made is left out by itself" {
  expect bad_otters.map(((seed, map)) => fault_of(seed, map) else panic("it passed"))
    == [:out_of_reach, :out_of_reach, :solved_sheet, :damaged, :odd_seed]
}

test "a map is damaged in a backup if it would be in a save" (value: Sample) {
  otter = each(
    "[{value.tree().json()}]",
    "null",
    "[".repeat(20_000) + "]".repeat(20_000),
    `{ "seed": "\ud800", "latest": 1e999 }`,
    map_text("stoat"),
    map_text("otter", sheets: [((0, 0), sheet_text(99))]),
  )
  expect fault_of("otter", otter) == :damaged
}

test "a seed is odd just if it isn't tidy, whatever its punctuation" {
  for seed in ["", " otter", "amber  otter", "amber\totter", "o".repeat(61)] {
    expect fault_of(seed, map_text(seed)) == :odd_seed
  }

  for seed in ["salt & pepper #1", "étang", `"\`, "__proto__", "o".repeat(60), "fox’s-den.", "?!"] {
    expect fault_of(seed, map_text(seed)) is none
  }
}

test "a right sheet only counts against a district that's unfinished, and dots don't excuse it" {
  sheet = solved_sheet("otter", 0, 0).replace("blank", each("blank", "clear"))
  expect fault_of("otter", map_text("otter", sheets: [((0, 0), sheet)])) == :solved_sheet
  expect fault_of("otter", map_text("otter", finished: [(0, 0)], sheets: [((0, 0), sheet)])) is none
}

type Near = Int where -2 <= it <= 2

// A slow model of reach, which spreads a step at a time.
fn can_reach(place: (Int, Int), finished: [(Int, Int)]) -> Bool {
  var reached: List<(Int, Int)> = [(0, 0)]
  for _ in finished {
    for (x, y) in finished.filter(it => reached.has(it)) {
      for next in [(x + 1, y), (x - 1, y), (x, y + 1), (x, y - 1)] {
        if not reached.has(next) { reached.push(next) }
      }
    }
  }

  reached.has(place)
}

test "a map passes just if every place can be reached, in whatever order they're listed" (
  land: [Bool; 9],
  marked: (Near, Near),
  left: (Near, Near),
) {
  finished = List.filled_by(9, i => (i % 3 - 1, i / 3 - 1)).filter(((x, y)) => land[3 * y + x + 4])
  (sheet_at, latest): ((Int, Int), (Int, Int)) = each((marked, (0, 0)), ((0, 0), left))
  otter = map_text("otter", finished, sheets: [(sheet_at, marked_sheet([11]))], latest)
  is_reached = (finished + [sheet_at, latest]).all(place => can_reach(place, finished))
  expect fault_of("otter", otter) == if is_reached { none } else { some(Fault.out_of_reach) }
}

test "two maps that pass under one seed are joined, and a third that doesn't is left out" {
  south = map_text("heron", finished: [(0, 0), (0, 1)])
  backup = Backup.read(backup_of([("heron", desk_heron), ("heron", "7"), ("heron", south)]))
  expect backup.journeys["heron"].finished.size == 3
  expect backup.left_out == [LeftOut { seed: "heron", fault: :damaged }]
}
