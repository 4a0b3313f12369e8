// Helpers that write a save out by hand, so that a test can damage it.
import json
import ../rules/land { Land }
import ../rules/place { Place }
import ../rules/sheet { answer_for, own_spots }

// A sheet of this many marks, which should be 100. Its first cell, spot 11, is shaded.
pub fn sheet_text(size: Size) -> Text {
  json.encode(List.filled_by(size, spot => if spot == 11 { "shaded" } else { "blank" }))
}

fn place_text(place: (Int, Int)) -> Text { json.fill(`{"x":?,"y":?}`, place.0, place.1) }

pub fn map_text(
  seed: Str,
  finished: [(Int, Int)] = [],
  sheets: [((Int, Int), Text)] = [],
  latest: (Int, Int) = (0, 0),
) -> Text {
  days = finished.map(place => "[{place_text(place)},\"2027-02-20\"]").join(",")
  drafts = sheets.map(((place, sheet)) => "[{place_text(place)},{sheet}]").join(",")
  "\{\"seed\":{json.quote(seed)},\"finished\":[{days}],\"drafts\":[{drafts}],"
    + "\"latest\":{place_text(latest)}}"
}

// Each map is filed under the seed that's beside it.
pub fn save_text(maps: [(Text, Text)]) -> Text {
  `{"journeys":{` + maps.map(((seed, map)) => "{json.quote(seed)}:{map}").join(",") + "}}"
}

// A sheet with these spots shaded and dotted. Row 8, column 2 is spot 82.
pub fn marked_sheet(shaded: [Int], dotted: [Int] = []) -> Text {
  json.encode(List.filled_by(100, spot => {
    if shaded.has(spot) { "shaded" } else if dotted.has(spot) { "clear" } else { "blank" }
  }))
}

// Gives a map's finished districts these days of January 2027, in order.
pub fn dated(map: Str, days: [Int]) -> Text {
  var text = Text(map)
  for day in days {
    (before, after) = text.cut_text("2027-02-20")
    text = "{before}2027-01-{day.zero_pad(2)}{after else panic("each day has a district")}"
  }

  text
}

// The maps at the desk, which the tests of backups carry elsewhere.
pub const desk_heron = dated(
  map_text(
    "heron",
    finished: [(0, 0), (1, 0)],
    sheets: [((0, 1), marked_sheet([11, 16], dotted: [12]))],
    latest: (0, 1),
  ),
  [1, 2],
)

pub const desk_otter = dated(map_text("otter", finished: [(0, 0)]), [3])
pub const desk_maps: List<(Text, Text)> = [("heron", desk_heron), ("otter", desk_otter)]

// Version 1 of the backup file, which every release has to open.
pub fn backup_of(maps: [(Text, Text)]) -> Text {
  `{"format":"endless-pencil-puzzle-backup","version":1,` + save_text(maps)[1..]
}

pub const desk_backup = backup_of(desk_maps)

// A sheet that has just the right cells shaded.
pub fn solved_sheet(seed: Str, x: Int, y: Int) -> Text {
  answer = answer_for(Land(seed), Place { x, y })
  marked_sheet(own_spots.filter(spot => answer[spot]).map(spot => Int(spot)))
}

// Heron, with a square of 101 by 101 districts finished round the clearing.
pub fn vast_heron() -> Text {
  map_text("heron", finished: List.filled_by(10_201, i => (i % 101 - 50, i / 101 - 50)))
}

// Copies of otter that no play could have made, each with the seed that it's filed under.
pub const bad_otters: List<(Text, Text)> = [
  ("otter", map_text("otter", finished: [(0, 0), (1, 1)])),
  ("otter", map_text("otter", finished: [(0, 0)], sheets: [((2, 0), marked_sheet([11]))])),
  ("otter", map_text("otter", finished: [(0, 0)], sheets: [((1, 0), solved_sheet("otter", 1, 0))])),
  ("otter", map_text("otter", finished: [(0, 0)], latest: (9223372036854775807, 0))),
  ("Otter", desk_otter.replace("otter", "Otter")),
]

// What a save keeps of its damaged maps, where README.md says that it is.
pub fn damaged_texts(save: Str) -> List<Text> {
  json.parse(save).at("damaged").list(f: it => it.at("text").text())
}
