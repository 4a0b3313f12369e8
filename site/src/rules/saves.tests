// Helpers that write a save out by hand, so that a test can damage it.
import json

// A sheet of this many marks, which should be 100. Its first cell, spot 11, is shaded.
pub fn sheet_text(size: Size) -> Text {
  json.encode(List.filled_by(size, spot => if spot == 11 { "shaded" } else { "blank" }))
}

fn place_text(place: (Int, Int)) -> Text { json.fill(`{"x":?,"y":?}`, place.0, place.1) }

pub fn map_text(
  seed: Str,
  finished: [(Int, Int)] = [],
  sheets: [((Int, Int), Text)] = [],
  latest: (Int, Int) = (0, 0),
) -> Text {
  days = finished.map(place => "[{place_text(place)},\"2027-02-20\"]").join(",")
  drafts = sheets.map(((place, sheet)) => "[{place_text(place)},{sheet}]").join(",")
  "\{\"seed\":{json.quote(seed)},\"finished\":[{days}],\"drafts\":[{drafts}],"
    + "\"latest\":{place_text(latest)}}"
}

// Each map is filed under the seed that's beside it.
pub fn save_text(maps: [(Text, Text)]) -> Text {
  `{"journeys":{` + maps.map(((seed, map)) => "{json.quote(seed)}:{map}").join(",") + "}}"
}
