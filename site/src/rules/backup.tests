import ./atlas { Atlas }
import ./saves { desk_maps, map_text, save_text }

fn journeys_of(maps: [(Text, Text)]) -> Map<Text, Journey> {
  (Atlas.read(save_text(maps)) else panic("it can be split into maps")).journeys
}

test "districts since a backup are counted over all maps, and a lost map hides none of them" {
  receipt = Receipt(Date.parse("2027-01-09") else panic("it's a date"), journeys_of(desk_maps))
  otter = map_text("otter", finished: [(0, 0), (0, 1), (0, 2)])
  stoat = map_text("stoat", finished: [(0, 0)])
  later =
    journeys_of([("heron", each("null", map_text("heron"))), ("otter", otter), ("stoat", stoat)])
  expect receipt.districts_since(later) == 3
}
