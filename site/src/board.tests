// What's drawn on the canvas.
import json
import test_tabs { BrowserTab, TestColor, css, wait }
import ./rules/district { District }
import ./rules/journey { Journey }
import ./rules/land { Land }
import ./rules/place { Place, clearing }
import ./rules/scenery { feature }
import ./rules/sheet { cell_at, own_spots }
import ./test_helpers/canvas { click_cell, color_in, mark_at, point_at, point_in }
import ./test_helpers/game_tab { first_release_save, open_game, present_save }
import ./test_helpers/journeys { district_at, filed, played }

with test_tabs

const clue_blue = TestColor { r: 0xb4, g: 0xcd, b: 0xea, a: 255 }

// The district is made by the test, so this also shows that a browser makes the same one.
fn expect_drawn(tab: BrowserTab, district: District) {
  for clue in district.clues {
    for step in [-11, -10, -9, -1, 1, 9, 10, 11] {
      (right, down) = ((step + 11) % 10 - 1, (step + 11) / 10 - 1)
      color = color_in(tab, clue.at, 0.5 + 0.31 * F64(right), 0.5 + 0.31 * F64(down))
      expect (color == clue_blue) == clue.cells.has(clue.at + step)
    }

    // A 0 is hollow, and a 1 has ink in the middle.
    if clue.count <= 1 {
      expect (color_in(tab, clue.at, 0.5, 0.5).b > 170) == (clue.count == 0)
    }
  }

  for clue in district.clues {
    point_at(tab, clue.at)
    expect tab.has_text(css(".reading"), "wants {clue.count} shaded of {clue.cells.size},")
  }
}

test "each clue is drawn as a miniature of the cells that it counts" {
  set_time_limit(120s)

  expect_drawn(open_game(), district_at(0, 0))
}

// A 0 and a 1 are known by their shapes, above. This tells the other numbers apart.
test "two clues are written alike exactly when they have the same count" {
  set_time_limit(120s)

  // With cells of 60 pixels, every number falls on the pixels in the same way.
  tab = open_game()
  tab.resize(1280, 800 + 630 - tab.bounding_box(css("#board")).height.round().to_int_clamped())
  wait(1s)
  expect tab.bounding_box(css("#board")).height == 630.0
  clues = district_at(0, 0).clues
  var counts = Map<List<Int>, Int>()
  for clue in clues {
    (x, y) = point_in(tab, clue.at)

    // These are the middles of pixels, since a point on the edge of one may be read from either
    // side.
    (left, top) = (x.floor() - 4.5, y.floor() - 6.5)
    ink = List.filled_by(
      20,
      i => tab.color_at(css("#board"), left + F64(i % 4 * 3), top + F64(i / 4 * 3)).b,
    )
    expect counts.get_or_insert(ink, clue.count) == clue.count
  }

  expect counts.values().sorted() == Set.of(clues.map(clue => Int(clue.count))).keys().sorted()
}

test "a district has the same clues whichever way it's reached" {
  set_time_limit(120s)

  tab = open_game(played([(0, 0), each((1, 0), (0, 1))]))
  tab.click(css(".choices button", showing: "1 south, 1 east"))
  wait(1s)
  expect_drawn(tab, district_at(1, 1))
}

test "a browser makes the same gentle and difficult districts as the tests do" {
  set_time_limit(120s)

  (way, y) = each(("1 south", 1), ("1 north", -1))
  tab = open_game(played([(0, 0)]))
  tab.click(css(".choices button", showing: way))
  wait(1s)
  expect_drawn(tab, district_at(0, y))
}

test "a question mark stands on each unknown cell that a clue counts, and on no other" {
  tab = open_game(played([(0, 0)]))
  tab.click(css(".choices button", showing: "1 south"))
  wait(1s)
  card = TestColor { r: 0xf7, g: 0xf3, b: 0xe8, a: 255 }
  clues = district_at(0, 1).clues
  for i in 1..=8 {
    for spot in [i * 10, i * 10 + 9, 90 + i] {
      expect (color_in(tab, spot, 0.2, 0.5) == card) == clues.any(clue => clue.cells.has(spot))
    }
  }
}

test "the land ahead is washed red where it's difficult, and blue where it's gentle" {
  tab = open_game()
  (north, south) = (color_in(tab, 5, 0.5, 0.8), color_in(tab, 95, 0.5, 0.2))
  expect north.r > north.g + 10 and south.b > south.r + 10
}

test "in a finished clearing, the woods stand where the shaded cells were" {
  set_time_limit(120s)

  tab = open_game(played([(0, 0)]))
  district = district_at(0, 0)
  var woods = List<Int>(), meadows = List<Int>()
  for spot in own_spots {
    color = color_in(tab, spot, 0.5, 0.5, span: 26.0)
    if district.answer[spot] { woods.push(color.g) } else { meadows.push(color.g) }
  }

  expect woods.sum() / woods.size + 25 < meadows.sum() / meadows.size
}

test "a lake only runs across a border once both sides are finished" {
  set_time_limit(120s)

  here = Place { x: -1, y: 2 }
  is_water = List.filled_by(100, spot => feature(Land("heron"), cell_at(here, spot)) == :water)
  spot = [21, 31, 41, 51, 61].first_where(
    it => [it, it - 1, it + 10, it + 9].all(cell => is_water[cell])
  ) else panic("no lake crosses the west border")

  is_joined = each(false, true)
  route: List<(Int, Int)> = [(0, 0), (-1, 0), (-1, 1)]
  detour: List<(Int, Int)> = if is_joined { [(-2, 1), (-2, 2)] } else { [] }
  tab = open_game(played(route + detour + [(-1, 2)]))
  deep_water = TestColor { r: 0x69, g: 0xb2, b: 0xd0, a: 255 }
  expect (color_in(tab, spot, 0.14, 1.0, span: 26.0) == deep_water) == is_joined
}

// About two years of play: a diamond of 1,513 districts, last worked on at its eastern tip.
fn long_journey() -> Journey {
  finished = clearing.surroundings(27)
    .filter(place => place.steps_to(clearing) <= 27)
    .map(place => `[` + json.encode(place) + `,"2027-02-20"]`)
  json.decode<Journey>(
    `{"seed":"heron","drafts":[],"latest":{"x":27,"y":0},"finished":[` + finished.join(",") + "]}"
  )
}

test "a map of years is drawn whole, and can still be played at its edge" {
  set_time_limit(180s)

  tab = open_game(filed(long_journey()), save: each(present_save, first_release_save))
  expect tab.texts(css(".totals dd"))[0] == "1,513"
  tab.click("Show all")
  wait(2s)
  box = tab.bounding_box(css("#board"))
  middle = tab.color_at(css("#board"), box.width / 2.0, box.height / 2.0)
  expect middle.b < 170 and middle.a == 255
  tab.click(css(".choices button", showing: "28 east"))
  wait(1s)
  click_cell(tab, 44)
  expect mark_at(tab, 44) == :shaded
}
