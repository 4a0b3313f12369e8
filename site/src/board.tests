import json
import test_tabs { TestColor, css, wait }
import ./rules/journey { Journey }
import ./rules/land { Land }
import ./rules/place { Place, clearing }
import ./rules/scenery { feature }
import ./rules/sheet { cell_at }
import ./test_helpers/canvas { click_cell, color_in, mark_at }
import ./test_helpers/game_tab { first_release_save, open_game, present_save }
import ./test_helpers/journeys { district_at, filed, played }

with test_tabs

// About two years of play: a diamond of 1,513 districts, last worked on at its eastern tip.
fn long_journey() -> Journey {
  finished = clearing.surroundings(27)
    .filter(place => place.steps_to(clearing) <= 27)
    .map(place => `[` + json.encode(place) + `,"2027-02-20"]`)
  json.decode<Journey>(
    `{"seed":"heron","drafts":[],"latest":{"x":27,"y":0},"finished":[` + finished.join(",") + "]}"
  )
}

test "a map of years is drawn whole, and can still be played at its edge" {
  set_time_limit(180s)

  tab = open_game(filed(long_journey()), save: each(present_save, first_release_save))
  expect tab.texts(css(".totals dd"))[0] == "1,513"
  tab.click("Show all")
  wait(2s)
  box = tab.bounding_box(css("#board"))
  middle = tab.color_at(css("#board"), box.width / 2.0, box.height / 2.0)
  expect middle.b < 170 and middle.a == 255
  tab.click(css(".choices button", showing: "28 east"))
  wait(1s)
  click_cell(tab, 44)
  expect mark_at(tab, 44) == :shaded
}

test "with reduced motion, the map doesn't glide" {
  tab = open_game(played([(0, 0)]))
  tab.set_reduced_motion(true)
  tab.click(css(".choices button", showing: "1 east"))
  click_cell(tab, 44)
  expect mark_at(tab, 44) == :shaded
}

test "when the browser's storage is full, the page says so and play goes on" {
  tab = open_game()
  tab.set_storage_full(true)
  click_cell(tab, 11)
  click_cell(tab, 12)
  expect tab.is_visible("2 of 64 marked") and tab.has_text(css("body"), "saved")
}

test "random clicks, keys and reloads break nothing" {
  set_time_limit(180s)

  tab = open_game(played([(0, 0)]), save: each(present_save, first_release_save))
  tab.run_random_steps(80)
  expect tab.count(css("#board")) == 1
}

test "a question mark stands on each unknown cell that a clue counts, and on no other" {
  tab = open_game(played([(0, 0)]))
  tab.click(css(".choices button", showing: "1 south"))
  wait(1s)
  card = TestColor { r: 0xf7, g: 0xf3, b: 0xe8, a: 255 }
  clues = district_at(0, 1).clues
  for i in 1..=8 {
    for spot in [i * 10, i * 10 + 9, 90 + i] {
      expect (color_in(tab, spot, 0.2, 0.5) == card) == clues.any(clue => clue.cells.has(spot))
    }
  }
}

test "the land ahead is washed red where it's difficult, and blue where it's gentle" {
  tab = open_game()
  (north, south) = (color_in(tab, 5, 0.5, 0.8), color_in(tab, 95, 0.5, 0.2))
  expect north.r > north.g + 10 and south.b > south.r + 10
}

test "a lake only runs across a border once both sides are finished" {
  set_time_limit(120s)

  here = Place { x: -1, y: 2 }
  is_water = List.filled_by(100, spot => feature(Land("heron"), cell_at(here, spot)) == :water)
  spot = [21, 31, 41, 51, 61].first_where(
    it => [it, it - 1, it + 10, it + 9].all(cell => is_water[cell])
  ) else panic("no lake crosses the west border")

  is_joined = each(false, true)
  route: List<(Int, Int)> = [(0, 0), (-1, 0), (-1, 1)]
  detour: List<(Int, Int)> = if is_joined { [(-2, 1), (-2, 2)] } else { [] }
  tab = open_game(played(route + detour + [(-1, 2)]))
  deep_water = TestColor { r: 0x69, g: 0xb2, b: 0xd0, a: 255 }
  expect (color_in(tab, spot, 0.14, 1.0, span: 26.0) == deep_water) == is_joined
}
