import json
import test_tabs { BrowserTab, css, open_blank_tab, wait }
import ./playing { click_cell, journey_through, mark_at, open_game, resume }
import ./rules/journey { Journey }
import ./rules/place { clearing }

with test_tabs

// About two years of play: a diamond of 1,513 districts, last worked on at its eastern tip.
fn long_journey() -> Journey {
  finished = clearing.surroundings(27)
    .filter(place => place.steps_to(clearing) <= 27)
    .map(place => `[` + json.encode(place) + `,"2027-02-20"]`)
  json.decode<Journey>(
    `{"seed":"heron","drafts":[],"latest":{"x":27,"y":0},"finished":[` + finished.join(",") + "]}"
  )
}

test "a map of years is drawn whole, and can still be played at its edge" {
  set_time_limit(180s)

  tab = resume(long_journey())
  expect tab.texts(css(".totals dd"))[0] == "1,513"
  tab.click("Show all")
  wait(2s)
  box = tab.bounding_box(css("#board"))
  middle = tab.color_at(css("#board"), box.width / 2.0, box.height / 2.0)
  expect middle.b < 170 and middle.a == 255
  tab.click(css(".choices button", showing: "28 east"))
  wait(1s)
  click_cell(tab, 44)
  expect mark_at(tab, 44) == :shaded
}

test "with reduced motion, the map doesn't glide" {
  tab = resume(journey_through([(0, 0)]))
  tab.set_reduced_motion(true)
  tab.click(css(".choices button", showing: "1 east"))
  click_cell(tab, 44)
  expect mark_at(tab, 44) == :shaded
}

test "when the browser's storage is full, the page says so and play goes on" {
  tab = open_game()
  tab.set_storage_full(true)
  click_cell(tab, 11)
  click_cell(tab, 12)
  expect tab.is_visible("2 of 64 marked") and tab.has_text(css("body"), "saved")
}

test "random clicks, keys and reloads break nothing" {
  set_time_limit(180s)

  tab = resume(journey_through([(0, 0)]))
  tab.run_random_steps(80)
  expect tab.count(css("#board")) == 1
}
