// Helpers for the page's tests, which play as a person would and read the canvas back.
import json
import test_tabs { BrowserTab, TestColor, css, open_blank_tab, open_tab, wait }
import time { Date }
import ./rules/district { District }
import ./rules/journey { Journey }
import ./rules/land { Land }
import ./rules/place { Place }
import ./rules/sheet { Mark, Spot, no_marks, own_spots }

pub fn district_at(x: Int, y: Int) -> District { District(Land("heron"), Place { x, y }) }

pub fn open_game() -> BrowserTab {
  tab = open_tab("/?seed=heron")
  tab.set_frame_rate(10)
  wait(1s)
  tab
}

pub fn open_map(tab: BrowserTab, seed: Str) {
  tab.visit("/?seed={seed}")
  tab.set_frame_rate(10)
  wait(2s)
}

// A journey in which these districts were finished, in this order, some days before the test.
pub fn journey_through(places: [(Int, Int)]) -> Journey {
  var journey = Journey("heron"), marks = no_marks
  for (x, y) in places {
    district = district_at(x, y)
    for spot in own_spots {
      marks[spot] = if district.answer[spot] { :shaded } else { :blank }
    }

    journey.write(district, marks, Date.parse("2027-02-20") else panic("it's a date"))
  }

  expect journey.finished.size == places.size
  journey
}

pub fn resume(journey: Journey, browser: Str = "tab") -> BrowserTab {
  tab = open_blank_tab(browser)
  tab.store(:local, "atlas", `{"journeys":{"heron":` + json.encode(journey) + "}}")
  tab.visit("/?seed=heron")
  tab.set_frame_rate(10)
  wait(2s)
  tab
}

// A point in a cell of the district that's in the middle of the canvas, as fractions of that cell.
// `span` is how many cells fit across the canvas, which is 26 if it shows the neighbors too.
pub fn point_in(
  tab: BrowserTab,
  spot: Spot,
  across: F64 = 0.5,
  down: F64 = 0.5,
  span: F64 = 10.5,
) -> (F64, F64) {
  box = tab.bounding_box(css("#board"))
  cell = min(box.width, box.height) / span
  (
    box.width / 2.0 + (F64(spot % 10 - 5) + across) * cell,
    box.height / 2.0 + (F64(spot / 10 - 5) + down) * cell,
  )
}

pub fn color_in(
  tab: BrowserTab,
  spot: Spot,
  across: F64,
  down: F64,
  span: F64 = 10.5,
) -> TestColor {
  (x, y) = point_in(tab, spot, across, down, span)
  tab.color_at(css("#board"), x, y)
}

pub fn point_at(tab: BrowserTab, spot: Spot) {
  (x, y) = point_in(tab, spot)
  tab.point_at(css("#board"), x, y)
}

pub fn click_cell(tab: BrowserTab, spot: Spot) {
  point_at(tab, spot)
  tab.pointer_down()
  tab.pointer_up()
}

// Reads a cell's color close to its edge, where there's never a clue.
pub fn mark_at(tab: BrowserTab, spot: Spot) -> Mark {
  color = color_in(tab, spot, 0.5, 0.06)
  if color.g < 140 { return :shaded }
  if color.g > color.r + 8 { :clear } else { :blank }
}

pub fn marks_at(tab: BrowserTab, spots: [Spot]) -> List<Mark> {
  spots.map(spot => mark_at(tab, spot))
}

pub fn shade_answer(tab: BrowserTab, district: District) {
  for spot in own_spots.filter(spot => district.answer[spot]) { click_cell(tab, spot) }
}

// Clicks a neighbor of the district in the middle, while the map shows it among its neighbors.
pub fn click_neighbor(tab: BrowserTab, right: F64, down: F64) {
  box = tab.bounding_box(css("#board"))
  step = box.height * 8.0 / 26.0
  tab.point_at(css("#board"), box.width / 2.0 + right * step, box.height / 2.0 + down * step)
  tab.pointer_down()
  tab.pointer_up()
  wait(1s)
}
