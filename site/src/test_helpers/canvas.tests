// Plays on the canvas as a person would, and reads it back by its pixels.
import test_tabs { BrowserTab, TestColor, css, wait }
import ../rules/district { District }
import ../rules/sheet { Mark, Spot, own_spots }

// A point in a cell of the district that's in the middle of the canvas, as fractions of that cell.
// `span` is how many cells fit across the canvas, which is 26 if it shows the neighbors too.
pub fn point_in(
  tab: BrowserTab,
  spot: Spot,
  across: F64 = 0.5,
  down: F64 = 0.5,
  span: F64 = 10.5,
) -> (F64, F64) {
  box = tab.bounding_box(css("#board"))
  cell = min(box.width, box.height) / span
  (
    box.width / 2.0 + (F64(spot % 10 - 5) + across) * cell,
    box.height / 2.0 + (F64(spot / 10 - 5) + down) * cell,
  )
}

pub fn color_in(
  tab: BrowserTab,
  spot: Spot,
  across: F64,
  down: F64,
  span: F64 = 10.5,
) -> TestColor {
  (x, y) = point_in(tab, spot, across, down, span)
  tab.color_at(css("#board"), x, y)
}

pub fn point_at(tab: BrowserTab, spot: Spot) {
  (x, y) = point_in(tab, spot)
  tab.point_at(css("#board"), x, y)
}

pub fn click_cell(tab: BrowserTab, spot: Spot) {
  point_at(tab, spot)
  tab.pointer_down()
  tab.pointer_up()
}

// Reads a cell's color close to its edge, where there's never a clue.
pub fn mark_at(tab: BrowserTab, spot: Spot) -> Mark {
  color = color_in(tab, spot, 0.5, 0.06)
  if color.g < 140 { return :shaded }
  if color.g > color.r + 8 { :clear } else { :blank }
}

pub fn marks_at(tab: BrowserTab, spots: [Spot]) -> List<Mark> {
  spots.map(spot => mark_at(tab, spot))
}

pub fn shade_answer(tab: BrowserTab, district: District) {
  for spot in own_spots.filter(spot => district.answer[spot]) { click_cell(tab, spot) }
}

// Clicks a neighbor of the district in the middle, while the map shows it among its neighbors.
pub fn click_neighbor(tab: BrowserTab, right: F64, down: F64) {
  box = tab.bounding_box(css("#board"))
  step = box.height * 8.0 / 26.0
  tab.point_at(css("#board"), box.width / 2.0 + right * step, box.height / 2.0 + down * step)
  tab.pointer_down()
  tab.pointer_up()
  wait(1s)
}
