// Helpers for the page's tests, which play as a person would and read the canvas back.
import test_tabs { BrowserTab, TestColor, css, open_tab, wait }
import ./rules/district { District }
import ./rules/land { Land }
import ./rules/place { Place }
import ./rules/sheet { Mark, Spot, own_spots }

pub fn district_at(x: Int, y: Int) -> District { District(Land("heron"), Place { x, y }) }

pub fn open_game() -> BrowserTab {
  tab = open_tab("/?seed=heron")
  tab.set_frame_rate(10)
  wait(1s)
  tab
}

// A point in a cell of the district that's in the middle of the canvas, as fractions of that cell.
pub fn point_in(tab: BrowserTab, spot: Spot, across: F64 = 0.5, down: F64 = 0.5) -> (F64, F64) {
  box = tab.bounding_box(css("#board"))
  cell = min(box.width, box.height) / 10.5
  (
    box.width / 2.0 + (F64(spot % 10 - 5) + across) * cell,
    box.height / 2.0 + (F64(spot / 10 - 5) + down) * cell,
  )
}

pub fn color_in(tab: BrowserTab, spot: Spot, across: F64, down: F64) -> TestColor {
  (x, y) = point_in(tab, spot, across, down)
  tab.color_at(css("#board"), x, y)
}

pub fn point_at(tab: BrowserTab, spot: Spot) {
  (x, y) = point_in(tab, spot)
  tab.point_at(css("#board"), x, y)
}

pub fn click_cell(tab: BrowserTab, spot: Spot) {
  point_at(tab, spot)
  tab.pointer_down()
  tab.pointer_up()
}

// Reads a cell's color close to its edge, where there's never a clue.
pub fn mark_at(tab: BrowserTab, spot: Spot) -> Mark {
  color = color_in(tab, spot, 0.5, 0.055)
  if color.g < 140 { return :shaded }
  if color.g > color.r + 8 { :clear } else { :blank }
}

pub fn marks_at(tab: BrowserTab, spots: [Spot]) -> List<Mark> {
  spots.map(spot => mark_at(tab, spot))
}

pub fn shade_answer(tab: BrowserTab, district: District) {
  for spot in own_spots.filter(spot => district.answer[spot]) { click_cell(tab, spot) }
}
