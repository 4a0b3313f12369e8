// Helpers for the page's tests, which play as a person would and read the canvas back.
import test_tabs { BrowserTab, TestColor, css, open_tab, wait }
import ./rules/district { District }
import ./rules/land { Land }
import ./rules/place { Place }
import ./rules/sheet { Spot }

pub fn district_at(x: Int, y: Int) -> District { District(Land("heron"), Place { x, y }) }

pub fn open_game() -> BrowserTab {
  tab = open_tab("/?seed=heron")
  tab.set_frame_rate(10)
  wait(1s)
  tab
}

// A point in a cell of the district that's in the middle of the canvas, as fractions of that cell.
pub fn point_in(tab: BrowserTab, spot: Spot, across: F64 = 0.5, down: F64 = 0.5) -> (F64, F64) {
  box = tab.bounding_box(css("#board"))
  cell = min(box.width, box.height) / 10.5
  (
    box.width / 2.0 + (F64(spot % 10 - 5) + across) * cell,
    box.height / 2.0 + (F64(spot / 10 - 5) + down) * cell,
  )
}

pub fn color_in(tab: BrowserTab, spot: Spot, across: F64, down: F64) -> TestColor {
  (x, y) = point_in(tab, spot, across, down)
  tab.color_at(css("#board"), x, y)
}
