// The page in small windows.
import test_tabs { BrowserTab, css, open_blank_tab, role, wait }
import ./playing { district_at, mark_at, point_in }
import ./rules/sheet { mark_for, own_spots }

with test_tabs

fn open_at(width: Int, height: Int, has_touch: Bool) -> BrowserTab {
  tab = open_blank_tab()
  if has_touch { tab.add_touch_screen() }
  tab.resize(width, height)
  tab.visit("/?seed=heron")
  tab.set_frame_rate(10)
  wait(1s)
  tab
}

// The sheet, its margin and a little more are 10.5 cells across.
fn expect_room_for_sheet(tab: BrowserTab, width: Int, height: Int) {
  board = tab.bounding_box(css("#board"))
  expect (width, height, min(board.width, board.height) / 10.5 >= 18.0) == (width, height, true)
  expect board.x >= 0.0 and board.x + board.width <= F64(width)
  expect board.y >= 0.0 and board.y + board.height <= F64(height)
}

test "in a small window, the clearing can be finished by taps, and play goes on" {
  set_time_limit(180s)

  (width, height, is_shrunk) = each(
    (412, 380, false),
    (380, 412, true),
    (360, 340, false),
    (500, 480, true),
    (427, 267, true),
    (320, 200, false),
  )
  tab = if is_shrunk { open_at(1280, 800, false) } else { open_at(width, height, true) }
  tab.resize(width, height)
  wait(1s)
  expect_room_for_sheet(tab, width, height)
  tab.tap("Hint")
  tab.hover(css(".note"))
  expect tab.has_text(css(".note"), "The orange 4 at row 5, column 2")
  for button in ["Fill in", "Undo", role(:button, "Maps"), "Close"] { tab.tap(button) }
  expect tab.is_visible("0 of 64 marked")

  answer = district_at(0, 0).answer
  for spot in own_spots.filter(spot => answer[spot]) {
    (x, y) = point_in(tab, spot)
    tab.finger_down(css("#board"), x, y)
    tab.finger_up()
  }

  wait(4s)
  tab.tap(css(".choices button", showing: "Ivy Grove"))
  wait(1s)
  expect_room_for_sheet(tab, width, height)
  for row in 1..=8 {
    expect mark_at(tab, row * 10) == mark_for(answer[row * 10 + 8])
  }
}

test "a laptop and a phone keep their layouts" {
  tab = open_at(1280, 800, false)
  box = tab.bounding_box(css(".board"))
  expect (box.x, box.y, box.width, box.height) == (344.0, 0.0, 936.0, 800.0)
  tab.resize(390, 844)
  phone = tab.bounding_box(css(".board"))
  expect (phone.x, phone.y, phone.width, phone.height) == (0.0, 40.0, 390.0, 564.0)
}
