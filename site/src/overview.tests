// What "Show all" shows of a long map.
import test_tabs { BrowserTab, css, wait }
import ./test_helpers/canvas { click_cell, mark_at }
import ./test_helpers/game_tab { open_game, present_save }
import ./test_helpers/maps_dialog { answer, open_backup }
import ./test_helpers/saves { backup_of, map_text }

with test_tabs

// The clearing, so many districts due east of it, and then so many due south.
fn arms(east: Size, south: Size) -> List<(Int, Int)> {
  List.filled_by(east + 1, x => (Int(x), 0)) + List.filled_by(south, y => (Int(east), y + 1))
}

// The last of these districts is in hand.
fn showing_all(finished: [(Int, Int)], width: Int, height: Int) -> BrowserTab {
  tab = open_game()
  tab.resize(width, height)
  tab.set_reduced_motion(true)
  heron = map_text("heron", finished, latest: finished[finished.size - 1])
  open_backup(tab, backup_of([("heron", heron)]))
  answer(tab, "Take it in")
  saved = tab.stored(present_save, "atlas")
  tab.click("Show all")
  wait(1s)
  expect tab.stored(present_save, "atlas") == saved
  tab
}

// Whether something within two pixels is far darker than the paper, or than the washes ahead.
fn is_inked(tab: BrowserTab, x: F64, y: F64) -> Bool {
  [0.0, 1.0, -1.0, 2.0, -2.0].any(
    aside => tab.color_at(css("#board"), x + aside, y + aside).r < 130
  )
}

fn expect_play_goes_on(tab: BrowserTab) {
  tab.click("Zoom in")
  tab.press("n")
  wait(1s)
  click_cell(tab, 44)
  expect tab.is_visible("1 of 64 marked") and mark_at(tab, 44) == :shaded
}

test "Show all shows a long strip from end to end" {
  set_time_limit(300s)

  (east, width, height) = each((365, 1280, 800), (999, 1280, 800), (365, 390, 844), (999, 390, 844))
  tab = showing_all(arms(east, 0), width, height)
  board = tab.bounding_box(css("#board"))
  y = board.height / 2.0
  for i in 0..=10 {
    expect is_inked(tab, 15.0 + (board.width - 30.0) * F64(i) / 10.0, y)
  }

  expect not is_inked(tab, 2.0, y) and not is_inked(tab, board.width - 3.0, y)
  expect tab.attribute("Show all", "aria-disabled") != "true"
  expect_play_goes_on(tab)
}

test "Show all shows both arms of a map that turns a corner" {
  set_time_limit(300s)

  // It's 261 districts each way, in the 680 pixels that are left between the map's buttons.
  tab = showing_all(arms(260, 260), 1280, 800)
  (left, top, side) = (128.5, 61.0, 678.0)
  for i in 0..=10 {
    along = side * F64(i) / 10.0
    expect is_inked(tab, left + along, top) and is_inked(tab, left + side, top + along)
  }

  expect not is_inked(tab, left - 8.0, top) and not is_inked(tab, left + side, top + side + 12.0)
  expect not is_inked(tab, left, top + side)
  expect_play_goes_on(tab)
}

test "on a map that's too long to show, Show all shows the end that's in hand" {
  set_time_limit(300s)

  tab = showing_all(arms(1500, 0), 1280, 800)
  expect is_inked(tab, 14.0, 400.0) and is_inked(tab, 921.0, 400.0)

  // The land at the right end is the last district.
  tab.press("left")
  tab.click("Show all")
  expect tab.texts(css(".heading .muted")) == ["1499 east"]
  tab.point_at(css("#board"), 920.0, 400.0)
  tab.pointer_down()
  tab.pointer_up()
  expect tab.texts(css(".heading .muted")) == ["1500 east"]
  expect_play_goes_on(tab)
}
