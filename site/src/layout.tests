// The page in windows of every size.
import test_tabs { BoundingBox, BrowserTab, css, open_blank_tab, role, wait }
import ./rules/sheet { mark_for, own_spots }
import ./test_helpers/canvas { click_cell, mark_at, point_in }
import ./test_helpers/game_tab { open_game, open_map, present_save, press_all }
import ./test_helpers/journeys { district_at, played }
import ./test_helpers/maps_dialog { open_backup }
import ./test_helpers/saves { map_text, marked_sheet, save_text }

with test_tabs

fn open_at(width: Int, height: Int, has_touch: Bool) -> BrowserTab {
  tab = open_blank_tab()
  if has_touch { tab.add_touch_screen() }
  tab.resize(width, height)
  tab.set_reduced_motion(true)
  open_map(tab, "heron")
  tab
}

// The sheet, its margin and a little more are 10.5 cells across.
fn expect_room_for_sheet(tab: BrowserTab, width: Int, height: Int) {
  board = tab.bounding_box(css("#board"))
  expect (width, height, min(board.width, board.height) / 10.5 >= 18.0) == (width, height, true)
  expect board.x >= 0.0 and board.x + board.width <= F64(width)
  expect board.y >= 0.0 and board.y + board.height <= F64(height)
}

test "in a small window, the clearing can be finished by taps, and play goes on" {
  set_time_limit(300s)

  (width, height, is_shrunk) = each(
    (412, 380, false),
    (380, 412, true),
    (360, 340, false),
    (500, 480, true),
    (427, 267, true),
    (320, 200, false),
  )
  tab = if is_shrunk { open_at(1280, 800, false) } else { open_at(width, height, true) }
  tab.resize(width, height)
  wait(1s)
  expect_room_for_sheet(tab, width, height)
  tab.tap("Hint")
  tab.hover(css(".note"))
  expect tab.has_text(css(".note"), "The orange 4 at row 5, column 2")
  for button in ["Fill in", "Undo", role(:button, "Maps"), "Close"] { tab.tap(button) }
  expect tab.is_visible("0 of 64 marked")

  answer = district_at(0, 0).answer
  for spot in own_spots.filter(spot => answer[spot]) {
    (x, y) = point_in(tab, spot)
    tab.finger_down(css("#board"), x, y)
    tab.finger_up()
  }

  wait(1s)
  tab.tap(css(".choices button", showing: "Ivy Grove"))
  wait(1s)
  expect_room_for_sheet(tab, width, height)
  for row in 1..=8 {
    expect mark_at(tab, row * 10) == mark_for(answer[row * 10 + 8])
  }
}

test "a laptop and a phone keep their layouts" {
  tab = open_at(1280, 800, false)
  box = tab.bounding_box(css(".board"))
  expect (box.x, box.y, box.width, box.height) == (344.0, 0.0, 936.0, 800.0)
  tab.resize(390, 844)
  phone = tab.bounding_box(css(".board"))
  expect (phone.x, phone.y, phone.width, phone.height) == (0.0, 40.0, 390.0, 564.0)
}

test "on a phone the sheet and its tools fit, and a hint doesn't move the sheet" {
  tab = open_game()
  tab.resize(360, 720, pixel_ratio: 3.0)
  wait(1s)
  board = tab.bounding_box(css("#board"))
  click_cell(tab, 88)
  tab.click("Hint")
  expect mark_at(tab, 88) == :shaded and tab.bounding_box(css("#board")) == board
  expect board.width == 360.0 and board.height >= 360.0
  expect not tab.overflows_horizontally(css(".panel"))
  note = tab.bounding_box(css(".note"))
  expect note.y + note.height <= 720.0
}

// Ivy Grove is in hand, beside the finished clearing, and the warning takes up some of the room.
fn crowded_tab(has_touch: Bool) -> BrowserTab {
  tab = open_at(1280, 800, has_touch)
  sheets = [((0, 1), marked_sheet([82]))]
  heron = map_text("heron", finished: [(0, 0)], sheets, latest: (1, 0))
  tab.store(present_save, "atlas", save_text([("heron", heron)]))
  open_map(tab, "heron")
  tab.set_storage_full(true)
  press_all(tab, "right s right s ctrl+z h")
  tab
}

// Boxes that only touch may seem to overlap by a fraction of a pixel.
fn shrunk(box: BoundingBox) -> BoundingBox {
  BoundingBox { x: box.x + 0.5, y: box.y + 0.5, width: box.width - 1.0, height: box.height - 1.0 }
}

fn is_inside(box: BoundingBox, outer: BoundingBox) -> Bool {
  outer.x <= box.x
    and box.x + box.width <= outer.x + outer.width
    and outer.y <= box.y
    and box.y + box.height <= outer.y + outer.height
}

fn are_apart(boxes: [BoundingBox]) -> Bool {
  boxes.all(box => boxes.all(other => other == box or not shrunk(box).overlaps(other)))
}

// What's wrong with the page's layout, if anything.
fn faults(tab: BrowserTab, width: Int, height: Int, has_warning: Bool) -> List<Text> {
  window = BoundingBox { x: 0.0, y: 0.0, width: F64(width), height: F64(height) }
  parts = tab.bounding_boxes(css(".app > header, #board, .panel, .unsaved"))
  if parts.size != 3 + Int(has_warning) { return ["a part is missing, or the warning is extra"] }
  (board, panel) = (parts[1], parts[2])
  contents = css(".panel :is(button, h2, .note, .reading, .progress, .totals div)")
  checks: List<(Text, Bool)> = [
    ("a part is out of the window", parts.all(part => is_inside(shrunk(part), window))),
    ("the map can't be reached", tab.is_visible("Show all")),
    ("the parts overlap", are_apart(parts)),
    ("the panel has no room for a button", panel.height >= 64.0),
    ("something is cut off", not tab.overflows_horizontally(css("header, .panel, .panel button"))),
    ("a button is over the title", are_apart(tab.bounding_boxes(css("header > *")))),
    ("a button is over the panel's words", are_apart(tab.bounding_boxes(contents))),
    (
      "a button is off the map",
      tab.bounding_boxes(css(".board button")).all(button => is_inside(button, board)),
    ),
  ]
  checks.filter(check => not check.1).map(check => check.0)
}

// Whether a button lies over the sheet, or over the borders in its margin, by more than `reach`
// of a cell.
fn is_sheet_covered(tab: BrowserTab, reach: F64 = 0.0) -> Bool {
  board = tab.bounding_box(css("#board"))
  cell = min(board.width, board.height) / 10.5
  (short, long) = (8.0 - 2.0 * reach, 10.0 - 2.0 * reach)
  [(short, long), (long, short)].any(((columns, rows)) => {
    cells = BoundingBox {
      x: board.x + (board.width - columns * cell) / 2.0,
      y: board.y + (board.height - rows * cell) / 2.0,
      width: columns * cell,
      height: rows * cell,
    }

    tab.bounding_boxes(css(".board button")).any(button => shrunk(button).overlaps(cells))
  })
}

test "on a short phone, no button hides the border that's needed as evidence" {
  tab = open_game(played([(0, 0)]))
  tab.click(css(".choices button", showing: "1 north"))
  tab.resize(375, 553)
  wait(1s)
  expect not is_sheet_covered(tab)
}

fn sizes_of(widths: [Int], heights: [Int]) -> List<(Int, Int)> {
  widths.flat_map(width => heights.map(height => (width, height)))
}

// These fall on both sides of each size at which the layout changes.
const edge_sizes =
  sizes_of([320, 400, 479, 480, 560, 639, 640, 750, 801], [200, 267, 340, 415, 416, 479, 480, 640])

// These are the windows of common phones and tablets, held either way.
const device_sizes =
  sizes_of([320, 375, 430, 568, 667, 844, 932, 1024], [320, 390, 553, 620, 700, 820])

// In these, a button clips the corner of one border cell, as README.md says, but not its middle.
const clipped_sizes = [(1024, 620), (1024, 700)]

type Scene = new_sheet | crowded_sheet | crowded_map

test "in any window from 320 by 200 up, the sheet has room, and nothing lies over anything else" {
  set_time_limit(240s)

  (scene, has_touch) = each(
    (Scene.new_sheet, false),
    (Scene.new_sheet, true),
    (Scene.crowded_sheet, false),
    (Scene.crowded_sheet, true),
    (Scene.crowded_map, true),
  )
  (is_crowded, is_on_sheet) = (scene != :new_sheet, scene != :crowded_map)
  tab = if is_crowded { crowded_tab(has_touch) } else { open_at(1280, 800, has_touch) }
  if not is_on_sheet { press_all(tab, "m left") }
  wait(1s)
  for (width, height) in edge_sizes + device_sizes {
    tab.resize(width, height)
    expect_room_for_sheet(tab, width, height)
    expect (width, height, faults(tab, width, height, has_warning: is_crowded))
      == (width, height, [])
    reach = if clipped_sizes.has((width, height)) { 0.35 } else { 0.0 }
    expect (width, height, is_on_sheet and is_sheet_covered(tab, reach)) == (width, height, false)
  }
}

test "in the smallest window, every button can be reached, in the dialogs too" {
  set_time_limit(180s)

  tab = crowded_tab(each(false, true))
  tab.resize(320, 200)
  wait(1s)
  for label in ["Dot", "Shade", "Redo", "Undo", "Rub it all out", "Hint", "Show all"] {
    tab.click(label)
  }

  wait(1s)
  for label in ["Zoom in", "Zoom out", "Back to the puzzle", "How to play"] {
    tab.click(label)
    wait(1s)
  }

  expect not tab.overflows_horizontally(css("dialog"))
  tab.click("Close")
  open_backup(tab)
  for label in ["Use the backup's", "Take it in", "Keep mine"] { tab.click(label) }
  expect tab.bounding_box(css(".arrivals")).height >= 64.0
  expect not tab.overflows_horizontally(css("dialog"))
  for label in ["Cancel", "Save a backup", "Seed", "Surprise me"] { tab.click(label) }
  expect tab.texts(css("h2")) == ["The Clearing"]
}
