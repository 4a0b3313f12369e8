import test_tabs { TestColor, css, wait }
import ./rules/sheet { mark_for }
import ./test_helpers/canvas {
  click_cell, click_neighbor, color_in, mark_at, point_at, point_in, shade_answer,
}
import ./test_helpers/game_tab { first_release_save, open_game, present_save }
import ./test_helpers/journeys { district_at, played }

with test_tabs

test "a click on an open district brings it close, with the finished border as evidence" {
  tab = open_game(played([(0, 0)]))
  click_neighbor(tab, 0.0, 1.0)
  expect tab.is_visible("0 of 64 marked")
  answer = district_at(0, 0).answer
  for column in 1..=8 { expect mark_at(tab, column) == mark_for(answer[80 + column]) }

  // The neighbor to the south isn't finished, so none of its cells is shown as shaded.
  for column in 1..=8 { expect mark_at(tab, 90 + column) != :shaded }
}

test "a finished border is shown cell for cell, to the east, the west and the south too" {
  set_time_limit(120s)

  // Each is a neighbor, the first spot of its margin, and the step along it.
  (x, y, first, step) = each((1, 0, 10, 10), (-1, 0, 19, 10), (0, -1, 91, 1))
  tab = open_game(played([(0, 0)]))
  click_neighbor(tab, F64(x), F64(y))
  answer = district_at(0, 0).answer
  for spot in List.filled_by(8, i => first + i * step) {
    expect mark_at(tab, spot) == mark_for(answer[spot + 8 * x + 80 * y])
  }
}

test "a district that isn't open can't be written in" {
  tab = open_game(played([(0, 0)]))
  click_neighbor(tab, 1.0, 1.0)
  click_cell(tab, 55)
  expect tab.count(css("progress")) == 0
}

test "a click on the margin neither marks it nor leaves the district" {
  tab = open_game()
  click_cell(tab, 11)
  click_cell(tab, 10)
  wait(1s)
  expect tab.is_visible("1 of 64 marked") and mark_at(tab, 11) == :shaded
}

test "a drag from the margin moves the map, and clicks still land on the right cells" {
  tab = open_game()
  point_at(tab, 50)
  tab.pointer_down()
  point_at(tab, 52)
  tab.pointer_up()
  expect tab.is_visible("0 of 64 marked")
  click_cell(tab, 55)
  tab.reload()
  wait(1s)
  expect mark_at(tab, 53) == :shaded and mark_at(tab, 55) == :blank
}

test "a pinch that begins on the sheet makes no marks" {
  tab = open_game()
  (x, y) = point_in(tab, 55)
  tab.finger_down(css("#board"), x, y)
  tab.finger_down(css("#board"), x + 200.0, y, finger: 2)
  tab.finger_move(css("#board"), x + 60.0, y, finger: 2)
  tab.finger_up(finger: 2)
  tab.finger_up()
  expect tab.is_visible("0 of 64 marked")

  // The sheet is now too small to write in, so a click brings it back.
  click_cell(tab, 55)
  wait(1s)
  expect tab.is_visible("0 of 64 marked")
  click_cell(tab, 11)
  expect mark_at(tab, 11) == :shaded
}

test "a visit begins in the district where the last mark was made" {
  tab = open_game(played([(0, 0)]), save: each(present_save, first_release_save))
  click_neighbor(tab, -1.0, 0.0)
  click_cell(tab, 44)
  tab.reload()
  wait(1s)
  expect tab.is_visible("1 of 64 marked") and mark_at(tab, 44) == :shaded
}

test "color spreads from the last mark, and then the map stands back to show the neighbors" {
  set_time_limit(120s)

  tab = open_game()
  shade_answer(tab, district_at(0, 0))
  pencil_white = TestColor { r: 0xff, g: 0xfd, b: 0xf7, a: 255 }
  wait(600ms)
  expect color_in(tab, 11, 0.5, 0.5) == pencil_white
    and color_in(tab, 87, 0.5, 0.055) != pencil_white
  wait(1.5s)
  expect color_in(tab, 11, 0.5, 0.5) != pencil_white
  wait(2s)
  click_neighbor(tab, 0.0, 1.0)
  expect tab.texts(css("h2")) == ["Raven Farm"]
}

test "choosing the next district while the color spreads isn't interrupted" {
  set_time_limit(120s)

  tab = open_game()
  shade_answer(tab, district_at(0, 0))
  tab.click(css(".choices button", showing: "1 south"))
  wait(5s)
  click_cell(tab, 11)
  expect tab.is_visible("1 of 64 marked") and mark_at(tab, 11) == :shaded
}

test "zooming out while the color spreads isn't interrupted" {
  set_time_limit(120s)

  tab = open_game()
  shade_answer(tab, district_at(0, 0))
  for _ in 0..8 { tab.press("-") }
  wait(5s)
  expect tab.attribute("Zoom out", "aria-disabled") == "true"
}

test "a press while the map is gliding makes no mark" {
  tab = open_game(played([(0, 0)]))
  tab.click(css(".choices button", showing: "1 east"))
  wait(650ms)
  click_cell(tab, 55)
  wait(1s)
  expect tab.is_visible("0 of 64 marked")
}

test "with reduced motion, the map doesn't glide" {
  tab = open_game(played([(0, 0)]))
  tab.set_reduced_motion(true)
  tab.click(css(".choices button", showing: "1 east"))
  click_cell(tab, 44)
  expect mark_at(tab, 44) == :shaded
}
