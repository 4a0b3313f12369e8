import test_tabs { css, wait }
import ./playing {
  click_cell, click_neighbor, district_at, journey_through, mark_at, open_game, point_at, point_in,
  resume,
}
import ./rules/sheet { mark_for }

with test_tabs

test "a click on an open district brings it close, with the finished border as evidence" {
  tab = resume(journey_through([(0, 0)]))
  click_neighbor(tab, 0.0, 1.0)
  expect tab.is_visible("0 of 64 marked")
  answer = district_at(0, 0).answer
  for column in 1..=8 { expect mark_at(tab, column) == mark_for(answer[80 + column]) }
}

test "a district that isn't open can't be written in" {
  tab = resume(journey_through([(0, 0)]))
  click_neighbor(tab, 1.0, 1.0)
  click_cell(tab, 55)
  expect tab.count(css("progress")) == 0
}

test "a click on the margin neither marks it nor leaves the district" {
  tab = open_game()
  click_cell(tab, 11)
  click_cell(tab, 10)
  wait(1s)
  expect tab.is_visible("1 of 64 marked") and mark_at(tab, 11) == :shaded
}

test "a drag from the margin moves the map, and clicks still land on the right cells" {
  tab = open_game()
  point_at(tab, 50)
  tab.pointer_down()
  point_at(tab, 52)
  tab.pointer_up()
  expect tab.is_visible("0 of 64 marked")
  click_cell(tab, 55)
  tab.reload()
  wait(1s)
  expect mark_at(tab, 53) == :shaded and mark_at(tab, 55) == :blank
}

test "a pinch that begins on the sheet makes no marks" {
  tab = open_game()
  (x, y) = point_in(tab, 55)
  tab.finger_down(css("#board"), x, y)
  tab.finger_down(css("#board"), x + 200.0, y, finger: 2)
  tab.finger_move(css("#board"), x + 60.0, y, finger: 2)
  tab.finger_up(finger: 2)
  tab.finger_up()
  expect tab.is_visible("0 of 64 marked")

  // The sheet is now too small to write in, so a click brings it back.
  click_cell(tab, 55)
  wait(1s)
  expect tab.is_visible("0 of 64 marked")
  click_cell(tab, 11)
  expect mark_at(tab, 11) == :shaded
}

test "a visit begins in the district where the last mark was made" {
  tab = resume(journey_through([(0, 0)]))
  click_neighbor(tab, -1.0, 0.0)
  click_cell(tab, 44)
  tab.reload()
  wait(1s)
  expect tab.is_visible("1 of 64 marked") and mark_at(tab, 44) == :shaded
}
