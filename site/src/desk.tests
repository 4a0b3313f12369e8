import random
import test_tabs { BrowserTab, css, wait }
import ./rules/sheet { Mark, column_of, own_spots, row_of }
import ./test_helpers/canvas { click_cell, mark_at, marks_at, point_at, point_in, shade_answer }
import ./test_helpers/game_tab { open_game, present_save }
import ./test_helpers/journeys { district_at }

with test_tabs

test "clicks go from shaded to dotted to blank, and the other way with the other tool" {
  tab = open_game()
  for mark in [Mark.shaded, :clear, :blank] {
    click_cell(tab, 12)
    expect mark_at(tab, 12) == mark
  }

  tab.click("Dot")
  click_cell(tab, 21)
  click_cell(tab, 22)
  click_cell(tab, 22)
  expect marks_at(tab, [21, 22, 23]) == [:clear, :shaded, :blank]
}

test "a right click makes the other tool's mark" {
  tab = open_game()
  point_at(tab, 12)
  tab.right_click(css("#board"))
  expect marks_at(tab, [12, 21]) == [:clear, :blank]
  tab.click("Dot")
  point_at(tab, 21)
  tab.right_click(css("#board"))
  expect marks_at(tab, [12, 21]) == [:clear, :shaded]
}

test "a drag is one step to undo and redo, and rubbing out can be undone" {
  tab = open_game()
  expect tab.is_disabled("Undo") and tab.is_disabled("Rub it all out")
  point_at(tab, 51)
  tab.pointer_down()
  point_at(tab, 54)
  tab.pointer_up()
  point_at(tab, 55)
  expect marks_at(tab, [51, 53, 54, 55]) == [:shaded, :shaded, :shaded, :blank]
  expect tab.is_visible("4 of 64 marked")
  tab.click("Undo")
  expect tab.is_visible("0 of 64 marked") and tab.is_disabled("Undo")
  tab.click("Redo")
  tab.click("Rub it all out")
  expect mark_at(tab, 53) == :blank
  tab.click("Undo")
  expect tab.is_visible("4 of 64 marked")
}

// Drags through these columns and rows of the sheet, which may be beyond its edge.
fn drag_through(tab: BrowserTab, path: [(Int, Int)]) {
  for i, (column, row) in path {
    (x, y) = point_in(tab, 0, F64(column) + 0.5, F64(row) + 0.5)
    tab.point_at(css("#board"), x, y)
    if i == 0 { tab.pointer_down() }
  }

  tab.pointer_up()
}

test "a drag that leaves the sheet and comes back doesn't mark the cells in between" {
  tab = open_game()
  drag_through(tab, [(1, 1), (-1, 1), (-1, 8), (1, 8)])
  expect tab.is_visible("2 of 64 marked") and marks_at(tab, [11, 81]) == [:shaded, :shaded]
}

test "a quick drag off the edge marks the cells up to it" {
  tab = open_game()
  drag_through(tab, [(5, 5), (10, 5)])
  expect tab.is_visible("4 of 64 marked") and mark_at(tab, 58) == :shaded
}

test "a drag marks just the cells that it passes over, wherever else it goes" {
  set_time_limit(120s)

  // A wide window has room beside the sheet, and a tall one has room above and below it.
  (width, height, beside, above) = each((1280, 800, 1, 0), (600, 1200, 0, 1))
  tab = open_game()
  tab.resize(width, height)
  wait(1s)
  var rng = random.new(width)
  for _ in 0..6 {
    var column = 1 + rng.below(8), row = 1 + rng.below(8)
    var path: List<(Int, Int)> = [(column, row)]
    for leg in 0..6 {
      if leg % 2 == 0 {
        column = rng.below(10 + 2 * beside) - beside
      } else {
        row = rng.below(10 + 2 * above) - above
      }

      path.push((column, row))
    }

    drag_through(tab, path)
    passed = own_spots.filter(spot => any i in 1..path.size {
      is_between(column_of(spot), path[i - 1].0, path[i].0)
        and is_between(row_of(spot), path[i - 1].1, path[i].1)
    })

    expect tab.texts(css(".progress small")) == ["{passed.size} of 64 marked"]
    expect marks_at(tab, passed).all(mark => mark == :shaded)
    tab.click("Undo")
  }
}

fn is_between(number: Int, one: Int, other: Int) -> Bool {
  min(one, other) <= number <= max(one, other)
}

test "a stroke that's interrupted leaves nothing behind" {
  tab = open_game()
  (x, y) = point_in(tab, 51)
  tab.finger_down(css("#board"), x, y)
  expect tab.is_visible("1 of 64 marked")
  tab.cancel_touch()
  expect tab.is_visible("0 of 64 marked") and tab.is_disabled("Undo")
}

test "a stroke makes no marks if the window's size or Show all moves the sheet from under it" {
  tab = open_game()
  (x, y) = point_in(tab, 77)
  tab.finger_down(css("#board"), x, y)
  if each(false, true) { tab.resize(1600, 1000) } else { tab.press("m") }
  wait(400ms)
  tab.finger_move(css("#board"), x + 30.0, y)
  tab.finger_up()
  expect tab.is_visible("0 of 64 marked") and tab.stored(present_save, "atlas") is none
}

test "the right shading finishes the district" {
  set_time_limit(120s)

  tab = open_game()
  shade_answer(tab, district_at(0, 0))
  expect tab.is_visible("Finished on Mar 1, 2027.")
}
