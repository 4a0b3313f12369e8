import test_tabs { BrowserTab, TestColor, css, wait }
import ./rules/district { District }
import ./rules/sheet { own_spots }
import ./test_helpers/canvas { color_in, point_at, point_in }
import ./test_helpers/game_tab { open_game }
import ./test_helpers/journeys { district_at, played }

with test_tabs

const clue_blue = TestColor { r: 0xb4, g: 0xcd, b: 0xea, a: 255 }

// The district is made by the test, so this also shows that a browser makes the same one.
fn expect_drawn(tab: BrowserTab, district: District) {
  for clue in district.clues {
    for step in [-11, -10, -9, -1, 1, 9, 10, 11] {
      (right, down) = ((step + 11) % 10 - 1, (step + 11) / 10 - 1)
      color = color_in(tab, clue.at, 0.5 + 0.31 * F64(right), 0.5 + 0.31 * F64(down))
      expect (color == clue_blue) == clue.cells.has(clue.at + step)
    }

    // A 0 is hollow, and a 1 has ink in the middle.
    if clue.count <= 1 {
      expect (color_in(tab, clue.at, 0.5, 0.5).b > 170) == (clue.count == 0)
    }
  }

  for clue in district.clues {
    point_at(tab, clue.at)
    expect tab.has_text(css(".reading"), "wants {clue.count} shaded of {clue.cells.size},")
  }
}

test "each clue is drawn as a miniature of the cells that it counts" {
  set_time_limit(120s)

  expect_drawn(open_game(), district_at(0, 0))
}

// A 0 and a 1 are known by their shapes, above. This tells the other numbers apart.
test "two clues are written alike exactly when they have the same count" {
  set_time_limit(120s)

  // With cells of 60 pixels, every number falls on the pixels in the same way.
  tab = open_game()
  tab.resize(1280, 800 + 630 - tab.bounding_box(css("#board")).height.round().to_int_clamped())
  wait(1s)
  expect tab.bounding_box(css("#board")).height == 630.0
  clues = district_at(0, 0).clues
  var counts = Map<List<Int>, Int>()
  for clue in clues {
    (x, y) = point_in(tab, clue.at)

    // These are the middles of pixels, since a point on the edge of one may be read from either
    // side.
    (left, top) = (x.floor() - 4.5, y.floor() - 6.5)
    ink = List.filled_by(
      20,
      i => tab.color_at(css("#board"), left + F64(i % 4 * 3), top + F64(i / 4 * 3)).b,
    )
    expect counts.get_or_insert(ink, clue.count) == clue.count
  }

  expect counts.values().sorted() == Set.of(clues.map(clue => Int(clue.count))).keys().sorted()
}

test "a district has the same clues whichever way it's reached" {
  set_time_limit(120s)

  tab = open_game(played([(0, 0), each((1, 0), (0, 1))]))
  tab.click(css(".choices button", showing: "1 south, 1 east"))
  wait(1s)
  expect_drawn(tab, district_at(1, 1))
}

test "a browser makes the same gentle and difficult districts as the tests do" {
  set_time_limit(120s)

  (way, y) = each(("1 south", 1), ("1 north", -1))
  tab = open_game(played([(0, 0)]))
  tab.click(css(".choices button", showing: way))
  wait(1s)
  expect_drawn(tab, district_at(0, y))
}

test "in a finished clearing, the woods stand where the shaded cells were" {
  set_time_limit(120s)

  tab = open_game(played([(0, 0)]))
  district = district_at(0, 0)
  var woods = List<Int>(), meadows = List<Int>()
  for spot in own_spots {
    color = color_in(tab, spot, 0.5, 0.5, span: 26.0)
    if district.answer[spot] { woods.push(color.g) } else { meadows.push(color.g) }
  }

  expect woods.sum() / woods.size + 25 < meadows.sum() / meadows.size
}

test "the help's examples are drawn as their captions say, and Escape closes it" {
  tab = open_game()
  tab.click("How to play")
  corner = css(".lessons figure:nth-child(2) canvas")
  cell = tab.bounding_box(corner).width / 3.2
  shaded = List
    .filled_by(9, i => tab.color_at(corner, (F64(i % 3) + 0.6) * cell, (F64(i / 3) + 1.02) * cell))
    .map(color => Int(color.a == 255 and color.g < 140))
  expect tab.is_visible("All three of a corner") and shaded == [0, 1, 0, 0, 1, 1, 0, 0, 0]
  tab.press("escape")
  expect tab.count(css("dialog")) == 0
}
