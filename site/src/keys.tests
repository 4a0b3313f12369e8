import random
import test_tabs { BrowserTab, TestColor, css, wait }
import ./test_helpers/canvas { click_cell, color_in, marks_at, point_at }
import ./test_helpers/game_tab { all_saved, open_game, press_all }
import ./test_helpers/journeys { district_at, played }

with test_tabs

test "the keys move a cursor that stays inside the district, and mark its cell" {
  tab = open_game()
  press_all(tab, "s down up left s right d down s s right s")
  expect marks_at(tab, [11, 12, 22, 23]) == [:shaded, :clear, :blank, :shaded]
  press_all(tab, "ctrl+z ctrl+z")
  expect marks_at(tab, [22, 23]) == [:shaded, :blank]
  tab.press("ctrl+shift+z")
  expect tab.is_visible("2 of 64 marked")
}

test "pointing at a clue outlines its shape, and says how it stands" {
  tab = open_game(played([(0, 0)]))
  tab.click(css(".choices button", showing: "1 south"))
  wait(1s)

  // This clue is a T, with two cells in the district besides its own, and one in the clearing.
  expect district_at(0, 1).clue_at(15)?.cells == [5, 15, 16, 25]
  point_at(tab, 15)
  expect tab.has_text(
    css(".reading"),
    "Row 1, column 5: blank. Its clue wants 3 shaded of 4, and has 1.",
  )
  expect color_in(tab, 25, 0.5, 1.0).r < 80 and color_in(tab, 26, 0.5, 1.0).r > 120
  point_at(tab, 28)
  expect tab.has_text(css(".reading"), "It also counts 1 unknown cell across the border.")
  tab.hover("Shade")
  expect color_in(tab, 25, 0.5, 1.0).r > 120 and not tab.has_text(css(".reading"), "Row")
}

test "on the map the arrows go from district to district, and M opens one" {
  tab = open_game(played([(0, 0)]))
  press_all(tab, "down right left")
  expect tab.texts(css("h2")) == ["Raven Farm"]
  tab.press("s")
  tab.press("m")
  wait(1s)
  press_all(tab, "down s")
  expect tab.is_visible("1 of 64 marked") and tab.texts(css("h2")) == ["Raven Farm"]
}

test "the arrows go no further than four districts from the finished land, and save nothing" {
  tab = open_game(played([(0, 0)]))
  saved = all_saved(tab)
  press_all(tab, "right ".repeat(6) + "down")
  wait(1s)
  expect tab.texts(css(".heading :is(h2, .muted)")) == ["Silver Wood", "4 east"]
  expect tab.has_text(css(".note"), "None of its neighbors is finished") and all_saved(tab) == saved
}

test "N goes on to the nearest open district, and H gives and takes a hint" {
  tab = open_game(played([(0, 0)]))
  press_all(tab, "h n")
  wait(1s)
  tab.press("h")
  expect tab.texts(css("h2")) == ["Willow Ridge"] and tab.is_visible("0 of 64 marked")
  tab.press("h")
  expect not tab.is_visible("0 of 64 marked") and tab.is_enabled("Undo")
}

test "+ zooms in, on a keyboard where it's typed with Shift" {
  tab = open_game()
  tab.press("+")
  wait(1s)
  expect tab.attribute("Zoom in", "aria-disabled") == "true"
}

test "each sign in the help works whether or not a keyboard needs Shift for it" (shift: Bool) {
  signs =
    commands.filter(it => it.keys == "plus" or (it.keys.size == 1 and it.keys[0] is not 'a'..='z'))
  expect not signs.is_empty()
  for sign in signs {
    heard = shortcuts.keys_of(KeyEvent { key: sign.keys.replace("plus", "+"), shift })
    expect (commands + unlisted).first_where(it => it.keys == heard)?.id == sign.id
  }
}

test "an arrow that's pressed while the map glides to a puzzle moves its cursor" {
  tab = open_game(played([(0, 0)]))
  press_all(tab, "n down")
  wait(1s)
  expect tab.texts(css("h2")) == ["Willow Ridge"]
  expect tab.has_text(css(".reading"), "Row 1, column 1")
}

test "on a large screen, M comes back from the map to the puzzle" {
  set_time_limit(120s)

  tab = open_game()
  tab.resize(1600, 1200)
  for _ in 0..2 {
    tab.press("m")
    wait(1s)
  }

  click_cell(tab, 11)
  expect tab.texts(css("h2")) == ["The Clearing"] and tab.is_visible("1 of 64 marked")
}

fn whereabouts(tab: BrowserTab) -> List<Text> { tab.texts(css(".heading, .progress, .reading")) }

test "the same keys do the same things, however fast they come and however large the screen is" {
  set_time_limit(180s)

  maps = played([(0, 0)])

  // With reduced motion, the map has always arrived before the next key.
  steady = open_game(maps)
  steady.set_reduced_motion(true)
  other = open_game(maps, browser: "other")
  if each(false, true) {
    other.set_reduced_motion(true)
    other.resize(1600, 1200)
  }

  // Each pair of arrows comes back, which keeps the walk among the open districts.
  moves = ["up down", "down up", "left right", "right left", "n", "m", "m", "s", "d", "h", "+", "-"]
  var rng = random.new(1)
  for _ in 0..30 {
    for key in moves[rng.below(moves.size)].words() {
      steady.press(key)
      other.press(key)
      expect whereabouts(other) == whereabouts(steady)
    }
  }

  expect steady.is_enabled("Undo")
}

// The row and the column that the panel says the cursor is in.
fn cursor_in(tab: BrowserTab) -> (Int, Int) {
  reading = tab.texts(css(".reading"))[0]
  (Int(reading["Row ".size] - '0'), Int(reading["Row 1, column ".size] - '0'))
}

// Six cells fit across the closest view, so one that's within two of the middle one is in sight.
fn expect_cursor_in_sight(tab: BrowserTab) {
  (row, column) = cursor_in(tab)
  point_at_middle(tab)
  (middle_row, middle_column) = cursor_in(tab)
  expect (row - middle_row).abs() <= 2 and (column - middle_column).abs() <= 2
}

fn point_at_middle(tab: BrowserTab) {
  box = tab.bounding_box(css("#board"))
  tab.hover("Shade")
  tab.point_at(css("#board"), box.width / 2.0, box.height / 2.0)
}

test "zoomed in, the keys don't mark a cell that's out of sight" {
  tab = open_game()
  press_all(tab, "+ down s")
  wait(1s)
  expect cursor_in(tab) == (1, 1) and tab.is_visible("1 of 64 marked")
  expect_cursor_in_sight(tab)
}

test "zoomed in, a hint is brought into sight" {
  tab = open_game()
  click_cell(tab, 11)
  press_all(tab, "+ h")
  wait(1s)
  expect tab.texts(css(".note")) == ["The mark that's ringed in red is wrong."]
  expect color_in(tab, 11, 0.5, 0.04) == TestColor { r: 0xd6, g: 0x45, b: 0x3a, a: 255 }
}

test "wherever the arrows take the cursor, it's in sight, whether the zoom came before or after" {
  set_time_limit(120s)

  tab = open_game()
  tab.set_reduced_motion(true)
  var rng = random.new(2)
  for _ in 0..12 {
    is_zoom_first = rng.chance(0.5)
    press_all(tab, if is_zoom_first { "m m +" } else { "m m" })
    for arrows in [["up ", "down "], ["left ", "right "]] {
      press_all(tab, arrows[rng.below(2)].repeat(1 + rng.below(5)))
    }

    if not is_zoom_first { tab.press("+") }
    expect_cursor_in_sight(tab)
  }
}

fn hold(tab: BrowserTab, key: Str, repeats: Int) {
  tab.key_down(key)
  for _ in 0..repeats { tab.key_repeat(key) }
  tab.key_up(key)
}

test "holding H shows a hint, and doesn't go on to solve the puzzle" {
  tab = open_game()
  hold(tab, "h", 6)
  expect tab.is_visible("Fill in") and tab.is_visible("0 of 64 marked")
}

test "holding a letter does what one press does, and holding an arrow goes on moving" {
  set_time_limit(120s)

  (pressed, held) = (open_game(), open_game(browser: "other"))
  press_all(pressed, "right right right")
  hold(held, "right", 2)
  for command in commands.filter(it => it.keys.size == 1 and it.keys[0] is 'a'..='z') {
    pressed.press(command.keys)
    hold(held, command.keys, 1)
    wait(1s)
    expect held.screen() == pressed.screen()
  }

  expect cursor_in(held) == (1, 3)
}
