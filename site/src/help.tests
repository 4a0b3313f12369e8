import test_tabs { css, role }
import ./test_helpers/game_tab { open_game }

with test_tabs

test "the help's examples are drawn as their captions say, and Escape closes it" {
  tab = open_game()
  tab.click("How to play")
  corner = css(".lessons figure:nth-child(2) canvas")
  cell = tab.bounding_box(corner).width / 3.2
  shaded = List
    .filled_by(9, i => tab.color_at(corner, (F64(i % 3) + 0.6) * cell, (F64(i / 3) + 1.02) * cell))
    .map(color => Int(color.a == 255 and color.g < 140))
  expect tab.is_visible("All three of a corner") and shaded == [0, 1, 0, 0, 1, 1, 0, 0, 0]
  tab.press("escape")
  expect tab.count(css("dialog")) == 0
}

test "the help mentions backups, on a phone too" {
  tab = open_game()
  tab.resize(390, 800)
  tab.click(role(:button, "How to play"))
  expect tab.is_visible("Backups") and tab.has_text(css(".help"), "Under Maps, save a backup")
}
