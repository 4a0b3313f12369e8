// The page as a whole.
import test_tabs { css }
import ./test_helpers/canvas { click_cell, mark_at }
import ./test_helpers/game_tab { first_release_save, open_game, present_save }
import ./test_helpers/journeys { district_at, played }

with test_tabs

test "the example in README.md makes a right mark" {
  tab = open_game()
  expect tab.texts(css("h2")) == ["The Clearing"]
  tab.click("Hint")
  expect tab.texts(css(".note"))
    == ["The orange 4 at row 5, column 2 has just 4 cells that could be shaded."]
  click_cell(tab, 52)
  expect tab.is_visible("1 of 64 marked") and mark_at(tab, 52) == :shaded
  expect district_at(0, 0).answer[52]
}

test "random clicks, keys and reloads break nothing" {
  set_time_limit(180s)

  tab = open_game(played([(0, 0)]), save: each(present_save, first_release_save))
  tab.run_random_steps(80)
  expect tab.count(css("#board")) == 1
}
