// The page as a whole.
import test_tabs { css }
import ./test_helpers/game_tab { first_release_save, open_game, present_save }
import ./test_helpers/journeys { played }

with test_tabs

test "random clicks, keys and reloads break nothing" {
  set_time_limit(180s)

  tab = open_game(played([(0, 0)]), save: each(present_save, first_release_save))
  tab.run_random_steps(80)
  expect tab.count(css("#board")) == 1
}
