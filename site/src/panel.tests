import test_tabs { css, wait }
import ./test_helpers/canvas { click_cell, click_neighbor, shade_answer }
import ./test_helpers/game_tab { first_release_save, open_game, present_save }
import ./test_helpers/journeys { district_at, played }

with test_tabs

test "the clearing's four neighbors are offered with their grades" {
  tab = open_game(played([(0, 0)]))
  expect tab.texts(css(".choices small")) == ["1 north", "1 east", "1 south", "1 west"]
  expect tab.texts(css(".choices .grade")) == ["Difficult", "Moderate", "Gentle", "Moderate"]
  tab.click(css(".choices button", showing: "1 north"))
  expect tab.texts(css("h2")) == ["Willow Ridge"] and tab.is_visible("0 of 64 marked")
}

test "deep in the mountains, a gentle district is still offered" {
  set_time_limit(120s)

  tab = open_game(played([(0, 0), (0, -1), (0, -2), (1, -2)]))
  expect tab.texts(css(".choices .grade")) == ["Difficult", "Difficult", "Moderate", "Gentle"]
  expect tab.texts(css(".choices small"))[3] == "1 south"
}

test "finishing a district adds to the totals, and offers the next ones out" {
  set_time_limit(120s)

  tab = open_game(played([(0, 0), (1, 0)]), save: each(present_save, first_release_save))
  expect tab.texts(css(".totals dd")) == ["2", "0", "1"]
  click_neighbor(tab, -1.0, 1.0)
  shade_answer(tab, district_at(0, 1))
  wait(4s)
  expect tab.texts(css(".totals dd")) == ["3", "1", "2"]
  expect tab.texts(css(".choices small"))[..3].sorted()
    == ["1 south, 1 east", "1 south, 1 west", "2 south"]
  tab.hide()
  wait(24h)
  tab.show()
  expect tab.texts(css(".totals dd")) == ["3", "0", "2"]
}

test "a new player has a little picture if the window is tall enough, until the totals replace it" {
  set_time_limit(120s)

  tab = open_game()
  for (height, has_picture) in [(705, true), (704, false), (800, true)] {
    tab.resize(1280, height)
    expect tab.is_visible(css(".postcard canvas")) == has_picture and tab.count(css(".totals")) == 0
  }

  wait(1s)
  shade_answer(tab, district_at(0, 0))
  expect tab.count(css(".postcard")) == 0 and tab.is_visible(css(".totals"))
}

test "a district that's closed says why" {
  tab = open_game(played([(0, 0), (1, 0), (1, 1), (1, 2)]))
  click_neighbor(tab, -1.0, 0.0)
  expect tab.texts(css(".note")) == [
    "Not open yet. The borders so far aren't enough to solve it. Finish the district to its north.",
  ]
  click_neighbor(tab, -1.0, 0.0)
  expect tab.has_text(css(".note"), "None of its neighbors is finished")
}

test "Undo doesn't carry marks from one district to another" {
  tab = open_game(played([(0, 0)]))
  click_neighbor(tab, 1.0, 0.0)
  click_cell(tab, 11)
  tab.click("Show all")
  wait(1s)
  click_neighbor(tab, -1.0, 0.0)
  expect tab.is_visible("0 of 64 marked") and tab.is_disabled("Undo")
}

test "there's a way back to the puzzle from wherever the map has been moved" {
  tab = open_game(played([(0, 0)]))
  click_neighbor(tab, 1.0, 0.0)
  expect not tab.is_visible("Back to the puzzle")
  tab.scroll_by(css("#board"), 0.0, 5000.0)
  tab.click("Zoom out")
  wait(1s)
  tab.click("Back to the puzzle")
  wait(1s)
  click_cell(tab, 11)
  expect tab.is_visible("1 of 64 marked")
}
