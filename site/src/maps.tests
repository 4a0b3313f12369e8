import json
import test_tabs { BrowserTab, TestColor, becomes_true, css, open_tab, wait }
import ./test_helpers/canvas { click_cell, color_in, mark_at }
import ./test_helpers/game_tab { first_release_save, open_game, open_map, present_save }
import ./test_helpers/journeys { journey_through, played }
import ./test_helpers/maps_dialog { listed_maps, show_maps, type_seed }

with test_tabs

test "a first visit gets a seed of its own, and keeps it" {
  tab = open_tab("/")
  seed = listed_maps(tab)[0]
  tab.reload()
  expect listed_maps(tab)[0] == seed and seed.words().list().size == 3
}

test "each map keeps its own progress, and Back returns to the one before" {
  set_time_limit(120s)

  tab = open_game(played([(0, 0), (1, 0)]), save: each(present_save, first_release_save))
  show_maps(tab)
  tab.type("Seed", "   ")
  expect tab.is_disabled("Open")
  tab.type("Seed", " Sand  Dunes")
  tab.press("enter")
  wait(1s)
  expect tab.texts(css("h2")) == ["The Clearing"] and tab.is_visible("0 of 64 marked")
  expect listed_maps(tab)[0] == "sand dunes"
  click_cell(tab, 11)
  tab.back()
  wait(1s)
  expect tab.texts(css("h2")) == ["Ivy Grove"] and tab.texts(css(".totals dd"))[0] == "2"

  show_maps(tab)
  expect tab.texts(css("dialog .choices small")) == ["0 districts"]
  tab.click(css("dialog .choices button"))
  wait(1s)
  expect mark_at(tab, 11) == :shaded and tab.is_disabled("Undo")
}

test "Undo doesn't carry marks from one map's clearing to another's" {
  tab = open_game()
  click_cell(tab, 11)
  click_cell(tab, 12)
  expect tab.is_enabled("Undo")
  show_maps(tab)
  tab.click("Surprise me")
  wait(1s)
  tab.press("ctrl+z")
  expect tab.is_visible("0 of 64 marked") and tab.is_disabled("Undo")
}

fn clearing_colors(tab: BrowserTab) -> List<TestColor> {
  List.filled_by(8, i => color_in(tab, 11 * (i + 1), 0.5, 0.5, span: 26.0))
}

test "going back to a map shows its own landscape, and not the last one's" {
  set_time_limit(120s)

  heron = json.encode(journey_through([(0, 0)]))
  tab = open_game(
    [("heron", heron), ("otter", heron.replace("heron", "otter"))],
    save: first_release_save,
  )
  before = clearing_colors(tab)
  show_maps(tab)
  tab.click(css("dialog .choices button"))
  wait(2s)
  after = clearing_colors(tab)
  tab.reload()
  wait(2s)
  expect after != before and after == clearing_colors(tab)
}

test "looking at a friend's link doesn't replace the map that's played every day" {
  tab = open_game()
  click_cell(tab, 11)
  tab.visit("/?seed=otter")
  expect listed_maps(tab)[0] == "otter"
  tab.visit("/")
  expect listed_maps(tab)[0] == "heron"
}

test "a link with a blank seed opens the map that was played last, and any other seed is tidied" {
  set_time_limit(120s)

  tab = open_game()
  open_map(tab, "otter")
  click_cell(tab, 11)
  for (linked, seed, marks) in [
    ("", "otter", 1), ("%20%20", "otter", 1), ("%20HERON%20", "heron", 0),
  ] {
    open_map(tab, linked)
    expect listed_maps(tab)[0] == seed and tab.is_visible("{marks} of 64 marked")
  }
}

test "a copied link opens the same map in another browser" {
  tab = open_game()
  type_seed(tab, "salt & pepper #1")
  tab.click("Open")
  show_maps(tab)
  tab.click("Copy a link")
  expect tab.is_visible("The link is copied.")
  (_, query) = (tab.copied() else "").cut('?')
  expect listed_maps(open_tab("/?{query else ""}", browser: "friend")) == ["salt & pepper #1"]
}

test "typing a seed doesn't set off the game's keys" {
  tab = open_game()
  tab.press("down")
  show_maps(tab)
  tab.type("Seed", "sh")
  tab.press_in("Close", "d")
  tab.click("Close")
  expect tab.is_visible("0 of 64 marked") and tab.is_visible("Hint")
}

test "the saved picture is as large as the finished land, and there's none before any is finished" {
  set_time_limit(120s)

  empty = open_tab("/", browser: "new")
  show_maps(empty)
  expect empty.is_disabled("Save a picture")

  tab = open_game(played([(0, 0), (-1, 0), (-2, 0), (0, 1)]))
  show_maps(tab)
  tab.click("Save a picture")
  expect becomes_true(10s, () => tab.downloads().size == 1)

  // A PNG's width and height follow its first 16 bytes.
  picture = tab.downloads()[0].body
  expect (picture.be32(16), picture.be32(20)) == (3 * 400 + 180, 2 * 400 + 180)
}

test "a new map doesn't reuse the last one's districts" {
  tab = open_game()
  show_maps(tab)
  tab.click("Surprise me")
  wait(1s)
  click_cell(tab, 11)
  expect mark_at(tab, 11) == :shaded and listed_maps(tab)[0] != "heron"
}

test "the gap under Start another is the same as under Backups" {
  tab = open_game()
  show_maps(tab)
  wait(1s)
  headings = tab.bounding_boxes(css(".maps h3"))
  under = tab.bounding_boxes(css(".maps h3 + *"))
  gaps = List.filled_by(2, i => (under[i].y - headings[i].y - headings[i].height).round())
  expect gaps == [6.0, 6.0]
}
