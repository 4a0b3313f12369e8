// What the page does with a damaged map, or with a save that can't be read at all.
import test_tabs { css, wait }
import ./rules/district { District }
import ./rules/land { Land }
import ./rules/place { clearing }
import ./test_helpers/canvas { click_cell, marks_at, shade_answer }
import ./test_helpers/game_tab {
  expect_desk_heron, first_release_save, open_game, open_map, present_save, saved_text, shown,
}
import ./test_helpers/maps_dialog { answer, listed_maps, open_backup }
import ./test_helpers/saves { damaged_texts, map_text, save_text, sheet_text }

with test_tabs

const heron = map_text("heron", finished: [(0, 0), (1, 0), (0, 1)], latest: (1, 1))

const short_otter =
  map_text("otter", finished: [(0, 0), (1, 0)], sheets: [((0, 1), sheet_text(99))], latest: (0, 1))

fn heron_beside(otter: Text) -> List<(Text, Text)> { [("otter", otter), ("heron", heron)] }

const warning = "This map's save couldn't be read."

test "a map that can't be read doesn't cost another its districts" {
  set_time_limit(180s)

  tab = open_game(
    heron_beside(each(short_otter, "null")),
    save: each(present_save, first_release_save),
  )
  expect shown(tab) == ["Sparrow Grove", "0 of 64 marked", "3", "0", "1"]
  click_cell(tab, 11)
  open_map(tab, "heron")
  expect shown(tab) == ["Sparrow Grove", "1 of 64 marked", "3", "0", "1"]
}

test "a map that can't be read starts afresh, warns until it's marked, and stays in the browser" {
  set_time_limit(180s)

  tab = open_game(heron_beside(short_otter), save: each(present_save, first_release_save))
  click_cell(tab, 11)
  open_map(tab, "otter")
  expect shown(tab) == ["The Clearing", "0 of 64 marked", warning]
  click_cell(tab, 11)
  expect shown(tab) == ["The Clearing", "1 of 64 marked"]
  open_map(tab, "otter")
  expect shown(tab) == ["The Clearing", "1 of 64 marked"]
  open_map(tab, "heron")
  expect shown(tab) == ["Sparrow Grove", "1 of 64 marked", "3", "0", "1"]
  click_cell(tab, 12)
  expect damaged_texts(saved_text(tab)) == [short_otter]
}

test "a damaged map's seed opens from the other save's copy, and warns until it's marked" {
  set_time_limit(180s)

  (damaged_in, sound_in) =
    each((present_save, first_release_save), (first_release_save, present_save))
  tab = open_game(heron_beside(short_otter), save: damaged_in)
  tab.store(sound_in, "atlas", save_text([
    ("otter", map_text("otter", sheets: [((0, 0), sheet_text(100))])),
  ]))
  open_map(tab, "heron")
  click_cell(tab, 11)
  open_map(tab, "otter")
  expect shown(tab) == ["The Clearing", "1 of 64 marked", warning]
  click_cell(tab, 12)
  open_map(tab, "otter")
  expect shown(tab) == ["The Clearing", "2 of 64 marked"]
    and damaged_texts(saved_text(tab)) == [short_otter]
}

test "a map that's filed under another's seed starts afresh, and can be finished" {
  set_time_limit(180s)

  tab = open_game(heron_beside(map_text("stoat")), save: each(present_save, first_release_save))
  expect shown(tab) == ["Sparrow Grove", "0 of 64 marked", "3", "0", "1"]
    and listed_maps(tab) == ["heron"]
  open_map(tab, "otter")
  expect shown(tab) == ["The Clearing", "0 of 64 marked", warning]
  shade_answer(tab, District(Land("otter"), clearing))
  open_map(tab, "otter")
  expect shown(tab) == ["The Clearing", "Finished on Mar 1, 2027.", "1", "1", "1"]
  expect listed_maps(tab) == ["otter", "heron", "3 districts"]
    and damaged_texts(saved_text(tab)) == [map_text("stoat")]
}

test "a map that names a place too far away starts afresh" {
  set_time_limit(180s)

  far = (9223372036854775807, 0)
  otter = each(
    map_text("otter", latest: far),
    map_text("otter", finished: [far]),
    map_text("otter", sheets: [(far, sheet_text(100))]),
  )
  tab = open_game(heron_beside(otter))
  open_map(tab, "otter")
  expect shown(tab) == ["The Clearing", "0 of 64 marked", warning]
  expect listed_maps(tab) == ["otter", "heron", "3 districts"]
}

test "a map that reaches as far as a sound one can is still played" {
  set_time_limit(180s)

  finished = [(0, 0), (999_999, -1_000_000)]
  tab = open_game(heron_beside(map_text("otter", finished, latest: (1_000_000, -1_000_000))))
  open_map(tab, "otter")
  click_cell(tab, 11)
  open_map(tab, "otter")
  expect shown(tab)[1..] == ["1 of 64 marked", "2", "0", "1"]
    and marks_at(tab, [11, 12]) == [:shaded, :blank]
}

test "taking in a damaged map ends its warning, and what was stored for it stays" {
  set_time_limit(180s)

  short = map_text("heron", finished: [(0, 0)], sheets: [((0, 1), sheet_text(99))])
  tab = open_game([("heron", short)], save: each(present_save, first_release_save))
  expect shown(tab) == ["The Clearing", "0 of 64 marked", warning]
  open_backup(tab)
  answer(tab, "Take it in")
  expect_desk_heron(tab)
  open_map(tab, "heron")
  expect_desk_heron(tab)
  expect damaged_texts(saved_text(tab)) == [short]
}

test "a save that can't be read is reported, and the game still plays" {
  // The first release's save is left where it is.
  (area, kept_as) = each((present_save, "atlas.unread"), (first_release_save, "atlas"))
  tab = open_game()
  tab.store(area, "atlas", "not JSON")
  tab.reload()
  wait(1s)
  expect tab.has_text(css(".alert"), "can't be read")
  click_cell(tab, 11)
  expect tab.is_visible("1 of 64 marked") and tab.stored(area, kept_as) == "not JSON"
  expect tab.count(css(".alert")) == 0
}

test "a save that can't be read at all is kept when a backup is taken in" {
  set_time_limit(180s)

  tab = open_game()
  tab.store(present_save, "atlas", "not JSON")
  open_backup(tab)
  answer(tab, "Take it in")
  expect_desk_heron(tab)
  expect tab.stored(present_save, "atlas.unread") == "not JSON"
}
