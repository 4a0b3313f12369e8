// Several tabs of one browser, which share its saves.
import test_tabs { css, open_tab, wait }
import ./test_helpers/canvas {
  click_cell, click_neighbor, mark_at, marks_at, point_in, shade_answer,
}
import ./test_helpers/game_tab {
  all_saved, expect_desk_heron, first_release_save, open_game, open_map, phone_with, present_save,
  shown,
}
import ./test_helpers/journeys { district_at, played }
import ./test_helpers/maps_dialog { answer, clashes, open_backup }
import ./test_helpers/saves { backup_of, desk_otter, map_text, marked_sheet, save_text }

with test_tabs

test "two tabs share their marks, and neither can undo the other's" {
  first = open_game()
  click_cell(first, 11)
  second = open_game()
  click_cell(second, 88)
  expect first.is_visible("2 of 64 marked") and first.is_disabled("Undo")
  click_cell(first, 55)
  expect second.is_visible("3 of 64 marked") and second.is_disabled("Undo")
}

test "marks that were rubbed out can be brought back, though another tab plays another map" {
  set_time_limit(120s)

  tab = open_game()
  click_cell(tab, 11)
  tab.click("Rub it all out")
  other = open_tab("/?seed=otter")
  wait(1s)
  click_cell(other, 11)
  expect other.is_visible("1 of 64 marked") and tab.is_enabled("Undo")
  tab.click("Undo")
  expect mark_at(tab, 11) == :shaded
}

test "three tabs that take turns, in two districts and on another map, lose no marks" {
  set_time_limit(120s)

  east = open_game(played([(0, 0)]), save: each(present_save, first_release_save))
  south = open_game()
  otter = open_tab("/?seed=otter")
  click_neighbor(east, 1.0, 0.0)
  click_neighbor(south, 0.0, 1.0)
  for round in 0..2 {
    for i, tab in [east, south, otter] { click_cell(tab, 11 + 10 * i + round) }
  }

  for i, tab in [east, south, otter] {
    expect tab.is_visible("2 of 64 marked")
    expect marks_at(tab, [11 + 10 * i, 12 + 10 * i]) == [:shaded, :shaded]
  }
}

test "another tab takes Undo away exactly when it changes this district's marks" {
  set_time_limit(180s)

  // The other tab marks this district, marks its neighbor, or finishes that and so adds a border.
  (right, down, finishes) = each((0.0, 1.0, false), (-1.0, 1.0, false), (-1.0, 1.0, true))
  tab = open_game(played([(0, 0), (1, 0)]), save: each(present_save, first_release_save))
  other = open_game()
  click_neighbor(tab, 0.0, 1.0)
  click_neighbor(other, right, down)
  click_cell(tab, 11)
  click_cell(tab, 12)
  tab.click("Undo")
  if finishes { shade_answer(other, district_at(0, 1)) } else { click_cell(other, 88) }
  expect other.is_visible(if finishes { "Where next?" } else { "Hint" })
  is_kept = right != 0.0
  expect (tab.is_enabled("Undo"), tab.is_enabled("Redo")) == (is_kept, is_kept)
}

test "a stroke that's under way when another tab finishes the district changes nothing" {
  tab = open_game()
  (x, y) = point_in(tab, 11)
  tab.finger_down(css("#board"), x, y)
  expect tab.is_visible("1 of 64 marked")
  saved = all_saved(open_game(played([(0, 0)]), save: each(present_save, first_release_save)))
  tab.finger_up()
  expect tab.is_visible("Finished on Feb 20, 2027.") and all_saved(tab) == saved
}

test "the preview follows another tab's marks, and the result shows in both" {
  set_time_limit(180s)

  tab = phone_with([11])
  other = open_game()
  open_backup(tab)
  expect clashes(tab) == []
  click_cell(other, 82)
  expect clashes(tab)[1] == "The sheets clash: 2 marks here, and 3 in the backup."
  answer(tab, "Take it in")
  for it in [tab, other] {
    expect shown(it)[..3] == ["Raven Farm", "2 of 64 marked", "2"]
    expect marks_at(it, [11, 12, 16, 82]) == [:shaded, :blank, :blank, :shaded]
  }
}

test "a choice of the backup's sheet lasts until another tab changes the one that it gives up" {
  set_time_limit(180s)

  is_same_sheet = each(false, true)
  tab = phone_with([82])
  other = open_game()
  if not is_same_sheet { open_map(other, "stoat") }
  open_backup(tab)
  tab.click("Use the backup's")
  click_cell(other, 88)
  expect (tab.is_checked("Keep mine"), tab.is_checked("Use the backup's"))
    == (is_same_sheet, not is_same_sheet)
  answer(tab, "Take it in")
  expect shown(tab)[1] == if is_same_sheet { "2 of 64 marked" } else { "3 of 64 marked" }
}

test "a mark that this tab hasn't heard of yet isn't lost to a backup" {
  set_time_limit(180s)

  tab = phone_with([11])
  open_backup(tab)
  sheets = [((0, 1), marked_sheet([11, 82]))]
  heron = map_text("heron", finished: [(0, 0)], sheets, latest: (0, 1))
  tab.store(present_save, "atlas", save_text([("heron", heron)]), is_heard: false)
  answer(tab, "Take it in")
  expect shown(tab)[..3] == ["Raven Farm", "2 of 64 marked", "2"]
}

test "every tab goes to where the backup left a map, but only if that map changed" {
  set_time_limit(180s)

  tab = open_game([("heron", map_text("heron", finished: [(0, 0)]))])
  other = open_game()
  for it in [tab, other] { it.press("left") }
  open_backup(tab, backup_of([("otter", desk_otter), ("heron", map_text("heron"))]))
  answer(tab, "Take it in")
  for it in [tab, other] { expect it.has_text(css(".heading"), "1 west") }

  open_backup(tab)
  answer(tab, "Take it in")
  for it in [tab, other] { expect_desk_heron(it) }
}

test "Undo and Redo never take back a sheet, in this tab or another" {
  set_time_limit(180s)

  tab = phone_with([], dotted: [11])
  playing = if each(false, true) { open_game() } else { tab }
  click_cell(playing, 82)
  click_cell(playing, 83)
  playing.click("Undo")
  expect playing.is_enabled("Undo") and playing.is_enabled("Redo")
  open_backup(tab)
  tab.click("Use the backup's")
  answer(tab, "Take it in")
  expect playing.is_disabled("Undo") and playing.is_disabled("Redo")
  playing.press("ctrl+z")
  expect_desk_heron(playing)
}
