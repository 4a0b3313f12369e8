// How taking in a backup meets other tabs, Undo and damaged saves.
import clock { FakeClock }
import test_tabs { css }
import ./test_helpers/canvas { click_cell, marks_at }
import ./test_helpers/game_tab {
  expect_desk_heron, first_release_save, january_9, open_game, open_map, phone_with, present_save,
  saved_text, shown,
}
import ./test_helpers/maps_dialog { answer, clashes, open_backup }
import ./test_helpers/saves {
  backup_of, damaged_texts, desk_otter, map_text, marked_sheet, save_text, sheet_text,
}

with test_tabs, Clock = FakeClock { ms: january_9 }

test "the preview follows another tab's marks, and the result shows in both" {
  set_time_limit(180s)

  tab = phone_with([11])
  other = open_game()
  open_backup(tab)
  expect clashes(tab) == []
  click_cell(other, 82)
  expect clashes(tab)[1] == "The sheets clash: 2 marks here, and 3 in the backup."
  answer(tab, "Take it in")
  for it in [tab, other] {
    expect shown(it)[..3] == ["Raven Farm", "2 of 64 marked", "2"]
    expect marks_at(it, [11, 12, 16, 82]) == [:shaded, :blank, :blank, :shaded]
  }
}

test "a choice of the backup's sheet lasts until another tab changes the one that it gives up" {
  set_time_limit(180s)

  is_same_sheet = each(false, true)
  tab = phone_with([82])
  other = open_game()
  if not is_same_sheet { open_map(other, "stoat") }
  open_backup(tab)
  tab.click("Use the backup's")
  click_cell(other, 88)
  expect (tab.is_checked("Keep mine"), tab.is_checked("Use the backup's"))
    == (is_same_sheet, not is_same_sheet)
  answer(tab, "Take it in")
  expect shown(tab)[1] == if is_same_sheet { "2 of 64 marked" } else { "3 of 64 marked" }
}

test "a mark that this tab hasn't heard of yet isn't lost to a backup" {
  set_time_limit(180s)

  tab = phone_with([11])
  open_backup(tab)
  sheets = [((0, 1), marked_sheet([11, 82]))]
  heron = map_text("heron", finished: [(0, 0)], sheets, latest: (0, 1))
  tab.store(present_save, "atlas", save_text([("heron", heron)]), is_heard: false)
  answer(tab, "Take it in")
  expect shown(tab)[..3] == ["Raven Farm", "2 of 64 marked", "2"]
}

test "every tab goes to where the backup left a map, but only if that map changed" {
  set_time_limit(180s)

  tab = open_game([("heron", map_text("heron", finished: [(0, 0)]))])
  other = open_game()
  for it in [tab, other] { it.press("left") }
  open_backup(tab, backup_of([("otter", desk_otter), ("heron", map_text("heron"))]))
  answer(tab, "Take it in")
  for it in [tab, other] { expect it.has_text(css(".heading"), "1 west") }

  open_backup(tab)
  answer(tab, "Take it in")
  for it in [tab, other] { expect_desk_heron(it) }
}

test "Undo and Redo never take back a sheet, in this tab or another" {
  set_time_limit(180s)

  tab = phone_with([], dotted: [11])
  playing = if each(false, true) { open_game() } else { tab }
  click_cell(playing, 82)
  click_cell(playing, 83)
  playing.click("Undo")
  expect playing.is_enabled("Undo") and playing.is_enabled("Redo")
  open_backup(tab)
  tab.click("Use the backup's")
  answer(tab, "Take it in")
  expect playing.is_disabled("Undo") and playing.is_disabled("Redo")
  playing.press("ctrl+z")
  expect_desk_heron(playing)
}

test "taking in a damaged map ends its warning, and what was stored for it stays" {
  set_time_limit(180s)

  short = map_text("heron", finished: [(0, 0)], sheets: [((0, 1), sheet_text(99))])
  tab = open_game([("heron", short)], save: each(present_save, first_release_save))
  expect shown(tab) == ["The Clearing", "0 of 64 marked", "This map's save couldn't be read."]
  open_backup(tab)
  answer(tab, "Take it in")
  expect_desk_heron(tab)
  open_map(tab, "heron")
  expect_desk_heron(tab)
  expect damaged_texts(saved_text(tab)) == [short]
}

test "a sheet in the first release's save clashes as any other does" {
  set_time_limit(180s)

  sheets = [((0, 1), marked_sheet([82]))]
  maps = [(Text("heron"), map_text("heron", finished: [(0, 0)], sheets))]
  tab = open_game(maps, save: first_release_save)
  open_backup(tab)
  is_yielded = each(false, true)
  if is_yielded { tab.click("Use the backup's") }
  answer(tab, "Take it in")
  open_map(tab, "heron")
  expect shown(tab)[..2] == ["Raven Farm", "{if is_yielded { 3 } else { 1 }} of 64 marked"]
  expect tab.stored(first_release_save, "atlas") == save_text(maps)
}

test "a save that can't be read at all is kept when a backup is taken in" {
  set_time_limit(180s)

  tab = open_game()
  tab.store(present_save, "atlas", "not JSON")
  open_backup(tab)
  answer(tab, "Take it in")
  expect_desk_heron(tab)
  expect tab.stored(present_save, "atlas.unread") == "not JSON"
}
