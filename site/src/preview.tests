import clock { FakeClock }
import test_tabs { css, in_row, open_tab, role, wait }
import ./test_helpers/canvas { click_cell, marks_at }
import ./test_helpers/game_tab {
  expect_desk_heron, january_9, open_game, open_map, phone_with, present_save, press_all,
  saved_text, shown,
}
import ./test_helpers/journeys { played }
import ./test_helpers/maps_dialog {
  answer, choose_file, clashes, open_backup, previewed, show_maps,
}
import ./test_helpers/saves {
  backup_of, bad_otters, dated, desk_backup, desk_heron, map_text, marked_sheet, save_text,
  vast_heron,
}

with test_tabs, Clock = FakeClock { ms: january_9 }

const desk_news: List<Text> = [
  "heron",
  "2 new districts, and 1 sheet would change.",
  "otter",
  "1 new district, and 0 sheets would change.",
]

test "an empty browser previews a backup, and only has its maps once it's taken in" {
  set_time_limit(180s)

  tab = open_tab("/?seed=wren")
  open_backup(tab)
  expect previewed(tab) == desk_news and clashes(tab) == []
  answer(tab, "Cancel")
  open_map(tab, "wren")
  open_backup(tab)
  expect not tab.is_visible("Go back to one") and tab.stored(present_save, "atlas") is none
  tab.click("Take it in")
  expect tab.is_visible("Go back to one") and tab.texts(css("p .seed")) == ["wren"]

  open_map(tab, "heron")
  expect_desk_heron(tab)
  open_map(tab, "otter")
  expect shown(tab) == ["The Clearing", "Finished on Jan 3, 2027.", "1", "0", "1"]
}

test "a district that's finished in either is finished, and keeps this browser's date" {
  set_time_limit(180s)

  heron = map_text(
    "heron",
    finished: [(0, 0), (-1, 0), (0, 1)],
    sheets: [((1, 0), marked_sheet([11]))],
    latest: (1, 0),
  )
  stoat = map_text("stoat", sheets: [((0, 0), marked_sheet([11]))])
  tab = open_game([("heron", dated(heron, [5, 6, 6])), ("stoat", stoat)])
  open_backup(tab)
  expect previewed(tab)[1] == "1 new district, and 0 sheets would change." and clashes(tab) == []
  answer(tab, "Take it in")
  expect shown(tab) == ["Raven Farm", "Finished on Jan 6, 2027.", "4", "0", "3"]
  tab.press("up")
  expect shown(tab)[..2] == ["The Clearing", "Finished on Jan 5, 2027."]
  tab.press("right")
  expect shown(tab)[..2] == ["Ivy Grove", "Finished on Jan 2, 2027."]

  saved = tab.stored(present_save, "atlas")
  open_backup(tab)
  expect previewed(tab) == ["heron", "There's nothing new.", "otter", "There's nothing new."]
  answer(tab, "Take it in")
  expect shown(tab)[0] == "Ivy Grove" and tab.stored(present_save, "atlas") == saved
  open_map(tab, "stoat")
  expect shown(tab) == ["The Clearing", "1 of 64 marked"]
}

test "the fuller sheet is kept, without asking" {
  set_time_limit(180s)

  is_mine_fuller = each(false, true)
  tab = if is_mine_fuller { phone_with([11, 16, 22], dotted: [12]) } else { phone_with([11]) }
  open_backup(tab)
  sheets = if is_mine_fuller { "0 sheets" } else { "1 sheet" }
  expect previewed(tab)[1] == "1 new district, and {sheets} would change." and clashes(tab) == []
  answer(tab, "Take it in")
  expect shown(tab)[1] == if is_mine_fuller { "4 of 64 marked" } else { "3 of 64 marked" }
}

test "sheets that clash are named, and just the chosen one is kept" {
  set_time_limit(180s)

  tab = phone_with([82], dotted: [11])
  open_backup(tab)
  expect clashes(tab)
    == ["Raven Farm 1 south", "The sheets clash: 2 marks here, and 3 in the backup."]
  expect tab.is_checked("Keep mine") and not tab.is_checked("Use the backup's")
  tab.click("Use the backup's")
  expect previewed(tab)[1] == "1 new district, and 1 sheet would change."
  if each(false, true) {
    answer(tab, "Take it in")
    return expect_desk_heron(tab)
  }

  tab.click("Keep mine")
  expect previewed(tab)[1] == "1 new district, and 0 sheets would change."
  answer(tab, "Take it in")
  expect shown(tab)[1] == "2 of 64 marked"
  expect marks_at(tab, [11, 12, 16, 82]) == [:clear, :blank, :blank, :shaded]
}

test "a file that's refused is explained, and changes nothing" {
  set_time_limit(180s)

  tab = phone_with([11])
  saved = tab.stored(present_save, "atlas")
  show_maps(tab)
  picture: List<u8> = [0x89, 0x50, 0x4e, 0x47, 0x0d, 0x0a, 0x1a, 0x0a]
  files: List<(List<u8>, Str)> = [
    ([], "can't be read as a backup"),
    (concat([desk_backup.first_bytes(desk_backup.size / 2)]), "is cut short"),
    (picture, "can't be read as a backup"),
    (concat([desk_backup.replace(`"version":1`, `"version":2`)]), "a later version"),
  ]

  for (contents, words) in files {
    choose_file(tab, contents)
    expect tab.has_text(css(".backups [role=alert]"), words) and not tab.is_visible("Take it in")
  }

  choose_file(tab, desk_backup.bytes)
  expect tab.is_visible("Take it in") and tab.count(css(".backups [role=alert]")) == 0
  expect tab.stored(present_save, "atlas") == saved
}

test "a map that's left out is named, and the rest are taken in" {
  set_time_limit(180s)

  (which, why) = each(
    (0, "it names a place that can't be reached from its clearing"),
    (1, "it names a place that can't be reached from its clearing"),
    (2, "it has an unfinished sheet whose shading is already right"),
    (3, "it's damaged"),
    (4, "typing couldn't give its seed"),
  )
  tab = open_game()
  open_backup(tab, backup_of([("heron", desk_heron), bad_otters[which]]))
  expect previewed(tab) == [bad_otters[which].0, "Left out, because {why}.", "heron", desk_news[1]]
  answer(tab, "Take it in")
  expect_desk_heron(tab)
  expect not saved_text(tab).contains("tter")
}

test "a backup with no map that passes can't be taken in" {
  tab = open_game()
  open_backup(tab, backup_of([("otter", "null")]))
  expect previewed(tab)[2] == "It has no maps that can be taken in."
  expect tab.is_disabled("Take it in")
}

test "a map that came round to a district from its far side is restored" {
  set_time_limit(180s)

  way = [(0, 0), (0, -1), (0, -2), (0, -3), (0, -4), (1, -4), (2, -4), (3, -4), (3, -3)]
  desk = open_game(played(way), browser: "desk")
  show_maps(desk)
  desk.click("Save a backup")
  wait(1s)
  tab = open_game()
  open_backup(tab, desk.downloads()[0].text())
  answer(tab, "Take it in")
  expect shown(tab)[2] == "9"
    and tab.stored(present_save, "atlas") == desk.stored(present_save, "atlas")
}

test "a browser with no room says so, takes in nothing, and goes on saving marks" {
  set_time_limit(180s)

  // Chromium has room for 5,242,880 characters, and this leaves some 40,000 of them.
  tab = phone_with([11])
  tab.store(:local, "ballast", "x".repeat(5_200_000))
  saved = tab.stored(present_save, "atlas")
  open_backup(tab, backup_of([("otter", map_text("otter")), ("heron", vast_heron())]))
  expect previewed(tab)[3] == "10,200 new districts, and 0 sheets would change."
  tab.click("Take it in")
  expect tab.texts(css("[role=alert]"))
    == ["This browser has no room to save the result, so nothing was taken in."]
  answer(tab, "Cancel")
  expect shown(tab) == ["Raven Farm", "1 of 64 marked", "1", "0", "1"]
  expect tab.stored(present_save, "atlas") == saved

  click_cell(tab, 82)
  open_map(tab, "heron")
  expect shown(tab) == ["Raven Farm", "2 of 64 marked", "1", "0", "1"]
}

test "a mark that there was no room for outlasts a backup that there's no room for either" {
  set_time_limit(180s)

  tab = phone_with([11])
  tab.set_storage_full(true)
  click_cell(tab, 16)
  open_backup(tab)
  tab.click("Take it in")
  expect tab.has_text(css(".preview [role=alert]"), "no room")
  expect shown(tab) == ["Raven Farm", "2 of 64 marked", "1", "0", "1"]
  tab.set_storage_full(false)
  answer(tab, "Take it in")
  open_map(tab, "heron")
  expect_desk_heron(tab)
}

test "the keys alone can save a backup, cancel a preview, choose a sheet and take it in" {
  set_time_limit(180s)

  tab = phone_with([82])
  tab.press_in(role(:button, "Maps"), "enter")
  tab.press_in("Save a picture", "tab")
  tab.press("enter")
  tab.press("tab")
  expect tab.downloads().size == 1 and tab.is_focused(role(:button, "Open a backup"))

  // Escape closes just the preview, and forgets what was chosen in it.
  for takes_it in [false, true] {
    choose_file(tab, desk_backup.bytes)
    tab.press("tab")
    expect tab.is_focused("Keep mine") and tab.is_checked("Keep mine")
    tab.press("right")
    expect tab.is_checked("Use the backup's") and shown(tab)[1] == "1 of 64 marked"
    press_all(tab, if takes_it { "tab tab enter" } else { "escape" })
    expect not tab.is_visible("Take it in") and tab.is_focused(role(:button, "Open a backup"))
  }

  tab.press("escape")
  wait(1s)
  expect_desk_heron(tab)
}

test "none of Maps shows round a short preview, and Cancel brings it back as it was" {
  set_time_limit(180s)

  tab = open_game([("otter", map_text("otter"))])
  tab.resize(1280, 800)
  show_maps(tab)
  tab.type("Seed", "Wren")
  parts = css(".maps :is(h2, h3, p, b, button, input, .opens):not(.preview *)")
  before = tab.texts(parts)
  expect before.has("Maps") and before.has("Copy a link") and before.has("Opens wren")
  choose_file(tab, backup_of([("heron", desk_heron)]).bytes)
  expect previewed(tab) == desk_news[..2] and tab.is_visible("Take it in")
  expect tab.texts(parts) == []
  tab.click("Cancel")
  expect tab.texts(parts) == before and tab.value("Seed") == "Wren"
}

// Twenty maps, one with the longest seed, that each have this spot shaded in the clearing.
fn twenty_maps(spot: Int) -> List<(Text, Text)> {
  List.filled_by(20, i => {
    seed = if i == 0 { "w".repeat(60) } else { "map {i}" }
    (seed, map_text(seed, sheets: [((0, 0), marked_sheet([spot]))]))
  })
}

test "twenty clashes fit a phone, with the buttons in sight, and each is chosen by itself" {
  set_time_limit(180s)

  tab = open_game(twenty_maps(11))
  tab.resize(390, 800)
  open_backup(tab, backup_of(twenty_maps(12)))
  expect tab.count(css(".clash")) == 20
  for part in ["html", ".preview", ".arrivals"] { expect not tab.overflows_horizontally(css(part)) }
  for target in [css(".preview"), "Take it in", "Cancel"] {
    box = tab.bounding_box(target)
    expect box.x >= 0.0 and box.x + box.width <= 390.0
    expect box.y >= 0.0 and box.y + box.height <= 800.0
  }

  tab.click(in_row("map 19", "Use the backup's"))
  answer(tab, "Take it in")
  expect tab.stored(present_save, "atlas")
    == save_text(twenty_maps(11)[..19] + twenty_maps(12)[19..])
}
