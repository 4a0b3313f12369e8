// What's saved, and how the present save and the first release's are joined.
import json
import test_tabs { css, open_blank_tab, wait }
import ./test_helpers/canvas { click_cell, click_neighbor, marks_at }
import ./test_helpers/game_tab {
  all_saved, first_release_save, open_game, open_map, present_save, press_all, saved_text, shown,
}
import ./test_helpers/journeys { played }
import ./test_helpers/maps_dialog { answer, open_backup }
import ./test_helpers/saves { map_text, marked_sheet, save_text, sheet_text }

with test_tabs

test "marks last through a reload" {
  tab = open_game()
  click_cell(tab, 18)
  tab.reload()
  wait(1s)
  expect marks_at(tab, [18, 81]) == [:shaded, :blank]
}

// Written by the first release: the clearing is finished, and two marks are made to its south.
const first_heron =
  `{"journeys":{"heron":{"seed":"heron","finished":[[{"x":0,"y":0},"2027-02-20"]],`
    + `"drafts":[[{"x":0,"y":1},["blank","clear","clear","clear","clear","shaded","shaded","clear",`
    + `"shaded","blank","blank","blank","shaded",`
    + `"blank",`.repeat(8)
    + `"clear"`
    + `,"blank"`.repeat(78)
    + `]]],"latest":{"x":0,"y":1}}}}`

test "a map that the first release saved opens as it was left" {
  tab = open_blank_tab()
  tab.store(first_release_save, "atlas", first_heron)
  tab.store(:local, "seed", `"heron"`)
  tab.visit("/")
  wait(2s)
  expect tab.texts(css("h2")) == ["Raven Farm"] and tab.texts(css(".totals dd")) == ["1", "0", "1"]
  expect tab.is_visible("2 of 64 marked") and marks_at(tab, [12, 21]) == [:shaded, :clear]
}

test "play goes on from the first release's save, and gains what an old tab finishes later" {
  set_time_limit(120s)

  tab = open_blank_tab()
  tab.store(first_release_save, "atlas", first_heron)
  tab.visit("/?seed=heron")
  wait(2s)
  click_cell(tab, 88)
  expect tab.is_visible("3 of 64 marked") and tab.stored(first_release_save, "atlas") == first_heron

  tab.store(first_release_save, "atlas", save_text(played([(0, 0), (1, 0)])))
  tab.reload()
  wait(2s)
  expect tab.is_visible("3 of 64 marked") and tab.texts(css(".totals dd"))[0] == "2"
}

test "all that's played is saved where a crash can't undo it" {
  set_time_limit(180s)

  tab = open_game(played([(0, 0)]), save: each(present_save, first_release_save))
  click_neighbor(tab, 0.0, 1.0)
  press_all(tab, "down s right d ctrl+z ctrl+shift+z h h")
  if each(false, true) {
    while tab.is_visible("Shade") { tab.press("h") }
  }

  wait(4s)
  before = tab.texts(css(".heading, .progress, .totals"))

  // A crash can take back anything in this area.
  for key in tab.stored_keys(:local) { tab.store(:local, key, none, is_heard: false) }
  tab.reload()
  wait(2s)
  expect tab.texts(css(".heading, .progress, .totals")) == before
}

test "nothing is saved by keys or clicks in a district that's finished or closed" {
  set_time_limit(120s)

  tab = open_game(played([(0, 0)]), save: each(present_save, first_release_save))
  saved = all_saved(tab)
  (way, name) = each((0.0, "The Clearing"), (1.0, "1 south, 1 east"))
  click_neighbor(tab, way, way)
  expect tab.has_text(css(".heading"), name)

  // Zooming in makes the cells large enough to write in.
  tab.click("Zoom in")
  wait(1s)
  press_all(tab, "s d h h ctrl+z ctrl+shift+z")
  click_cell(tab, 55)
  expect not saved.is_empty() and all_saved(tab) == saved
}

test "a mark that's newer than the first release's save outlasts a mark on another map" {
  set_time_limit(120s)

  tab = open_blank_tab()
  tab.store(first_release_save, "atlas", first_heron)
  open_map(tab, "heron")
  click_cell(tab, 88)
  open_map(tab, "otter")
  click_cell(tab, 11)
  open_map(tab, "heron")
  expect shown(tab) == ["Raven Farm", "3 of 64 marked", "1", "0", "1"]
}

test "where the two saves differ, a mark anywhere else leaves the present one's map as it was" {
  set_time_limit(180s)

  // They differ in the clearing's date, in a sheet's marks and in where the map was left.
  sheet = sheet_text(100)
  present = map_text("heron", finished: [(0, 0)], sheets: [((0, 1), sheet)], latest: (1, 0))
  first = map_text("heron", finished: [(0, 0)], sheets: [((0, 1), sheet.replace("blank", "clear"))])
  tab = open_game()
  tab.store(present_save, "atlas", save_text([("heron", present)]))
  tab.store(first_release_save, "atlas", save_text([("heron", first.replace("02-20", "02-19"))]))
  seed = each("heron", "otter")
  open_map(tab, seed)
  click_cell(tab, 11)
  saved = json.parse(saved_text(tab))
  for part in ["finished", "latest"] {
    expect saved.at("journeys").at("heron").at(part).json() == json.parse(present).at(part).json()
  }

  expect saved.at("journeys").at("heron").at("drafts").item(0).item(1).json() == sheet
  expect tab.is_visible("1 of 64 marked")
}

test "a sheet in the first release's save clashes as any other does" {
  set_time_limit(180s)

  sheets = [((0, 1), marked_sheet([82]))]
  maps = [(Text("heron"), map_text("heron", finished: [(0, 0)], sheets))]
  tab = open_game(maps, save: first_release_save)
  open_backup(tab)
  is_yielded = each(false, true)
  if is_yielded { tab.click("Use the backup's") }
  answer(tab, "Take it in")
  open_map(tab, "heron")
  expect shown(tab)[..2] == ["Raven Farm", "{if is_yielded { 3 } else { 1 }} of 64 marked"]
  expect tab.stored(first_release_save, "atlas") == save_text(maps)
}
