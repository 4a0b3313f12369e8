import json
import test_tabs { BrowserTab, css, open_blank_tab, open_tab, wait }
import ./rules/district { District }
import ./rules/land { Land }
import ./rules/place { clearing }
import ./test_helpers/canvas { click_cell, click_neighbor, marks_at, point_in, shade_answer }
import ./test_helpers/game_tab {
  first_release_save, open_game, open_map, present_save, press_all, saved_text, shown,
}
import ./test_helpers/journeys { district_at, played }
import ./test_helpers/maps_dialog { listed_maps }
import ./test_helpers/saves { damaged_texts, map_text, save_text, sheet_text }

with test_tabs

// Written by the first release: the clearing is finished, and two marks are made to its south.
const first_heron =
  `{"journeys":{"heron":{"seed":"heron","finished":[[{"x":0,"y":0},"2027-02-20"]],`
    + `"drafts":[[{"x":0,"y":1},["blank","clear","clear","clear","clear","shaded","shaded","clear",`
    + `"shaded","blank","blank","blank","shaded",`
    + `"blank",`.repeat(8)
    + `"clear"`
    + `,"blank"`.repeat(78)
    + `]]],"latest":{"x":0,"y":1}}}}`

test "a map that the first release saved opens as it was left" {
  tab = open_blank_tab()
  tab.store(first_release_save, "atlas", first_heron)
  tab.store(:local, "seed", `"heron"`)
  tab.visit("/")
  wait(2s)
  expect tab.texts(css("h2")) == ["Raven Farm"] and tab.texts(css(".totals dd")) == ["1", "0", "1"]
  expect tab.is_visible("2 of 64 marked") and marks_at(tab, [12, 21]) == [:shaded, :clear]
}

test "play goes on from the first release's save, and takes in what an old tab finishes later" {
  set_time_limit(120s)

  tab = open_blank_tab()
  tab.store(first_release_save, "atlas", first_heron)
  tab.visit("/?seed=heron")
  wait(2s)
  click_cell(tab, 88)
  expect tab.is_visible("3 of 64 marked") and tab.stored(first_release_save, "atlas") == first_heron

  tab.store(first_release_save, "atlas", save_text(played([(0, 0), (1, 0)])))
  tab.reload()
  wait(2s)
  expect tab.is_visible("3 of 64 marked") and tab.texts(css(".totals dd"))[0] == "2"
}

test "all that's played is saved where a crash can't undo it" {
  set_time_limit(180s)

  tab = open_game(played([(0, 0)]), save: each(present_save, first_release_save))
  click_neighbor(tab, 0.0, 1.0)
  press_all(tab, "down s right d ctrl+z ctrl+shift+z h h")
  if each(false, true) {
    while tab.is_visible("Shade") { tab.press("h") }
  }

  wait(4s)
  before = tab.texts(css(".heading, .progress, .totals"))

  // A crash can take back anything in this area.
  for key in tab.stored_keys(:local) { tab.store(:local, key, none, is_heard: false) }
  tab.reload()
  wait(2s)
  expect tab.texts(css(".heading, .progress, .totals")) == before
}

fn all_saved(tab: BrowserTab) -> List<Text> {
  [present_save, first_release_save].filter_map(area => tab.stored(area, "atlas"))
}

test "nothing is saved by keys or clicks in a district that's finished or closed" {
  set_time_limit(120s)

  tab = open_game(played([(0, 0)]), save: each(present_save, first_release_save))
  saved = all_saved(tab)
  (way, name) = each((0.0, "The Clearing"), (1.0, "1 south, 1 east"))
  click_neighbor(tab, way, way)
  expect tab.has_text(css(".heading"), name)

  // Zooming in makes the cells large enough to write in.
  tab.click("Zoom in")
  wait(1s)
  press_all(tab, "s d h h ctrl+z ctrl+shift+z")
  click_cell(tab, 55)
  expect not saved.is_empty() and all_saved(tab) == saved
}

test "three tabs that take turns, in two districts and on another map, lose no marks" {
  set_time_limit(120s)

  east = open_game(played([(0, 0)]), save: each(present_save, first_release_save))
  south = open_game()
  otter = open_tab("/?seed=otter")
  click_neighbor(east, 1.0, 0.0)
  click_neighbor(south, 0.0, 1.0)
  for round in 0..2 {
    for i, tab in [east, south, otter] { click_cell(tab, 11 + 10 * i + round) }
  }

  for i, tab in [east, south, otter] {
    expect tab.is_visible("2 of 64 marked")
    expect marks_at(tab, [11 + 10 * i, 12 + 10 * i]) == [:shaded, :shaded]
  }
}

test "another tab takes Undo away exactly when it changes this district's marks" {
  set_time_limit(180s)

  // The other tab marks this district, marks its neighbor, or finishes that and so adds a border.
  (right, down, finishes) = each((0.0, 1.0, false), (-1.0, 1.0, false), (-1.0, 1.0, true))
  tab = open_game(played([(0, 0), (1, 0)]), save: each(present_save, first_release_save))
  other = open_game()
  click_neighbor(tab, 0.0, 1.0)
  click_neighbor(other, right, down)
  click_cell(tab, 11)
  click_cell(tab, 12)
  tab.click("Undo")
  if finishes { shade_answer(other, district_at(0, 1)) } else { click_cell(other, 88) }
  expect other.is_visible(if finishes { "Where next?" } else { "Hint" })
  is_kept = right != 0.0
  expect (tab.is_enabled("Undo"), tab.is_enabled("Redo")) == (is_kept, is_kept)
}

test "a stroke that's under way when another tab finishes the district changes nothing" {
  tab = open_game()
  (x, y) = point_in(tab, 11)
  tab.finger_down(css("#board"), x, y)
  expect tab.is_visible("1 of 64 marked")
  saved = all_saved(open_game(played([(0, 0)]), save: each(present_save, first_release_save)))
  tab.finger_up()
  expect tab.is_visible("Finished on Feb 20, 2027.") and all_saved(tab) == saved
}

const heron = map_text("heron", finished: [(0, 0), (1, 0), (0, 1)], latest: (1, 1))

const short_otter =
  map_text("otter", finished: [(0, 0), (1, 0)], sheets: [((0, 1), sheet_text(99))], latest: (0, 1))

fn heron_beside(otter: Text) -> List<(Text, Text)> { [("otter", otter), ("heron", heron)] }

const warning = "This map's save couldn't be read."

test "a map that can't be read doesn't cost another its districts" {
  set_time_limit(180s)

  tab = open_game(
    heron_beside(each(short_otter, "null")),
    save: each(present_save, first_release_save),
  )
  expect shown(tab) == ["Sparrow Grove", "0 of 64 marked", "3", "0", "1"]
  click_cell(tab, 11)
  open_map(tab, "heron")
  expect shown(tab) == ["Sparrow Grove", "1 of 64 marked", "3", "0", "1"]
}

test "a map that can't be read starts afresh, warns until it's marked, and stays in the browser" {
  set_time_limit(180s)

  tab = open_game(heron_beside(short_otter), save: each(present_save, first_release_save))
  click_cell(tab, 11)
  open_map(tab, "otter")
  expect shown(tab) == ["The Clearing", "0 of 64 marked", warning]
  click_cell(tab, 11)
  expect shown(tab) == ["The Clearing", "1 of 64 marked"]
  open_map(tab, "otter")
  expect shown(tab) == ["The Clearing", "1 of 64 marked"]
  open_map(tab, "heron")
  expect shown(tab) == ["Sparrow Grove", "1 of 64 marked", "3", "0", "1"]
  click_cell(tab, 12)
  expect damaged_texts(saved_text(tab)) == [short_otter]
}

test "a damaged map's seed opens from the other save's copy, and warns until it's marked" {
  set_time_limit(180s)

  (damaged_in, sound_in) =
    each((present_save, first_release_save), (first_release_save, present_save))
  tab = open_game(heron_beside(short_otter), save: damaged_in)
  tab.store(sound_in, "atlas", save_text([
    ("otter", map_text("otter", sheets: [((0, 0), sheet_text(100))])),
  ]))
  open_map(tab, "heron")
  click_cell(tab, 11)
  open_map(tab, "otter")
  expect shown(tab) == ["The Clearing", "1 of 64 marked", warning]
  click_cell(tab, 12)
  open_map(tab, "otter")
  expect shown(tab) == ["The Clearing", "2 of 64 marked"]
    and damaged_texts(saved_text(tab)) == [short_otter]
}

test "a map that's filed under another's seed starts afresh, and can be finished" {
  set_time_limit(180s)

  tab = open_game(heron_beside(map_text("stoat")), save: each(present_save, first_release_save))
  expect shown(tab) == ["Sparrow Grove", "0 of 64 marked", "3", "0", "1"]
    and listed_maps(tab) == ["heron"]
  open_map(tab, "otter")
  expect shown(tab) == ["The Clearing", "0 of 64 marked", warning]
  shade_answer(tab, District(Land("otter"), clearing))
  open_map(tab, "otter")
  expect shown(tab) == ["The Clearing", "Finished on Mar 1, 2027.", "1", "1", "1"]
  expect listed_maps(tab) == ["otter", "heron", "3 districts"]
    and damaged_texts(saved_text(tab)) == [map_text("stoat")]
}

test "a map that names a place too far away starts afresh" {
  set_time_limit(180s)

  far = (9223372036854775807, 0)
  otter = each(
    map_text("otter", latest: far),
    map_text("otter", finished: [far]),
    map_text("otter", sheets: [(far, sheet_text(100))]),
  )
  tab = open_game(heron_beside(otter))
  open_map(tab, "otter")
  expect shown(tab) == ["The Clearing", "0 of 64 marked", warning]
  expect listed_maps(tab) == ["otter", "heron", "3 districts"]
}

test "a map that reaches as far as a sound one can is still played" {
  set_time_limit(180s)

  finished = [(0, 0), (999_999, -1_000_000)]
  tab = open_game(heron_beside(map_text("otter", finished, latest: (1_000_000, -1_000_000))))
  open_map(tab, "otter")
  click_cell(tab, 11)
  open_map(tab, "otter")
  expect shown(tab)[1..] == ["1 of 64 marked", "2", "0", "1"]
    and marks_at(tab, [11, 12]) == [:shaded, :blank]
}

test "a mark that's newer than the first release's save outlasts a mark on another map" {
  set_time_limit(120s)

  tab = open_blank_tab()
  tab.store(first_release_save, "atlas", first_heron)
  open_map(tab, "heron")
  click_cell(tab, 88)
  open_map(tab, "otter")
  click_cell(tab, 11)
  open_map(tab, "heron")
  expect shown(tab) == ["Raven Farm", "3 of 64 marked", "1", "0", "1"]
}

test "where the two saves differ, a mark anywhere else leaves the present one's map as it was" {
  set_time_limit(180s)

  // They differ in the clearing's date, in a sheet's marks and in where the map was left.
  sheet = sheet_text(100)
  present = map_text("heron", finished: [(0, 0)], sheets: [((0, 1), sheet)], latest: (1, 0))
  first = map_text("heron", finished: [(0, 0)], sheets: [((0, 1), sheet.replace("blank", "clear"))])
  tab = open_game()
  tab.store(present_save, "atlas", save_text([("heron", present)]))
  tab.store(first_release_save, "atlas", save_text([("heron", first.replace("02-20", "02-19"))]))
  seed = each("heron", "otter")
  open_map(tab, seed)
  click_cell(tab, 11)
  saved = json.parse(saved_text(tab))
  for part in ["finished", "latest"] {
    expect saved.at("journeys").at("heron").at(part).json() == json.parse(present).at(part).json()
  }

  expect saved.at("journeys").at("heron").at("drafts").item(0).item(1).json() == sheet
  expect tab.is_visible("1 of 64 marked")
}
