import clock { FakeClock }
import test_tabs { open_blank_tab, wait }
import ./test_helpers/canvas { click_cell, shade_answer }
import ./test_helpers/game_tab { first_release_save, january_9, open_game, open_map, present_save }
import ./test_helpers/journeys { district_at }
import ./test_helpers/maps_dialog { last_backup, show_maps }
import ./test_helpers/saves { backup_of, desk_maps }

with test_tabs, Clock = FakeClock { ms: january_9 }

test "a backup has today's date and every map, from either save" {
  set_time_limit(120s)

  tab = open_game(desk_maps, save: each(present_save, first_release_save))
  show_maps(tab)
  tab.click("Save a backup")
  wait(1s)
  expect tab.downloads().map(it => (it.name, it.text()))
    == [("endless-pencil-puzzle-2027-01-09.json", backup_of(desk_maps))]
}

test "Maps says when the last backup was saved, and how many districts have been finished since" {
  set_time_limit(120s)

  tab = open_game(desk_maps)
  show_maps(tab)
  expect last_backup(tab) == "This browser has never saved a backup."
  tab.click("Save a backup")
  saved = "This browser last saved a backup on Jan 9, 2027, and has gained"
  expect last_backup(tab) == "{saved} 0 finished districts since."

  tab.click("Close")
  tab.click("Rub it all out")
  shade_answer(tab, district_at(0, 1))
  open_map(tab, "heron")
  show_maps(tab)
  expect last_backup(tab) == "{saved} 1 finished district since."
}

test "a backup leaves out damaged maps, and can't be saved until there's a sound one" {
  set_time_limit(120s)

  tab = open_game(if each(false, true) { [("otter", "null")] } else { [] })
  show_maps(tab)
  expect tab.is_disabled("Save a backup")
  tab.click("Close")
  click_cell(tab, 11)
  show_maps(tab)
  tab.click("Save a backup")
  wait(1s)
  file = tab.downloads()[0].text()
  expect file.contains("heron") and not file.contains("otter")
}

test "a backup is dated by the player's own clock" {
  tab = open_blank_tab()
  tab.set_time_zone("Pacific/Honolulu")
  open_map(tab, "heron")
  click_cell(tab, 11)
  show_maps(tab)
  tab.click("Save a backup")
  wait(1s)
  expect tab.downloads()[0].name == "endless-pencil-puzzle-2027-01-08.json"
  expect last_backup(tab).contains("Jan 8, 2027")
}
