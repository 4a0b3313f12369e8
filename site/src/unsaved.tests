// What the page says while it shows work that the browser wouldn't save.
import random
import test_tabs { BrowserTab, css, wait }
import ./rules/backup { Backup }
import ./rules/place { clearing }
import ./rules/sheet { own_spots }
import ./test_helpers/canvas { click_cell, mark_at, marks_at, shade_answer }
import ./test_helpers/game_tab { open_game, open_map, present_save, press_all, saved_text, shown }
import ./test_helpers/journeys { atlas_in, district_at, played }
import ./test_helpers/maps_dialog {
  answer, listed_maps, open_backup, open_typed, previewed, show_maps,
}
import ./test_helpers/saves { backup_of, map_text }

with test_tabs

const warning = "Your work isn't saved. Save a backup, under Maps, to keep it."

fn is_warned(tab: BrowserTab) -> Bool { tab.texts(css(".beside > [role=alert]")) == [warning] }

test "a warning stays on every map while work is unsaved, until a save succeeds" {
  set_time_limit(180s)

  tab = open_game()
  tab.set_storage_full(true)
  expect not is_warned(tab)
  tab.click("Dot")
  click_cell(tab, 11)
  expect is_warned(tab) and not tab.is_visible("Dismiss")
  tab.click(css(".unsaved"))
  tab.press("escape")
  wait(30s)
  tab.click("Shade")
  shade_answer(tab, district_at(0, 0))
  wait(4s)
  expect shown(tab)[2] == "1" and is_warned(tab)
  for seed in ["otter", "heron"] {
    open_typed(tab, seed)
    expect is_warned(tab)
  }

  show_maps(tab)
  tab.click("Save a backup")
  tab.click("Close")
  expect Backup.read(tab.downloads()[0].text()).journeys["heron"].finished.keys() == [clearing]
  expect is_warned(tab)

  tab.set_storage_full(false)
  tab.click(css(".choices button", showing: "Ivy Grove"))
  wait(1s)
  expect is_warned(tab)
  click_cell(tab, 44)
  expect not is_warned(tab)
  open_map(tab, "heron")
  expect shown(tab)[..3] == ["Ivy Grove", "1 of 64 marked", "1"] and mark_at(tab, 44) == :shaded
}

test "play goes on while the browser's storage is full" {
  tab = open_game()
  tab.set_storage_full(true)
  click_cell(tab, 11)
  click_cell(tab, 12)
  expect tab.is_visible("2 of 64 marked") and is_warned(tab)
}

test "a backup that there's no room for brings no warning, if all else is saved" {
  set_time_limit(180s)

  tab = open_game()
  if each(false, true) { click_cell(tab, 11) }
  tab.set_storage_full(true)
  open_backup(tab)
  tab.click("Take it in")
  expect tab.has_text(css(".preview [role=alert]"), "no room")
  answer(tab, "Cancel")
  expect not is_warned(tab) and not tab.is_visible("Dismiss")
  click_cell(tab, 12)
  expect is_warned(tab)
}

test "opening another map in a full browser brings no warning, until a mark is made" {
  set_time_limit(120s)

  tab = open_game(played([(0, 0)]))
  tab.set_storage_full(true)
  open_typed(tab, "amber otter 42")
  expect listed_maps(tab)[0] == "amber otter 42"
  expect not is_warned(tab) and not tab.is_visible("Dismiss")
  click_cell(tab, 11)
  expect is_warned(tab)
}

fn saved_seeds(tab: BrowserTab) -> List<Text> { atlas_in(saved_text(tab)).journeys.keys() }

test "once another tab has saved, unsaved work is kept by a backup and a reload" {
  set_time_limit(180s)

  tab = open_game()
  tab.set_storage_full(true)
  click_cell(tab, 11)
  expect is_warned(tab)
  tab.set_storage_full(false)
  other = open_game()
  open_map(other, "otter")
  click_cell(other, 12)
  click_cell(tab, 13)
  expect tab.is_visible("2 of 64 marked") and is_warned(tab) and saved_seeds(tab) == ["otter"]

  show_maps(tab)
  tab.click("Save a backup")
  wait(1s)
  backup = tab.downloads()[0].text()
  open_map(tab, "heron")
  expect tab.is_visible("0 of 64 marked") and not is_warned(tab)
  open_backup(tab, backup)
  expect previewed(tab) == ["heron", "0 new districts, and 1 sheet would change."]
  answer(tab, "Take it in")
  expect tab.is_visible("2 of 64 marked") and marks_at(tab, [11, 13]) == [:shaded, :shaded]
  open_map(tab, "otter")
  expect tab.is_visible("1 of 64 marked") and mark_at(tab, 12) == :shaded
}

test "the warning is in sight, covers no cell and doesn't move the sheet" {
  set_time_limit(180s)

  (width, height) = each((1280, 800), (360, 640), (844, 340))
  tab = open_game()
  tab.resize(width, height)
  tab.set_storage_full(true)
  wait(1s)
  board = tab.bounding_box(css("#board"))
  click_cell(tab, 11)
  expect is_warned(tab) and tab.bounding_box(css("#board")) == board
  box = tab.bounding_box(css(".unsaved"))
  expect box.x >= 0.0 and box.x + box.width <= F64(width) and not box.overlaps(board)
  expect box.y >= 0.0 and box.y + box.height <= F64(height)
}

type Step = fill | make_room | mark | switch_map | take_in | mark_elsewhere | dismiss

// The tab that's watched only shades and the other only dots, so this counts the first one's marks.
fn saved_marks(tab: BrowserTab) -> Int {
  (tab.stored(present_save, "atlas") else "").split_text(`"shaded"`).list().size - 1
}

test "whatever is done, the page warns exactly while it has marks that the browser hasn't" {
  set_time_limit(240s)

  var rng = random.new(each(1, 2, 3)), marks = 0, is_on_heron = true, seen = Set<Bool>()
  (tab, other) = (open_game(), open_game())
  open_map(other, "stoat")
  other.click("Dot")
  for turn, step in [Step.fill, :mark]
      + List.filled_by(20, _ => Step.all[rng.below(Step.all.size)]) {
    match step {
      :fill => tab.set_storage_full(true)
      :make_room => tab.set_storage_full(false)
      :mark => {
        click_cell(tab, own_spots[turn])
        marks += 1
      }
      :switch_map => {
        is_on_heron = not is_on_heron
        open_typed(tab, if is_on_heron { "heron" } else { "otter" })
      }
      :take_in => {
        open_backup(tab, backup_of([("wren {turn}", map_text("wren {turn}"))]))
        tab.click("Take it in")
        if tab.is_visible("Cancel") { tab.click("Cancel") }
        tab.click("Close")
        wait(6s)
      }
      :mark_elsewhere => click_cell(other, own_spots[turn])
      :dismiss => if tab.is_visible("Dismiss") { tab.click("Dismiss") }
    }

    expect (turn, step, is_warned(tab)) == (turn, step, saved_marks(tab) < marks)
    seen.add(is_warned(tab))
  }

  expect seen.size == 2
}

test "a dialog, which may hide the page, has the warning in sight however it's scrolled" {
  set_time_limit(180s)

  tab = open_game()
  tab.resize(360, 400)
  tab.set_storage_full(true)
  press_all(tab, "right s")
  dialog = each(".maps", ".preview", ".help")
  match dialog {
    ".maps" => show_maps(tab)
    ".preview" => open_backup(tab)
    else => tab.click("How to play")
  }

  for distance in [-2000.0, 2000.0] {
    tab.scroll_by(css(dialog), 0.0, distance)
    wait(1s)
    expect tab.texts(css("{dialog} > .unsaved")) == [warning]
    (box, frame) = (tab.bounding_box(css("{dialog} > .unsaved")), tab.bounding_box(css(dialog)))
    expect box.y >= frame.y and box.y + box.height <= min(frame.y + frame.height, 400.0)
  }
}

test "a toast doesn't lie over the warning" {
  set_time_limit(180s)

  (width, height) = each((360, 640), (844, 340), (320, 200))
  tab = open_game()
  tab.resize(width, height)
  tab.set_storage_full(true)
  press_all(tab, "right s")
  show_maps(tab)
  tab.click("Copy a link")
  for is_in_maps in [true, false] {
    if not is_in_maps { tab.press("escape") }
    wait(1s)
    toast = tab.bounding_box(css("[data-kind=success]"))
    expect tab.bounding_boxes(css(".unsaved")).all(box => not box.overlaps(toast))
  }
}
