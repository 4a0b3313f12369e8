// Helpers for the page's tests of backups.
import test_tabs { BrowserTab, TabStorageArea, css, open_tab, role, wait }
import ./playing { marks_at, open_map }
import ./rules/saves { backup_of, desk_maps, map_text, marked_sheet, save_text }

// 09:00 UTC on Jan 9, 2027.
pub const january_9 = 1_799_485_200_000

// A browser that has these maps, and shows heron.
pub fn browser_with(
  maps: [(Text, Text)],
  name: Str = "tab",
  area: TabStorageArea = :unsent,
) -> BrowserTab {
  tab = open_tab("/?seed=heron", browser: name)
  if not maps.is_empty() { tab.store(area, "atlas", save_text(maps)) }
  open_map(tab, "heron")
  tab
}

pub fn show_maps(tab: BrowserTab) { tab.click(role(:button, "Maps")) }

pub fn last_backup(tab: BrowserTab) -> Text { tab.texts(css(".backups [role=status]"))[0] }

pub const desk_backup = backup_of(desk_maps)

// Chooses a file that has these bytes, in the Maps dialog.
pub fn choose_file(tab: BrowserTab, contents: [u8]) {
  tab.add_file("backup.json", "application/json", contents)
  tab.type(css("input[type=file]"), "backup.json")
  wait(1s)
}

pub fn open_backup(tab: BrowserTab, text: Str = desk_backup) {
  show_maps(tab)
  choose_file(tab, text.bytes)
}

// Each map's seed, and then what's said of it.
pub fn previewed(tab: BrowserTab) -> List<Text> { tab.texts(css(".arrivals li > :is(b, p)")) }

pub fn clashes(tab: BrowserTab) -> List<Text> { tab.texts(css(".clash :is(legend, p)")) }

// Answers the preview, and goes back to the game.
pub fn answer(tab: BrowserTab, button: Str) {
  tab.click(button)
  tab.click("Close")
  wait(1s)
}

// The district in hand, its marks or its date, the three totals, and any warning.
pub fn shown(tab: BrowserTab) -> List<Text> {
  tab.texts(css(".panel :is(h2, .progress, .totals dd, .alert), .panel > .note"))
}

// Its heron has finished only the clearing, and has these marks in Raven Farm.
pub fn phone_with(shaded: [Int], dotted: [Int] = []) -> BrowserTab {
  sheets = [((0, 1), marked_sheet(shaded, dotted))]
  browser_with([("heron", map_text("heron", finished: [(0, 0)], sheets, latest: (0, 1)))])
}

pub fn expect_desk_heron(tab: BrowserTab) {
  expect shown(tab) == ["Raven Farm", "3 of 64 marked", "2", "0", "2"]
  expect marks_at(tab, [11, 12, 16, 82]) == [:shaded, :clear, :shaded, :blank]
}
