// Works the Maps dialog and a backup's preview, and reads them back.
import test_tabs { BrowserTab, css, role, wait }
import ./saves { desk_backup }

pub fn show_maps(tab: BrowserTab) { tab.click(role(:button, "Maps")) }

// Opens Maps just to read these parts of it.
pub fn read_maps(tab: BrowserTab, selector: Str) -> List<Text> {
  show_maps(tab)
  texts = tab.texts(css(".maps {selector}"))
  tab.click("Close")
  texts
}

// This map's seed, and then the seed and the size of each under "Go back to one".
pub fn listed_maps(tab: BrowserTab) -> List<Text> { read_maps(tab, ":is(.seed, .choices small)") }

pub fn type_seed(tab: BrowserTab, typed: Str) {
  show_maps(tab)
  tab.type("Seed", typed)
}

pub fn open_typed(tab: BrowserTab, typed: Str) {
  type_seed(tab, typed)
  tab.press("enter")
  wait(1s)
}

pub fn last_backup(tab: BrowserTab) -> Text { tab.texts(css(".backups [role=status]"))[0] }

// Chooses a file that has these bytes, in the Maps dialog.
pub fn choose_file(tab: BrowserTab, contents: [u8]) {
  tab.add_file("backup.json", "application/json", contents)
  tab.type(css("input[type=file]"), "backup.json")
  wait(1s)
}

pub fn open_backup(tab: BrowserTab, text: Str = desk_backup) {
  show_maps(tab)
  choose_file(tab, text.bytes)
}

// Each map's seed, and then what's said of it.
pub fn previewed(tab: BrowserTab) -> List<Text> { tab.texts(css(".arrivals li > :is(b, p)")) }

pub fn clashes(tab: BrowserTab) -> List<Text> { tab.texts(css(".clash :is(legend, p)")) }

// Answers the preview, and goes back to the game.
pub fn answer(tab: BrowserTab, button: Str) {
  tab.click(button)
  tab.click("Close")
  wait(1s)
}
