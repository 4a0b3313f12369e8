// Opens the game in a tab, and reads its panel.
import test_tabs { BrowserTab, TabStorageArea, css, open_blank_tab, wait }
import ./canvas { marks_at }
import ./saves { map_text, marked_sheet, save_text }

// 09:00 UTC on Jan 9, 2027.
pub const january_9 = 1_799_485_200_000

// Where each of the two saves is kept. The page reads both, and only writes the present one.
pub const present_save = TabStorageArea.unsent
pub const first_release_save = TabStorageArea.local

// Opens heron in a new tab. If there are any `maps`, they first replace that `save` of the browser.
pub fn open_game(
  maps: [(Text, Text)] = [],
  save: TabStorageArea = present_save,
  browser: Str = "tab",
) -> BrowserTab {
  tab = open_blank_tab(browser)
  if not maps.is_empty() {
    // Only a tab that has the page can find the present save.
    if save == present_save { tab.visit("/?seed=heron") }
    tab.store(save, "atlas", save_text(maps))
  }

  open_map(tab, "heron")
  tab
}

pub fn open_map(tab: BrowserTab, seed: Str) {
  tab.visit("/?seed={seed}")
  tab.set_frame_rate(10)
  wait(1s)
}

pub fn press_all(tab: BrowserTab, keys: Str) {
  for key in keys.words() { tab.press(key) }
}

pub fn saved_text(tab: BrowserTab) -> Text {
  tab.stored(present_save, "atlas") else panic("something is saved")
}

// The text of each of the two saves that there is.
pub fn all_saved(tab: BrowserTab) -> List<Text> {
  [present_save, first_release_save].filter_map(area => tab.stored(area, "atlas"))
}

// Its heron has finished only the clearing, and has these marks in Raven Farm.
pub fn phone_with(shaded: [Int], dotted: [Int] = []) -> BrowserTab {
  sheets = [((0, 1), marked_sheet(shaded, dotted))]
  open_game([("heron", map_text("heron", finished: [(0, 0)], sheets, latest: (0, 1)))])
}

// The district in hand, its marks or its date, the three totals, and any warning.
pub fn shown(tab: BrowserTab) -> List<Text> {
  tab.texts(css(".panel :is(h2, .progress, .totals dd, .alert), .panel > .note"))
}

pub fn expect_desk_heron(tab: BrowserTab) {
  expect shown(tab) == ["Raven Farm", "3 of 64 marked", "2", "0", "2"]
  expect marks_at(tab, [11, 12, 16, 82]) == [:shaded, :clear, :shaded, :blank]
}
