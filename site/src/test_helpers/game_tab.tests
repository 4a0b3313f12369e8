// Opens the game in a tab, and reads its panel.
import json
import test_tabs { BrowserTab, TabStorageArea, css, open_blank_tab, open_tab, wait }
import ../rules/journey { Journey }
import ./canvas { marks_at }
import ./saves { map_text, marked_sheet, save_text }

// 09:00 UTC on Jan 9, 2027.
pub const january_9 = 1_799_485_200_000

pub fn open_game() -> BrowserTab {
  tab = open_tab("/?seed=heron")
  tab.set_frame_rate(10)
  wait(1s)
  tab
}

pub fn open_map(tab: BrowserTab, seed: Str) {
  tab.visit("/?seed={seed}")
  tab.set_frame_rate(10)
  wait(2s)
}

pub fn resume(journey: Journey, browser: Str = "tab") -> BrowserTab {
  tab = open_blank_tab(browser)
  tab.store(:local, "atlas", `{"journeys":{"heron":` + json.encode(journey) + "}}")
  tab.visit("/?seed=heron")
  tab.set_frame_rate(10)
  wait(2s)
  tab
}

// A browser that has these maps, and shows heron.
pub fn browser_with(
  maps: [(Text, Text)],
  name: Str = "tab",
  area: TabStorageArea = :unsent,
) -> BrowserTab {
  tab = open_tab("/?seed=heron", browser: name)
  if not maps.is_empty() { tab.store(area, "atlas", save_text(maps)) }
  open_map(tab, "heron")
  tab
}

// Its heron has finished only the clearing, and has these marks in Raven Farm.
pub fn phone_with(shaded: [Int], dotted: [Int] = []) -> BrowserTab {
  sheets = [((0, 1), marked_sheet(shaded, dotted))]
  browser_with([("heron", map_text("heron", finished: [(0, 0)], sheets, latest: (0, 1)))])
}

// The district in hand, its marks or its date, the three totals, and any warning.
pub fn shown(tab: BrowserTab) -> List<Text> {
  tab.texts(css(".panel :is(h2, .progress, .totals dd, .alert), .panel > .note"))
}

pub fn expect_desk_heron(tab: BrowserTab) {
  expect shown(tab) == ["Raven Farm", "3 of 64 marked", "2", "0", "2"]
  expect marks_at(tab, [11, 12, 16, 82]) == [:shaded, :clear, :shaded, :blank]
}
