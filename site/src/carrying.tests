// Helpers for the page's tests of backups.
import test_tabs { BrowserTab, TabStorageArea, css, open_tab, role, wait }
import ./playing { open_map }
import ./rules/saves { save_text }

// 09:00 UTC on Jan 9, 2027.
pub const january_9 = 1_799_485_200_000

// A browser that has these maps, and shows heron.
pub fn browser_with(
  maps: [(Text, Text)],
  name: Str = "tab",
  area: TabStorageArea = :unsent,
) -> BrowserTab {
  tab = open_tab("/?seed=heron", browser: name)
  if not maps.is_empty() { tab.store(area, "atlas", save_text(maps)) }
  open_map(tab, "heron")
  tab
}

pub fn show_maps(tab: BrowserTab) { tab.click(role(:button, "Maps")) }

pub fn last_backup(tab: BrowserTab) -> Text { tab.texts(css(".backups [role=status]"))[0] }
