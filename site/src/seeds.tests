import test_tabs { BrowserTab, css, open_tab, wait }
import ./rules/district { District }
import ./rules/land { Land }
import ./rules/place { clearing }
import ./test_helpers/canvas { click_cell, mark_at, shade_answer }
import ./test_helpers/game_tab { first_release_save, open_game, open_map, present_save }
import ./test_helpers/maps_dialog {
  listed_maps, open_backup, open_typed, previewed, read_maps, show_maps, type_seed,
}
import ./test_helpers/saves { map_text, marked_sheet }

with test_tabs

// What's said under the box, which is "" if there's no line.
fn line(tab: BrowserTab) -> Text { tab.texts(css(".maps form [role=status]")).join("") }

// The name, place and grade of the district that's offered there.
fn offered(tab: BrowserTab, place: Str) -> List<Text> {
  parts = tab.texts(css(".panel .choices button > *"))
  at = parts.find(place) else panic("it isn't offered")
  parts[at - 1..at + 2]
}

fn finish_clearing(tab: BrowserTab, seed: Str) {
  shade_answer(tab, District(Land(seed), clearing))
  wait(4s)
}

test "a seed that's typed with hyphens starts the puzzle that has spaces" {
  set_time_limit(180s)

  tab = open_game()
  type_seed(tab, "Amber-Otter-42")
  expect line(tab) == "Opens amber otter 42" and tab.value("Seed") == "Amber-Otter-42"
  tab.click("Open")
  expect listed_maps(tab) == ["amber otter 42"]
  tab.reload()
  wait(1s)
  expect listed_maps(tab) == ["amber otter 42"]
  finish_clearing(tab, "amber otter 42")
  expect offered(tab, "1 east")[0] == "Fern Mere" and offered(tab, "1 west")[0] == "Badger Scar"
}

test "a seed with other punctuation goes back to the same map, with its marks" {
  set_time_limit(180s)

  tab = open_game()
  type_seed(tab, "amber otter 42")
  expect line(tab) == ""
  tab.click("Open")
  wait(1s)
  click_cell(tab, 11)
  open_typed(tab, "heron")
  open_typed(tab, "“Amber_otter, 42!”")
  expect listed_maps(tab) == ["amber otter 42"]
  expect tab.is_visible("1 of 64 marked") and mark_at(tab, 11) == :shaded
  open_typed(tab, "heron")
  expect listed_maps(tab) == ["heron", "amber otter 42", "0 districts"]
}

test "a curly apostrophe counts as a straight one, which is kept" {
  set_time_limit(180s)

  tab = open_game()
  type_seed(tab, "Fox’s den.")
  expect line(tab) == "Opens fox's den"
  tab.click("Open")
  wait(1s)
  finish_clearing(tab, "fox's den")
  expect offered(tab, "1 east") == ["Ember Ridge", "1 east", "Difficult"]
  open_typed(tab, "foxs den")
  expect listed_maps(tab) == ["foxs den", "fox's den", "1 district"]
  expect tab.is_visible("0 of 64 marked") and tab.count(css(".totals")) == 0
}

test "punctuation alone opens nothing" {
  signs = each("?!...", "- _ —")
  tab = open_game()
  open_typed(tab, signs)
  expect line(tab) == "" and tab.is_disabled("Open") and tab.texts(css("p b.seed")) == ["heron"]
  tab.type("Seed", "{signs}7")
  expect line(tab) == "Opens 7" and tab.is_enabled("Open")
}

test "the seed that the line names is the one that opens" {
  set_time_limit(180s)

  cases: List<(Text, Text)> = [
    ("Étang & co/3", "étang & co/3"),
    ("3.14", "3 14"),
    ("a–b", "a b"),
    ("heron ", "heron"),
    ("heron{"-".repeat(70)}pond", "heron pond"),
    ("a".repeat(59) + "-bc", "a".repeat(59)),
    ("a".repeat(58) + "’s", "a".repeat(58) + "'s"),
    // The seed goes by way of the address, where these signs mean something.
    (`A+b %2D #1 &seed=\ <i>🦦`, `a+b %2d #1 &seed=\ <i>🦦`),
  ]

  tab = open_game()
  for (typed, seed) in cases {
    show_maps(tab)
    tab.paste("Seed", typed)
    expect line(tab) == "Opens {seed}" and tab.value("Seed") == typed
    tab.press("enter")
    expect listed_maps(tab) == [seed]
  }
}

test "the line comes and goes just under the box, which stays still, and a long one wraps" {
  set_time_limit(180s)

  (width, height) = each((390, 800), (1280, 800))
  tab = open_game()
  tab.resize(width, height)
  type_seed(tab, "amber")
  wait(1s)
  before = tab.bounding_box("Seed")
  tab.press("-")
  expect line(tab) == "Opens amber" and tab.bounding_box("Seed") == before
  tab.press("backspace")
  expect line(tab) == "" and tab.bounding_box("Seed") == before

  tab.type("Seed", "a".repeat(58) + "’s")
  for part in ["html", ".maps", ".opens"] { expect not tab.overflows_horizontally(css(part)) }
  (box, words) = (tab.bounding_box("Seed"), tab.bounding_box(css(".opens")))
  expect 0.0 <= words.y - (box.y + box.height) <= 8.0 and words.y + words.height <= F64(height)
  expect words.x == box.x and words.x + words.width <= F64(width)
}

test "a map whose seed has punctuation still opens, by every way but typing" {
  set_time_limit(180s)

  seed = "fox’s-den_3.14"
  desk = open_game(
    [(seed, map_text(seed, sheets: [((0, 0), marked_sheet([11]))]))],
    save: each(present_save, first_release_save),
  )
  show_maps(desk)
  desk.click(css(".maps .choices button"))
  wait(1s)
  expect listed_maps(desk) == [seed] and desk.is_visible("1 of 64 marked")
  desk.visit("/")
  wait(1s)
  expect listed_maps(desk) == [seed] and desk.is_visible("1 of 64 marked")

  show_maps(desk)
  desk.click("Copy a link")
  desk.click("Save a backup")
  wait(1s)
  (_, query) = (desk.copied() else panic("it's copied")).cut('?')
  friend = open_tab("/?{query else panic("it names a seed")}", browser: "friend")
  expect listed_maps(friend) == [seed]
  open_backup(friend, desk.downloads()[0].text())
  expect previewed(friend) == [seed, "0 new districts, and 1 sheet would change."]
  friend.click("Take it in")
  friend.click("Close")
  wait(1s)
  expect friend.is_visible("1 of 64 marked")

  open_typed(friend, seed)
  expect listed_maps(friend) == ["fox's den 3 14", seed, "0 districts"]
}

fn words_about_seed(tab: BrowserTab) -> Text { read_maps(tab, "p:has(.seed)")[0] }

const by_seed = "Anyone with the same seed gets the same cells and clues, whichever way they go."

const by_link = "Typing that seed wouldn't open it, so share it by its link. "
  + "Anyone with the link gets the same cells and clues, whichever way they go."

test "Maps says to share an old map by its link, since typing its seed opens another" {
  set_time_limit(180s)

  tab = open_game()
  expect words_about_seed(tab) == "This map grows from the seed heron. {by_seed}"
  open_map(tab, "amber-otter")
  finish_clearing(tab, "amber-otter")
  expect offered(tab, "1 east")[0] == "Dawn Ridge"
  expect words_about_seed(tab) == "This map grows from the seed amber-otter. {by_link}"
}

test "a seed that's pasted with a no-break space opens the puzzle that has spaces" {
  set_time_limit(180s)

  tab = open_game()
  show_maps(tab)
  for space in ["\u{3000}", "\u{202f}", "\u{a0}"] {
    tab.paste("Seed", "amber{space}otter 42")
    expect line(tab) == "Opens amber otter 42"
    tab.type("Seed", "")
  }

  tab.paste("Seed", "amber\u{a0}otter 42")
  tab.click("Open")
  wait(1s)
  finish_clearing(tab, "amber otter 42")
  expect offered(tab, "1 east")[0] == "Fern Mere"
}

test "a map whose seed has a no-break space still opens, and is shared by its link" {
  set_time_limit(180s)

  seed = "amber\u{a0}otter 42"
  desk = open_game()
  open_map(desk, "amber%C2%A0otter%2042")
  finish_clearing(desk, seed)
  expect offered(desk, "1 east")[0] == "Bell Lea"
  open_typed(desk, "heron")
  show_maps(desk)
  desk.click("Save a backup")
  friend = open_tab("/?seed=heron", browser: "friend")
  open_backup(friend, desk.downloads()[0].text())
  friend.click("Take it in")
  for tab in [desk, friend] {
    tab.click(css(".maps .choices button"))
    wait(2s)
    expect offered(tab, "1 east")[0] == "Bell Lea" and words_about_seed(tab).ends_with(by_link)
  }
}

test "Maps offers a map's seed to pass on exactly when typing it opens that map" {
  set_time_limit(300s)

  tab = open_game()
  var seen = Set<Bool>()
  for seed in ["fox's", "fox’s", "3.14", "?!", "a\u{3000}b", "a b", "é&c", "a…"] {
    link: Href = "/?seed={seed}"
    tab.visit("{link}")
    wait(1s)
    words = words_about_seed(tab)
    expect words.ends_with(by_seed) != words.ends_with(by_link)

    // A mark tells this map from any other, and is forgotten afterward.
    click_cell(tab, 11)
    tab.visit("/?seed=heron")
    show_maps(tab)
    tab.paste("Seed", seed)
    tab.click(if tab.is_enabled("Open") { "Open" } else { "Close" })
    wait(1s)
    expect (seed, words.ends_with(by_seed)) == (seed, tab.is_visible("1 of 64 marked"))
    seen.add(words.ends_with(by_seed))
    tab.store(present_save, "atlas", none)
  }

  expect seen.size == 2
}
