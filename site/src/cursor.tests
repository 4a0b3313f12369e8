import test_tabs { BrowserTab, TestColor, css, wait }
import time
import ./rules/hint { hint_for }
import ./rules/sheet { Spot, is_own, mark_for }
import ./test_helpers/canvas { color_in, mark_at, point_in }
import ./test_helpers/game_tab { open_game, press_all }
import ./test_helpers/journeys { district_at, filed, journey_through }

with test_tabs

const red = TestColor { r: 0xd6, g: 0x45, b: 0x3a, a: 255 }

// A hint's shape may tint it a little.
fn is_amber(color: TestColor) -> Bool { color.r > 220 and 145 < color.g < 170 and color.b < 35 }

test "a wrong mark under the cursor shows both the red ring and the cursor" {
  tab = open_game()
  press_all(tab, "right s h")
  expect tab.texts(css(".note")) == ["The mark that's ringed in red is wrong."]
  edge = List.filled_by(12, i => color_in(tab, 11, 0.5, -0.15 + 0.025 * F64(i)))
  expect edge.has(red) and edge.any(is_amber)
  tab.press("h")
  expect mark_at(tab, 11) == :blank and tab.is_visible("0 of 64 marked")
}

// The rings, the two clues' colors, and the frames of cells to shade and to dot.
const hint_inks = [0xd6453a, 0xd96f0a, 0x8a4fc7, 0x474a55, 0x5f9a3a]

fn is_hint_ink(color: TestColor) -> Bool {
  hint_inks.has((color.r << 16) + (color.g << 8) + color.b)
}

// The colors at these depths into a cell, from each of its four edges.
fn edges_of(tab: BrowserTab, spot: Spot, depths: [F64]) -> List<TestColor> {
  (left, top) = point_in(tab, spot, 0.0, 0.0)
  cell = point_in(tab, spot, 1.0, 0.0).0 - left
  depths
    .flat_map(depth => [(0.3, depth), (0.7, 1.0 - depth), (depth, 0.7), (1.0 - depth, 0.3)])
    .map(((x, y)) => tab.color_at(css("#board"), left + x * cell, top + y * cell))
}

fn move_cursor(tab: BrowserTab, from: Spot, to: Spot) {
  (right, down) = (to % 10 - from % 10, to / 10 - from / 10)
  for _ in 0..right.abs() {
    tab.press(if right > 0 { "right" } else { "left" })
  }

  for _ in 0..down.abs() {
    tab.press(if down > 0 { "down" } else { "up" })
  }
}

test "on each clue and cell of any hint, the cursor is seen, and hides nothing that the hint drew" {
  set_time_limit(300s)

  // The hint is about one clue, about two, or about wrong marks that are side by side.
  kind = each("one", "two", "wrong")
  district = district_at(0, if kind == "one" { 1 } else { -1 })
  var journey = journey_through([(0, 0)])
  var marks = journey.marks_on(district)
  if kind == "wrong" {
    for spot in [11, 12, 22] { marks[spot] = mark_for(not district.answer[spot]) }
  }

  journey.write(district, marks, time.date(Clock.now()))
  hint = hint_for(district, marks) else panic("there's a hint")
  expect hint.clues(district).size == match kind {
    "one" => 1
    "two" => 2
    else => 0
  }

  spots = Set.of(hint.changes(marks) + hint.clues(district).flat_map(clue => clue.cells))
    .keys()
    .filter(spot => is_own(spot))
  tab = open_game(filed(journey))
  tab.click("Hint")
  wait(1s)
  depths = [-0.02, 0.02, 0.05, 0.12]
  drawn = spots.map(spot => edges_of(tab, spot, depths))
  expect drawn.any(colors => colors.any(is_hint_ink))

  tab.press("right")
  for i, spot in spots {
    move_cursor(tab, if i == 0 { 11 } else { spots[i - 1] }, spot)
    for at, color in edges_of(tab, spot, depths) {
      if is_hint_ink(drawn[i][at]) { expect (spot, color) == (spot, drawn[i][at]) }
    }

    expect (spot, edges_of(tab, spot, [-0.085, 0.05]).count(is_amber) >= 3) == (spot, true)
  }
}
