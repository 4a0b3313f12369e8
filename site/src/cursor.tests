import test_tabs { TestColor, css }
import ./playing { color_in, mark_at, open_game }

with test_tabs

const red = TestColor { r: 0xd6, g: 0x45, b: 0x3a, a: 255 }

// A hint's shape may tint it a little.
fn is_amber(color: TestColor) -> Bool { color.r > 220 and 145 < color.g < 170 and color.b < 35 }

test "a wrong mark under the cursor shows both the red ring and the cursor" {
  tab = open_game()
  for key in ["right", "s", "h"] { tab.press(key) }
  expect tab.texts(css(".note")) == ["The mark that's ringed in red is wrong."]
  edge = List.filled_by(12, i => color_in(tab, 11, 0.5, -0.15 + 0.025 * F64(i)))
  expect edge.has(red) and edge.any(is_amber)
  tab.press("h")
  expect mark_at(tab, 11) == :blank and tab.is_visible("0 of 64 marked")
}
