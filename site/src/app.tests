import test_tabs { TestColor }
import ./playing { color_in, district_at, open_game }

with test_tabs

const clue_blue = TestColor { r: 0xb4, g: 0xcd, b: 0xea, a: 255 }

test "each clue is drawn as a miniature of the cells that it counts" {
  set_time_limit(120s)

  tab = open_game()
  for clue in district_at(0, 0).clues {
    for step in [-11, -10, -9, -1, 1, 9, 10, 11] {
      (right, down) = ((step + 11) % 10 - 1, (step + 11) / 10 - 1)
      color = color_in(tab, clue.at, 0.5 + 0.31 * F64(right), 0.5 + 0.31 * F64(down))
      expect (color == clue_blue) == clue.cells.has(clue.at + step)
    }
  }
}
