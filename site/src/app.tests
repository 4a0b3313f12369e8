import test_tabs { TestColor }
import ./playing { color_in, district_at, journey_through, open_game, resume }
import ./rules/sheet { own_spots }

with test_tabs

const clue_blue = TestColor { r: 0xb4, g: 0xcd, b: 0xea, a: 255 }

test "each clue is drawn as a miniature of the cells that it counts" {
  set_time_limit(120s)

  tab = open_game()
  for clue in district_at(0, 0).clues {
    for step in [-11, -10, -9, -1, 1, 9, 10, 11] {
      (right, down) = ((step + 11) % 10 - 1, (step + 11) / 10 - 1)
      color = color_in(tab, clue.at, 0.5 + 0.31 * F64(right), 0.5 + 0.31 * F64(down))
      expect (color == clue_blue) == clue.cells.has(clue.at + step)
    }
  }
}

test "in a finished clearing, the woods stand where the shaded cells were" {
  set_time_limit(120s)

  tab = resume(journey_through([(0, 0)]))
  district = district_at(0, 0)
  var woods = List<Int>(), meadows = List<Int>()
  for spot in own_spots {
    color = color_in(tab, spot, 0.5, 0.5, span: 26.0)
    if district.answer[spot] { woods.push(color.g) } else { meadows.push(color.g) }
  }

  expect woods.sum() / woods.size + 25 < meadows.sum() / meadows.size
}
