// The small worked examples in the help. Each is three cells square.
import browser
import ../rules/clue { Clue, Shape }
import ../rules/sheet { Spot, mark_for, sheet_size }
import ./emphasis
import ./pen { Pen }
import ./pencil

const middle = 22
const spots: List<Spot> = [11, 12, 13, 21, 22, 23, 31, 32, 33]

// `shaded` numbers the nine cells from 0, in reading order.
pub fn draw(pen: Pen, shape: Shape, shaded: [Int]) {
  var answer = [false; sheet_size]
  for cell in shaded { answer[spots[cell]] = true }
  clue = Clue(answer, middle, shape)

  scale = F64(pen.canvas.width) / 3.2
  pen.set_transform(scale, 0, 0, scale, 0.1 * scale, 0.1 * scale)
  for spot in spots {
    if clue.cells.has(spot) {
      pencil.draw_mark(pen, spot, mark_for(answer[spot]), has_clue: spot == middle)
    }

    pencil.rule_cell(pen, spot)
  }

  emphasis.draw_shape(pen, clue, emphasis.blue)
}
