// A picture of the whole idea: a finished district, beside one that's being solved from its border.
import browser
import ../rules/district { District }
import ../rules/land { Land, district_size }
import ../rules/place { Place }
import ../rules/sheet { Marks, column_of, evidence, mark_for, own_spots, row_of }
import ./landscape
import ./pen { Pen }
import ./pencil

// No seed has a capital letter, so this gives away nothing of anyone's map.
const sample_land = Land("Postcard")
const finished = Place { x: -2, y: 2 }

// How much of the two districts shows, in cells.
pub const width = 11
pub const height = 6
const landscape_columns = 6

pub fn draw(pen: Pen) {
  scale = F64(pen.canvas.width) / F64(width)
  pen.set_transform(scale, 0, 0, scale, F64(landscape_columns - district_size) * scale, -scale)
  landscape.paint(pen, sample_land, finished, [finished])
  pen.translate(district_size, 0)
  puzzle = District(sample_land, finished.beside(:east))
  marks = partly_solved(puzzle)
  pencil.draw_marks(pen, puzzle.clues, marks)
  pencil.draw_clues(pen, puzzle.clues, marks)
}

fn partly_solved(puzzle: District) -> Marks {
  var marks = evidence(puzzle.answer, [:west])
  for spot in own_spots.filter(spot => 2 * column_of(spot) + row_of(spot) < 10) {
    marks[spot] = mark_for(puzzle.answer[spot])
  }

  marks
}
