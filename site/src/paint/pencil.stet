// Draws a district that's being solved, in pencil. The origin is its top left corner.
import browser
import ../rules/clue { Clue, Standing }
import ../rules/land { district_size }
import ../rules/sheet { Mark, Marks, Spot, all_spots, column_of, is_own, own_spots, row_of }
import ./pen { Lettering, Pen, digits, disc, graphite, segment, tile, trace_path, write }

const size = F64(district_size)
const blank_color = "#fffdf7"
const grid_color = "#a9a496"
const clear_color = "#dcecc4"

pub fn corner_of(spot: Spot) -> (F64, F64) { (F64(column_of(spot) - 1), F64(row_of(spot) - 1)) }

pub fn draw_marks(pen: Pen, clues: [Clue], marks: Marks) {
  pen.fill_style = blank_color
  pen.fill_rect(0, 0, size, size)
  for spot in own_spots {
    draw_mark(pen, spot, marks[spot], has_clue: clues.any(clue => clue.at == spot))
  }

  pen.begin_path()
  for line in 1..district_size {
    segment(pen, F64(line), 0.0, F64(line), size)
    segment(pen, 0.0, F64(line), size, F64(line))
  }

  trace_path(pen, 0.022, grid_color)
  pen.begin_path()
  pen.rect(0, 0, size, size)
  trace_path(pen, 0.06, graphite)
}

// A finished neighbor's border is copied back into pencil, as evidence. Any other cell that a clue
// reaches gets a question mark.
pub fn draw_margin(pen: Pen, clues: [Clue], marks: Marks) {
  for spot in all_spots.filter(spot => not is_own(spot)) {
    (x, y) = corner_of(spot)
    if marks[spot] != :blank {
      draw_mark(pen, spot, marks[spot])
      rule_cell(pen, spot)
    } else if clues.any(clue => clue.cells.has(spot)) {
      tile(pen, x + 0.04, y + 0.04, 0.92, 0.92, 0.1, "#f7f3e8")
      write(pen, "?", x + 0.5, y + 0.5, Lettering { size: 0.36, color: "#a29b88", font: digits })
    }
  }
}

pub fn rule_cell(pen: Pen, spot: Spot) {
  (x, y) = corner_of(spot)
  pen.begin_path()
  pen.rect(x, y, 1, 1)
  trace_path(pen, 0.022, grid_color)
}

pub fn draw_mark(pen: Pen, spot: Spot, mark: Mark, has_clue: Bool = false) {
  (x, y) = corner_of(spot)
  match mark {
    :blank => return
    :shaded => shade(pen, x, y, spot)
    :clear => {
      pen.fill_style = clear_color
      pen.fill_rect(x, y, 1, 1)
      if not has_clue { disc(pen, x + 0.5, y + 0.5, 0.07, "#6f9150") }
    }
  }
}

// A back-and-forth scribble over a flat tone. Each spot wobbles in its own way.
fn shade(pen: Pen, x: F64, y: F64, spot: Spot) {
  pen.fill_style = "#585c68"
  pen.fill_rect(x, y, 1, 1)
  pen.begin_path()
  for stroke in 1..14 {
    along = (F64(stroke) + F64((spot * 7 + stroke * stroke * 3) % 10) / 16.0 - 0.3) * 0.13
    (near, far) = (0.045 + max(along - 0.91, 0.0), 0.045 + min(along, 0.91))
    segment(pen, x + near, y + far, x + far, y + near)
  }

  trace_path(pen, 0.055, "#474a55")
}

pub fn draw_clues(pen: Pen, clues: [Clue], marks: Marks) {
  for clue in clues {
    draw_clue(pen, clue, inks(clue.standing(marks), marks[clue.at] == :shaded))
  }
}

// The colors of a clue's little shape, and of its number.
pub table inks(standing: Standing, is_on_shade: Bool) -> (Str, Str) {
  :pending | false => ("#b4cdea", "#16335c")
  :pending | true  => ("#5a7db4", "#ffffff")
  :spent   | false => ("#3c3f4818", "#7b8272")
  :spent   | true  => ("#ffffff20", "#b4b7c0")
  :broken  | _     => ("#d6453a", "#ffffff")
}

// A clue is a miniature of the shape that it counts, with its number in the clue's own cell.
pub fn draw_clue(pen: Pen, clue: Clue, colors: (Str, Str)) {
  (x, y) = corner_of(clue.at)
  for spot in clue.cells {
    (left, width) = band(column_of(spot) - column_of(clue.at))
    (top, height) = band(row_of(spot) - row_of(clue.at))
    tile(pen, x + left, y + top, width, height, 0.045, colors.0)
  }

  write(pen, "{clue.count}", x + 0.5, y + 0.5, Lettering {
    size: 0.36,
    color: colors.1,
    font: digits,
  })
}

// Where a row or a column of the miniature starts, and how wide it is.
table band(offset: Int) -> (F64, F64) {
  -1   => (0.085, 0.205)
  0    => (0.32, 0.36)
  else => (0.71, 0.205)
}
