// What's drawn over a sheet to point at something: a clue's shape, a hint, or the cursor.
import browser
import ../rules/clue { Clue }
import ../rules/district { District }
import ../rules/hint { Hint }
import ../rules/land { Cell }
import ../rules/sheet { Marks, Spot, column_of, row_of }
import ./pen { Pen, tile, trace_path }
import ./pencil { corner_of }
import ./shore

pub const blue = "#2f6fc0"
const amber = "#f0a500"
const hint_colors = ["#d96f0a", "#8a4fc7"]
const red = "#d6453a"

// Outlines the cells that a clue counts, and picks the clue out in the same color. Two outlines
// that share an edge need different widths, or one would hide the other.
pub fn draw_shape(pen: Pen, clue: Clue, color: Str, width: F64 = 0.07) {
  cells = Set.of(clue.cells.map(spot => Cell { x: column_of(spot) - 1, y: row_of(spot) - 1 }))
  pen.begin_path()
  for corner in shore.outlines(cells)[0] { pen.line_to(corner.x, corner.y) }
  pen.close_path()
  pen.fill_style = "{color}1c"
  pen.fill()
  trace_path(pen, width, color)
  pencil.draw_clue(pen, clue, (color, "#ffffff"))
}

pub fn draw_hint(pen: Pen, hint: Hint, district: District, marks: Marks) {
  for spot in hint.changes(marks) {
    match hint.after[spot] {
      :blank => ring(pen, spot, red)
      :shaded => suggest(pen, spot, "#474a55")
      :clear => suggest(pen, spot, "#5f9a3a")
    }
  }

  for i, clue in hint.clues(district) {
    draw_shape(pen, clue, hint_colors[i], width: if i == 0 { 0.13 } else { 0.06 })
  }
}

// A dashed frame in the color of the mark that belongs there, which leaves any clue in sight.
fn suggest(pen: Pen, spot: Spot, color: Str) {
  (x, y) = corner_of(spot)
  pen.save()
  tile(pen, x + 0.12, y + 0.12, 0.76, 0.76, 0.05, "{color}40")
  pen.set_line_dash([0.09, 0.1])
  trace_path(pen, 0.04, color)
  pen.restore()
}

// Under a hint it reaches further out than what that draws on a cell's edge, so that it still
// shows.
pub fn draw_cursor(pen: Pen, spot: Spot, is_under_hint: Bool) {
  if is_under_hint { wide_ring(pen, spot, amber) } else { ring(pen, spot, amber) }
}

fn ring(pen: Pen, spot: Spot, color: Str) {
  (x, y) = corner_of(spot)
  pen.begin_path()
  pen.round_rect(x + 0.03, y + 0.03, 0.94, 0.94, [0.1])
  trace_path(pen, 0.08, color)
}

fn wide_ring(pen: Pen, spot: Spot, color: Str) {
  (x, y) = corner_of(spot)
  pen.begin_path()
  pen.round_rect(x - 0.05, y - 0.05, 1.1, 1.1, [0.15])
  trace_path(pen, 0.22, color)
}
