// The land that's still ahead, as a wash of color and a few pencil marks. It shows how high the
// ground is, and so how hard it will be, but nothing about its cells.
import browser
import ../rules/land { Grade, Land, cell_in, district_size }
import ../rules/place { Place }
import ../rules/scenery { whim }
import ./pen { Pen, segment, tile, trace_path }

const size = F64(district_size)

pub table wash(grade: Grade) -> Str {
  :gentle    => "#c5dfdd"
  :moderate  => "#d0dcb0"
  :difficult => "#dccbc6"
}

pub table ink(grade: Grade) -> Str {
  :gentle    => "#2f7590"
  :moderate  => "#4c7432"
  :difficult => "#96503f"
}

pub fn draw_wash(pen: Pen, grade: Grade) {
  tile(pen, 0.1, 0.1, size - 0.2, size - 0.2, 0.5, wash(grade))
}

pub fn draw_symbols(pen: Pen, land: Land, place: Place, grade: Grade) {
  pen.global_alpha = pen.global_alpha * 0.5
  for i in 0..9 {
    cell = cell_in(place, i % 3, i / 3)
    if whim(land, cell, 30) < 0.25 { continue }
    pen.save()
    pen.translate(
      1.0 + 2.5 * F64(i % 3) + whim(land, cell, 31),
      1.4 + 2.5 * F64(i / 3) + whim(land, cell, 32),
    )
    symbol(pen, grade)
    pen.restore()
  }
}

// A mapmaker's sign for water, woods or mountains, with its foot at the origin.
fn symbol(pen: Pen, grade: Grade) {
  pen.begin_path()
  match grade {
    :gentle => {
      pen.move_to(-0.6, -0.4)
      for x in [-0.4, 0.0, 0.4] { pen.quadratic_curve_to(x, -0.12, x + 0.2, -0.4) }
    }
    :moderate => {
      pen.move_to(-0.1, -0.3)
      pen.bezier_curve_to(-0.55, -0.3, -0.4, -1.05, 0, -1.05)
      pen.bezier_curve_to(0.4, -1.05, 0.55, -0.3, 0.1, -0.3)
      segment(pen, 0.0, -0.6, 0.0, 0.0)
    }
    :difficult => {
      segment(pen, -0.65, 0.0, -0.1, -0.95)
      pen.line_to(0.45, 0)
      segment(pen, 0.24, -0.38, 0.42, -0.6)
      pen.line_to(0.8, 0)
      segment(pen, -0.1, -0.95, -0.02, -0.45)
    }
  }

  trace_path(pen, 0.05, ink(grade))
}
