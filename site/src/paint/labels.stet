// The names on the map. They keep their size on the screen, whatever the zoom.
import browser
import ../rules/land { Grade, district_size }
import ./pen { Lettering, Pen, digits, graphite, script, tile, trace_path, write }
import ./sketch

const size = F64(district_size)

// `scale` is how many of the page's pixels a cell takes up.
pub fn name_finished(pen: Pen, name: Str, scale: F64) {
  style = Lettering { size: 15.0 / scale, color: "#2c3326", font: script, halo: "#f8f5e4d8" }
  write(pen, name, size / 2.0, size - 16.0 / scale, style)
}

pub fn name_open(pen: Pen, name: Str, grade: Grade, scale: F64) {
  unit = min(0.76, 19.0 / scale)
  width = min(size - 0.5, unit * 9.6)
  tile(pen, (size - width) / 2.0, size / 2.0 - unit * 1.6, width, unit * 3.2, unit * 0.5, "#fffdf7")
  trace_path(pen, 1.0 / scale, sketch.ink(grade))
  name_size = min(unit, width / (0.5 * F64(name.size)))
  write(pen, name, size / 2.0, size / 2.0 - unit * 0.55, Lettering {
    size: name_size,
    color: graphite,
    font: script,
  })

  grade_style = Lettering {
    size: max(unit * 0.62, 8.0 / scale),
    color: sketch.ink(grade),
    font: digits,
  }

  write(pen, grade.label, size / 2.0, size / 2.0 + unit * 0.72, grade_style)
}

// A frame round the district that the panel is about.
pub fn ring(pen: Pen, scale: F64) {
  pen.begin_path()
  pen.rect(0, 0, size, size)
  trace_path(pen, 5.0 / scale, "#fffdf7c0")
  trace_path(pen, 1.5 / scale, graphite)
}
