// Paints a finished district. It also paints the nearest cells of its finished neighbors, which the
// edge cuts off, so that a lake or a wood runs across the border without a seam.
import browser
import ../rules/land { Cell, Land, cell_in, district_size }
import ../rules/place { Place }
import ../rules/scenery { Feature, altitude, feature, ornament, whim }
import ./color { crop, foliage, ground, hex, rock }
import ./figures
import ./pen { Pen, disc, new_pen, rounded_loop, segment, tile, trace_path }
import ./shore

// One cell to paint. (`x`, `y`) is its middle, measured from the district's top left corner.
data Plot { land: Land, cell: Cell, x: F64, y: F64, feature: Feature? }

fn Plot.whim(self, which: Int) -> F64 { whim(@land, @cell, which) }

// A point that strays up to `reach` from the middle, each way.
fn Plot.point(self, which: Int, reach: F64) -> (F64, F64) {
  (@x + (@whim(2 * which) * 2.0 - 1.0) * reach, @y + (@whim(2 * which + 1) * 2.0 - 1.0) * reach)
}

// `finished` has this district and those of its neighbors that are finished. The rest are left
// out, since a shore that ran on into one would give away its cells.
pub fn paint(pen: Pen, land: Land, place: Place, finished: [Place]) {
  var plots = List<Plot>()
  for row in -1..=district_size {
    for column in -1..=district_size {
      cell = cell_in(place, column, row)
      if not finished.has(cell.place()) { continue }
      plots.push(Plot {
        land,
        cell,
        x: F64(column) + 0.5,
        y: F64(row) + 0.5,
        feature: feature(land, cell),
      })
    }
  }

  paint_ground(pen, land, place)
  for (kind, color) in [(Feature.trees, "#2f6b4534"), (:peak, "#5a566022")] {
    outline(pen, land, place, plots.filter(plot => plot.feature == kind))
    pen.fill_style = color
    pen.fill()
  }

  outline(pen, land, place, plots.filter(plot => plot.feature == :water))
  fill_lake(pen)
  for plot in plots { paint_plot(pen, plot) }
}

// One pixel for each cell, which the browser blends as it stretches them.
fn paint_ground(pen: Pen, land: Land, place: Place) {
  width = district_size + 2
  swatches = new_pen(width, width)
  for i in 0..width * width {
    swatches.fill_style = ground(land, cell_in(place, i % width - 1, i / width - 1)).css()
    swatches.fill_rect(i % width, i / width, 1, 1)
  }

  pen.draw_image(swatches.canvas, -1, -1)
}

// Makes a path round these plots, with its corners nudged and rounded off.
fn outline(pen: Pen, land: Land, place: Place, plots: [Plot]) {
  origin = cell_in(place, 0, 0)
  pen.begin_path()
  for corners in shore.outlines(Set.of(plots.map(plot => plot.cell))) {
    points = corners.map(
      corner => (
        F64(corner.x - origin.x) + (whim(land, corner, 24) - 0.5) * 0.4,
        F64(corner.y - origin.y) + (whim(land, corner, 25) - 0.5) * 0.4,
      )
    )
    rounded_loop(pen, points)
  }
}

// Paints the current path as water, with sand outside its edge and shallows inside.
fn fill_lake(pen: Pen) {
  trace_path(pen, 0.15, "#efe6b8")
  pen.fill_style = "#69b2d0"
  pen.fill()
  pen.save()
  pen.clip()
  trace_path(pen, 0.52, "#79bfd5")
  trace_path(pen, 0.22, "#96d3dc")
  pen.restore()
}

fn paint_plot(pen: Pen, plot: Plot) {
  match plot.feature {
    some(:water) => paint_water(pen, plot)
    some(:crops) => paint_crops(pen, plot)
    some(:trees) => paint_trees(pen, plot)
    some(:peak) => paint_peak(pen, plot)
    none => paint_ornament(pen, plot)
  }
}

fn paint_water(pen: Pen, plot: Plot) {
  (x, y) = plot.point(1, 0.12)
  if plot.whim(9) < 0.04 {
    figures.boat(pen, x, y + 0.16)
  } else if plot.whim(9) < 0.4 {
    figures.ripple(pen, x, y, "#d9f1f5")
  }
}

fn paint_crops(pen: Pen, plot: Plot) {
  color = crop(plot.land, plot.cell)
  tile(
    pen,
    plot.x - 0.46,
    plot.y - 0.46,
    0.92,
    0.92,
    0.12,
    color.lit((plot.whim(9) * 28.0).to_int_clamped()),
  )
  pen.begin_path()
  for furrow in [-0.3, -0.1, 0.1, 0.3] {
    if plot.whim(10) < 0.5 {
      segment(pen, plot.x - 0.35, plot.y + furrow, plot.x + 0.35, plot.y + furrow)
    } else {
      segment(pen, plot.x + furrow, plot.y - 0.35, plot.x + furrow, plot.y + 0.35)
    }
  }

  trace_path(pen, 0.055, color.shadowed(14))
}

fn paint_trees(pen: Pen, plot: Plot) {
  pine_share = F64(altitude(plot.land, plot.cell) - 52) / 9.0
  for i, (right, down) in [(-0.2, 0.02), (0.23, 0.1), (-0.04, 0.4)] {
    (x, y) = plot.point(i + 1, 0.06)
    size = 0.17 + plot.whim(10 + i) * 0.06
    if plot.whim(14 + i) < pine_share {
      figures.pine(pen, x + right, y + down, size)
    } else {
      shift = (plot.whim(18 + i) * 24.0 - 12.0).to_int_clamped()
      figures.tree(pen, x + right, y + down, size, foliage(plot.land, plot.cell, shift))
    }
  }
}

fn paint_peak(pen: Pen, plot: Plot) {
  rise = F64(altitude(plot.land, plot.cell) - 62) / 30.0
  height = 0.6 + 0.2 * min(rise, 1.0) + 0.42 * plot.whim(9)
  snow = if rise > 0.2 { min(0.2 + rise * 0.3, 0.5) } else { 0.0 }
  (x, y) = plot.point(1, 0.06)
  figures.peak(
    pen,
    x,
    y + 0.4,
    height,
    (plot.whim(10) - 0.5) * 0.2,
    snow,
    rock(plot.land, plot.cell),
  )
}

fn paint_ornament(pen: Pen, plot: Plot) {
  (x, y) = plot.point(1, 0.22)
  match ornament(plot.land, plot.cell) {
    :grass => figures.tuft(pen, x, y, ground(plot.land, plot.cell).shadowed(18))
    :flowers => paint_flowers(pen, plot)
    :sheep => figures.sheep(pen, x, y + 0.1, if plot.whim(9) < 0.5 { -1.0 } else { 1.0 })
    :stones => figures.stone(pen, x, y, rock(plot.land, plot.cell))
    :cottage => figures.cottage(
      pen,
      plot.x,
      plot.y + 0.25,
      hex(if plot.whim(9) < 0.7 { 0xc4553b } else { 0x56708f }),
    )
    :windmill => figures.windmill(pen, plot.x, plot.y + 0.36, plot.whim(9))
    :tent => figures.tent(pen, plot.x, plot.y + 0.25)
  }
}

fn paint_flowers(pen: Pen, plot: Plot) {
  petals = ["#fffef8", "#f7dc5f", "#ec8d9b"][(plot.whim(20) * 3.0).to_int_clamped(0, 2)]
  for i in 1..=5 {
    (x, y) = plot.point(i, 0.3)
    disc(pen, x, y, 0.034, petals)
  }
}
