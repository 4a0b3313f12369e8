// The little things that stand in the landscape. Each is drawn with its foot at (x, y), and is lit
// from the left.
import browser
import math { tau }
import ./color { Color, hex }
import ./pen { Pen, disc, polygon, segment, trace_path }

const wood = "#6b4f3a"
const whitewash = "#fbf5e4"

fn shadow(pen: Pen, x: F64, y: F64, radius: F64) {
  pen.fill_style = "#1d2f4528"
  pen.begin_path()
  pen.ellipse(x + radius * 0.3, y, radius, radius * 0.36, 0, 0, tau)
  pen.fill()
}

pub fn tree(pen: Pen, x: F64, y: F64, size: F64, leaves: Color) {
  shadow(pen, x, y, size)
  pen.fill_style = wood
  pen.fill_rect(x - 0.025, y - size, 0.05, size)
  crown(pen, x, y - size * 1.3, size, leaves.shadowed(24))
  crown(pen, x - size * 0.16, y - size * 1.5, size * 0.8, leaves.css())
}

fn crown(pen: Pen, x: F64, y: F64, size: F64, color: Str) {
  for (right, down) in [(-0.5, 0.2), (0.5, 0.2), (0.0, -0.35)] {
    disc(pen, x + right * size, y + down * size, size * 0.68, color)
  }
}

pub fn pine(pen: Pen, x: F64, y: F64, size: F64) {
  needles = hex(0x3a7d5c)
  shadow(pen, x, y, size * 0.9)
  for tier in [0.0, 1.0] {
    (base, half) = (y - size * (0.1 + tier), size * (0.95 - 0.25 * tier))
    top = base - size * 1.8
    polygon(pen, [(x - half, base), (x, top), (x + half, base)], needles.shadowed(28))
    polygon(pen, [(x - half, base), (x, top), (x + half * 0.1, base)], needles.css())
  }
}

// `lean` moves the summit to one side, and `snow` is how much of the height is white, from 0 to 1.
pub fn peak(pen: Pen, x: F64, y: F64, height: F64, lean: F64, snow: F64, stone: Color) {
  half = 0.32 + height * 0.3
  summit = (x + lean, y - height)
  left = (x - half, y)
  right = (x + half, y)
  foot = (x + 0.1 - lean, y + 0.04)
  crook = (x + lean - 0.07, y - height * 0.55)
  knee = (x + 0.13, y - height * 0.33)

  // A lower summit stands behind, on the side that the main one leans away from.
  side = if lean < 0.0 { 1.0 } else { -1.0 }
  shoulder = (x + side * half * 0.55, y - height * 0.66)
  polygon(
    pen,
    [(x, y), (x, y - height * 0.2), shoulder, (x + side * (half + 0.06), y - 0.03)],
    stone.shadowed(18),
  )

  polygon(pen, [left, summit, right, foot], stone.shadowed(38))
  polygon(pen, [left, summit, crook, knee, foot], stone.lit(14))
  if snow <= 0.0 { return }
  notch = between(summit, crook, min(snow * 2.4, 1.0))
  dip = between(summit, between(left, foot, 0.4), snow * 0.75)
  polygon(
    pen,
    [summit, between(summit, right, snow), between(summit, knee, snow), notch],
    "#c9d6e8",
  )
  polygon(pen, [summit, between(summit, left, snow), dip, notch], "#ffffff")
}

fn between(from: (F64, F64), to: (F64, F64), share: F64) -> (F64, F64) {
  (from.0 + (to.0 - from.0) * share, from.1 + (to.1 - from.1) * share)
}

pub fn tuft(pen: Pen, x: F64, y: F64, color: Str) {
  pen.begin_path()
  for blade in [-1.0, 0.0, 1.0] {
    segment(pen, x + blade * 0.03, y, x + blade * 0.065, y - 0.11 + blade.abs() * 0.03)
  }

  trace_path(pen, 0.022, color)
}

pub fn stone(pen: Pen, x: F64, y: F64, color: Color) {
  polygon(
    pen,
    [(x - 0.11, y), (x - 0.06, y - 0.11), (x + 0.06, y - 0.13), (x + 0.13, y)],
    color.shadowed(22),
  )
  polygon(pen, [(x - 0.11, y), (x - 0.06, y - 0.11), (x + 0.06, y - 0.13), (x, y)], color.lit(20))
}

pub fn sheep(pen: Pen, x: F64, y: F64, facing: F64) {
  shadow(pen, x, y, 0.12)
  pen.begin_path()
  for leg in [-0.05, 0.05] { segment(pen, x + leg, y, x + leg, y - 0.06) }
  trace_path(pen, 0.024, "#4a4440")
  for puff in [-0.045, 0.045] { disc(pen, x + puff, y - 0.11, 0.072, "#fffef8") }
  disc(pen, x + facing * 0.12, y - 0.13, 0.042, "#4a4440")
}

pub fn cottage(pen: Pen, x: F64, y: F64, roof: Color) {
  shadow(pen, x, y, 0.32)
  polygon(
    pen,
    [(x - 0.27, y), (x - 0.27, y - 0.22), (x - 0.14, y - 0.42), (x, y - 0.22), (x, y)],
    whitewash,
  )
  pen.fill_style = "#ddd2ba"
  pen.fill_rect(x, y - 0.22, 0.27, 0.22)
  pen.fill_style = wood
  pen.fill_rect(x - 0.175, y - 0.15, 0.08, 0.15)
  pen.fill_rect(x + 0.1, y - 0.15, 0.07, 0.07)
  pen.fill_rect(x + 0.06, y - 0.5, 0.06, 0.1)
  polygon(
    pen,
    [(x - 0.15, y - 0.43), (x + 0.17, y - 0.43), (x + 0.32, y - 0.2), (x, y - 0.2)],
    roof.css(),
  )
}

pub fn windmill(pen: Pen, x: F64, y: F64, angle: F64) {
  shadow(pen, x, y, 0.22)
  hub = y - 0.46
  polygon(pen, [(x - 0.15, y), (x - 0.08, hub), (x + 0.08, hub), (x + 0.15, y)], whitewash)
  disc(pen, x, hub, 0.09, "#b9583f")
  pen.begin_path()
  for turn in [angle, angle + tau / 4.0] {
    (across, down) = (turn.cos() * 0.33, turn.sin() * 0.33)
    segment(pen, x - across, hub - down, x + across, hub + down)
  }

  trace_path(pen, 0.05, wood)
}

pub fn tent(pen: Pen, x: F64, y: F64) {
  shadow(pen, x, y, 0.38)
  polygon(
    pen,
    [(x - 0.12, y - 0.46), (x + 0.16, y - 0.48), (x + 0.42, y - 0.05), (x + 0.14, y)],
    "#c4553b",
  )
  polygon(pen, [(x - 0.38, y), (x - 0.12, y - 0.46), (x + 0.14, y)], "#ef8a54")
  polygon(pen, [(x - 0.21, y), (x - 0.12, y - 0.28), (x - 0.03, y)], "#59342b")
}

pub fn boat(pen: Pen, x: F64, y: F64) {
  polygon(
    pen,
    [(x - 0.18, y - 0.06), (x + 0.18, y - 0.06), (x + 0.11, y + 0.02), (x - 0.12, y + 0.02)],
    "#a24d36",
  )
  polygon(pen, [(x - 0.02, y - 0.08), (x - 0.02, y - 0.42), (x + 0.17, y - 0.08)], "#fffef8")
  polygon(pen, [(x - 0.05, y - 0.08), (x - 0.05, y - 0.33), (x - 0.16, y - 0.08)], "#f3e3c3")
}

pub fn ripple(pen: Pen, x: F64, y: F64, color: Str) {
  pen.begin_path()
  pen.move_to(x - 0.16, y)
  pen.quadratic_curve_to(x - 0.08, y + 0.08, x, y)
  pen.quadratic_curve_to(x + 0.08, y + 0.08, x + 0.16, y)
  trace_path(pen, 0.028, color)
}
