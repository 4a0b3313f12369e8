// Small drawing helpers. Every painter works in cells, and leaves the scale to its caller.
import browser
import math { tau }

pub type Pen = CanvasRenderingContext2D

pub const paper = "#f1ead9"
pub const graphite = "#3c3f48"

// A new pen is marked by setting its miter limit to this, which isn't the browser's default, so a
// pen that has lost the mark has been wiped. No line here has a mitered corner for it to change.
const unwiped_mark = 9.0

// A pen on a new canvas, which isn't in the page.
pub fn new_pen(width: Int, height: Int) -> Pen {
  canvas = document.create_element("canvas")
  canvas.width = width
  canvas.height = height
  pen = canvas.get_context("2d") else panic("a new canvas has a 2D context")
  pen.miter_limit = unwiped_mark
  pen
}

// Whether a reset of the browser's graphics has taken what a `new_pen` drew. Its canvas is lost for
// a while, and then comes back blank, with the pen's settings undone. Some browsers can't be asked.
pub fn is_wiped(pen: Pen) -> Bool {
  pen.miter_limit != unwiped_mark or (pen.is_context_lost() catch _ { false })
}

pub fn disc(pen: Pen, x: F64, y: F64, radius: F64, color: Str) {
  pen.fill_style = color
  pen.begin_path()
  pen.arc(x, y, radius, 0, tau)
  pen.fill()
}

pub fn tile(pen: Pen, x: F64, y: F64, width: F64, height: F64, radius: F64, color: Str) {
  pen.fill_style = color
  pen.begin_path()
  pen.round_rect(x, y, width, height, [radius])
  pen.fill()
}

pub fn polygon(pen: Pen, corners: [(F64, F64)], color: Str) {
  pen.fill_style = color
  pen.begin_path()
  for (x, y) in corners { pen.line_to(x, y) }
  pen.fill()
}

// Adds a line to the current path.
pub fn segment(pen: Pen, x: F64, y: F64, to_x: F64, to_y: F64) {
  pen.move_to(x, y)
  pen.line_to(to_x, to_y)
}

// Adds a smooth closed curve to the current path, which cuts each of these corners.
pub fn rounded_loop(pen: Pen, corners: [(F64, F64)]) {
  for i in 0..=corners.size {
    (x, y) = corners[i % corners.size]
    (next_x, next_y) = corners[(i + 1) % corners.size]
    (middle_x, middle_y) = ((x + next_x) / 2.0, (y + next_y) / 2.0)
    if i == 0 {
      pen.move_to(middle_x, middle_y)
    } else {
      pen.quadratic_curve_to(x, y, middle_x, middle_y)
    }
  }

  pen.close_path()
}

// Strokes the current path.
pub fn trace_path(pen: Pen, width: F64, color: Str) {
  pen.line_width = width
  pen.stroke_style = color
  pen.line_cap = :round
  pen.line_join = :round
  pen.stroke()
}

// `halo` is a color to outline the letters with, where they lie over a picture.
pub data Lettering { size: F64, color: Text, font: Text, halo: Text? = none }

// Browsers lay out a font of under one pixel badly, so this scales down a larger one.
pub fn write(pen: Pen, text: Str, x: F64, y: F64, style: Lettering) {
  pen.save()
  pen.translate(x, y)
  pen.scale(style.size / 32.0, style.size / 32.0)
  pen.font = style.font
  pen.text_align = :center
  if style.halo is some(halo) {
    pen.line_width = 7
    pen.line_join = :round
    pen.stroke_style = halo
    pen.stroke_text(text, 0, 11.5)
  }

  pen.fill_style = style.color
  pen.fill_text(text, 0, 11.5)
  pen.restore()
}

// Both fonts are 32 pixels, as `write` expects.
pub const digits = "700 32px system-ui, 'Liberation Sans', sans-serif"
pub const script = "italic 32px 'Iowan Old Style', Palatino, Georgia, 'Liberation Serif', serif"
