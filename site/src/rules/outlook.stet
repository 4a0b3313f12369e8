// Which part of the endless grid is on the screen.
import ./land { Cell, district_size }
import ./place { Place }

// The canvas's size, in the page's pixels.
pub data Frame { width: F64, height: F64 }

// (`x`, `y`) is in the middle of the frame, and `span` is what fits across its shorter side. All
// three are in cells, so an outlook doesn't change when the window does.
pub data Outlook { x: F64, y: F64, span: F64 }

// A district with its margin, and a little room to spare.
pub const sheet_span = 10.5

pub fn Outlook.on(place: Place, span: F64 = sheet_span) -> Outlook {
  size = F64(district_size)
  Outlook { x: (F64(place.x) + 0.5) * size, y: (F64(place.y) + 0.5) * size, span }
}

// How many pixels wide a cell is.
pub fn Outlook.scale(self, frame: Frame) -> F64 { max(min(frame.width, frame.height), 1.0) / @span }

pub fn Outlook.cell_under(self, frame: Frame, x: F64, y: F64) -> Cell {
  scale = @scale(frame)
  Cell {
    x: (@x + (x - frame.width / 2.0) / scale).floor().to_int_clamped(),
    y: (@y + (y - frame.height / 2.0) / scale).floor().to_int_clamped(),
  }
}

// Where a cell's top left corner is in the frame.
pub fn Outlook.corner_of(self, frame: Frame, cell: Cell) -> (F64, F64) {
  scale = @scale(frame)
  (frame.width / 2.0 + (F64(cell.x) - @x) * scale, frame.height / 2.0 + (F64(cell.y) - @y) * scale)
}

test "pixels and cells convert both ways, west and north of the clearing too" {
  frame = Frame { width: 600.0, height: 420.0 }
  outlook = Outlook.on(Place { x: -1, y: -2 })
  expect outlook.corner_of(frame, Cell { x: -8, y: -16 }) == (140.0, 50.0)
  expect outlook.cell_under(frame, 141.0, 51.0) == Cell { x: -8, y: -16 }
  expect outlook.cell_under(frame, 139.0, 49.0) == Cell { x: -9, y: -17 }
}
