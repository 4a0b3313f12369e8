// Which part of the endless grid is on the screen.
import ./land { Cell, district_size }
import ./place { Bounds, Place }
import ./zoom { neighborhood_span, sheet_span }

// The canvas's size, in the page's pixels.
pub data Frame { width: F64, height: F64 }

// (`x`, `y`) is in the middle of the frame, and `span` is what fits across its shorter side. All
// three are in cells, so an outlook doesn't change when the window does.
pub data Outlook { x: F64, y: F64, span: F64 }

pub fn Outlook.on(place: Place, span: F64 = sheet_span) -> Outlook {
  size = F64(district_size)
  Outlook { x: (F64(place.x) + 0.5) * size, y: (F64(place.y) + 0.5) * size, span }
}

// How many pixels wide a cell is.
pub fn Outlook.scale(self, frame: Frame) -> F64 { max(min(frame.width, frame.height), 1.0) / @span }

pub fn Outlook.cell_under(self, frame: Frame, x: F64, y: F64) -> Cell {
  scale = @scale(frame)
  Cell {
    x: (@x + (x - frame.width / 2.0) / scale).floor().to_int_clamped(),
    y: (@y + (y - frame.height / 2.0) / scale).floor().to_int_clamped(),
  }
}

// Where a cell's top left corner is in the frame.
pub fn Outlook.corner_of(self, frame: Frame, cell: Cell) -> (F64, F64) {
  scale = @scale(frame)
  (frame.width / 2.0 + (F64(cell.x) - @x) * scale, frame.height / 2.0 + (F64(cell.y) - @y) * scale)
}

// The district that's in the middle of the frame.
pub fn Outlook.place(self) -> Place {
  Cell { x: @x.floor().to_int_clamped(), y: @y.floor().to_int_clamped() }.place()
}

pub fn Outlook.shows(self, frame: Frame, place: Place) -> Bool {
  middle = Outlook.on(place)
  (scale, half) = (@scale(frame), F64(district_size) / 2.0)
  ((middle.x - @x).abs() - half) * scale < frame.width / 2.0
    and ((middle.y - @y).abs() - half) * scale < frame.height / 2.0
}

// Moves no further than it must to show this cell and those that touch it, which a clue may count.
pub fn Outlook.panned_to(self, frame: Frame, cell: Cell) -> Outlook {
  slack_x = max(frame.width / @scale(frame) / 2.0 - 1.5, 0.0)
  slack_y = max(frame.height / @scale(frame) / 2.0 - 1.5, 0.0)
  (x, y) = (F64(cell.x) + 0.5, F64(cell.y) + 0.5)
  Outlook { ..self, x: @x.clamp(x - slack_x, x + slack_x), y: @y.clamp(y - slack_y, y + slack_y) }
}

// Part of the way to another outlook. The zoom changes by equal ratios, which looks steady.
pub fn Outlook.toward(self, other: Outlook, share: F64) -> Outlook {
  Outlook {
    x: @x + (other.x - @x) * share,
    y: @y + (other.y - @y) * share,
    span: @span * (other.span / @span).pow(share),
  }
}

// The pixels that are kept clear round the land. The map's buttons lie above and below it.
const clear_beside = 14.0
const clear_above = 60.0

// Shows all of these districts, and those next to them.
pub fn Outlook.over(places: [Place], frame: Frame) -> Outlook {
  bounds = Bounds.of(places)
  (first, last) = (Outlook.on(bounds.first), Outlook.on(bounds.last))
  crowding = max(
    cells_per_pixel(last.x - first.x, frame.width, clear_beside),
    cells_per_pixel(last.y - first.y, frame.height, clear_above),
  )
  span = crowding * min(frame.width, frame.height)
  Outlook { ..first.toward(last, 0.5), span: max(span, neighborhood_span) }
}

// What it takes to fit two districts whose middles are `apart` into this many pixels.
fn cells_per_pixel(apart: F64, pixels: F64, clear: F64) -> F64 {
  max(
    (apart + neighborhood_span) / max(pixels, 1.0),
    (apart + F64(district_size)) / max(pixels - 2.0 * clear, 1.0),
  )
}

// The most districts, each way across, that "Show all" shows.
const most_across = 1000

// All of the finished land, or if that's too large, the part round where it's nearest to `focus`.
pub fn land_to_show(finished: [Place], focus: Place) -> List<Place> {
  claim if are_within(finished, 1000) { result == finished }
  claim are_within(result, 1000)
  claim every place in result { finished.has(place) }

  // However large the map is, no finished land is nearer than some that's shown.
  claim finished.is_empty() or any shown in result {
    every place in finished { shown.steps_to(focus) <= place.steps_to(focus) }
  }

  bounds = Bounds.of(finished)
  if max(bounds.columns(), bounds.rows()) <= most_across { return finished }
  nearest = finished.min_by(place => place.steps_to(focus)) else return []
  finished.filter(
    place => 2 * max((place.x - nearest.x).abs(), (place.y - nearest.y).abs()) < most_across
  )
}

spec fn are_within(places: [Place], across: Int) -> Bool {
  every a in places {
    every b in places { a.x - b.x < across and a.y - b.y < across }
  }
}

test "an outlook over some districts shows them and their neighbors" {
  frame = Frame { width: 400.0, height: 700.0 }
  outlook = Outlook.over([Place { x: -3, y: 1 }, Place { x: 5, y: 2 }], frame)
  expect (outlook.x, outlook.y, outlook.span.round()) == (12.0, 16.0, 90.0)
  expect outlook.shows(frame, Place { x: 6, y: 2 })
    and not outlook.shows(frame, Place { x: 8, y: 2 })
}

test "pixels and cells convert both ways, west and north of the clearing too" {
  frame = Frame { width: 600.0, height: 420.0 }
  outlook = Outlook.on(Place { x: -1, y: -2 })
  expect outlook.corner_of(frame, Cell { x: -8, y: -16 }) == (140.0, 50.0)
  expect outlook.cell_under(frame, 141.0, 51.0) == Cell { x: -8, y: -16 }
  expect outlook.cell_under(frame, 139.0, 49.0) == Cell { x: -9, y: -17 }
}

test "an outlook only moves for a cell that's near its edge, or beyond it" {
  frame = Frame { width: 800.0, height: 600.0 }
  (whole, close) = (Outlook.on(Place { x: -1, y: 0 }), Outlook { x: -4.0, y: 4.0, span: 6.0 })
  expect whole.panned_to(frame, Cell { x: -8, y: 7 }) == whole
  expect close.panned_to(frame, Cell { x: -8, y: 7 }) == Outlook { x: -5.0, y: 6.0, span: 6.0 }
}
