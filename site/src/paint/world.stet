// Paints the whole map: the finished land, the open districts, and the sketches beyond them.
import browser
import ../rules/district { District }
import ../rules/journey { Journey }
import ../rules/land { Land, cell_in, district_size }
import ../rules/names { name_of }
import ../rules/outlook { Frame, Outlook }
import ../rules/place { Place }
import ../rules/zoom
import ./bloom { Bloom }
import ./color { ground }
import ./labels
import ./pen { Pen, paper }
import ./pencil
import ./sketch
import ./tiles { Tiles }

// Where the map is on a canvas. `ratio` is how many of the canvas's pixels make one of the page's.
pub data Lens { outlook: Outlook, frame: Frame, ratio: F64 }

pub fn Lens.scale(self) -> F64 { @outlook.scale(@frame) }
pub fn Lens.shows(self, place: Place) -> Bool { @outlook.shows(@frame, place) }

// How many of the page's pixels a district takes up.
fn Lens.district_width(self) -> F64 { @scale() * F64(district_size) }

// From this far, the land would be hard to tell from the paper without an outline.
pub fn Lens.is_far(self) -> Bool { @district_width() < zoom.far_district_width }

// Further still, there are too few pixels to paint it with, and the outline is all that's left.
pub fn Lens.shows_landscape(self) -> Bool {
  @district_width() * @ratio >= zoom.landscape_district_width
}

// How strongly the names and the other open districts show, from 0 to 1. They fade as the view
// closes in on one sheet, where they would only distract.
fn Lens.map_presence(self) -> F64 {
  share = (@outlook.span - zoom.fading_in_span) / (zoom.faded_in_span - zoom.fading_in_span)
  share.clamp(0.0, 1.0)
}

// Puts the origin at the district's top left corner, with a cell as the unit. The corners fall on
// whole pixels, so that no hairline shows between two districts.
pub fn Lens.aim(self, pen: Pen, place: Place) {
  (left, top) = @pixel_at(place, 0)
  (right, bottom) = @pixel_at(place, district_size)
  size = F64(district_size)
  pen.set_transform((right - left) / size, 0, 0, (bottom - top) / size, left, top)
}

fn Lens.pixel_at(self, place: Place, cells: Int) -> (F64, F64) {
  (x, y) = @outlook.corner_of(@frame, cell_in(place, cells, cells))
  ((x * @ratio).round(), (y * @ratio).round())
}

pub fn draw_paper(pen: Pen) {
  pen.reset_transform()
  pen.image_smoothing_quality = :medium
  pen.fill_style = paper
  pen.fill_rect(0, 0, pen.canvas.width, pen.canvas.height)
}

// The sketches fade with each step from the finished land, and only show beside its landscape.
pub fn draw_horizon(pen: Pen, lens: Lens, land: Land, horizon: Map<Place, Int>) {
  if not lens.shows_landscape() { return }
  for place, steps in horizon {
    if steps == 0 or not lens.shows(place) { continue }
    lens.aim(pen, place)
    pen.global_alpha = 1.15 - 0.24 * F64(steps)
    grade = land.grade(place)
    sketch.draw_wash(pen, grade)
    if lens.scale() > zoom.sketch_symbol_scale { sketch.draw_symbols(pen, land, place, grade) }
  }

  pen.global_alpha = 1
}

// A dark patch under each district, and a little larger, so that even the smallest can be seen.
pub fn draw_outline(pen: Pen, lens: Lens, finished: [Place]) {
  edge = (1.5 * lens.ratio).ceil()
  pen.reset_transform()
  pen.fill_style = "#385a21"
  for place in finished {
    (left, top) = lens.pixel_at(place, 0)
    (right, bottom) = lens.pixel_at(place, district_size)
    pen.fill_rect(left - edge, top - edge, right - left + 2.0 * edge, bottom - top + 2.0 * edge)
  }
}

pub fn draw_finished(pen: Pen, lens: Lens, land: Land, place: Place, tiles: Tiles) {
  lens.aim(pen, place)
  if tiles.picture_of(land, place) is some(picture) {
    pen.draw_image(picture, 0, 0, district_size, district_size)
  } else {
    pen.fill_style = ground(land, cell_in(place, 4, 4)).css()
    pen.fill_rect(0, 0, district_size, district_size)
  }

  if lens.scale() < zoom.finished_name_scale { return }
  pen.global_alpha = lens.map_presence()
  labels.name_finished(pen, name_of(land, place), lens.scale())
  pen.global_alpha = 1
}

pub fn draw_bloom(pen: Pen, lens: Lens, bloom: Bloom, tiles: Tiles) {
  lens.aim(pen, bloom.district.place)
  pen.save()
  bloom.draw_and_clip(pen)
  draw_finished(pen, lens, bloom.district.land, bloom.district.place, tiles)
  pen.restore()
}

// An open district that isn't in hand, under a veil of its grade's color.
pub fn draw_open(pen: Pen, lens: Lens, journey: Journey, district: District) {
  presence = lens.map_presence()
  if presence == 0.0 { return }
  lens.aim(pen, district.place)
  pen.global_alpha = presence
  marks = journey.marks_on(district)
  pencil.draw_marks(pen, district.clues, marks)
  if lens.scale() > zoom.open_clue_scale { pencil.draw_clues(pen, district.clues, marks) }
  pen.global_alpha = 0.62 * presence
  pen.fill_style = sketch.wash(district.grade)
  pen.fill_rect(0, 0, district_size, district_size)
  pen.global_alpha = presence
  if lens.scale() >= zoom.open_name_scale {
    labels.name_open(pen, name_of(district.land, district.place), district.grade, lens.scale())
  }

  pen.global_alpha = 1
}

pub fn draw_ring(pen: Pen, lens: Lens, place: Place) {
  lens.aim(pen, place)
  labels.ring(pen, lens.scale())
}

// From far away the ring keeps a size of its own, or it would hide the district that it's round.
pub fn draw_far_ring(pen: Pen, lens: Lens, place: Place) {
  scale = 1.5
  (x, y) = lens.pixel_at(place, district_size / 2)
  pen.set_transform(scale * lens.ratio, 0, 0, scale * lens.ratio, x, y)
  pen.translate(-district_size / 2, -district_size / 2)
  labels.ring(pen, scale)
}
