// A picture of all the finished land, to keep or to send to someone.
import browser
import ../rules/journey { Journey }
import ../rules/land { Land, district_size }
import ../rules/place { Bounds }
import ./landscape
import ./pen { Lettering, Pen, graphite, is_wiped, new_pen, paper, script, write }

// Some browsers refuse a larger canvas.
const longest_side = 4000
const most_pixels_per_district = 400

// The paper round the land, in pixels. The caption goes below it.
const margin = 90

// Gives none if the browser can't make it, or if a reset of its graphics took some of it.
pub fn png_of(journey: Journey) -> Blob? {
  pen = await paint(journey)
  png = await pen.canvas.blob("image/png")
  if is_wiped(pen) { none } else { png }
}

// A large map takes seconds to paint, so this lets the page draw a frame now and then.
fn paint(journey: Journey) -> Pen {
  places = journey.finished.keys()
  bounds = Bounds.of(places)
  (columns, rows) = (bounds.columns(), bounds.rows())
  size = ((longest_side - 2 * margin) / max(columns, rows)).clamp(1, most_pixels_per_district)
  pen = new_pen(columns * size + 2 * margin, rows * size + 2 * margin)
  pen.fill_style = paper
  pen.fill_rect(0, 0, pen.canvas.width, pen.canvas.height)

  scale = F64(size) / F64(district_size)
  for i, place in places {
    if i % 20 == 19 { await sleep(1ms) }
    pen.save()
    pen.set_transform(
      scale,
      0,
      0,
      scale,
      margin + (place.x - bounds.first.x) * size,
      margin + (place.y - bounds.first.y) * size,
    )
    pen.begin_path()
    pen.rect(0, 0, district_size, district_size)
    pen.clip()
    landscape.paint(pen, Land(journey.seed), place, journey.finished_around(place))
    pen.restore()
  }

  caption = "{journey.seed} · {places.size.with_noun("district")}"
  style = Lettering {
    size: min(30.0, F64(pen.canvas.width) / F64(caption.size) * 1.8),
    color: graphite,
    font: script,
  }

  write(pen, caption, F64(pen.canvas.width) / 2.0, F64(pen.canvas.height - margin / 2), style)
  pen
}
