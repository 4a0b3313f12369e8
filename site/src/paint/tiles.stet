// Keeps a picture of each finished district, since painting one takes too long to do every frame.
import browser
import ../rules/journey { Journey }
import ../rules/land { Land, district_size }
import ../rules/place { Place }
import ./landscape
import ./pen { Pen, is_wiped, new_pen }

// The sizes that a cell is painted at, in pixels.
const resolutions = [10, 28, 80, 160]

// Past this many pixels in all, the pictures that are out of sight are thrown away.
const most_pixels = 24_000_000

// How many pictures are painted for one frame. Any others are left for the next. A frame that has
// many districts is slow anyway, so it takes more of them.
fn paintings_per_frame(visible: Int) -> Int { 6 + visible / 50 }

// Neighbors are only ever added, so their number says whether a picture is out of date.
data Tile { pen: Pen, land: Land, resolution: Int, neighbor_count: Int }

pub type Tiles { kept: Map<Place, Tile> = Map() }

pub fn Tiles.new() -> Tiles { Tiles {} }

pub fn Tiles.picture_of(self, land: Land, place: Place) -> HTMLCanvasElement? {
  tile = try @kept.get(place)
  if tile.land == land and not is_wiped(tile.pen) { tile.pen.canvas } else { none }
}

// Paints some of the pictures that these places need, with the first places first. Returns whether
// they're all up to date.
pub fn Tiles.prepare(edit self, journey: Journey, places: [Place], cell_pixels: F64) -> Bool {
  land = Land(journey.seed)
  resolution =
    resolutions.first_where(it => F64(it) >= cell_pixels) else resolutions[resolutions.size - 1]
  if @kept.values().sum(tile => (tile.resolution * district_size).pow(2)) > most_pixels {
    @kept.retain((place, _) => places.has(place))
  }

  var painted = 0
  for place in places {
    finished = journey.finished_around(place)
    if @kept.get(place) is some(tile)
        and (tile.land, tile.resolution, tile.neighbor_count) == (land, resolution, finished.size)
        and not is_wiped(tile.pen) {
      continue
    }

    if painted == paintings_per_frame(places.size) { return false }
    pen = new_pen(resolution * district_size, resolution * district_size)
    pen.scale(resolution, resolution)
    landscape.paint(pen, land, place, finished)
    @kept[place] = Tile { pen, land, resolution, neighbor_count: finished.size }
    painted += 1
  }

  true
}
