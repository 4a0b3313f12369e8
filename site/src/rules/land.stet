// The endless grid itself. Everything here is worked out from a seed and a position, in whole
// numbers, so it's the same on every device and in any order.
import ./place { Place, Side, clearing }

// How many cells there are along each side of a district.
pub const district_size = 8

// A cell of the whole grid. The clearing's top left cell is (0, 0).
pub data Cell { x: Int, y: Int }

pub fn Cell.place(self) -> Place {
  Place { x: @x.floor_div(district_size), y: @y.floor_div(district_size) }
}

pub fn cell_in(place: Place, column: Int, row: Int) -> Cell {
  Cell { x: place.x * district_size + column, y: place.y * district_size + row }
}

// Each use of chance has its own stream, so that one doesn't echo another. Saved maps rely on these
// numbers.
pub table Stream | salt: Int {
  speckle        | 1
  clumps         | 2
  height         | 3
  slope          | 4
  clues          | 5
  grain          | 6
  season         | 7
  rain           | 8
  detail         | 9
  name           | 10
}

pub data Land { key: u32 }

pub fn Land.new(seed: Str) -> Land {
  var key: u32 = 0x811c9dc5
  for byte in seed.bytes { key = stir(key, Int(byte)) }
  Land { key }
}

fn stir(state: u32, number: Int) -> u32 {
  var bits = (state ^ u32.wrap(number)) +% 0x9e3779b9
  bits = (bits ^ (bits >> 16)) *% 0x21f0aaad
  bits = (bits ^ (bits >> 15)) *% 0x735a2d97
  bits ^ (bits >> 15)
}

// A number that looks random, and is always the same for the same arguments.
pub fn Land.chance(self, stream: Stream, x: Int, y: Int) -> Int {
  Int(stir(stir(stir(@key, stream.salt), x), y) >> 2)
}

fn Land.percent(self, stream: Stream, x: Int, y: Int) -> Int { @chance(stream, x, y) % 101 }

// Blends values that are given at every `spacing` cells, to get one for any cell in between.
fn blend(cell: Cell, spacing: Int, at_post: fn(Int, Int) -> Int) -> Int {
  (x, across) = (cell.x.floor_div(spacing), cell.x.floor_mod(spacing))
  (y, down) = (cell.y.floor_div(spacing), cell.y.floor_mod(spacing))
  top = at_post(x, y) * (spacing - across) + at_post(x + 1, y) * across
  bottom = at_post(x, y + 1) * (spacing - across) + at_post(x + 1, y + 1) * across
  (top * (spacing - down) + bottom * down) / (spacing * spacing)
}

// A number from 0 to 100 that changes gradually, over about `spacing` cells.
pub fn Land.smooth(self, stream: Stream, cell: Cell, spacing: Int) -> Int {
  blend(cell, spacing, (x, y) => @percent(stream, x, y))
}

// The puzzle's answer. Shaded cells clump enough to make lakes and woods, but not enough to guess.
pub fn Land.is_shaded(self, cell: Cell) -> Bool {
  3 * @percent(:speckle, cell.x, cell.y) + 2 * @smooth(:clumps, cell, 3) > 260
}

// How high the ground is, from 0 to 100.
pub fn Land.height(self, cell: Cell) -> Int {
  from_middle = Cell { x: cell.x - district_size / 2, y: cell.y - district_size / 2 }
  blend(from_middle, 3 * district_size, (x, y) => @post_height(Place { x, y }))
}

// Every clearing lies on a slope, so the first choice is always between gentle and difficult.
fn Land.post_height(self, post: Place) -> Int {
  downhill = Side.all[@chance(:slope, 0, 0) % 4]
  if post == clearing { return 50 }
  if post == clearing.beside(downhill) { return 0 }
  if post.beside(downhill) == clearing { return 100 }
  @percent(:height, post.x, post.y)
}

// `patience` is how many times the solver may have to compare two clues, and `effort` is how many
// times it ought to have to.
pub table Grade | label: Str  | effort: Int | patience: Int {
  gentle        | "Gentle"    | 0           | 0
  moderate      | "Moderate"  | 2           | 4
  difficult     | "Difficult" | 6           | 64
}

pub const lowland_limit = 42
pub const woodland_limit = 62

// Low ground is gentle and high ground is difficult, so the map shows which way is which.
pub fn Land.grade(self, place: Place) -> Grade {
  height = @height(cell_in(place, district_size / 2, district_size / 2))
  if place == clearing or height < lowland_limit { return :gentle }
  if height < woodland_limit { :moderate } else { :difficult }
}

// The first choice is always between gentle and difficult.
pub proof fn clearing_offers_a_choice(land: Land) {
  claim land.grade(clearing) == :gentle
  claim any side: Side { land.grade(clearing.beside(side)) == :gentle }
  claim any side: Side { land.grade(clearing.beside(side)) == :difficult }

  // This names the sides for the prover to try.
  prove land.grade(clearing.beside(:north)) == :difficult
    or land.grade(clearing.beside(:east)) == :difficult
    or land.grade(clearing.beside(:south)) == :difficult
    or land.grade(clearing.beside(:west)) == :difficult
}
