// The sheet of paper that one district is solved on. It has the district's own cells, and round
// them a margin, one cell wide, that belongs to the neighbors.
import json { Json }
import ./land { Cell, Land, cell_in, district_size }
import ./place { Place, Side }

pub const sheet_width = district_size + 2
pub const sheet_size = sheet_width * sheet_width

// A cell of the sheet, counted in reading order.
pub type Spot = Int where 0 <= it < sheet_size

pub const all_spots: List<Spot> = List.filled_by(sheet_size, i => i)
pub const own_spots: List<Spot> = all_spots.filter(spot => is_own(spot))

// The district's own rows and columns are numbered from 1 to 8.
pub fn column_of(spot: Spot) -> Int { spot % sheet_width }
pub fn row_of(spot: Spot) -> Int { spot / sheet_width }

pub fn is_own(spot: Spot) -> Bool {
  1 <= column_of(spot) <= district_size and 1 <= row_of(spot) <= district_size
}

// Which neighbor's border a spot is on. The four corners of the margin are on none.
pub fn border_of(spot: Spot) -> Side? {
  match (column_of(spot), row_of(spot)) {
    (1..=8, 0) => :north
    (9, 1..=8) => :east
    (1..=8, 9) => :south
    (0, 1..=8) => :west
    else => none
  }
}

pub fn cell_at(place: Place, spot: Spot) -> Cell {
  cell_in(place, column_of(spot) - 1, row_of(spot) - 1)
}

// Where a cell is on this district's sheet, if it's there at all.
pub fn spot_of(place: Place, cell: Cell) -> Spot? {
  corner = cell_at(place, 0)
  (column, row) = (cell.x - corner.x, cell.y - corner.y)
  if not (0 <= column < sheet_width and 0 <= row < sheet_width) { return none }
  row * sheet_width + column
}

pub type Mark = blank | shaded | clear
pub Mark is Json

pub type Marks = [Mark; sheet_size]
pub const no_marks: Marks = [Mark.blank; sheet_size]

// A way to shade the whole sheet, where true is shaded.
pub type Shading = [Bool; sheet_size]

pub fn mark_for(is_shaded: Bool) -> Mark {
  if is_shaded { :shaded } else { :clear }
}

// None of the marks is wrong.
pub fn agrees(marks: Marks, shading: Shading) -> Bool {
  every spot in 0..sheet_size {
    marks[spot] == :blank or marks[spot] == mark_for(shading[spot])
  }
}

// `later` has all the marks that `earlier` has, and perhaps more.
pub spec fn builds_on(later: Marks, earlier: Marks) -> Bool {
  every spot in 0..sheet_size { earlier[spot] == :blank or later[spot] == earlier[spot] }
}

// `later` keeps the marks of `earlier`, and has one in another of the district's own cells.
pub spec fn advances_on(later: Marks, earlier: Marks) -> Bool {
  builds_on(later, earlier) and any spot in 0..sheet_size {
    is_own(spot) and earlier[spot] == :blank and later[spot] != :blank
  }
}

// `fuller` has every mark that `other` has in the district's own cells. Two sheets' margins may
// differ, since each shows the borders that were finished when it was last written on.
pub fn covers(fuller: Marks, other: Marks) -> Bool {
  every spot in 0..sheet_size {
    not is_own(spot) or other[spot] == :blank or fuller[spot] == other[spot]
  }
}

pub fn mark_count(marks: Marks) -> Int { own_spots.count(spot => marks[spot] != :blank) }

// Every one of the district's own cells has a mark.
pub fn is_full(marks: Marks) -> Bool {
  every spot in 0..sheet_size { not is_own(spot) or marks[spot] != :blank }
}

pub fn answer_for(land: Land, place: Place) -> Shading {
  claim every spot in 0..sheet_size { result[spot] == land.is_shaded(cell_at(place, spot)) }

  var answer = [false; sheet_size]
  for spot in 0..sheet_size { answer[spot] = land.is_shaded(cell_at(place, spot)) }
  answer
}

// What's known before the first mark is made: the borders on these sides, and nothing else.
pub fn evidence(answer: Shading, sides: [Side]) -> Marks {
  claim agrees(result, answer)
  claim every spot in 0..sheet_size {
    (result[spot] != :blank) == (border_of(spot) is some(side) and sides.has(side))
  }

  var marks = no_marks
  for spot in 0..sheet_size {
    if border_of(spot) is some(side) and sides.has(side) { marks[spot] = mark_for(answer[spot]) }
  }

  marks
}

// A border on the sheet is made of that neighbor's own cells.
pub proof fn borders_belong_to_neighbors(place: Place, spot: Spot) {
  claim if is_own(spot) { cell_at(place, spot).place() == place }
  claim if border_of(spot) is some(side) { cell_at(place, spot).place() == place.beside(side) }
}

test "a spot's cell leads back to the spot" (x: i32, y: i32, spot: Spot) {
  place = Place { x, y }
  expect spot_of(place, cell_at(place, spot)) == spot
  expect spot_of(place, cell_in(place, 9, 0)) is none
  expect spot_of(place, cell_in(place, 0, -2)) is none
}

test "neighbors agree about the cells along their border" (seed: Text, x: i32, y: i32) {
  place = Place { x, y }
  here = answer_for(Land(seed), place)
  east = answer_for(Land(seed), place.beside(:east))
  for row in 0..10 {
    expect here[row * 10 + 8..row * 10 + 10] == east[row * 10..row * 10 + 2]
  }
}
