// The cell that the player is attending to, whether by the pointer or by the arrow keys.
import ./desk
import ./game
import ./rules/clue { Clue }
import ./rules/place { Side }
import ./rules/sheet { Mark, Spot, column_of, is_own, own_spots, row_of, sheet_width }

pub var spot: Spot? = none

// The pointer shows where it is by itself, so only the keys need a ring.
pub var is_ringed = false

pub live clue: Clue? = if desk.district is some(district) and @spot is some(at) {
  district.clue_at(at)
} else {
  none
}

task forget {
  restart on game.land, game.focus

  point_at(none)
}

pub fn point_at(under: Spot?) {
  @spot = if under is some(at) and is_own(at) { at } else { none }
  @is_ringed = false
}

// The first key only shows the cursor, if there isn't one.
pub fn move(side: Side) {
  @is_ringed = true
  from = @spot else {
    @spot = own_spots[0]
    return
  }

  to = from + side.dy * sheet_width + side.dx
  if is_own(to) { @spot = to }
}

pub fn toggle(mark: Mark) {
  if @spot is some(at) { desk.toggle(at, mark) }
}

// Says in words what the cursor is on, which is also how a screen reader gets at the puzzle.
pub live reading = if @spot is some(at) { describe(at) } else { "" }

fn describe(at: Spot) -> Text {
  where_it_is = "Row {row_of(at)}, column {column_of(at)}: {desk.marks[at].name}."
  found = @clue else return where_it_is
  unknown = found.cells.count(cell => not is_own(cell) and desk.marks[cell] == :blank)
  progress = "Its clue wants {found.count} shaded of {found.cells.size}, and has {found.tally(desk.marks, :shaded)}."
  if unknown == 0 { return "{where_it_is} {progress}" }
  "{where_it_is} {progress} It also counts {unknown.with_noun("unknown cell")} across the border."
}

// A sighted player can see the shape, so this is only read aloud.
pub live shape_in_words = if @clue is some(clue) {
  "It covers {clue.cells.map(cell => "row {row_of(cell)} column {column_of(cell)} {desk.marks[cell].name}").join(", ")}."
} else {
  ""
}
