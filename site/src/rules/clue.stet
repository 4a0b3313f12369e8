// A clue sits in a cell, and counts the shaded cells in a small shape that includes that cell.
import ./sheet {
  Mark, Marks, Shading, Spot, agrees, border_of, column_of, is_own, row_of, sheet_width,
}

// Each picture is three rows of three, with the clue's own cell in the middle. `turns` is how many
// different ways it can face.
pub table Kind | picture: Str  | turns: Int {
  cell         | "... .#. ..." | 1
  line         | "... ### ..." | 2
  corner       | ".#. .## ..." | 4
  square       | ".## .## ..." | 4
  tee          | ".#. ### ..." | 4
  cross        | ".#. ### .#." | 1
  slab         | "### ### ..." | 4
  block        | "### ### ###" | 1
}

// `turn` is in quarter turns, clockwise.
pub data Shape { kind: Kind, turn: Int = 0 }

// Whether the shape has the cell that's this far right and down from its clue.
pub fn Shape.covers(self, right: Int, down: Int) -> Bool {
  claim if result { right.abs() <= 1 and down.abs() <= 1 }
  claim if right == 0 and down == 0 { result }
  claim if result and @kind == :cell { right == 0 and down == 0 }

  if right.abs() > 1 or down.abs() > 1 { return false }
  var x = right, y = down
  for _ in 0..@turn { (x, y) = (y, -x) }
  @kind.picture[(y + 1) * 4 + x + 1] == '#'
}

pub type Clue {
  pub readonly at: Spot,
  pub readonly shape: Shape,
  pub readonly cells: List<Spot>,
  pub readonly count: Size,
}
  // No cell is counted twice.
  claim is_increasing(@cells)
  claim @count <= @cells.size
  // It counts its own cell, and no cell that's outside the miniature of three by three.
  claim @cells.has(@at)
  claim every spot in @cells {
    (column_of(spot) - column_of(@at)).abs() <= 1 and (row_of(spot) - row_of(@at)).abs() <= 1
  }

pub spec fn is_increasing(cells: [Spot]) -> Bool {
  every later in 0..cells.size {
    every earlier in 0..later { cells[earlier] < cells[later] }
  }
}

// The clue that this shape gives at this spot.
pub fn Clue.new(answer: Shading, at: Spot, shape: Shape) -> Clue {
  claim result.fits(answer) and result.at == at and result.shape == shape
  claim if shape.kind == :cell { result.cells == [at] }
  claim every spot in 0..answer.size {
    result.cells.has(spot)
      == shape.covers(column_of(spot) - column_of(at), row_of(spot) - row_of(at))
  }

  var cells = List<Spot>()
  for spot in max(at - sheet_width - 1, 0)..min(at + sheet_width + 2, answer.size) {
    invariant is_increasing(cells) and (spot <= at or cells.has(at))
    invariant every other in 0..answer.size {
      cells.has(other)
        == (other < spot
          and shape.covers(column_of(other) - column_of(at), row_of(other) - row_of(at)))
    }

    if shape.covers(column_of(spot) - column_of(at), row_of(spot) - row_of(at)) { cells.push(spot) }
  }

  Clue { at, shape, count: cells.count(spot => answer[spot]), cells }
}

pub fn Clue.fits(self, shading: Shading) -> Bool { @cells.count(spot => shading[spot]) == @count }

pub spec fn all_fit(clues: [Clue], shading: Shading) -> Bool {
  every clue in clues { clue.fits(shading) }
}

// It sits in one of the district's own cells, and only reaches over borders, never a corner.
pub spec fn Clue.is_in_bounds(self) -> Bool {
  is_own(@at) and every spot in @cells { is_own(spot) or border_of(spot) is not none }
}

pub spec fn all_in_bounds(clues: [Clue]) -> Bool {
  every clue in clues { clue.is_in_bounds() }
}

// The player can use only what's drawn, so each clue needs a cell of the district to itself.
pub spec fn are_legible(clues: [Clue]) -> Bool {
  all_in_bounds(clues) and every later in 0..clues.size {
    every earlier in 0..later { clues[earlier].at != clues[later].at }
  }
}

// With only one cell in common, comparing two clues is too obscure a step to ask of anyone.
pub fn Clue.overlaps(self, other: Clue) -> Bool {
  0 < (@at - other.at).abs() <= 2 * sheet_width + 2
    and @cells.count(spot => other.cells.has(spot)) >= 2
}

pub fn Clue.straddles(self) -> Bool { @cells.any(spot => not is_own(spot)) }

// Whether it reaches a district that only touches this one at a corner.
pub fn Clue.cuts_corner(self) -> Bool {
  @cells.any(spot => not is_own(spot) and border_of(spot) is none)
}

// All of its cells are alike, so it can be used with nothing else to go on.
pub fn Clue.is_giveaway(self) -> Bool { @count == 0 or @count == @cells.size }

pub fn Clue.tally(self, marks: Marks, mark: Mark) -> Int {
  @cells.count(spot => marks[spot] == mark)
}

// A clue is `spent` when none of its cells is left for the player to mark, and `broken` when the
// marks so far make its count impossible.
pub type Standing = pending | spent | broken

pub fn Clue.standing(self, marks: Marks) -> Standing {
  // A clue only turns red if no shading could meet it, so right marks never turn one red.
  claim every shading: Shading {
    if @fits(shading) and agrees(marks, shading) { result != :broken }
  }

  // Once all of its cells are known, it's red exactly when its count is wrong.
  claim every shading: Shading {
    if agrees(marks, shading) and every spot in @cells { marks[spot] != :blank } {
      (result == :broken) == not @fits(shading)
    }
  }

  // It only fades when it has nothing more to tell.
  claim if result == :spent {
    every spot in @cells { not is_own(spot) or marks[spot] != :blank }
  }

  shaded = @tally(marks, :shaded)
  if shaded > @count or shaded + @tally(marks, :blank) < @count { return :broken }
  if @cells.any(spot => is_own(spot) and marks[spot] == :blank) { :pending } else { :spent }
}
