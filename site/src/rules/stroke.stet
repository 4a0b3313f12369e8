// One press of the pencil, and wherever it's dragged before it's lifted.
import ./land { Cell }
import ./place { Place }
import ./sheet { Mark, Marks, Spot, cell_at, is_own, sheet_size, spot_of }

// Which mark a blank cell gets first.
pub type Tool = shade | dot

pub fn Tool.other(self) -> Tool {
  if self == :shade { :dot } else { :shade }
}

// Pressing a cell again gives the other tool's mark, and a third press rubs it out.
table next_mark(tool: Tool, mark: Mark) -> Mark {
  :shade | :blank  => :shaded
  :shade | :shaded => :clear
  :dot   | :blank  => :clear
  :dot   | :clear  => :shaded
  _      | _       => :blank
}

// The tip is a cell of the whole grid, since a drag may leave the sheet and come back.
pub type Stroke { from: Mark, to: Mark, place: Place, touched: List<Spot>, tip: Cell }

pub fn Stroke.new(tool: Tool, marks: Marks, place: Place, spot: Spot) -> Stroke {
  from = marks[spot]
  Stroke { from, to: next_mark(tool, from), place, touched: [spot], tip: cell_at(place, spot) }
}

// A quick drag skips cells, so this takes in all those on the way.
pub fn Stroke.extend_to(edit self, cell: Cell) {
  (right, down) = (cell.x - @tip.x, cell.y - @tip.y)
  steps = max(right.abs(), down.abs())
  for step in 1..=steps {
    passed = Cell { x: @tip.x + share(right, step, steps), y: @tip.y + share(down, step, steps) }
    if spot_of(@place, passed) is some(spot) { @touched.push(spot) }
  }

  @tip = cell
}

// `step / steps` of `whole`, to the nearest cell.
fn share(whole: Int, step: Int, steps: Int) -> Int {
  (2 * whole * step + steps).floor_div(2 * steps)
}

pub fn Stroke.applied_to(self, marks: Marks) -> Marks {
  // It only changes cells that were like the one it began on, and never a neighbor's.
  claim every spot in 0..sheet_size {
    result[spot]
      == if is_own(spot) and @touched.has(spot) and marks[spot] == @from {
        @to
      } else {
        marks[spot]
      }
  }

  var after = marks
  for spot in @touched {
    if is_own(spot) and marks[spot] == @from { after[spot] = @to }
  }

  after
}
