// One press of the pencil, and wherever it's dragged before it's lifted.
import ./sheet { Mark, Marks, Spot, column_of, is_own, row_of, sheet_size, sheet_width }

// Which mark a blank cell gets first.
pub type Tool = shade | dot

pub fn Tool.other(self) -> Tool {
  if self == :shade { :dot } else { :shade }
}

// Pressing a cell again gives the other tool's mark, and a third press rubs it out.
table next_mark(tool: Tool, mark: Mark) -> Mark {
  :shade | :blank  => :shaded
  :shade | :shaded => :clear
  :dot   | :blank  => :clear
  :dot   | :clear  => :shaded
  _      | _       => :blank
}

pub type Stroke { from: Mark, to: Mark, touched: List<Spot>, pub readonly tip: Spot }

pub fn Stroke.new(tool: Tool, marks: Marks, spot: Spot) -> Stroke {
  Stroke { from: marks[spot], to: next_mark(tool, marks[spot]), touched: [spot], tip: spot }
}

// A quick drag skips cells, so this takes in all those on the way.
pub fn Stroke.extend_to(edit self, spot: Spot) {
  (right, down) = (column_of(spot) - column_of(@tip), row_of(spot) - row_of(@tip))
  steps = max(right.abs(), down.abs())
  for step in 1..=steps {
    @touched.push(@tip + share(down, step, steps) * sheet_width + share(right, step, steps))
  }

  @tip = spot
}

// `step / steps` of `whole`, to the nearest cell.
fn share(whole: Int, step: Int, steps: Int) -> Int {
  (2 * whole * step + steps).floor_div(2 * steps)
}

pub fn Stroke.applied_to(self, marks: Marks) -> Marks {
  // It only changes cells that were like the one it began on, and never a neighbor's.
  claim every spot in 0..sheet_size {
    result[spot]
      == if is_own(spot) and @touched.has(spot) and marks[spot] == @from {
        @to
      } else {
        marks[spot]
      }
  }

  var after = marks
  for spot in @touched {
    if is_own(spot) and marks[spot] == @from { after[spot] = @to }
  }

  after
}
