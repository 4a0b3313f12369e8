// Solves a district as a person would, without ever guessing. It reads one clue at a time, and
// when that's not enough, it compares two that overlap. It only marks the district's own cells, so
// a neighbor's cell that isn't known at the start is never known.
import ./clue { Clue, all_fit, is_increasing }
import ./sheet {
  Mark, Marks, Shading, Spot, advances_on, agrees, builds_on, is_full, is_own, sheet_size,
}

part solver_lemmas

// Each comparison marks a cell, so this much patience never runs out.
pub const endless_patience = sheet_size

// Which clues a step comes from. `filled` is a clue that has all of its shaded cells, and `starved`
// is one that needs every cell that it has left.
pub type Reason = filled(Spot) | starved(Spot) | compared(first: Spot, second: Spot)

// Every reason comes to the same thing: `more` has `lead` more shaded cells than `fewer` has.
pub data Balance { more: List<Spot>, fewer: List<Spot>, lead: Int, reason: Reason }

pub spec fn Balance.holds(self, shading: Shading) -> Bool {
  @more.count(spot => shading[spot]) - @fewer.count(spot => shading[spot]) == @lead
}

pub spec fn Reason.names(self, at: Spot) -> Bool {
  match self {
    :filled(only) | :starved(only) => at == only
    :compared(first, second) => at == first or at == second
  }
}

// It holds wherever the clues that its reason names do, whatever the others say.
pub spec fn Balance.follows_from(self, clues: [Clue]) -> Bool {
  every shading: Shading {
    if every clue in clues { not @reason.names(clue.at) or clue.fits(shading) } { @holds(shading) }
  }
}

// Whether the lead can only be reached by shading every blank in `more`, and none in `fewer`.
fn Balance.is_tight(self, marks: Marks) -> Bool {
  @more.count(spot => marks[spot] != :clear) - @fewer.count(spot => marks[spot] == :shaded) == @lead
}

fn Balance.is_useful(self, marks: Marks) -> Bool {
  @is_tight(marks) and (has_blank(@more, marks) or has_blank(@fewer, marks))
}

spec fn blanks(marks: Marks) -> Int { marks.count(mark => mark == :blank) }

fn has_blank(cells: [Spot], marks: Marks) -> Bool {
  cells.any(spot => marks[spot] == :blank and is_own(spot))
}

// Returns the marks with all that a tight balance forces.
pub fn Balance.applied_to(self, marks: Marks) -> Marks {
  claim if @is_useful(marks) { blanks(result) < blanks(marks) }
  claim builds_on(result, marks)
  claim if @is_useful(marks) { advances_on(result, marks) }
  claim every shading: Shading {
    if @is_tight(marks) and @holds(shading) and agrees(marks, shading) { agrees(result, shading) }
  } by {
    tight_forces(self, marks, shading)
  }

  // More right marks leave a tight balance tight. So if it's no use on a later sheet, that sheet
  // already has every mark that it gives.
  claim every shading: Shading {
    every later: Marks {
      if @is_tight(marks)
          and @holds(shading)
          and agrees(later, shading)
          and builds_on(later, marks) {
        @is_useful(later) or builds_on(later, result)
      }
    }
  } by {
    tight_forces(self, marks, shading)
  }

  filled_in(filled_in(marks, @more, :shaded), @fewer, :clear)
}

fn filled_in(marks: Marks, cells: [Spot], mark: Mark) -> Marks {
  proved require mark != :blank
  claim blanks(result) <= blanks(marks) - Int(has_blank(cells, marks))
  claim every spot in 0..sheet_size {
    result[spot]
      == if marks[spot] == :blank and is_own(spot) and cells.has(spot) { mark } else { marks[spot] }
  }

  var after = marks
  for spot in cells {
    if marks[spot] == :blank and is_own(spot) { after[spot] = mark }
  }

  after
}

// The cells that two clues share add the same to both counts, so they can be left out.
fn compare(first: Clue, second: Clue) -> Balance {
  claim every shading: Shading {
    if first.fits(shading) and second.fits(shading) { result.holds(shading) }
  } by {
    shared_cells_cancel(first.cells, second.cells, shading)
  }

  Balance {
    more: first.cells.filter(spot => not second.cells.has(spot)),
    fewer: second.cells.filter(spot => not first.cells.has(spot)),
    lead: first.count - second.count,
    reason: :compared(first.at, second.at),
  }
}

spec fn all_hold(balances: [Balance], shading: Shading) -> Bool {
  every balance in balances { balance.holds(shading) }
}

// All that these clues say, one at a time.
fn readings_of(clues: [Clue]) -> List<Balance> {
  claim every shading: Shading {
    if all_fit(clues, shading) { all_hold(result, shading) }
  }

  claim every balance in result { balance.follows_from(clues) }
  claim every balance in result { balance.reason is not :compared(..) }
  claim every marks: Marks {
    if none_is_useful(result, marks) { has_used_lone_cells(clues, marks) }
  }

  var balances = List<Balance>()
  for clue in clues {
    balances.push(Balance {
      more: [],
      fewer: clue.cells,
      lead: -clue.count,
      reason: :filled(clue.at),
    })

    balances.push(Balance {
      more: clue.cells,
      fewer: [],
      lead: clue.count,
      reason: :starved(clue.at),
    })
  }

  balances
}

// All that they say two at a time.
fn comparisons_of(clues: [Clue]) -> List<Balance> {
  claim every shading: Shading {
    if all_fit(clues, shading) { all_hold(result, shading) }
  }

  claim every balance in result { balance.follows_from(clues) }

  var balances = List<Balance>()
  for first in clues {
    for second in clues {
      if first.overlaps(second) { balances.push(compare(first, second)) }
    }
  }

  balances
}

// All that can be said about these clues, with the single clues first.
fn balances_of(clues: [Clue], may_compare: Bool) -> List<Balance> {
  claim every shading: Shading {
    if all_fit(clues, shading) { all_hold(result, shading) }
  }

  claim result
    == if may_compare { readings_of(clues) + comparisons_of(clues) } else { readings_of(clues) }

  var balances = readings_of(clues)
  if may_compare { balances.append(comparisons_of(clues)) }
  balances
}

spec fn none_is_useful(balances: [Balance], marks: Marks) -> Bool {
  every balance in balances { not balance.is_useful(marks) }
}

// No step would mark another cell.
pub spec fn is_stuck(clues: [Clue], marks: Marks, may_compare: Bool) -> Bool {
  none_is_useful(readings_of(clues), marks)
    and (not may_compare or none_is_useful(comparisons_of(clues), marks))
}

// Each clue of one cell has its mark.
pub spec fn has_used_lone_cells(clues: [Clue], marks: Marks) -> Bool {
  every clue in clues {
    if clue.cells == [clue.at] and is_own(clue.at) { marks[clue.at] != :blank }
  }
}

// A wall is a right sheet on which the solver would be stuck. Each wall that has all the marks of
// `before` has all those of `after` too.
spec fn passes_no_wall(clues: [Clue], may_compare: Bool, before: Marks, after: Marks) -> Bool {
  every shading: Shading {
    every wall: Marks {
      if all_fit(clues, shading) and agrees(wall, shading) and is_stuck(clues, wall, may_compare) {
        if builds_on(wall, before) { builds_on(wall, after) }
      }
    }
  }
}

// The easiest step that marks another cell, if there is one.
pub fn next_step(clues: [Clue], marks: Marks) -> Balance? {
  // The step's marks are right in every shading that the clues and the marks so far allow.
  claim every shading: Shading {
    if result is some(step) and all_fit(clues, shading) and agrees(marks, shading) {
      agrees(step.applied_to(marks), shading)
    }
  }

  // There's a step unless the solver is stuck. It marks a cell, and only compares if it has to.
  claim (result is none) == is_stuck(clues, marks, true)
  claim if result is some(step) { advances_on(step.applied_to(marks), marks) }
  claim if result is some(step) and step.reason is :compared(..) { is_stuck(clues, marks, false) }

  // It follows from just the clues that its reason names.
  claim if result is some(step) { step.follows_from(clues) }

  balances_of(clues, true).first_where(balance => balance.is_useful(marks))
}

// `comparisons` is how often no single clue was enough, which is what makes a district hard.
pub data Outcome { marks: Marks, comparisons: Int }

// Goes as far as it can with no more than `patience` comparisons.
pub fn solve(clues: [Clue], start: Marks, patience: Int) -> Outcome {
  // It never guesses: its marks are right in every shading that the clues and the start allow.
  claim every shading: Shading {
    if all_fit(clues, shading) and agrees(start, shading) { agrees(result.marks, shading) }
  }

  claim terminates
  claim never panics

  // It rubs nothing out, doesn't stop early, and doesn't get past a sheet where it would be stuck.
  claim builds_on(result.marks, start)
  claim is_stuck(clues, result.marks, patience >= endless_patience)
  claim passes_no_wall(clues, patience > 0, start, result.marks)
  claim has_used_lone_cells(clues, result.marks)

  balances = balances_of(clues, patience > 0)
  var marks = start, comparisons = 0
  while balances.first_where(balance => balance.is_useful(marks)) is some(step) {
    decreases blanks(marks)
    invariant builds_on(marks, start) and comparisons + blanks(marks) <= sheet_size

    // A step that's tight here is tight on any wall ahead, which must have its marks already.
    invariant passes_no_wall(clues, patience > 0, start, marks)

    if step.reason is :compared(..) {
      if comparisons >= patience { break }
      comparisons += 1
    }

    marks = step.applied_to(marks)
  }

  Outcome { marks, comparisons }
}

pub spec fn is_solvable(clues: [Clue], start: Marks, patience: Int) -> Bool {
  solve(clues, start, patience) returns _ and is_full(solve(clues, start, patience).marks)
}

pub fn finishes(clues: [Clue], start: Marks, patience: Int) -> Bool {
  claim result == is_solvable(clues, start, patience)

  is_full(solve(clues, start, patience).marks)
}

// If the solver finishes, then any two shadings that fit the clues and the start are the same
// throughout the district, whatever they do in the neighbors that aren't known.
pub proof fn finishing_means_one_answer(
  clues: [Clue],
  start: Marks,
  patience: Int,
  one: Shading,
  other: Shading,
) {
  require is_solvable(clues, start, patience)
  require all_fit(clues, one) and agrees(start, one)
  require all_fit(clues, other) and agrees(start, other)

  claim every spot in 0..sheet_size {
    if is_own(spot) { one[spot] == other[spot] }
  }
}

// Knowing more never hurts. If the solver finishes from `start`, then it isn't stuck on any
// unfinished sheet that adds right marks to that one.
pub proof fn more_marks_leave_a_step(
  clues: [Clue],
  start: Marks,
  patience: Int,
  answer: Shading,
  marks: Marks,
) {
  require is_solvable(clues, start, patience) and all_fit(clues, answer)
  require agrees(marks, answer) and builds_on(marks, start)

  claim is_full(marks) or not is_stuck(clues, marks, patience > 0)
}
