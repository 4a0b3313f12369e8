// Chooses a district's clues. It solves from each entrance, adds a clue wherever it gets stuck, and
// then takes away those that turn out not to be needed.
import random { Rng }
import ./choices
import ./clue { Clue, Kind, Shape, all_fit, all_in_bounds, are_legible }
import ./land { Grade }
import ./sheet { Marks, Shading, is_full, no_marks, own_spots, sheet_size }
import ./solver { Outcome, has_used_lone_cells, is_solvable, solve }

const most_attempts = 20

// How many cells of a district may be found with no help from a neighbor.
const tolerated_headway = 8

// What the clues are for. Each entrance is the evidence that a player might arrive with.
pub data Brief { answer: Shading, grade: Grade, entrances: List<Marks> }

pub spec fn Brief.is_met_by(self, clues: [Clue]) -> Bool {
  every start in @entrances { is_solvable(clues, start, @grade.patience) }
}

// Clues for a district that has to be begun from its borders.
pub fn Brief.set(self, edit rng: Rng) -> List<Clue> {
  claim never panics
  claim @is_met_by(result)
  claim all_fit(result, @answer) and are_legible(result)

  var stock = choices.every_clue(@answer), best = @attempt(edit rng, edit stock)
  for _ in 1..most_attempts {
    if @shortfall(best) == 0 { break }
    clues = @attempt(edit rng, edit stock)
    if @shortfall(clues) < @shortfall(best) { best = clues }
  }

  best
}

// Clues for the clearing. It has several easy places to begin, keeps its spare clues, and leaves
// borders for later.
pub fn Brief.set_generously(self, edit rng: Rng) -> List<Clue> {
  claim never panics
  claim @is_met_by(result)
  claim all_fit(result, @answer) and are_legible(result)

  var stock = choices.every_clue(@answer).filter(clue => not clue.straddles())
  rng.shuffle(edit stock)
  @completed(choices.openers(stock), stock)
}

fn Brief.attempt(self, edit rng: Rng, edit stock: [Clue]) -> List<Clue> {
  proved require all_fit(stock, @answer) and all_in_bounds(stock)
  claim @is_met_by(result)
  claim all_fit(result, @answer) and are_legible(result)
  claim all_fit(stock, @answer) and all_in_bounds(stock)

  rng.shuffle(edit stock)
  clues = @completed([], stock)
  @without_spares(clues)
}

// How much too easy the clues are for their grade, and how little they depend on the neighbors.
fn Brief.shortfall(self, clues: [Clue]) -> Int {
  patience = @grade.patience
  headway = solve(clues, no_marks, patience).marks.count(mark => mark != :blank)
  ease = @entrances.sum(start => max(@grade.effort - solve(clues, start, patience).comparisons, 0))
  ease + max(headway - tolerated_headway, 0)
}

fn Brief.completed(self, first: [Clue], stock: [Clue]) -> List<Clue> {
  proved require all_fit(first, @answer) and all_fit(stock, @answer)
  proved require are_legible(first) and all_in_bounds(stock)
  claim @is_met_by(result)
  claim all_fit(result, @answer) and are_legible(result)

  claim terminates

  var clues: List<Clue> = first
  while @where_stuck(clues) is some(stuck) {
    decreases (sheet_size - one_cell_count(clues), sheet_size - clues.size)

    // No two clues share a cell, so there can't be more clues than cells.
    proof pigeonhole_in_range(clues, clue => clue.at, 0, sheet_size)
    more = choices.way_forward(stock, clues, stuck, @grade)
    if more.is_empty() { @give_one_cell(edit clues, stuck.marks) } else { clues.extend(more) }
  }

  clues
}

fn Brief.where_stuck(self, clues: [Clue]) -> Outcome? {
  claim if result is none { @is_met_by(clues) }
  claim if result is some(stuck) {
    has_used_lone_cells(clues, stuck.marks) and not is_full(stuck.marks)
  }

  for start in @entrances {
    outcome = solve(clues, start, @grade.patience)
    if not is_full(outcome.marks) { return outcome }
  }

  none
}

spec fn one_cell_count(clues: [Clue]) -> Int { clues.count(clue => clue.cells == [clue.at]) }

// The last resort is a clue of one cell. Each call leaves one more of those than there was, and
// otherwise clues only go in empty cells, so the search always ends.
fn Brief.give_one_cell(self, edit clues: List<Clue>, marks: Marks) {
  proved require all_fit(clues, @answer) and are_legible(clues)
  proved require has_used_lone_cells(clues, marks) and not is_full(marks)
  claim all_fit(clues, @answer) and are_legible(clues)
  claim one_cell_count(clues) > one_cell_count(old clues)

  at = own_spots.first_where(spot => marks[spot] == :blank) else panic("the solver isn't stuck")
  clues.retain(clue => clue.at != at)
  clues.push(Clue(@answer, at, Shape { kind: Kind.cell }))
}

fn Brief.without_spares(self, clues: [Clue]) -> List<Clue> {
  proved require @is_met_by(clues)
  claim @is_met_by(result)
  claim every clue in result { clues.has(clue) }
  claim if are_legible(clues) { are_legible(result) }

  var kept: List<Clue> = clues
  for spare in clues {
    fewer = kept.filter(clue => clue.at != spare.at)
    if @where_stuck(fewer) is none { kept = fewer }
  }

  kept
}
