// The setter's taste: which clue to add when the solver is stuck. A poor choice here can make a
// dull district, but not an unfair one, since the setter goes on until the solver finishes.
import ./clue { Clue, Kind, Shape, all_fit, all_in_bounds, are_legible }
import ./land { Grade }
import ./sheet { Marks, Shading, is_own, no_marks, own_spots }
import ./solver { Outcome, next_step }

// How many workable clues are weighed against each other, each time that one is needed.
const shortlist_size = 40
const openers_of_each_kind = 2

pub fn every_clue(answer: Shading) -> List<Clue> {
  claim all_fit(result, answer) and all_in_bounds(result)

  prove every at in own_spots { is_own(at) }
  var clues = List<Clue>()
  for kind in Kind.all.filter(kind => kind != :cell) {
    for turn in 0..kind.turns {
      for at in own_spots { clues.push(Clue(answer, at, Shape { kind, turn })) }
    }
  }

  clues.filter(clue => not clue.cuts_corner())
}

// A few giveaways that share no cells: some that are all clear, and some that are all shaded.
pub fn openers(stock: [Clue]) -> List<Clue> {
  claim every clue in result { stock.has(clue) }
  claim if all_in_bounds(stock) { are_legible(result) }

  var chosen = List<Clue>()
  for clue in stock {
    is_apart = chosen.all(other => not other.cells.any(spot => clue.cells.has(spot)))
    alike = chosen.count(other => (other.count == 0) == (clue.count == 0))
    if clue.is_giveaway() and is_apart and alike < openers_of_each_kind { chosen.push(copy clue) }
  }

  chosen
}

// One or two clues from the stock that would get the solver moving, or none if there aren't any.
pub fn way_forward(stock: [Clue], placed: [Clue], stuck: Outcome, grade: Grade) -> List<Clue> {
  claim every clue in result { stock.has(clue) }

  // Each goes in a cell that's still empty.
  claim every clue in result {
    every other in placed { other.at != clue.at }
  }

  claim result.size <= 2 and (result.size < 2 or result[0].at != result[1].at)

  marks = stuck.marks
  usable =
    stock.filter(clue => clue.standing(marks) == :pending and placed.all(it => it.at != clue.at))
  if stuck.comparisons < grade.patience and pair(usable, placed, marks) is some((first, second)) {
    return [first, second]
  }

  // A gentle district is solved without comparisons, so its clues can't help each other to begin.
  rivals = if grade == :gentle { placed[..0] } else { placed }
  clue = best_alone(usable, rivals, marks) else return []
  [clue]
}

// Prefers a clue that marks many cells, and one that straddles a border.
fn best_alone(usable: [Clue], placed: [Clue], marks: Marks) -> Clue? {
  claim if result is some(clue) { usable.has(clue) }

  var shortlist = List<Clue>()
  for clue in usable {
    if works_alone(clue, marks) and not gives_foothold(clue, placed) { shortlist.push(copy clue) }
    if shortlist.size == shortlist_size { break }
  }

  if shortlist.is_empty() { return usable.first_where(clue => works_alone(clue, marks)) }
  shortlist.max_by(clue => 2 * gain([clue], marks) + 3 * Int(clue.straddles()))
}

// Two clues that mark some cells together, though neither does alone. The first builds on what's
// known, so that the work spreads out from the border.
fn pair(usable: [Clue], placed: [Clue], marks: Marks) -> (Clue, Clue)? {
  claim if result is some((first, second)) {
    usable.has(first) and usable.has(second) and first.at != second.at
  }

  quiet = usable.filter(clue => not works_alone(clue, marks))
  for first in quiet {
    if first.tally(marks, :blank) == first.cells.size or gives_foothold(first, placed) { continue }
    partner = quiet.find_where(
      second => are_partners(first, second, marks) and not gives_foothold(second, placed)
    )
    if partner is some(index) { return (first, quiet[index]) }
  }

  none
}

fn are_partners(first: Clue, second: Clue, marks: Marks) -> Bool {
  first.overlaps(second)
    and gain([first, second], marks) >= 3
    and gain([first, second], no_marks) == 0
}

fn works_alone(clue: Clue, marks: Marks) -> Bool {
  shaded = clue.tally(marks, :shaded)
  shaded == clue.count or shaded + clue.tally(marks, :blank) == clue.count
}

// Whether this clue would give a first step to someone who knows nothing about the neighbors.
fn gives_foothold(clue: Clue, placed: [Clue]) -> Bool {
  clue.is_giveaway()
    or placed.any(
      other => other.overlaps(clue)
        and not other.is_giveaway()
        and gain([copy other, copy clue], no_marks) > 0
    )
}

// How many cells the next step would mark.
fn gain(clues: [Clue], marks: Marks) -> Int {
  step = next_step(clues, marks) else return 0
  (step.more + step.fewer).count(spot => is_own(spot) and marks[spot] == :blank)
}
