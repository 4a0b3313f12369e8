// Help for a player who's stuck. It points out a mistake if there is one, and otherwise gives the
// solver's next step.
import ./clue { Clue, all_fit }
import ./district { District, never_stuck }
import ./journey { Journey }
import ./sheet {
  Mark, Marks, Shading, Spot, advances_on, agrees, builds_on, column_of, is_full, is_own, mark_for,
  own_spots, row_of, sheet_size,
}
import ./solver { Reason, next_step }

pub type Finding = mistakes | step(Reason)

// `after` is what the marks become if the hint is taken.
pub data Hint { finding: Finding, after: Marks }

pub fn hint_for(district: District, marks: Marks) -> Hint? {
  claim terminates
  claim never panics

  // Taking a hint never leaves a wrong mark on the sheet.
  claim if result is some(hint) { agrees(hint.after, district.answer) }

  // A mark that's right is never called a mistake.
  claim if result is some(hint) and hint.finding is :mistakes {
    every spot in 0..sheet_size {
      if marks[spot] == mark_for(district.answer[spot]) { hint.after[spot] == marks[spot] }
    }
  }

  // It speaks of mistakes exactly when there are some, and then only rubs out.
  claim (result is some(hint) and hint.finding is :mistakes) == not agrees(marks, district.answer)
  claim if result is some(hint) and hint.finding is :mistakes { builds_on(marks, hint.after) }

  // Any other hint marks another cell, and rubs nothing out.
  claim if result is some(hint) and hint.finding is :step(_) { advances_on(hint.after, marks) }

  // Its marks follow from the marks so far and the clues that it points at, with no other help.
  claim if result is some(hint) and hint.finding is :step(_) {
    every shading: Shading {
      if all_fit(hint.clues(district), shading) and agrees(marks, shading) {
        agrees(hint.after, shading)
      }
    }
  }

  // With a way in, there's a hint until the sheet is full and right. A gentle one never compares.
  claim if district.is_entered_by(marks) {
    (result is none) == (is_full(marks) and agrees(marks, district.answer))
  }

  claim if district.is_entered_by(marks) and district.grade == :gentle {
    result?.finding is not some(:step(:compared(..)))
  }

  if not agrees(marks, district.answer) {
    var after = marks
    for spot in 0..sheet_size {
      if marks[spot] != mark_for(district.answer[spot]) { after[spot] = :blank }
    }

    return Hint { finding: :mistakes, after }
  }

  proof if district.is_entered_by(marks) { never_stuck(district, marks) }
  step = try next_step(district.clues, marks)
  Hint { finding: :step(step.reason), after: step.applied_to(marks) }
}

// In an open district, Hint has something to say about any sheet that isn't the whole answer.
pub proof fn open_district_has_a_hint(journey: Journey, district: District) {
  require journey.is_open(district)

  spec marks = journey.marks_on(district)
  claim hint_for(district, marks) is not none or (is_full(marks) and agrees(marks, district.answer))
}

pub fn Hint.changes(self, marks: Marks) -> List<Spot> {
  // These are the cells that taking it would change, and no others.
  claim every spot in 0..sheet_size {
    result.has(spot) == (is_own(spot) and @after[spot] != marks[spot])
  }

  prove every spot in 0..sheet_size { own_spots.has(spot) == is_own(spot) }
  own_spots.filter(spot => @after[spot] != marks[spot])
}

// The clues that it's about. The first is drawn in orange, and any second in purple.
pub fn Hint.clues(self, district: District) -> List<Clue> {
  claim every clue in district.clues {
    result.has(clue) == (@finding is :step(reason) and reason.names(clue.at))
  }

  spots: List<Spot> = match @finding {
    :mistakes => []
    :step(:filled(at)) | :step(:starved(at)) => [at]
    :step(:compared(first, second)) => [first, second]
  }

  spots.filter_map(spot => district.clue_at(spot))
}

pub fn Hint.explanation(self, district: District, marks: Marks) -> Text {
  changes = @changes(marks)
  match (@finding, @clues(district)) {
    (:step(:filled(_)), [clue]) => explain_filled(clue)
    (:step(:starved(_)), [clue]) => explain_starved(clue, marks)
    (_, [first, second]) => explain_comparison(first, second, marks)
    _ if changes.size == 1 => "The mark that's ringed in red is wrong."
    else => "The {changes.size} marks that are ringed in red are wrong."
  }
}

fn position(clue: Clue) -> Text { "at row {row_of(clue.at)}, column {column_of(clue.at)}" }

fn explain_filled(clue: Clue) -> Text {
  if clue.count == 0 {
    return "The orange clue {position(clue)} is a 0, so all of its cells are clear."
  }

  "The orange {clue.count} {position(clue)} already has {clue.count.with_noun("shaded cell")}, so the rest of its shape is clear."
}

fn explain_starved(clue: Clue, marks: Marks) -> Text {
  left = clue.tally(marks, :blank)
  if left == clue.count {
    return "The orange {clue.count} {position(clue)} has just {left.with_noun("cell")} that could be shaded."
  }

  "The orange {clue.count} {position(clue)} needs {left} more, and has just {left.with_noun("cell")} left."
}

fn explain_comparison(first: Clue, second: Clue, marks: Marks) -> Text {
  first_needs = first.count - first.tally(marks, :shaded)
  second_needs = second.count - second.tally(marks, :shaded)
  outside = first_needs - second_needs
  needs = "The orange {first.count} {position(first)} needs {first_needs} more, "
    + "and the purple {second.count} {position(second)} needs {second_needs}."
  if outside == 0 {
    return "{needs} All that the orange one has left is shared, so that uses up the purple one too."
  }

  "{needs} So the orange one gets at most {second_needs} from the cells that they share, and has just "
    + "{outside.with_noun("other cell")}. It needs all of that, which uses up the purple one."
}

// What the canvas shows of a hint's cells, for someone who can't see it. They're in reading order,
// so the verb is said again whenever it changes.
pub fn Hint.effect(self, marks: Marks) -> Text {
  changes = @changes(marks)
  var words = "Taking this hint would"
  for i, spot in changes {
    if i > 0 {
      words.add(if i == changes.size - 1 { " and" } else { "," })
    }

    if i == 0 or @after[spot] != @after[changes[i - 1]] { words.add(" {verb_for(@after[spot])}") }
    words.add(" row {row_of(spot)} column {column_of(spot)}")
  }

  "{words}."
}

table verb_for(mark: Mark) -> Str {
  :shaded => "shade"
  :clear  => "dot"
  :blank  => "rub out"
}
