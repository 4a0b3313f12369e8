import random
import ../test_helpers/hint_words { changes_heard }
import ../test_helpers/pictures { marks_of, shading_of }
import ./clue { Shape }
import ./land { Land }
import ./place { Place, Side, clearing }
import ./sheet { all_spots, evidence, is_full, no_marks }

test "mistakes come first, whether they're shaded or dotted" {
  district = District(Land("heron"), clearing)

  // The clearing's first row begins: clear, shaded, clear, shaded.
  marks = marks_of("..... .#oo#")
  hint = hint_for(district, marks) else panic("there's a hint")
  expect hint.after == marks_of("..... ...o#")
  expect hint.explanation(district, marks) == "The 2 marks that are ringed in red are wrong."
}

test "a step is explained with the right numbers" {
  answer = shading_of("..... .##..")
  (two, one) = (Clue(answer, 12, Shape { kind: :line }), Clue(answer, 13, Shape { kind: :line }))
  expect explain_filled(one)
    == "The orange 1 at row 1, column 3 already has 1 shaded cell, so the rest of its shape is clear."
  expect explain_starved(two, marks_of("..... .#.o"))
    == "The orange 2 at row 1, column 2 needs 1 more, and has just 1 cell left."
  expect explain_starved(two, marks_of("..... ...o"))
    == "The orange 2 at row 1, column 2 has just 2 cells that could be shaded."
  expect explain_comparison(two, one, no_marks).starts_with(
    "The orange 2 at row 1, column 2 needs 2 more, and the purple 1 at row 1, column 3 needs 1. So the orange one gets at most 1 from the cells that they share, and has just 1 other cell."
  )
  expect explain_comparison(two, one, marks_of("..... .#")).starts_with(
    "The orange 2 at row 1, column 2 needs 1 more, and the purple 1 at row 1, column 3 needs 1. All that the orange one has left is shared"
  )
}

test "hints lead to the end of an open district, whatever else is known or was marked wrongly" {
  set_time_limit(120s)

  round = each(0..12)
  var rng = random.new(round)
  district = District(Land("heron"), Place { x: round % 3 - 1, y: round / 3 - 2 })
  for way in district.ways_in {
    var marks = evidence(district.answer, way + [Side.all[rng.below(4)]])
    for spot in rng.sample(own_spots, rng.below(12)) { marks[spot] = mark_for(rng.chance(0.5)) }
    while hint_for(district, marks) is some(hint) {
      expect not hint.changes(marks).is_empty()
      marks = copy hint.after
    }

    expect is_full(marks)
  }
}

test "each hint's words fit the cells that it marks, all through a difficult district" {
  set_time_limit(120s)

  district = District(Land("heron"), Place { x: 0, y: -1 })
  var marks = evidence(district.answer, [:south]), kinds = Set<Text>()
  while hint_for(district, marks) is some(hint) {
    (words, clues) = (hint.explanation(district, marks), hint.clues(district))
    shaded = hint.changes(marks).filter(spot => hint.after[spot] == :shaded)
    cleared = hint.changes(marks).filter(spot => hint.after[spot] == :clear)
    orange = clues[0]
    expect words.starts_with("The orange {orange.count} ") or words.contains("is a {orange.count},")
    if clues.get(1) is some(purple) {
      kinds.add("compared")
      expect words.contains(
        "the purple {purple.count} at row {purple.at / 10}, column {purple.at % 10} needs"
      )
      expect shaded.all(spot => orange.cells.has(spot) and not purple.cells.has(spot))
      expect cleared.all(spot => purple.cells.has(spot) and not orange.cells.has(spot))
    } else {
      kinds.add(if shaded.is_empty() { "filled" } else { "starved" })
      expect words.ends_with(" clear.") == shaded.is_empty()
    }

    marks = copy hint.after
  }

  expect kinds.size == 3
}

type Slips = List<(Spot, Bool)> where it.size <= 12

// Each sheet that hints lead through, from one that has these marks, and the hint for it.
fn hints_through(district: District, slips: Slips) -> List<(Marks, Hint)> {
  var marks = evidence(district.answer, district.ways_in[0]), hints = List<(Marks, Hint)>()
  for (spot, is_shaded) in slips {
    if own_spots.has(spot) { marks[spot] = mark_for(is_shaded) }
  }

  while hint_for(district, marks) is some(hint) {
    hints.push((marks, hint))
    marks = copy hint.after
  }

  hints
}

test "every clue that a hint names has its own row and column beside its color" (
  seed: Text,
  x: i8,
  y: i8,
  slips: Slips,
) {
  set_time_limit(180s)

  district = District(Land(seed), Place { x, y })
  for (marks, hint) in hints_through(district, slips) {
    words = hint.explanation(district, marks)
    named: List<(Text, Spot)> = match hint.finding {
      :mistakes => []
      :step(:filled(at)) | :step(:starved(at)) => [("orange", at)]
      :step(:compared(first, second)) => [("orange", first), ("purple", second)]
    }

    expect words.split_text("row ").list().size == named.size + 1
    for (color, at) in named {
      clue = district.clue_at(at) else panic("there's a clue there")
      place = "at row {at / 10}, column {at % 10} "
      expect words.contains("{color} {clue.count} {place}")
        or words.contains("{color} clue {place}is a {clue.count},")
    }
  }
}

test "a hint's effect has each cell that it changes, in reading order, with the right verb" (
  seed: Text,
  x: i8,
  y: i8,
  slips: Slips,
) {
  set_time_limit(180s)

  for (marks, hint) in hints_through(District(Land(seed), Place { x, y }), slips) {
    changed = all_spots.filter(spot => hint.after[spot] != marks[spot])
    expect changes_heard(hint.effect(marks)) == changed.map(spot => (spot, hint.after[spot]))
  }
}

test "a hint that both shades and dots says which at each turn" {
  hint = Hint { finding: :step(:compared(12, 13)), after: marks_of("..... .#oo. ..#") }
  expect hint.effect(no_marks)
    == "Taking this hint would shade row 1 column 1, dot row 1 column 2, row 1 column 3 and shade row 2 column 2."
  expect hint.effect(marks_of("..... .#o.. ..#")) == "Taking this hint would dot row 1 column 3."
}
