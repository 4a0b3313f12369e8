import random
import ./land { Land }
import ./place { Place }
import ./sheet { agrees, answer_for, evidence }

fn brief_for(answer: Shading, grade: Grade) -> Brief {
  Brief { answer, grade, entrances: [evidence(answer, [:west]), evidence(answer, [:north])] }
}

fn expect_fair(brief: Brief, clues: [Clue]) {
  expect Set.of(clues.map(clue => clue.at)).size == clues.size
  expect clues.all(clue => own_spots.has(clue.at) and not clue.cuts_corner())
  for start in brief.entrances {
    marks = solve(clues, start, brief.grade.patience).marks
    expect is_full(marks) and agrees(marks, brief.answer)
  }
}

test "the clues lead to the answer from each entrance" (key: u32) {
  set_time_limit(120s)

  var rng = random.new(key)
  brief = brief_for(answer_for(Land { key }, Place { x: 1, y: 1 }), Grade.all[key % 3])
  expect_fair(brief, brief.set(edit rng))
}

test "even a sheet that's all one color, or a checkerboard, gets fair clues" {
  set_time_limit(120s)

  var rng = random.new(1), checkerboard = [false; 100]
  for spot in 0..100 { checkerboard[spot] = (spot + spot / 10) % 2 == 0 }
  for answer in [[false; 100], [true; 100], checkerboard] {
    for grade in Grade.all {
      brief = brief_for(answer, grade)
      expect_fair(brief, brief.set(edit rng))
    }
  }
}

test "with nothing in stock, the setter still ends" {
  brief = brief_for(answer_for(Land("heron"), Place { x: 1, y: 1 }), :gentle)
  expect_fair(brief, brief.completed([], []))
}

fn fair_clearing(key: u32) -> (Shading, List<Clue>) {
  var rng = random.new(key)
  answer = answer_for(Land { key }, Place { x: 0, y: 0 })
  brief = Brief { answer, grade: :gentle, entrances: [no_marks] }
  clues = brief.set_generously(edit rng)
  expect_fair(brief, clues)
  expect not clues.any(clue => clue.straddles())
  (answer, clues)
}

// Whether some shape inside the district is all shaded, and another is all clear.
fn has_room_for_both_giveaways(answer: Shading) -> Bool {
  giveaways = choices.every_clue(answer).filter(clue => clue.is_giveaway() and not clue.straddles())
  giveaways.any(clue => clue.count == 0) and giveaways.any(clue => clue.count > 0)
}

test "the clearing needs no borders, and has several places to begin" (key: u32) {
  (answer, clues) = fair_clearing(key)
  expect clues.count(clue => clue.is_giveaway())
    >= if has_room_for_both_giveaways(answer) { 3 } else { 2 }
}

test "a clearing that's too sparse to fill any shape begins from two zeros" {
  (answer, clues) = fair_clearing(870)
  expect not has_room_for_both_giveaways(answer)
  expect clues.filter(clue => clue.is_giveaway()).map(clue => clue.count) == [0, 0]
}
