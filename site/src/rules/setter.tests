import random
import ./land { Land }
import ./place { Place }
import ./sheet { agrees, answer_for, evidence }

fn brief_for(answer: Shading, grade: Grade) -> Brief {
  Brief { answer, grade, entrances: [evidence(answer, [:west]), evidence(answer, [:north])] }
}

fn expect_fair(brief: Brief, clues: [Clue]) {
  expect Set.of(clues.map(clue => clue.at)).size == clues.size
  expect clues.all(clue => own_spots.has(clue.at) and not clue.cuts_corner())
  for start in brief.entrances {
    marks = solve(clues, start, brief.grade.patience).marks
    expect is_full(marks) and agrees(marks, brief.answer)
  }
}

test "the clues lead to the answer from each entrance" (key: u32) {
  set_time_limit(120s)

  var rng = random.new(key)
  brief = brief_for(answer_for(Land { key }, Place { x: 1, y: 1 }), Grade.all[key % 3])
  expect_fair(brief, brief.set(edit rng))
}

test "even a sheet that's all one color, or a checkerboard, gets fair clues" {
  set_time_limit(120s)

  var rng = random.new(1), checkerboard = [false; 100]
  for spot in 0..100 { checkerboard[spot] = (spot + spot / 10) % 2 == 0 }
  for answer in [[false; 100], [true; 100], checkerboard] {
    for grade in Grade.all {
      brief = brief_for(answer, grade)
      expect_fair(brief, brief.set(edit rng))
    }
  }
}

test "with nothing in stock, the setter still ends" {
  brief = brief_for(answer_for(Land("heron"), Place { x: 1, y: 1 }), :gentle)
  expect_fair(brief, brief.completed([], []))
}

test "the clearing needs no borders, and has several places to begin" (key: u32) {
  var rng = random.new(key)
  answer = answer_for(Land { key }, Place { x: 0, y: 0 })
  brief = Brief { answer, grade: :gentle, entrances: [no_marks] }
  clues = brief.set_generously(edit rng)
  expect_fair(brief, clues)
  expect clues.count(clue => clue.is_giveaway()) >= 3 and not clues.any(clue => clue.straddles())
}
