import ../test_helpers/pictures { marks_of, shading_of }
import ./clue { Kind, Shape }
import ./sheet { evidence, no_marks, own_spots }

fn line(answer: Shading, at: Spot) -> Clue { Clue(answer, at, Shape { kind: :line }) }

test "a clue of none or all needs nothing else" {
  answer = shading_of("..... .###.")
  outcome = solve([line(answer, 12), line(answer, 22)], no_marks, 9)
  expect outcome == Outcome { marks: marks_of("..... .###. .ooo."), comparisons: 0 }
}

test "a finished border starts a chain that can't be started without it" {
  answer = shading_of("..... #..#.")
  clues = [line(answer, 12), line(answer, 11)]
  expect solve(clues, no_marks, 9).marks == no_marks
  expect solve(clues, marks_of("..... #...."), 9).marks == marks_of("..... #oo#.")
}

test "two clues that overlap settle the cells that they don't share" {
  answer = shading_of("..... .##..")
  outcome = solve([line(answer, 12), line(answer, 13)], no_marks, 9)
  expect outcome == Outcome { marks: marks_of("..... .#..o"), comparisons: 1 }
}

test "the solver stops when it runs out of patience" {
  answer = shading_of("..... .##.. ..... .##..")
  clues = [12, 13, 32, 33].map(at => line(answer, at))
  expect solve(clues, no_marks, 0).marks == no_marks
  expect solve(clues, no_marks, 1) == Outcome { marks: marks_of("..... .#..o"), comparisons: 1 }
  expect solve(clues, no_marks, 2).comparisons == 2
}

test "a neighbor's cell is never marked" {
  expect solve([line(shading_of(""), 11)], no_marks, 9).marks == marks_of("... .oo")
}

test "the next step uses one clue if it can" {
  answer = shading_of("..... .##..")
  clues = [line(answer, 12), line(answer, 13), line(answer, 55)]
  expect next_step(clues, no_marks)?.reason == :filled(55)
  expect next_step([], no_marks) is none
}

type Turn = Int where 0 <= it < 4
type Nearby = Int where 0 <= it < 16

test "the solver's marks are right" (answer: Shading, drawn: List<(Nearby, Kind, Turn)>) {
  clues =
    drawn.map(((at, kind, turn)) => Clue(answer, 11 + at / 4 * 10 + at % 4, Shape { kind, turn }))
  expect agrees(solve(clues, evidence(answer, [:west]), 99).marks, answer)
}
