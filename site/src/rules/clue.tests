import ../test_helpers/pictures { marks_of, shading_of }

fn cells_of(kind: Kind, turn: Int) -> List<Spot> {
  Clue(shading_of(""), 22, Shape { kind, turn }).cells
}

test cells_of {
  :cell, 0   => [22]
  :line, 0   => [21, 22, 23]
  :line, 1   => [12, 22, 32]
  :corner, 0 => [12, 22, 23]
  :corner, 1 => [22, 23, 32]
  :square, 2 => [21, 22, 31, 32]
  :tee, 3    => [12, 21, 22, 32]
  :cross, 0  => [12, 21, 22, 23, 32]
  :slab, 1   => [12, 13, 22, 23, 32, 33]
  :block, 0  => [11, 12, 13, 21, 22, 23, 31, 32, 33]
}

test "a clue on the edge counts the neighbor's cells too" {
  answer = shading_of("... #.. ##. ..#")
  clue = Clue(answer, 21, Shape { kind: :cross })
  expect clue.count == 2 and clue.straddles() and not clue.cuts_corner()
  expect not Clue(answer, 22, Shape { kind: :cross }).straddles()
  expect Clue(answer, 11, Shape { kind: :block }).cuts_corner()
}

// The clue says that one of the three cells in the picture's last row is shaded. The first of them
// is across the border.
fn standing_of(picture: Str) -> Standing {
  Clue(shading_of("... .#."), 11, Shape { kind: :line }).standing(marks_of(picture))
}

test standing_of {
  "... ..." => :pending
  "... .#." => :pending
  "... .#o" => :spent
  "... .oo" => :spent
  "... ooo" => :broken
  "... ##." => :broken
}
