// Why the solver's steps are sound.
part of solver

// A count is at most the number of cells that may be shaded, and at least the number that are known
// to be. A tight balance needs one count at its top and the other at its bottom.
proof fn tight_forces(balance: Balance, marks: Marks, shading: Shading) {
  claim if balance.is_tight(marks) and balance.holds(shading) and agrees(marks, shading) {
    (every spot in balance.more { marks[spot] != :blank or shading[spot] })
      and (every spot in balance.fewer { marks[spot] != :blank or not shading[spot] })
  }
}

// Each count splits into the shared cells and the rest. The shared part is the same from either
// side, since no clue lists a cell twice.
proof fn shared_cells_cancel(a: [Spot], b: [Spot], shading: Shading) {
  require is_increasing(a) and is_increasing(b)

  claim a.filter(spot => not b.has(spot)).count(spot => shading[spot])
      - b.filter(spot => not a.has(spot)).count(spot => shading[spot])
    == a.count(spot => shading[spot]) - b.count(spot => shading[spot])

  count_splits(a, b, shading)  // The split for the first clue.
  count_splits(b, a, shading)  // The same split, for the other clue.
  sharing_is_mutual(a, b, shading)
}

spec fn shared_count(a: [Spot], b: [Spot], shading: Shading) -> Int {
  a.count(spot => b.has(spot) and shading[spot])
}

proof fn count_splits(a: [Spot], b: [Spot], shading: Shading) {
  claim a.count(spot => shading[spot])
    == a.filter(spot => not b.has(spot)).count(spot => shading[spot]) + shared_count(a, b, shading)

  if a.size > 0 { count_splits(a[1..], b, shading) }
}

proof fn sharing_is_mutual(a: [Spot], b: [Spot], shading: Shading) {
  require is_increasing(a) and is_increasing(b)

  claim shared_count(a, b, shading) == shared_count(b, a, shading)

  if a.size > 0 { sharing_is_mutual(a[1..], b, shading) }
}
