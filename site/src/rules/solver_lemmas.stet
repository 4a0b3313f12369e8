// Why the solver's steps are sound.
part of solver

proof fn tight_forces(balance: Balance, marks: Marks, shading: Shading) {
  claim if balance.is_tight(marks) and balance.holds(shading) and agrees(marks, shading) {
    (every spot in balance.more { marks[spot] != :blank or shading[spot] })
      and (every spot in balance.fewer { marks[spot] != :blank or not shading[spot] })
  }

  if agrees(marks, shading) {
    count_is_bounded(balance.more, marks, shading)
    count_is_bounded(balance.fewer, marks, shading)
  }
}

// A count lies between the cells that are known to be shaded and those that may be. It only reaches
// an end of that range if all of the blanks go the same way.
proof fn count_is_bounded(cells: [Spot], marks: Marks, shading: Shading) {
  require agrees(marks, shading)

  spec actual = cells.count(spot => shading[spot])
  spec least = cells.count(spot => marks[spot] == :shaded)
  spec most = cells.count(spot => marks[spot] != :clear)
  claim least <= actual <= most
  claim if actual == most {
    every spot in cells { marks[spot] != :blank or shading[spot] }
  }

  claim if actual == least {
    every spot in cells { marks[spot] != :blank or not shading[spot] }
  }

  if cells.size > 0 { count_is_bounded(cells[1..], marks, shading) }
}

proof fn shared_cells_cancel(a: [Spot], b: [Spot], shading: Shading) {
  require is_increasing(a) and is_increasing(b)

  claim a.filter(spot => not b.has(spot)).count(spot => shading[spot])
      - b.filter(spot => not a.has(spot)).count(spot => shading[spot])
    == a.count(spot => shading[spot]) - b.count(spot => shading[spot])

  count_splits(a, b, shading)
  count_splits(b, a, shading)
  sharing_is_mutual(a, b, shading)
}

spec fn shared_count(a: [Spot], b: [Spot], shading: Shading) -> Int {
  a.count(spot => b.has(spot) and shading[spot])
}

proof fn count_splits(a: [Spot], b: [Spot], shading: Shading) {
  claim a.count(spot => shading[spot])
    == a.filter(spot => not b.has(spot)).count(spot => shading[spot]) + shared_count(a, b, shading)

  if a.size > 0 { count_splits(a[1..], b, shading) }
}

proof fn sharing_is_mutual(a: [Spot], b: [Spot], shading: Shading) {
  require is_increasing(a) and is_increasing(b)

  claim shared_count(a, b, shading) == shared_count(b, a, shading)

  if a.size > 0 {
    sharing_is_mutual(a[1..], b, shading)
    first_is_shared_once(a, b, shading)
  }
}

proof fn first_is_shared_once(a: [Spot], b: [Spot], shading: Shading) {
  require a.size > 0 and is_increasing(a) and is_increasing(b)

  claim shared_count(b, a, shading)
    == shared_count(b, a[1..], shading) + Int(b.has(a[0]) and shading[a[0]])

  if b.size > 0 { first_is_shared_once(a, b[1..], shading) }
}
