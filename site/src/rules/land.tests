fn shaded_in(land: Land, place: Place) -> List<Bool> {
  List.filled_by(64, i => land.is_shaded(cell_in(place, i % 8, i / 8)))
}

test "a cell belongs to the district that it was taken from" (x: i32, y: i32) {
  place = Place { x, y }
  expect cell_in(place, 0, 0).place() == place and cell_in(place, 7, 7).place() == place
  expect cell_in(place, -1, 0).place() == place.beside(:west)
  expect cell_in(place, 0, 8).place() == place.beside(:south)
}

test "a little under half of the cells are shaded" {
  land = Land("heron")
  shaded = clearing.surroundings(5).sum(place => shaded_in(land, place).count(it => it))
  expect 42 <= shaded * 100 / (121 * 64) <= 50
}

test "no two districts are alike, within a seed or between seeds" {
  var seen = Set<List<Bool>>()
  for seed in ["heron", "herons", "noreh"] {
    for place in clearing.surroundings(3) { seen.add(shaded_in(Land(seed), place)) }
  }

  expect seen.size == 3 * 49
}

test "the clearing is gentle, and has a gentle neighbor and a difficult one" (seed: Text) {
  land = Land(seed)
  grades = Side.all.map(side => land.grade(clearing.beside(side)))
  expect land.grade(clearing) == :gentle and grades.has(:gentle) and grades.has(:difficult)
}

test "each grade covers at least a fifth of the land" {
  grades = clearing.surroundings(20).map(place => Land("heron").grade(place))
  for grade in Grade.all { expect grades.count(it => it == grade) * 5 >= grades.size }
}
