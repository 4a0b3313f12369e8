import ./clue { Shape }
import ./sheet { no_marks, own_spots }
import ./solver { solve }

fn sample() -> List<District> {
  clearing.surroundings(3)
    .filter(place => place != clearing)
    .map(place => District(Land("heron"), place))
}

test "districts suit their grades, straddle their borders and depend on them" {
  set_time_limit(120s)

  districts = sample()
  for district in districts {
    for side in Side.all.filter(side => district.place.is_homeward(side)) {
      expect district.opens_with([side])
      comparisons = solve(district.clues, evidence(district.answer, [side]), 64).comparisons
      match district.grade {
        :gentle => expect comparisons == 0
        :moderate => expect 2 <= comparisons <= 4
        :difficult => expect comparisons >= 6
      }
    }

    expect not district.opens_with([])
    expect not finishes(district.clues, no_marks, district.grade.patience)
  }

  clues = districts.flat_map(district => district.clues)
  expect clues.count(clue => clue.straddles()) * 4 >= clues.size
}

// Counts the ways to shade these spots that break no clue, by trying them all. It shares no code
// with the solver. A neighbor's cell that isn't known may go either way for each clue, so this
// can only count too many.
fn count_answers(clues: [Clue], edit known: [Bool?], spots: [Spot]) -> Int {
  for clue in clues {
    least = clue.cells.count(spot => known[spot] == true)
    most = clue.cells.count(spot => known[spot] != false)
    if not (least <= clue.count <= most) { return 0 }
  }

  spot = spots.first() else return 1
  var total = 0
  for is_shaded in [false, true] {
    known[spot] = is_shaded
    total += count_answers(clues, edit known, spots[1..])
  }

  known[spot] = none
  total
}

test "a search of every shading finds just one answer to a gentle district" {
  set_time_limit(120s)

  for seed in ["heron", "otter", "willow", "plover"] {
    land = Land(seed)
    outward = Side.all.first_where(side => land.grade(clearing.beside(side)) == :gentle)
      else panic("none is gentle")
    district = District(land, clearing.beside(outward))
    start = evidence(district.answer, Side.all.filter(side => district.place.is_homeward(side)))
    var known = start.map(mark => if mark == :blank { none } else { some(mark == :shaded) })

    // Beginning next to the border keeps the search short.
    spots = own_spots.sorted_by(spot => spot % 10 * outward.dx + spot / 10 * outward.dy)
    expect count_answers(district.clues, edit known, spots) == 1
  }
}

test "a district that's reached from its far side says which neighbors would open it" {
  district = District(Land("heron"), Place { x: 0, y: 2 })
  expect not district.opens_with([:south])
  expect district.waits_for([:south]).has(:north)
}

fn fingerprint(district: District) -> Text {
  cells = own_spots.map(spot => if district.answer[spot] { "#" } else { "." }).join("")
  sum = district.clues.sum(clue => clue.at * (clue.count + 1) * clue.cells.sum())
  "{cells} {district.clues.size} {sum}"
}

// If this fails, people's saved maps and half-done districts no longer match their seeds.
test "a seed gives the cells and clues that it always has" {
  expect fingerprint(District(Land("heron"), clearing))
    == ".#.##....#.#.#...#...#####..##.#.###.########..#####..##....##.# 27 1852119"
  expect fingerprint(District(Land("heron"), Place { x: -1000, y: 70 }))
    == "...###.##......##.#.#....#..#..........##.##..#.#.#.#.....###.## 28 1619738"
}
