import codec
import sha256 { sha256 }
import ./clue { Shape }
import ./sheet { no_marks, own_spots }
import ./solver { endless_patience, solve }

fn sample() -> List<District> {
  clearing.surroundings(3)
    .filter(place => place != clearing)
    .map(place => District(Land("heron"), place))
}

test "districts suit their grades, straddle their borders and depend on them" {
  set_time_limit(120s)

  districts = sample()
  for district in districts {
    for side in Side.all.filter(side => district.place.is_homeward(side)) {
      expect district.opens_with([side])
      comparisons = solve(district.clues, evidence(district.answer, [side]), 64).comparisons
      match district.grade {
        :gentle => expect comparisons == 0
        :moderate => expect 2 <= comparisons <= 4
        :difficult => expect comparisons >= 6
      }
    }

    expect not district.opens_with([])
    expect not finishes(district.clues, no_marks, district.grade.patience)
  }

  clues = districts.flat_map(district => district.clues)
  expect clues.count(clue => clue.straddles()) * 4 >= clues.size
}

// Counts the ways to shade these spots that break no clue, by trying them all. It shares no code
// with the solver. A neighbor's cell that isn't known may go either way for each clue, so this
// can only count too many.
fn count_answers(clues: [Clue], edit known: [Bool?], spots: [Spot]) -> Int {
  for clue in clues {
    least = clue.cells.count(spot => known[spot] == true)
    most = clue.cells.count(spot => known[spot] != false)
    if not (least <= clue.count <= most) { return 0 }
  }

  spot = spots.first() else return 1
  var total = 0
  for is_shaded in [false, true] {
    known[spot] = is_shaded
    total += count_answers(clues, edit known, spots[1..])
  }

  known[spot] = none
  total
}

test "a search of every shading finds just one answer to a gentle district" {
  set_time_limit(120s)

  for seed in ["heron", "otter", "willow", "plover"] {
    land = Land(seed)
    outward = Side.all.first_where(side => land.grade(clearing.beside(side)) == :gentle)
      else panic("none is gentle")
    district = District(land, clearing.beside(outward))
    start = evidence(district.answer, Side.all.filter(side => district.place.is_homeward(side)))
    var known = start.map(mark => if mark == :blank { none } else { some(mark == :shaded) })

    // Beginning next to the border keeps the search short.
    spots = own_spots.sorted_by(spot => spot % 10 * outward.dx + spot / 10 * outward.dy)
    expect count_answers(district.clues, edit known, spots) == 1
  }
}

test "a district that's reached from its far side says which neighbors would open it" {
  district = District(Land("heron"), Place { x: 0, y: 2 })
  expect not district.opens_with([:south])
  expect district.waits_for([:south]).has(:north)
}

test "coming round from the far side is hardly ever enough" {
  set_time_limit(120s)

  opened =
    sample().filter(it => it.opens_with(Side.all.filter(side => not it.place.is_homeward(side))))
  expect opened.map(it => it.place) == [Place { x: 3, y: -3 }]
}

// The solver takes the first comparison that marks a cell, and more evidence can offer it some that
// it didn't need. That's why the claims about a player's real sheet allow endless patience.
test "a second border can make the solver compare more often than the grade allows" {
  district = District(Land("probe 16"), Place { x: -3, y: -2 })
  ways: List<Way> = [[:east], [:south], [:east, :south]]
  outcomes =
    ways.map(way => solve(district.clues, evidence(district.answer, way), endless_patience))
  expect district.grade == :moderate and outcomes.map(it => it.comparisons) == [4, 3, 5]
  expect outcomes.all(it => is_full(it.marks)) and district.opens_with([:east, :south])
}

fn fingerprint(district: District) -> Text {
  cells = own_spots.map(spot => if district.answer[spot] { "#" } else { "." }).join("")
  sum = district.clues.sum(clue => clue.at * (clue.count + 1) * clue.cells.sum())
  "{cells} {district.clues.size} {sum}"
}

// If this fails, people's saved maps and half-done districts no longer match their seeds.
test "a seed gives the cells and clues that it always has" {
  expect fingerprint(District(Land("heron"), clearing))
    == ".#.##....#.#.#...#...#####..##.#.###.########..#####..##....##.# 27 1852119"
  expect fingerprint(District(Land("heron"), Place { x: -1000, y: 70 }))
    == "...###.##......##.#.#....#..#..........##.##..#.#.#.#.....###.## 28 1619738"
}

// All that a saved map relies on, written out in full, so that no two changes can cancel.
fn transcript(district: District) -> Text {
  cells = district.answer.map(is_shaded => if is_shaded { "#" } else { "." }).join("")
  clues = district.clues.map(
    clue => "{clue.count} at {clue.at} of {clue.cells.map(spot => "{spot}").join("+")}"
  )
  ways = district.ways_in.map(way => way.map(side => side.name).join("+"))
  "{district.grade.name}; {cells}; {clues.join(", ")}; {ways.join(", ")}"
}

fn digest(text: Str) -> Text { codec.hex(sha256(text.bytes)[..6]) }

fn pin(seed: Str, x: Int, y: Int) -> Text {
  district = District(Land(seed), Place { x, y })
  "{district.grade.name}, {district.clues.size} clues, {digest(transcript(district))}"
}

// These are the first release's puzzles. Never update them: mend the change that they caught.
// Each grade is here with one side that faces the clearing, and with two.
test pin {
  "heron", 0, 0           => "gentle, 27 clues, 48c0788c1d05"
  "heron", 0, 1           => "gentle, 30 clues, ea2b8bd9bfb8"
  "heron", -1, 1          => "gentle, 30 clues, a95c88623062"
  "heron", 1, 0           => "moderate, 33 clues, d0006dcd37e8"
  "heron", 1, 1           => "moderate, 39 clues, a328bb8a69d1"
  "heron", 0, -1          => "difficult, 33 clues, 846b4bd50c52"
  "heron", 1, -1          => "difficult, 32 clues, de0148a11075"
  "heron", 40000, -40000  => "difficult, 30 clues, 80f4139b6f48"
  "amber otter 42", 0, 0  => "gentle, 28 clues, 6d7d8207f0ea"
  "amber otter 42", 2, -1 => "gentle, 30 clues, 91071f6d6f38"
  "étang 湖", 0, 0        => "gentle, 31 clues, 97dbe4d02669"
  "étang 湖", -1, 0       => "gentle, 26 clues, 98b5279743c8"
}

test "a seed gives the same 48 districts round its clearing as it always has" {
  set_time_limit(120s)

  expect digest(sample().map(transcript).join("\n")) == "7df68dd6c3c8"
}

test "a seed gives each place the grade that it always has" {
  grades = clearing.surroundings(30).map(place => Land("heron").grade(place).name)
  expect digest(grades.join(" ")) == "497be5e7e717"
}
