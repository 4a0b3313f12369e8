import random
import ../test_helpers/journeys { district_at }
import ./sheet { own_spots }
import ./solver { solve }

const monday = Date.parse("2027-03-01") else panic("it's a date")
const tuesday = Date.parse("2027-03-02") else panic("it's a date")

// Solves it from just what a player would see.
fn Journey.play(edit self, district: District, day: Date = monday) {
  @write(district, solve(district.clues, @marks_on(district), 99).marks, day)
}

test "only the clearing is open at first, and finishing it opens its four neighbors" {
  var journey = Journey("heron")
  districts = clearing.surroundings(1).map(place => district_at(place.x, place.y))
  expect districts.map(it => Int(journey.is_open(it))) == [0, 0, 0, 0, 1, 0, 0, 0, 0]
  journey.play(districts[4])
  expect districts.map(it => Int(journey.is_open(it))) == [0, 1, 0, 1, 0, 1, 0, 1, 0]
}

test "even the right answer doesn't count in a district that's closed, or from another seed" {
  var journey = Journey("heron")
  for district in [district_at(0, 1), District(Land("otter"), clearing)] {
    journey.write(
      district,
      solve(district.clues, evidence(district.answer, Side.all), 99).marks,
      monday,
    )
  }

  expect journey == Journey("heron")
}

test "marks are kept until the shading is right, and dots aren't needed" {
  var journey = Journey("heron"), marks = no_marks
  district = district_at(0, 0)
  for spot in own_spots.filter(spot => district.answer[spot]) {
    expect journey.marks_on(district) == marks and journey.finished.is_empty()
    marks[spot] = :shaded
    journey.write(district, marks, monday)
  }

  expect journey.finished.keys() == [clearing]
}

test "a journey is counted by its days, and reads back from JSON" {
  var journey = Journey("heron"), marks = no_marks
  journey.play(district_at(0, 0), day: monday)
  journey.play(district_at(0, 1), day: tuesday)
  journey.play(district_at(0, 2), day: tuesday)
  marks[11] = :shaded
  journey.write(district_at(1, 0), marks, tuesday)
  expect (journey.finished_on(monday), journey.finished_on(tuesday), journey.days_played())
    == (1, 2, 2)
  expect json.decode<Journey>(json.encode(journey)) == journey
}

test "the horizon spreads from the finished land" {
  var journey = Journey("heron")
  expect journey.horizon(2).size == 13
  journey.play(district_at(0, 0))
  journey.play(district_at(0, 1))
  expect journey.horizon(1).size == 8
  expect journey.horizon(3).get(Place { x: -1, y: 2 }) == 2
}

test "a random walk can be solved from what's shown, and never closes a district" {
  set_time_limit(120s)

  walk = each(0..6)
  seed = "walk {walk}"
  var rng = random.new(walk), journey = Journey(seed)
  var open: List<District> = [District(Land(seed), clearing)]
  for _ in 0..10 {
    here = open.remove(rng.below(open.size))
    journey.play(here)
    expect journey.finished.has(here.place) and open.all(it => journey.is_open(it))
    for place in Side.all.map(side => here.place.beside(side)) {
      if journey.finished.has(place) or open.any(it => it.place == place) { continue }
      district = District(Land(seed), place)
      if journey.is_open(district) { open.push(district) }
    }
  }
}
