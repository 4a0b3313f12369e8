// One district's puzzle. It's made from the land and its place, and knows nothing of what has been
// visited, so the order of visits can't change it.
import random
import ./clue { Clue, all_fit, are_legible }
import ./land { Grade, Land }
import ./place { Place, Side, clearing }
import ./setter { Brief }
import ./sheet { Marks, Shading, Spot, agrees, answer_for, builds_on, cell_at, evidence, is_full }
import ./solver { finishes, is_solvable, is_stuck, more_marks_leave_a_step }

// Some sides whose borders, between them, are enough to finish a district.
pub type Way = List<Side>

pub type District {
  pub readonly land: Land,
  pub readonly place: Place,
  pub readonly grade: Grade,
  pub readonly answer: Shading,
  pub readonly clues: List<Clue>,
  pub readonly ways_in: List<Way>,
}
  // The cells, the clues and the grade depend on the land and the place, and on nothing else.
  claim @answer == answer_for(@land, @place) and @clues == clues_for(@land, @place)
  claim @grade == @land.grade(@place)
  // Every clue tells the truth.
  claim all_fit(@clues, @answer)
  // Every clue can be drawn, so the player has all that the solver has.
  claim are_legible(@clues)
  // The solver can finish from each way in.
  claim every way in @ways_in { is_solvable(@clues, evidence(@answer, way), @grade.patience) }
  // The clearing needs no border, and every other district needs at least one.
  claim @ways_in.has([]) == (@place == clearing)
  // Any side that faces the clearing is a way in, so no district is out of reach.
  claim every side: Side {
    if @place.is_homeward(side) { @ways_in.has([side]) }
  }

pub fn District.new(land: Land, place: Place) -> District {
  claim result.land == land and result.place == place
  claim terminates

  answer = answer_for(land, place)
  grade = land.grade(place)
  clues = clues_for(land, place)
  ways_in =
    possible_ways(place).filter(way => finishes(clues, evidence(answer, way), grade.patience))
  District { land, place, grade, answer, clues, ways_in }
}

// The clues are set so that any one side that faces the clearing is enough. The other sides often
// help, but may not be enough by themselves.
fn clues_for(land: Land, place: Place) -> List<Clue> {
  spec answer_here = answer_for(land, place)
  spec patience = land.grade(place).patience
  claim all_fit(result, answer_here) and are_legible(result)
  claim if place == clearing { is_solvable(result, evidence(answer_here, []), patience) }
  claim every side: Side {
    if place.is_homeward(side) { is_solvable(result, evidence(answer_here, [side]), patience) }
  }

  answer = answer_for(land, place)
  grade = land.grade(place)
  var rng = random.new(land.chance(:clues, place.x, place.y))
  if place == clearing {
    return Brief { answer, grade, entrances: [evidence(answer, [])] }.set_generously(edit rng)
  }

  entrances = Side.all.filter(side => place.is_homeward(side)).map(side => evidence(answer, [side]))
  Brief { answer, grade, entrances }.set(edit rng)
}

// Every choice of sides, beginning with each side alone. Only the clearing is entered from nowhere.
fn possible_ways(place: Place) -> List<Way> {
  claim result.has([]) == (place == clearing)
  claim every side: Side { place == clearing or result.has([side]) }

  if place == clearing { return [[]] }
  var ways: List<Way> = [[:north], [:east], [:south], [:west]]
  for bits in 1..16 {
    way = Side.all.filter(side => (bits >> Int(side)) & 1 == 1)
    if way.size > 1 { ways.push(way) }
  }

  ways
}

pub fn District.clue_at(self, spot: Spot) -> Clue? {
  // No clue is hidden by another.
  claim every clue in @clues {
    if clue.at == spot { result == clue }
  }

  @clues.first_where(clue => clue.at == spot)
}

// On the whole grid, a clue sits in its own district, and counts no cell of a district that only
// touches that one at a corner.
pub proof fn clues_stay_close(district: District) {
  claim every clue in district.clues {
    cell_at(district.place, clue.at).place() == district.place and every spot in clue.cells {
      cell_at(district.place, spot).place().steps_to(district.place) <= 1
    }
  }
}

// Whether a sheet shows all the borders of some way in, whatever else is on it.
pub spec fn District.is_entered_by(self, marks: Marks) -> Bool {
  any way in @ways_in { builds_on(marks, evidence(@answer, way)) }
}

// Once a way in is shown, no right marks can leave a player without a step. In a gentle district,
// there's always one that needs a single clue.
pub proof fn never_stuck(district: District, marks: Marks) {
  require district.is_entered_by(marks) and agrees(marks, district.answer)

  claim is_full(marks) or not is_stuck(district.clues, marks, district.grade != :gentle)

  // The solver finishes from that way in, and this sheet only adds right marks to it.
  if district.ways_in.first_where(way => builds_on(marks, evidence(district.answer, way)))
      is some(way) {
    more_marks_leave_a_step(
      district.clues,
      evidence(district.answer, way),
      district.grade.patience,
      district.answer,
      marks,
    )
  }
}

pub fn District.opens_with(self, finished_sides: [Side]) -> Bool {
  @ways_in.any(way => way.all(side => finished_sides.has(side)))
}

// The sides on which finishing one more neighbor would open the district.
pub fn District.waits_for(self, finished_sides: [Side]) -> List<Side> {
  // The advice works, names no neighbor that's finished already, and always has the way home.
  claim every side in result {
    any way in @ways_in {
      every needed in way { needed == side or finished_sides.has(needed) }
    }
  }

  claim @opens_with(finished_sides) or every side in result { not finished_sides.has(side) }
  claim every side: Side {
    if @place.is_homeward(side) { result.has(side) }
  }

  Side.all.filter(side => @opens_with(finished_sides + [side]))
}
