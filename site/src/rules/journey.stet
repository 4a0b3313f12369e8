// What a player has done on one seed's map. This is all that's saved. Which districts are open is
// never saved, and is always worked out from it. This file has play, and its parts have the rest.
import json { Json }
import time { Date }
import ./clue { all_fit }
import ./district { District, never_stuck }
import ./land { Land }
import ./place { Place, Side, clearing }
import ./reach { is_reachable, reach_crosses, reach_only_grows, reachable }
import ./sheet {
  Marks, Shading, agrees, answer_for, border_of, builds_on, covers, evidence, is_full, is_own,
  mark_for, no_marks, sheet_size,
}
import ./solver { endless_patience, is_solvable, solve }

part journey/joining, journey/taking_in, journey/judging, journey/totals, journey/horizon

pub type Journey {
  pub readonly seed: Text,
  pub readonly finished: Map<Place, Date> = Map(),
  drafts: Map<Place, Marks> = Map(),
  pub readonly latest: Place = clearing,  // Where the last mark was made.
}
  // A finished district stays finished.
  claim every method {
    every place, day in old @finished { @finished.get(place) == day }
  }
  // An open district stays open until it's finished.
  claim every method {
    every district: District {
      if (old self).is_open(district) { @is_open(district) or @finished.has(district.place) }
    }
  }
  // Nothing changes outside the open districts, whatever methods are added later.
  claim every method {
    every place: Place {
      (@finished.get(place) == (old @finished).get(place)
          and @drafts.get(place) == (old @drafts).get(place))
        or any district: District { district.place == place and (old self).is_open(district) }
    }
  }
  // A map keeps its seed.
  claim every method { @seed == old @seed }
  // Play only spreads outward from the clearing, a district at a time.
  claim every method {
    if (old self).is_earned() { @is_earned() }
  }
  // Play does nothing that a map would be left out of a backup for.
  claim every method {
    if (old self).is_plausible() { @is_plausible() }
  }

pub Journey is Json

pub fn Journey.new(seed: Str) -> Journey {
  claim result.seed == seed and result.finished.is_empty() and result.is_earned()
  claim result.is_plausible()
  claim every district: District { have_same_own_marks(result.marks_on(district), no_marks) }

  Journey { seed }
}

pub fn Journey.finished_sides(self, place: Place) -> List<Side> {
  claim every side: Side { result.has(side) == @finished.has(place.beside(side)) }

  Side.all.filter(side => @finished.has(place.beside(side)))
}

// The finished ones among this district and the eight that touch it.
pub fn Journey.finished_around(self, place: Place) -> List<Place> {
  place.surroundings(1).filter(it => @finished.has(it))
}

pub fn Journey.is_open(self, district: District) -> Bool {
  // It only opens if the solver can finish it, given no borders but those of finished neighbors.
  claim if result {
    any way in district.ways_in {
      (every side in way { @finished.has(district.place.beside(side)) })
        and is_solvable(district.clues, evidence(district.answer, way), district.grade.patience)
    }
  }

  // So it's at most a step beyond the finished land.
  claim if result and @is_earned() { is_within(district.place, @finished.size) }

  claim if result and @is_connected() { is_reachable(district.place, @finished) }

  // The player is never stranded. The clearing is open from the start, and finishing a district
  // opens each of its neighbors that's further out.
  claim if district.land == Land(@seed) and not @finished.has(district.place) {
    (if district.place == clearing { result }) and every side: Side {
      if district.place.is_homeward(side) and @finished.has(district.place.beside(side)) { result }
    }
  }

  // Any way in will do, even one from the far side.
  claim if district.land == Land(@seed) and not @finished.has(district.place) {
    every way in district.ways_in {
      if every side in way { @finished.has(district.place.beside(side)) } { result }
    }
  }

  proof reach_crosses(@finished, district.place)
  district.land == Land(@seed)
    and not @finished.has(district.place)
    and district.opens_with(@finished_sides(district.place))
}

pub fn Journey.sheet_at(self, place: Place) -> Marks { @drafts.get(place) else no_marks }

// The player's own marks, inside the borders of the neighbors that are finished.
pub fn Journey.marks_on(self, district: District) -> Marks {
  // Every finished border is shown as it really is, and nothing is shown of any other neighbor.
  claim every spot in 0..sheet_size {
    if not is_own(spot) {
      result[spot]
        == if border_of(spot) is some(side) and @finished.has(district.place.beside(side)) {
          mark_for(district.answer[spot])
        } else {
          :blank
        }
    }
  }

  claim have_same_own_marks(result, @drafts.get(district.place) else no_marks)

  // An open district's sheet always shows a way in.
  claim if @is_open(district) { district.is_entered_by(result) }

  var marks = evidence(district.answer, @finished_sides(district.place))
  draft = @drafts.get(district.place) else no_marks
  for spot in 0..sheet_size {
    if is_own(spot) { marks[spot] = draft[spot] }
  }

  marks
}

// The solver finishes an open district from the sheet that the player really has, with every
// finished border and any right marks. In a gentle district it never has to compare two clues.
pub proof fn real_sheet_is_solvable(journey: Journey, district: District) {
  require journey.is_open(district) and agrees(journey.marks_on(district), district.answer)

  spec patience = if district.grade == :gentle { 0 } else { endless_patience }
  spec solved = solve(district.clues, journey.marks_on(district), patience).marks
  claim is_full(solved) and agrees(solved, district.answer)

  never_stuck(district, solved)
}

// A player who meets every clue and border is never told that they're wrong, whatever they suppose
// about the cells that they can't know.
pub proof fn open_district_has_one_answer(journey: Journey, district: District, guess: Shading) {
  require journey.is_open(district) and all_fit(district.clues, guess)
  require agrees(evidence(district.answer, journey.finished_sides(district.place)), guess)

  claim every spot in 0..sheet_size {
    if is_own(spot) { guess[spot] == district.answer[spot] }
  }
}

pub spec fn have_same_own_marks(one: Marks, other: Marks) -> Bool {
  every spot in 0..sheet_size { not is_own(spot) or one[spot] == other[spot] }
}

// Only the shading has to be right. Marking the clear cells is just an aid to thought.
fn is_solution(marks: Marks, answer: Shading) -> Bool {
  every spot in 0..sheet_size { not is_own(spot) or (marks[spot] == :shaded) == answer[spot] }
}

// Keeps the player's marks, and finishes the district if they're right.
pub fn Journey.write(edit self, district: District, marks: Marks, today: Date) {
  // Nothing can be written in a district that isn't open.
  claim if not (old self).is_open(district) { identical(self, old self) }

  // An open district is finished exactly when the cells that are shaded are the right ones.
  claim if (old self).is_open(district) {
    @finished.has(district.place) == every spot in 0..sheet_size {
      if is_own(spot) { (marks[spot] == :shaded) == district.answer[spot] }
    }
  }

  // It's finished today, and it's where the next visit begins.
  claim if (old self).is_open(district) {
    @latest == district.place and (@finished.get(district.place) else today) == today
  }

  // Until it's finished, the marks that come back are the ones that were written.
  claim if (old self).is_open(district) and not @finished.has(district.place) {
    have_same_own_marks(@marks_on(district), marks)
  }

  // No other district is finished, and no other loses its marks.
  claim every other: District {
    other.place == district.place
      or have_same_own_marks(@marks_on(other), (old self).marks_on(other))
  }

  claim every other: Place {
    other == district.place
      or (@finished.get(other) == (old @finished).get(other)
        and @drafts.get(other) == (old @drafts).get(other))
  }

  if not @is_open(district) { return }
  @latest = district.place
  if is_solution(marks, district.answer) {
    @finished[district.place] = today
    _ = @drafts.swap_remove(district.place)
    proof reach_only_grows(old @finished, @finished)
  } else {
    @drafts[district.place] = marks
  }
}

// What's saved is read back as it was, with every finished district and every mark.
pub proof fn reads_back(journey: Journey) {
  claim json.try_decode<Journey>(json.encode(journey)) == journey
}
