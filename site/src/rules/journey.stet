// What a player has done on one seed's map. This is all that's saved. Which districts are open is
// never saved, and is always worked out from it.
import json { Json }
import time { Date }
import ./clue { all_fit }
import ./district { District, never_stuck }
import ./land { Land }
import ./place { Place, Side, clearing }
import ./reach { is_reachable, reach_crosses, reach_only_grows, reachable }
import ./sheet {
  Marks, Shading, agrees, answer_for, border_of, builds_on, covers, evidence, is_full, is_own,
  mark_for, no_marks, sheet_size,
}
import ./solver { endless_patience, is_solvable, solve }

pub type Journey {
  pub readonly seed: Text,
  pub readonly finished: Map<Place, Date> = Map(),
  drafts: Map<Place, Marks> = Map(),
  pub readonly latest: Place = clearing,  // Where the last mark was made.
}
  // A finished district stays finished.
  claim every method {
    every place, day in old @finished { @finished.get(place) == day }
  }
  // An open district stays open until it's finished.
  claim every method {
    every district: District {
      if (old self).is_open(district) { @is_open(district) or @finished.has(district.place) }
    }
  }
  // Nothing changes outside the open districts, whatever methods are added later.
  claim every method {
    every place: Place {
      (@finished.get(place) == (old @finished).get(place)
          and @drafts.get(place) == (old @drafts).get(place))
        or any district: District { district.place == place and (old self).is_open(district) }
    }
  }
  // A map keeps its seed.
  claim every method { @seed == old @seed }
  // Play only spreads outward from the clearing, a district at a time.
  claim every method {
    if (old self).is_earned() { @is_earned() }
  }
  // Play does nothing that a map would be left out of a backup for.
  claim every method {
    if (old self).is_plausible() { @is_plausible() }
  }

pub Journey is Json

pub fn Journey.new(seed: Str) -> Journey {
  claim result.seed == seed and result.finished.is_empty() and result.is_earned()
  claim result.is_plausible()
  claim every district: District { have_same_own_marks(result.marks_on(district), no_marks) }

  Journey { seed }
}

pub fn Journey.finished_sides(self, place: Place) -> List<Side> {
  claim every side: Side { result.has(side) == @finished.has(place.beside(side)) }

  Side.all.filter(side => @finished.has(place.beside(side)))
}

// The finished ones among this district and the eight that touch it.
pub fn Journey.finished_around(self, place: Place) -> List<Place> {
  place.surroundings(1).filter(it => @finished.has(it))
}

pub fn Journey.is_open(self, district: District) -> Bool {
  // It only opens if the solver can finish it, given no borders but those of finished neighbors.
  claim if result {
    any way in district.ways_in {
      (every side in way { @finished.has(district.place.beside(side)) })
        and is_solvable(district.clues, evidence(district.answer, way), district.grade.patience)
    }
  }

  // So it's at most a step beyond the finished land.
  claim if result and @is_earned() { is_within(district.place, @finished.size) }

  claim if result and @is_connected() { is_reachable(district.place, @finished) }

  // The player is never stranded. The clearing is open from the start, and finishing a district
  // opens each of its neighbors that's further out.
  claim if district.land == Land(@seed) and not @finished.has(district.place) {
    (if district.place == clearing { result }) and every side: Side {
      if district.place.is_homeward(side) and @finished.has(district.place.beside(side)) { result }
    }
  }

  // Any way in will do, even one from the far side.
  claim if district.land == Land(@seed) and not @finished.has(district.place) {
    every way in district.ways_in {
      if every side in way { @finished.has(district.place.beside(side)) } { result }
    }
  }

  proof reach_crosses(@finished, district.place)
  district.land == Land(@seed)
    and not @finished.has(district.place)
    and district.opens_with(@finished_sides(district.place))
}

// The player's own marks, inside the borders of the neighbors that are finished.
pub fn Journey.marks_on(self, district: District) -> Marks {
  // Every finished border is shown as it really is, and nothing is shown of any other neighbor.
  claim every spot in 0..sheet_size {
    if not is_own(spot) {
      result[spot]
        == if border_of(spot) is some(side) and @finished.has(district.place.beside(side)) {
          mark_for(district.answer[spot])
        } else {
          :blank
        }
    }
  }

  claim have_same_own_marks(result, @drafts.get(district.place) else no_marks)

  // An open district's sheet always shows a way in.
  claim if @is_open(district) { district.is_entered_by(result) }

  var marks = evidence(district.answer, @finished_sides(district.place))
  draft = @drafts.get(district.place) else no_marks
  for spot in 0..sheet_size {
    if is_own(spot) { marks[spot] = draft[spot] }
  }

  marks
}

// The solver finishes an open district from the sheet that the player really has, with every
// finished border and any right marks. In a gentle district it never has to compare two clues.
pub proof fn real_sheet_is_solvable(journey: Journey, district: District) {
  require journey.is_open(district) and agrees(journey.marks_on(district), district.answer)

  spec patience = if district.grade == :gentle { 0 } else { endless_patience }
  spec solved = solve(district.clues, journey.marks_on(district), patience).marks
  claim is_full(solved) and agrees(solved, district.answer)

  never_stuck(district, solved)
}

// A player who meets every clue and border is never told that they're wrong, whatever they suppose
// about the cells that they can't know.
pub proof fn open_district_has_one_answer(journey: Journey, district: District, guess: Shading) {
  require journey.is_open(district) and all_fit(district.clues, guess)
  require agrees(evidence(district.answer, journey.finished_sides(district.place)), guess)

  claim every spot in 0..sheet_size {
    if is_own(spot) { guess[spot] == district.answer[spot] }
  }
}

pub spec fn have_same_own_marks(one: Marks, other: Marks) -> Bool {
  every spot in 0..sheet_size { not is_own(spot) or one[spot] == other[spot] }
}

// Only the shading has to be right. Marking the clear cells is just an aid to thought.
fn is_solution(marks: Marks, answer: Shading) -> Bool {
  every spot in 0..sheet_size { not is_own(spot) or (marks[spot] == :shaded) == answer[spot] }
}

// Keeps the player's marks, and finishes the district if they're right.
pub fn Journey.write(edit self, district: District, marks: Marks, today: Date) {
  // Nothing can be written in a district that isn't open.
  claim if not (old self).is_open(district) { identical(self, old self) }

  // An open district is finished exactly when the cells that are shaded are the right ones.
  claim if (old self).is_open(district) {
    @finished.has(district.place) == every spot in 0..sheet_size {
      if is_own(spot) { (marks[spot] == :shaded) == district.answer[spot] }
    }
  }

  // It's finished today, and it's where the next visit begins.
  claim if (old self).is_open(district) {
    @latest == district.place and (@finished.get(district.place) else today) == today
  }

  // Until it's finished, the marks that come back are the ones that were written.
  claim if (old self).is_open(district) and not @finished.has(district.place) {
    have_same_own_marks(@marks_on(district), marks)
  }

  // No other district is finished, and no other loses its marks.
  claim every other: District {
    other.place == district.place
      or have_same_own_marks(@marks_on(other), (old self).marks_on(other))
  }

  claim every other: Place {
    other == district.place
      or (@finished.get(other) == (old @finished).get(other)
        and @drafts.get(other) == (old @drafts).get(other))
  }

  if not @is_open(district) { return }
  @latest = district.place
  if is_solution(marks, district.answer) {
    @finished[district.place] = today
    _ = @drafts.swap_remove(district.place)
    proof reach_only_grows(old @finished, @finished)
  } else {
    @drafts[district.place] = marks
  }
}

// Adds what was done on another copy of this map. Where both have something, this one's is kept.
pub fn Journey.joined_with(self, other: Journey) -> Journey {
  claim result.seed == @seed and result.latest == @latest
  claim every place: Place {
    result.finished.get(place)
      == (if @finished.has(place) { @finished.get(place) } else { other.finished.get(place) })
  }

  claim every place: Place {
    result.drafts.get(place)
      == if @drafts.has(place) or @finished.has(place) {
        @drafts.get(place)
      } else {
        other.drafts.get(place)
      }
  }

  var finished = @finished, drafts = @drafts
  for place, day in other.finished {
    if not @finished.has(place) { finished[place] = day }
  }

  for place, marks in other.drafts {
    if not @drafts.has(place) and not @finished.has(place) { drafts[place] = marks }
  }

  Journey { ..self, finished, drafts }
}

pub fn Journey.sheet_at(self, place: Place) -> Marks { @drafts.get(place) else no_marks }

// Two sheets for an unfinished district, each with a mark that the other lacks. It holds the sheets
// themselves, so a choice that was made between them says nothing about any others.
pub data Clash { seed: Text, place: Place, mine: Marks, theirs: Marks }

// What a backup's copy of a map would add to this one.
pub data News { districts: List<Place>, sheets: List<Place>, clashes: List<Clash> }

pub fn News.changes_map(self) -> Bool { not @districts.is_empty() or not @sheets.is_empty() }

// `yielded` has the clashes in which the player chose the backup's sheet.
pub fn Journey.news_in(self, other: Journey, yielded: [Clash]) -> News {
  // Each district is listed once, so the sizes of these lists are the preview's counts.
  claim result.districts.all_distinct(it => it) and result.sheets.all_distinct(it => it)
  claim every place: Place {
    result.districts.has(place) == (other.finished.has(place) and not @finished.has(place))
  }

  claim every place: Place {
    result.sheets.has(place) == @gives_way(other, place, yielded)
  }

  claim result.changes_map() == @gains_from(other, yielded)
  claim every clash: Clash { result.clashes.has(clash) == @clashes_with(other, clash) }

  var sheets = List<Place>(), clashes = List<Clash>()
  for place, theirs in other.drafts {
    invariant sheets.all_distinct(it => it) and every it: Place {
      sheets.has(it) == (@gives_way(other, it, yielded) and not _rest.has(it))
    }

    invariant every it: Clash {
      clashes.has(it) == (@clashes_with(other, it) and not _rest.has(it.place))
    }

    mine = @sheet_at(place)
    if @finished.has(place) or other.finished.has(place) or covers(mine, theirs) { continue }
    clash = Clash { seed: @seed, place, mine, theirs }
    if covers(theirs, mine) or yielded.has(clash) { sheets.push(place) }
    if not covers(theirs, mine) { clashes.push(clash) }
  }

  News {
    districts: other.finished.keys().filter(place => not @finished.has(place)),
    sheets,
    clashes,
  }
}

spec fn Journey.pairing(self, other: Journey, place: Place) -> Clash {
  Clash { seed: @seed, place, mine: @sheet_at(place), theirs: other.sheet_at(place) }
}

spec fn Journey.clashes_with(self, other: Journey, pair: Clash) -> Bool {
  pair == @pairing(other, pair.place)
    and not @finished.has(pair.place)
    and not other.finished.has(pair.place)
    and not covers(pair.mine, pair.theirs)
    and not covers(pair.theirs, pair.mine)
}

// The backup's sheet has a mark that this one lacks, and either has all of this one's or was
// chosen.
spec fn Journey.gives_way(self, other: Journey, place: Place, yielded: [Clash]) -> Bool {
  pair = @pairing(other, place)
  not @finished.has(place)
    and not other.finished.has(place)
    and not covers(pair.mine, pair.theirs)
    and (covers(pair.theirs, pair.mine) or yielded.has(pair))
}

pub spec fn Journey.gains_from(self, other: Journey, yielded: [Clash]) -> Bool {
  any place: Place {
    (other.finished.has(place) and not @finished.has(place)) or @gives_way(other, place, yielded)
  }
}

// A district that's finished in either is finished, with my date first, and any other has one whole
// sheet or the other. If nothing is gained, the map is exactly as it was.
pub spec fn Journey.is_join_of(self, mine: Journey, theirs: Journey, yielded: [Clash]) -> Bool {
  if not mine.gains_from(theirs, yielded) { return identical(self, mine) }
  @seed == mine.seed and @latest == theirs.latest and every place: Place {
    if mine.finished.has(place) {
      @finished.get(place) == mine.finished.get(place)
        and @drafts.get(place) == mine.drafts.get(place)
    } else if theirs.finished.has(place) {
      @finished.get(place) == theirs.finished.get(place) and not @drafts.has(place)
    } else if mine.gives_way(theirs, place, yielded) {
      not @finished.has(place) and @drafts.get(place) == theirs.drafts.get(place)
    } else {
      not @finished.has(place) and @drafts.get(place) == mine.drafts.get(place)
    }
  }
}

// This map, with the news from a backup's copy of it.
pub fn Journey.taking_in(self, other: Journey, yielded: [Clash]) -> Journey {
  claim result.is_join_of(self, other, yielded)
  claim if @is_sound_for(@seed) and other.is_sound_for(@seed) { result.is_sound_for(@seed) }

  news = @news_in(other, yielded)
  if not news.changes_map() { return self }
  var finished = @finished, drafts = @drafts
  for i, place in news.districts {
    invariant every it: Place {
      if news.districts[..i].has(it) {
        finished.get(it) == other.finished.get(it) and not drafts.has(it)
      } else {
        finished.get(it) == @finished.get(it) and drafts.get(it) == @drafts.get(it)
      }
    }

    finished[place] = other.finished[place]
    _ = drafts.swap_remove(place)
  }

  spec kept = drafts
  for i, place in news.sheets {
    invariant every it: Place {
      drafts.get(it) == if news.sheets[..i].has(it) { other.drafts.get(it) } else { kept.get(it) }
    }

    prove @gives_way(other, place, yielded)
    prove other.drafts.get(place) == other.sheet_at(place)
    drafts[place] = other.sheet_at(place)
  }

  Journey { ..self, finished, drafts, latest: other.latest }
}

// A backup's copy has nothing more to give, unless another of its sheets is chosen.
pub proof fn joining_is_complete(
  joined: Journey,
  mine: Journey,
  theirs: Journey,
  yielded: [Clash],
  again: [Clash],
) {
  require joined.is_join_of(mine, theirs, yielded) and every clash in again { yielded.has(clash) }

  claim not joined.gains_from(theirs, again)
}

// Whether it could be the map of this seed, and names no place that's too far away.
pub fn Journey.is_sound_for(self, seed: Str) -> Bool {
  @seed == seed
    and @latest.is_in_range()
    and @finished.all((place, _) => place.is_in_range())
    and @drafts.all((place, _) => place.is_in_range())
}

// Whether each place that it names can be reached from the clearing, through finished districts.
pub fn Journey.is_in_one_piece(self) -> Bool {
  claim result == @is_connected()

  reached = reachable(@finished)
  reached.has(@latest)
    and @finished.all((place, _) => reached.has(place))
    and @drafts.all((place, _) => reached.has(place))
}

spec fn Journey.is_connected(self) -> Bool {
  is_reachable(@latest, @finished)
    and (every place, _ in @finished { is_reachable(place, @finished) })
    and every place, _ in @drafts { is_reachable(place, @finished) }
}

pub spec fn Journey.is_plausible(self) -> Bool { @is_connected() and @sheets_are_unsolved() }

// Play would have finished such a district. A sheet on one that is finished is never looked at.
pub fn Journey.has_solved_sheet(self) -> Bool {
  claim result == not @sheets_are_unsolved()

  any place, marks in @drafts {
    not @finished.has(place) and is_solution(marks, answer_for(Land(@seed), place))
  }
}

spec fn Journey.sheets_are_unsolved(self) -> Bool {
  every place, marks in @drafts {
    @finished.has(place) or not is_solution(marks, answer_for(Land(@seed), place))
  }
}

// It has finished enough districts to have reached each place that it names.
pub spec fn Journey.is_earned(self) -> Bool {
  is_within(@latest, @finished.size)
    and (every place, _ in @finished { is_within(place, @finished.size - 1) })
    and every place, _ in @drafts { is_within(place, @finished.size) }
}

spec fn is_within(place: Place, reach: Int) -> Bool {
  -reach <= place.x <= reach and -reach <= place.y <= reach
}

// Two copies of a map have finished at least as many districts between them as either has.
pub proof fn joining_is_earned(one: Journey, other: Journey) {
  require one.is_earned() and other.is_earned()

  spec joined = one.joined_with(other)
  claim joined.is_earned()

  pigeonhole(one.finished.keys(), place => place, joined.finished.keys())
  pigeonhole(other.finished.keys(), place => place, joined.finished.keys())
}

// Nor does joining the two saves give a backup any reason to leave a map out.
pub proof fn joining_is_plausible(one: Journey, other: Journey) {
  require one.seed == other.seed and one.is_plausible() and other.is_plausible()

  spec joined = one.joined_with(other)
  claim joined.is_plausible()

  reach_only_grows(one.finished, joined.finished)
  reach_only_grows(other.finished, joined.finished)
  prove joined.is_connected()
}

// A map that has taken in another that was made by playing is as good as one that was.
pub proof fn taking_in_is_like_play(
  joined: Journey,
  mine: Journey,
  theirs: Journey,
  yielded: [Clash],
) {
  require joined.is_join_of(mine, theirs, yielded) and mine.seed == theirs.seed

  claim if mine.is_earned() and theirs.is_earned() { joined.is_earned() }
  claim if mine.is_plausible() and theirs.is_plausible() { joined.is_plausible() }

  pigeonhole(mine.finished.keys(), place => place, joined.finished.keys())
  pigeonhole(theirs.finished.keys(), place => place, joined.finished.keys())
}

pub fn Journey.finished_on(self, day: Date) -> Int { @finished.count((_, it) => it == day) }

pub fn Journey.days_played(self) -> Int { Set.of(@finished.values()).size }

// How many steps each nearby district is from the finished land, up to `reach`. Before anything is
// finished, it's measured from the clearing.
pub fn Journey.horizon(self, reach: Int) -> Map<Place, Int> {
  var ring: List<Place> = if @finished.is_empty() { [clearing] } else { @finished.keys() }
  var steps = Map.of(ring, place => (place, 0))
  for distance in 1..=reach {
    beyond = ring.flat_map(place => Side.all.map(side => place.beside(side)))
    ring.clear()
    for place in beyond {
      if steps.has(place) { continue }
      steps[place] = distance
      ring.push(place)
    }
  }

  steps
}

// What's saved is read back as it was, with every finished district and every mark.
pub proof fn reads_back(journey: Journey) {
  claim json.try_decode<Journey>(json.encode(journey)) == journey
}
