// Judges a map that was read from a save or a backup, where anyone could have edited it.
//
// Two tests are made as the page runs:
// - A map is *sound* if it has the right seed, and names no place that's too far away. Any other is
//   damaged, so both a save and a backup need this (filing.stet).
// - A map is *plausible* if it's *connected*, so that each place that it names can be reached from
//   the clearing, and it has no unfinished sheet that's already right. Only a backup needs this
//   (backup.stet), which tests it by `is_in_one_piece` and `has_solved_sheet`.
//
// The claims also have to show that a map which was really played passes both. Play keeps a map
// plausible. It can't keep one sound for ever, since the land has no edge, so it keeps it *earned*:
// no place is further away than it has finished districts. Only the proofs need that. An earned map
// is sound until it has over a million districts.
part of journey

// Whether it could be the map of this seed, and names no place that's too far away.
pub fn Journey.is_sound_for(self, seed: Str) -> Bool {
  @seed == seed
    and @latest.is_in_range()
    and @finished.all((place, _) => place.is_in_range())
    and @drafts.all((place, _) => place.is_in_range())
}

pub spec fn Journey.is_plausible(self) -> Bool { @is_connected() and @sheets_are_unsolved() }

spec fn Journey.is_connected(self) -> Bool {
  is_reachable(@latest, @finished)
    and (every place, _ in @finished { is_reachable(place, @finished) })
    and every place, _ in @drafts { is_reachable(place, @finished) }
}

// Whether each place that it names can be reached from the clearing, through finished districts.
pub fn Journey.is_in_one_piece(self) -> Bool {
  claim result == @is_connected()

  reached = reachable(@finished)
  reached.has(@latest)
    and @finished.all((place, _) => reached.has(place))
    and @drafts.all((place, _) => reached.has(place))
}

spec fn Journey.sheets_are_unsolved(self) -> Bool {
  every place, marks in @drafts {
    @finished.has(place) or not is_solution(marks, answer_for(Land(@seed), place))
  }
}

// Play would have finished such a district. A sheet on one that is finished is never looked at.
pub fn Journey.has_solved_sheet(self) -> Bool {
  claim result == not @sheets_are_unsolved()

  any place, marks in @drafts {
    not @finished.has(place) and is_solution(marks, answer_for(Land(@seed), place))
  }
}

// It has finished enough districts to have reached each place that it names.
pub spec fn Journey.is_earned(self) -> Bool {
  is_within(@latest, @finished.size)
    and (every place, _ in @finished { is_within(place, @finished.size - 1) })
    and every place, _ in @drafts { is_within(place, @finished.size) }
}

spec fn is_within(place: Place, reach: Int) -> Bool {
  -reach <= place.x <= reach and -reach <= place.y <= reach
}
