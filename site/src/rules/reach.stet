// Where a player could have got to, by way of the districts that they've finished.
import time { Date }
import ./place { Place, clearing }

pub spec fn are_side_by_side(one: Place, other: Place) -> Bool {
  (one.x == other.x and (one.y == other.y + 1 or one.y == other.y - 1))
    or (one.y == other.y and (one.x == other.x + 1 or one.x == other.x - 1))
}

spec fn surrounds(region: Set<Place>, place: Place) -> Bool {
  every next: Place { not are_side_by_side(place, next) or region.has(next) }
}

// The region has the clearing, and no step from a finished district leads out of it.
pub spec fn is_closed(region: Set<Place>, finished: Map<Place, Date>) -> Bool {
  region.has(clearing)
    and every place in region { not finished.has(place) or surrounds(region, place) }
}

// There's a way to a place just if no such region shuts it out.
pub spec fn is_reachable(place: Place, finished: Map<Place, Date>) -> Bool {
  every region: Set<Place> { not is_closed(region, finished) or region.has(place) }
}

// Finishing more districts puts nothing out of reach.
pub proof fn reach_only_grows(before: Map<Place, Date>, after: Map<Place, Date>) {
  require every place, _ in before { after.has(place) }

  claim every place: Place {
    if is_reachable(place, before) { is_reachable(place, after) }
  }
}

// A place is within reach if a finished neighbor is.
pub proof fn reach_crosses(finished: Map<Place, Date>, place: Place) {
  claim every from, _ in finished {
    if are_side_by_side(from, place) and is_reachable(from, finished) {
      is_reachable(place, finished)
    }
  }
}

// The clearing, and whatever is beside a finished district that can itself be reached.
pub fn reachable(finished: Map<Place, Date>) -> Set<Place> {
  claim is_closed(result, finished)
  claim every place in result { is_reachable(place, finished) }

  var reached = Set.of([clearing]), waiting: List<Place> = [clearing]
  while waiting.pop() is some(place) {
    invariant reached.has(clearing) and every it in waiting { reached.has(it) }
    invariant every it in reached { is_reachable(it, finished) }
    invariant every it in reached {
      waiting.has(it) or not finished.has(it) or surrounds(reached, it)
    }

    if not finished.has(place) { continue }
    spec (was_reached, was_waiting) = (reached, waiting)
    around = neighbors_of(place)
    for i, next in around {
      invariant every it in around[..i] { reached.has(it) }
      invariant every it in was_reached { reached.has(it) }
      invariant every it in was_waiting { waiting.has(it) }
      invariant every it in waiting { reached.has(it) }
      invariant every it in reached { was_reached.has(it) or waiting.has(it) }
      invariant every it in reached { is_reachable(it, finished) }

      if reached.has(next) { continue }
      prove are_side_by_side(place, next)
      proof reach_crosses(finished, next)
      reached.add(next)
      waiting.push(next)
    }

    prove surrounds(reached, place)
  }

  reached
}

fn neighbors_of(place: Place) -> List<Place> {
  claim every next: Place { result.has(next) == are_side_by_side(place, next) }

  [place.beside(:north), place.beside(:east), place.beside(:south), place.beside(:west)]
}
