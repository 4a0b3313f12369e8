// Where a player could have got to, by way of the districts that they've finished.
import time { Date }
import ./place { Place, Side, clearing }

// The clearing, and whatever is beside a finished district that can itself be reached.
pub fn reachable(finished: Map<Place, Date>) -> Set<Place> {
  var reached = Set.of([clearing]), waiting: List<Place> = [clearing]
  while waiting.pop() is some(place) {
    if not finished.has(place) { continue }
    for side in Side.all {
      next = place.beside(side)
      if not reached.has(next) {
        reached.add(next)
        waiting.push(next)
      }
    }
  }

  reached
}
