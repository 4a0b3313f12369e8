// The land ahead, which the map sketches and the player can turn to.
part of journey

// How many steps each nearby district is from the finished land, up to `reach`. Before anything is
// finished, it's measured from the clearing.
pub fn Journey.horizon(self, reach: Int) -> Map<Place, Int> {
  var ring: List<Place> = if @finished.is_empty() { [clearing] } else { @finished.keys() }
  var steps = Map.of(ring, place => (place, 0))
  for distance in 1..=reach {
    beyond = ring.flat_map(place => Side.all.map(side => place.beside(side)))
    ring.clear()
    for place in beyond {
      if steps.has(place) { continue }
      steps[place] = distance
      ring.push(place)
    }
  }

  steps
}
