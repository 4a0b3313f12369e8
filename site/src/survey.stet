// Makes districts as the player approaches them, and keeps them for the rest of the visit.
import worker
import ./camera
import ./game
import ./rules/district { District }
import ./rules/land { Grade, Land }
import ./rules/place { Place, Side }

// How many districts along the edge of the finished land are made, round the middle of the view.
const frontier_size = 32
const choice_count = 4

pub var districts = Map<Place, District>()

// How many steps each district is from the finished land, for those that are sketched on the map.
pub live horizon = game.journey.horizon(4)

live viewpoint = camera.outlook.place()

live nearest_frontier =
  nearest(@horizon.keys().filter(place => @horizon[place] == 1), @viewpoint, frontier_size)

// The district in hand comes first, and then its neighbors, so that they're ready when it's done.
live approached = [game.focus] + Side.all.map(side => game.focus.beside(side)) + @nearest_frontier

live wanted = @approached.first_where(
  place => not @districts.has(place) and not game.journey.finished.has(place)
)

pub live open = @districts.values().filter(district => game.journey.is_open(district))

pub live choices = offer(game.land, @open.map(district => district.place), game.focus)

// The closest few of these places. The closest of each grade is always among them, so that there's
// a way back down from the mountains.
fn offer(land: Land, places: [Place], from: Place) -> List<Place> {
  sorted = nearest(places, from, places.size)
  var offered =
    Set.of(Grade.all.filter_map(grade => sorted.first_where(it => land.grade(it) == grade)))
  for place in sorted {
    if offered.size < choice_count { offered.add(place) }
  }

  sorted.filter(place => offered.has(place))
}

fn nearest(places: [Place], from: Place, count: Size) -> List<Place> {
  var sorted = places.sorted_by(place => place.steps_to(from))
  sorted.truncate(count)
  sorted
}

// A difficult district can take a few tenths of a second, so it's made away from the page's thread.
task make_districts {
  restart on game.land

  @districts.clear()
  land = game.land
  loop {
    await until @wanted is not none
    place = @wanted else continue
    made = await worker.run(() => District(land, place))
    @districts[place] = made else District(land, place)
  }
}
