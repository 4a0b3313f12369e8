// Makes districts as the player approaches them, and keeps them for the rest of the visit.
import worker
import ./game
import ./rules/district { District }
import ./rules/place { Place }

pub var districts = Map<Place, District>()

live wanted: Place? = if @districts.has(game.focus) { none } else { game.focus }

// A difficult district can take a few tenths of a second, so it's made away from the page's thread.
task make_districts {
  restart on game.land

  @districts.clear()
  land = game.land
  loop {
    await until @wanted is not none
    place = @wanted else continue
    made = await worker.run(() => District(land, place))
    @districts[place] = made else District(land, place)
  }
}
