// Moving from one district to another.
import ./camera
import ./game
import ./paint/bloom { Bloom }
import ./rules/outlook { Outlook }
import ./rules/place { Place }
import ./rules/zoom { neighborhood_span }
import ./shelf
import ./survey

pub var bloom: Bloom? = none

// An open district is brought close enough to write in, and any other is shown among its neighbors.
pub fn visit(place: Place) {
  game.turn_to(place)
  is_open = survey.open.any(district => district.place == place)
  camera.fly_to(if is_open { Outlook.on(place) } else { among_neighbors(place) })
}

// Turns to a district without closing in on it, as the arrow keys do on the map.
pub fn glance(place: Place) {
  if not survey.horizon.has(place) { return }
  game.turn_to(place)
  camera.fly_to(Outlook.on(place, span: max(camera.destination.span, neighborhood_span)))
}

fn among_neighbors(place: Place) -> Outlook { Outlook.on(place, span: neighborhood_span) }

pub fn show_whole_map() { camera.fly_to(camera.overview) }

// Colors in a district that has just been finished, and then stands back to show what it opened.
pub action celebrate(start: Bloom) {
  restart if running

  @bloom = start
  await camera.animate(1.8s, share => if edit @bloom is some(bloom) { bloom.progress = share })
  @bloom = none
  await sleep(700ms)
  if game.focus == start.district.place and camera.is_on_sheet {
    camera.fly_to(among_neighbors(game.focus))
  }
}

// A visit begins where the last one left off, as does a map that a backup has changed.
task resume {
  restart on game.land, shelf.times_taken_in(game.seed)

  celebrate.stop()
  @bloom = none
  place = game.journey.latest
  game.turn_to(place)
  camera.jump_to(
    if game.journey.finished.has(place) { among_neighbors(place) } else { Outlook.on(place) }
  )
}
