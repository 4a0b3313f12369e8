// Moving from one district to another.
import ./camera
import ./game
import ./rules/outlook { Outlook, neighborhood_span }
import ./rules/place { Place }
import ./survey

// An open district is brought close enough to write in, and any other is shown among its neighbors.
pub fn visit(place: Place) {
  game.turn_to(place)
  is_open = survey.open.any(district => district.place == place)
  camera.fly_to(if is_open { Outlook.on(place) } else { among_neighbors(place) })
}

fn among_neighbors(place: Place) -> Outlook { Outlook.on(place, span: neighborhood_span) }

pub fn show_whole_map() {
  camera.fly_to(Outlook.over(game.journey.finished.keys(), camera.frame))
}

// A visit begins where the last one left off.
task resume {
  restart on game.land

  place = game.journey.latest
  game.turn_to(place)
  camera.jump_to(
    if game.journey.finished.has(place) { among_neighbors(place) } else { Outlook.on(place) }
  )
}
