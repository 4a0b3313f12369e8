// Where the map is being looked at from, and how that changes.
import extra/gestures { Motion, Placement }
import ./game
import ./rules/outlook { Frame, Outlook, land_to_show }
import ./rules/sheet { Spot, cell_at, own_spots }
import ./rules/zoom { closest_span, map_span, small_map_widest_span, writing_scale }

pub var frame = Frame { width: 0.0, height: 0.0 }
pub var outlook = Outlook.on(game.focus)

// Where the camera is, or is gliding to. Commands start from here, so that their timing doesn't
// change what they do.
pub var destination = @outlook

// What "Show all" goes to.
pub live overview = Outlook.over(land_to_show(game.journey.finished.keys(), game.focus), @frame)

// A long map can be zoomed out further than a small one, and always to beyond its overview.
pub live widest_span = max(small_map_widest_span, 2.0 * @overview.span)

// Whether the cells are large enough to write in. Further out, a press moves the map.
pub live is_close = @outlook.span < map_span or @outlook.scale(@frame) >= writing_scale

pub live is_on_sheet = @destination.span < map_span and @destination.place() == game.focus

pub live shows_whole_sheet = @is_on_sheet and own_spots.all(spot => panned_to(spot) == @destination)

fn panned_to(spot: Spot) -> Outlook { @destination.panned_to(@frame, cell_at(game.focus, spot)) }

pub fn bring_into_sight(spot: Spot) {
  if panned_to(spot) != @destination { fly_to(panned_to(spot)) }
}

pub fn resize(width: F64, height: F64) { @frame = Frame { width, height } }

pub fn jump_to(target: Outlook) {
  fly_to.stop()
  @destination = target
  @outlook = target
}

// Calls `step` at each frame with the share of `time` that has passed, until that's all of it.
pub fn animate(time: Duration, step: fn(F64)) {
  if Window.matches_media("(prefers-reduced-motion: reduce)") { return }
  began = await Window.next_frame()
  loop {
    share = (await Window.next_frame() - began) / F64(time.ms())
    if share >= 1.0 { return }
    step(share)
  }
}

pub action fly_to(target: Outlook) {
  restart if running

  @destination = target
  if @outlook == target { return }
  start = copy @outlook
  await animate(
    750ms,
    share => @outlook = start.toward(target, share * share * (3.0 - 2.0 * share)),
  )
  @outlook = target
}

// Keeps what was under a drag, a pinch or the wheel under it.
pub fn follow(motion: Motion) {
  (scale, across) = (@outlook.scale(@frame), @outlook.scale(@frame) * @outlook.span)
  (middle_x, middle_y) = (@frame.width / 2.0, @frame.height / 2.0)
  var placement = Placement {
    x: middle_x - @outlook.x * scale,
    y: middle_y - @outlook.y * scale,
    scale,
  }

  placement.follow(motion, min_scale: across / @widest_span, max_scale: across / closest_span)
  (x, y) = placement.point_under(middle_x, middle_y)
  jump_to(Outlook { x, y, span: across / placement.scale })
}

pub fn zoom(factor: F64) {
  span = (@destination.span / factor).clamp(closest_span, @widest_span)
  fly_to(Outlook { ..@destination, span })
}
