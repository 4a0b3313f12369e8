// Where the map is being looked at from, and how that changes.
import extra/gestures { Motion, Placement }
import ./game
import ./rules/outlook { Frame, Outlook, closest_span, widest_span }

const flight_ms = 750.0

pub var frame = Frame { width: 0.0, height: 0.0 }
pub var outlook = Outlook.on(game.focus)

// Whether the cells are large enough to write in. Further out, a press moves the map.
pub live is_close = @outlook.span < 15.0 or @outlook.scale(@frame) >= 44.0

pub fn resize(width: F64, height: F64) { @frame = Frame { width, height } }

pub fn jump_to(target: Outlook) {
  fly_to.stop()
  @outlook = target
}

pub fn prefers_stillness() -> Bool { Window.matches_media("(prefers-reduced-motion: reduce)") }

pub action fly_to(target: Outlook) {
  restart if running

  start = copy @outlook
  if not prefers_stillness() {
    began = await Window.next_frame()
    loop {
      share = (await Window.next_frame() - began) / flight_ms
      if share >= 1.0 { break }
      @outlook = start.toward(target, share * share * (3.0 - 2.0 * share))
    }
  }

  @outlook = target
}

// Keeps what was under a drag, a pinch or the wheel under it.
pub fn follow(motion: Motion) {
  (scale, across) = (@outlook.scale(@frame), @outlook.scale(@frame) * @outlook.span)
  (middle_x, middle_y) = (@frame.width / 2.0, @frame.height / 2.0)
  var placement = Placement {
    x: middle_x - @outlook.x * scale,
    y: middle_y - @outlook.y * scale,
    scale,
  }

  placement.follow(motion, min_scale: across / widest_span, max_scale: across / closest_span)
  (x, y) = placement.point_under(middle_x, middle_y)
  jump_to(Outlook { x, y, span: across / placement.scale })
}

pub fn zoom(factor: F64) {
  fly_to(Outlook { ..@outlook, span: (@outlook.span / factor).clamp(closest_span, widest_span) })
}
