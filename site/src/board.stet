// The canvas, which is painted again whenever something that it shows has changed.
import browser
import extra/zoomable/buttons
import ./camera
import ./cursor
import ./desk
import ./game
import ./paint/emphasis
import ./paint/pen { Pen }
import ./paint/pencil
import ./paint/tiles { Tiles }
import ./paint/world { Lens }
import ./pointer
import ./rules/district { District }
import ./rules/place { Place }
import ./rules/zoom { closest_span }
import ./survey
import ./travel

var tiles = Tiles()

// How many times the browser has reset its graphics, and given the canvas back blank.
var resets = 0

task repaint {
  restart on @resets,
    camera.frame,
    camera.outlook,
    game.journey,
    game.focus,
    desk.marks,
    desk.hint,
    cursor.spot,
    cursor.is_ringed,
    survey.districts.size,
    travel.bloom?.progress

  await next_draw()
  canvas = document.element("canvas#board")
  lens = Lens { outlook: camera.outlook, frame: camera.frame, ratio: window.device_pixel_ratio }
  fit(canvas, lens)
  pen = canvas.get_context("2d") else return
  while not paint(pen, lens) { _ = await Window.next_frame() }
}

// Setting a canvas's size is slow, even if it's the same as before.
fn fit(canvas: HTMLCanvasElement, lens: Lens) {
  width = (lens.frame.width * lens.ratio).round().to_int_clamped()
  height = (lens.frame.height * lens.ratio).round().to_int_clamped()
  if canvas.width != width { canvas.width = width }
  if canvas.height != height { canvas.height = height }
}

// Returns false if some of the landscape was left for the next frame.
fn paint(pen: Pen, lens: Lens) -> Bool {
  finished = game.journey.finished.keys()
    .filter(place => lens.shows(place))
    .sorted_by(place => place.steps_to(game.focus))
  pictured = if lens.shows_landscape() { finished[..] } else { [] }
  is_complete = @tiles.prepare(game.journey, pictured, lens.scale() * lens.ratio)

  world.draw_paper(pen)
  world.draw_horizon(pen, lens, game.land, survey.horizon)
  if lens.is_far() {
    paint_far(pen, lens, finished, pictured)
  } else {
    paint_near(pen, lens, pictured)
  }

  is_complete
}

// From far away a sheet is only a speck, which would make a gap in the outline, so none is drawn.
fn paint_far(pen: Pen, lens: Lens, finished: [Place], pictured: [Place]) {
  world.draw_outline(pen, lens, finished)
  for place in pictured { world.draw_finished(pen, lens, game.land, place, @tiles) }
  world.draw_far_ring(pen, lens, game.focus)
}

fn paint_near(pen: Pen, lens: Lens, pictured: [Place]) {
  for place in pictured { world.draw_finished(pen, lens, game.land, place, @tiles) }
  for district in survey.open {
    if district.place != game.focus and lens.shows(district.place) {
      world.draw_open(pen, lens, game.journey, district)
    }
  }

  if travel.bloom is some(bloom) { world.draw_bloom(pen, lens, bloom, @tiles) }
  if desk.district is some(district) {
    paint_desk(pen, lens, district)
  } else {
    world.draw_ring(pen, lens, game.focus)
  }
}

fn paint_desk(pen: Pen, lens: Lens, district: District) {
  lens.aim(pen, district.place)
  pencil.draw_margin(pen, district.clues, desk.marks)
  pencil.draw_marks(pen, district.clues, desk.marks)
  pencil.draw_clues(pen, district.clues, desk.marks)
  has_hint = desk.hint is not none
  if not has_hint and cursor.clue is some(clue) and clue.standing(desk.marks) == :pending {
    emphasis.draw_shape(pen, clue, emphasis.blue)
  }

  if cursor.is_ringed and cursor.spot is some(spot) {
    emphasis.draw_cursor(pen, spot, is_under_hint: has_hint)
  }

  // The hint is drawn last, so that nothing can hide it.
  if desk.hint is some(hint) { emphasis.draw_hint(pen, hint, district, desk.marks) }
}

fn watch(canvas: HTMLCanvasElement) {
  ResizeObserver(_ => camera.resize(F64(canvas.client_width), F64(canvas.client_height)))
    .observe(canvas)
  canvas.on_contextrestored(_ => @resets += 1)
}

pub view Board() {
  <div class="board" class.on-sheet={desk.district is not none and camera.is_on_sheet}>
    <canvas
      id="board"
      role="application"
      tabindex="0"
      aria-label="The puzzle. The arrow keys move, S shades and D dots."
      on.mount={watch(element)}
      on.pointerdown={pointer.press(event)}
      on.pointermove={pointer.move(event)}
      on.pointerup={pointer.lift(event)}
      on.pointercancel={pointer.cancel(event)}
      on.pointerleave={pointer.leave(event)}
      on.wheel={pointer.turn_wheel(event)}
      on.contextmenu={event.prevent_default()}
    ></canvas>
    if desk.district is not none and not camera.is_on_sheet and not camera.fly_to.running {
      <button class="primary return" on.click={travel.visit(game.focus)}>
        "Back to the puzzle"
      </button>
    }
    <buttons.Buttons
      can_zoom_in={camera.destination.span > closest_span}
      can_zoom_out={camera.destination.span < camera.widest_span}
      on.zoom={if value == 0.0 { travel.show_whole_map() } else { camera.zoom(value) }}
    />
  </div>
}
