// What the mouse, a finger or a pen does on the canvas. A press in the district in hand draws, and
// a press anywhere else moves the map or chooses a district.
import extra/gestures
import ./camera
import ./cursor
import ./desk
import ./game
import ./rules/land { Cell }
import ./rules/sheet { Spot, spot_of }
import ./survey
import ./travel

const main_button = 0
const right_button = 2

var pointers = gestures.Pointers.new()

// Whether the gesture began as a stroke. If so it never becomes a tap, even if the stroke is
// dropped.
var began_drawing = false

fn cell_under(event: PointerEvent) -> Cell {
  camera.outlook.cell_under(camera.frame, event.x, event.y)
}

// The spot of the sheet that's under the pointer, if a sheet is in hand and close enough to use.
fn spot_under(event: PointerEvent) -> Spot? {
  if desk.district is none or not camera.is_close { return none }
  spot_of(game.focus, cell_under(event))
}

pub fn press(event: PointerEvent) {
  @pointers.press(event)
  cursor.point_at(spot_under(event))

  // A second finger means that the first was the start of a pinch.
  if @pointers.count() > 1 { return desk.drop_stroke() }

  // While the map is gliding, the cell that's under a press isn't the one that was aimed at.
  if spot_under(event) is some(spot) and not camera.fly_to.running {
    if event.button == right_button or (event.button == main_button and event.shift) {
      desk.press(spot, desk.tool.other())
    } else if event.button == main_button {
      desk.press(spot, desk.tool)
    }
  }

  @began_drawing = desk.is_drawing()
}

pub fn move(event: PointerEvent) {
  motion = @pointers.move(event)
  cursor.point_at(spot_under(event))
  if desk.is_drawing() {
    if motion is not none and camera.is_close { desk.drag_to(cell_under(event)) }
  } else if motion is some(moved) and (not @began_drawing or moved.pointer_count > 1) {
    camera.follow(moved)
  }
}

pub fn lift(event: PointerEvent) {
  is_tap = @pointers.lift(event)
  if @began_drawing { return desk.lift() }

  // A tap that just misses the sheet's edge shouldn't carry the player off to the neighbor.
  place = cell_under(event).place()
  if is_tap and spot_under(event) is none and survey.horizon.has(place) { travel.visit(place) }
}

// A finger leaves as soon as it's lifted, and the clue that it touched should stay outlined.
pub fn leave(event: PointerEvent) {
  if not event.touch and not cursor.is_ringed { cursor.point_at(none) }
}

pub fn cancel(event: PointerEvent) {
  @pointers.cancel(event)
  desk.drop_stroke()
}

pub fn turn_wheel(event: PointerEvent) {
  event.prevent_default()
  if not desk.is_drawing() { camera.follow(gestures.wheel(event, always_zooms: true)) }
}
