// The work on the district that's in hand: the pencil, the stroke in progress, and Undo.
import extra/undo
import ./camera
import ./game
import ./paint/bloom { Bloom }
import ./rules/district { District }
import ./rules/hint { Hint, hint_for }
import ./rules/land { Cell }
import ./rules/sheet { Mark, Marks, Spot, is_own, mark_count, no_marks, own_spots }
import ./rules/stroke { Stroke, Tool }
import ./survey
import ./travel

pub var tool = Tool.shade
pub var history = undo.History<Marks>.new()
var stroke: Stroke? = none

// The district in hand, if it's open.
pub live district: District? = if survey.districts.get(game.focus) is some(found)
    and game.journey.is_open(found) {
  found
} else {
  none
}

live saved_marks = if @district is some(district) {
  game.journey.marks_on(district)
} else {
  no_marks
}

// A stroke shows at once, but isn't saved until the pencil is lifted.
pub live marks = if @stroke is some(stroke) {
  stroke.applied_to(@saved_marks)
} else {
  @saved_marks
}

pub live marked_count = mark_count(@marks)

// The marks that a hint was asked for. It shows until they change.
var hint_asked_for: Marks? = none

pub live hint: Hint? = if @district is some(district) and @hint_asked_for == @marks {
  hint_for(district, @marks)
} else {
  none
}

// Undo must never carry marks to another district.
task start_afresh {
  restart on game.land, game.focus

  @stroke = none
  @hint_asked_for = none
  @history.clear()
}

// If the sheet moves from under a stroke, the rest of it would cross cells that nobody aimed at.
task hold_still {
  restart on camera.frame, camera.destination

  drop_stroke()
}

// The marks that this tab saved last, which are what Undo's steps lead back from.
var last_written = no_marks

// Nor may Undo rub out another tab's work.
task yield_to_other_tabs {
  restart on @saved_marks

  if not is_saved(@last_written) { @history.clear() }
}

fn is_saved(marks: Marks) -> Bool { own_spots.all(spot => marks[spot] == @saved_marks[spot]) }

pub fn is_drawing() -> Bool { @stroke is not none }

pub fn pick_up(choice: Tool) { @tool = choice }

pub fn press(spot: Spot, pencil: Tool) {
  if @district is not none and is_own(spot) {
    @stroke = Stroke(pencil, @saved_marks, game.focus, spot)
  }
}

pub fn drag_to(cell: Cell) {
  if edit @stroke is some(stroke) { stroke.extend_to(cell) }
}

pub fn lift() {
  after = copy @marks
  @stroke = none
  write(after)
}

pub fn drop_stroke() { @stroke = none }

pub fn toggle(spot: Spot, mark: Mark) {
  var after = copy @saved_marks
  after[spot] = if after[spot] == mark { :blank } else { mark }
  write(after)
}

pub fn rub_out() { write(no_marks) }

// The first call shows a hint, and a second takes it.
pub fn ask_or_take_hint() {
  if @hint is some(hint) { return write(copy hint.after) }
  @hint_asked_for = @marks
  if not camera.shows_whole_sheet { travel.visit(game.focus) }
}

// Makes one step that can be undone.
fn write(after: Marks) {
  if is_saved(after) { return }
  @history.record(@saved_marks)
  save(after)
}

pub fn step_back() {
  var earlier = copy @saved_marks
  if @history.undo(edit earlier) { save(earlier) }
}

pub fn step_forward() {
  var later = copy @saved_marks
  if @history.redo(edit later) { save(later) }
}

fn save(after: Marks) {
  @stroke = none
  @hint_asked_for = none
  current = copy @district else return
  origin = own_spots.first_where(spot => after[spot] != @saved_marks[spot]) else return
  @last_written = after
  game.save_marks(current, after)
  if game.journey.finished.has(current.place) {
    travel.celebrate(Bloom { district: current, marks: after, origin })
  }
}
