// The keyboard. One list of commands feeds both the keys and the help.
import widgets/shortcuts { Command }
import ./camera
import ./cursor
import ./desk
import ./game
import ./rules/place { Side }
import ./survey
import ./travel

pub type Action = move(Side) | shade | dot | hint | undo | redo | map | next | zoom_in | zoom_out

pub const commands: List<Command<Action>> = [
  Command { id: :shade, label: "Shade the cell, or rub it out", keys: "s" },
  Command { id: :dot, label: "Dot the cell, or rub it out", keys: "d" },
  Command { id: :hint, label: "Show a hint, and then take it", keys: "h" },
  Command { id: :undo, label: "Undo", keys: "mod+z" },
  Command { id: :redo, label: "Redo", keys: "mod+shift+z" },
  Command { id: :map, label: "Switch between the puzzle and the map", keys: "m" },
  Command { id: :next, label: "Go on from a finished district", keys: "n" },
  Command { id: :zoom_in, label: "Zoom in", keys: "plus" },
  Command { id: :zoom_out, label: "Zoom out", keys: "-" },
]

// The help has a sentence for the arrows. Many keyboards need Shift to type a plus.
const unlisted: List<Command<Action>> = [
  Command { id: :move(:north), label: "Up", keys: "up" },
  Command { id: :move(:east), label: "Right", keys: "right" },
  Command { id: :move(:south), label: "Down", keys: "down" },
  Command { id: :move(:west), label: "Left", keys: "left" },
  Command { id: :zoom_in, label: "Zoom in", keys: "shift+plus" },
]

var listener = shortcuts.Listener()

live is_solving = desk.district is not none and camera.is_on_sheet

pub fn press(event: KeyEvent) {
  action = @listener.press(event, commands + unlisted) else return
  if not event.repeat or repeats(action) { run(action) }
}

// Whether holding the key does it again and again. The rest would flicker, or give the puzzle away.
fn repeats(action: Action) -> Bool { action is :move(_) | :undo | :redo | :zoom_in | :zoom_out }

fn run(action: Action) {
  match action {
    :move(side) => if @is_solving {
      cursor.move(side)
    } else {
      travel.glance(game.focus.beside(side))
    }
    :shade => if @is_solving { cursor.toggle(:shaded) }
    :dot => if @is_solving { cursor.toggle(:clear) }
    :hint => if desk.district is not none { desk.ask_or_take_hint() }
    :undo => desk.step_back()
    :redo => desk.step_forward()
    :map => if camera.is_on_sheet { travel.show_whole_map() } else { travel.visit(game.focus) }
    :next => if desk.district is none and survey.choices.first() is some(place) {
      travel.visit(place)
    }
    :zoom_in => camera.zoom(2.0)
    :zoom_out => camera.zoom(0.5)
  }

  // No key drags the sheet, so the view follows the cursor.
  if @is_solving and cursor.is_ringed and cursor.spot is some(spot) {
    camera.bring_into_sight(spot)
  }
}
