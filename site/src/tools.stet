// The controls for solving the district in hand.
import icons { Icon }
import ./desk
import ./rules/district { District }
import ./rules/place { clearing }
import ./rules/sheet { own_spots }
import ./rules/stroke { Tool }

pub view Progress() {
  <div class="progress">
    <progress aria-label="Cells marked" max={own_spots.size} value={desk.marked_count}></progress>
    <small>"{desk.marked_count} of {own_spots.size} marked"</small>
  </div>
}

pub view Tools() {
  <div class="tools">
    <div class="segmented" role="group" aria-label="Pencil">
      <ToolButton tool={:shade} label="Shade"/>
      <ToolButton tool={:dot} label="Dot"/>
    </div>
    <button
      class="ghost icon"
      aria-label="Undo"
      data-tip="Undo"
      disabled={not desk.history.can_undo()}
      on.click={desk.step_back()}
    >
      <Icon name={icons.undo_2}/>
    </button>
    <button
      class="ghost icon"
      aria-label="Redo"
      data-tip="Redo"
      disabled={not desk.history.can_redo()}
      on.click={desk.step_forward()}
    >
      <Icon name={icons.redo_2}/>
    </button>
    <button
      class="ghost icon"
      aria-label="Rub it all out"
      data-tip="Rub it all out"
      disabled={desk.marked_count == 0}
      on.click={desk.rub_out()}
    >
      <Icon name={icons.eraser}/>
    </button>
  </div>
}

view ToolButton(tool: Tool, label: Str) {
  <button aria-pressed={desk.tool == tool} on.click={desk.pick_up(tool)}>
    <span class="swatch {tool.name}"></span>
    {label}
  </button>
}

pub view Advice() {
  <div class="advice">
    <div role="status">
      <p class="note">{@advice}</p>
      if desk.hint is some(hint) { <p class="sr-only">{hint.effect(desk.marks)}</p> }
    </div>
    <button on.click={desk.ask_or_take_hint()}>
      <Icon name={icons.lightbulb}/>
      match desk.hint?.finding {
        none => "Hint"
        some(:mistakes) => "Rub out"
        some(:step(_)) => "Fill in"
      }
    </button>
  </div>
}

live advice = if desk.district is some(district) { advice_on(district) } else { "" }

fn advice_on(district: District) -> Text {
  if desk.hint is some(hint) { return hint.explanation(district, desk.marks) }
  if district.clues.any(clue => clue.standing(desk.marks) == :broken) {
    return "A red clue can't reach its number with the marks as they are."
  }

  if desk.marked_count == own_spots.size {
    return "Every cell is marked, but something is wrong. A hint will find it."
  }

  if district.place == clearing {
    "Each number counts the shaded cells in the little shape that's drawn round it. Look for a 0, or for a number that fills its shape."
  } else if desk.marked_count == 0 {
    "Begin with the clues that reach across a finished border. A question mark counts too, but it could be shaded or clear."
  } else {
    ""
  }
}
