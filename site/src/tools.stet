// The controls for solving the district in hand.
import icons { Icon }
import ./desk
import ./rules/sheet { own_spots }
import ./rules/stroke { Tool }

pub view Progress() {
  <div class="progress">
    <progress aria-label="Cells marked" max={own_spots.size} value={desk.marked_count}></progress>
    <small>"{desk.marked_count} of {own_spots.size} marked"</small>
  </div>
}

pub view Tools() {
  <div class="tools">
    <div class="segmented" role="group" aria-label="Pencil">
      <ToolButton tool={:shade} label="Shade"/>
      <ToolButton tool={:dot} label="Dot"/>
    </div>
    <button
      class="ghost icon"
      aria-label="Undo"
      data-tip="Undo"
      disabled={not desk.history.can_undo()}
      on.click={desk.step_back()}
    >
      <Icon name={icons.undo_2}/>
    </button>
    <button
      class="ghost icon"
      aria-label="Redo"
      data-tip="Redo"
      disabled={not desk.history.can_redo()}
      on.click={desk.step_forward()}
    >
      <Icon name={icons.redo_2}/>
    </button>
    <button
      class="ghost icon"
      aria-label="Rub it all out"
      data-tip="Rub it all out"
      disabled={desk.marked_count == 0}
      on.click={desk.rub_out()}
    >
      <Icon name={icons.eraser}/>
    </button>
  </div>
}

view ToolButton(tool: Tool, label: Str) {
  <button aria-pressed={desk.tool == tool} on.click={desk.pick_up(tool)}>
    <span class="swatch {tool.name}"></span>
    {label}
  </button>
}
