// How to play.
import widgets/shortcuts
import ./dialogs { Dialog }
import ./keys
import ./paint/lesson
import ./picture { Picture }
import ./rules/clue { Shape }

pub view HelpDialog(on.close) {
  <Dialog class="help" title="How to play" on.close={on.close()}>
    <p>
      "Each number counts the shaded cells in the little shape that's drawn round it. "
      "The cell that the number sits in always counts too."
    </p>
    <div class="lessons">
      <Lesson shape={Shape { kind: :line }} shaded={[]} caption="None of a line of three"/>
      <Lesson shape={Shape { kind: :corner }} shaded={[1, 4, 5]} caption="All three of a corner"/>
      <Lesson shape={Shape { kind: :cross }} shaded={[3, 7]} caption="Two of a cross of five"/>
    </div>
    <p>
      "Click or drag to shade. Click again for a dot, which marks a cell that you know is clear. "
      "A right click starts with the other mark. A district is finished when its shading is right, dots or no dots."
    </p>
    <h3>"Borders"</h3>
    <p>
      "Clues often reach into the next district. A finished one shows its border, and that's your way in. "
      "A question mark is a cell that counts, but that you can't know yet. "
      "A district only opens once it can be solved without guessing."
    </p>
    <h3>"Which way?"</h3>
    <p>
      "Lakes and fields are gentle, and one clue at a time is always enough. In the woods you'll "
      "sometimes have to compare two clues that overlap, and in the mountains you'll do it often. "
      "Drag outside the puzzle to move the map, and scroll or pinch to zoom."
    </p>
    <h3>"Backups"</h3>
    <p>
      "Your maps are only in this browser. Under Maps, save a backup to keep them safe, or to carry "
      "them to another browser and open it there. You'll see what it would change before you take it in."
    </p>
    <div class="wide-only">
      <h3>"Keys"</h3>
      <p>"The arrows move from cell to cell, or from district to district on the map."</p>
      <shortcuts.Sheet commands={keys.commands}/>
    </div>
  </Dialog>
}

view Lesson(shape: Shape, shaded: [Int], caption: Str) {
  <figure>
    <Picture width={288} height={288} on.draw={lesson.draw(value, shape, shaded)}/>
    <figcaption>{caption}</figcaption>
  </figure>
}
