import widgets/tooltips
import ./board { Board }
import ./keys
import ./panel { Panel }

view Page() {
  <main class="app light" on.keydown={keys.press(event)}>
    <header><h1>"The Endless Pencil Puzzle"</h1></header>
    <Board/>
    <Panel/>
    <tooltips.Tooltips/>
  </main>
}
