import widgets/tooltips
import ./board { Board }
import ./panel { Panel }

view Page() {
  <main class="app light">
    <header><h1>"The Endless Pencil Puzzle"</h1></header>
    <Board/>
    <Panel/>
    <tooltips.Tooltips/>
  </main>
}
