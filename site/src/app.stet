import ./board { Board }

view Page() {
  <main class="app light">
    <header><h1>"The Endless Pencil Puzzle"</h1></header>
    <Board/>
  </main>
}
