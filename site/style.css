@import "stet/look";

@palette { color: #2f5d8f; gray: warm }

:root {
  --font-heading: "Iowan Old Style", Palatino, Georgia, "Liberation Serif", serif;
  --panel: #faf6ea;
  --rule: #d9d0b9;
}

/* The map fills the window, beside a column that has the title and the panel. */
.app {
  position: fixed;
  inset: 0;
  display: grid;
  grid-template: "title board" auto "panel board" minmax(0, 1fr) / 21.5rem minmax(0, 1fr);
  background: var(--panel);
}

.app > header {
  grid-area: title;
  display: flex;
  align-items: center;
  padding: 1.25rem 1rem 1rem 1.5rem;
}

h1 {
  flex: 1;
  font-size: 1.35rem;
  font-style: italic;
  font-weight: 400;
  line-height: 1.1;
}

.board {
  grid-area: board;
  position: relative;
  border-left: 1px solid var(--rule);
}

#board {
  position: absolute;
  width: 100%;
  height: 100%;
  touch-action: none;
  user-select: none;
}
