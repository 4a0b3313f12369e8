@import "stet/look";

@palette { color: #2f5d8f; gray: warm }

:root {
  --font-heading: "Iowan Old Style", Palatino, Georgia, "Liberation Serif", serif;
  --panel: #faf6ea;
  --rule: #d9d0b9;
}

/* The map fills the window, beside a column that has the title and the panel. */
.app {
  position: fixed;
  inset: 0;
  display: grid;
  grid-template: "title board" auto "panel board" minmax(0, 1fr) / 21.5rem minmax(0, 1fr);
  background: var(--panel);
}

.app > header {
  grid-area: title;
  display: flex;
  align-items: center;
  padding: 1.25rem 1rem 1rem 1.5rem;
}

h1 {
  flex: 1;
  font-size: 1.35rem;
  font-style: italic;
  font-weight: 400;
  line-height: 1.1;
}

.board {
  grid-area: board;
  position: relative;
  border-left: 1px solid var(--rule);
}

#board {
  position: absolute;
  width: 100%;
  height: 100%;
  touch-action: none;
  user-select: none;
}

.panel {
  grid-area: panel;
  display: flex;
  flex-direction: column;
  gap: 1rem;
  padding: 0.5rem 1.5rem 1.25rem;
  overflow-y: auto;
}

.progress {
  display: flex;
  align-items: center;
  gap: 0.75rem;
  white-space: nowrap;
  font-variant-numeric: tabular-nums;
}

.progress progress { flex: 1; min-width: 0 }

.tools {
  display: flex;
  align-items: center;
  gap: 0.125rem;
}

.tools .segmented { margin-right: auto }

.swatch {
  width: 0.9rem;
  height: 0.9rem;
  border-radius: 2px;
  background: #4d505b;
}

.swatch.dot {
  background: radial-gradient(circle, #6f9150 20%, #dcecc4 26%);
  box-shadow: inset 0 0 0 1px #a9bd8f;
}
