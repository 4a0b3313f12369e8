@import "stet/look";

@palette { color: #2f5d8f; gray: warm }

:root {
  --font-heading: "Iowan Old Style", Palatino, Georgia, "Liberation Serif", serif;
  --panel: #faf6ea;
  --rule: #d9d0b9;

  /* How many cells fit across the map when it shows a sheet. It's sheet_span in rules/zoom.stet. */
  --sheet-span: 10.5;
}

/* The map fills the window, beside a column that has the title and the panel. It never has less
   room than a sheet of 18-pixel cells needs, with 2 pixels for the map's own edges. */
.app {
  --board: minmax(calc(var(--sheet-span) * 18px + 2px), 1fr);
  position: fixed;
  inset: 0;
  display: grid;
  grid-template: "title board" auto "panel board" minmax(0, 1fr) / minmax(0, 21.5rem) var(--board);
  background: var(--panel);
}

.app > header {
  grid-area: title;
  display: flex;
  align-items: center;
  padding: 1.25rem 1rem 1rem 1.5rem;
}

h1, h2, h3 { margin: 0; font-family: var(--font-heading) }

h1 {
  flex: 1;
  font-size: 1.35rem;
  font-style: italic;
  font-weight: 400;
  line-height: 1.1;
}

.board {
  grid-area: board;
  position: relative;
  container-type: size;
  border-left: 1px solid var(--rule);
}

/* A small board that's nearly square has room for just one button, in the sheet's empty corner. */
@container (max-width: 40rem) and (max-height: 40rem) and (aspect-ratio >= 2/3)
  and ((aspect-ratio <= 2) or (max-width: 28rem)) {
  .on-sheet .zoomable-buttons {
    --corner: calc(100cqmin * 1.25 / var(--sheet-span));
    --spare: clamp(0px, var(--corner) - 2rem, 0.5rem);
    inset: auto var(--spare) var(--spare) auto;
  }

  .on-sheet .zoomable-buttons button {
    min-width: 0;
    max-width: var(--corner);
    min-height: 0;
    max-height: var(--corner);
  }

  .on-sheet .zoomable-buttons button:not(:last-child) { display: none }
}

#board {
  position: absolute;
  width: 100%;
  height: 100%;
  touch-action: none;
  user-select: none;
}

/* The warning takes its room from the panel, so it neither covers the sheet nor moves it. */
.beside {
  grid-area: panel;
  display: grid;
  grid-template: minmax(0, 1fr) auto / minmax(0, 1fr);
}

.unsaved {
  margin: 0;
  padding: 0.5rem 1rem;
  background: #9c2f24;
  color: #fff;
  font-size: 0.85rem;
  font-weight: 600;
  line-height: 1.3;
}

/* Toasts would otherwise lie over it. */
.app:has(.unsaved) .toasts { --toasts-inset: auto 1rem 4.5rem auto }

.panel {
  display: flex;
  flex-direction: column;
  gap: 1rem;
  padding: 0.5rem 1.5rem 1.25rem;
  overflow-y: auto;
}

.progress {
  display: flex;
  align-items: center;
  gap: 0.75rem;
  white-space: nowrap;
  font-variant-numeric: tabular-nums;
}

.progress progress { flex: 1; min-width: 0 }

.tools {
  display: flex;
  align-items: center;
  gap: 0.125rem;
}

.tools .segmented { margin-right: auto }

.swatch {
  width: 0.9rem;
  height: 0.9rem;
  border-radius: 2px;
  background: #4d505b;
}

.swatch.dot {
  background: radial-gradient(circle, #6f9150 20%, #dcecc4 26%);
  box-shadow: inset 0 0 0 1px #a9bd8f;
}

.panel:focus { outline: none }

.heading { border-top: 1px solid var(--rule); padding-top: 1.25rem }
.heading h2 { font-size: 1.9rem; font-weight: 400; line-height: 1.15 }
.heading p { display: flex; align-items: center; gap: 0.6rem; margin-top: 0.4rem }

.grade {
  padding: 0.1rem 0.6rem;
  border-radius: 1rem;
  font-size: 0.78rem;
  font-weight: 600;
}

/* These match the washes on the map. */
.grade-gentle { background: #c5dfdd; color: #1c566c }
.grade-moderate { background: #d0dcb0; color: #385a21 }
.grade-difficult { background: #e6d0c9; color: #7d3a2a }

.note { margin: 0; font-size: 0.95rem; line-height: 1.5 }

.choices { display: grid; gap: 0.4rem }

.choices button {
  display: flex;
  flex-wrap: wrap;
  align-items: center;
  justify-content: space-between;
  padding: 0.55rem 0.75rem;
  border: 1px solid var(--rule);
  border-radius: var(--radius);
  background: #fffdf7;
  text-align: start;
}

.choices button:hover { border-color: var(--primary) }
.choices b { flex-basis: 100%; font: 1.1rem var(--font-heading) }

.totals {
  display: grid;
  grid-template-columns: repeat(3, 1fr);
  margin-top: auto;
  padding-top: 1rem;
  border-top: 1px solid var(--rule);
}

.totals dt { color: var(--muted-foreground); font-size: 0.78rem }
.totals dd { margin: 0; font: 1.6rem var(--font-heading) }

.advice {
  display: flex;
  flex-direction: column-reverse;
  gap: 1rem;
}

.reading { font-size: 0.85rem; line-height: 1.45 }

#board:focus-visible { outline-offset: -2px }

dialog { --padding: 1.5rem; padding: var(--padding); background: var(--panel) }
dialog:has(> .unsaved) { padding-top: 0; scroll-padding-top: 4rem }

dialog > .unsaved {
  position: sticky;
  top: 0;
  z-index: 1;
  margin: 0 calc(-1 * var(--padding)) 0.75rem;
  padding-inline: var(--padding);
}

dialog > header { display: flex; align-items: center; justify-content: space-between }
dialog h2 { font-size: 1.6rem; font-weight: 400 }
h3 { font-size: 1.1rem; font-style: italic; font-weight: 400 }

.maps h3 { margin-bottom: 0.4rem }
.maps form { gap: 0 }
.maps form input { flex: 1 1 9rem; width: auto }
.backups .note { margin-bottom: 0.6rem }
.seed, .opens, .address { overflow-wrap: anywhere }

.address {
  margin: 0.4rem 0 0;
  padding: 0.5rem 0.75rem;
  border: 1px solid var(--rule);
  border-radius: var(--radius);
  background: #fffdf7;
  user-select: all;
}

/* This line comes and goes at each space. It keeps its room, so that the box stays still. */
.opens { flex-basis: 100%; min-height: 1lh; margin-block: -0.25rem; font-size: 0.85rem }

/* Where "Surprise me" fits beside the box, the line goes under both. */
@media (min-width: 26rem) {
  .opens { order: 1 }
}

.backups .alert { margin-top: 0.6rem }

/* A preview takes the place of Maps, which would otherwise show round a short one. */
.maps:has(.preview[open]) { visibility: hidden }
.preview { visibility: visible }

/* Only the list scrolls, so that the buttons are always in sight. */
.preview[open] { display: flex; flex-direction: column }
.arrivals { min-height: 0; padding: 0; overflow-y: auto; list-style: none }
.arrivals li { padding-block: 0.6rem; border-top: 1px solid var(--rule) }
.arrivals b { font: 1.1rem var(--font-heading) }
.arrivals p { margin: 0; font-size: 0.9rem }
.left-out p { color: #7d3a2a }

.clash {
  display: block;
  margin-top: 0.5rem;
  padding: 0.6rem 0.75rem 0.2rem;
  border: 1px solid var(--rule);
  border-radius: var(--radius);
  background: #fffdf7;
}

/* A legend that floats is laid out inside the border, and not across it. */
.clash legend { float: left; width: 100%; margin: 0; padding: 0; font-weight: 600 }
.clash small { font-weight: 400 }
.clash p { clear: left }
.clash .row { gap: 0 1.5rem }
.clash label { padding-block: 0.6rem }

figure { margin: 0 }
figure canvas { display: block; width: 100% }
figcaption { margin-top: 0.4rem; color: var(--muted-foreground); font-size: 0.85rem; line-height: 1.4 }

.postcard { margin-top: auto }
.postcard canvas { border: 1px solid var(--rule); border-radius: var(--radius) }

.help { width: min(38rem, 100% - 2rem) }
.help p:not(.unsaved) { line-height: 1.55 }
.help h3 + p { margin-top: 0.25rem }

.lessons {
  display: grid;
  grid-template-columns: repeat(3, minmax(0, 8.5rem));
  justify-content: center;
  gap: 1.25rem;
  text-align: center;
}

.return {
  position: absolute;
  top: 0.75rem;
  left: 50%;
  translate: -50%;
  box-shadow: 0 2px 10px #3c3f4850;
}

@media (max-height: 44rem) {
  .postcard { display: none }
}

/* The panel is tighter on a narrow screen and in a small window. Each is laid out below. */
@media (width < 40rem), (max-width: 50rem) and (orientation: portrait) and (height >= 30rem) {
  .panel { gap: 0.5rem }
  .heading p { font-size: 0.78rem }
  .tools > .icon { min-width: 0 }
  .postcard { display: none }

  .choices button { padding: 0.35rem 0.5rem }
  .choices b { font-size: 1rem }
  .choices .grade { padding-inline: 0.4rem; font-size: 0.68rem }

  .totals { padding-top: 0.4rem }
  .totals div { display: flex; align-items: baseline }
  .totals dd { font-size: 1.1rem }
}

/* On a narrow screen the panel goes under the map. Its height is fixed, so that the sheet never
   moves under a finger. */
@media (max-width: 50rem) and (orientation: portrait) and (height >= 30rem) {
  .app { grid-template: "title" auto "board" var(--board) "panel" minmax(0, 15rem) / minmax(0, 1fr) }
  .app > header { padding: 0.25rem 0.5rem 0.25rem 1rem }
  h1 { font-size: 1.15rem }

  .board { border-left: 0; border-block: 1px solid var(--rule) }
  .panel { padding: 0.6rem 1rem }

  .heading { display: flex; align-items: center; justify-content: space-between; border: 0; padding: 0 }
  .heading h2 { font-size: 1.25rem }
  .heading p { flex-direction: row-reverse; margin: 0 }

  .tools > .icon { flex-shrink: 1 }

  .advice { flex-direction: row; align-items: start; gap: 0.75rem }
  .advice > div { flex: 1 }
  .note { font-size: 0.85rem; line-height: 1.35 }

  .choices { grid-template-columns: repeat(2, minmax(0, 1fr)) }
  .panel .choices h3 { display: none }
  .choices h3 { grid-column: 1 / -1 }

  .totals div { gap: 0.4rem }
}

/* In a short window, a preview scrolls as a whole, since its list would have no room. */
@media (height < 26rem) {
  .app > header { padding-block: 0.25rem }
  dialog { --padding: 1rem }
  .preview[open] { display: block }
}

/* A small window has no room for the panel's whole width, or to put it under the map. */
@media (width < 40rem) and ((orientation: landscape) or (height < 30rem)) {
  .app { grid-template-columns: minmax(0, 40%) var(--board) }
  .app > header { justify-content: end; padding: 0.25rem 0.5rem }
  h1 { font-size: 0.9rem }

  .panel { padding: 0 0.5rem 0.5rem; scrollbar-width: thin }
  .unsaved { padding: 0.25rem 0.5rem; font-size: 0.75rem; line-height: 1.2 }

  .heading { padding-top: 0.4rem }
  .heading h2 { font-size: 1.1rem }
  .heading p { flex-wrap: wrap; gap: 0 0.5rem; margin-top: 0.2rem }
  .progress { flex-wrap: wrap; gap: 0 0.5rem }

  .tools { flex-wrap: wrap }
  .tools > .icon { flex: 1 }
  .tools .segmented { flex-basis: 100% }
  .segmented button { flex: auto; padding-inline: 0.25rem }
  .swatch { display: none }

  .advice { gap: 0.5rem }
  .advice button { padding-inline: 0.25rem }
  .note, .reading { font-size: 0.8rem; line-height: 1.3 }

  .totals { grid-template-columns: 1fr }
  .totals div { justify-content: space-between }
}

/* The title has no room beside its buttons, though a screen reader still has it. */
@media (width < 30rem) and (height < 30rem) {
  h1 { flex: 0 0 1px; height: 1px; overflow: hidden }
}
