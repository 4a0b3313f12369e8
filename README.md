# The Endless Pencil Puzzle

A shading puzzle with no outer edge, for ten quiet minutes a day. You solve one district of 8 by 8
cells. It turns into landscape, and its border becomes the evidence that you need for the next.

It's a web page written in Stet. Stet's pages are experimental, and this one has only been tried in
Chromium.

    stet run --watch    # serves it at http://127.0.0.1:8080
    stet prove          # proves the claims
    stet test           # runs the tests, for which the page needs Chromium
    stet release        # writes the site to site/dist

## How to play

Each number counts the shaded cells in the little shape that's drawn round it, including its own
cell. Click or drag to shade, and click again to dot a cell that you know is clear. A district is
finished as soon as its shading is right, so dots are optional. A clue turns red if it can't be met.
Hint points out a wrong mark, or explains the next step.

Clues often reach over a border. A finished neighbor shows its cells there. A question mark is a
cell that counts, but that you can't know yet.

Then choose a way. Lakes and fields are gentle, and one clue at a time is enough. Woods are
moderate, and mountains are difficult, since there you have to compare clues that overlap. Drag
outside the puzzle to move the map, and scroll or pinch to zoom. The help lists the keys.

Your maps are saved in this browser only. Under Maps you can start one from any words, copy a link
that gives a friend the same puzzle, or save your landscape as a picture.

## The rules that it keeps

These are proved, for every seed and place:

- **The order of visits changes nothing.** A district's cells and clues are a function of the seed
  and its place alone, and every clue counts the true cells.
- **A district opens only when the solver can finish it** from its own clues and the borders of
  neighbors that the player has finished.
- **The solver never guesses.** Each of its marks is right in every shading that the clues and
  borders allow. So an open district has just one answer, whatever its unknown neighbors hold.
- **You're never stranded.** The clearing is open from the start, and finishing a district opens
  each of its unfinished neighbors that's further from the clearing.
- **Only an open district can be written in,** and it's finished exactly when its shading is right.
  That changes no other district, and no move unfinishes one.
- **A sheet's margin has the true border of each finished neighbor,** and nothing of any other.
- **Taking a hint never leaves a wrong mark,** and a right mark is never rubbed out as a mistake.

The proofs are about calls that return. That the search for clues always ends is argued in
setter.stet, and tested. They also leave out places so far away that a 64-bit number overflows, and
they believe the saved list of finished districts, which anyone can edit in their own browser.

These are only tested:

- A browser makes the same districts as the tests do, and a seed gives the same ones as it always
  has.
- Hints lead all the way to the end, and their words have the right numbers.
- The clearing has a gentle neighbor and a difficult one. Moderate districts take 2 to 4
  comparisons, and difficult ones 6 or more. At least a quarter of the clues straddle a border, and
  the solver, at a district's own grade, can't finish it with no border at all. The setter aims for
  these, and a sample of 48 districts meets them, but a rare one may be easier.
- All that the page does with the rules: the drawing, the pointer, the keys, Undo, saving, and
  handing the right district to the right sheet. The tests read the canvas back by its pixels.

## Choices where the brief was silent

- The clearing is the first puzzle, and isn't given. Its clues stay inside it.
- Clues are set so that any one border that faces the clearing is enough. Coming round from the far
  side may not be, and then the panel says which neighbor to finish.
- No clue reaches a district that only touches at a corner, and a neighbor's cells can't be marked.
- There's no timer, score or streak. The page is always light, like paper.

## The code

| In site/src | What's there |
|-|-|
| rules/ | The land, clues, solver, setter, journey and hints, with their claims. No vars or views |
| paint/ | Everything that's drawn on a canvas |
| game, survey, desk, cursor, camera, travel | The page's state |
| pointer, keys | Input |
| app, board, panel, tools, maps, help | The views |

Saved maps hold no cells or clues, so any change to how those are made would break them. A test in
district.tests pins two districts to catch that.

The page uses Stet's look, icons, dialog, toasts, tooltips and shortcuts, with extra/gestures,
extra/undo and the buttons of extra/zoomable. It leaves `Zoomable` itself, which is for a picture
that has edges, and menus, since there are too few commands to need one.
