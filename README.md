# The Endless Pencil Puzzle

This is a shading puzzle with no outer edge, for someone who wants ten quiet minutes a day. You
solve one district of 8 by 8 cells at a time. It turns into landscape, and its border becomes the
evidence that you need for the next. The whole map grows from a *seed*, which is a few words.

It's a web page with no server, written in Stet. Stet's pages are experimental, and this one has
only been tried in Chromium.

## Run it, and make a first mark

1. Run `stet run --watch` in this folder.
2. Open <http://127.0.0.1:8080/?seed=heron>. The panel says "The Clearing", which is the first
   district. Each number counts the shaded cells in the little shape round it, including its own.
3. Press **Hint**. It says "The orange 4 at row 5, column 2 has just 4 cells that could be shaded."
   Rows and columns count from 1 at the top left.
4. Click that 4. Its cell is shaded, which is right, and the panel says "1 of 64 marked".

`stet prove` proves the claims, and `stet test --scripts` runs the tests, which need Chromium.
`stet release` writes the site to site/dist.

## What is proved

These rules hold for every seed and place. A *sheet* is a district's marks, with a margin for its
neighbors' borders. A *sound* map is one that isn't [damaged](#damaged-saves).

**The puzzle**

- The order of visits changes nothing. A district's cells, clues and grade depend only on the seed
  and its place, and every clue counts the true cells.
- Every clue has one of its district's own cells to itself. It counts that cell and only cells that
  touch it, and none in a neighbor that only touches at a corner.
- A district opens only when the solver can finish it from its own clues and the borders of
  neighbors that you've finished. Every district but the clearing needs at least one such border.
- The solver never guesses, so an open district has just one answer, whatever its unknown neighbors
  hold. More borders and right marks never leave it stuck, and a gentle district never needs more
  than one clue at a time.
- You're never stranded. The clearing is open from the start, and finishing a district opens each
  unfinished neighbor that's further from the clearing. An open district stays open until it's
  finished. The search for its clues always ends, and never crashes.
- The clearing is gentle, and has a gentle neighbor and a difficult one.
- Each sign and space in a typed seed counts as [Seeds](#seeds) says, so swapping it for another
  that counts the same never changes the seed.

**Playing**

- Only an open district can be written in. It keeps your marks until its shading is right, and is
  finished exactly then, with or without dots. A mark changes no other district or map, and no move
  unfinishes a district.
- A sheet's margin has the true border of each finished neighbor, and nothing of any other.
- An open district has a hint until its sheet is full and right. If any marks are wrong, the hint
  rubs out just those. Otherwise it adds right marks, which follow from the sheet and the clues that
  it points at.
- Right marks never turn a clue red. A clue whose cells are all known is red exactly when its count
  is wrong.
- Finishing any neighbor that a closed district names would open it, though that neighbor may not be
  open yet.
- "Show all" aims at every finished district of a map that's up to 1,000 each way across, and on any
  map at the one nearest to the district in hand.

**Saves**

- A save whose maps are all sound reads back as it was, and no save opens a map that has the
  wrong seed, or a place that's too far away.
- Damage to one map costs no other. Each sound map opens as it was left, and each damaged one's text
  is set aside. No later mark or backup drops that text, and nor does joining the two saves.
- A map made by playing is never called damaged, up to a million finished districts.
- Joining the first release's save to the present one loses no sound map or finished district, and
  finishes no other. Where both have marks for a district, the present one's are kept.
- Only four things save anything: making a mark, taking in a backup, remembering the last seed, and
  remembering the last backup.

**Backups**

- Districts, dates and sheets are taken in as [Backups](#backups) says. That costs no finished
  district or its date. Nor does it cost a mark on a district that stays unfinished, unless you
  chose the backup's sheet over that very one. Only the maps that are taken in lose their warnings.
- A preview counts just the districts and sheets that would change, and asks about just the sheets
  that clash.
- Taking in a backup twice in a row changes no map or warning the second time, unless you choose
  another sheet. If you rub out marks in between, it can bring them back.
- A backup of maps made by playing, or by taking in such backups, is never refused, and restores
  them exactly in an empty browser. That holds up to a million finished districts on each.
- No map that should be left out gets in, whatever the file holds. Each map that passes gets in, and
  each other is named.

Nothing is proved about the browser's storage, how long the search for clues takes, running out of
memory, or places so far away that a 64-bit number overflows.

## What is only tested

The rules in the sections after this one are only tested, unless they're named above. So is all that
the page does with the proved ones: the drawing, the pointer, the keys, Undo, several tabs, a hint's
words, and handing the right district to the right sheet. The tests read the canvas back by its
pixels. These are only tested too, though they lie close to a proof:

- **The puzzles stay the same.** Some 55 districts of every grade are pinned, and the grades of
  3,721 places. One or two of each grade are also made in a browser, and compared.
- **The grades are as hard as they should be.** From any one border that faces the clearing, a
  moderate district takes 2 to 4 comparisons of two clues, and a difficult one 6 or more. The
  solver, at a district's own grade, can't finish it with no border. A sample of 48 meets these
  aims, but a rare district may be easier. At least a quarter of that whole sample's clues straddle
  a border, though a single district may have fewer.
- **Seeds are tidied,** and the page plays only tidy ones. The proofs about backups rely on both.
- **A file with a bad map is split into its maps,** and a backup's good ones then keep all their
  districts and marks.
- **A backup is refused or left out for the right reason,** and its preview is drawn with the right
  count of each sheet's marks.
- **What's saved each time is just what should be,** and only the damaged maps are warned of.
- **"Show all" fits the land in the window,** clear of the map's buttons, and draws it so that it
  can be seen.

The scripts in test/ use a real browser. They kill it after some marks, and after a backup of 10,201
districts, and expect nothing to be lost. They allow 3 seconds each for that backup's preview, for
taking it in, and for redrawing after the GPU's process crashes.

The layout is tried in 120 sizes of window, with a mouse and with a touch screen, all emulated. What
a screen reader is told is read from the page's markup, and hasn't been tried with a real one.

## Playing

Click or drag to shade, and click again to dot a cell that you know is clear. A right click or a
click with Shift starts with the other mark. Drag outside the puzzle to move the map, and scroll or
pinch to zoom. The help lists the keys. There's no timer, score or streak, and the page is always
light, like paper.

- **The clearing** isn't given, and its clues stay inside it. Other districts' clues often reach
  over a border. A question mark there is a cell that counts, but that you can't know yet. A
  neighbor's cells can't be marked. A clue turns red if it can't be met.
- **Lakes and fields are gentle.** Woods are moderate and mountains are difficult, since there you
  have to compare clues that overlap.
- **Coming round from the far side is hardly ever enough** to open a district. The panel then says
  which neighbor to finish.
- **A hint** names each clue by its color, and by its row and column as the cursor counts them. A
  screen reader is also told each cell that it would shade, dot or rub out, in reading order. While
  it shows, the keys' cursor is wider and lies beneath it, so that both can be seen.
- **Undo** is for the district in hand. It's emptied by leaving that district, by a reload, or by
  marks in it from another tab or a backup.
- **A held key** only repeats if it moves, zooms, undoes or redoes.
- **A stroke is dropped** if the sheet moves from under it, as when the window changes size.
- **In any window from 320 by 200 up,** a sheet opens whole, with its margin and cells of 18 pixels
  or more, and no button is over a word of the panel. In a small window the panel is a narrow column
  that scrolls.
- **After a reset of the browser's graphics,** every canvas is drawn again with no input, and
  nothing that's saved changes. A picture that's being made at the time is refused, and not saved
  with land missing.

## Seeds

Under Maps you can start a map from any words, copy a link that gives a friend the same puzzle, or
save your landscape as a picture. If the browser won't copy the link, Maps shows it whole, already
selected, until Maps is closed.

The box under "Start another" forgives punctuation, so that a seed is easy to tell to a friend:

- Each of `-` `–` `—` `_` `.` `,` `!` `?` `"` `“` `”` counts as a space. So does everything that
  Unicode calls white space, such as a no-break space.
- The curly apostrophes `‘` and `’` count as `'`, which is kept.
- Every other character counts as itself. So an accent that's typed as a character of its own makes
  another seed, and `étang` can be two puzzles that look alike in the box.
- The seed is then *tidied* to lower case, with single spaces, none at either end, and no more than
  60 bytes of UTF-8. If nothing is left, there's nothing to open.

If the seed that would open isn't exactly what you typed, a line under the box names it. For
`Amber-Otter-42` it says "Opens amber otter 42".

Only the box forgives. A seed in a link, a save or a backup keeps its punctuation and its odd
spaces, so `amber-otter-42` is a puzzle of its own, which also opens from "Go back to one". Maps
says to share a map by its link exactly when typing its seed wouldn't open it.

## Saving

Your maps are saved in this browser only. The page reads two saves in its local storage, and joins
them. The *present save* is `stet-account/:unsent/atlas`. The *first release's save* is `atlas`, and
is never changed.

**Exactly while any work is unsaved,** as when the storage is full, a red warning stays at the foot
of the panel, on every map, and at the top of any dialog. It can't be dismissed. Play goes on, and a
backup has the unsaved work too. Each mark tries to save all of it again.

### Damaged saves

Each map in each save is judged by itself. It's *damaged* if it can't be read, has a seed other than
the one it's filed under, or names a place more than 1,000,000 districts north, south, east or west
of the clearing. Getting that far takes more districts than a browser can save.

- A damaged map is left out whole. Its seed opens from the other save's copy if that's sound, and
  otherwise afresh.
- The panel warns on that map, whichever save had the damage, until a mark is made on it or it's
  taken in from a backup, even one with nothing new.
- What was stored for it is untouched until the next mark on any map, or the next press of "Take it
  in". From then on, the list `damaged` in the present save has its `seed` and its exact `text`.
- A save that can't be split into maps at all is left out, with a warning until that same moment. If
  it was the present one, it's then kept beside it, under `atlas.unread`.
- Two good maps that are filed under one seed are joined, in a save or in a backup.

## Backups

**Save a backup,** under Maps, downloads one file, such as `endless-pencil-puzzle-2027-01-09.json`.
It has every map that has been played here, apart from damaged ones. Maps says when this browser
last saved one, and how many finished districts it has gained since, whether by play or from a
backup.

**Open a backup** shows what a file would change, and follows your maps if they change meanwhile.
Nothing changes until you press **Take it in**, which goes seed by seed:

- A district that's finished in either is finished. If it's finished in both, it keeps this
  browser's date.
- Where it's unfinished in both, the fuller sheet is kept, if it has every mark of the other. Only
  the district's own 64 cells count, and a sheet that has been rubbed out has no marks.
- Otherwise the sheets clash, and you choose one. They're never mixed. The choice starts at "Keep
  mine", and goes back to that if another tab changes that sheet before you take it in.
- A map that changes is left where the backup left it, in every tab that shows it. Other maps stay
  exactly as they were. A map that isn't here is taken whole, even if it has no marks.
- The result is saved as a mark is, and Undo never takes it back. If the browser has no room for it,
  the page says so, takes in nothing, and goes on saving marks.

A file that isn't a backup, is cut short or has a later version is refused whole. Otherwise each map
is judged by itself, and is left out whole, by name, if:

- it's damaged, or has a seed that isn't tidy, whatever its punctuation;
- it names a place, other than the clearing, that can't be reached from its finished clearing, side
  by side, through its own finished districts; or
- it has an unfinished sheet whose shading is already right.

The file is JSON, in UTF-8. Later releases have to go on opening version 1.

    {
      "format": "endless-pencil-puzzle-backup",
      "version": 1,
      "journeys": {
        "heron": {
          "seed": "heron",
          "finished": [[{"x": 0, "y": 0}, "2027-01-01"], [{"x": 1, "y": 0}, "2027-01-02"]],
          "drafts": [[{"x": 0, "y": 1}, ["blank", "clear", "shaded", …]]],
          "latest": {"x": 0, "y": 1}
        }
      }
    }

Each map is filed under its seed. A place is `x` districts east of the clearing and `y` south.
`finished` has each finished district with its date, `drafts` has the sheets, and `latest` is where
the map was left. A sheet is ten rows of ten marks, where `clear` is a dot. The district is in the
middle, so row 1, column 1 is item 11, counting from 0. The margin is ignored, as is a sheet on a
finished district.

## Limits

These are settled:

- No puzzle ever changes. A seed keeps its cells and clues for good.
- A clever player could solve some districts before they open: about a third of the gentle ones, by
  comparing clues.
- A grade describes a district from one border. A second border may change how many comparisons a
  moderate or difficult one takes.
- On a map that's over 1,000 districts across, "Show all" shows only what's within 499 districts,
  each way, of the finished one that's nearest to the district in hand.
- From far away the land has a dark outline, or is just a dark line.
- The smallest windows hide the title. A small, squarish one hides the buttons that zoom in and out
  while it shows a sheet, since they would cover its border. They come back with "Show all".
- A sound map in a save, or one that passes in a backup, is believed. Anyone can edit either, and
  nothing shows that its districts were really solved, or on those dates.
- A tab with unsaved work never saves over what another tab has saved since, so its warning stays.
  Save a backup there, reload, and take that in.
- All maps share one save, so two tabs that save within some 20 milliseconds may lose marks, even on
  different maps.

These faults are known:

- After a zoom by the keys, S can mark a cell that's out of sight.
- With reduced motion, a double click on a district also marks a cell.
- "Show all" is grayed at the furthest zoom, though it works.
- Neither Maps nor saving a backup names a damaged map. In a short window its warning needs
  scrolling to.
- A stray tap on a neighbor empties Undo, which makes "Rub it all out" final.
- Maps records a backup even if the browser refused the download.
- After a reload, Back to the bare address keeps the newer map.
- "Days played" counts only days with a finished district.
- If the worker's script stalls, the panel stays at "Sharpening the pencil…".
- A browser that's killed may forget which map was played last, which is then under Maps.
- In some windows, such as 1024 by 700, a zoom button clips the corner of one border cell.
- In a browser that's zoomed out to under 50%, the finished land vanishes at some far zooms.

## The code

| In site/src | What's there |
|-|-|
| rules/ | The puzzle, a player's journey, saves, backups and the zooms, with the claims. No vars or views |
| paint/ | Everything that's drawn on a canvas |
| shelf | The saved maps, and the two functions that change them |
| game, survey, desk, cursor, camera, travel | The page's state |
| pointer, keys | Input |
| app, board, panel, tools, picture, unsaved | The page's views |
| dialogs, maps, backups, preview, help | Its dialogs |
| test_helpers/ | What the tests share, including the saves and backups that they write by hand |

A module's tests are beside it. Those that span several are in layout, overview, seeds, several_tabs
and damaged_saves.

Saved maps hold no cells or clues, so any change to how those are made would break them. The pins in
rules/district.tests catch that, so never update them to make a change pass.

Going back to the first release hides the present save. Going back to one that doesn't know the list
`damaged` drops that list, and leaves a copy of the save that had it under `atlas.replaced`.

The page uses Stet's look, icons, dialog, toasts, tooltips, shortcuts and the file button of
uploads, with extra/gestures, extra/undo and the buttons of extra/zoomable. It leaves `Zoomable`
itself, which is for a picture that has edges, and menus, since there are too few commands to need
one. It leaves the queue of uploads, since nothing is sent, and extra/data_table, since a preview is
a list of maps with questions under them, and has nothing to sort or filter.
