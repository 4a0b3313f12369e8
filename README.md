# The Endless Pencil Puzzle

A shading puzzle with no outer edge, for ten quiet minutes a day. You solve one district of 8 by 8
cells. It turns into landscape, and its border becomes the evidence that you need for the next.

It's a web page written in Stet. Stet's pages are experimental, and this one has only been tried in
Chromium.

    stet run --watch    # serves it at http://127.0.0.1:8080
    stet prove          # proves the claims
    stet test --scripts # runs the tests, for which the page needs Chromium
    stet release        # writes the site to site/dist

## How to play

Each number counts the shaded cells in the little shape that's drawn round it, including its own
cell. Click or drag to shade, and click again to dot a cell that you know is clear. A district is
finished as soon as its shading is right, so dots are optional. A clue turns red if it can't be met.
Hint points out a wrong mark, or explains the next step. It names each clue by its color, row and
column, counted from 1 at the top left as the cursor counts them. A screen reader is also told each
cell that the hint would shade, dot or rub out, in reading order. While a hint shows, the keys'
cursor is wider, and lies beneath it.

Clues often reach over a border. A finished neighbor shows its cells there. A question mark is a
cell that counts, but that you can't know yet.

Then choose a way. Lakes and fields are gentle, and one clue at a time is enough. Woods are
moderate, and mountains are difficult, since there you have to compare clues that overlap. Drag
outside the puzzle to move the map, and scroll or pinch to zoom. The help lists the keys.

**"Show all" shows all the finished land, on a map of up to 1,000 districts each way across.** On a
larger one it shows the finished land nearest to the district in hand, and what's within 499
districts of that each way. From far away the land has a dark outline, or is just a dark line.

Your maps are saved in this browser only. Under Maps you can start one from any words, copy a link
that gives a friend the same puzzle, save your landscape as a picture, or save and open backups.

**While any work is unsaved,** as when the browser's storage is full, a red warning stays at the
foot of the panel, on every map, and at the top of any dialog. It can't be dismissed. Play goes on,
and a backup has the unsaved work too. Each mark tries to save all of it again, and the warning goes
once that succeeds. If another tab saves in the meantime, this one never saves over it, so its
warning stays: save a backup, reload, and take that in.

## Seeds

A seed is easy to tell to a friend, since the box under "Start another" forgives its punctuation:

- **Each of these counts as a space:** `-` `–` `—` `_` `.` `,` `!` `?` `"` `“` `”`
- **So does everything that Unicode calls white space,** such as a no-break space.
- **The curly apostrophes `‘` and `’` count as `'`,** which is kept.
- **Every other sign, and every accent, counts as itself.** An accent that's typed as a character of
  its own makes another seed, so `étang` can be two puzzles that look alike in the box.
- **Then it's tidied:** lower case, single spaces, none at either end, and no more than 60 bytes of
  UTF-8. If nothing is left, there's nothing to open.

If the seed that would open isn't exactly what you typed, a line under the box says so. For
`Amber-Otter-42` it says "Opens amber otter 42".

**Only the box forgives.** A seed in a link, a save or a backup keeps its punctuation and its odd
spaces, so a map that was started as `amber-otter-42` is still the same puzzle. Open it from "Go
back to one". Typing its seed now opens amber otter 42, so Maps says to share it by its link.

If the browser won't copy a link, Maps shows it, already selected, until Maps is closed.

## Backups

**Save a backup** downloads one file, such as `endless-pencil-puzzle-2027-01-09.json`, with every
map that has been played here, apart from damaged ones. Maps says when this browser last saved one,
and how many finished districts it has gained since, whether by play or from a backup.

**Open a backup** shows what a file would change, and follows your maps if they change meanwhile.
Nothing changes until you press **Take it in**, which joins the maps seed by seed:

- **A district that's finished in either is finished.** If it's finished in both, it keeps this
  browser's date.
- **Where it's unfinished in both, the fuller sheet is kept,** if it has every mark of the other.
  Only the district's own 64 cells count, and a sheet that has been rubbed out has no marks.
- **Otherwise the sheets clash,** and you choose one. They're never mixed. The choice starts at
  "Keep mine", and goes back to that if another tab changes that sheet before you take it in.
- **A map that changes is left where the backup left it,** in every tab that shows it. Other maps
  stay exactly as they were. A map that isn't here is taken whole, even if it has no marks.
- **It ends the warning on a damaged map,** even if there's nothing new. What was stored stays.
- **It's saved as a mark is, and Undo never takes it back.** If the browser has no room for the
  result, the page says so and takes in nothing.

A file that isn't a backup, is cut short or has a later version is refused whole. Otherwise each map
is judged by itself, and is left out whole, by name, if:

- it's damaged (see below), or has a seed that isn't tidy (see Seeds), whatever its punctuation;
- it names a place, other than the clearing, that can't be reached from its finished clearing, side
  by side, through its own finished districts; or
- it has an unfinished sheet whose shading is already right.

### The file

It's JSON, in UTF-8. Later releases have to go on opening version 1.

    {
      "format": "endless-pencil-puzzle-backup",
      "version": 1,
      "journeys": {
        "heron": {
          "seed": "heron",
          "finished": [[{"x": 0, "y": 0}, "2027-01-01"], [{"x": 1, "y": 0}, "2027-01-02"]],
          "drafts": [[{"x": 0, "y": 1}, ["blank", "clear", "shaded", …]]],
          "latest": {"x": 0, "y": 1}
        }
      }
    }

Each map is filed under its seed. A place is `x` districts east of the clearing and `y` south.
`finished` has each finished district with its date, `drafts` has the sheets, and `latest` is where
the map was left. A sheet is 100 marks, where `clear` is a dot: ten rows of ten, with the district
in the middle, so row 1, column 1 is item 11, counting from 0. The margin round it is ignored, as
is a sheet on a finished district. Two maps that pass under one seed are joined, as in a save.

## If a saved map is damaged

There are two saves, the present one and the first release's, and each map in each is judged by
itself. A map is damaged if it can't be read, has a seed other than the one it's filed under, or
names a place that's too far away. **Too far is more than 1,000,000 districts north, south, east or
west of the clearing.** Getting there takes a million finished districts, which is more than a
browser can save.

- **A damaged map is left out whole.** Its seed opens from the other save's copy if that's sound,
  and otherwise afresh. The other maps open as they were left.
- **The panel warns on that map until a mark is made on it,** or it's taken in from a backup,
  whichever save had the damage.
- **What was stored for it stays in the browser.** It's untouched until the next mark on any map, or
  the next press of Take it in. From then on it's in the present save, which is
  `stet-account/:unsent/atlas` in the browser's local storage. There the list `damaged` has its
  `seed`, and its exact `text`. The first release's save, which is `atlas`, is never changed.
- **A save that can't be split into maps at all** is left out, with a warning until the next mark or
  press of Take it in. If it was the present one, it's then kept beside it, under `atlas.unread`.

## The rules that it keeps

These are proved, for every seed and place, apart from the parts that are called only tested. A
*sheet* is a district's marks, with a margin that shows its neighbors' borders. A *sound* map is one
that isn't damaged.

### Proved about the puzzle

- **The order of visits changes nothing.** A district's cells, clues and grade depend only on the
  seed and its place, and every clue counts the true cells.
- **Every clue has room to be drawn.** It sits in one of its district's own cells, and has that cell
  to itself. It counts that cell and only cells that touch it, and none in a corner neighbor.
- **A district opens only when the solver can finish it** from its own clues and the borders of
  neighbors that you've finished.
- **More borders and right marks never leave the solver stuck.** A gentle district still needs only
  one clue at a time. For the others, nothing is proved about how many comparisons it then takes.
- **The solver never guesses.** Each of its marks is right in every shading that the clues and
  borders allow. So an open district has just one answer, whatever its unknown neighbors hold.
- **You're never stranded.** The clearing is open from the start, and finishing a district opens
  each of its unfinished neighbors that's further from the clearing. An open district stays open
  until it's finished. The search for its clues always ends, and never crashes.
- **The clearing is gentle,** and has a gentle neighbor and a difficult one.
- **Each sign and space in a typed seed counts as Seeds says,** so swapping it for another that
  counts the same never changes the seed.

### Proved about playing

- **Only an open district can be written in,** and it's finished exactly when its shading is right.
  Until then, it keeps the marks that you made. A mark changes no other district and no other map,
  and no move unfinishes a district.
- **A sheet's margin has the true border of each finished neighbor,** and nothing of any other.
- **Hints lead to the end.** An open district has a hint until its sheet is full and right. If any
  marks are wrong, the hint rubs out just those. Otherwise it adds one or more right marks, which
  follow from the sheet and the clues that it points at.
- **Right marks never turn a clue red.** A clue whose cells are all known is red exactly when its
  count is wrong.
- **A closed district's advice works.** Finishing any neighbor that it names would open it, though
  that neighbor may not be open yet.
- **"Show all" aims at every finished district** of a map that's up to 1,000 each way across, and on
  any map at the one nearest to the district in hand. Fitting those in the window, clear of the
  map's buttons, and drawing them so that they can be seen, are only tested.

### Proved about saves

- **A save whose maps are all sound reads back as it was.**
- **Damage to one map costs no other.** Each sound map opens as it was left, and each damaged one's
  text is set aside. No later mark or backup drops that text, and nor does joining the two saves.
- **No save opens a map that has the wrong seed, or a place that's too far away.**
- **A map made by playing is never called damaged,** up to a million finished districts.
- **Taking in the first release's save loses no sound map or finished district,** and finishes no
  other. Where both saves have marks for a district, the present one's are kept.
- **Only four things save anything:** making a mark, taking in a backup, remembering the last seed,
  and remembering the last backup. That each saves just what it should is only tested.

### Proved about backups

- **Taking in a backup costs no finished district or its date.** Nor does it cost a mark on a
  district that stays unfinished, unless you chose the backup's sheet over that very one.
- **Districts, dates and sheets are joined as Backups says,** and maps that aren't in the backup
  stay as they were. Only the maps that are taken in lose their warnings.
- **A preview counts just the districts and sheets that would change,** and asks about just the
  sheets that clash. Drawing it, and counting a sheet's marks, are only tested.
- **Taking in a backup twice in a row changes no map or warning the second time,** unless you choose
  another sheet. If you rub out marks in between, it can bring them back.
- **A backup of maps made by playing is never refused, and restores them exactly** in an empty
  browser. That includes maps joined from such backups, up to a million finished districts each.
- **No map that should be left out gets in,** whatever the file holds. Each map that passes gets in,
  and each other is named. The reason that's given, and refusing a whole file, are only tested. So
  is that the good maps keep all their districts and marks when the file also has a bad one.

### Where the proofs stop

- **Bad files.** If a save or a backup has a bad map, it first has to be split into its maps. That's
  only tested, and so is what becomes of two maps that it files under one seed.
- **Tidying a seed** is only tested, and so is that the page plays only tidy seeds. The rules about
  backups rely on both.
- **The browser's storage** isn't covered. Marks can be lost if it's full, which the page warns of,
  or if two tabs save at the same instant, even on different maps. A browser that's killed may
  forget which map was played last, which is then under Maps.
- **A sound map is believed,** though anyone can edit one in their own browser or in a backup.
- **Time and size.** Nothing is proved about how long the search for clues takes, about running out
  of memory, or about places so far away that a 64-bit number overflows.

### Only tested

- A seed gives the same districts as it always has, and a map from the first release still opens.
  Some 55 districts are pinned, of every grade, and the grades of 3,721 places.
- The seed that Maps says it will open is the one that opens. Adding signs that count as a space,
  between or round a seed's words, gives the same seed.
- A map whose seed has punctuation or a no-break space still opens from "Go back to one", a link or
  a backup. Maps says to share a map by its link exactly when typing its seed wouldn't open it.
- A link that can't be copied is shown whole. test/link.mjs has a real browser's clipboard refuse.
- Marks outlast a browser that's killed. test/crash.mjs kills a real one.
- So does a backup that's been taken in. test/backup.mjs takes in 10,201 districts, allows 3 seconds
  each for that and its preview, and then kills the browser.
- A browser with no room takes in nothing, and goes on saving marks. Other tabs follow a backup,
  Undo can't take it back, and Maps gives the last one's date and the districts since.
- The page warns exactly while it has marks that aren't saved, through random runs of marks,
  backups, other maps and another tab, as the storage fills and empties.
- The sheet has its room, and no button is over a word of the panel, in 120 sizes of window, with a
  mouse and with a touch screen. Those are emulated in Chromium.
- After a reset of the browser's graphics, every canvas is drawn again with no input, and nothing
  that's saved changes. A picture that's being made at the time is refused, and not saved with land
  missing. test/graphics.mjs crashes a real GPU process, and allows 3 seconds.
- A browser makes the same districts as the tests do. That's tried on one or two of each grade.
- A hint's words have the right numbers, colors, rows and columns. A screen reader is told just the
  cells that it would change, in reading order. That's read from the page's markup, and hasn't been
  tried with a real screen reader.
- The cursor hides nothing that a hint draws, and can be seen on each of the hint's cells.
- Just the damaged maps are warned of, each until it's marked or taken in.
- From any one border that faces the clearing, moderate districts take 2 to 4 comparisons, and
  difficult ones 6 or more. The solver, at a district's own grade, can't finish it with no border at
  all. The setter aims for these, and a sample of 48 districts meets them, but a rare one may be
  easier. Over that whole sample, at least a quarter of the clues straddle a border, though a single
  district may have fewer.
- All that the page does with the rules: the drawing, the pointer, the keys, Undo, several tabs, and
  handing the right district to the right sheet. The tests read the canvas back by its pixels.

## Limits that the owner has settled

- **No puzzle changes.** A seed keeps its cells and clues for good.
- **A district never opens without a finished border,** apart from the clearing. It's fine that a
  clever player could solve some without one: about a third of the gentle ones, by comparing clues.
- **A grade describes a district from one border.** A second border may change the effort.
- **A map in a backup that passes is believed.** Nothing shows that its districts were really
  solved, or on those dates, and anyone can edit the file.
- **A tab that saves before it hears of another tab's save may lose marks.** All maps share one
  save, so this can happen when two tabs save within some 20 milliseconds.

## Known faults

- After a zoom by the keys, S can mark a cell that's out of sight.
- With reduced motion, a double click on a district also marks a cell.
- "Show all" is grayed at the furthest zoom, though it works.
- Neither Maps nor saving a backup names a damaged map. In a short window its warning needs
  scrolling to.
- A stray tap on a neighbor empties Undo, which makes "Rub it all out" final.
- Maps records a backup even if the browser refused the download.
- After a reload, Back to the bare address keeps the newer map.
- "Days played" counts only days with a finished district.
- In some windows, such as 1024 by 700, a zoom button clips the corner of one border cell.
- If the worker's script stalls, the panel stays at "Sharpening the pencil…".

## Choices where the brief was silent

- The clearing is the first puzzle, and isn't given. Its clues stay inside it.
- Clues are set so that any one border that faces the clearing is enough. Coming round from the far
  side is hardly ever enough: one far border opened the district in 7 of 2,160 tries. Otherwise the
  panel says which neighbor to finish.
- No clue reaches a district that only touches at a corner, and a neighbor's cells can't be marked.
- Undo is for the district in hand. It's emptied by leaving that district, by a reload, or by
  marks in it from another tab or a backup.
- A held key only repeats if it moves, zooms, undoes or redoes.
- On a small, squarish screen the buttons that zoom in and out are hidden over a sheet, since they
  would cover its border. They come back with "Show all".
- In any window from 320 by 200 up, a sheet opens whole, with its margin and cells of 18 pixels or
  more. The panel gives way: in a small window it's a narrow column that scrolls, and in the
  smallest the title is hidden.
- A stroke is dropped if the sheet moves from under it, as when the window changes size.
- There's no timer, score or streak. The page is always light, like paper.

## The code

| In site/src | What's there |
|-|-|
| rules/ | Seeds, the land, clues, solver, setter, journey, atlas, filing, backups and hints, with claims. No vars or views |
| paint/ | Everything that's drawn on a canvas |
| shelf | The saved maps, and the two functions that change them |
| game, survey, desk, cursor, camera, travel | The page's state |
| pointer, keys | Input |
| app, board, panel, tools, unsaved, maps, backups, preview, help | The views |

Saved maps hold no cells or clues, so any change to how those are made would break them. The pins in
district.tests catch that, so never update them to make a change pass.

The first release saved in another of the browser's areas, which the page still reads and never
changes. Going back to that release would hide later play, until this one is restored. A release
that doesn't know the list `damaged` drops it when it saves, and leaves a copy of the save that had
it under `atlas.replaced`.

The page uses Stet's look, icons, dialog, toasts, tooltips, shortcuts and the file button of uploads,
with extra/gestures, extra/undo and the buttons of extra/zoomable. It leaves `Zoomable` itself, which
is for a picture that has edges, and menus, since there are too few commands to need one. It leaves
the queue of uploads, since nothing is sent, and extra/data_table, since a preview is a list of maps
with questions under them, and has nothing to sort or filter.
