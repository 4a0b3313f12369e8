# Reviews

## 2027-01-09, of commit 2d94cc6

Two bugs were seen, both in "Show all". Neither loses data, and no proved rule was broken.

### What was tried

All of it was on the built site, in a real Chromium, at 1280 by 800 unless it says otherwise.

- **The proved rules.** 48 districts of every grade, on four seeds, were read off the page and
  checked by a separate solver. Each had true clues, true borders and just one answer. Hints alone
  finished them all, and none of those 1,405 hints made a wrong mark.
- **Seeds.** Some 45 odd ones, such as `c++`, `%41`, `__proto__`, emoji and control characters. Most
  went through the box, a copied link, a reload and a backup into another browser.
- **Backups** that were cut short, doubled, deeply nested, in UTF-16, opened twice or full of bad
  maps, and dates from the year 0 to 9999.
- **Saving,** with two tabs, a frozen tab, Back from another page, a killed browser, storage that's
  full or blocked, and a damaged save.
- **Input:** keys in dialogs, held keys, Caps Lock, a Russian layout, a drag that ends on the panel,
  and pinches on an emulated phone.
- **Size.** With 10,201 districts a mark takes about 0.1 seconds, painting the whole map 27, and
  saving its picture 21.

### Bugs

**1. "Show all" shows blank paper, or only part of the land, once a map is long.**

- **Input:** on heron, finish the clearing, 260 districts due east, and then 260 due south. That's
  521 districts, or 17 months at one a day. I took them in from a backup, with `finished` from
  (0, 0) to (260, 0) to (260, 260). Press "Show all", or M from an open sheet.
- **Right answer:** the finished land is in view, or at the very least some of it. The button says
  so, and SPEC.md has a map with no outer edge, which is played every day.
- **What it did:** the canvas is one flat color, with no district on it, and it can't be zoomed out
  any further. With 365 districts due east, it shows the middle of the strip, and leaves out both
  the clearing and the district in hand.

**2. "Show all" looks disabled just when the map is zoomed furthest out.** This one is small.

- **Input:** on heron, finish the clearing. Press "Zoom out" six times, or pinch all the way out.
- **Right answer:** "Show all" is offered, since the land is now a speck and that's the way back.
- **What it did:** it's grayed, and has `aria-disabled="true"`. Pressing it still works.

### For the owner to decide

Each was seen, and could hurt a player, but is a known gap or may be deliberate.

1. **A full browser warns only once.** Fill local storage, make a mark on a new map, and dismiss
   "Your changes couldn't be saved on this device." A minute later, finish the clearing. It's counted
   with no new warning, and is gone after a reload. Should the warning stay while work is unsaved?
2. **A seed that looks right can open another puzzle, with no line under the box.** In
   `amber otter 42`, 1 east is Fern Mere. It's Bell Lea if the first space is a no-break one, as
   pasted text can have, and Holly Pass with a phone's `…` at the end. `étang` is two puzzles, by
   whether its accent is a character of its own. The rule allows all of these.
3. **A damaged map just vanishes from "Go back to one".** The warning is only on that map, so a
   player who doesn't remember its seed is never told. A backup leaves it out without a word too.
4. **Taking in an old backup again brings back marks that were rubbed out since,** with no choice,
   as the fuller sheet wins. The preview only says "1 sheet would change", and Undo can't reverse it.
5. **A killed browser can reopen in the wrong place.** Killed 2.5 seconds after a mark, it once
   opened another map, and once the right map at the clearing, and not 1 north where the mark was.
   No mark was lost. README.md names the first case only.
6. **Two tabs that save at the same instant lose marks silently, even on different maps.** Of 16
   marks made in pairs, 7 were lost, and none when they were 50 milliseconds apart. The owner has
   settled this, and one person could hardly do it.

## 2027-01-09, a second review, of commit 4a583f5

The code is as it was for the review above, and this one looked elsewhere. Five more bugs were seen,
all in the layout, the drawing or the input. None loses data, and no proved rule was broken.

### What was tried

Apart from the setter, it was on the built site, in a real Chromium, at 1280 by 800 unless it says
otherwise. Phones and zoomed windows were emulated, by their sizes.

- **The setter,** natively, on 6,000 districts of 600 seeds, out to 999,999 away. None panicked or
  hung. Five took fewer comparisons than their grade aims for, and two could be solved with no border.
- **The browser:** windows from 320 by 200 up, dark mode, reduced motion, six time zones and locales,
  a change of day in an open tab, a reset of the graphics, and a worker that's missing or stalls.
- **Doing things twice, or midway:** double clicks and taps, keys after a button has gone, the mouse
  and keys together, Back after a reload, and closing Maps while a picture is painted.
- **Files:** pictures of up to 1,000 districts, a refused download, and a backup of 100 maps with 400
  clashes, whose preview took a quarter of a second.
- **Some 19,000 random presses, drags, keys and resizes,** by mouse and by touch. None raised an
  error or lost a district.

### Bugs

**1. In a small window that's wider than it's tall, the puzzle is a sliver, or isn't there.**

- **Input:** open heron at 412 by 380, which is about half of a phone's split screen. Or open it at
  320 by 200, which is 1280 by 800 zoomed to 400%.
- **Right answer:** a sheet that can be read and played. README.md provides for "a small, squarish
  screen", and someone who zooms in needs the clues larger.
- **What it did:** the panel keeps 344 pixels. At 412 by 380 the canvas is 67 wide, so a cell is 6,
  and the zoom buttons lie over the panel's words. At 360 by 340 it's 15 wide. At 320 by 200 it's 0
  wide, and the page doesn't scroll to it.

**2. After the browser's graphics are reset, the canvas is blank, and then the landscape is missing.**

- **Input:** on heron, with some districts finished, press "Show all". Then restart the GPU process,
  as a driver's reset does. I sent DevTools' `Browser.crashGpuProcess`, with the canvas accelerated by
  `--enable-gpu --use-gl=angle --use-angle=swiftshader --enable-unsafe-swiftshader
  --ignore-gpu-blocklist --enable-gpu-rasterization`.
- **Right answer:** the map is drawn again, since the browser gives the canvas back, and says so with
  `contextrestored`. SPEC.md says that finished districts are a colored landscape.
- **What it did:** eight seconds later the canvas was still empty. A drag brought back the puzzles,
  but all five finished districts were bare paper with a name on it. A reload mends it.

**3. A hint speaks of a red ring that can't be seen, if the keys' cursor is on the wrong mark.**

- **Input:** on heron, in an empty browser, press the right arrow, S and H. That's the usual way to
  ask about a mark that was just made with the keys.
- **Right answer:** row 1, column 1 is ringed in red, since the panel says "The mark that's ringed in
  red is wrong."
- **What it did:** the canvas has no pixel of that red. The cell has just the cursor's usual amber
  ring, and the red one appears once the cursor moves away.

**4. After a zoom by the keys, S marks a cell that's out of sight.** This one is small.

- **Input:** on heron, in an empty browser, rest the mouse on row 1, column 1. Press +, wait for the
  zoom, and press S.
- **Right answer:** it marks the cell that's now under the mouse, or brings the other into sight, as
  it does when the arrows chose the cell.
- **What it did:** it shaded and saved row 1, column 1, which is off the screen. The mark is wrong,
  and only the panel shows that one was made.

**5. With reduced motion, a double click on a district makes a mark in it.** This one is small.

- **Input:** turn on `prefers-reduced-motion`, finish heron's clearing, and double-click the middle
  of 1 east on the map.
- **Right answer:** it opens with no marks, as it does without that setting.
- **What it did:** it opened with row 5, column 8 shaded and saved, a cell that was never aimed at.

### For the owner to decide

Each was seen, and could hurt a player, but is a known gap or may be deliberate.

1. **On a phone, a damaged map's warning can be out of sight, and the first mark ends it.** It's at
   the foot of the panel, which has to be scrolled. At 360 by 640 only the tops of its letters show,
   and at 844 by 340 none of it does. The player just sees an empty clearing.
2. **Maps says that a backup was saved when the download was refused.** With downloads denied, there
   was no file, and it said "This browser last saved a backup on Jan 9, 2027, and has gained 0
   finished districts since." A player could clear their browser on the strength of that.
3. **One stray tap makes "Rub it all out" final.** It doesn't ask first. At 390 by 844, a tap above
   the sheet's margin then turns to a neighbor, even a closed one, and that empties Undo.
4. **Back doesn't return to the earlier map after a reload.** Play at the bare address, press
   "Surprise me", reload, and go Back. The new map stays, and the earlier one is only under Maps.
5. **"Days played" leaves out a day with marks but no finished district,** so someone who spends
   three days on a mountain is credited with one.
6. **If the worker's script stalls, there's no puzzle.** After 20 seconds the panel still said
   "Sharpening the pencil…". If that script is simply missing, the page manages without it.
7. **README.md reads as if nearly every district has a quarter of its clues on a border.** In 663 of
   the 6,000, fewer did, though each had some. Its test only counts over the whole sample.
