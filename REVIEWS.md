# Reviews

## 2027-01-09, of commit 2d94cc6

Two bugs were seen, both in "Show all". Neither loses data, and no proved rule was broken.

### What was tried

All of it was on the built site, in a real Chromium, at 1280 by 800 unless it says otherwise.

- **The proved rules.** 48 districts of every grade, on four seeds, were read off the page and
  checked by a separate solver. Each had true clues, true borders and just one answer. Hints alone
  finished them all, and none of those 1,405 hints made a wrong mark.
- **Seeds.** Some 45 odd ones, such as `c++`, `%41`, `__proto__`, emoji and control characters. Most
  went through the box, a copied link, a reload and a backup into another browser.
- **Backups** that were cut short, doubled, deeply nested, in UTF-16, opened twice or full of bad
  maps, and dates from the year 0 to 9999.
- **Saving,** with two tabs, a frozen tab, Back from another page, a killed browser, storage that's
  full or blocked, and a damaged save.
- **Input:** keys in dialogs, held keys, Caps Lock, a Russian layout, a drag that ends on the panel,
  and pinches on an emulated phone.
- **Size.** With 10,201 districts a mark takes about 0.1 seconds, painting the whole map 27, and
  saving its picture 21.

### Bugs

**1. "Show all" shows blank paper, or only part of the land, once a map is long.**

- **Input:** on heron, finish the clearing, 260 districts due east, and then 260 due south. That's
  521 districts, or 17 months at one a day. I took them in from a backup, with `finished` from
  (0, 0) to (260, 0) to (260, 260). Press "Show all", or M from an open sheet.
- **Right answer:** the finished land is in view, or at the very least some of it. The button says
  so, and SPEC.md has a map with no outer edge, which is played every day.
- **What it did:** the canvas is one flat color, with no district on it, and it can't be zoomed out
  any further. With 365 districts due east, it shows the middle of the strip, and leaves out both
  the clearing and the district in hand.

**2. "Show all" looks disabled just when the map is zoomed furthest out.** This one is small.

- **Input:** on heron, finish the clearing. Press "Zoom out" six times, or pinch all the way out.
- **Right answer:** "Show all" is offered, since the land is now a speck and that's the way back.
- **What it did:** it's grayed, and has `aria-disabled="true"`. Pressing it still works.

### For the owner to decide

Each was seen, and could hurt a player, but is a known gap or may be deliberate.

1. **A full browser warns only once.** Fill local storage, make a mark on a new map, and dismiss
   "Your changes couldn't be saved on this device." A minute later, finish the clearing. It's counted
   with no new warning, and is gone after a reload. Should the warning stay while work is unsaved?
2. **A seed that looks right can open another puzzle, with no line under the box.** In
   `amber otter 42`, 1 east is Fern Mere. It's Bell Lea if the first space is a no-break one, as
   pasted text can have, and Holly Pass with a phone's `…` at the end. `étang` is two puzzles, by
   whether its accent is a character of its own. The rule allows all of these.
3. **A damaged map just vanishes from "Go back to one".** The warning is only on that map, so a
   player who doesn't remember its seed is never told. A backup leaves it out without a word too.
4. **Taking in an old backup again brings back marks that were rubbed out since,** with no choice,
   as the fuller sheet wins. The preview only says "1 sheet would change", and Undo can't reverse it.
5. **A killed browser can reopen in the wrong place.** Killed 2.5 seconds after a mark, it once
   opened another map, and once the right map at the clearing, and not 1 north where the mark was.
   No mark was lost. README.md names the first case only.
6. **Two tabs that save at the same instant lose marks silently, even on different maps.** Of 16
   marks made in pairs, 7 were lost, and none when they were 50 milliseconds apart. The owner has
   settled this, and one person could hardly do it.
