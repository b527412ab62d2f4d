# Reviews

## 2027-01-09, of 3d147a3, after "Rub out"

Two bugs were found, both in zooming by a gesture. No wrong verdict, mark or rubbing out was found.

### Bugs

Places are in the tablet's units, 24 across and 18 down. The phone is Chromium at 390 by 800, with
an emulated touch screen.

**1. A pinch with a finger near a mark doesn't zoom, and can press a line or change the answer.**

- **Input:** On a phone, open Two Heirs and press AC and BD. Put one finger on bare clay at (14, 13),
  and then a second on the center F, at (12, 9). Spread them to (16, 17) and (10, 4), and lift both.
- **Right:** The tablet zooms, and still has AC and BD. README.md says to zoom in if the marks get
  crowded, that the zoomable part pinches, and that zooming isn't a move.
- **Seen:** It doesn't zoom. The line FE is pressed, chosen and saved, so it says "3 lines, target
  3", and anything that Redo had is gone. With the fingers put down in the other order, nothing is
  pressed, but it doesn't zoom either.
- **How often:** On The Sluice after the ticket's case 4, AC BD EF CE DE HI KF AM AO, there were 30
  random pinches about the middle of the field, from 60 to 160 pixels wide. None zoomed, four chose
  a fence, and one pressed a tenth line. On fresh clay, the same 30 all zoomed. So it fails just
  where zooming is needed. The zoom buttons work.

**2. Zooming in by a pinch or a double click ends the question of which line to rub out.**

- **Input:** On Two Heirs, press ED, AC, BD and EG, and use "Rub out". On a phone, pinch on bare clay
  from (17, 8.5) and (20, 11.5) to (14, 5.5) and (23, 14.5). Or with a mouse, double-click (17, 9).
- **Right:** It zooms, and still asks "Which line shall I rub out?", as it does after the "Zoom in"
  button. README.md says "Zooming, a hint and the instructions aren't moves", and turns down a menu
  because it would "close when the player zooms in to look for the stray".
- **Seen:** It zooms, and the question and its buttons are gone. The same pinch also lets go of a
  pinned string: press AC and BD, tap F and pinch, and F is no longer pinned.

### For the owner to decide

README.md tells of each of these. Each was tried, and could hurt a player.

- **Not every line can be rubbed out,** though the ticket says that picking one does so. On Two
  Heirs, press AC, BD and EF, and AC is offered and then refused. This is the open question in
  README.md. Strays put among the master's lines could all be rubbed out, the latest first.
- **Flatten doesn't ask first,** and after a reload Undo can't bring the lines back. After a rubbing
  out and a reload, Undo takes away the last line, where before the reload it restored the stray.
- **A wrong answer in one tab wipes that exercise's wet lines in every other,** with no word there.
- **With the browser's storage full, new lines on an exercise that's already baked are lost on
  leaving it.** Bake The Well, fill the storage and bake Two Heirs. Take fresh clay on The Well, press
  AB and AC, look at another tablet and come back. The lines are gone, though an unbaked exercise
  keeps its own.
- **A tablet that's "baked and kept" can be lost,** in three ways:
  - Chromium was killed two seconds after The Well was sealed, and came back without it.
  - Two tabs baked different exercises in the same millisecond, and one was lost, ten times in ten.
  - Six Cousins was sealed, and then The Well was baked in the version from before "Many heirs"
    (9220725). Back in this version, Six Cousins was fresh clay.

### What else was tried

All of this was on the built page, in Chromium, and nothing was wrong.

- On all twenty tablets, the master's lines were pressed with random strays among them. The strays
  were rubbed out, and the answer was handed in. Each was sealed, and stayed so after a reload.
- 1,200 random moves in two tabs, over all twenty tablets: pressing, choosing, rubbing out, Undo,
  Redo, Flatten and reloading. After each, both tabs' marks, names and choice matched a separate
  model in exact fractions. That took in 212 lines rubbed out, and 12 refusals.
- Full clay with up to 123 marks, and fractions of 2,000 digits. The slowest move took 1.1 seconds,
  to judge 16 fences that left 105 shares.
- Double taps and double clicks on "Rub out" and "Hand in", Escape from "How to play" while the
  question is open, and the keys after the only line is rubbed out.

## 2027-01-09, of f0eb1a9, a second look

Three more bugs were found, all in the page and none in the rules. The code is the same as in the
review above, so its two bugs stand. All of this was on the built page in Chromium, and the phones
are emulated.

### Bugs

**1. Using Redo twice can hand in the tablet, and lose all of its lines.**

- **Input:** On The Temple's Share, at 1280 by 800 or on a phone at 390 by 800, press AB, BC, CD, AC,
  BD, EF, BG, CE and AJ, which is a correct answer. Undo twice. Click the middle of Redo, wait a
  second, and click again without moving.
- **Right:** All nine lines are back and still wet, as they are after Ctrl+Shift+Z twice, and AJ can
  be baked. README.md says that Redo reverses Undo, and the player never meant to hand anything in.
- **Seen:** The first click moves the buttons down 48 pixels, and "Hand in line CE" takes Redo's
  place. The second hands that in, and the master frowns. Undo can't bring the lines back, and after
  a reload it says "0 lines".
- **How often:** Redoing ten lines without moving the pointer lost them in 15 tries of 16, at four
  sizes of window and with 0.15 to 0.7 seconds between clicks. It takes a Redo past the seventh line,
  or the sixth at 360 pixels wide. The Fish Pond does it too. Undo moves in the same way, but there
  the next click only lands on "Hint".

**2. On a phone held sideways, the tablet can fill the screen, and a swipe on it doesn't scroll.**

- **Input:** On a phone at 800 by 360, open Six Cousins and scroll down 240 pixels, so that A is near
  the top. Tap A. B and C are below the screen, so swipe up on bare clay to reach them.
- **Right:** The tablet fits the screen, or the swipe scrolls to the rest of it and to the buttons.
  The ticket asks for a page that works by touch and fits a phone.
- **Seen:** The tablet is 585 pixels tall, and no button or task is in view. Swiping up or down moves
  nothing, and lets go of the string. Only a swipe in the 24-pixel margin at either side scrolls. A
  and B are too far apart to be on the screen together. The swipes fail at 667 by 375 and 740 by 360
  too. At 844 by 390 the tablet fits.

**3. With the storage full, the page can say that a tablet stays on the shelf when it isn't saved.**

- **Input:** Fill the browser's storage. On Two Heirs, press AC, BD and EF, and hand in. Take fresh
  clay, press AC, BD, EF and AB, choose EF, and hand in. Reload.
- **Right:** The second verdict warns that the shelf couldn't be saved, as the first does. README.md
  says "If the browser can't save the shelf, the page says so".
- **Seen:** The second says "Exact, but your 3-line tablet stays on the shelf", with no warning.
  After the reload, Two Heirs is fresh clay.

### For the owner to decide

- **Wet lines that can't be saved get no warning.** On Two Heirs, press AC, fill the storage, and
  press BD and EF. Nothing is said, and after a reload only AC is there. README.md promises a warning
  just for the shelf.
- **A drag that's let go outside a zoomed tablet can press a line to a mark that's out of sight.** On
  Two Heirs at 1280 by 800, zoom in once, drag from C and let go over "Tablet 2 of 20". That presses
  CB, where unzoomed a drag off the tablet presses nothing. Undo takes it back.

### What else was tried

- 357 answers, right and wrong, were typed and handed in over all twenty tablets, with every fault
  that the master finds in a division. Each verdict, with its figures, matched a separate model in
  exact fractions.
- About 490 clicks and taps on marks, at each zoom and after panning. One click pinned nothing, and
  that couldn't be made to happen again. The rest pinned the right mark.
- Shift+Enter with the focus on a mark or on Flatten, keys after the focused button is disabled,
  tabbing through the marks while zoomed, and double clicks on the other buttons.
- Back and Forward, a page restored from the browser's back cache after another tab's work, malformed
  addresses, and blocked storage.
- Windows from 320 pixels wide, and forced colors.
