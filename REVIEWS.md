# Reviews

## 2027-01-09, of 3d147a3, after "Rub out"

Two bugs were found, both in zooming by a gesture. No wrong verdict, mark or rubbing out was found.

### Bugs

Places are in the tablet's units, 24 across and 18 down. The phone is Chromium at 390 by 800, with
an emulated touch screen.

**1. A pinch with a finger near a mark doesn't zoom, and can press a line or change the answer.**

- **Input:** On a phone, open Two Heirs and press AC and BD. Put one finger on bare clay at (14, 13),
  and then a second on the center F, at (12, 9). Spread them to (16, 17) and (10, 4), and lift both.
- **Right:** The tablet zooms, and still has AC and BD. README.md says to zoom in if the marks get
  crowded, that the zoomable part pinches, and that zooming isn't a move.
- **Seen:** It doesn't zoom. The line FE is pressed, chosen and saved, so it says "3 lines, target
  3", and anything that Redo had is gone. With the fingers put down in the other order, nothing is
  pressed, but it doesn't zoom either.
- **How often:** On The Sluice after the ticket's case 4, AC BD EF CE DE HI KF AM AO, there were 30
  random pinches about the middle of the field, from 60 to 160 pixels wide. None zoomed, four chose
  a fence, and one pressed a tenth line. On fresh clay, the same 30 all zoomed. So it fails just
  where zooming is needed. The zoom buttons work.

**2. Zooming in by a pinch or a double click ends the question of which line to rub out.**

- **Input:** On Two Heirs, press ED, AC, BD and EG, and use "Rub out". On a phone, pinch on bare clay
  from (17, 8.5) and (20, 11.5) to (14, 5.5) and (23, 14.5). Or with a mouse, double-click (17, 9).
- **Right:** It zooms, and still asks "Which line shall I rub out?", as it does after the "Zoom in"
  button. README.md says "Zooming, a hint and the instructions aren't moves", and turns down a menu
  because it would "close when the player zooms in to look for the stray".
- **Seen:** It zooms, and the question and its buttons are gone. The same pinch also lets go of a
  pinned string: press AC and BD, tap F and pinch, and F is no longer pinned.

### For the owner to decide

README.md tells of each of these. Each was tried, and could hurt a player.

- **Not every line can be rubbed out,** though the ticket says that picking one does so. On Two
  Heirs, press AC, BD and EF, and AC is offered and then refused. This is the open question in
  README.md. Strays put among the master's lines could all be rubbed out, the latest first.
- **Flatten doesn't ask first,** and after a reload Undo can't bring the lines back. After a rubbing
  out and a reload, Undo takes away the last line, where before the reload it restored the stray.
- **A wrong answer in one tab wipes that exercise's wet lines in every other,** with no word there.
- **With the browser's storage full, new lines on an exercise that's already baked are lost on
  leaving it.** Bake The Well, fill the storage and bake Two Heirs. Take fresh clay on The Well, press
  AB and AC, look at another tablet and come back. The lines are gone, though an unbaked exercise
  keeps its own.
- **A tablet that's "baked and kept" can be lost,** in three ways:
  - Chromium was killed two seconds after The Well was sealed, and came back without it.
  - Two tabs baked different exercises in the same millisecond, and one was lost, ten times in ten.
  - Six Cousins was sealed, and then The Well was baked in the version from before "Many heirs"
    (9220725). Back in this version, Six Cousins was fresh clay.

### What else was tried

All of this was on the built page, in Chromium, and nothing was wrong.

- On all twenty tablets, the master's lines were pressed with random strays among them. The strays
  were rubbed out, and the answer was handed in. Each was sealed, and stayed so after a reload.
- 1,200 random moves in two tabs, over all twenty tablets: pressing, choosing, rubbing out, Undo,
  Redo, Flatten and reloading. After each, both tabs' marks, names and choice matched a separate
  model in exact fractions. That took in 212 lines rubbed out, and 12 refusals.
- Full clay with up to 123 marks, and fractions of 2,000 digits. The slowest move took 1.1 seconds,
  to judge 16 fences that left 105 shares.
- Double taps and double clicks on "Rub out" and "Hand in", Escape from "How to play" while the
  question is open, and the keys after the only line is rubbed out.
