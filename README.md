# The Scribe's Taut String

A puzzle in fifteen clay tablets. You're a student in Sumer, with a string and nothing to measure
with, and your homework is to divide fields exactly: find a center, halve an inheritance, mark a
seventh of a bank. The exercises are invented.

- **Press a line** through two marks. Drag between them, tap them in turn, or type their letters.
- **Each crossing is a new mark** to build on. Zoom in if they get crowded.
- **Hand in** a mark, or your last line. If it's exact, the tablet is baked and goes on your shelf.
  If not, the master says what's wrong with it, and a thumb flattens it.
- **Meet the target** number of lines to earn his seal. If you're stuck, take a hint, or watch him
  do it a line at a time.

It's written in Stet, whose pages are experimental. It has been tried only in Chromium.

    stet run --watch    # serves it at http://127.0.0.1:8080, with Node 22.15 or later
    stet prove          # proves the claims
    stet test           # runs the tests, some of them in Chromium
    stet release        # writes the site to site/dist

## The rules that it keeps

The brief left these open, so they were decided here:

- A pressed line runs right across the tablet. A field's bank stops at its corners. A crossing
  counts if it's on or inside the ruled frame.
- The same line can't be pressed twice, and the clay holds 16. That keeps the fractions, which have
  no limit, quick to work with. The longest target is 7.
- Nothing passes until it's handed in, and any exact construction passes, not just the master's.
- Undo can bring back clay that you flattened yourself, but not an attempt that failed.
- Every exercise is open from the start, and hints and replays cost nothing.
- The browser keeps your shortest construction for each exercise, and your unfinished lines. Saved
  constructions are pressed and judged again when they're loaded.

### Proved

These hold for every input, in any call that returns. The claims are in site/src/rules.

- **A line goes only through two distinct points that are already marked.** It's accepted whenever
  it does, unless it's there already or the clay is full. A refused line changes nothing.
- **Every crossing gets a mark, and nothing else does.** A new mark is exactly on the new line and
  on an earlier line or bank. No mark moves, and no two are in the same place. Reducing a fraction
  uses a library's gcd that isn't proved, so that division is checked on every call.
- **A near miss never passes.** A mark passes if and only if it's exactly the asked part of the way,
  and only one point is. A canal passes if and only if it's exactly parallel and through its point.
  A fence passes if and only if it goes through its gate, where there is one, and the share worked
  out for each plot is exactly the asked fraction. Working out that share is only tested.
- **A tablet is baked if and only if the answer handed in passes.** Picking that mark or last line
  off the tablet is only tested. Once it's judged, no line can be pressed, undone or redone on it,
  and the thumb leaves wet clay with no lines.
- **Putting a tablet on the shelf records its construction,** unless a shorter correct one is found
  there, and never disturbs another exercise's. Saving the shelf in the browser is only tested.

### Only tested

- **Each target comes from a construction that the page replays.** The target is just the length of
  that construction. Tests replay all fifteen, by the rules and on the page, and see them pass.
- No exercise has a shortcut of three lines or fewer. Beyond that, the tests don't show that a
  target is the least possible, and the page has a word of praise for anyone who beats one.
- Shares of land are compared with figures worked out by hand, and with counting grains of sand.
- Page tests cover dragging, touch, keys, zoom, undo, saving, two tabs, forged saves, the master's
  verdicts and what's drawn. The drawing uses floats, which no rule reads.

The sounds and the animations aren't tested, and nor is the wording of the hints and explanations.

## The code

| In site/ | |
|-|-|
| src/rules | Exact geometry, the tablet, the judge and the kiln, with no vars or views |
| src/lessons | The exercises, each with the master's construction |
| src/picture | The drawing of a tablet |
| src/work.stet, src/saved.stet | The work in hand, and what the browser keeps |
| the rest of src, and styles | The page |

Of Stet's parts, it uses the look, icons, dialog, shortcuts, extra/zoomable and extra/undo. It leaves
out extra/gestures, since zoomable already pans and pinches, and tooltips, since the buttons either
have words on them or are the usual icons for sound, help and zoom.
