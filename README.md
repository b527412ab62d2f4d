# The Scribe's Taut String

A puzzle in twenty clay tablets. You're a student in Sumer, with a string and nothing to measure
with, and your homework is to divide fields exactly: find a center, halve an inheritance, mark a
seventh of a bank, share a field among six. The exercises are invented.

- **Press a line** through two marks. Drag between them, tap them in turn, or type their names,
  such as A, or B2 on a crowded tablet.
- **Each crossing is a new mark** to build on. Zoom in if they get crowded.
- **Rub out a stray line,** and it no longer counts. The rest of your work stays.
- **Choose a line,** or several fences, by their buttons or by stretching the string along them.
- **Hand in** a mark, or what you chose. If it's exact, the tablet is baked and goes on your shelf.
  If not, the master says what's wrong with it, and a thumb flattens it.
- **Meet the target** number of lines to earn his seal. If you're stuck, take a hint, or watch him
  do it a line at a time.

It's written in Stet, whose pages are experimental. It has been tried only in Chromium.

    stet run --watch    # serves it at http://127.0.0.1:8080, with Node 22.15 or later
    stet prove          # proves the claims
    stet test           # runs the tests, some of them in Chromium
    stet release        # writes the site to site/dist

## Limits

- Undo can't bring back flattened clay or a rubbed-out line after you leave the exercise, or reload
  the page.
- The shelf is in the browser's ordinary storage, where Stet's guide says that a killed browser can
  lose its last minute of saves. That storage has no lock either, so if two tabs save within a few
  milliseconds of each other, one save may be lost.
- The tablet zooms to eight times its size, and stray lines can put two marks under a pixel apart
  even then. A tap chooses the nearest mark, and the keyboard can choose any.
- A swipe that starts on the tablet scrolls the page only as far as the finger goes, and doesn't
  coast. One that starts near a mark drags the string instead.
- Your own lines can crowd marks without limit, so letters may overlap there.
- The version from before "Many heirs" drops the chosen lines when it saves. So going back to it, or
  playing in a tab that still runs it, can unbake any tablet whose answer isn't a mark or its last
  line.

## The rules that it keeps

The brief left these open, so they were decided here:

- A pressed line runs right across the tablet. A field's bank stops at its corners. A crossing
  counts if it's on or inside the ruled frame.
- The same line can't be pressed twice, and the clay holds 16. That keeps the fractions, which have
  no limit, quick to work with. The longest target is 8.
- Nothing passes until it's handed in, and any exact construction passes, not just the master's.
- A wrong mark is told how far it is along the way that the task names. The Well names none, so
  there it's told only that it isn't the center.
- Undo can bring back clay that you flattened yourself, until you leave the exercise or another tab
  changes it. It can't bring back an attempt that failed.
- Every exercise is open from the start, and hints and replays cost nothing.
- The browser keeps your shortest construction for each exercise, and your unfinished lines. Saved
  constructions are pressed and judged again when they're loaded.
- An exercise has one wet tablet, however many tabs it's open in, and each tab follows the others.
  A tab that was frozen catches up at its first move, and that move is dropped, unless it bakes.
- **The page never says that a tablet is kept, or stays on the shelf, when it couldn't be saved.**
  A correct verdict says that the shelf couldn't be saved if and only if the browser doesn't have
  the tablet that the shelf holds for that exercise.
- If the browser can't save the shelf, the page tries again at each move. Until then it leaves a
  baked exercise's wet lines as it had saved them, so that they can be handed in again.
- Once there's room, a tab's next move adds what it baked to whatever other tabs have shelved. Of
  two tablets for one exercise, the one with fewer lines stays, and on a tie the one saved last.
  That move saves the tab's wet lines too, unless another tab has since changed that exercise's.

Hands and screens:

- **Using Undo or Redo again in the same spot never does anything else.** Neither moves as it's
  used, in any window, so the lines' buttons and the question come below them.
- **A pinch changes only what you see.** Two fingers on the tablet zoom it, wherever they land. Once
  a second finger is on the screen, even off the tablet, nothing is pressed or chosen until the
  tablet is clear of fingers. The question and the string stay as they were.
- **No way of zooming ends the question.** Nor does a click or a tap on bare clay, which lets go of
  the string at any zoom. So a double click lets go of it too.
- In any window from 568 by 320 up, the whole unzoomed tablet fits on the screen. On a phone held
  sideways, the task and the buttons scroll beside it.
- A finger's swipe on bare clay scrolls the page, or pans the tablet if that's zoomed. Either leaves
  the string pinned.

Choosing lines, and dividing a field among many heirs:

- **A division is baked if and only if** its fences all cut the field, and leave just the asked
  number of shares, exactly equal, each with what the task promises it. The order of choosing never
  matters.
- **What's judged, baked and found again on the shelf is just the lines that you chose,** and each is
  a line on that tablet.
- Where the answer is a line or fences, a line is chosen by its button, or by stretching the string
  along it again, even on full clay. Either lets go of the string. Choosing costs no line, isn't a
  step for Undo, and can't be done once the tablet is judged.
- Where the answer is one line, just one is chosen, and any change to the lines chooses the last.
  Where it's fences, choosing again unchooses, and a line that's new or brought back is unchosen.
- The choice is saved with wet lines and baked tablets. A save from before there was a choice has
  its last line chosen. A tab that follows only another's choice keeps its own Undo and Redo.
- A fence runs right across, and each piece of the field that the fences leave is a share. A share
  reaches a mark on its edge or corner. All pressed lines count toward the target.
- The master gives the first fault of these: a fence that doesn't cut the field (the earliest
  pressed), the number of shares, the smallest share, the mark to reach, a fence through a palm, and
  a share with no palm. Running along a bank or touching a corner isn't cutting.
- Judged shares have two tints, and those on the two sides of a fence always differ. Shares that
  meet only at a point may have the same.

Rubbing out a line:

- **Rubbing out a line takes away no other line,** and never moves a line or a mark that stays. The
  clay is left as if the other lines had been pressed without it, in the same order.
- **Undo straight afterward brings back the very lines, marks and letters.** It's one step.
- **A line that a later one needs has to stay, and lines are never reordered.** Such a line is
  offered, but picking it is refused, and the page names the line that needs it. That's so even if a
  still later line would make the missing mark again.
- It's refused if and only if, without it, some later line wouldn't have had two marks to go through
  when its turn came. Any two will do. A refusal only lets go of the string, and ends the question.
- A line's name follows its two marks. If one of them wouldn't have been there yet, the earliest
  other mark on the line takes its place.
- A fence that stays on the clay stays chosen or unchosen, whatever it's called, through rubbing
  out, Undo and Redo.
- Escape, the same button, or any other move ends the question. That includes touching a mark,
  watching the master, leaving the exercise, and another tab's change to its lines or choice.
  Zooming, a hint and the instructions aren't moves. Asking leaves the string pinned, and Escape
  lets go of it as ever.

### Proved

These hold for every input, whenever the rule finishes. The claims are in site/src/rules, and they
rely on those of Stet's libraries for big integers, undo and JSON. Two gaps run through them all:

- The proofs cover the rules, and not the page. It's only tested that a gesture or a key makes the
  right move, that the page draws and says what the rules gave, and that saved work, or another
  tab's, arrives with its lines and its choice. The compiler does check that the page writes to
  storage only when it saves the work, or turns the sound on or off.
- "Asked" means what the judge is set to look for. That the task's words ask for the same is only
  tested.

Pressing and choosing:

- **A line goes only through two distinct points that are already marked.** Wet clay accepts any
  such line, unless it's there already or the clay is full. A refused line only lets go of the
  string.
- **Every crossing on or inside the ruled frame gets a mark, and nothing else does.** A new mark is
  exactly on the new line and on an earlier line or bank. No mark moves, and no two are in the same
  place.
- **Fresh clay has just the exercise's own marks and banks.** Every later tablet is just what its
  lines make from those, whether it was pressed, brought back by Undo or loaded.
- **Only lines on the tablet are ever chosen.** Choosing a line, by its button or with the string,
  changes neither the clay nor the steps for Undo. Choosing a fence again unchooses it, and leaves
  the others alone. Where the answer is one line, any change to the lines chooses the last.

Rubbing out, Undo and Redo:

- **Rubbing out a line leaves all of the others, in their order and just where they lay.** The marks
  and their order of lettering are what those lines make from fresh clay, and each is where a mark
  was before. It's refused only if another line wouldn't have had two marks to go through in its
  turn. Which two marks then name a line, and which line a refusal blames, are only tested.
- **Undo brings back the very lines and marks** from before a line was pressed or rubbed out, or wet
  clay was flattened, and Redo reverses that. This is proved a step at a time, and longer runs are
  only tested.
- **A fence that stays on the clay keeps its choice** through rubbing out, Undo and Redo, whatever
  it's then called. A fence that Undo or Redo brings back is unchosen.

Judging:

- **A tablet is baked if and only if the answer handed in passes.** That's the mark where the string
  is pinned if a mark is asked for, and otherwise just what's chosen. A judged tablet takes no more
  moves, except starting again on fresh clay, with nothing to undo or redo. The page can still
  replace it with another tab's work on that exercise.
- **A near miss never passes.** A mark passes if and only if it's exactly the asked part of the way,
  and only one point is. A canal passes if and only if it's exactly parallel and through its point.
  A fence passes if and only if it goes through its gate, where there is one, and leaves exactly the
  asked fraction of the field, and of any pond, on one side. The claims define area in area.stet, in
  a different way from how the code finds it.
- **A division passes if and only if** every fence cuts the field, and the shares that the judge
  finds are as many as asked and exactly equal. Where the task says so, each must also reach the
  mark or hold a palm, with no palm on a fence. The order of choosing never matters.
- **The shares that the judge finds lie within the field,** no fence runs through one, and their
  areas add up to the field's. The rest of finding them is only tested: that they don't overlap,
  that a fence stands between any two, and that each is convex. The checks for the mark and the
  palms rely on that last.
- **The master's figures are exact,** for how far along a wrong mark is, for what a wrong fence cuts
  off, and for what he asked. He gives none for a wrong center. Putting them into words is only
  tested, and there he rounds a long one and says "about".

The shelf and the targets:

- **A baked tablet that's put on the shelf is found there again,** the very same and with the same
  lines chosen, unless a shorter correct one was there. A later one replaces it only if it has no
  more lines. It disturbs no other exercise's, nothing is found but a correct tablet for that
  exercise, and the shelf reads back from its JSON unchanged.
- **Adding a tab's unsaved tablets to a shelf loses none from either,** except to a correct one for
  that exercise with no more lines. That the page adds them to the newest shelf is only tested.
- **Each target comes from a construction that can be replayed.** Each step of the replay shows the
  master's lines so far, pressed by the player's rules. The build runs all twenty, and the claim in
  site/src/lessons/course.stet is refused unless each is baked in just its target number of lines,
  and has an id of its own.
- **A baked tablet earns the seal if and only if** it has no more lines than the target.

### Checked on every call

- Reducing a fraction uses a library's gcd that isn't proved, so that division is checked.
- A claim can't see into the library's undo history, so Undo and Redo check that the tablet that
  comes back began with this exercise's marks and banks.
- Finding shares takes a convex field, so that's checked whenever a division is set.

### Only tested

- The stories tell the truth: each stone is at the middle of its bank, each gate is in a bank, banks
  that are called parallel are, and each task asks for just what the judge looks for. The words are
  matched to those facts by hand, in site/src/lessons/stories.tests.
- The claims' area is the everyday one. Shares are compared with figures worked out by hand, and
  with counting grains of sand, and no exercise has banks that cross each other.
- No exercise has a shortcut of three lines or fewer. Beyond that, the tests don't show that a
  target is the least possible, and the page has a word of praise for anyone who beats one. For the
  first fifteen, a search of every shorter construction found none, but it was run just once, in
  floats, and isn't kept. The last five have the owner's targets.
- Which reason is given for a refused line or a wrong answer. What the master says he asked for is
  compared with the task for every wrong mark, or line through two, on his finished tablets.
- Which fault of a division he gives, which fence he names, and that the share he calls the smallest
  is. Every choice of his own lines is compared with a model that counts grains of sand.
- Each line of a hundred scribbled tablets is rubbed out, and compared with a model that presses the
  rest through whatever marks they have. Random sessions follow each fence's choice by a number.
- Page tests cover dragging, touch, keys, zoom, undo, choosing, rubbing out and what ends its
  question, all twenty replays, saving, two tabs, old and forged saves, a full browser, the master's
  verdicts, the tints and what's drawn. After each event, they check that a tablet that's shown as
  baked is on the shelf, or a shorter one is. That's the shelf in memory, whether or not it could be
  saved. The drawing uses floats, which no rule reads.
- On the master's twenty constructions, after each line, unzoomed, at 390 and 1280 pixels wide, no
  letter overlaps another or covers a mark, and each is clearly nearest to its own. That's measured
  in Chromium, with whichever serif font it has. The ink has as much contrast on water as on soil.
- Random sessions check that two tabs show the same wet lines and choice, that a baked construction
  outlasts a failed save, and that typing a name chooses the mark that has it. Others have three
  tabs save with and without room, and compare the stored shelf with a plain model's, or have two
  bake, and compare what each says is kept with what the browser really has.
- All of "Hands and screens", in Chromium with emulated phones. Whole tablets are undone and redone
  in eight windows, scrolled at random. The tablet's fit is measured in 64. Random pinches land on a
  crowded tablet, and every way of zooming is tried with the question open and the string pinned.

The sounds and the animations aren't tested. Nor are the hints and explanations, except that a hint
or a remark on one of the master's lines names only marks that are there.

## The code

| In site/ | |
|-|-|
| src/rules | Exact geometry, the tablet, the judge and the kiln, with no vars or views |
| src/rules/area.stet, ratio.stet, proofs | What the claims mean by an area, and the longer proofs |
| src/lessons | The exercises, each with the master's construction |
| src/picture | The drawing of a tablet |
| src/work.stet, src/saved.stet | The work in hand, and what the browser keeps |
| the rest of src, and styles | The page |

Of Stet's parts, it uses the look, icons, dialog, shortcuts, extra/zoomable, extra/gestures and
extra/undo. Zoomable has the frame, the buttons, the keys and the wheel. The board reads the
pointers with gestures, since a finger that's dragging the string can become half of a pinch. It
leaves out tooltips, since the buttons either have words on them or are the usual icons for sound,
help and zoom. It leaves out menus too, for the question of which line to rub out: a menu or a
popover would float over the other controls, and close when the player zooms in to look for the
stray.
