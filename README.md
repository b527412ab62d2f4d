# The Scribe's Taut String

This is a geometry puzzle in twenty clay tablets. You're a student in Sumer, with a string and
nothing to measure with, and your homework is to divide fields exactly. You'll find a center, halve
an inheritance, mark a seventh of a bank and share a field among six. The exercises are invented.

- **Press a line** through two marks. Drag between them, tap them in turn, or type their names,
  such as A, or B2 on a crowded tablet.
- **Each crossing is a new mark** to build on. Zoom in if they get crowded.
- **Rub out a stray line,** and it no longer counts. The rest of your work stays.
- **Hand in** a mark, a line, or several lines as fences. If your answer is exact, the tablet is
  baked and goes on your shelf. If not, the master says what's wrong, and a thumb flattens it.
- **Meet the target** number of lines to earn his seal. If you're stuck, take a hint, or watch him
  do it a line at a time. Neither costs anything, and every exercise is open from the start.

## Running it

It's a web page with no server, written in Stet. It has been tried only in Chromium.

    stet run --watch    # serves it at http://127.0.0.1:8080, with Node 22.15 or later
    stet prove          # proves the claims
    stet test           # runs the tests, some of them in Chromium
    stet release        # writes the site to site/dist

To try it, serve it and open <http://127.0.0.1:8080/?tablet=well>. That's The Well, which asks for
the center of a field. Type A, C, B, D and E, and then press Shift+Enter. The first four letters
press the diagonals, E is where they cross, and handing it in earns the seal.

## Limits

- Undo can't bring back flattened clay or a rubbed-out line after you leave the exercise, reload the
  page, or change its lines in another tab.
- A tablet that couldn't be saved still shows on the shelf, and in the count of baked tablets, until
  a reload.
- While the shelf can't be saved, new lines on an exercise that's already baked are lost on leaving
  it.
- The browser's storage can lose the last minute of saves if the browser is killed, or one of two
  saves that two tabs make within a few milliseconds.
- A version of the page that can't choose lines drops the choice when it saves. Playing in one can
  unbake any tablet whose answer isn't a mark or its last line.
- The tablet zooms to eight times its size. Stray lines can make letters overlap, and can put two
  marks under a pixel apart even then. A tap chooses the nearest, and the keyboard can choose any.
- A drag that's let go outside a zoomed tablet can press a line to a mark that's out of sight.
- A swipe that starts on the tablet scrolls the page only as far as the finger goes, and doesn't
  coast. One that starts near a mark drags the string instead.

## The rules, and how we know that they hold

What's **proved** holds for every input, whenever the code finishes. The claims are in
site/src/rules, and rely on those of Stet's libraries for big integers, undo and JSON.

The proofs cover the rules, and not the page. It's **only tested** that a gesture or a key makes the
right move, that the page draws and says what the rules gave, and that saved work, or another tab's,
arrives with its lines and its choice. It's also only tested that each task's words ask for what its
judge looks for. The drawing uses floats, which no rule reads.

### Pressing lines

A pressed line runs right across the tablet, while a field's bank stops at its corners. The clay
holds 16 lines, which keeps the exact fractions quick to work with. These are proved:

- **A line goes only through two distinct points that are already marked.** Wet clay accepts any
  such line, unless it's there already or the clay is full. A refusal only lets go of the string.
- **Every crossing on or inside the ruled frame gets a mark, and nothing else does.** A new mark is
  exactly on the new line and on an earlier line or bank. No mark moves, and no two are in the same
  place.
- **Fresh clay has just the exercise's own marks and banks.** Every later tablet is just what its
  lines make from those, whether it was pressed, brought back by Undo or loaded.

Which reason is given for a refused line is only tested.

### Choosing lines

Where the answer is a line or fences, you choose a line by its button, or by stretching the string
along it again, even on full clay. These are proved:

- **Only lines on the tablet are ever chosen.** Choosing lets go of the string, costs no line, and
  isn't a step for Undo.
- **Where the answer is one line, just one is chosen,** and any change to the lines chooses the
  last.
- **A fence keeps its choice for as long as it's on the clay,** whatever it's called after rubbing
  out, Undo or Redo. Choosing it again unchooses it, and leaves the others alone. A line that's new
  or brought back is unchosen.

### Rubbing out, Undo and Redo

These are proved:

- **Rubbing out a line leaves all of the others, in their order and just where they lay.** The marks
  and their order of lettering are what those lines make from fresh clay, and each is where a mark
  was before.
- **It's refused only if another line needs the stray,** which means that without it, that line
  wouldn't have had any two marks to go through in its turn. A refusal only lets go of the string.
- **Undo brings back the very lines, marks and letters** from before a line was pressed or rubbed
  out, or wet clay was flattened. Each is one step, and Redo reverses it. This is proved a step at a
  time. Undo can't bring back an attempt that failed.

These are only tested:

- Undo and Redo are right over long runs of steps.
- A line that a later one needs always has to stay, even if a still later line would make the
  missing mark again. It's offered, but picking it is refused, and the page names that later line.
- A line's name follows its two marks. If one of them wouldn't have been there yet, the earliest
  other mark on the line takes its place.
- The question of which line to rub out ends with Escape, the same button or any move. Moves include
  picking a line, touching a mark, watching the master, leaving the exercise, and another tab's
  change to its lines or choice. Zooming, touching bare clay, a hint and the instructions aren't
  moves. Asking leaves the string pinned, and Escape lets go of it.

### Judging

A fence runs right across, and each piece of the field that the fences leave is a share. A share
reaches a mark that's on its edge or corner. Running along a bank or touching a corner isn't cutting
the field. These are proved:

- **A tablet is baked if and only if the answer handed in passes,** whether or not it's the master's
  construction. The answer is the mark where the string is pinned if a mark is asked for, and
  otherwise just what's chosen. A judged tablet takes no more moves, except starting again on fresh
  clay, with nothing to undo or redo. The page can still replace it with another tab's work.
- **A near miss never passes.** A mark passes if and only if it's exactly the asked part of the way,
  and only one point is. A canal passes if and only if it's exactly parallel and through its point.
  A line that has to cut off a portion passes if and only if it goes through its gate, if there is
  one, and leaves exactly the asked fraction of the field, and of any pond, on one side. The claims
  define area in a different way from how the code finds it.
- **A division passes if and only if** every fence cuts the field, and the shares that the judge
  finds are as many as asked and exactly equal. Where the task says so, each must also reach the
  mark or hold a palm, with no palm on a fence. The order of choosing never matters.
- **The shares that the judge finds lie within the field,** no fence runs through one, and their
  areas add up to the field's.
- **The master's figures are exact,** for how far a wrong mark is along the way that the task names,
  for what a wrong line cuts off, and for what he asked. He gives none for a wrong center.
- **A baked tablet earns the seal if and only if** it has no more lines than the target, counting
  those that aren't handed in.
- **Each target comes from a construction that can be replayed.** Each step of the replay shows the
  master's lines so far, pressed by the player's rules. The claim in site/src/lessons/course.stet
  has all twenty baked in just their target number of lines, each with an id of its own.

These are only tested:

- Shares don't overlap, a fence stands between any two, and each is convex, which the checks for the
  mark and the palms rely on. The claims' area is the everyday one, and no exercise's banks cross.
- The master gives the right reason for a wrong answer. The Well names no way, so there he says only
  that a mark isn't the center. He rounds a long figure, and says "about".
- Of a division's faults he gives the first of these: a fence that doesn't cut the field (the
  earliest pressed), the number of shares, the smallest share, the mark to reach, a fence through a
  palm, and a share with no palm.
- Judged shares have two tints, and those on the two sides of a fence always differ. Shares that
  meet only at a point may have the same.
- No exercise has a shortcut of three lines or fewer. Beyond that, nothing shows that a target is
  the least possible, and the page has a word of praise for anyone who beats one. The longest is 8.

### Saving

The browser keeps a shelf, with your shortest construction for each exercise, and your wet lines.
Both are saved with the lines that you chose. These are proved:

- **A baked tablet that's put on the shelf is found there again,** the very same and with the same
  lines chosen. Of two for one exercise, the one with fewer lines stays, and on a tie the one that
  was put there last. It disturbs no other exercise's. Adding a tab's unsaved tablets to a shelf
  loses none from either, except to a correct one for that exercise with no more lines.
- **Nothing is found on the shelf but a correct tablet for that exercise,** since each is pressed
  and judged again. The shelf reads back from its JSON unchanged.

The compiler also checks that the page writes to storage only when it saves the work, or turns the
sound on or off. These are only tested:

- **The page never says that a tablet is kept, or stays on the shelf, when it couldn't be saved.** A
  correct verdict says that the shelf couldn't be saved if and only if the browser doesn't have the
  tablet that the shelf holds for that exercise.
- **A save that fails is tried again at each move** that changes the clay or the choice. Until the
  shelf is saved, a baked exercise's wet lines stay as they were last saved, so that they can be
  handed in again. Once there's room, such a move adds what this tab baked to whatever the others
  have shelved. It saves this tab's wet lines too, unless another has since changed that exercise's.
- **An exercise has one wet tablet, however many tabs it's open in,** and each follows the others. A
  tab that follows only another's choice keeps its own Undo and Redo. One that was frozen catches up
  at its first move, and that move is dropped, unless it bakes.
- Where the answer is one line, a save that has no choice in it opens with its last line chosen.

### Hands and screens

These are all only tested, in Chromium with emulated phones:

- **Using Undo or Redo again in the same spot never does anything else.** Neither moves as it's
  used, in any window.
- **A pinch changes only what you see.** Two fingers on the tablet zoom it, wherever they land. Once
  a second finger is on the screen, even off the tablet, nothing is pressed or chosen until the
  tablet is clear of fingers. The question and the string stay as they were.
- A click or a tap on bare clay lets go of the string at any zoom, and so does a double click. A
  finger's swipe there scrolls the page, or pans a zoomed tablet, and leaves the string pinned.
- In any window from 568 by 320 up, the whole unzoomed tablet fits on the screen. On a phone held
  sideways, the task and the buttons scroll beside it.
- On the master's constructions, unzoomed at 390 and 1280 pixels wide, no letter overlaps another or
  covers a mark, and each is clearly nearest to its own. The ink has as much contrast on water as on
  soil.

### Checked on every call

- Reducing a fraction uses a library's gcd that isn't proved, so that division is checked.
- A claim can't see into the library's undo history, so Undo and Redo check that the tablet that
  comes back began with this exercise's marks and banks.
- Finding shares takes a convex field, so that's checked whenever a division is set.

### How the rest is tested

- The stories tell the truth: each stone is at the middle of its bank, each gate is in a bank, and
  banks that are called parallel are. Their words are matched to those facts by hand.
- Slow models check the rules. One counts grains of sand to find shares and their faults, one
  presses a scribbled tablet again without each line, and one follows each fence's choice.
- Page tests play by mouse, finger and keys. After each event, they check that a tablet that's shown
  as baked is on the shelf, or a shorter one is, whether or not it could be saved.
- Random sessions have up to three tabs save with and without room, and compare what they show, and
  what the browser has, with a plain model. Others pinch, scroll and type at random.

The sounds and the animations aren't tested. Nor are the hints and explanations, except that a hint
or a remark on one of the master's lines names only marks that are there.

## The code

| In site/ | What it holds |
|-|-|
| src/rules | Exact geometry, the tablet, the judge and the kiln, with no vars or views |
| src/rules/area.stet, ratio.stet, proofs | What the claims mean by an area, and the longer proofs |
| src/lessons | The exercises, each with the master's construction |
| src/work.stet | The work in hand, and every move |
| src/saved.stet, src/saved | What the browser keeps: the shelf and the wet lines |
| src/board.stet, hand.stet, zooming.stet | The big tablet, the gestures on it, and its zoom |
| src/picture | The drawing of a tablet |
| the rest of src, and styles | The page, which styles/layout.css lays out |
| src/player.tests | The helpers that the page tests share |

Spec functions, such as `handed_in`, and the tests' slow models repeat the code on purpose. Don't
merge them with what they check.

Of Stet's parts, it uses the look, icons, dialog, shortcuts, extra/zoomable, extra/gestures and
extra/undo. Zoomable has the frame, the buttons, the keys and the wheel, but hand.stet reads the
pointers, since a finger that's dragging the string can become half of a pinch. It leaves out
tooltips, since the buttons have words on them or are the usual icons. It leaves out menus too, for
the question of which line to rub out: one would float over the other controls, and close when the
player zooms in to look for the stray.
