// Zooming by a gesture changes only what the player sees.
import test_tabs { BrowserTab, css }
import ./player { choices, clay, open_sized, prompt, tally }

with test_tabs

// This is in the tablet's units, and on the screen it's where that is while nothing is zoomed.
type Place = (F64, F64)

const frame = "#zoom"

fn open_phone(id: Str, lines: Str) -> BrowserTab {
  tab = open_sized(id, (390, 800), is_phone: true)
  for key in lines.replace(" ", "").lower_ascii().chars { tab.press("{key}") }
  tab
}

fn scale(tab: BrowserTab) -> F64 {
  tab.bounding_box(clay()).width / tab.bounding_box(css(frame)).width
}

// The drawing is 27 units across, with its margins.
fn pixels(tab: BrowserTab, place: Place) -> (F64, F64) {
  unit = tab.bounding_box(css(frame)).width / 27.0
  ((place.0 + 1.5) * unit, (place.1 + 1.5) * unit)
}

fn land(tab: BrowserTab, finger: Int, place: Place) {
  (x, y) = pixels(tab, place)
  tab.finger_down(css(frame), x, y, finger: finger)
}

fn slide(tab: BrowserTab, finger: Int, place: Place) {
  (x, y) = pixels(tab, place)
  tab.finger_move(css(frame), x, y, finger: finger)
}

// Each finger goes from one place to another.
fn pinch(tab: BrowserTab, fingers: [(Place, Place)]) {
  for at, (from, _) in fingers { land(tab, at + 1, from) }
  for at, (_, to) in fingers { slide(tab, at + 1, to) }
  for at in 0..fingers.size { tab.finger_up(finger: at + 1) }
}

test "a pinch with a finger on a mark zooms and presses nothing, but one finger drags the string" {
  tab = open_phone("heirs", "AC BD EF")
  tab.tap("Undo")
  on_clay = ((14.0, 13.0), (16.0, 17.0))
  on_f = ((12.0, 9.0), (10.0, 4.0))
  pinch(tab, each([on_clay, on_f], [on_f, on_clay]))
  expect tally(tab) == "2 lines, target 3" and prompt(tab).starts_with("Each crossing")
  expect scale(tab) > 2.0
  tab.tap("Redo")
  expect choices(tab) == "AC BD EF"
  for label in ["Undo", "Show all"] { tab.tap(label) }
  pinch(tab, [((10.0, 4.0), (12.0, 9.0))])
  expect choices(tab) == "AC BD EF" and scale(tab) == 1.0
}
