import test_tabs { BoundingBox, BrowserTab, css, open_tab, wait }
import ./player { clay, click, drag, marks, point, prompt, start_drag, tally, touch }

with test_tabs

// The first field's corners are A (4, 4), B (20, 4), C (20, 14) and D (4, 14).

test "a drag or two clicks press a line from edge to edge, and a crossing gets a mark" {
  tab = open_tab("/")
  start_drag(tab, (4.2, 3.9), (12.0, 12.0))
  expect (tab.count(css(".string")), tab.count(css(".string.taut"))) == (1, 0)
  point(tab, 19.7, 14.2)
  expect tab.count(css(".string.taut")) == 1
  tab.pointer_up()
  expect tab.attribute(css(".board .line .cut"), "d") == "M0.00 60.00L960.00 660.00"
  click(tab, 20.0, 4.0)
  click(tab, 4.0, 14.0)
  expect (marks(tab), tally(tab)) == ("ABCDE", "2 lines, target 2")
  expect tab.attribute("Mark E", "transform") == "translate(480.00 360.00)"
}

test "a string that starts or ends on bare clay presses nothing" {
  tab = open_tab("/")
  drag(tab, (4.0, 4.0), (12.0, 9.0))
  drag(tab, (12.0, 9.0), (20.0, 14.0))
  click(tab, 4.0, 4.0)
  click(tab, 12.0, 9.0)
  click(tab, 20.0, 14.0)
  expect tally(tab) == "0 lines, target 2"
  expect prompt(tab).starts_with("The string is pinned at C.")
}

test "only the mouse's left button pins the string" {
  tab = open_tab("/")
  point(tab, 4.0, 4.0)
  tab.right_click(clay())
  expect prompt(tab).starts_with("Drag the string") and tab.count(css(".mark.held")) == 0
  click(tab, 4.0, 4.0)
  expect prompt(tab).starts_with("The string is pinned at A.") and tab.count(css(".mark.held")) == 1
}

test "a finger can drag, and an interrupted touch presses nothing" {
  tab = open_tab("/")
  tab.resize(390, 800)
  tab.finger_down(clay(), 160.0, 160.0)
  tab.finger_move(clay(), 800.0, 560.0)
  tab.cancel_touch()
  expect (tally(tab), tab.count(css(".string"))) == ("0 lines, target 2", 0)
  tab.finger_down(clay(), 160.0, 160.0)
  tab.finger_move(clay(), 800.0, 560.0)
  tab.finger_up()
  expect tally(tab) == "1 line, target 2"
}

test "a second finger drops the string" {
  tab = open_tab("/")
  tab.finger_down(clay(), 160.0, 160.0)
  tab.finger_move(clay(), 800.0, 560.0)
  tab.finger_down(clay(), 800.0, 160.0, finger: 2)
  tab.finger_up(finger: 2)
  tab.finger_up()
  expect tally(tab) == "0 lines, target 2"
}

test "touching a mark twice lets go, and a line can't be pressed twice" {
  tab = open_tab("/")
  touch(tab, "AA")
  expect tally(tab) == "0 lines, target 2" and prompt(tab).starts_with("Drag the string")
  touch(tab, "AC BD EC")
  expect prompt(tab) == "There's already a line through those two marks."
  expect tally(tab) == "2 lines, target 2"
}

test "undo takes back a line and its marks, and redo returns them" {
  tab = open_tab("/")
  expect tab.is_disabled("Undo") and tab.is_disabled("Redo")
  touch(tab, "AC BD E")
  tab.click("Undo")
  expect (marks(tab), tally(tab)) == ("ABCD", "1 line, target 2")
  tab.click("Redo")
  expect marks(tab) == "ABCDE"
}

test "a zoomed tablet is panned by its bare clay, and still strung by its marks" {
  tab = open_tab("/?tablet=pond")
  width = tab.bounding_box(clay()).width
  tab.click("Zoom in")
  wait(1s)
  before = tab.bounding_box(clay())
  expect (before.width - 2.0 * width).abs() < 1.0
  drag(tab, (12.0, 11.0), (16.0, 13.0))
  expect tab.is_visible("Hand in line EG") and tab.bounding_box(clay()) == before
  click(tab, 17.0, 10.0)
  drag(tab, (10.0, 7.0), (10.0, 5.0))
  wait(1s)
  expect tab.bounding_box(clay()).y < before.y
  click(tab, 11.0, 14.0)
  expect tab.is_visible("Hand in line FH")
}

test "two quick clicks on a mark pin the string and let it go, and don't zoom" {
  tab = open_tab("/")
  before = tab.bounding_box(clay())
  point(tab, 4.0, 4.0)
  tab.double_click(clay())
  wait(1s)
  expect tab.bounding_box(clay()) == before and prompt(tab).starts_with("Drag the string")
}

test "two taps of a finger press a line, even if it wobbles" {
  tab = open_tab("/")
  tab.resize(390, 800)
  for (x, y) in [(160.0, 160.0), (800.0, 560.0)] {
    tab.finger_down(clay(), x, y)
    tab.finger_move(clay(), x + 30.0, y)
    tab.finger_up()
  }

  expect (tally(tab), tab.count(css(".string"))) == ("1 line, target 2", 0)
}

fn is_within(inner: BoundingBox, outer: BoundingBox) -> Bool {
  outer.x <= inner.x
    and inner.x + inner.width <= outer.x + outer.width
    and outer.y <= inner.y
    and inner.y + inner.height <= outer.y + outer.height
}

// The whole tablet is in the window, and the mark is in the part of it that's showing.
fn can_see(tab: BrowserTab, mark: Str) -> Bool {
  frame = tab.bounding_box(css(".zoomable"))

  // A page scrolls by whole pixels, but the tablet's edges needn't be on one.
  window = BoundingBox { x: 0.0, y: -1.0, width: 1280.0, height: 802.0 }
  is_within(frame, window) and is_within(tab.bounding_box(mark), frame)
}

test "tabbing to a mark on a zoomed tablet brings it into view" {
  tab = open_tab("/?tablet=pond")
  for _ in 0..2 { tab.click("Zoom in") }
  wait(1s)
  tab.focus("Mark B")
  tab.press("tab")
  wait(1s)
  expect tab.is_focused("Mark C") and can_see(tab, "Mark C")
}

test "the mark that has the focus can be seen, at every zoom" {
  set_time_limit(120s)
  tab = open_tab("/?tablet=pond")
  touch(tab, "AC BD EG")
  for _ in 0..each(0..4) { tab.click("Zoom in") }
  wait(1s)
  for name in marks(tab).chars {
    if name == 'A' { tab.focus("Mark A") } else { tab.press("tab") }
    expect tab.is_focused("Mark {name}")
    expect (name, can_see(tab, "Mark {name}")) == (name, true)
  }
}
