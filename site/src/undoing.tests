// Undo and Redo stay under the pointer, as Chromium lays them out.
import random
import test_tabs { BrowserTab, css, wait }
import ./player { choices, open_tablet, rub_out, tally, touch }

with test_tabs

const full_orchard = "AB BC CD DA AC BD EC ED EF EG EH EI FG FH FI GH"

// Points at the middle of the button once, and then clicks whatever is there.
fn click_in_place(tab: BrowserTab, label: Str, times: Int) {
  box = tab.bounding_box(label)
  tab.point_at(label, box.width / 2.0, box.height / 2.0)
  for _ in 0..times {
    tab.pointer_down()
    tab.pointer_up()
    wait(1s)
  }
}

test "a second click on Redo brings back a line, and doesn't hand in the tablet" {
  set_time_limit(120s)
  tab = open_tablet("temple", screen: :mouse(each((1280, 800), (390, 800))))
  touch(tab, "AB BC CD AC BD EF BG CE AJ")
  for _ in 0..2 { tab.click("Undo") }
  click_in_place(tab, "Redo", 2)
  expect (tally(tab), tab.count(css("#verdict"))) == ("9 lines, target 6", 0)
  tab.click("Hand in line AJ")
  expect (tab.count(css(".board.baked")), tab.count(css(".board .seal"))) == (1, 0)
}

test "full clay is undone from one spot, and redone from another" {
  set_time_limit(120s)
  tab = open_tablet("orchard", screen: :mouse(each((1280, 800), (360, 740))))
  touch(tab, full_orchard)
  click_in_place(tab, "Undo", 16)
  expect (tally(tab), tab.count(css(".hint"))) == ("0 lines, target 6", 0)
  click_in_place(tab, "Redo", 16)
  expect choices(tab) == full_orchard
}

// In the tall windows, the whole shelf could be on the screen with the buttons.
const windows: List<(Int, Int)> = [
  (1280, 800), (1024, 1366), (800, 1900), (390, 800), (320, 568), (280, 650), (800, 360),
  (568, 320),
]

fn places(tab: BrowserTab) -> List<test_tabs.BoundingBox> {
  ["Undo", "Redo"].map(label => tab.bounding_box(label))
}

// Each of these changes what the page says, until the next Undo or Redo. The third line needs AC.
fn distract(tab: BrowserTab, way: Int) {
  match way {
    0 => tab.press("a")
    1 => if tab.is_enabled("Rub out") { tab.click("Rub out") }
    2 => if tab.count(css(".board > svg .line")) >= 3 { rub_out(tab, "AC") }
    else => return
  }
}

test "using Undo or Redo never moves either, in any window and however it's scrolled" {
  set_time_limit(120s)
  (window, (id, lines)) = (
    each(windows),
    each(("orchard", "AC BD EJ AB BC CD DA EC ED EF EG EH EI FG FH FI"), ("shrine", "AC DE BF")),
  )
  var rng = random.new(window.0)
  tab = open_tablet(id, lines: lines, screen: :mouse(window))
  for label in ["Undo", "Redo"] {
    while tab.is_enabled(label) {
      distract(tab, rng.below(5))
      tab.hover(label)
      tab.scroll_by(label, 0.0, rng.float() * tab.bounding_box("Undo").y)
      before = places(tab)
      tab.click(label)
      expect places(tab) == before
    }
  }
}
