// The tablet fits a short window, and a finger can get from it to the rest of the page.
import test_tabs { BrowserTab, css }
import ./player { clay, open_tablet, prompt, scrolled, status, touch }

with test_tabs

// Swipes up or down where a right thumb would, over whatever is there.
fn swipe(tab: BrowserTab, window: (Int, Int), upward: F64) {
  x = F64(window.0) * 0.8
  y = (F64(window.1) + upward) / 2.0
  tab.finger_down(css("html"), x, y + scrolled(tab))
  tab.finger_move(css("html"), x, y + scrolled(tab) - upward)
  tab.finger_up()
}

// Swipes until the whole of the target is on the screen.
fn swipe_to(tab: BrowserTab, window: (Int, Int), target: Str) {
  for _ in 0..20 {
    box = tab.bounding_box(target)
    if box.y >= 0.0 and box.y + box.height <= F64(window.1) { return }
    off_middle = box.y + (box.height - F64(window.1)) / 2.0
    swipe(tab, window, off_middle.clamp(-200.0, 200.0))
  }

  panic("no swipe brings all of {target} onto the screen")
}

test "on a phone held sideways, a finger alone earns a seal and gets to the shelf" {
  set_time_limit(120s)
  window = each((800, 360), (667, 375), (568, 320))
  tab = open_tablet("cousins", screen: :touch(window))
  swipe_to(tab, window, clay())

  // These are B and D, C and E, and A and F, in the drawing's units.
  for (x, y) in [
    (880.0, 640.0), (320.0, 360.0), (80.0, 640.0), (720.0, 360.0), (560.0, 80.0), (507.0, 453.0),
  ] {
    tab.finger_down(clay(), x, y)
    tab.finger_up()
  }

  for label in ["BD", "CE", "AF", "Hand in 3 fences"] {
    swipe_to(tab, window, label)
    tab.tap(label)
  }

  swipe_to(tab, window, css(".shelves [aria-current] small"))
  expect status(tab) == "Sealed in 3 lines"
}

// These are on both sides of each width and shape at which the layout changes.
const widths = [568, 667, 800, 832, 833, 932, 1280, 1920]
const heights = [320, 360, 378, 380, 450, 554, 561, 800]

fn check_fit(tab: BrowserTab, window: (Int, Int)) {
  box = tab.bounding_box(clay())
  (beside, below) = (F64(window.0) - box.x - box.width, F64(window.1) - box.height)
  expect (window, box.x >= 0.0, beside >= 0.0, below >= 0.0) == (window, true, true, true)

  // A zoomed tablet takes swipes for panning, so there has to be room for a thumb off it.
  expect (window, max(beside, below) >= 64.0) == (window, true)

  // No room may be made by shrinking it to less than it is on a small upright phone.
  expect (window, box.width >= 290.0) == (window, true)
  expect (window, tab.overflows_horizontally(css("html, .panel"))) == (window, false)
}

test "the whole tablet fits any window from 568 by 320 up, whatever is beside it" {
  set_time_limit(120s)
  tab = open_tablet("well", screen: :touch((1280, 800)))
  touch(tab, "AC BD E")
  tab.click(each("Rub out", "Hand in mark E", "Watch the master"))
  for width in widths {
    for height in heights {
      tab.resize(width, height)
      check_fit(tab, (width, height))
    }
  }
}

test "a swipe on bare clay scrolls the page either way, and leaves the string pinned" {
  set_time_limit(120s)
  tab = open_tablet("well", screen: :touch(each((568, 320), (800, 360), (700, 500), (390, 800))))
  touch(tab, "A")
  for (from, to) in [(400.0, 200.0), (200.0, 300.0)] {
    tab.finger_down(clay(), 480.0, from)
    (before, box) = (scrolled(tab), tab.bounding_box(clay()))
    tab.finger_move(clay(), 480.0, to)
    tab.finger_up()
    expect (scrolled(tab) - before - (from - to) * box.width / 1080.0).abs() < 4.0
  }

  expect prompt(tab).starts_with("The string is pinned at A.")
}
