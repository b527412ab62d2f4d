// The tablet fits a short window, and a finger can get from it to the rest of the page.
import test_tabs { BrowserTab, css }
import ./player { clay, open_sized }

with test_tabs

// Swipes up or down where a right thumb would, over whatever is there.
fn swipe(tab: BrowserTab, window: (Int, Int), upward: F64) {
  x = F64(window.0) * 0.8
  y = (F64(window.1) + upward) / 2.0
  tab.finger_down(css("html"), x, y + scrolled(tab))
  tab.finger_move(css("html"), x, y + scrolled(tab) - upward)
  tab.finger_up()
}

fn scrolled(tab: BrowserTab) -> F64 { -tab.bounding_box(css("html")).y }

// Swipes until the whole of the target is on the screen.
fn swipe_to(tab: BrowserTab, window: (Int, Int), target: Str) {
  for _ in 0..20 {
    box = tab.bounding_box(target)
    if box.y >= 0.0 and box.y + box.height <= F64(window.1) { return }
    off_middle = box.y + (box.height - F64(window.1)) / 2.0
    swipe(tab, window, off_middle.clamp(-200.0, 200.0))
  }

  panic("no swipe brings all of {target} onto the screen")
}

test "on a phone held sideways, a finger alone earns a seal and gets to the shelf" {
  set_time_limit(120s)
  window = each((800, 360), (667, 375), (568, 320))
  tab = open_sized("cousins", window, is_phone: true)
  swipe_to(tab, window, clay())

  // These are B and D, C and E, and A and F, in the drawing's units.
  for (x, y) in [
    (880.0, 640.0), (320.0, 360.0), (80.0, 640.0), (720.0, 360.0), (560.0, 80.0), (507.0, 453.0),
  ] {
    tab.finger_down(clay(), x, y)
    tab.finger_up()
  }

  for label in ["BD", "CE", "AF", "Hand in 3 fences"] {
    swipe_to(tab, window, label)
    tab.tap(label)
  }

  status = css(".shelves [aria-current] small")
  swipe_to(tab, window, status)
  expect tab.texts(status) == ["Sealed in 3 lines"]
}
