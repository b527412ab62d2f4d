// What a player does and sees, for all of the page tests.
import test_tabs { BrowserTab, css, open_blank_tab }

// These are spelled out again here, so that the tests fail if the page's keys ever change.
pub const shelf_key = "taut-string.shelf"
pub const drafts_key = "taut-string.drafts"

// A window's width and height, and what the player points with.
pub type Screen = mouse((Int, Int)) | touch((Int, Int))

pub const phone = Screen.touch((390, 800))

// Opens an exercise, and types any lines, as in "AC BD". The sound is off, since it would move the
// test to Chromium, which is much slower.
pub fn open_tablet(
  id: Str,
  lines: Str = "",
  screen: Screen? = none,
  browser: Str = "tab",
) -> BrowserTab {
  tab = open_blank_tab(browser: browser)
  if screen is some(:touch(_)) { tab.add_touch_screen() }
  if screen is some(:mouse(size) | :touch(size)) { tab.resize(size.0, size.1) }
  tab.store(:local, "taut-string.muted", "true")
  tab.visit("/?tablet={id}")
  type_keys(tab, lines)
  tab
}

// A word in capitals is typed a letter at a time, and any other names a key: "AC BD ctrl+z".
pub fn type_keys(tab: BrowserTab, keys: Str) {
  for word in keys.words() {
    if word == word.upper_ascii() {
      for key in word.lower_ascii().chars { tab.press("{key}") }
    } else {
      tab.press(word)
    }
  }
}

// Touches each of these marks in turn, with Enter. "AC BD" presses two lines.
pub fn touch(tab: BrowserTab, marks: Str) {
  for name in marks.chars {
    if name != ' ' { tab.press_in("Mark {name}", "enter") }
  }
}

// Uses the buttons of these lines, as in "AC BD".
pub fn choose(tab: BrowserTab, lines: Str) {
  for name in lines.words() { tab.click(name) }
}

pub fn rub_out(tab: BrowserTab, line: Str) {
  tab.click("Rub out")
  tab.click("Rub out {line}")
}

// Hands in the held mark or the chosen lines, whatever the button calls them.
pub fn hand_in(tab: BrowserTab) { tab.click(css(".panel > .primary")) }

// Presses the lines on The Well, and hands in its center.
pub fn bake_well(tab: BrowserTab, lines: Str) {
  touch(tab, "{lines} E")
  tab.click("Hand in mark E")
}

pub fn clay() -> Text { css(".board > svg") }

// The drawing has 40 units to each of the tablet's.
pub fn point(tab: BrowserTab, x: F64, y: F64) { tab.point_at(clay(), x * 40.0, y * 40.0) }

pub fn click(tab: BrowserTab, x: F64, y: F64) {
  point(tab, x, y)
  tab.pointer_down()
  tab.pointer_up()
}

pub fn start_drag(tab: BrowserTab, from: (F64, F64), to: (F64, F64)) {
  point(tab, from.0, from.1)
  tab.pointer_down()
  point(tab, to.0, to.1)
}

pub fn drag(tab: BrowserTab, from: (F64, F64), to: (F64, F64)) {
  start_drag(tab, from, to)
  tab.pointer_up()
}

pub fn marks(tab: BrowserTab) -> Text { tab.texts(css(".board .mark")).join("") }
pub fn tally(tab: BrowserTab) -> Text { tab.texts(css(".tally p")).join("") }
pub fn prompt(tab: BrowserTab) -> Text { tab.texts(css(".prompt")).join("") }
pub fn verdict(tab: BrowserTab) -> Text { tab.texts(css(".verdict p")).join(" ") }
pub fn heading(tab: BrowserTab) -> Text { tab.texts(css(".verdict h3")).join("") }
pub fn chosen(tab: BrowserTab) -> Text { tab.texts(css(".choices [aria-pressed=true]")).join(" ") }
pub fn choices(tab: BrowserTab) -> Text { tab.texts(css(".choices button")).join(" ") }

// The lines that the page offers to rub out.
pub fn offered(tab: BrowserTab) -> Text { tab.texts(css(".question button")).join(" ") }

// What the shelf says of the open exercise, and of every exercise.
pub fn status(tab: BrowserTab) -> Text { tab.texts(css(".shelves [aria-current] small")).join("") }
pub fn statuses(tab: BrowserTab) -> List<Text> { tab.texts(css(".shelves small")) }

// How far down the page is scrolled, in pixels.
pub fn scrolled(tab: BrowserTab) -> F64 { -tab.bounding_box(css("html")).y }
