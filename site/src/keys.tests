import test_tabs { BrowserTab, css, open_tab }
import ./player { marks, prompt, start_drag, tally, touch }

with test_tabs

fn type_keys(tab: BrowserTab, keys: Str) {
  for key in keys.words() { tab.press(key) }
}

test "an exercise can be typed, and a letter with no mark does nothing" {
  tab = open_tab("/")
  type_keys(tab, "a e c shift+enter b d e shift+enter")
  expect tab.is_visible("Exact. It's baked and kept.") and tally(tab) == "2 lines, target 2"
}

test "Escape lets go, and undo and redo have their usual keys" {
  tab = open_tab("/")
  type_keys(tab, "b escape a c b d ctrl+z")
  expect (marks(tab), tally(tab)) == ("ABCD", "1 line, target 2")
  type_keys(tab, "ctrl+shift+z ctrl+c")
  expect marks(tab) == "ABCDE" and prompt(tab).starts_with("Each crossing")
}

test "no key changes a tablet that's hidden behind the master's, or behind the instructions" {
  tab = open_tab("/?tablet=heirs")
  type_keys(tab, "a c")
  tab.click("Watch the master")
  type_keys(tab, "b d ctrl+z shift+enter escape ?")
  expect tab.count(css("dialog")) == 1
  type_keys(tab, "b d escape")
  expect tab.count(css("dialog")) == 0
  expect tally(tab) == "1 line, target 3" and tab.is_visible("Hand in line AC")
}

test "undoing the mark that's being dragged drops the string" {
  tab = open_tab("/?tablet=heirs")
  type_keys(tab, "a c b d")
  start_drag(tab, (12.0, 9.0), (10.0, 4.0))
  expect tab.count(css(".string")) == 1
  tab.press("ctrl+z")
  tab.pointer_up()
  expect (tally(tab), tab.count(css(".string"))) == ("1 line, target 3", 0)
}

// The master's seventh, with enough wasted lines that it's the 29th mark, C2.
const long_seventh = "DE CF AC EF GA KB NI SC MS IG"

test "a mark past Z is typed by its letter and its number" {
  tab = open_tab("/?tablet=seventh")
  touch(tab, long_seventh)
  type_keys(tab, "c 2 shift+enter")
  expect tab.texts(css(".verdict h3")) == ["Exact. It's baked and kept."]
}
