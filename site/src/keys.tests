import random
import test_tabs { css, open_tab, role }
import ./player {
  drafts_key, heading, marks, open_tablet, prompt, start_drag, status, tally, touch, type_keys,
}

with test_tabs

test "an exercise can be typed, and a letter with no mark does nothing" {
  tab = open_tab("/")
  type_keys(tab, "a e c shift+enter b d e shift+enter")
  expect tab.is_visible("Exact. It's baked and kept.") and tally(tab) == "2 lines, target 2"
}

test "the README's example earns the seal" {
  tab = open_tab("/")
  type_keys(tab, "A C B D E shift+enter")
  expect heading(tab) == "Exact. It's baked and kept." and status(tab) == "Sealed in 2 lines"
}

test "Escape lets go, and undo and redo have their usual keys" {
  tab = open_tab("/")
  type_keys(tab, "b escape a c b d ctrl+z")
  expect (marks(tab), tally(tab)) == ("ABCD", "1 line, target 2")
  type_keys(tab, "ctrl+shift+z ctrl+c")
  expect marks(tab) == "ABCDE" and prompt(tab).starts_with("Each crossing")
}

test "no key changes a tablet that's hidden behind the master's, or behind the instructions" {
  tab = open_tab("/?tablet=heirs")
  type_keys(tab, "a c")
  tab.click("Watch the master")
  type_keys(tab, "b d ctrl+z shift+enter escape ?")
  expect tab.count(css("dialog")) == 1
  type_keys(tab, "b d escape")
  expect tab.count(css("dialog")) == 0
  expect tally(tab) == "1 line, target 3" and tab.is_visible("Hand in line AC")
}

test "undoing the mark that's being dragged drops the string" {
  tab = open_tab("/?tablet=heirs")
  type_keys(tab, "a c b d")
  start_drag(tab, (12.0, 9.0), (10.0, 4.0))
  expect tab.count(css(".string")) == 1
  tab.press("ctrl+z")
  tab.pointer_up()
  expect (tally(tab), tab.count(css(".string"))) == ("1 line, target 3", 0)
}

// The master's seventh, with enough wasted lines that it's the 29th mark, C2.
const long_seventh = "DE CF AC EF GA KB NI SC MS IG"

test "a mark past Z is typed by its letter and its number" {
  tab = open_tab("/?tablet=seventh")
  touch(tab, long_seventh)
  type_keys(tab, "c 2 shift+enter")
  expect tab.texts(css(".verdict h3")) == ["Exact. It's baked and kept."]
}

test "typing a name does just what choosing the mark of that name does, if there's one" {
  set_time_limit(120s)
  var rng = random.new(each(0..4))
  typist = open_tablet("seventh", browser: "typist")
  chooser = open_tablet("seventh", browser: "chooser")
  for tab in [typist, chooser] { touch(tab, long_seventh) }
  for _ in 0..30 {
    // A few letters, so that names often share one, and some of the names have no mark.
    name = ["A", "C", "F", "Z"][rng.below(4)] + ["", "2", "2", "3"][rng.below(4)]
    type_keys(typist, name)
    if chooser.count(role(:button, "Mark {name}")) == 1 { chooser.press_in("Mark {name}", "enter") }
    if rng.below(6) == 0 {
      for tab in [typist, chooser] { tab.press("ctrl+z") }
    }

    expect (name, typist.texts(css(".desk"))) == (name, chooser.texts(css(".desk")))
    expect typist.is_enabled("Redo") == chooser.is_enabled("Redo")
    expect typist.stored(:local, drafts_key) == chooser.stored(:local, drafts_key)
  }
}
