import test_tabs { css, open_tab }
import ./player { clay, drafts_key, hand_in, prompt, tally, touch }

with test_tabs

test "the page opens on the first exercise, with its four corners marked" {
  tab = open_tab("/")
  expect tab.texts(css(".task")) == ["Mark the center of the field."]
  expect tab.texts(css(".board .mark")) == ["A", "B", "C", "D"]
  expect tab.attribute(css(".board .soil"), "d")
    == "M160.00 160.00L800.00 160.00L800.00 560.00L160.00 560.00Z"
}

test "an address names an exercise, and an unknown one is ignored" {
  expect open_tab("/?tablet=pond").is_visible("Tablet 4 of 20")
  expect open_tab("/?tablet=ziggurat").is_visible("The Well")
}

test "a tablet's number is pressed in tens and ones" {
  tab = open_tab("/?tablet=temple")
  expect tab.is_visible("Tablet 13 of 20")
  expect (tab.count(css(".board .ten")), tab.count(css(".board .one"))) == (1, 3)
}

test "turning the sound off is remembered" {
  tab = open_tab("/")
  tab.click("Turn sound off")
  tab.reload()
  expect tab.is_visible("Turn sound on")
}

// These lines were chosen to make long fractions, and the marks were counted with Python's
// Fraction.
test "a full tablet is drawn, refuses another line, and can still be chosen from and judged" {
  froms = [0, 0, 1, 5, 2, 3, 4, 13, 15, 19, 24, 34, 41, 49, 60, 70]
  tos = [1, 2, 4, 7, 8, 10, 14, 18, 21, 27, 32, 38, 48, 54, 67, 78]
  lines = List.filled_by(16, at => `{"from":` + "{froms[at]}" + `,"to":` + "{tos[at]}" + `}`)
  tab = open_tab("/?tablet=widow")
  tab.store(:local, drafts_key, `{"lines":{"widow":[` + lines.join(",") + `]}}`)
  tab.reload()
  expect (tab.count(css(".board .mark")), tally(tab)) == (100, "16 lines, target 6")
  expect (tab.count(css(".wedges .used")), tab.count(css(".wedges .extra"))) == (16, 10)
  touch(tab, "CD")
  expect prompt(tab) == "The clay holds only 16 lines. Undo one, or flatten it."
  touch(tab, "CA")
  expect tab.is_visible("Hand in line AC") and prompt(tab).starts_with("Each crossing")
  tab.click(css(".choices > :last-child"))
  hand_in(tab)
  expect tab.is_visible("The master frowns.")
  tab.resize(340, 700)
  expect not tab.overflows_horizontally(css("html"))
}

test "the page fits a small phone" {
  tab = open_tab("/?tablet=examination")
  tab.resize(340, 700)
  expect not tab.overflows_horizontally(css("html"))
  expect tab.bounding_box(clay()).width > 300.0
}

test "random clicks and reloads break nothing" {
  set_time_limit(120s)
  open_tab("/?tablet=stone").run_random_steps(80)
}
