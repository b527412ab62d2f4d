// Choosing the lines to hand in.
import test_tabs { css }
import ./player {
  choices, choose, chosen, drafts_key, open_tablet, prompt, statuses, touch, type_keys,
}

with test_tabs

// The line from E (10, 4) through F (12, 9) on Two Heirs, right across the clay.
const heirs_fence = "M336.00 0.00L624.00 720.00"

test "an earlier line is chosen by any two of its marks, and is the one that's baked and kept" {
  tab = open_tablet("heirs")
  touch(tab, "AC BD EF AB")
  expect tab.is_visible("Hand in line AB")
  type_keys(tab, "EG")
  expect tab.attribute(css(".board .chosen .posts"), "d") == heirs_fence
  tab.click("Hand in line EF")
  expect choices(tab) == ""
  touch(tab, "AB")
  tab.reload()
  expect statuses(tab)[1] == "Baked in 4 lines"
  expect tab.attribute(css(".board.baked .answer"), "d") == heirs_fence
  expect tab.attribute(css(".shelves .answer"), "d") == heirs_fence
}

test "just one line is chosen, and any change to the lines chooses the last again" {
  tab = open_tablet(each("heirs", "canal"))
  touch(tab, "AC BD AB")
  expect (choices(tab), chosen(tab)) == ("AC BD AB", "AB")
  choose(tab, "BD AC AC")
  expect chosen(tab) == "AC" and tab.is_visible("Hand in line AC")
  tab.click("Undo")
  expect (choices(tab), chosen(tab)) == ("AC BD", "BD")
  choose(tab, "AC")
  tab.click("Redo")
  expect chosen(tab) == "AB"
  choose(tab, "AC")
  for label in ["Flatten", "Undo"] { tab.click(label) }
  expect chosen(tab) == "AB"
  choose(tab, "AC")
  touch(tab, "AD")
  expect chosen(tab) == "AD"
}

test "where a mark is asked for, no line can be chosen" {
  tab = open_tablet("well")
  touch(tab, "AC AC")
  expect prompt(tab) == "There's already a line through those two marks."
  expect (tab.count(css(".choices")), tab.count(css(".chosen"))) == (0, 0)
}

test "the chosen line outlasts a reload, and another tab follows it without losing its Redo" {
  (first, second) = (open_tablet("heirs"), open_tablet("heirs"))
  touch(first, "AC BD EF AB")
  first.click("Undo")
  choose(second, "BD")
  expect chosen(first) == "BD" and first.is_enabled("Redo")
  first.reload()
  expect (choices(first), chosen(first)) == ("AC BD EF", "BD")
}

const heirs_lines = `"lines":{"heirs":[{"from":0,"to":2},{"from":1,"to":3},{"from":4,"to":5}]}`

test "wet lines with no saved choice, or one that isn't among them, open with the last chosen" {
  tab = open_tablet("heirs")
  choice = each("", `,"chosen":{"heirs":[{"from":0,"to":40}]}`)
  tab.store(:local, drafts_key, `{` + heirs_lines + choice + `}`)
  tab.reload()
  expect (choices(tab), chosen(tab)) == ("AC BD EF", "EF")
}

test "a tab that was frozen takes up the choice that it missed, and doesn't write over it" {
  tab = open_tablet("heirs")
  touch(tab, "AC BD EF")
  missed = `{` + heirs_lines + `,"chosen":{"heirs":[{"from":1,"to":3}]}}`
  tab.store(:local, drafts_key, missed, is_heard: false)
  choose(tab, "AC")
  expect chosen(tab) == "BD" and tab.stored(:local, drafts_key) == missed
}

test "a letter that turns out to begin a longer name leaves no choice behind" {
  tab = open_tablet("heirs")
  touch(tab, "AC BD")
  type_keys(tab, "A C2")
  expect chosen(tab) == "BD"
  tab.reload()
  expect chosen(tab) == "BD"
}
