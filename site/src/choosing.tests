// Choosing the lines to hand in.
import test_tabs { css }
import ./player { choices, choose, chosen, open_muted, prompt, tally, touch }

with test_tabs

// The line from E (10, 4) through F (12, 9) on Two Heirs, right across the clay.
const heirs_fence = "M336.00 0.00L624.00 720.00"

test "an earlier line is chosen by any two of its marks, and is the one that's baked and kept" {
  tab = open_muted("heirs")
  touch(tab, "AC BD EF AB")
  expect tab.is_visible("Hand in line AB")
  for key in ["e", "g"] { tab.press(key) }
  expect tab.attribute(css(".board .chosen .posts"), "d") == heirs_fence
  tab.click("Hand in line EF")
  expect choices(tab) == ""
  touch(tab, "AB")
  tab.reload()
  expect tab.texts(css(".shelves small"))[1] == "Baked in 4 lines"
  expect tab.attribute(css(".board.baked .answer"), "d") == heirs_fence
  expect tab.attribute(css(".shelves .answer"), "d") == heirs_fence
}

test "just one line is chosen, and any change to the lines chooses the last again" {
  tab = open_muted(each("heirs", "canal"))
  touch(tab, "AC BD AB")
  expect (choices(tab), chosen(tab)) == ("AC BD AB", "AB")
  choose(tab, "BD AC AC")
  expect chosen(tab) == "AC" and tab.is_visible("Hand in line AC")
  tab.click("Undo")
  expect (choices(tab), chosen(tab)) == ("AC BD", "BD")
  choose(tab, "AC")
  tab.click("Redo")
  expect chosen(tab) == "AB"
  choose(tab, "AC")
  for label in ["Flatten", "Undo"] { tab.click(label) }
  expect chosen(tab) == "AB"
  choose(tab, "AC")
  touch(tab, "AD")
  expect chosen(tab) == "AD"
}

test "where a mark is asked for, no line can be chosen" {
  tab = open_muted("well")
  touch(tab, "AC AC")
  expect prompt(tab) == "There's already a line through those two marks."
  expect (tab.count(css(".choices")), tab.count(css(".chosen"))) == (0, 0)
}
