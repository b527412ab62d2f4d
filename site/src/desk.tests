import test_tabs { css, open_tab, wait }
import ./player { marks, prompt, tally, touch, verdict }

with test_tabs

test "the center is baked and sealed, and then can't be drawn on" {
  tab = open_tab("/")
  touch(tab, "AC BD")
  expect tab.is_disabled("Choose a mark to hand in")
  touch(tab, "E")
  tab.click("Hand in mark E")
  expect tab.is_visible("Exact. It's baked and kept.")
  expect (tab.count(css(".board.baked")), tab.count(css(".board .seal"))) == (1, 1)
  touch(tab, "AB")
  expect tally(tab) == "2 lines, target 2"
  tab.click("Next tablet")
  expect tab.is_visible("Two Heirs") and tally(tab) == "0 lines, target 3"
}

test "a long way round is baked, but gets no seal" {
  tab = open_tab("/")
  touch(tab, "AB AC BD E")
  tab.click("Hand in mark E")
  expect verdict(tab).ends_with("You used 3 lines. Do it in 2 to earn the master's seal.")
  expect (tab.count(css(".board.baked")), tab.count(css(".board .seal"))) == (1, 0)
}

test "an unfair fence is told its shares, and all that's left is the thumb" {
  tab = open_tab("/?tablet=heirs")
  expect tab.is_disabled("Press a line to hand in")
  touch(tab, "EC")
  tab.click("Hand in line EC")

  // The triangle EBC has a base of 11 and a height of 10, in a field of 140.
  expect verdict(tab) == "That cuts the field into 11/28 and 17/28. He asked for 1/2, exactly."
  expect tab.attribute(css(".board .share.other"), "d")
    == "M400.00 160.00L840.00 160.00L680.00 560.00Z"
  touch(tab, "AC")
  expect tally(tab) == "1 line, target 3"
  tab.click("Flatten it and try again")
  expect tally(tab) == "0 lines, target 3" and tab.is_disabled("Undo")
  expect (tab.count(css(".thumb")), tab.count(css(".smeared .line"))) == (1, 1)
  wait(3s)
  expect tab.count(css(".thumb")) == 0
}

test "a fair fence fails if it misses the gate" {
  tab = open_tab("/?tablet=heirs")
  touch(tab, "AC")
  tab.click("Hand in line AC")
  expect verdict(tab) == "That line doesn't go through the mark that he named."
}

test "a wrong mark is told how far along it is, but not where the right one is" {
  tab = open_tab("/?tablet=palm")

  // The palm is at (15, 3), so the line from D cuts the north bank at F (140/13, 8).
  touch(tab, "ED F")
  tab.click("Hand in mark F")
  expect verdict(tab) == "That mark isn't on the line where the answer lies."
  tab.click("Flatten it and try again")
  touch(tab, "C")
  tab.click("Hand in mark C")
  expect verdict(tab) == "That mark is the whole way along. He asked for 1/2 of the way, exactly."
  expect tab.count(css(".board .part")) == 0
  ring = css(".board circle.answer")
  expect tab.attribute(ring, "cx") == "800" and tab.attribute(ring, "cy") == "640"
}

test "the mark where the way begins is none of the way along" {
  tab = open_tab("/?tablet=third")
  touch(tab, "D")
  tab.click("Hand in mark D")
  expect verdict(tab) == "That mark is none of the way along. He asked for 1/3 of the way, exactly."
  expect prompt(tab) == "Near enough is not enough."
}

test "a seventh is drawn as seven equal parts" {
  tab = open_tab("/?tablet=seventh")
  touch(tab, "DE CF AC EF IG K")
  tab.click("Hand in mark K")
  expect tab.count(css(".board .part")) == 7
  expect tab.attribute(css(".board .judgment > :first-child"), "d") == "M80.00 640.00L194.29 640.00"
}

test "wet clay can be flattened, and that can be undone" {
  tab = open_tab("/")
  expect tab.is_disabled("Flatten")
  touch(tab, "AC BD")
  tab.click("Flatten")
  expect marks(tab) == "ABCD" and prompt(tab).starts_with("Drag the string")
  tab.click("Undo")
  expect marks(tab) == "ABCDE"
}

test "a fifth isn't taken for a seventh" {
  tab = open_tab("/?tablet=seventh")
  touch(tab, "DE CF AG FH AI J")
  tab.click("Hand in mark J")
  expect verdict(tab) == "That mark is 1/5 of the way along. He asked for 1/7 of the way, exactly."
  expect tab.is_visible("0 of 20 baked")
}

test "a construction that isn't the master's passes too" {
  tab = open_tab("/?tablet=third")
  touch(tab, "AC BE CE DF AH I")
  tab.click("Hand in mark I")
  expect verdict(tab).ends_with("the master adds his seal.")
}

test "a fence that halves the field but misses the pond fails, and so does a sloping canal" {
  tab = open_tab("/?tablet=pond")
  touch(tab, "BD")
  tab.click("Hand in line BD")
  expect verdict(tab) == "That doesn't cut the pond at all. He asked for 1/2, exactly."
  tab.visit("/?tablet=canal")
  touch(tab, "EB")
  tab.click("Hand in line EB")
  expect verdict(tab) == "That line would meet the bank, if both went far enough."
}

test "a wrong mark on The Well is told only that it isn't the center" {
  tab = open_tab("/")
  corner = each("A", "B", "C", "D")
  touch(tab, corner)
  tab.click("Hand in mark {corner}")
  expect verdict(tab) == "That mark isn't the center of the field."
}

test "The Wayside Shrine names its path, so a wrong mark is measured along that" {
  tab = open_tab("/?tablet=shrine")
  touch(tab, "B")
  tab.click("Hand in mark B")
  expect verdict(tab) == "That mark isn't on the line where the answer lies."
  tab.click("Flatten it and try again")
  touch(tab, "C")
  tab.click("Hand in mark C")
  expect verdict(tab) == "That mark is the whole way along. He asked for 1/3 of the way, exactly."
}

test "the master repeats what the task asked for, where that isn't one part or isn't a half" {
  tab = open_tab("/?tablet=dowry")
  touch(tab, "C")
  tab.click("Hand in mark C")
  expect verdict(tab) == "That mark is the whole way along. He asked for twice the way, exactly."
  tab.visit("/?tablet=temple")
  touch(tab, "AC")
  tab.click("Hand in line AC")
  expect verdict(tab) == "That cuts the field into 1/2 and 1/2. He asked for 1/3, exactly."
}
