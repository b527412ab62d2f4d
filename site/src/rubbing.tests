// Rubbing out a stray line, on the page.
import test_tabs { BrowserTab, css, role }
import ./player { choices, choose, chosen, marks, open_muted, prompt, rub_out, tally, touch }

with test_tabs

const question = "Which line shall I rub out?"

fn offered(tab: BrowserTab) -> Text { tab.texts(css(".question button")).join(" ") }
fn has_button(tab: BrowserTab) -> Bool { tab.count(role(:button, "Rub out")) == 1 }
fn status(tab: BrowserTab) -> Text { tab.texts(css(".shelves [aria-current] small")).join("") }

// The center of Two Heirs is at (12, 9).
fn is_center(tab: BrowserTab, name: Str) -> Bool {
  tab.attribute("Mark {name}", "transform") == "translate(480.00 360.00)"
}

fn open_with(id: Str, lines: Str) -> BrowserTab {
  tab = open_muted(id)
  touch(tab, lines)
  tab
}

test "a line that's rubbed out doesn't cost the seal, and only wet clay has the button" {
  tab = open_muted("well")
  expect tab.is_disabled("Rub out")
  touch(tab, "AB AC BD")
  expect tally(tab) == "3 lines, target 2" and not tab.is_visible(question)
  tab.click("Rub out")
  expect tab.is_visible(question) and offered(tab) == "AB AC BD"
  tab.click("Rub out AB")
  expect tally(tab) == "2 lines, target 2" and not tab.is_visible(question) and has_button(tab)
  touch(tab, "E")
  tab.click("Hand in mark E")
  expect status(tab) == "Sealed in 2 lines" and not has_button(tab)
  tab.click("Watch the master")
  expect not has_button(tab)
}

test "the stray's marks go, and the rest are lettered again" {
  tab = open_with("heirs", "ED AC BD EG")
  expect marks(tab) == "ABCDEFGH" and is_center(tab, "G")
  rub_out(tab, "ED")
  expect marks(tab) == "ABCDEFG" and is_center(tab, "F") and choices(tab) == "AC BD EF"
  tab.click("Hand in line EF")
  expect status(tab) == "Sealed in 3 lines"
  tab.reload()
  expect status(tab) == "Sealed in 3 lines"
}

test "Undo brings back the very lines, marks and letters, and Redo rubs it out again" {
  tab = open_with("heirs", "ED AC BD EG")
  rub_out(tab, "ED")
  tab.click("Undo")
  expect choices(tab) == "ED AC BD EG" and marks(tab) == "ABCDEFGH" and is_center(tab, "G")
  expect tab.is_visible("Hand in line EG")
  tab.click("Redo")
  expect choices(tab) == "AC BD EF"
}

test "fences stay chosen, even where one takes the other's name" {
  tab = open_with("sluice", "AC BD EF CE DE HI KF AM AO")
  choose(tab, "AM AO")
  rub_out(tab, "EF")
  expect (choices(tab), chosen(tab)) == ("AC BD CE DE GH JF AK AM", "AK AM")
  tab.click("Undo")
  expect (choices(tab), chosen(tab)) == ("AC BD EF CE DE HI KF AM AO", "AM AO")
  tab.click("Redo")
  tab.click("Hand in 2 fences")
  expect status(tab) == "Sealed in 8 lines"
}

test "Escape rubs nothing out, and a fence that Undo brings back is unchosen" {
  tab = open_with("cousins", "BD CE AF")
  choose(tab, "BD CE AF")
  tab.click("Rub out")
  tab.press("escape")
  expect (offered(tab), choices(tab), chosen(tab)) == ("", "BD CE AF", "BD CE AF")
  rub_out(tab, "AF")
  expect marks(tab) == "ABCDEF" and tab.is_visible("Hand in 2 fences")
  tab.click("Undo")
  expect (marks(tab), choices(tab), chosen(tab)) == ("ABCDEFG", "BD CE AF", "BD CE")
}

test "rubbing out makes room on full clay" {
  set_time_limit(120s)
  tab = open_with("orchard", "AB BC CD DA AC BD EC ED EF EG EH EI FG FH FI GH GI")
  expect prompt(tab).starts_with("The clay holds only 16 lines.")
  rub_out(tab, "EC")
  touch(tab, "GI")
  expect choices(tab) == "AB BC CD DA AC BD ED EF EG EH EI FG FH FI GH GI"
}

test "another tab follows, and so does a reload" {
  first = open_with("cousins", "DE BD CE AF")
  choose(first, "BD CE AF")
  second = open_muted("cousins")
  rub_out(first, "DE")
  for _ in 0..2 {
    for tab in [first, second] {
      expect (marks(tab), choices(tab), chosen(tab)) == ("ABCDEFG", "BD CE AF", "BD CE AF")
      tab.reload()
    }
  }
}

test "a line that a later one needs is refused, so no seal is had for less than a construction" {
  tab = open_with("heirs", "AC BD EF")
  rub_out(tab, "AC")
  expect prompt(tab) == "AC has to stay, since EF couldn't be pressed without it."
  expect (offered(tab), choices(tab)) == ("", "AC BD EF")
  for line in ["EF", "AC"] { rub_out(tab, line) }
  expect choices(tab) == "BD" and prompt(tab).starts_with("Each crossing")
}

test "rubbing out lets go of the string, and chooses the last line where one is asked for" {
  tab = open_with("heirs", "AB AC BD CD")
  choose(tab, "AC")
  touch(tab, "F")
  tab.click("Rub out")
  expect prompt(tab).starts_with("The string is pinned at F.")
  tab.click("Rub out AB")
  expect chosen(tab) == "CD" and prompt(tab).starts_with("Each crossing")
}
