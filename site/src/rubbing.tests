// Rubbing out a stray line, on the page.
import test_tabs { BrowserTab, css, role }
import ./player {
  choices, choose, chosen, click, drafts_key, drag, marks, offered, open_tablet, prompt, rub_out,
  scrolled, status, tally, touch, type_keys,
}

with test_tabs

const question = "Which line shall I rub out?"

fn has_button(tab: BrowserTab) -> Bool { tab.count(role(:button, "Rub out")) == 1 }

// The center of Two Heirs is at (12, 9).
fn is_center(tab: BrowserTab, name: Str) -> Bool {
  tab.attribute("Mark {name}", "transform") == "translate(480.00 360.00)"
}

test "a line that's rubbed out doesn't cost the seal, and only wet clay has the button" {
  tab = open_tablet("well")
  expect tab.is_disabled("Rub out")
  touch(tab, "AB AC BD")
  expect tally(tab) == "3 lines, target 2" and not tab.is_visible(question)
  tab.click("Rub out")
  expect tab.is_visible(question) and offered(tab) == "AB AC BD"
  tab.click("Rub out AB")
  expect tally(tab) == "2 lines, target 2" and not tab.is_visible(question) and has_button(tab)
  touch(tab, "E")
  tab.click("Hand in mark E")
  expect status(tab) == "Sealed in 2 lines" and not has_button(tab)
  tab.click("Watch the master")
  expect not has_button(tab)
}

test "the stray's marks go, and the rest are lettered again" {
  tab = open_tablet("heirs", lines: "ED AC BD EG")
  expect marks(tab) == "ABCDEFGH" and is_center(tab, "G")
  rub_out(tab, "ED")
  expect marks(tab) == "ABCDEFG" and is_center(tab, "F") and choices(tab) == "AC BD EF"
  tab.click("Hand in line EF")
  expect status(tab) == "Sealed in 3 lines"
  tab.reload()
  expect status(tab) == "Sealed in 3 lines"
}

test "Undo brings back the very lines, marks and letters, and Redo rubs it out again" {
  tab = open_tablet("heirs", lines: "ED AC BD EG")
  rub_out(tab, "ED")
  tab.click("Undo")
  expect choices(tab) == "ED AC BD EG" and marks(tab) == "ABCDEFGH" and is_center(tab, "G")
  expect tab.is_visible("Hand in line EG")
  tab.click("Redo")
  expect choices(tab) == "AC BD EF"
}

test "fences stay chosen, even where one takes the other's name" {
  tab = open_tablet("sluice", lines: "AC BD EF CE DE HI KF AM AO")
  choose(tab, "AM AO")
  rub_out(tab, "EF")
  expect (choices(tab), chosen(tab)) == ("AC BD CE DE GH JF AK AM", "AK AM")
  tab.click("Undo")
  expect (choices(tab), chosen(tab)) == ("AC BD EF CE DE HI KF AM AO", "AM AO")
  tab.click("Redo")
  tab.click("Hand in 2 fences")
  expect status(tab) == "Sealed in 8 lines"
}

test "Escape rubs nothing out, and a fence that Undo brings back is unchosen" {
  tab = open_tablet("cousins", lines: "BD CE AF")
  choose(tab, "BD CE AF")
  tab.click("Rub out")
  tab.press("escape")
  expect (offered(tab), choices(tab), chosen(tab)) == ("", "BD CE AF", "BD CE AF")
  rub_out(tab, "AF")
  expect marks(tab) == "ABCDEF" and tab.is_visible("Hand in 2 fences")
  tab.click("Undo")
  expect (marks(tab), choices(tab), chosen(tab)) == ("ABCDEFG", "BD CE AF", "BD CE")
}

test "rubbing out makes room on full clay" {
  set_time_limit(120s)
  tab = open_tablet("orchard", lines: "AB BC CD DA AC BD EC ED EF EG EH EI FG FH FI GH GI")
  expect prompt(tab).starts_with("The clay holds only 16 lines.")
  rub_out(tab, "EC")
  touch(tab, "GI")
  expect choices(tab) == "AB BC CD DA AC BD ED EF EG EH EI FG FH FI GH GI"
}

test "another tab follows, and so does a reload" {
  first = open_tablet("cousins", lines: "DE BD CE AF")
  choose(first, "BD CE AF")
  second = open_tablet("cousins")
  rub_out(first, "DE")
  for _ in 0..2 {
    for tab in [first, second] {
      expect (marks(tab), choices(tab), chosen(tab)) == ("ABCDEFG", "BD CE AF", "BD CE AF")
      tab.reload()
    }
  }
}

test "a line that a later one needs is refused, so no seal is had for less than a construction" {
  tab = open_tablet("heirs", lines: "AC BD EF")
  rub_out(tab, "AC")
  expect prompt(tab) == "AC has to stay, since EF couldn't be pressed without it."
  expect (offered(tab), choices(tab)) == ("", "AC BD EF")
  for line in ["EF", "AC"] { rub_out(tab, line) }
  expect choices(tab) == "BD" and prompt(tab).starts_with("Each crossing")
}

test "a click on bare clay ends a refusal" {
  tab = open_tablet("heirs", lines: "AC BD EF")
  rub_out(tab, "AC")
  expect prompt(tab).starts_with("AC has to stay")
  click(tab, 17.0, 9.0)
  expect prompt(tab).starts_with("Each crossing is a new mark")
  expect tally(tab) == "3 lines, target 3"
}

test "rubbing out lets go of the string, and chooses the last line where one is asked for" {
  tab = open_tablet("heirs", lines: "AB AC BD CD")
  choose(tab, "AC")
  touch(tab, "F")
  tab.click("Rub out")
  expect prompt(tab).starts_with("The string is pinned at F.")
  tab.click("Rub out AB")
  expect chosen(tab) == "CD" and prompt(tab).starts_with("Each crossing")
}

test "the same button, or any other move, ends the question with nothing rubbed out" {
  (move, lines) = each(
    ("Rub out", "AC BD"),
    ("Undo", "AC"),
    ("Redo", "AC BD AB"),
    ("Flatten", ""),
    ("AC", "AC BD"),
    ("Mark A", "AC BD"),
  )
  tab = open_tablet("heirs", lines: "AC BD AB")
  for label in ["Undo", "Rub out"] { tab.click(label) }
  tab.press_in(move, "enter")
  expect not tab.is_visible(question) and choices(tab) == lines
}

test "a mouse's drag on bare clay lets go of the string, but only one from a mark is a move" {
  tab = open_tablet("heirs", lines: "AC BD F")
  tab.click("Rub out")
  expect prompt(tab).starts_with("The string is pinned at F.")
  before = scrolled(tab)
  drag(tab, (17.0, 9.0), (17.0, 6.5))
  expect prompt(tab).starts_with("Each crossing") and scrolled(tab) == before
  expect offered(tab) == "AC BD"
  drag(tab, (7.0, 4.0), (17.0, 9.0))
  expect not tab.is_visible(question) and tally(tab) == "2 lines, target 3"

  // Only Escape takes the focus back to the button.
  expect not tab.is_focused("Rub out")
}

test "typing the rest of a line or a name ends the question, even if the line is refused" {
  (key, lines) = each(("b", 2), ("c", 1), ("2", 1))
  tab = open_tablet("well", lines: "AC")
  tab.press("a")
  tab.click("Rub out")
  tab.press(key)
  expect not tab.is_visible(question) and tally(tab).starts_with("{lines} line")
}

test "the question isn't waiting after a verdict, a replay or another exercise" {
  (away, back) = each(
    ("Hand in line AC", "Flatten it and try again"),
    ("Watch the master", "Back to your tablet"),
    (css(".shelves span", text: "The Well"), css(".shelves span", text: "Two Heirs")),
  )
  tab = open_tablet("heirs", lines: "AC")
  for target in ["Rub out", "Hint"] { tab.click(target) }
  expect tab.is_visible(question)
  tab.click(away)
  expect not tab.is_visible(question)
  tab.click(back)
  expect not tab.is_visible(question) and has_button(tab)
}

test "a move in another tab ends the question, whose names may no longer be right" {
  (first, second) = (open_tablet("heirs", lines: "ED AC BD EG"), open_tablet("heirs"))
  for tab in [first, second] { tab.click("Rub out") }
  first.click("Rub out ED")
  expect (offered(second), choices(second)) == ("", "AC BD EF")
}

test "a tab that was frozen catches up, and doesn't rub out a line that it never showed" {
  tab = open_tablet("heirs", lines: "AC BD")
  missed = `{"lines":{"heirs":[{"from":0,"to":1},{"from":2,"to":3}]}}`
  tab.store(:local, drafts_key, missed, is_heard: false)
  rub_out(tab, "AC")
  expect choices(tab) == "AB CD" and tab.stored(:local, drafts_key) == missed
}

test "the keys open the question, pick from it and leave it, and the focus comes back" {
  tab = open_tablet("heirs", lines: "AC AB BD")
  tab.resize(340, 700)
  expect not tab.overflows_horizontally(css("html"))
  tab.press_in("Rub out", "enter")
  type_keys(tab, "enter tab")
  expect tab.is_focused("Rub out AC")
  tab.press("escape")
  expect tab.is_focused("Rub out") and offered(tab) == ""
  type_keys(tab, "space tab tab enter")
  expect tab.is_focused("Rub out") and choices(tab) == "AC BD"
  type_keys(tab, "enter tab shift+enter")
  expect tally(tab) == "2 lines, target 3" and tab.is_visible("The master frowns.")
}

fn is_on_screen(tab: BrowserTab, target: Str, width: Int) -> Bool {
  box = tab.bounding_box(target)
  box.x >= 0.0 and box.y >= 0.0 and box.x + box.width <= F64(width) and box.y + box.height <= 700.0
}

test "a finger can rub out a line of full clay on a phone, and sees why one has to stay" {
  set_time_limit(120s)
  width = each(320, 390)
  tab = open_tablet("orchard", screen: :touch((width, 700)))
  touch(tab, "AC BD EJ AB BC CD DA EC ED EF EG EH EI FG FH FI")
  tab.tap("Rub out")
  expect is_on_screen(tab, css(".question"), width) and not tab.overflows_horizontally(css("html"))
  tab.tap("Rub out AC")
  expect is_on_screen(tab, css(".prompt.refused"), width)
  for label in ["Rub out", "Rub out EC"] { tab.tap(label) }
  expect tally(tab) == "15 lines, target 6"
}

test "How to play tells of it" {
  tab = open_tablet("well")
  tab.click("How to play")
  expect tab.has_text(css("dialog"), "Rub out a stray line")
}
