// Whatever a player does, in whichever tab, the browser doesn't lose what was made.
import random
import test_tabs { BrowserTab, css, open_tab }
import ./player { touch }

with test_tabs

// On the first tablet, the two diagonals make E, which is the answer. A is a wrong one.
type Deed =
  | press_bank
  | press_diagonal
  | undo
  | redo
  | flatten
  | hand_in_wrong
  | solve
  | look_away
  | reload

fn perform(tab: BrowserTab, deed: Deed) {
  match deed {
    :press_bank => touch(tab, "AB")
    :press_diagonal => touch(tab, "AC")
    :undo => tab.press("ctrl+z")
    :redo => tab.press("ctrl+shift+z")
    :flatten => {
      for label in ["Flatten", "Flatten it and try again", "Take fresh clay"] {
        button = css("button:not([disabled])", text: label)
        if tab.count(button) == 1 { return tab.click(button) }
      }
    }
    :hand_in_wrong => hand_in(tab, "A")
    :solve => if is_wet(tab) { hand_in(tab, "AC BD E") }
    :look_away => {
      for title in ["Two Heirs", "The Well"] { tab.click(css(".shelves span", text: title)) }
    }
    :reload => tab.reload()
  }
}

fn hand_in(tab: BrowserTab, marks: Str) {
  touch(tab, marks)
  tab.press("shift+enter")
}

fn open_well() -> BrowserTab {
  tab = open_tab("/?tablet=well")
  player.mute(tab)
  tab
}

fn is_wet(tab: BrowserTab) -> Bool { tab.count(css("#verdict")) == 0 }

fn wet_lines(tab: BrowserTab) -> List<Text?> {
  if not is_wet(tab) { return [] }
  line = ".board > svg:not(.smear) .line"
  count = tab.count(css(line))
  List.filled_by(count, at => tab.attribute(css("{line}:nth-child({at + 1} of .line) .cut"), "d"))
}

// So a player can only ever change or erase lines that are there to be seen.
test "every tab shows the wet lines that a new tab would" {
  set_time_limit(120s)
  var rng = random.new(each(0..10))
  tabs = [open_well(), open_well()]
  for _ in 0..25 {
    perform(tabs[rng.below(2)], Deed.all[rng.below(Deed.all.size)])
    expect wet_lines(tabs[0]) == wet_lines(tabs[1])
  }

  expect wet_lines(open_well()) == wet_lines(tabs[0])
}

test "a construction that was saved and baked can always be had back" {
  set_time_limit(120s)
  var rng = random.new(each(0..20))
  tab = open_well()
  touch(tab, "AC BD E")
  tab.set_storage_full(true)
  tab.press("shift+enter")
  for _ in 0..5 {
    tab.set_storage_full(rng.below(2) == 0)
    deed = Deed.all[rng.below(Deed.all.size)]

    // After a reload, they're just wet lines, which the player is free to flatten.
    if deed == :reload { break }
    perform(tab, deed)
  }

  tab.set_storage_full(false)
  tab.reload()
  if tab.is_visible("0 of 15 baked") { hand_in(tab, "E") }
  expect tab.texts(css(".shelves small"))[0] == "Sealed in 2 lines"
}
