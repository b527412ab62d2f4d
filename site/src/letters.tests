// The marks' letters, as Chromium lays them out.
import test_tabs { BoundingBox, BrowserTab, css, open_tab }
import ./player { marks, touch }
import ./rules/exercise { mark_name }

with test_tabs

fn open_at(width: Int, id: Str) -> BrowserTab {
  tab = open_tab("/?tablet={id}")
  tab.resize(width, 800)

  // Or else a new mark would be measured while it's still growing.
  tab.set_reduced_motion(true)
  tab
}

fn letter_boxes(tab: BrowserTab) -> List<BoundingBox> { tab.bounding_boxes(css(".mark text")) }
fn mark_boxes(tab: BrowserTab) -> List<BoundingBox> { tab.bounding_boxes(css(".mark .pit")) }

fn overlaps(tab: BrowserTab) -> List<Text> {
  (letters, pits) = (letter_boxes(tab), mark_boxes(tab))
  var found = List<Text>()
  for at, letter in letters {
    for other, pit in pits {
      if letter.overlaps(pit) { found.push("{mark_name(at)} covers mark {mark_name(other)}") }
      if at < other and letter.overlaps(letters[other]) {
        found.push("{mark_name(at)} overlaps {mark_name(other)}")
      }
    }
  }

  found
}

test "all of the pond's letters can be read on a phone" {
  tab = open_at(390, "pond")
  touch(tab, "AC BD EG FH KR")
  expect marks(tab) == "ABCDEFGHIJKLMNOPQRSTUV" and letter_boxes(tab).size == 22
  expect overlaps(tab) == []
}
