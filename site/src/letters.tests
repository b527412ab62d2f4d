// The marks' letters, as Chromium lays them out. Motion is reduced, or else a new mark would be
// measured while it's still growing.
import colors { Color }
import palette
import test_tabs { BoundingBox, BrowserTab, css }
import ./lessons/course
import ./player { marks, open_tablet, touch }
import ./rules/exercise { mark_name }

with test_tabs

fn letter_boxes(tab: BrowserTab) -> List<BoundingBox> { tab.bounding_boxes(css(".mark text")) }
fn mark_boxes(tab: BrowserTab) -> List<BoundingBox> { tab.bounding_boxes(css(".mark .pit")) }

fn overlaps(tab: BrowserTab) -> List<Text> {
  (letters, pits) = (letter_boxes(tab), mark_boxes(tab))
  var found = List<Text>()
  for at, letter in letters {
    for other, pit in pits {
      if letter.overlaps(pit) { found.push("{mark_name(at)} covers mark {mark_name(other)}") }
      if at < other and letter.overlaps(letters[other]) {
        found.push("{mark_name(at)} overlaps {mark_name(other)}")
      }
    }
  }

  found
}

test "all of the pond's letters can be read on a phone" {
  tab = open_tablet("pond", screen: :mouse((390, 800)))
  tab.set_reduced_motion(true)
  touch(tab, "AC BD EG FH KR")
  expect marks(tab) == "ABCDEFGHIJKLMNOPQRSTUV" and letter_boxes(tab).size == 22
  expect overlaps(tab) == []
}

// From the middle of one to the middle of the other.
fn distance(a: BoundingBox, b: BoundingBox) -> F64 {
  (a.x - b.x + (a.width - b.width) / 2.0).hypot(a.y - b.y + (a.height - b.height) / 2.0)
}

// A letter is plainly its mark's if it's close by, every other mark is a quarter as far again from
// it, and no other letter is as close to that mark.
fn doubts(tab: BrowserTab) -> List<Text> {
  (letters, pits) = (letter_boxes(tab), mark_boxes(tab))
  var found = List<Text>()
  for at, letter in letters {
    own = distance(letter, pits[at])
    if own > 2.0 * letter.height { found.push("{mark_name(at)} is far from its mark") }
    for other, pit in pits {
      if other == at { continue }
      if distance(letter, pit) < 1.25 * own
          or distance(letter, pit) <= distance(letters[other], pit) {
        found.push("{mark_name(at)} could be mark {mark_name(other)}'s")
      }
    }
  }

  found
}

test "each of the master's letters is clear of the rest, and plainly its own mark's" {
  set_time_limit(480s)

  // No room may be made by shrinking the letters. These are pixels.
  (width, least_height) = each((390, 13.5), (1280, 17.6))
  tab = open_tablet("well", screen: :mouse((width, 800)))
  tab.set_reduced_motion(true)
  for exercise in course.exercises {
    tab.click(css(".shelves span", text: exercise.title))
    for count in 0..=exercise.target() {
      if count > 0 {
        tab.click(if count == 1 { "Watch the master" } else { "Next line" })
      }

      expect (exercise.id, count, overlaps(tab) + doubts(tab)) == (exercise.id, count, [])

      // The style sheet hides the letters that come after Z.
      letters = letter_boxes(tab)
      expect letters.size == tab.count(css(".mark")) and letters.size <= 26
      expect letters.all(letter => letter.height >= least_height)
    }
  }
}

test "the seal covers no letter" {
  tab = open_tablet("seventh", screen: :mouse((390, 800)))
  tab.set_reduced_motion(true)
  touch(tab, "DE CF AC EF IG K")
  tab.click("Hand in mark K")
  seal = tab.bounding_box(css(".board .seal"))
  expect letter_boxes(tab).filter(letter => letter.overlaps(seal)) == []
}

// No page test can read a pixel of an SVG, so this goes by the style sheet.
const styles: Str = embed "../styles/tablet.css"

fn color_after(start: Str) -> Color {
  rest = styles.cut_text(start).1 else panic("the style sheet has {start}")
  colors.parse(rest[..7]) else panic("a color follows {start}")
}

test "ink stands out from the water at least as well as from the field" {
  // The soil lets the clay show through, so this was taken from a screenshot.
  field = colors.rgb(182, 168, 120)
  (ink, water) = (color_after("--ink: "), color_after(".water \{ fill: "))
  expect palette.contrast(ink, water) >= palette.contrast(ink, field)
}
