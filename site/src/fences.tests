// Dividing a field among many heirs, on the page.
import json
import random
import test_tabs { BrowserTab, css }
import ./lessons/course
import ./player {
  choices, choose, chosen, hand_in, open_tablet, shelf_key, status, tally, touch, type_keys,
  verdict,
}

with test_tabs

// Opens the exercise, presses the lines, and hands in the fences.
fn judge(id: Str, lines: Str, fences: Str) -> BrowserTab {
  tab = open_tablet(id)
  touch(tab, lines)
  choose(tab, fences)
  hand_in(tab)
  tab
}

// How many shares have each of the two tints.
fn tints(tab: BrowserTab, tablet: Str) -> (Int, Int) {
  (tab.count(css("{tablet} .share:not(.other)")), tab.count(css("{tablet} .share.other")))
}

test "six cousins get six tinted shares, on the shelf too" {
  tab = open_tablet("cousins")
  touch(tab, "BD CE AF")
  tab.press("shift+enter")
  expect tab.is_disabled("Choose your fences") and tab.count(css(".posts")) == 0
  choose(tab, "AF BD CE")
  expect tab.count(css(".posts")) == 3
  tab.click("Hand in 3 fences")
  touch(tab, "BD")
  expect tints(tab, ".board") == (3, 3)
  tab.reload()
  expect status(tab) == "Sealed in 3 lines"
  expect tints(tab, ".board") == (3, 3) and tints(tab, ".shelves") == (3, 3)
}

const orchard = "AC BD EJ BK CE JN"
const sluice = "AC BD CE DE GH JF AK AM"

test "a fair division is baked with just its fences, and all of its lines count" {
  (id, lines, fences, shelved) = each(
    ("orchard", orchard, "EJ JN", "Sealed in 6 lines"),
    ("sisters", "AD BC AC BD EF AH", "AC AH", "Sealed in 6 lines"),
    ("sisters", "AD BC AC BD EF BH", "BD BH", "Sealed in 6 lines"),
    ("sisters", "AD BC AC BD EF AH BH", "AH BH", "Baked in 7 lines"),
    ("sluice", sluice, "AK AM", "Sealed in 8 lines"),
  )
  tab = judge(id, lines, fences)
  tab.reload()
  expect status(tab) == shelved
  expect (tab.count(css(".board .answer")), tab.count(css(".shelves .answer"))) == (2, 2)
}

test "a fence is chosen by stretching the string through any two of its marks" {
  expect status(judge("gate", "AC BD EF EC ED GF", "EC ED")) == "Sealed in 5 lines"
}

test "an unfair division is told its first fault, and its shares are still tinted" {
  (id, lines, fences, share_count, said) = each(
    ("cousins", "BD CE AF", "BD CE", 4, "That makes 4 shares. He asked for 6."),
    ("cousins", "BD CE AF AB", "BD CE AF AB", 6, "The fence AB doesn't cut the field."),
    ("cousins", "AC CB BD AB", "AB BD CB", 2, "The fence CB doesn't cut the field."),
    ("gate", "AC BD EF EC ED", "AC BD", 4, "Not every share reaches E."),
    ("orchard", orchard, "AC BD", 4, "A fence runs through a palm."),
    ("orchard", "AC BD EJ EC ED", "EJ EC ED", 4, "Not every share has a palm."),
    (
      "sluice",
      sluice,
      "AC AK",
      3,
      "The smallest share is 1/6 of the field. He asked for 1/3, exactly.",
    ),
    (
      "sluice",
      sluice,
      "CE DE",
      3,
      "The smallest share is 1/4 of the field. He asked for 1/3, exactly.",
    ),
  )
  tab = judge(id, lines, fences)
  expect verdict(tab) == said and tab.is_visible("0 of 20 baked")
  expect tab.count(css(".board .share")) == share_count
}

test "the middle one of three shares has the other tint" {
  tab = judge("sisters", "AD BC AC BD EF AH", "AC AH")
  expect tints(tab, ".board") == (2, 1)
  expect tab.attribute(css(".board .share.other"), "d")
    == "M320.00 360.00L880.00 640.00L480.00 640.00Z"
}

test "a fence that's brought back is unchosen, and the choice is the same in every tab" {
  first = open_tablet("cousins")
  touch(first, "BD CE AF")
  choose(first, "BD CE AF")
  first.click("Undo")
  expect choices(first) == "BD CE" and first.is_visible("Hand in 2 fences")
  first.click("Redo")
  expect chosen(first) == "BD CE"
  first.reload()
  second = open_tablet("cousins")
  for tab in [first, second] {
    expect (tally(tab), chosen(tab)) == ("3 lines, target 3", "BD CE")
  }

  choose(second, "CE")
  expect first.is_visible("Hand in 1 fence") and second.is_visible("Hand in 1 fence")
  for label in ["Flatten", "Undo"] { first.click(label) }
  for tab in [first, second] { expect (choices(tab), chosen(tab)) == ("BD CE AF", "") }
}

test "whatever two tabs do, they show the choice that a new tab would" {
  set_time_limit(120s)
  id = each("cousins", "heirs")
  var rng = random.new(each(0..3))
  tabs = [open_tablet(id), open_tablet(id)]
  for _ in 0..30 {
    tab = tabs[rng.below(2)]
    match rng.below(8) {
      0 => tab.press("ctrl+z")
      1 => tab.press("ctrl+shift+z")
      2 => tab.reload()
      else => touch(tab, ["BD", "CE", "AB"][rng.below(3)])
    }

    expect (choices(tabs[0]), chosen(tabs[0])) == (choices(tabs[1]), chosen(tabs[1]))
  }

  expect chosen(open_tablet(id)) == chosen(tabs[0])
}

test "fences that the browser had no room to shelve can be handed in again" {
  tab = open_tablet("cousins")
  touch(tab, "BD CE AF AB")
  choose(tab, "BD CE AF")
  tab.set_storage_full(true)
  tab.click("Hand in 3 fences")
  tab.set_storage_full(false)
  tab.reload()
  tab.click("Hand in 3 fences")
  expect status(tab) == "Baked in 4 lines"
}

test "a saved division isn't baked if a fence is missing, or was never pressed" {
  tab = open_tablet("well")
  two = `{"from":1,"to":3},{"from":2,"to":4}`
  three = two + `,{"from":0,"to":5}`
  for (lines, fences, count) in [
    (three[..], three[..], 1),
    (three[..], two, 0),
    (two, three[..], 0),
  ] {
    construction = `{"lines":[` + lines + `],"chosen":[` + fences + `]}`
    tab.store(:local, shelf_key, `{"constructions":{"cousins":` + construction + `}}`)
    tab.reload()
    expect tab.is_visible("{count} of 20 baked")
  }
}

test "a shelf from before this lesson keeps its fifteen seals, and leads on to the sixteenth" {
  saved = course.exercises[..15].map(it => {
    mark = if it.masters_mark() is some(at) { `,"mark":` + "{at}" } else { "" }
    json.quote(it.id) + `:{"lines":` + json.encode(it.masters_lines()) + mark + `}`
  })

  tab = open_tablet("examination")
  tab.store(:local, shelf_key, `{"constructions":{` + saved.join(",") + `}}`)
  tab.reload()
  expect tab.is_visible("15 of 20 baked") and tab.count(css(".shelves .seal")) == 15
  expect not tab.screen().contains("call yourself a scribe")
  tab.click("Next tablet")
  expect tab.texts(css(".brief h2")) == ["Six Cousins"] and tab.is_visible("Tablet 16 of 20")
}

test "the keys choose a fence by its button, and handing in from there doesn't unchoose it" {
  tab = open_tablet("cousins")
  tab.resize(340, 700)
  touch(tab, "BD CE AF AB")
  expect not tab.overflows_horizontally(css("html"))
  tab.press_in("AB", "ctrl+z")
  type_keys(tab, "DB")
  tab.press_in("CE", "space")
  tab.press_in("AF", "enter")
  tab.press_in("AF", "shift+enter")
  expect status(tab) == "Sealed in 3 lines"
}
