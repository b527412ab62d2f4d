// Zooming by a gesture changes only what the player sees.
import random
import test_tabs { BrowserTab, css, wait }
import ./player {
  choices, choose, chosen, clay, drafts_key, heading, offered, open_tablet, phone, prompt, tally,
}

with test_tabs

// This is in the tablet's units, and on the screen it's where that is while nothing is zoomed.
type Place = (F64, F64)

const frame = "#zoom"

fn scale(tab: BrowserTab) -> F64 {
  tab.bounding_box(clay()).width / tab.bounding_box(css(frame)).width
}

// The drawing is 27 units across, with its margins.
fn pixels(tab: BrowserTab, place: Place) -> (F64, F64) {
  unit = tab.bounding_box(css(frame)).width / 27.0
  ((place.0 + 1.5) * unit, (place.1 + 1.5) * unit)
}

fn land(tab: BrowserTab, finger: Int, place: Place) {
  (x, y) = pixels(tab, place)
  tab.finger_down(css(frame), x, y, finger: finger)
}

fn slide(tab: BrowserTab, finger: Int, place: Place) {
  (x, y) = pixels(tab, place)
  tab.finger_move(css(frame), x, y, finger: finger)
}

fn tap(tab: BrowserTab, place: Place) {
  land(tab, 1, place)
  tab.finger_up()
}

// Each finger goes from one place to another.
fn pinch(tab: BrowserTab, fingers: [(Place, Place)]) {
  for at, (from, _) in fingers { land(tab, at + 1, from) }
  for at, (_, to) in fingers { slide(tab, at + 1, to) }
  for at in 0..fingers.size { tab.finger_up(finger: at + 1) }
}

test "a pinch with a finger on a mark zooms and presses nothing, but one finger drags the string" {
  set_time_limit(120s)
  tab = open_tablet("heirs", lines: "AC BD EF", screen: phone)
  tab.tap("Undo")
  on_clay = ((14.0, 13.0), (16.0, 17.0))
  on_f = ((12.0, 9.0), (10.0, 4.0))
  pinch(tab, each([on_clay, on_f], [on_f, on_clay]))
  expect tally(tab) == "2 lines, target 3" and prompt(tab).starts_with("Each crossing")
  expect scale(tab) > 2.0
  tab.tap("Redo")
  expect choices(tab) == "AC BD EF"
  for label in ["Undo", "Show all"] { tab.tap(label) }
  pinch(tab, [((10.0, 4.0), (12.0, 9.0))])
  expect choices(tab) == "AC BD EF" and scale(tab) == 1.0
}

fn mark_places(tab: BrowserTab) -> List<Place> {
  box = tab.bounding_box(css(frame))
  unit = box.width / 27.0
  tab.bounding_boxes(css(".mark .pit")).map(
    pit => (
      (pit.x + pit.width / 2.0 - box.x) / unit - 1.5,
      (pit.y + pit.height / 2.0 - box.y) / unit - 1.5,
    )
  )
}

// It's on a mark two times in three.
fn any_place(edit rng: random.Rng, marks: [Place]) -> Place {
  if rng.below(3) > 0 {
    marks[rng.below(marks.size)]
  } else {
    (rng.float() * 24.0, rng.float() * 18.0)
  }
}

// Where a finger ends up if it goes straight away from the other, by a quarter of their distance.
// It stops at the side of the tablet.
fn away(from: Place, other: Place) -> Place {
  ((from.0 + (from.0 - other.0) / 4.0).clamp(-1.0, 25.0), from.1 + (from.1 - other.1) / 4.0)
}

fn distance(a: Place, b: Place) -> F64 { (a.0 - b.0).hypot(a.1 - b.1) }

fn work_in_hand(tab: BrowserTab) -> (Text, Text, Bool, Bool, Text?) {
  drafts = tab.stored(:local, drafts_key)
  (choices(tab), chosen(tab), tab.is_enabled("Undo"), tab.is_enabled("Redo"), drafts)
}

fn crowded_sluice() -> BrowserTab {
  tab = open_tablet("sluice", lines: "AC BD EF CE DE HI KF AM AO AB", screen: phone)
  tab.tap("Undo")
  choose(tab, "AM AO")
  expect (choices(tab), chosen(tab)) == ("AC BD EF CE DE HI KF AM AO", "AM AO")
  tab
}

test "any two fingers zoom by as much as they spread, and change none of the work" {
  set_time_limit(120s)
  var rng = random.new(each(0..4))
  tab = crowded_sluice()
  (marks, before) = (mark_places(tab), work_in_hand(tab))
  for _ in 0..8 {
    first = any_place(edit rng, marks)
    var second = first

    // That's 60 pixels.
    while distance(first, second) < 4.4 { second = any_place(edit rng, marks) }

    // The first finger may have dragged the string from another mark, before the second lands.
    land(tab, 1, if rng.below(3) == 0 { marks[rng.below(marks.size)] } else { first })
    slide(tab, 1, first)
    land(tab, 2, second)
    slide(tab, 1, away(first, second))
    slide(tab, 2, away(second, first))
    spread = distance(away(first, second), away(second, first)) / distance(first, second)
    expect (scale(tab) - spread).abs() < 0.05

    // One finger stays down, and may wander or be joined by another.
    last = 1 + rng.below(2)
    tab.finger_up(finger: 3 - last)
    if rng.below(2) == 0 { slide(tab, last, any_place(edit rng, marks)) }
    if rng.below(3) == 0 {
      land(tab, 3, any_place(edit rng, marks))
      tab.finger_up(finger: 3)
    }

    if rng.below(4) == 0 { tab.cancel_touch() } else { tab.finger_up(finger: last) }
    expect work_in_hand(tab) == before
    tab.tap("Show all")
  }
}

test "a pinch with one finger off the tablet changes none of the work either" {
  set_time_limit(120s)
  tab = crowded_sluice()
  (marks, before, is_off_first) = (mark_places(tab), work_in_hand(tab), each(true, false))
  if is_off_first { tab.finger_down(css(".task"), 100.0, 10.0, finger: 2) }
  land(tab, 1, marks[0])
  if not is_off_first { tab.finger_down(css(".task"), 100.0, 10.0, finger: 2) }
  slide(tab, 1, marks[3])
  for finger in [2, 1] { tab.finger_up(finger: finger) }
  expect work_in_hand(tab) == before
}

const spread_on_clay: List<(Place, Place)> = [
  ((17.0, 8.5), (14.0, 5.5)), ((20.0, 11.5), (23.0, 14.5)),
]

fn double_click(tab: BrowserTab, place: Place) {
  (x, y) = pixels(tab, place)
  tab.point_at(css(frame), x, y)
  tab.double_click(css(frame))
}

test "a pinch or a double click zooms, and the question still offers every line" {
  set_time_limit(120s)
  tab = open_tablet("heirs", lines: "ED AC BD EG", screen: phone)
  tab.tap("Rub out")
  if each(true, false) { pinch(tab, spread_on_clay) } else { double_click(tab, (17.0, 9.0)) }
  expect scale(tab) > 1.9 and offered(tab) == "ED AC BD EG"
}

test "a pinch leaves the string pinned" {
  set_time_limit(120s)
  tab = open_tablet("heirs", lines: "AC BD", screen: phone)
  tap(tab, (12.0, 9.0))
  pinch(tab, spread_on_clay)
  expect scale(tab) > 1.9 and prompt(tab).starts_with("The string is pinned at F.")
}

test "a pinch zooms a baked tablet, and the master's, and changes neither" {
  set_time_limit(120s)
  tab = open_tablet("heirs", lines: "AC BD EF", screen: phone)
  tab.tap("Hand in line EF")
  pinch(tab, spread_on_clay)
  expect scale(tab).to_fixed(1) == "3.0" and tab.count(css(".board.baked")) == 1
  for label in ["Show all", "Watch the master"] { tab.tap(label) }
  expect scale(tab) == 1.0
  pinch(tab, spread_on_clay)
  expect scale(tab).to_fixed(1) == "3.0" and tally(tab) == "1 line, target 3"
  expect heading(tab) == "The master joins A and C."
}

type Look =
  | zoom_button
  | zoom_key
  | wheel
  | spread
  | squeeze
  | pan
  | click
  | tap
  | double_click
  | double_tap

// It's 40 pixels from every mark, as they're now shown.
fn bare_clay(tab: BrowserTab, edit rng: random.Rng) -> Place {
  marks = mark_places(tab)
  loop {
    place = (rng.float() * 24.0, rng.float() * 18.0)
    if marks.all(mark => distance(mark, place) > 3.0) { return place }
  }
}

fn look(tab: BrowserTab, way: Look, edit rng: random.Rng) {
  place = bare_clay(tab, edit rng)
  middle = (12.0, 9.0)
  match way {
    :zoom_button => tab.tap(if scale(tab) > 3.0 { "Zoom out" } else { "Zoom in" })
    :zoom_key => tab.press_in("Zoom", ["+", "-", "0"][rng.below(3)])
    :wheel => {
      tab.key_down("ctrl")
      tab.scroll_by(css(frame), 0.0, -50.0)
      tab.key_up("ctrl")
    }
    :spread => pinch(tab, [(place, away(place, middle)), (middle, away(middle, place))])
    :squeeze => pinch(tab, [(away(middle, place), middle), (away(place, middle), place)])
    :pan => if scale(tab) > 1.0 { pinch(tab, [(place, (place.0, place.1 + 2.0))]) }
    :click => {
      (x, y) = pixels(tab, place)
      tab.point_at(css(frame), x, y)
      tab.pointer_down()
      tab.pointer_up()
    }
    :tap => tap(tab, place)
    :double_click => double_click(tab, place)
    :double_tap => for _ in 0..2 { tap(tab, place) }
  }
}

test "no way of looking ends the question, and only a click or a tap lets go of the string" {
  set_time_limit(120s)
  var rng = random.new(each(0..3)), ways: List<Look> = Look.all
  rng.shuffle(edit ways)
  tab = open_tablet("heirs", lines: "ED AC BD EG", screen: phone)
  for way in ways {
    if tab.count(css(".mark.held")) == 0 {
      tab.press("a")
      tab.tap("Rub out")
    }

    before = work_in_hand(tab)
    look(tab, way, edit rng)
    expect (way, offered(tab), work_in_hand(tab)) == (way, "ED AC BD EG", before)
    is_pinned = way is not (:click | :tap | :double_click | :double_tap)
    expect (way, prompt(tab).starts_with("The string is pinned at A.")) == (way, is_pinned)
  }
}

test "a double tap doubles the zoom about its place, until it's as far in as it goes" {
  set_time_limit(120s)
  tab = open_tablet("heirs", screen: phone)
  var scales = List<Text>()
  for _ in 0..4 {
    wait(1s)
    for _ in 0..2 { tap(tab, (8.0, 9.0)) }
    scales.push(scale(tab).to_fixed(2))

    // A is at (7, 4).
    expect distance(mark_places(tab)[0], (8.0 - scale(tab), 9.0 - 5.0 * scale(tab))) < 0.5
  }

  expect scales == ["2.00", "4.00", "8.00", "1.00"]
}
