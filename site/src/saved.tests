// Whatever a player does, in whichever tab, the browser doesn't lose what was made.
import json { Json }
import random
import test_tabs { BrowserTab, css, open_tab }
import ./player {
  bake_well, choices, drafts_key, heading, marks, open_tablet, prompt, shelf_key, status, statuses,
  tally, touch,
}
import ./rules/kiln { Shelf }
import ./rules/tablet { Stroke }

with test_tabs

// ## Reloading

test "wet work outlasts a reload and a look at another tablet, but a failed attempt doesn't" {
  tab = open_tab("/")
  touch(tab, "AC BD")
  tab.click(css(".shelves span", text: "The Dowry"))
  expect tally(tab) == "0 lines, target 4"
  tab.back()
  tab.reload()
  expect marks(tab) == "ABCDE"
  tab.click("Undo")
  tab.reload()
  expect tally(tab) == "1 line, target 2"
  touch(tab, "A")
  tab.click("Hand in mark A")
  tab.reload()
  expect tally(tab) == "0 lines, target 2"
}

test "a forged or damaged shelf bakes nothing" {
  tab = open_tab("/")
  honest = `{"constructions":{"well":{"lines":[{"from":0,"to":2},{"from":1,"to":3}],"mark":4}}}`
  for (text, count) in [(honest, 1), (honest.replace(":4", ":3"), 0), ("clay", 0)] {
    tab.store(:local, shelf_key, text)
    tab.reload()
    expect tab.is_visible("{count} of 20 baked")
  }
}

test "a tablet is still kept if what was saved before can't be read" {
  tab = open_tab("/")
  tab.store(:local, shelf_key, "clay")
  tab.store(:local, drafts_key, "straw")
  tab.reload()
  bake_well(tab, "AC BD")
  tab.reload()
  expect statuses(tab)[0] == "Sealed in 2 lines"
  expect tab.stored(:local, "{shelf_key}.unread") == "clay"
}

// ## Other tabs

test "two tabs bake onto one shelf" {
  (first, second) = (open_tab("/"), open_tab("/?tablet=heirs"))
  touch(second, "AC BD EF")
  bake_well(first, "AC BD")
  second.click("Hand in line EF")
  first.reload()
  expect statuses(first)[..3] == ["Sealed in 2 lines", "Sealed in 3 lines", "Target 3 lines"]
}

test "a longer construction in an older tab doesn't replace a shorter one" {
  (newer, older) = (open_tab("/", browser: "other"), open_tab("/"))
  touch(older, "AB AC BD E")
  bake_well(newer, "AC BD")
  missed = newer.stored(:local, shelf_key)
  older.store(:local, shelf_key, missed, is_heard: false)
  older.click("Hand in mark E")
  expect older.is_visible("Exact, but your 2-line tablet stays on the shelf.")
  older.reload()
  expect statuses(older)[0] == "Sealed in 2 lines"
}

test "a tab that was left open doesn't erase the wet lines from another" {
  (forgotten, used) = (open_tab("/?tablet=pond"), open_tab("/?tablet=pond"))
  touch(used, "AC BD EG FH")
  used.close()
  touch(forgotten, "AB")
  forgotten.click("Undo")
  forgotten.reload()
  expect tally(forgotten) == "4 lines, target 5"
}

test "a tab that was frozen takes up the wet lines that it missed, and doesn't write over them" {
  tab = open_tab("/")
  diagonals = `{"lines":{"well":[{"from":0,"to":2},{"from":1,"to":3}]}}`
  tab.store(:local, drafts_key, diagonals, is_heard: false)
  touch(tab, "AB")
  expect (marks(tab), tally(tab)) == ("ABCDE", "2 lines, target 2")
  expect tab.stored(:local, drafts_key) == diagonals
}

test "work on another exercise in another tab leaves the string and Redo as they were" {
  (first, second) = (open_tab("/"), open_tab("/?tablet=heirs"))
  touch(first, "AC BD")
  first.click("Undo")
  touch(first, "B")
  touch(second, "AC")
  expect first.is_visible("Hand in mark B") and first.is_enabled("Redo")
}

// ## Full storage

// A browser that's nearly full refuses a longer text, but still takes a shorter one.
// `set_storage_full` refuses both, so this fills Chromium's real 5 MB, all but about 100
// characters.
fn leave_no_room_for_shelf(tab: BrowserTab) {
  wet = tab.stored(:local, drafts_key) else panic("the wet lines are saved")
  tab.store(:local, "clutter", "x".repeat(5 * 1024 * 1024 - wet.size - 220))
}

test "a construction isn't lost if the browser has no room to shelve it" {
  tab = open_tab("/")
  touch(tab, "AB BC CD DA AC BD E")
  leave_no_room_for_shelf(tab)
  tab.click("Hand in mark E")
  expect tab.stored(:local, shelf_key) is none
  expect tab.is_visible("Exact, but this browser couldn't save your shelf.")
  tab.store(:local, "clutter", none)
  tab.reload()
  expect tally(tab) == "6 lines, target 2"
  bake_well(tab, "")
  expect tab.is_visible("Exact. It's baked and kept.")
  tab.reload()
  expect statuses(tab)[0] == "Baked in 6 lines"
}

test "a tablet that couldn't be saved shows on the shelf until a reload, and is then wet again" {
  tab = open_tablet("heirs", lines: "AC BD EF")
  tab.set_storage_full(true)
  tab.click("Hand in line EF")
  expect prompt(tab) == "This tablet is baked, but it isn't saved."
  expect tab.is_visible("1 of 20 baked") and status(tab) == "Sealed in 3 lines"
  tab.reload()
  expect tab.is_visible("0 of 20 baked") and status(tab) == "Target 3 lines"
  expect choices(tab) == "AC BD EF" and tab.is_visible("Hand in line EF")
}

test "fresh clay doesn't cost a construction that the browser still has no room to shelve" {
  tab = open_tab("/")
  touch(tab, "AB BC CD DA AC BD E")
  leave_no_room_for_shelf(tab)
  tab.click("Hand in mark E")
  tab.click("Take fresh clay")
  touch(tab, "AB")
  expect tab.stored(:local, shelf_key) is none
  tab.reload()
  expect tally(tab) == "6 lines, target 2"
}

test "fresh clay doesn't cost a construction that there's now room to shelve" {
  tab = open_tab("/")
  touch(tab, "AC BD E")
  tab.set_storage_full(true)
  tab.click("Hand in mark E")
  tab.set_storage_full(false)
  tab.click("Take fresh clay")
  tab.reload()
  expect statuses(tab)[0] == "Sealed in 2 lines"
}

test "lines that couldn't be saved stay in hand when another tab saves" {
  tab = open_tab("/")
  touch(tab, "AC")
  tab.set_storage_full(true)
  touch(tab, "BD AB")
  for title in ["The Dowry", "The Well"] { tab.click(css(".shelves span", text: title)) }
  tab.set_storage_full(false)
  other = open_tab("/?tablet=heirs")
  touch(other, "AC")
  expect tally(tab) == "3 lines, target 2"
  expect tab.is_visible("Your changes couldn't be saved on this device.")
  touch(tab, "CD")
  expect tally(tab) == "4 lines, target 2"
  expect not tab.is_visible("Your changes couldn't be saved on this device.")
}

test "lines that couldn't be saved give way to those that another tab saves for that exercise" {
  (first, second) = (open_tab("/"), open_tab("/"))
  first.set_storage_full(true)
  touch(first, "AB CD")
  first.set_storage_full(false)
  first.click(css(".shelves span", text: "Two Heirs"))
  touch(second, "AC")
  touch(first, "BD")
  second.reload()
  expect tally(second) == "1 line, target 2"
}

// Presses the lines on The Well, and hands in E while the browser is full. Then it makes room.
fn bake_well_unsaved(tab: BrowserTab, lines: Str) {
  touch(tab, lines)
  tab.set_storage_full(true)
  bake_well(tab, "")
  expect tab.is_visible("Exact, but this browser couldn't save your shelf.")
  tab.set_storage_full(false)
}

test "a shelf that couldn't be saved is saved once there's room, though another tab has saved" {
  set_time_limit(120s)
  (first, second) = (open_tab("/"), open_tab("/?tablet=heirs"))
  bake_well_unsaved(first, "AC BD")
  touch(second, "AC BD EF")
  second.click("Hand in line EF")
  first.click(css(".shelves span", text: "The Stolen Stone"))
  touch(first, "BD CE AF G")
  first.click("Hand in mark G")
  expect first.is_visible("Exact. It's baked and kept.")
  first.reload()
  expect statuses(first)[..3] == ["Sealed in 2 lines", "Sealed in 3 lines", "Sealed in 3 lines"]
}

test "of a tablet that waited for room and another tab's, the shorter stays" {
  set_time_limit(120s)
  (waiting, saved_first) = each(("AC BD", "AB AC BD"), ("AB AC BD", "AC BD"))
  (first, second) = (open_tab("/"), open_tab("/"))
  bake_well_unsaved(first, waiting)
  second.click("Flatten")
  bake_well(second, saved_first)
  expect second.is_visible("Exact. It's baked and kept.")
  first.click(css(".shelves span", text: "Two Heirs"))
  touch(first, "AC")
  first.reload()
  expect statuses(first)[0] == "Sealed in 2 lines"
}

test "wet lines that couldn't be saved are saved once there's room, though another tab has saved" {
  (first, second) = (open_tab("/"), open_tab("/?tablet=heirs"))
  first.set_storage_full(true)
  touch(first, "AC")
  first.set_storage_full(false)
  touch(second, "AC")
  touch(first, "BD")
  for tab in [first, second] { tab.reload() }
  expect (tally(first), tally(second)) == ("2 lines, target 2", "1 line, target 3")
}

test "a frozen tab that waited for room keeps all that was shelved meanwhile" {
  tab = open_tab("/")
  bake_well_unsaved(tab, "AC BD")
  shrine = `"shrine":{"lines":[{"from":0,"to":2},{"from":3,"to":4}],"mark":5}`
  unknown = `"ziggurat":{"lines":[{"from":0,"to":1}],"mark":2}`
  well = `"well":{"lines":[{"from":0,"to":2},{"from":1,"to":3}],"mark":4}`
  missed = `{"constructions":{` + "{shrine},{unknown}"
  tab.store(:local, shelf_key, missed + `}}`, is_heard: false)
  tab.click("Take fresh clay")
  expect tab.stored(:local, shelf_key) == missed + ",{well}" + `}}`
}

// Bakes Two Heirs in three lines and then in four, and gives both verdicts.
fn bake_heirs_twice(tab: BrowserTab, is_full: (Bool, Bool, Bool)) -> (Text, Text) {
  tab.set_storage_full(is_full.0)
  touch(tab, "AC BD EF")
  tab.click("Hand in line EF")
  first = heading(tab)
  tab.set_storage_full(is_full.1)
  tab.click("Take fresh clay")
  touch(tab, "AC BD EF AB")
  tab.click("EF")
  tab.set_storage_full(is_full.2)
  tab.click("Hand in line EF")
  (first, heading(tab))
}

test "a shorter tablet that couldn't be saved isn't said to stay on the shelf" {
  warning = "Exact, but this browser couldn't save your shelf."
  expect bake_heirs_twice(open_tablet("heirs"), (true, true, true)) == (warning, warning)
}

test "a shorter tablet stays on the shelf if it was saved, whether at first or once there's room" {
  tab = open_tablet("heirs")
  expect bake_heirs_twice(tab, each((true, true, false), (false, true, true))).1
    == "Exact, but your 3-line tablet stays on the shelf."
  tab.reload()
  expect statuses(tab)[1] == "Sealed in 3 lines"
}

// ## Random sessions

// On the first tablet, the two diagonals make E, which is the answer. A is a wrong one.
type Deed =
  | press_bank
  | press_diagonal
  | undo
  | redo
  | flatten
  | hand_in_wrong
  | solve
  | look_away
  | reload

fn perform(tab: BrowserTab, deed: Deed) {
  match deed {
    :press_bank => touch(tab, "AB")
    :press_diagonal => touch(tab, "AC")
    :undo => tab.press("ctrl+z")
    :redo => tab.press("ctrl+shift+z")
    :flatten => {
      for label in ["Flatten", "Flatten it and try again", "Take fresh clay"] {
        button = css("button:not([disabled])", text: label)
        if tab.count(button) == 1 { return tab.click(button) }
      }
    }
    :hand_in_wrong => hand_in_mark(tab, "A")
    :solve => if is_wet(tab) { hand_in_mark(tab, "AC BD E") }
    :look_away => {
      for title in ["Two Heirs", "The Well"] { tab.click(css(".shelves span", text: title)) }
    }
    :reload => tab.reload()
  }
}

// Touches the marks, and hands in the last by the keyboard.
fn hand_in_mark(tab: BrowserTab, marks: Str) {
  touch(tab, marks)
  tab.press("shift+enter")
}

fn is_wet(tab: BrowserTab) -> Bool { tab.count(css("#verdict")) == 0 }

fn wet_lines(tab: BrowserTab) -> List<Text?> {
  if not is_wet(tab) { return [] }
  line = ".board > svg:not(.smear) .line"
  count = tab.count(css(line))
  List.filled_by(count, at => tab.attribute(css("{line}:nth-child({at + 1} of .line) .cut"), "d"))
}

// So a player can only ever change or erase lines that are there to be seen.
test "every tab shows the wet lines that a new tab would" {
  set_time_limit(120s)
  var rng = random.new(each(0..10))
  tabs = [open_tablet("well"), open_tablet("well")]
  for _ in 0..25 {
    perform(tabs[rng.below(2)], Deed.all[rng.below(Deed.all.size)])
    expect wet_lines(tabs[0]) == wet_lines(tabs[1])
  }

  expect wet_lines(open_tablet("well")) == wet_lines(tabs[0])
}

test "a construction that was saved and baked can always be had back" {
  set_time_limit(120s)
  var rng = random.new(each(0..20))
  tab = open_tablet("well")
  touch(tab, "AC BD E")
  tab.set_storage_full(true)
  tab.press("shift+enter")
  for _ in 0..5 {
    tab.set_storage_full(rng.below(2) == 0)
    deed = Deed.all[rng.below(Deed.all.size)]

    // After a reload, they're just wet lines, which the player is free to flatten.
    if deed == :reload { break }
    perform(tab, deed)
  }

  tab.set_storage_full(false)
  tab.reload()
  if tab.is_visible("0 of 20 baked") { hand_in_mark(tab, "E") }
  expect statuses(tab)[0] == "Sealed in 2 lines"
}

// Ways to mark the answer on The Well and on The Wayside Shrine. Some are as long as each other.
const solutions: List<(Text, Text, Text)> = [
  ("well", "AC BD", "E"), ("well", "BD AC", "E"), ("well", "AB AC BD", "E"),
  ("well", "CD AC BD", "E"), ("shrine", "AC DE", "F"), ("shrine", "DE AC", "F"),
  ("shrine", "AB AC DE", "F"),
]

fn turn_to(tab: BrowserTab, id: Str) { tab.click(css(".shelves a[href='?tablet={id}']")) }

// The lines that the browser has on its shelf for the exercise, as in "AC BD".
fn shelved_lines(tab: BrowserTab, id: Str) -> Text? {
  stored = try json.try_decode<Shelf>(try tab.stored(:local, shelf_key))
  lines = (try stored.constructions.get(id)).lines
  lines.map(line => "{Char(u8(65 + line.from))}{Char(u8(65 + line.to))}").join(" ")
}

test "a move that has room shelves the shortest that any tab has baked, and the last of equals" {
  set_time_limit(120s)
  var rng = random.new(each(0..10))
  tabs = [open_tablet("well"), open_tablet("well"), open_tablet("well")]
  var waiting = List.filled(tabs.size, List<(Text, Text)>()), shelved = Map<Text, Text>()
  for _ in 0..12 {
    (at, is_full) = (rng.below(tabs.size), rng.below(2) == 0)
    tab = tabs[at]
    tab.set_storage_full(is_full)
    (id, lines, mark) = solutions[rng.below(solutions.size)]
    turn_to(tab, id)
    perform(tab, :flatten)
    touch(tab, lines)
    if rng.below(3) > 0 {
      hand_in_mark(tab, mark)
      waiting[at].push((id, lines))
    }

    tab.set_storage_full(false)
    if not is_full {
      for (baked_id, baked_lines) in replace(edit waiting[at], []) {
        is_beaten = shelved.get(baked_id) is some(other) and other.size < baked_lines.size
        if not is_beaten { shelved[baked_id] = baked_lines }
      }
    }

    for each_id in ["well", "shrine"] { expect shelved_lines(tab, each_id) == shelved.get(each_id) }
  }
}

data StoredDrafts { lines: Map<Text, List<Stroke>> = Map() }
StoredDrafts is Json

fn saved_line_count(tab: BrowserTab, id: Str) -> Int {
  text = tab.stored(:local, drafts_key) else return 0
  json.decode<StoredDrafts>(text).lines.get(id)?.size else 0
}

test "a move that has room saves its wet lines, and leaves those of another exercise" {
  set_time_limit(120s)
  var rng = random.new(each(0..10))
  (tabs, ids) =
    ([open_tablet("well"), open_tablet("well"), open_tablet("well")], ["well", "well", "shrine"])
  turn_to(tabs[2], "shrine")
  for _ in 0..15 {
    (at, is_full) = (rng.below(tabs.size), rng.below(2) == 0)
    (tab, other_id) = (tabs[at], if ids[at] == "well" { "shrine" } else { "well" })
    (before, other_count) = (wet_lines(tab), saved_line_count(tab, other_id))
    tab.set_storage_full(is_full)
    perform(tab, [Deed.press_bank, :press_diagonal, :undo, :flatten][rng.below(4)])
    tab.set_storage_full(false)
    expect saved_line_count(tab, other_id) == other_count
    if not is_full and wet_lines(tab) != before {
      expect saved_line_count(tab, ids[at]) == wet_lines(tab).size
    }
  }
}

// The shortest of what's stored and what's waiting for room, and the last of equals.
fn best_lines(tab: BrowserTab, id: Str, waiting: [(Text, Text)]) -> Text? {
  var best = shelved_lines(tab, id)
  for (baked_id, lines) in waiting {
    if baked_id == id and not (best is some(other) and other.size < lines.size) { best = lines }
  }

  best
}

// A save that would change nothing gets through even while the browser is full.
fn needs_room(tab: BrowserTab, waiting: [(Text, Text)]) -> Bool {
  ["well", "shrine"].any(id => best_lines(tab, id, waiting) != shelved_lines(tab, id))
}

// The verdict that a baked tablet should have, and whether it may be said to last.
fn true_words(tab: BrowserTab, waiting: [(Text, Text)]) -> (Text, Bool) {
  id = if tab.is_visible("Tablet 1 of 20") { "well" } else { "shrine" }
  best = best_lines(tab, id, waiting) else panic("a baked tablet is stored or waiting")
  if shelved_lines(tab, id) != best {
    return ("Exact, but this browser couldn't save your shelf.", false)
  }

  count = best.words().list().size
  if count == tab.count(css(".board > svg:not(.smear) .line")) {
    ("Exact. It's baked and kept.", true)
  } else {
    ("Exact, but your {count}-line tablet stays on the shelf.", true)
  }
}

test "a tablet is said to be kept, to stay or to last if and only if the browser has saved it" {
  set_time_limit(120s)
  var rng = random.new(each(0..10))
  tabs = [open_tablet("well"), open_tablet("well")]
  var waiting = List.filled(tabs.size, List<(Text, Text)>())
  for _ in 0..12 {
    (at, is_full) = (rng.below(tabs.size), rng.below(4) > 0)
    (id, lines, mark) = solutions[rng.below(solutions.size)]
    tab = tabs[at]
    tab.set_storage_full(is_full)
    turn_to(tab, id)
    perform(tab, :flatten)
    touch(tab, lines)
    if not needs_room(tab, waiting[at]) { waiting[at].clear() }
    hand_in_mark(tab, mark)
    waiting[at].push((id, lines))
    if not is_full or not needs_room(tab, waiting[at]) { waiting[at].clear() }
    tab.set_storage_full(false)
    expect not is_wet(tab)

    // The other tab's verdict has to be true as well, now that this one may have saved.
    for place, shown in tabs {
      if is_wet(shown) { continue }
      said = (heading(shown), prompt(shown).contains("will last"))
      expect said == true_words(shown, waiting[place])
    }
  }
}
