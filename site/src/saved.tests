// Whatever a player does, in whichever tab, the browser doesn't lose what was made.
import json
import random
import test_tabs { BrowserTab, css }
import ./player { drafts_key, heading, open_tablet, prompt, shelf_key, statuses, touch }

with test_tabs

// On the first tablet, the two diagonals make E, which is the answer. A is a wrong one.
type Deed =
  | press_bank
  | press_diagonal
  | undo
  | redo
  | flatten
  | hand_in_wrong
  | solve
  | look_away
  | reload

fn perform(tab: BrowserTab, deed: Deed) {
  match deed {
    :press_bank => touch(tab, "AB")
    :press_diagonal => touch(tab, "AC")
    :undo => tab.press("ctrl+z")
    :redo => tab.press("ctrl+shift+z")
    :flatten => {
      for label in ["Flatten", "Flatten it and try again", "Take fresh clay"] {
        button = css("button:not([disabled])", text: label)
        if tab.count(button) == 1 { return tab.click(button) }
      }
    }
    :hand_in_wrong => hand_in_mark(tab, "A")
    :solve => if is_wet(tab) { hand_in_mark(tab, "AC BD E") }
    :look_away => {
      for title in ["Two Heirs", "The Well"] { tab.click(css(".shelves span", text: title)) }
    }
    :reload => tab.reload()
  }
}

// Touches the marks, and hands in the last by the keyboard.
fn hand_in_mark(tab: BrowserTab, marks: Str) {
  touch(tab, marks)
  tab.press("shift+enter")
}

fn is_wet(tab: BrowserTab) -> Bool { tab.count(css("#verdict")) == 0 }

fn wet_lines(tab: BrowserTab) -> List<Text?> {
  if not is_wet(tab) { return [] }
  line = ".board > svg:not(.smear) .line"
  count = tab.count(css(line))
  List.filled_by(count, at => tab.attribute(css("{line}:nth-child({at + 1} of .line) .cut"), "d"))
}

// So a player can only ever change or erase lines that are there to be seen.
test "every tab shows the wet lines that a new tab would" {
  set_time_limit(120s)
  var rng = random.new(each(0..10))
  tabs = [open_tablet("well"), open_tablet("well")]
  for _ in 0..25 {
    perform(tabs[rng.below(2)], Deed.all[rng.below(Deed.all.size)])
    expect wet_lines(tabs[0]) == wet_lines(tabs[1])
  }

  expect wet_lines(open_tablet("well")) == wet_lines(tabs[0])
}

test "a construction that was saved and baked can always be had back" {
  set_time_limit(120s)
  var rng = random.new(each(0..20))
  tab = open_tablet("well")
  touch(tab, "AC BD E")
  tab.set_storage_full(true)
  tab.press("shift+enter")
  for _ in 0..5 {
    tab.set_storage_full(rng.below(2) == 0)
    deed = Deed.all[rng.below(Deed.all.size)]

    // After a reload, they're just wet lines, which the player is free to flatten.
    if deed == :reload { break }
    perform(tab, deed)
  }

  tab.set_storage_full(false)
  tab.reload()
  if tab.is_visible("0 of 20 baked") { hand_in_mark(tab, "E") }
  expect statuses(tab)[0] == "Sealed in 2 lines"
}

// Ways to mark the answer on The Well and on The Wayside Shrine. Some are as long as each other.
const solutions: List<(Text, Text, Text)> = [
  ("well", "AC BD", "E"), ("well", "BD AC", "E"), ("well", "AB AC BD", "E"),
  ("well", "CD AC BD", "E"), ("shrine", "AC DE", "F"), ("shrine", "DE AC", "F"),
  ("shrine", "AB AC DE", "F"),
]

fn turn_to(tab: BrowserTab, id: Str) { tab.click(css(".shelves a[href='?tablet={id}']")) }

// The lines that the browser has on its shelf for the exercise, as in "AC BD".
fn shelved_lines(tab: BrowserTab, id: Str) -> Text? {
  stored = try json.try_decode<Shelf>(try tab.stored(:local, shelf_key))
  lines = (try stored.constructions.get(id)).lines
  lines.map(line => "{Char(u8(65 + line.from))}{Char(u8(65 + line.to))}").join(" ")
}

test "a move that has room shelves the shortest that any tab has baked, and the last of equals" {
  set_time_limit(120s)
  var rng = random.new(each(0..10))
  tabs = [open_tablet("well"), open_tablet("well"), open_tablet("well")]
  var waiting = List.filled(tabs.size, List<(Text, Text)>()), shelved = Map<Text, Text>()
  for _ in 0..12 {
    (at, is_full) = (rng.below(tabs.size), rng.below(2) == 0)
    tab = tabs[at]
    tab.set_storage_full(is_full)
    (id, lines, mark) = solutions[rng.below(solutions.size)]
    turn_to(tab, id)
    perform(tab, :flatten)
    touch(tab, lines)
    if rng.below(3) > 0 {
      hand_in_mark(tab, mark)
      waiting[at].push((id, lines))
    }

    tab.set_storage_full(false)
    if not is_full {
      for (baked_id, baked_lines) in replace(edit waiting[at], []) {
        is_beaten = shelved.get(baked_id) is some(other) and other.size < baked_lines.size
        if not is_beaten { shelved[baked_id] = baked_lines }
      }
    }

    for each_id in ["well", "shrine"] { expect shelved_lines(tab, each_id) == shelved.get(each_id) }
  }
}

fn saved_line_count(tab: BrowserTab, id: Str) -> Int {
  text = tab.stored(:local, drafts_key) else return 0
  json.decode<Drafts>(text).lines.get(id)?.size else 0
}

test "a move that has room saves its wet lines, and leaves those of another exercise" {
  set_time_limit(120s)
  var rng = random.new(each(0..10))
  (tabs, ids) =
    ([open_tablet("well"), open_tablet("well"), open_tablet("well")], ["well", "well", "shrine"])
  turn_to(tabs[2], "shrine")
  for _ in 0..15 {
    (at, is_full) = (rng.below(tabs.size), rng.below(2) == 0)
    (tab, other_id) = (tabs[at], if ids[at] == "well" { "shrine" } else { "well" })
    (before, other_count) = (wet_lines(tab), saved_line_count(tab, other_id))
    tab.set_storage_full(is_full)
    perform(tab, [Deed.press_bank, :press_diagonal, :undo, :flatten][rng.below(4)])
    tab.set_storage_full(false)
    expect saved_line_count(tab, other_id) == other_count
    if not is_full and wet_lines(tab) != before {
      expect saved_line_count(tab, ids[at]) == wet_lines(tab).size
    }
  }
}

// The shortest of what's stored and what's waiting for room, and the last of equals.
fn best_lines(tab: BrowserTab, id: Str, waiting: [(Text, Text)]) -> Text? {
  var best = shelved_lines(tab, id)
  for (baked_id, lines) in waiting {
    if baked_id == id and not (best is some(other) and other.size < lines.size) { best = lines }
  }

  best
}

// A save that would change nothing gets through even while the browser is full.
fn needs_room(tab: BrowserTab, waiting: [(Text, Text)]) -> Bool {
  ["well", "shrine"].any(id => best_lines(tab, id, waiting) != shelved_lines(tab, id))
}

// The verdict that a baked tablet should have, and whether it may be said to last.
fn true_words(tab: BrowserTab, waiting: [(Text, Text)]) -> (Text, Bool) {
  id = if tab.is_visible("Tablet 1 of 20") { "well" } else { "shrine" }
  best = best_lines(tab, id, waiting) else panic("a baked tablet is stored or waiting")
  if shelved_lines(tab, id) != best {
    return ("Exact, but this browser couldn't save your shelf.", false)
  }

  count = best.words().list().size
  if count == tab.count(css(".board > svg:not(.smear) .line")) {
    ("Exact. It's baked and kept.", true)
  } else {
    ("Exact, but your {count}-line tablet stays on the shelf.", true)
  }
}

test "a tablet is said to be kept, to stay or to last if and only if the browser has saved it" {
  set_time_limit(120s)
  var rng = random.new(each(0..10))
  tabs = [open_tablet("well"), open_tablet("well")]
  var waiting = List.filled(tabs.size, List<(Text, Text)>())
  for _ in 0..12 {
    (at, is_full) = (rng.below(tabs.size), rng.below(4) > 0)
    (id, lines, mark) = solutions[rng.below(solutions.size)]
    tab = tabs[at]
    tab.set_storage_full(is_full)
    turn_to(tab, id)
    perform(tab, :flatten)
    touch(tab, lines)
    if not needs_room(tab, waiting[at]) { waiting[at].clear() }
    hand_in_mark(tab, mark)
    waiting[at].push((id, lines))
    if not is_full or not needs_room(tab, waiting[at]) { waiting[at].clear() }
    tab.set_storage_full(false)
    expect not is_wet(tab)

    // The other tab's verdict has to be true as well, now that this one may have saved.
    for place, shown in tabs {
      if is_wet(shown) { continue }
      said = (heading(shown), prompt(shown).contains("will last"))
      expect said == true_words(shown, waiting[place])
    }
  }
}
