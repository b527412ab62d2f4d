import test_tabs { BrowserTab, css, open_tab }
import ./player {
  drafts_key, hand_in, heading, marks, open_tablet, shelf_key, statuses, tally, touch,
}

with test_tabs

fn bake_well(tab: BrowserTab, lines: Str) {
  touch(tab, "{lines} E")
  tab.click("Hand in mark E")
}

test "a baked tablet is kept, and the page then opens on the next one" {
  tab = open_tab("/")
  bake_well(tab, "AB AC BD")
  expect tab.texts(css(".brief h2")) == ["The Well"]
  tab.reload()
  expect tab.texts(css(".brief h2")) == ["Two Heirs"] and tab.is_visible("1 of 20 baked")
  expect statuses(tab)[..2] == ["Baked in 3 lines", "Target 3 lines"]
  expect tab.count(css(".shelves .baked .line")) == 3
  tab.click(css(".shelves span", text: "The Well"))
  expect tab.count(css(".board.baked .line")) == 3
}

test "a shorter construction replaces a longer one, but neither a longer nor a failed one does" {
  tab = open_tab("/")
  bake_well(tab, "AB AC BD")
  tab.click("Take fresh clay")
  bake_well(tab, "AC BD")
  expect statuses(tab)[0] == "Sealed in 2 lines"
  tab.click("Take fresh clay")
  bake_well(tab, "AB CD AC BD")
  expect tab.is_visible("Exact, but your 2-line tablet stays on the shelf.")
  tab.click("Take fresh clay")
  touch(tab, "A")
  tab.click("Hand in mark A")
  tab.click("Flatten it and try again")
  expect statuses(tab)[0] == "Sealed in 2 lines"
}

test "wet work outlasts a reload and a look at another tablet, but a failed attempt doesn't" {
  tab = open_tab("/")
  touch(tab, "AC BD")
  tab.click(css(".shelves span", text: "The Dowry"))
  expect tally(tab) == "0 lines, target 4"
  tab.back()
  tab.reload()
  expect marks(tab) == "ABCDE"
  tab.click("Undo")
  tab.reload()
  expect tally(tab) == "1 line, target 2"
  touch(tab, "A")
  tab.click("Hand in mark A")
  tab.reload()
  expect tally(tab) == "0 lines, target 2"
}

test "two tabs bake onto one shelf" {
  (first, second) = (open_tab("/"), open_tab("/?tablet=heirs"))
  touch(second, "AC BD EF")
  bake_well(first, "AC BD")
  second.click("Hand in line EF")
  first.reload()
  expect statuses(first)[..3] == ["Sealed in 2 lines", "Sealed in 3 lines", "Target 3 lines"]
}

test "a forged or damaged shelf bakes nothing" {
  tab = open_tab("/")
  honest = `{"constructions":{"well":{"lines":[{"from":0,"to":2},{"from":1,"to":3}],"mark":4}}}`
  for (text, count) in [(honest, 1), (honest.replace(":4", ":3"), 0), ("clay", 0)] {
    tab.store(:local, shelf_key, text)
    tab.reload()
    expect tab.is_visible("{count} of 20 baked")
  }
}

test "copying the master earns every seal, once a wasted line has been mended" {
  set_time_limit(120s)
  tab = open_tablet("well")
  touch(tab, "AB")
  for exercise in course.exercises {
    expect tab.count(css(".colophon")) == 0
    for step in exercise.steps { touch(tab, step.from + step.to) }
    touch(tab, exercise.answer else "")
    for step in exercise.steps.filter(it => it.is_fence) { tab.click(step.from + step.to) }
    hand_in(tab)
    if exercise.id != "sluice" { tab.click("Next tablet") }
  }

  expect tab.has_text(css(".colophon"), "You could still earn 1 more seal.")
  tab.click(css(".shelves span", text: "The Well"))
  tab.click("Take fresh clay")
  bake_well(tab, "AC BD")
  expect statuses(tab)
    == [2, 3, 3, 5, 6, 4, 4, 5, 5, 6, 2, 5, 6, 5, 7, 3, 5, 6, 6, 8].map(n => "Sealed in {n} lines")
  expect tab.has_text(css(".colophon"), "every tablet bears the master's seal")
}

// A browser that's nearly full refuses a longer text, but still takes a shorter one.
// `set_storage_full` refuses both, so this fills Chromium's real 5 MB, all but about 100
// characters.
fn leave_no_room_for_shelf(tab: BrowserTab) {
  drafts = tab.stored(:local, drafts_key) else panic("the wet lines are saved")
  tab.store(:local, "clutter", "x".repeat(5 * 1024 * 1024 - drafts.size - 220))
}

test "a construction isn't lost if the browser has no room to shelve it" {
  tab = open_tab("/")
  touch(tab, "AB BC CD DA AC BD E")
  leave_no_room_for_shelf(tab)
  tab.click("Hand in mark E")
  expect tab.stored(:local, shelf_key) is none
  expect tab.is_visible("Exact, but this browser couldn't save your shelf.")
  tab.store(:local, "clutter", none)
  tab.reload()
  expect tally(tab) == "6 lines, target 2"
  bake_well(tab, "")
  expect tab.is_visible("Exact. It's baked and kept.")
  tab.reload()
  expect statuses(tab)[0] == "Baked in 6 lines"
}

test "fresh clay doesn't cost a construction that the browser still has no room to shelve" {
  tab = open_tab("/")
  touch(tab, "AB BC CD DA AC BD E")
  leave_no_room_for_shelf(tab)
  tab.click("Hand in mark E")
  tab.click("Take fresh clay")
  touch(tab, "AB")
  expect tab.stored(:local, shelf_key) is none
  tab.reload()
  expect tally(tab) == "6 lines, target 2"
}

test "fresh clay doesn't cost a construction that there's now room to shelve" {
  tab = open_tab("/")
  touch(tab, "AC BD E")
  tab.set_storage_full(true)
  tab.click("Hand in mark E")
  tab.set_storage_full(false)
  tab.click("Take fresh clay")
  tab.reload()
  expect statuses(tab)[0] == "Sealed in 2 lines"
}

test "a tablet is still kept if what was saved before can't be read" {
  tab = open_tab("/")
  tab.store(:local, shelf_key, "clay")
  tab.store(:local, drafts_key, "straw")
  tab.reload()
  bake_well(tab, "AC BD")
  tab.reload()
  expect statuses(tab)[0] == "Sealed in 2 lines"
  expect tab.stored(:local, "{shelf_key}.unread") == "clay"
}

test "a longer construction in an older tab doesn't replace a shorter one" {
  (newer, older) = (open_tab("/", browser: "other"), open_tab("/"))
  touch(older, "AB AC BD E")
  bake_well(newer, "AC BD")
  shelf = newer.stored(:local, shelf_key)
  older.store(:local, shelf_key, shelf, is_heard: false)
  older.click("Hand in mark E")
  expect older.is_visible("Exact, but your 2-line tablet stays on the shelf.")
  older.reload()
  expect statuses(older)[0] == "Sealed in 2 lines"
}

test "a tab that was left open doesn't erase the wet lines from another" {
  (forgotten, used) = (open_tab("/?tablet=pond"), open_tab("/?tablet=pond"))
  touch(used, "AC BD EG FH")
  used.close()
  touch(forgotten, "AB")
  forgotten.click("Undo")
  forgotten.reload()
  expect tally(forgotten) == "4 lines, target 5"
}

test "a tab that was frozen takes up the wet lines that it missed, and doesn't write over them" {
  tab = open_tab("/")
  diagonals = `{"lines":{"well":[{"from":0,"to":2},{"from":1,"to":3}]}}`
  tab.store(:local, drafts_key, diagonals, is_heard: false)
  touch(tab, "AB")
  expect (marks(tab), tally(tab)) == ("ABCDE", "2 lines, target 2")
  expect tab.stored(:local, drafts_key) == diagonals
}

test "work on another exercise in another tab leaves the string and Redo as they were" {
  (first, second) = (open_tab("/"), open_tab("/?tablet=heirs"))
  touch(first, "AC BD")
  first.click("Undo")
  touch(first, "B")
  touch(second, "AC")
  expect first.is_visible("Hand in mark B") and first.is_enabled("Redo")
}

test "lines that couldn't be saved stay in hand when another tab saves" {
  tab = open_tab("/")
  touch(tab, "AC")
  tab.set_storage_full(true)
  touch(tab, "BD AB")
  for title in ["The Dowry", "The Well"] { tab.click(css(".shelves span", text: title)) }
  tab.set_storage_full(false)
  other = open_tab("/?tablet=heirs")
  touch(other, "AC")
  expect tally(tab) == "3 lines, target 2"
  expect tab.is_visible("Your changes couldn't be saved on this device.")
  touch(tab, "CD")
  expect tally(tab) == "4 lines, target 2"
  expect not tab.is_visible("Your changes couldn't be saved on this device.")
}

test "lines that couldn't be saved give way to those that another tab saves for that exercise" {
  (first, second) = (open_tab("/"), open_tab("/"))
  first.set_storage_full(true)
  touch(first, "AB CD")
  first.set_storage_full(false)
  first.click(css(".shelves span", text: "Two Heirs"))
  touch(second, "AC")
  touch(first, "BD")
  second.reload()
  expect tally(second) == "1 line, target 2"
}

// Presses the lines on The Well, and hands in E while the browser is full. Then it makes room.
fn bake_well_unsaved(tab: BrowserTab, lines: Str) {
  touch(tab, lines)
  tab.set_storage_full(true)
  bake_well(tab, "")
  expect tab.is_visible("Exact, but this browser couldn't save your shelf.")
  tab.set_storage_full(false)
}

test "a shelf that couldn't be saved is saved once there's room, though another tab has saved" {
  (first, second) = (open_tab("/"), open_tab("/?tablet=heirs"))
  bake_well_unsaved(first, "AC BD")
  touch(second, "AC BD EF")
  second.click("Hand in line EF")
  first.click(css(".shelves span", text: "The Stolen Stone"))
  touch(first, "BD CE AF G")
  first.click("Hand in mark G")
  expect first.is_visible("Exact. It's baked and kept.")
  first.reload()
  expect statuses(first)[..3] == ["Sealed in 2 lines", "Sealed in 3 lines", "Sealed in 3 lines"]
}

test "of a tablet that waited for room and another tab's, the shorter stays" {
  (waiting, saved_first) = each(("AC BD", "AB AC BD"), ("AB AC BD", "AC BD"))
  (first, second) = (open_tab("/"), open_tab("/"))
  bake_well_unsaved(first, waiting)
  second.click("Flatten")
  bake_well(second, saved_first)
  expect second.is_visible("Exact. It's baked and kept.")
  first.click(css(".shelves span", text: "Two Heirs"))
  touch(first, "AC")
  first.reload()
  expect statuses(first)[0] == "Sealed in 2 lines"
}

test "wet lines that couldn't be saved are saved once there's room, though another tab has saved" {
  (first, second) = (open_tab("/"), open_tab("/?tablet=heirs"))
  first.set_storage_full(true)
  touch(first, "AC")
  first.set_storage_full(false)
  touch(second, "AC")
  touch(first, "BD")
  for tab in [first, second] { tab.reload() }
  expect (tally(first), tally(second)) == ("2 lines, target 2", "1 line, target 3")
}

test "a frozen tab that waited for room keeps all that was shelved meanwhile" {
  tab = open_tab("/")
  bake_well_unsaved(tab, "AC BD")
  shrine = `"shrine":{"lines":[{"from":0,"to":2},{"from":3,"to":4}],"mark":5}`
  unknown = `"ziggurat":{"lines":[{"from":0,"to":1}],"mark":2}`
  well = `"well":{"lines":[{"from":0,"to":2},{"from":1,"to":3}],"mark":4}`
  shelf = `{"constructions":{` + "{shrine},{unknown}"
  tab.store(:local, shelf_key, shelf + `}}`, is_heard: false)
  tab.click("Take fresh clay")
  expect tab.stored(:local, shelf_key) == shelf + ",{well}" + `}}`
}

// Bakes Two Heirs in three lines and then in four, and gives both verdicts.
fn bake_heirs_twice(tab: BrowserTab, is_full: (Bool, Bool, Bool)) -> (Text, Text) {
  tab.set_storage_full(is_full.0)
  touch(tab, "AC BD EF")
  tab.click("Hand in line EF")
  first = heading(tab)
  tab.set_storage_full(is_full.1)
  tab.click("Take fresh clay")
  touch(tab, "AC BD EF AB")
  tab.click("EF")
  tab.set_storage_full(is_full.2)
  tab.click("Hand in line EF")
  (first, heading(tab))
}

test "a shorter tablet that couldn't be saved isn't said to stay on the shelf" {
  warning = "Exact, but this browser couldn't save your shelf."
  expect bake_heirs_twice(open_tablet("heirs"), (true, true, true)) == (warning, warning)
}

test "a shorter tablet stays on the shelf if it was saved, whether at first or once there's room" {
  tab = open_tablet("heirs")
  expect bake_heirs_twice(tab, each((true, true, false), (false, true, true))).1
    == "Exact, but your 3-line tablet stays on the shelf."
  tab.reload()
  expect statuses(tab)[1] == "Sealed in 3 lines"
}
