// What the shelf shows. How it's saved is in saved.tests.
import test_tabs { css, open_tab }
import ./player { bake_well, choose, hand_in, heading, open_tablet, statuses, touch, verdict }

with test_tabs

test "a baked tablet is kept, and the page then opens on the next one" {
  tab = open_tab("/")
  bake_well(tab, "AB AC BD")
  expect tab.texts(css(".brief h2")) == ["The Well"]
  tab.reload()
  expect tab.texts(css(".brief h2")) == ["Two Heirs"] and tab.is_visible("1 of 20 baked")
  expect statuses(tab)[..2] == ["Baked in 3 lines", "Target 3 lines"]
  expect tab.count(css(".shelves .baked .line")) == 3
  tab.click(css(".shelves span", text: "The Well"))
  expect tab.count(css(".board.baked .line")) == 3
}

test "a shorter construction replaces a longer one, but neither a longer nor a failed one does" {
  set_time_limit(120s)
  tab = open_tab("/")
  bake_well(tab, "AB AC BD")
  tab.click("Take fresh clay")
  bake_well(tab, "AC BD")
  expect statuses(tab)[0] == "Sealed in 2 lines"
  tab.click("Take fresh clay")
  bake_well(tab, "AB CD AC BD")
  expect tab.is_visible("Exact, but your 2-line tablet stays on the shelf.")
  tab.click("Take fresh clay")
  touch(tab, "A")
  tab.click("Hand in mark A")
  tab.click("Flatten it and try again")
  expect statuses(tab)[0] == "Sealed in 2 lines"
}

test "a longer construction isn't told to earn a seal that's already on the shelf" {
  tab = open_tablet("well")
  bake_well(tab, "AC BD")
  tab.click("Take fresh clay")
  bake_well(tab, "AB AC BD")
  expect heading(tab) == "Exact, but your 2-line tablet stays on the shelf."
  expect not verdict(tab).contains("Do it in 2 to earn the master's seal")
}

test "the last tablet leads to the shelf, and not to another" {
  tab = open_tablet("sluice", lines: "AC BD CE DE GH JF AK AM", screen: :mouse((1280, 800)))
  choose(tab, "AK AM")
  tab.click("Hand in 2 fences")
  expect not tab.is_visible("Next tablet") and tab.bounding_box(css(".shelves")).y > 700.0
  tab.click("See your shelf")
  expect 0.0 <= tab.bounding_box(css(".shelves")).y < 50.0
}

test "copying the master earns every seal, once a wasted line has been mended" {
  set_time_limit(120s)
  tab = open_tablet("well")
  touch(tab, "AB")
  for exercise in course.exercises {
    expect tab.count(css(".colophon")) == 0
    for step in exercise.steps { touch(tab, step.from + step.to) }
    touch(tab, exercise.answer else "")
    for step in exercise.steps.filter(it => it.is_fence) { tab.click(step.from + step.to) }
    hand_in(tab)
    if exercise.id != "sluice" { tab.click("Next tablet") }
  }

  expect tab.has_text(css(".colophon"), "You could still earn 1 more seal.")
  tab.click(css(".shelves span", text: "The Well"))
  tab.click("Take fresh clay")
  bake_well(tab, "AC BD")
  expect statuses(tab)
    == [2, 3, 3, 5, 6, 4, 4, 5, 5, 6, 2, 5, 6, 5, 7, 3, 5, 6, 6, 8].map(n => "Sealed in {n} lines")
  expect tab.has_text(css(".colophon"), "every tablet bears the master's seal")
}
