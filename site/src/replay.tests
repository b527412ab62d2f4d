import test_tabs { css, open_tab }
import ./lessons/course
import ./player { marks, tally, touch }

with test_tabs

test "every exercise's replay draws its target number of lines, and ends on a correct answer" {
  set_time_limit(120s)
  tab = open_tab("/")
  for exercise in course.exercises {
    tab.click(css(".shelves span", text: exercise.title))
    tab.click("Watch the master")
    while not tab.is_disabled("Next line") { tab.click("Next line") }
    drawn = tab.count(css(".board .line"))
    expect tally(tab) == "{drawn} lines, target {drawn}"
    expect tab.count(css(".board .judgment:not(.wrong)")) == 1
  }

  expect tab.is_visible("0 of 20 baked")
}

test "watching goes both ways, and leaves the player's own tablet alone" {
  tab = open_tab("/?tablet=stone")
  touch(tab, "DE")
  tab.click("Watch the master")
  expect tab.is_visible("The master joins B and D.") and tab.is_disabled("Previous line")
  touch(tab, "AB")
  tab.click("Next line")
  expect marks(tab) == "ABCDEF"
  tab.click("Previous line")
  expect marks(tab) == "ABCDE"
  tab.click("Back to your tablet")
  expect tally(tab) == "1 line, target 3"
  expect tab.attribute(css(".board .line .cut"), "d") == "M0.00 360.00L960.00 360.00"
}

test "a hint is shown on request, and doesn't carry over to the next exercise" {
  tab = open_tab("/?tablet=pond")
  tab.click("Hint")
  expect tab.texts(css(".hint")) == ["The pond has a center of its own."]
  tab.click(css(".shelves span", text: "The Well"))
  expect tab.count(css(".hint")) == 0
}
