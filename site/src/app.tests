import test_tabs { css, open_tab }

with test_tabs

test "the page opens on the first exercise, with its four corners marked" {
  tab = open_tab("/")
  expect tab.texts(css(".task")) == ["Mark the center of the field."]
  expect tab.texts(css(".board .mark")) == ["A", "B", "C", "D"]
  expect tab.attribute(css(".board .soil"), "d")
    == "M160.00 160.00L800.00 160.00L800.00 560.00L160.00 560.00Z"
}

test "an address names an exercise, and an unknown one is ignored" {
  expect open_tab("/?tablet=pond").is_visible("Tablet 4 of 15")
  expect open_tab("/?tablet=ziggurat").is_visible("The Well")
}

test "a tablet's number is pressed in tens and ones" {
  tab = open_tab("/?tablet=temple")
  expect tab.is_visible("Tablet 13 of 15")
  expect (tab.count(css(".board .ten")), tab.count(css(".board .one"))) == (1, 3)
}

test "turning the sound off is remembered" {
  tab = open_tab("/")
  tab.click("Turn sound off")
  tab.reload()
  expect tab.is_visible("Turn sound on")
}
