import test_tabs { css, role }
import ../clerk { new_kindergartner, tap }

with test_tabs

test "the map leads to the desk that the result names" {
  tab = new_kindergartner()
  tap(tab, ["Yes, it’s here", "Yes, it’s here"])
  expect tab.is_visible(role(:img, "The way from the gate to desk 3"))
  expect tab.texts(css(".sign.chosen")) == ["3"]
  expect tab.attribute(css(".sign.chosen"), "transform") == "translate(218 136)"
  expect tab.attribute(css(".way"), "d") == "M160 264V158q0 -22 22 -22H218"
  expect tab.count(css(".door.open")) == 0
}

test "the way indoors leads to the door, and to no desk" {
  tab = new_kindergartner()
  tap(tab, ["Yes, it’s here", "Not with me", "Show the card", "Rather not say", "Continue"])
  expect tab.count(css(".sign.chosen")) == 0 and tab.count(css(".door.open")) == 1
  expect tab.attribute(css(".way"), "d") == "M160 264V88"
}

test "a plan with no stops yet still has a whole description of its map" {
  tab = new_kindergartner()
  tap(tab, ["Add a sibling", "Everyone Family plan"])
  expect tab.attribute(css(".lawn svg"), "aria-label") == "The school yard, with no stops yet"
}
