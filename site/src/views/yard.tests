import test_tabs { css, role }
import ../clerk { here, tap }
import ../families { finished_kindergartner, new_kindergartner }

with test_tabs

test "the map leads to the desk that the result names" {
  tab = finished_kindergartner()
  expect tab.is_visible(role(:img, "The way from the gate to desk 3"))
  expect tab.texts(css(".sign.chosen")) == ["3"]
  expect tab.attribute(css(".sign.chosen"), "transform") == "translate(218 136)"
  expect tab.attribute(css(".way"), "d") == "M160 264V158q0 -22 22 -22H218"
  expect tab.count(css(".door.open")) == 0
}

test "the way indoors leads to the door, and to no desk" {
  tab = new_kindergartner(papers: [here, "Not with me"])
  tap(tab, ["Show the card", "Rather not say", "Continue"])
  expect tab.count(css(".sign.chosen")) == 0 and tab.count(css(".door.open")) == 1
  expect tab.attribute(css(".way"), "d") == "M160 264V88"
}

test "a plan with no stops yet still has a whole description of its map" {
  tab = new_kindergartner()
  tap(tab, ["Add a sibling", "Everyone Family plan"])
  expect tab.attribute(css(".lawn svg"), "aria-label") == "The school yard, with no stops yet"
}

test "the plan's map speaks of a way only when it draws one, and names just those stops" {
  ways: List<List<Str>> = [[], ["Yes, returning"], ["No, new here", "Pre-K", here], ["Don’t know"]]
  tab = new_kindergartner()
  tap(tab, [here, "Add a sibling"] + ways[each(0..4)])
  tap(tab, ["Add a sibling"] + ways[each(0..4)] + ["Everyone Family plan"])

  description = tab.attribute(css(".lawn svg"), "aria-label") else panic("the map has a label")
  expect description.contains("The way") == (tab.count(css(".way")) > 0)
  stops = tab.texts(css(".stop h2")).join(" ")
  expect description.contains("front door") == stops.contains("Indoors")
  for desk in 1..=4 {
    expect description.contains("desk {desk}") == stops.contains("Desk {desk}")
  }
}
