import test_tabs { css, open_tab }
import ../clerk { here, routes_shown, tap }

with test_tabs

test "the routes shrink with each definite answer, and with no other" {
  tab = open_tab("/")
  expect tab.texts(css("#routes-left")) == ["12 of 12 routes still possible"]
  tap(tab, ["No, new here", "Outside Millbrook"])
  five: List<Text> = [
    "Staff family", "Out-of-town permit", "Address to follow", "Other papers", "Records to follow",
  ]
  expect routes_shown(tab) == five
  tap(tab, ["Don’t know", "Rather not say"])
  expect routes_shown(tab) == five
  tap(tab, [here])
  expect routes_shown(tab) == ["Staff family", "Out-of-town permit", "Address to follow"]
  expect tab.texts(css("#routes-left")) == ["3 of 12 routes still possible"]
}

test "a route that's settled aloud is the last leaf" {
  tab = open_tab("/")
  tap(tab, ["Yes, returning"])
  expect routes_shown(tab) == ["Returning"]
  expect tab.texts(css("#routes-left")) == ["One route fits"]
}
