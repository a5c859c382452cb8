// The questions stop once the spoken answers make indoors certain, and no sooner.
import test_tabs { css, open_tab }
import ./clerk { directions, heading, here, routes_shown, tap }
import ./families { finished_kindergartner, new_child, new_kindergartner }

with test_tabs

const indoors = "Let’s finish this indoors."

test "holding back on the first question leads indoors at once, until it's corrected" {
  tab = open_tab("/")
  reply = each("Don’t know", "Rather not say")
  tap(tab, [reply])
  expect heading(tab) == indoors
  expect tab.texts(css("#routes-left")) == ["12 of 12 routes still possible"]
  tap(tab, ["At Linden before {reply}", "No, new here"])
  expect heading(tab) == "Which part of town are you coming from?"
}

test "a correction that makes indoors certain brings up no question" {
  tab = finished_kindergartner()
  expect directions(tab) == "Desk 3, beside the sandbox: Form E-33"
  tap(tab, ["Coming from The Linden zone", "Don’t know"])
  expect heading(tab) == indoors
  expect tab.texts(css("#routes-left")) == ["4 of 12 routes still possible"]
  expect routes_shown(tab)
    == ["Kindergarten", "School choice", "Staff family", "Out-of-town permit"]
}

test "the questions go on while a card could yet lead to a desk" {
  tab = new_child(["Don’t know"])
  expect heading(tab) == "Does anyone at home work for the school district?"
}

test "holding back on the household's card spares a sibling no spoken question" {
  tab = new_kindergartner(papers: ["Not with me", here])
  tap(tab, ["Show the card", "Rather not say", "Continue"])
  expect heading(tab) == indoors
  tap(tab, ["Add a sibling", "No, new here"])
  expect heading(tab) == "Which grade is this child starting?"
  tap(tab, ["Pre-K"])
  expect heading(tab) == "Did you bring this child’s birth certificate, with your name on it?"
  tap(tab, [here])
  expect heading(tab) == indoors
}

test "one child can go indoors at once while a sibling is asked on, and reaches a desk" {
  tab = open_tab("/")
  tap(tab, ["Don’t know", "Add a sibling", "No, new here", "The Linden zone", "Pre-K"])
  tap(tab, [here, here, "Everyone Family plan"])
  expect tab.texts(css(".stop h3")) == ["Child 1: a private conversation", "Child 2: form E-31"]
}
