import test_tabs { BrowserTab, css, open_tab, role }
import ../clerk { address_line, child_line, heading, here, tap }
import ../families { add_finished_transfer, finished_kindergartner, new_kindergartner }

with test_tabs

fn open_plan(tab: BrowserTab) { tap(tab, [css(".tab strong", text: "Everyone")]) }

test "children who share a desk share a stop, and indoors comes first" {
  tab = finished_kindergartner()
  tap(tab, ["Add a sibling", "Yes, returning"])
  tap(tab, ["Add a sibling", "No, new here", "Pre-K", here])
  tap(tab, ["Add a sibling", "No, new here", "Grades 1 to 5", "Don’t know", here])
  open_plan(tab)
  expect heading(tab) == "4 children, 3 stops"
  expect tab.texts(css(".stop h2, .stop h3")) == [
    "Indoors, in the Welcome Room",
    "Child 4: a private conversation",
    "Desk 1, by the flagpole",
    "Child 2: form E-11",
    "Desk 3, beside the sandbox",
    "Child 1: form E-33",
    "Child 3: form E-31",
  ]
  newcomer = "Your photo ID · Vaccination record · Lease or utility bill · Birth certificate"
  expect tab.texts(css(".stop p")) == ["Your photo ID · Two emergency contacts", newcomer, newcomer]
  expect tab.is_visible(role(:img, "The way from the gate to the front door and desk 1 and desk 3"))
  expect tab.texts(css(".sign.chosen")) == ["1", "3"]
}

test "the plan lists a paper that was held back for each new child who needs it" {
  tab = new_kindergartner(papers: ["Don’t know", "Rather not say"], cards: [:own_home, :parent])
  add_finished_transfer(tab)
  tap(tab, ["Add a sibling", "Yes, returning"])
  open_plan(tab)
  expect tab.texts(css(".stop h2, .stop h3, .stop p")) == [
    "Desk 1, by the flagpole",
    "Child 3: form E-11",
    "Your photo ID · Two emergency contacts",
    "Desk 2, under the linden tree",
    "Child 2: form E-21",
    "Your photo ID · Vaccination record · {address_line} · Birth certificate · Last report card",
    "Desk 3, beside the sandbox",
    "Child 1: form E-33",
    "Your photo ID · Vaccination record · {address_line} · {child_line}",
  ]
}

test "the plan leads back to a child who isn't finished" {
  tab = open_tab("/")
  tap(tab, ["No, new here", "Add a sibling", "Yes, returning"])
  open_plan(tab)
  expect heading(tab) == "2 children, 1 stop so far"
  tap(tab, ["Finish the questions for Child 1"])
  expect heading(tab) == "Which part of town are you coming from?"
}

test "a sibling or the next family starts from the first question, and not from the plan" {
  tab = open_tab("/")
  tap(tab, ["Yes, returning", "Add a sibling", "Yes, returning"])
  open_plan(tab)
  tap(tab, [each("Add a sibling", "Next family")])
  expect heading(tab) == "Has this child been at Linden School before?"
}
