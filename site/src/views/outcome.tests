import test_tabs { BrowserTab, css, open_tab }
import ../clerk { answer_cards, heading, tap, with_no_papers }
import ../rules/questions { Choice }

with test_tabs

fn directions(tab: BrowserTab) -> Text { "{heading(tab)}: {tab.texts(css(".form")).join("")}" }

fn directions_with_papers(labels: [Str]) -> Text {
  tab = open_tab("/")
  tap(tab, ["No, new here"])
  tap(tab, labels)
  tap(tab, ["Yes, it’s here", "Yes, it’s here"])
  directions(tab)
}

fn after_cards(choices: [Choice]) -> BrowserTab {
  tab = with_no_papers()
  answer_cards(tab, choices)
  tab
}

test "a result gives a desk, a form and the papers" {
  tab = open_tab("/")
  tap(tab, ["Yes, returning"])
  expect directions(tab) == "Desk 1, by the flagpole: Form E-11"
  expect tab.texts(css(".papers li")) == ["Your photo ID", "Two emergency contacts"]
}

test "each route within the zone has its desk and form" {
  (zone, older) = ("The Linden zone", "Grades 1 to 5")
  expect directions_with_papers([zone, "Pre-K"]) == "Desk 3, beside the sandbox: Form E-31"
  expect directions_with_papers([zone, "Kindergarten"]) == "Desk 3, beside the sandbox: Form E-33"
  expect directions_with_papers([zone, older, "At school, in English"])
    == "Desk 2, under the linden tree: Form E-21"
  expect directions_with_papers([zone, older, "At school, in another language"])
    == "Desk 2, under the linden tree: Form E-23"
  expect directions_with_papers([zone, older, "At home, or not in school"])
    == "Desk 1, by the flagpole: Form E-13"
}

test "each route from outside the zone has its desk and form" {
  expect directions_with_papers(["Elsewhere in Millbrook"])
    == "Desk 4, on the ball court: Form E-41"
  expect directions_with_papers(["Outside Millbrook", "Yes"])
    == "Desk 4, on the ball court: Form E-42"
  expect directions_with_papers(["Outside Millbrook", "No"])
    == "Desk 4, on the ball court: Form E-43"
}

test "each route that a card settles has its desk and form" {
  expect directions(after_cards([:temporary_home])) == "Desk 2, under the linden tree: Form E-22"
  expect directions(after_cards([:own_home, :guardian])) == "Desk 3, beside the sandbox: Form E-32"
  expect directions(after_cards([:own_home, :foster_carer])) == "Desk 1, by the flagpole: Form E-12"
  expect directions(after_cards([:own_home, :parent])) == "Desk 3, beside the sandbox: Form E-33"
}

fn all_but_the_directions(tab: BrowserTab) -> Text {
  (title, form) = (heading(tab), tab.texts(css(".form"))[0])
  (desk, _) = title.cut(',')
  tab.texts(css("body"))[0].replace(title, "").replace(desk, "").replace(form, "")
}

test "apart from the desk and the form, a result reads the same whatever was tapped" {
  usual = all_but_the_directions(after_cards([:own_home, :parent]))
  expect usual.contains("Any official paper that names the child")
  expect all_but_the_directions(after_cards([:temporary_home])) == usual
  expect all_but_the_directions(after_cards([:own_home, :guardian])) == usual
  expect all_but_the_directions(after_cards([:own_home, :foster_carer])) == usual
  for word in ["custody", "guardian", "foster", "court order", "temporary", "housing", "shelter"] {
    expect not usual.lower_ascii().contains(word)
  }
}

test "when several routes remain, there's a private conversation and no form" {
  expect directions_with_papers(["The Linden zone", "Don’t know", "Rather not say"])
    == "Let’s finish this indoors.: "
}
