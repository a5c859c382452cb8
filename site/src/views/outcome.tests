import test_tabs { BrowserTab, css, open_tab }
import ../clerk {
  address_line, answer_cards, child_line, directions, heading, new_kindergartner, papers_shown, tap,
  with_no_papers,
}
import ../rules/questions { Choice }

with test_tabs

fn directions_with_papers(labels: [Str]) -> Text {
  tab = open_tab("/")
  tap(tab, ["No, new here"])
  tap(tab, labels)
  tap(tab, ["Yes, it’s here", "Yes, it’s here"])
  directions(tab)
}

fn after_cards(choices: [Choice]) -> BrowserTab {
  tab = with_no_papers()
  answer_cards(tab, choices)
  tab
}

test "a result gives a desk, a form and the papers" {
  tab = open_tab("/")
  tap(tab, ["Yes, returning"])
  expect directions(tab) == "Desk 1, by the flagpole: Form E-11"
  expect papers_shown(tab) == ["Your photo ID", "Two emergency contacts"]
}

test "each route within the zone has its desk and form" {
  (zone, older) = ("The Linden zone", "Grades 1 to 5")
  expect directions_with_papers([zone, "Pre-K"]) == "Desk 3, beside the sandbox: Form E-31"
  expect directions_with_papers([zone, "Kindergarten"]) == "Desk 3, beside the sandbox: Form E-33"
  expect directions_with_papers([zone, older, "At school, in English"])
    == "Desk 2, under the linden tree: Form E-21"
  expect directions_with_papers([zone, older, "At school, in another language"])
    == "Desk 2, under the linden tree: Form E-23"
  expect directions_with_papers([zone, older, "At home, or not in school"])
    == "Desk 1, by the flagpole: Form E-13"
}

test "each route from outside the zone has its desk and form" {
  expect directions_with_papers(["Elsewhere in Millbrook"])
    == "Desk 4, on the ball court: Form E-41"
  expect directions_with_papers(["Outside Millbrook", "Yes"])
    == "Desk 4, on the ball court: Form E-42"
  expect directions_with_papers(["Outside Millbrook", "No"])
    == "Desk 4, on the ball court: Form E-43"
}

test "each route that a card settles has its desk and form" {
  expect directions(after_cards([:temporary_home])) == "Desk 2, under the linden tree: Form E-22"
  expect directions(after_cards([:own_home, :guardian])) == "Desk 3, beside the sandbox: Form E-32"
  expect directions(after_cards([:own_home, :foster_carer])) == "Desk 1, by the flagpole: Form E-12"
  expect directions(after_cards([:own_home, :parent])) == "Desk 3, beside the sandbox: Form E-33"
}

fn after_papers(lease: Str, certificate: Str, cards: [Choice]) -> BrowserTab {
  tab = new_kindergartner()
  tap(tab, [lease, certificate])
  answer_cards(tab, cards)
  tab
}

fn newcomers_list(address: Str, child: Str) -> List<Text> {
  ["Your photo ID", "Vaccination record", address, child]
}

test "a parent who holds back about both papers is still told to have both ready" {
  tab = after_papers("Don’t know", "Rather not say", [:own_home, :parent])
  expect directions(tab) == "Desk 3, beside the sandbox: Form E-33"
  expect papers_shown(tab) == newcomers_list(address_line, child_line)
}

test "holding back about the certificate leaves the lease's line alone" {
  tab = after_papers("Yes, it’s here", "Don’t know", [:parent])
  expect directions(tab) == "Desk 3, beside the sandbox: Form E-33"
  expect papers_shown(tab) == newcomers_list("Lease or utility bill", child_line)
}

test "a lease that turns up takes the place of the line that offered a choice" {
  tab = after_papers("Rather not say", "Yes, it’s here", [:own_home])
  expect directions(tab) == "Desk 3, beside the sandbox: Form E-33"
  expect papers_shown(tab) == newcomers_list(address_line, "Birth certificate")
  tap(tab, ["Lease or bill Rather not say", "Yes, it’s here"])
  expect papers_shown(tab) == newcomers_list("Lease or utility bill", "Birth certificate")
}

test "after holding back, a card changes the desk but not the papers" {
  temporary = after_papers("Not with me", "Don’t know", [:temporary_home])
  expect directions(temporary) == "Desk 2, under the linden tree: Form E-22"
  expect papers_shown(temporary) == newcomers_list("Any mail with your name on it", child_line)
  housed = after_papers("Not with me", "Don’t know", [:own_home, :parent])
  expect directions(housed) == "Desk 3, beside the sandbox: Form E-33"
  expect papers_shown(housed) == papers_shown(temporary)
}

test "the lines for papers that were held back come before the route's own paper" {
  tab = open_tab("/")
  tap(tab, ["No, new here", "The Linden zone", "Grades 1 to 5", "At school, in another language"])
  tap(tab, ["Don’t know", "Don’t know"])
  answer_cards(tab, [:own_home, :parent])
  expect directions(tab) == "Desk 2, under the linden tree: Form E-23"
  expect papers_shown(tab)
    == newcomers_list(address_line, child_line) + ["School records, in any language"]
}

test "a family that holding back sends indoors gets no form and no list" {
  tab = after_papers("Rather not say", "Yes, it’s here", [:temporary_home])
  expect directions(tab) == "Let’s finish this indoors.: "
  expect papers_shown(tab).is_empty()
}

fn all_but_the_directions(tab: BrowserTab) -> Text {
  (title, form) = (heading(tab), tab.texts(css(".form"))[0])
  (desk, _) = title.cut(',')
  tab.texts(css("body"))[0].replace(title, "").replace(desk, "").replace(form, "")
}

test "apart from the desk and the form, a result reads the same whatever was tapped" {
  usual = all_but_the_directions(after_cards([:own_home, :parent]))
  expect usual.contains("Any official paper that names the child")
  expect all_but_the_directions(after_cards([:temporary_home])) == usual
  expect all_but_the_directions(after_cards([:own_home, :guardian])) == usual
  expect all_but_the_directions(after_cards([:own_home, :foster_carer])) == usual
  for word in ["custody", "guardian", "foster", "court order", "temporary", "housing", "shelter"] {
    expect not usual.lower_ascii().contains(word)
  }
}

test "when several routes remain, there's a private conversation and no form" {
  expect directions_with_papers(["The Linden zone", "Don’t know", "Rather not say"])
    == "Let’s finish this indoors.: "
}
