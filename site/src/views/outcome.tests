import test_tabs { css, open_tab }
import ../clerk { address_line, answer_cards, child_line, directions, here, papers_shown, tap }
import ../families { new_child, new_kindergartner, with_no_papers }

with test_tabs

fn directions_with_papers(labels: [Str]) -> Text { directions(new_child(labels + [here, here])) }

test "a result gives a desk, a form and the papers" {
  tab = open_tab("/")
  tap(tab, ["Yes, returning"])
  expect directions(tab) == "Desk 1, by the flagpole: Form E-11"
  expect papers_shown(tab) == ["Your photo ID", "Two emergency contacts"]
  expect tab.texts(css(".details :is(h2, p)")) == ["Have ready", "Missing something? Go anyway."]
}

test "each route within the zone has its desk and form" {
  (zone, older) = ("The Linden zone", "Grades 1 to 5")
  expect directions_with_papers([zone, "Pre-K"]) == "Desk 3, beside the sandbox: Form E-31"
  expect directions_with_papers([zone, "Kindergarten"]) == "Desk 3, beside the sandbox: Form E-33"
  expect directions_with_papers([zone, older, "At school, in English"])
    == "Desk 2, under the linden tree: Form E-21"
  expect directions_with_papers([zone, older, "At school, in another language"])
    == "Desk 2, under the linden tree: Form E-23"
  expect directions_with_papers([zone, older, "At home, or not in school"])
    == "Desk 1, by the flagpole: Form E-13"
}

test "each route from outside the zone has its desk and form" {
  expect directions_with_papers(["Elsewhere in Millbrook"])
    == "Desk 4, on the ball court: Form E-41"
  expect directions_with_papers(["Outside Millbrook", "Yes"])
    == "Desk 4, on the ball court: Form E-42"
  expect directions_with_papers(["Outside Millbrook", "No"])
    == "Desk 4, on the ball court: Form E-43"
}

test "each route that a card settles has its desk and form" {
  expect directions(with_no_papers(cards: [:temporary_home]))
    == "Desk 2, under the linden tree: Form E-22"
  expect directions(with_no_papers(cards: [:own_home, :guardian]))
    == "Desk 3, beside the sandbox: Form E-32"
  expect directions(with_no_papers(cards: [:own_home, :foster_carer]))
    == "Desk 1, by the flagpole: Form E-12"
  expect directions(with_no_papers(cards: [:own_home, :parent]))
    == "Desk 3, beside the sandbox: Form E-33"
}

fn newcomers_list(address: Str, child: Str) -> List<Text> {
  ["Your photo ID", "Vaccination record", address, child]
}

test "a parent who holds back about both papers is still told to have both ready" {
  tab = new_kindergartner(papers: ["Don’t know", "Rather not say"], cards: [:own_home, :parent])
  expect directions(tab) == "Desk 3, beside the sandbox: Form E-33"
  expect papers_shown(tab) == newcomers_list(address_line, child_line)
}

test "holding back about the certificate leaves the lease's line alone" {
  tab = new_kindergartner(papers: [here, "Don’t know"], cards: [:parent])
  expect directions(tab) == "Desk 3, beside the sandbox: Form E-33"
  expect papers_shown(tab) == newcomers_list("Lease or utility bill", child_line)
}

test "a lease that turns up takes the place of the line that offered a choice" {
  tab = new_kindergartner(papers: ["Rather not say", here], cards: [:own_home])
  expect directions(tab) == "Desk 3, beside the sandbox: Form E-33"
  expect papers_shown(tab) == newcomers_list(address_line, "Birth certificate")
  tap(tab, ["Lease or bill Rather not say", here])
  expect papers_shown(tab) == newcomers_list("Lease or utility bill", "Birth certificate")
}

test "after holding back, a card changes the desk but not the papers" {
  temporary = new_kindergartner(papers: ["Not with me", "Don’t know"], cards: [:temporary_home])
  expect directions(temporary) == "Desk 2, under the linden tree: Form E-22"
  expect papers_shown(temporary) == newcomers_list("Any mail with your name on it", child_line)
  housed = new_kindergartner(papers: ["Not with me", "Don’t know"], cards: [:own_home, :parent])
  expect directions(housed) == "Desk 3, beside the sandbox: Form E-33"
  expect papers_shown(housed) == papers_shown(temporary)
}

test "the lines for papers that were held back come before the route's own paper" {
  tab = new_child(["The Linden zone", "Grades 1 to 5", "At school, in another language"])
  tap(tab, ["Don’t know", "Don’t know"])
  answer_cards(tab, [:own_home, :parent])
  expect directions(tab) == "Desk 2, under the linden tree: Form E-23"
  expect papers_shown(tab)
    == newcomers_list(address_line, child_line) + ["School records, in any language"]
}

test "a family that holding back sends indoors gets no form and no list" {
  tab = new_kindergartner(papers: ["Rather not say", here], cards: [:temporary_home])
  expect directions(tab) == "Let’s finish this indoors.: "
  expect papers_shown(tab).is_empty()
  expect tab.texts(css(".details :is(h2, .muted)")) == [
    "A private conversation",
    "More than one route could fit, which is common. Bring whatever papers you have.",
  ]
}

test "when several routes remain, there's a private conversation and no form" {
  expect directions_with_papers(["The Linden zone", "Don’t know", "Rather not say"])
    == "Let’s finish this indoors.: "
}
