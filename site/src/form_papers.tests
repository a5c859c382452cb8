// The letters and the badge that belong to one form each, on the result and in the family's plan.
import test_tabs { css }
import ./clerk { directions, forms_own_paper, here, papers_shown, tap }
import ./families { new_child }
import ./rules/questions { Choice }

with test_tabs

test "an out-of-town family needs its district's letter for a permit, but not from a shelter" {
  said: List<Str> = ["Outside Millbrook", "No", "Not with me", here]
  four: List<Text> = [
    "Your photo ID",
    "Vaccination record",
    "Any mail with your name on it",
    "Birth certificate",
  ]
  sheltered = new_child(said, cards: [:temporary_home])
  expect directions(sheltered) == "Desk 2, under the linden tree: Form E-22"
  expect papers_shown(sheltered) == four
  housed = new_child(said, cards: [:own_home])
  expect directions(housed) == "Desk 4, on the ball court: Form E-43"
  expect papers_shown(housed) == four + ["Letter from your own district"]
}

test "a foster child from another zone needs no letter from the zoned school" {
  tab = new_child(["Elsewhere in Millbrook", here, "Not with me"], cards: [:foster_carer])
  expect directions(tab) == "Desk 1, by the flagpole: Form E-12"
  expect papers_shown(tab) == [
    "Your photo ID",
    "Vaccination record",
    "Lease or utility bill",
    "Any official paper that names the child",
  ]
}

test "in a staff family, only the child on the staff form needs the badge" {
  usual = "Your photo ID · Vaccination record · Lease or utility bill"
  wards = "{usual} · Any official paper that names the child"
  siblings = "{usual} · Birth certificate · District staff badge"

  tab = new_child(["Outside Millbrook", "Yes", here, "Not with me"], cards: [:guardian])
  expect directions(tab) == "Desk 3, beside the sandbox: Form E-32"
  expect papers_shown(tab).join(" · ") == wards
  tap(tab, ["Add a sibling", "No, new here", here])
  expect directions(tab) == "Desk 4, on the ball court: Form E-42"
  expect papers_shown(tab).join(" · ") == siblings
  tap(tab, ["Everyone Family plan"])
  expect tab.texts(css(".stop h3, .stop p"))
    == ["Child 1: form E-32", wards, "Child 2: form E-42", siblings]
}

// The claims stop short of the views, so this reads both lists back.
test "wherever the cards lead, the result and the plan have that form's paper and no other's" {
  set_time_limit(120s)
  ways: List<List<Str>> = [
    ["Elsewhere in Millbrook"],
    ["Outside Millbrook", "Yes"],
    ["Outside Millbrook", "No"],
  ]
  cards: List<Choice> = each(
    [:temporary_home],
    [:own_home, :parent],
    [:own_home, :guardian],
    [:own_home, :foster_carer],
  )
  tab = new_child(ways[each(0..3)] + ["Not with me", "Not with me"], cards: cards)
  var expected: List<Text> = [
    "Your photo ID",
    "Vaccination record",
    "Any mail with your name on it",
    "Any official paper that names the child",
  ]
  if forms_own_paper(tab) is some(paper) { expected.push(paper) }
  expect papers_shown(tab) == expected
  tap(tab, ["Add a sibling", "Everyone Family plan"])
  expect tab.texts(css(".stop p")) == [expected.join(" · ")]
}
