import test_tabs { BrowserTab, css, open_tab }
import ../clerk {
  answer_cards, heading, here, household_notes, name_field, own_notes, pass_stops, read_code, tap,
  try_code,
}
import ../families {
  add_finished_transfer, finished_kindergartner, new_kindergartner, with_no_papers,
}

with test_tabs

fn child_tabs(tab: BrowserTab) -> List<Text> {
  tab.texts(css(".tab")).filter(text => text != "Everyone Family plan")
}

fn two_children() -> BrowserTab {
  tab = finished_kindergartner()
  tab.type(name_field, "Maya")
  add_finished_transfer(tab)
  tab
}

test "a sibling starts with the household's answers, and none of the child's" {
  tab = two_children()
  tap(tab, ["Add a sibling"])
  expect child_tabs(tab) == ["Maya Desk 3", "Child 2 Desk 2", "Child 3 In progress"]
  expect household_notes(tab) == ["Coming from The Linden zone", "Lease or bill Yes, it’s here"]
  expect own_notes(tab).is_empty() and tab.value(name_field) == ""
}

test "the household's card isn't shown twice, and doesn't shorten what a sibling is asked aloud" {
  tab = with_no_papers(cards: [:temporary_home])
  tap(tab, ["Add a sibling", "No, new here", "Pre-K", here])
  expect tab.is_visible("E-22")
}

test "changing a child's own answer leaves the sibling alone" {
  tab = two_children()
  tap(tab, ["At Linden before No, new here", "Yes, returning"])
  expect child_tabs(tab) == ["Maya Desk 3", "Child 2 Desk 1"]
}

test "changing the household's answer moves both children" {
  tab = two_children()
  tap(tab, ["Coming from The Linden zone"])
  expect tab.has_text(css(".lead"), "It holds for every child.")
  tap(tab, ["Elsewhere in Millbrook"])
  expect child_tabs(tab) == ["Maya Desk 4", "Child 2 Desk 4"]
}

test "a question that was reopened for one child doesn't follow the clerk to another" {
  tab = two_children()
  tap(tab, ["Starting Grades 1 to 5", "Maya Desk 3"])
  expect heading(tab) == "Desk 3, beside the sandbox" and tab.value(name_field) == "Maya"
}

test "a sibling can be removed, unless the clerk cancels, and an only child can't" {
  tab = two_children()
  tap(tab, ["Add a sibling", "Remove Child 3", "Cancel", "Remove Child 3", "Remove"])
  expect child_tabs(tab) == ["Maya Desk 3", "Child 2 Desk 2"]
  tap(tab, ["Maya Desk 3", "Remove Maya", "Remove"])
  expect child_tabs(tab) == ["Child 1 Desk 2"] and not tab.is_visible("Remove Child 1")
}

test "removing a child moves the later numbers down, so the pass and its code agree" {
  tab = open_tab("/")
  tab.type(name_field, "Cy")
  tap(tab, ["Yes, returning", "Add a sibling", "No, new here", "The Linden zone", "Kindergarten"])
  tap(tab, [here, here])
  tap(tab, ["Add a sibling", "No, new here", "Pre-K", here])
  tap(tab, ["Cy Desk 1", "Remove Cy", "Remove"])
  expect child_tabs(tab) == ["Child 1 Desk 3", "Child 2 Desk 3"]
  if each(false, true) {
    code = read_code(tab)
    tap(tab, ["Next family", "Enter a code"])
    try_code(tab, code)
  }

  tap(tab, ["Family pass"])
  expect pass_stops(tab)[1..] == ["Child 1: form E-33", "Child 2: form E-31"]
  tap(tab, ["Close", "Add a sibling"])
  expect child_tabs(tab) == ["Child 1 Desk 3", "Child 2 Desk 3", "Child 3 In progress"]
}

test "the next family finds the page as it was first opened" {
  fresh = open_tab("/").texts(css("body"))
  tab = with_no_papers()
  tab.type(name_field, "Maya")
  answer_cards(tab, [:own_home, :guardian])
  tap(tab, ["Add a sibling", "Yes, returning", "Lease or bill Not with me", "Next family"])
  expect tab.texts(css("body")) == fresh and tab.value(name_field) == ""

  // The hidden answers have gone too, so both cards come up again.
  tap(tab, ["No, new here", "Elsewhere in Millbrook", "Not with me", "Not with me"])
  answer_cards(tab, [:own_home, :parent])
  expect tab.is_visible("E-41")
}

test "leaving a family with an unfinished child asks first" {
  tab = new_kindergartner()
  tap(tab, ["Add a sibling", "Yes, returning", "Next family", "Stay"])
  expect child_tabs(tab) == ["Child 1 In progress", "Child 2 Desk 1"]
  tap(tab, ["Next family", "Clear and move on"])
  expect child_tabs(tab) == ["Child 1 In progress"] and household_notes(tab).is_empty()
}

test "a sibling's name and card are the sibling's alone, even when the card is erased" {
  tab = with_no_papers(cards: [:own_home, :foster_carer])
  tap(tab, ["Add a sibling", "No, new here", "Pre-K", "Not with me"])
  tab.type(name_field, "Theo")
  tap(tab, ["Show the card"])
  expect tab.texts(css(".eyebrow, h1")) == ["About Theo", "Who has custody of this child?"]
  tap(tab, ["Rather not say", "Continue"])
  expect child_tabs(tab) == ["Child 1 Desk 1", "Theo Indoors"]
  tap(tab, ["Quiet questions Hidden", "Erase the answer about Theo"])
  expect child_tabs(tab) == ["Child 1 Desk 1", "Theo In progress"]
}

test "Next family asks first about a name alone, but not about an answer that was taken back" {
  tab = open_tab("/")
  tap(tab, ["No, new here", "Take back", "Next family"])
  expect not tab.is_visible("Leave this family unfinished?")
  tab.type(name_field, "Ana")
  tap(tab, ["Next family"])
  expect tab.is_visible("Leave this family unfinished?")
  tap(tab, ["Stay"])
  expect not tab.is_visible("Enter a code")
  tab.type(name_field, "")
  expect tab.is_visible("Enter a code") and tab.is_focused(name_field)
}

test "the household's answers outlast the sibling for whom they were given" {
  tab = open_tab("/")
  tap(tab, ["Yes, returning", "Add a sibling", "No, new here", "The Linden zone", "Kindergarten"])
  tap(tab, [here, here, "Remove Child 2", "Remove"])
  expect child_tabs(tab) == ["Child 1 Desk 1"] and tab.is_visible("E-11")
  expect household_notes(tab) == ["Coming from The Linden zone", "Lease or bill Yes, it’s here"]
  tap(tab, ["Add a sibling", "No, new here"])
  expect heading(tab) == "Which grade is this child starting?"
}
