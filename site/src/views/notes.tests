import test_tabs { css, wait }
import ../clerk {
  answer_cards, heading, household_notes, new_kindergartner, own_notes, tap, with_no_papers,
}
import ../rules/questions { Choice }

with test_tabs

test "the notes list what was said aloud, and nothing from a card" {
  tab = with_no_papers()
  answer_cards(tab, [:own_home, :guardian])
  expect own_notes(tab)
    == ["At Linden before No, new here", "Starting Kindergarten", "Birth certificate Not with me"]
  expect household_notes(tab) == ["Coming from The Linden zone", "Lease or bill Not with me"]
}

test "a reopened question marks its answer, and keeping that changes nothing" {
  tab = new_kindergartner()
  before = tab.texts(css("body"))
  tap(tab, ["Starting Kindergarten"])
  expect tab.texts(css("main [aria-current=true]")) == ["Kindergarten"]
  tap(tab, [css("main button", text: "Kindergarten")])
  expect tab.texts(css("body")) == before
}

test "a changed answer brings up only the questions that it makes necessary" {
  tab = new_kindergartner()
  tap(tab, ["Yes, it’s here", "Yes, it’s here", "Coming from The Linden zone", "Outside Millbrook"])
  expect heading(tab) == "Does anyone at home work for the school district?"
  tap(tab, ["No"])
  expect tab.is_visible("E-43")
}

test "papers that turn up make the card unnecessary" {
  tab = with_no_papers()
  tap(tab, ["Lease or bill Not with me", "Yes, it’s here"])
  tap(tab, ["Birth certificate Not with me", "Yes, it’s here"])
  expect tab.is_visible("E-33")
}

test "a wrong tap on one card can be erased, without asking the other again" {
  tab = with_no_papers()
  answer_cards(tab, [:own_home, :foster_carer])
  tap(tab, ["Quiet questions Hidden", "Erase nothing"])
  expect tab.is_visible("E-12")
  tap(tab, ["Quiet questions Hidden", "Erase the answer about Child 1"])
  answer_cards(tab, [:parent])
  expect tab.is_visible("E-33")
}

test "every reply can be erased, and its card then comes up again" {
  tab = with_no_papers()
  expect not tab.is_visible("Quiet questions Hidden")
  reply = each(Choice.own_home.label, Choice.temporary_home.label, "Don’t know", "Rather not say")
  tap(tab, ["Show the card", reply])
  tab.press("escape")
  wait(double_taps.double_tap_time)
  tap(tab, ["Quiet questions Hidden", "Erase the answer about the household", "Show the card"])
  expect tab.is_visible("Where is your family staying at the moment?")
}

// If the line stayed, it would show that this card hadn't come up.
test "erasing a card that never came up only takes away the last answer's line" {
  tab = with_no_papers()
  answer_cards(tab, [:temporary_home])
  before = tab.texts(css("body"))[0]
  line = "Last answer (Birth certificate): Not with me Take back "
  expect before.contains(line)
  tap(tab, ["Quiet questions Hidden", "Erase the answer about Child 1"])
  expect tab.texts(css("body")) == [before.replace(line, "")]
}

test "a sibling's notes offer the household's card once it bears on the sibling" {
  tab = with_no_papers()
  answer_cards(tab, [:temporary_home])
  tap(tab, ["Add a sibling", "No, new here", "Pre-K"])
  expect not tab.is_visible("Quiet questions Hidden")
  tap(tab, ["Yes, it’s here"])
  expect tab.is_visible("Quiet questions Hidden")
}

fn screen_after(cards: [Choice], labels: [Str]) -> Text {
  tab = with_no_papers()
  answer_cards(tab, cards)
  tap(tab, labels)
  tab.texts(css("aside, dialog")).join("\n")
}

test "the erase dialog doesn't tell a temporary home from a long-term one" {
  open: List<Str> = ["Quiet questions Hidden"]
  expect screen_after([:temporary_home], open).contains("Erase the answer about the household")
  expect screen_after([:temporary_home], open) == screen_after([:own_home, :parent], open)
}

test "the notes don't tell a temporary home from a long-term one, once that answer is erased" {
  erase: List<Str> = ["Quiet questions Hidden", "Erase the answer about the household"]
  expect screen_after([:temporary_home], erase) == screen_after([:own_home, :parent], erase)
}
