import test_tabs { BrowserTab, css, wait }
import ../clerk { answer_cards, heading, here, household_notes, own_notes, tap }
import ../families { finished_kindergartner, new_kindergartner, with_no_papers }
import ../rules/questions { Choice }

with test_tabs

test "the notes list what was said aloud, and nothing from a card" {
  tab = with_no_papers(cards: [:own_home, :guardian])
  expect own_notes(tab)
    == ["At Linden before No, new here", "Starting Kindergarten", "Birth certificate Not with me"]
  expect household_notes(tab) == ["Coming from The Linden zone", "Lease or bill Not with me"]
}

test "a reopened question marks its answer, and keeping that changes nothing" {
  tab = new_kindergartner()
  before = tab.texts(css("body"))
  tap(tab, ["Starting Kindergarten"])
  expect tab.texts(css("main [aria-current=true]")) == ["Kindergarten"]
  tap(tab, [css("main button", text: "Kindergarten")])
  expect tab.texts(css("body")) == before
}

test "a changed answer brings up only the questions that it makes necessary" {
  tab = finished_kindergartner()
  tap(tab, ["Coming from The Linden zone", "Outside Millbrook"])
  expect heading(tab) == "Does anyone at home work for the school district?"
  tap(tab, ["No"])
  expect tab.is_visible("E-43")
}

test "papers that turn up make the card unnecessary" {
  tab = with_no_papers()
  tap(tab, ["Lease or bill Not with me", here])
  tap(tab, ["Birth certificate Not with me", here])
  expect tab.is_visible("E-33")
}

test "a wrong tap on one card can be erased, without asking the other again" {
  tab = with_no_papers(cards: [:own_home, :foster_carer])
  tap(tab, ["Quiet questions Hidden", "Erase nothing"])
  expect tab.is_visible("E-12")
  tap(tab, ["Quiet questions Hidden", "Erase the answer about Child 1"])
  answer_cards(tab, [:parent])
  expect tab.is_visible("E-33")
}

test "every reply can be erased, and its card then comes up again" {
  tab = with_no_papers()
  expect not tab.is_visible("Quiet questions Hidden")
  reply = each(Choice.own_home.label, Choice.temporary_home.label, "Don’t know", "Rather not say")
  tap(tab, ["Show the card", reply])
  tab.press("escape")
  wait(double_taps.double_tap_time)
  tap(tab, ["Quiet questions Hidden", "Erase the answer about the household", "Show the card"])
  expect tab.is_visible("Where is your family staying at the moment?")
}

// If the line stayed, it would show that this card hadn't come up.
test "erasing a card that never came up only takes away the last answer's line" {
  tab = with_no_papers(cards: [:temporary_home])
  before = tab.texts(css("body"))[0]
  line = "Last answer (Birth certificate): Not with me Take back "
  expect before.contains(line)
  tap(tab, ["Quiet questions Hidden", "Erase the answer about Child 1"])
  expect tab.texts(css("body")) == [before.replace(line, "")]
}

test "a sibling's notes offer the household's card once it bears on the sibling" {
  tab = with_no_papers(cards: [:temporary_home])
  tap(tab, ["Add a sibling", "No, new here", "Pre-K"])
  expect not tab.is_visible("Quiet questions Hidden")
  tap(tab, [here])
  expect tab.is_visible("Quiet questions Hidden")
}

fn notes_and_dialog(tab: BrowserTab) -> Text { tab.texts(css("aside, dialog")).join("\n") }

test "the erase dialog doesn't tell a temporary home from a long-term one, and nor do the notes" {
  temporary = with_no_papers(cards: [:temporary_home])
  long_term = with_no_papers(cards: [:own_home, :parent])
  for tab in [temporary, long_term] { tap(tab, ["Quiet questions Hidden"]) }
  expect notes_and_dialog(temporary).contains("Erase the answer about the household")
  expect notes_and_dialog(temporary) == notes_and_dialog(long_term)
  for tab in [temporary, long_term] { tap(tab, ["Erase the answer about the household"]) }
  expect notes_and_dialog(temporary) == notes_and_dialog(long_term)
}
