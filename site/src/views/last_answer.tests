import test_tabs { BrowserTab, css, open_tab, wait }
import ../clerk {
  answer_cards, directions, go_anyway, has_no_line, heading, here, household_notes, last_line,
  name_field, own_notes, read_code, tap, times_on_screen, try_code,
}
import ../double_taps { double_tap_time }
import ../families { finished_kindergartner, new_child, new_kindergartner, with_no_papers }
import ../onlooker { transcript }

with test_tabs

const first_question = "Has this child been at Linden School before?"

fn routes_left(tab: BrowserTab) -> List<Text> { tab.texts(css("#routes-left")) }

test "taking back the first answer leaves the page as it was opened" {
  tab = open_tab("/")
  expect has_no_line(tab)
  tap(tab, ["No, new here"])
  expect heading(tab) == "Which part of town are you coming from?"
  expect last_line(tab) == "Last answer (At Linden before): No, new here" and not has_no_line(tab)
  tap(tab, ["Take back"])
  expect heading(tab) == first_question and has_no_line(tab)
  expect routes_left(tab) == ["12 of 12 routes still possible"]
  expect own_notes(tab).is_empty() and household_notes(tab).is_empty()
  expect tab.is_visible("Enter a code")
}

test "a name that's typed after an answer leaves the line, and outlasts the answer" {
  tab = new_child(["The Linden zone", "Pre-K"])
  expect heading(tab) == "Did you bring a current lease or utility bill in your name?"
  expect last_line(tab) == "Last answer (Starting): Pre-K"
  tab.type(name_field, "Ana")
  expect last_line(tab) == "Last answer (Starting): Pre-K"
  tap(tab, ["Take back"])
  expect heading(tab) == "Which grade is this child starting?" and has_no_line(tab)
  expect routes_left(tab) == ["8 of 12 routes still possible"] and tab.value(name_field) == "Ana"
  expect own_notes(tab) == ["At Linden before No, new here"]
  expect household_notes(tab) == ["Coming from The Linden zone"]
}

test "the line is on a result and not on the pass, and is still there afterward" {
  tab = finished_kindergartner()
  expect directions(tab) == "Desk 3, beside the sandbox: Form E-33"
  expect last_line(tab) == "Last answer (Birth certificate): Yes, it’s here"
  tap(tab, ["Family pass"])
  expect has_no_line(tab) and times_on_screen(tab, go_anyway) == 1
  tap(tab, ["Close"])
  expect last_line(tab) == "Last answer (Birth certificate): Yes, it’s here"
  tap(tab, ["Take back"])
  expect heading(tab) == "Did you bring this child’s birth certificate, with your name on it?"
  expect not tab.is_visible("Family pass")
}

test "taking back a correction brings back the earlier answer, its result and its code" {
  tab = finished_kindergartner()
  code = read_code(tab)
  tap(tab, ["Take back", here, "Starting Kindergarten", "Pre-K"])
  expect directions(tab) == "Desk 3, beside the sandbox: Form E-31"
  expect last_line(tab) == "Last answer (Starting): Pre-K"
  tap(tab, ["Take back"])
  expect directions(tab) == "Desk 3, beside the sandbox: Form E-33"
  expect read_code(tab) == code
}

// This turns to each child's tab in turn.
fn both_directions(tab: BrowserTab) -> List<Text> {
  var all = List<Text>()
  for child in ["Child 1", "Child 2"] {
    tap(tab, [css(".tab strong", text: child)])
    expect has_no_line(tab)
    all.push(directions(tab))
  }

  all
}

test "a household's answer goes back for every child, but not after a change of tab" {
  (desk_3, desk_4) =
    ("Desk 3, beside the sandbox: Form E-33", "Desk 4, on the ball court: Form E-41")
  move: List<Str> = ["Coming from The Linden zone", "Elsewhere in Millbrook"]
  tab = finished_kindergartner()
  tap(tab, ["Add a sibling", "No, new here", "Kindergarten", here] + move)
  expect tab.texts(css(".tab small")) == ["Desk 4", "Desk 4", "Family plan"]
  expect directions(tab) == desk_4
  tap(tab, ["Take back"])
  expect both_directions(tab) == [desk_3, desk_3]
  tap(tab, move)
  expect last_line(tab) == "Last answer (Coming from): Elsewhere in Millbrook"
  expect both_directions(tab) == [desk_4, desk_4]
}

test "holding back can be taken back, even from indoors" {
  tab = open_tab("/")
  reply = each("Don’t know", "Rather not say")
  tap(tab, [reply])
  expect heading(tab) == "Let’s finish this indoors."
  expect last_line(tab) == "Last answer (At Linden before): {reply}"
  tap(tab, ["Family pass"])
  expect times_on_screen(tab, go_anyway) == 0
  tap(tab, ["Close", "Take back"])
  expect heading(tab) == first_question
}

test "entering a code brings up no line" {
  tab = open_tab("/")
  tap(tab, ["Enter a code"])
  try_code(tab, "HAT5-YM52-ZZ6A-2")
  expect tab.texts(css("[aria-selected=true] strong")) == ["Child 1"]
  expect directions(tab) == "Desk 3, beside the sandbox: Form E-33" and has_no_line(tab)
}

const certificate_line = "Last answer (Birth certificate): Not with me"

// The second child is on screen, and has answered the housing card but not yet the custody card.
fn between_cards() -> BrowserTab {
  tab = open_tab("/")
  tap(tab, ["Yes, returning", "Add a sibling", "No, new here", "Elsewhere in Millbrook"])
  tap(tab, ["Not with me", "Not with me"])
  answer_cards(tab, [:own_home])
  tap(tab, ["Close without answering"])
  expect last_line(tab) == certificate_line
  tab
}

test "the line goes with a change of tab or children, a reopened note or an erased answer" {
  tab = between_cards()
  taps: List<Str> = each(
    ["Child 1 Desk 1"],
    ["Everyone Family plan"],
    ["Everyone Family plan", "Child 2 In progress"],
    ["Add a sibling"],
    ["Remove Child 2", "Remove"],
    ["Birth certificate Not with me"],
    ["Quiet questions Hidden", "Erase the answer about the household"],
    ["Next family", "Clear and move on"],
  )
  tap(tab, taps)
  expect has_no_line(tab)
}

test "the line stays, and still works, when the clerk thinks better of any of those" {
  tab = between_cards()
  taps: List<Str> = each(
    ["Child 2 In progress"],
    ["Remove Child 2", "Cancel"],
    ["Quiet questions Hidden", "Erase nothing"],
    ["Next family", "Stay"],
  )
  tap(tab, taps)
  expect last_line(tab) == certificate_line
  tap(tab, ["Take back"])
  expect heading(tab) == "Did you bring this child’s birth certificate, with your name on it?"
}

test "after the cards, Take back goes to before the answer that it names, and they come up again" {
  tab = new_kindergartner()
  tap(tab, ["Not with me"])
  before = transcript(tab)
  tap(tab, ["Not with me", "Show the card"])
  expect has_no_line(tab)
  tap(tab, ["Close without answering"])
  answer_cards(tab, [:own_home, :foster_carer])
  expect tab.is_visible("E-12") and last_line(tab) == certificate_line

  // Answering the lease again brings back its line, so that the whole screen can be compared.
  tap(tab, ["Take back", "Lease or bill Not with me", css("main button", text: "Not with me")])
  expect transcript(tab) == before
  tap(tab, ["Not with me"])
  answer_cards(tab, [:own_home, :guardian])
  expect tab.is_visible("E-32")
}

test "Take back keeps what was tapped on a card before that answer" {
  tab = with_no_papers(cards: [:own_home, :foster_carer])
  tap(tab, ["Birth certificate Not with me", here])
  expect tab.is_visible("E-33")
  tap(tab, ["Take back"])
  expect directions(tab) == "Desk 1, by the flagpole: Form E-12"
}

test "a card that's answered with no line on screen brings none" {
  tab = between_cards()
  tap(tab, ["Child 1 Desk 1", "Child 2 In progress"])
  answer_cards(tab, [:parent])
  expect tab.is_visible("E-41") and has_no_line(tab)
}

test "the keyboard's focus isn't lost with the button" {
  tab = finished_kindergartner()
  tab.press_in("Take back", "enter")
  expect has_no_line(tab) and tab.is_focused(css("h1"))

  // From one result to another, there's no new heading.
  wait(double_tap_time)
  tap(tab, [here, "Starting Kindergarten", "Pre-K"])
  tab.press_in("Take back", "enter")
  expect has_no_line(tab) and tab.is_focused(css(".last-answer"))
}
