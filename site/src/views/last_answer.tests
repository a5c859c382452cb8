import test_tabs { BrowserTab, css, open_tab }
import ../clerk {
  directions, go_anyway, has_no_line, heading, household_notes, last_line, new_kindergartner,
  own_notes, pass_code, tap, times_on_screen,
}

with test_tabs

const name_field = "Child’s first name"
const first_question = "Has this child been at Linden School before?"
const here = "Yes, it’s here"

fn routes_left(tab: BrowserTab) -> List<Text> { tab.texts(css("#routes-left")) }

fn finished_kindergartner() -> BrowserTab {
  tab = new_kindergartner()
  tap(tab, [here, here])
  tab
}

fn read_code(tab: BrowserTab) -> Text {
  tap(tab, ["Family pass"])
  code = pass_code(tab)
  tap(tab, ["Close"])
  code
}

test "taking back the first answer leaves the page as it was opened" {
  tab = open_tab("/")
  expect has_no_line(tab)
  tap(tab, ["No, new here"])
  expect heading(tab) == "Which part of town are you coming from?"
  expect last_line(tab) == "Last answer (At Linden before): No, new here" and not has_no_line(tab)
  tap(tab, ["Take back"])
  expect heading(tab) == first_question and has_no_line(tab)
  expect routes_left(tab) == ["12 of 12 routes still possible"]
  expect own_notes(tab).is_empty() and household_notes(tab).is_empty()
  expect tab.is_visible("Enter a code")
}

test "a name that's typed after an answer leaves the line, and outlasts the answer" {
  tab = open_tab("/")
  tap(tab, ["No, new here", "The Linden zone", "Pre-K"])
  expect heading(tab) == "Did you bring a current lease or utility bill in your name?"
  expect last_line(tab) == "Last answer (Starting): Pre-K"
  tab.type(name_field, "Ana")
  expect last_line(tab) == "Last answer (Starting): Pre-K"
  tap(tab, ["Take back"])
  expect heading(tab) == "Which grade is this child starting?" and has_no_line(tab)
  expect routes_left(tab) == ["8 of 12 routes still possible"] and tab.value(name_field) == "Ana"
  expect own_notes(tab) == ["At Linden before No, new here"]
  expect household_notes(tab) == ["Coming from The Linden zone"]
}

test "the line is on a result and not on the pass, and is still there afterward" {
  tab = finished_kindergartner()
  expect directions(tab) == "Desk 3, beside the sandbox: Form E-33"
  expect last_line(tab) == "Last answer (Birth certificate): Yes, it’s here"
  tap(tab, ["Family pass"])
  expect has_no_line(tab) and times_on_screen(tab, go_anyway) == 1
  tap(tab, ["Close"])
  expect last_line(tab) == "Last answer (Birth certificate): Yes, it’s here"
  tap(tab, ["Take back"])
  expect heading(tab) == "Did you bring this child’s birth certificate, with your name on it?"
  expect not tab.is_visible("Family pass")
}

test "taking back a correction brings back the earlier answer, its result and its code" {
  tab = finished_kindergartner()
  code = read_code(tab)
  tap(tab, ["Take back", here, "Starting Kindergarten", "Pre-K"])
  expect directions(tab) == "Desk 3, beside the sandbox: Form E-31"
  expect last_line(tab) == "Last answer (Starting): Pre-K"
  tap(tab, ["Take back"])
  expect directions(tab) == "Desk 3, beside the sandbox: Form E-33"
  expect read_code(tab) == code
}

// This turns to each child's tab in turn.
fn both_directions(tab: BrowserTab) -> List<Text> {
  var all = List<Text>()
  for child in ["Child 1", "Child 2"] {
    tap(tab, [css(".tab strong", text: child)])
    expect has_no_line(tab)
    all.push(directions(tab))
  }

  all
}

test "a household's answer goes back for every child, but not after a change of tab" {
  (desk_3, desk_4) =
    ("Desk 3, beside the sandbox: Form E-33", "Desk 4, on the ball court: Form E-41")
  move: List<Str> = ["Coming from The Linden zone", "Elsewhere in Millbrook"]
  tab = finished_kindergartner()
  tap(tab, ["Add a sibling", "No, new here", "Kindergarten", here] + move)
  expect tab.texts(css(".tab small")) == ["Desk 4", "Desk 4", "Family plan"]
  expect directions(tab) == desk_4
  tap(tab, ["Take back"])
  expect both_directions(tab) == [desk_3, desk_3]
  tap(tab, move)
  expect last_line(tab) == "Last answer (Coming from): Elsewhere in Millbrook"
  expect both_directions(tab) == [desk_4, desk_4]
}

test "holding back can be taken back, even from indoors" {
  tab = open_tab("/")
  reply = each("Don’t know", "Rather not say")
  tap(tab, [reply])
  expect heading(tab) == "Let’s finish this indoors."
  expect last_line(tab) == "Last answer (At Linden before): {reply}"
  tap(tab, ["Family pass"])
  expect times_on_screen(tab, go_anyway) == 0
  tap(tab, ["Close", "Take back"])
  expect heading(tab) == first_question
}

test "entering a code brings up no line" {
  tab = open_tab("/")
  tap(tab, ["Enter a code"])
  tab.type("Code on the pass", "H5T5-YM52-TWD3")
  tap(tab, ["Use this code"])
  expect tab.texts(css("[aria-selected=true] strong")) == ["Child 1"]
  expect directions(tab) == "Desk 3, beside the sandbox: Form E-33" and has_no_line(tab)
}
