import test_tabs { BrowserTab, css, open_tab, wait }
import ./clerk { code_field, directions, heading, here, last_line, name_field, read_code, tap }
import ./families { ana_ben_and_cy, finished_transfer, new_kindergartner, with_no_papers }
import ./rules/questions { Choice, Question }

with test_tabs

fn after_the_housing_card(then: [Str]) -> BrowserTab {
  tab = with_no_papers(cards: [:own_home])
  tap(tab, ["Close without answering"])
  tap(tab, then)
  tab
}

// The first child's next step is a card, and the second child's is a spoken question.
fn two_unfinished_children(then: [Str]) -> BrowserTab {
  tab = after_the_housing_card(["Add a sibling"])
  tap(tab, then)
  tab
}

fn within_reach(tab: BrowserTab, selector: Str) -> Text {
  if tab.count(css("dialog")) > 0 { "dialog {selector}" } else { selector }
}

// Rule 1: after a new screen.

test "a double tap doesn't answer the next question too" {
  tab = open_tab("/")
  tap(tab, ["No, new here"])
  tab.click("Don’t know")
  tab.click("Don’t know")
  expect heading(tab) == "Does anyone at home work for the school district?"
}

test "a double tap that opens the card doesn't answer it" {
  tab = with_no_papers()
  tab.click("Show the card")
  tab.click("Rather not say")
  expect tab.is_visible(Question.housing.prompt)
}

test "a double tap on Take back doesn't answer the question that it brings back" {
  tab = new_kindergartner()
  tab.click("Take back")
  tab.click("Pre-K")
  expect heading(tab) == "Which grade is this child starting?" and last_line(tab) == ""
}

test "a double tap adds one sibling" {
  tab = new_kindergartner()
  tab.double_click("Add a sibling")
  expect tab.texts(css(".tab strong")) == ["Child 1", "Child 2", "Everyone"]
  tap(tab, ["Remove Child 2", "Remove"])
  expect tab.texts(css(".tab strong")) == ["Child 1"]
}

test "a note, a tab, Family pass and Next family work at once on a new screen" {
  tab = open_tab("/")
  tap(tab, ["Yes, returning", "Add a sibling"])
  tab.click("Don’t know")
  before = tab.screen()
  tab.click(each("At Linden before Don’t know", "Child 1 Desk 1", "Family pass", "Next family"))
  expect tab.screen() != before
}

// Any tap may put a reply under the finger, so this double-taps every button on seven screens.
test "the second half of a double tap is never an answer, whatever the first half hit" {
  set_time_limit(5m)
  way: List<Str> = each(
    [],
    ["Next family"],
    ["Remove Child 2"],
    ["Everyone Family plan"],
    ["Child 1 In progress"],
    ["Child 1 In progress", "Show the card"],
    ["Child 1 In progress", "Starting Kindergarten", "Quiet questions Hidden"],
  )
  untouched = two_unfinished_children(way)
  buttons = within_reach(untouched, "button")
  var second_taps = 0
  for label in untouched.texts(css(buttons)) {
    tab = two_unfinished_children(way)
    tab.click(css(buttons, text: label))
    reply = css(within_reach(tab, ".holding-back button:first-child"))

    // A tap on the tab that's already open changes nothing, so it uncovers nothing.
    if tab.count(reply) == 1 and tab.screen() != untouched.screen() {
      before = tab.screen()
      tab.click(reply)
      expect (label, tab.screen()) == (label, before)
      second_taps += 1
    }

    tab.close()
  }

  expect second_taps > 0
}

test "the second half of a double tap takes nothing back, whatever the first half hit" {
  set_time_limit(5m)
  card: List<Str> = ["Birth certificate Not with me", "Don’t know", "Show the card"]
  result: List<Str> = ["Birth certificate Not with me", here]
  sibling: List<Str> = ["Add a sibling", "No, new here"]
  way: List<Str> = each(
    sibling,
    sibling + ["Next family"],
    sibling + ["Remove Child 2"],
    ["Starting Kindergarten"],
    card,
    card + ["Don’t know"],
    result + ["Family pass"],
    result + ["Quiet questions Hidden"],
  )
  untouched = after_the_housing_card(way)
  buttons = within_reach(untouched, "button")
  var second_taps = 0
  for label in untouched.texts(css(buttons)) {
    tab = after_the_housing_card(way)
    tab.click(css(buttons, text: label))
    is_uncovered = tab.count(css("dialog")) == 0 and tab.screen() != untouched.screen()
    if is_uncovered and tab.is_visible("Take back") {
      before = tab.screen()
      tab.click("Take back")
      expect (label, tab.screen()) == (label, before)
      second_taps += 1
    }

    tab.close()
  }

  expect second_taps > 0
}

// Rule 2: after the pass, a card or a dialog closes.

test "a touch just after the pass closes leaves the result and Take back, and a later one counts" {
  set_time_limit(120s)
  tab = finished_transfer()
  tab.resize(768, 1024)
  tap(tab, ["Family pass"])
  note = "Birth certificate Yes, it’s here"
  tab.tap("Close")
  wait(200ms)
  tab.tap(each(note, "Next family"))
  expect directions(tab) == "Desk 2, under the linden tree: Form E-21"
  expect last_line(tab) == "Last answer (Birth certificate): Yes, it’s here"
  expect tab.is_visible("Take back")
  wait(300ms)
  tab.tap(note)
  expect heading(tab) == "Did you bring this child’s birth certificate, with your name on it?"
}

const escape = "the Escape key"

fn expect_no_button_works(tab: BrowserTab, screen: Str) {
  buttons = within_reach(tab, "button")
  for label in tab.texts(css(buttons)) {
    tab.click(css(buttons, text: label))
    expect (label, tab.screen()) == (label, screen)
  }
}

// Tries every button that the closing uncovers, at the first and the last moment of the 0.3
// seconds, and then a field.
fn expect_no_tap_counts_after(tab: BrowserTab, closer: Str) {
  covered = tab.screen()
  if closer == escape { tab.press("escape") } else { tab.click(closer) }
  uncovered = tab.screen()
  expect uncovered != covered
  expect_no_button_works(tab, uncovered)
  wait(299ms)
  expect_no_button_works(tab, uncovered)

  // A tap on the name would bring up the keyboard.
  is_on_a_card = tab.count(css("dialog")) > 0
  control = if is_on_a_card { "Español" } else { name_field }
  tab.click(control)
  expect not tab.is_focused(control)
  wait(1ms)
  tab.click(control)
  expect if is_on_a_card { tab.is_visible("English") } else { tab.is_focused(control) }
}

test "no tap changes anything for 0.3 seconds after the pass, a card or a dialog closes" {
  set_time_limit(5m)
  pass: List<Str> = ["Birth certificate Not with me", here, "Family pass"]
  pass_over_a_question: List<Str> = [
    "Birth certificate Not with me",
    here,
    "Coming from The Linden zone",
    "Family pass",
  ]
  card: List<Str> = ["Show the card"]
  thanks: List<Str> = ["Show the card", Choice.parent.label]
  first_of_two_cards: List<Str> = [
    "Quiet questions Hidden",
    "Erase the answer about the household",
    "Show the card",
    Choice.own_home.label,
  ]
  erase: List<Str> = ["Quiet questions Hidden"]
  leave: List<Str> = ["Add a sibling", "Next family"]
  remove: List<Str> = ["Add a sibling", "Add a sibling", "Remove Child 3"]
  (way, closer) = each(
    (pass, "Close"),
    (pass, escape),
    (pass_over_a_question, "Close"),
    (card, "Close without answering"),
    (card, escape),
    (thanks, "Continue"),
    (thanks, escape),
    (first_of_two_cards, "Continue"),
    (erase, "Erase nothing"),
    (erase, "Erase the answer about Child 1"),
    (erase, escape),
    (leave, "Stay"),
    (leave, "Clear and move on"),
    (leave, escape),
    (remove, "Cancel"),
    (remove, "Remove"),
    (remove, escape),
  )
  expect_no_tap_counts_after(after_the_housing_card(way), closer)
}

test "no tap changes anything for 0.3 seconds after the code's dialog closes" {
  tab = open_tab("/")
  tap(tab, ["Enter a code"])
  tab.type(code_field, "HAT5-YM52-ZZ6A-2")
  expect_no_tap_counts_after(tab, each("Use this code", "Cancel", escape))
}

test "a double tap on Use this code doesn't turn up the card behind the dialog" {
  first = new_kindergartner(papers: ["Not with me", here], cards: [:own_home])
  tab = open_tab("/", browser: "another tablet")
  tap(tab, ["Enter a code"])
  tab.type(code_field, read_code(first))
  tab.click("Use this code")
  tab.click("Show the card")
  expect heading(tab) == "Turn the tablet toward the parent."
}

test "a press that begins within the 0.3 seconds changes nothing, though it ends later" {
  tab = new_kindergartner()
  tap(tab, ["Next family"])
  tab.click("Stay")
  wait(250ms)
  before = tab.screen()
  tab.hover("Starting Kindergarten")
  tab.pointer_down()
  wait(100ms)
  tab.pointer_up()
  expect tab.screen() == before
}

// Next family would clear this family without asking, and Family pass is among those buttons.
test "no button on the pass is over one in the top bar, for a double tap to hit" {
  set_time_limit(120s)
  tab = ana_ben_and_cy()
  (width, height) = each((1024, 768), (768, 1024))
  tab.resize(width, height)
  bar = tab.bounding_box(css(".top-bar"))
  tap(tab, ["Family pass"])
  expect not tab.bounding_boxes(css("button")).any(button => button.overlaps(bar))
}
