// Any tap may put a reply under the finger. This double-taps every button on each kind of screen.
import test_tabs { BrowserTab, css, open_tab, wait }
import ./clerk {
  answer_cards, directions, heading, last_line, new_kindergartner, tap, with_no_papers,
}

with test_tabs

fn after_the_housing_card(then: [Str]) -> BrowserTab {
  tab = with_no_papers()
  answer_cards(tab, [:own_home])
  tap(tab, ["Close without answering"])
  tap(tab, then)
  tab
}

// The first child's next step is a card, and the second child's is a spoken question.
fn two_unfinished_children(then: [Str]) -> BrowserTab {
  tab = after_the_housing_card(["Add a sibling"])
  tap(tab, then)
  tab
}

fn within_reach(tab: BrowserTab, selector: Str) -> Text {
  if tab.count(css("dialog")) > 0 { "dialog {selector}" } else { selector }
}

test "the second half of a double tap is never an answer, whatever the first half hit" {
  set_time_limit(5m)
  way: List<Str> = each(
    [],
    ["Next family"],
    ["Remove Child 2"],
    ["Everyone Family plan"],
    ["Child 1 In progress"],
    ["Child 1 In progress", "Show the card"],
    ["Child 1 In progress", "Starting Kindergarten", "Quiet questions Hidden"],
  )
  untouched = two_unfinished_children(way)
  buttons = within_reach(untouched, "button")
  var second_taps = 0
  for label in untouched.texts(css(buttons)) {
    tab = two_unfinished_children(way)
    tab.click(css(buttons, text: label))
    reply = css(within_reach(tab, ".holding-back button:first-child"))

    // A tap on the tab that's already open changes nothing, so it uncovers nothing.
    if tab.count(reply) == 1 and tab.screen() != untouched.screen() {
      before = tab.screen()
      tab.click(reply)
      expect (label, tab.screen()) == (label, before)
      second_taps += 1
    }

    tab.close()
  }

  expect second_taps > 0
}

test "the second half of a double tap takes nothing back, whatever the first half hit" {
  set_time_limit(5m)
  card: List<Str> = ["Birth certificate Not with me", "Don’t know", "Show the card"]
  result: List<Str> = ["Birth certificate Not with me", "Yes, it’s here"]
  sibling: List<Str> = ["Add a sibling", "No, new here"]
  way: List<Str> = each(
    sibling,
    sibling + ["Next family"],
    sibling + ["Remove Child 2"],
    ["Starting Kindergarten"],
    card,
    card + ["Don’t know"],
    result + ["Family pass"],
    result + ["Quiet questions Hidden"],
  )
  untouched = after_the_housing_card(way)
  buttons = within_reach(untouched, "button")
  var second_taps = 0
  for label in untouched.texts(css(buttons)) {
    tab = after_the_housing_card(way)
    tab.click(css(buttons, text: label))
    is_uncovered = tab.count(css("dialog")) == 0 and tab.screen() != untouched.screen()
    if is_uncovered and tab.is_visible("Take back") {
      before = tab.screen()
      tab.click("Take back")
      expect (label, tab.screen()) == (label, before)
      second_taps += 1
    }

    tab.close()
  }

  expect second_taps > 0
}

test "a double tap on Take back doesn't answer the question that it brings back" {
  tab = new_kindergartner()
  tab.click("Take back")
  tab.click("Pre-K")
  expect heading(tab) == "Which grade is this child starting?" and last_line(tab) == ""
}

test "a touch just after the pass closes leaves the result and Take back, and a later one counts" {
  set_time_limit(120s)
  tab = open_tab("/")
  tab.resize(768, 1024)
  tap(tab, ["No, new here", "The Linden zone", "Grades 1 to 5", "At school, in English"])
  tap(tab, ["Yes, it’s here", "Yes, it’s here", "Family pass"])
  note = "Birth certificate Yes, it’s here"
  tab.tap("Close")
  wait(200ms)
  tab.tap(each(note, "Next family"))
  expect directions(tab) == "Desk 2, under the linden tree: Form E-21"
  expect last_line(tab) == "Last answer (Birth certificate): Yes, it’s here"
  expect tab.is_visible("Take back")
  wait(300ms)
  tab.tap(note)
  expect heading(tab) == "Did you bring this child’s birth certificate, with your name on it?"
}
