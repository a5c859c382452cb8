import test_tabs { BrowserTab, css, open_tab, wait }
import ./clerk {
  answer_cards, directions, heading, here, name_field, papers_shown, pass_code, pass_stops, tap,
}
import ./families { new_kindergartner }

with test_tabs

test "one question shows at a time, until there's a desk" {
  tab = new_kindergartner()
  expect heading(tab) == "Did you bring a current lease or utility bill in your name?"
  tap(tab, [here, here])
  expect heading(tab) == "Desk 3, beside the sandbox"
}

test "the keyboard starts from each new heading" {
  tab = open_tab("/")
  tap(tab, ["No, new here"])
  expect tab.is_focused(css("h1"))
  tab.press("tab")
  tab.press("enter")
  expect heading(tab) == "Which grade is this child starting?"
}

test "the longest result fits a tablet, with the routes beneath it" {
  set_time_limit(120s)
  tab = open_tab("/")
  (width, height) = each((1024, 768), (1280, 720))
  tab.resize(width, height)
  tap(tab, ["No, new here", "The Linden zone", "Grades 1 to 5", "At school, in another language"])
  reply = each("Not with me", "Don’t know")
  tap(tab, [reply, reply])
  answer_cards(tab, [:own_home, :parent])
  (result, branch) = (tab.bounding_box(css("main")), tab.bounding_box(css(".branch")))
  expect result.y + result.height <= branch.y and branch.y + branch.height <= F64(height)
}

test "the fullest notes fit an upright tablet, under each kind of screen" {
  set_time_limit(120s)
  tab = open_tab("/")
  tab.resize(768, 1024)

  // The correction leaves an answer to every spoken question.
  tap(tab, ["No, new here", "Outside Millbrook", "Rather not say", "Coming from Outside Millbrook"])
  tap(tab, ["The Linden zone", "Grades 1 to 5", "At school, in another language"])
  tap(tab, ["Don’t know", "Don’t know"])
  for _ in 0..3 {
    tap(tab, ["Add a sibling", "Yes, returning"])
    tab.type(name_field, "W".repeat(24))
  }

  tap(tab, ["Child 1 In progress"])
  tab.type(name_field, "W".repeat(24))
  expect_notes_to_fit(tab)
  answer_cards(tab, [:own_home, :parent])
  expect tab.count(css(".note")) == 8
  expect_notes_to_fit(tab)
  for note in tab.texts(css("section > .note")) {
    tap(tab, [note])
    expect_notes_to_fit(tab)
  }
}

fn expect_notes_to_fit(tab: BrowserTab) {
  page = tab.bounding_box(css(".tablet"))
  expect page.height <= 1024.0 and not tab.overflows_horizontally(css("html"))
  boxes = tab.bounding_boxes(css(".notes .name, .notes .note"))
  for position, box in boxes {
    expect box.y + box.height <= 1024.0
    expect not boxes[..position].any(other => other.overlaps(box))
  }
}

test "a large family with a long name fits a phone's width" {
  tab = open_tab("/")
  tab.resize(360, 740)
  for _ in 0..5 { tap(tab, ["Add a sibling"]) }
  tab.type(name_field, "W".repeat(24))
  for label in [
    "Yes, returning",
    "At Linden before Yes, returning",
    "No, new here",
    "Everyone Family plan",
  ] {
    tap(tab, [label])
    expect not tab.overflows_horizontally(css("html"))
  }
}

test "a run of stray taps doesn't break the page" {
  set_time_limit(120s)
  tab = new_kindergartner()
  for _ in 0..20 {
    tab.run_random_steps(3)
    wait(double_taps.double_tap_time)
  }
}

test "no answer outlives a reload" {
  tab = new_kindergartner()
  tab.reload()
  expect heading(tab) == "Has this child been at Linden School before?" and tab.address() == "/"
  expect tab.stored_keys(:local).is_empty() and tab.stored_keys(:session).is_empty()
}

test "the browser asks before a reload, but only while there's a family to lose" {
  tab = new_kindergartner()
  tab.reload()
  expect tab.browser_messages() == ["Leave site?"]

  cleared = open_tab("/", browser: "another tablet")
  tap(cleared, ["Yes, returning", "Next family"])
  cleared.reload()
  expect cleared.browser_messages().is_empty()
}

test "the example in README.md runs as it's shown" {
  set_time_limit(120s)
  tab = open_tab("/")
  tab.type(name_field, "Ana")
  tap(tab, ["No, new here", "The Linden zone", "Kindergarten", here, "Not with me"])
  expect heading(tab) == "Turn the tablet toward the parent."
  tap(tab, ["Show the card", "I do, as their parent, with no court involved", "Continue"])
  expect directions(tab) == "Desk 3, beside the sandbox: Form E-33" and papers_shown(tab).size == 4
  tap(tab, ["Add a sibling"])
  tab.type(name_field, "Ben")
  tap(tab, ["Yes, returning"])
  expect directions(tab) == "Desk 1, by the flagpole: Form E-11"
  expect tab.is_visible("Everyone Family plan")
  tap(tab, ["Family pass"])
  expect pass_stops(tab)
    == ["Desk 1, by the flagpole", "Ben: form E-11", "Desk 3, beside the sandbox", "Ana: form E-33"]
  expect pass_code(tab) == "HAT6-52ZJ-53P"
  tap(tab, ["Close", "Next family"])
  expect tab.texts(css(".tab")) == ["Child 1 In progress"] and tab.is_visible("Enter a code")
}
