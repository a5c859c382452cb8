import test_tabs { BrowserTab, css, open_tab, role }
import ../clerk {
  answer_cards, code_field, directions, heading, here, household_notes, name_field,
  open_tab_with_undo, own_notes, pass_checklist, pass_code, pass_stops, read_code, tap, try_code,
}
import ../families { ana_ben_and_cy, new_child, new_kindergartner }
import ../onlooker { transcript }
import ../rules/questions { Choice }

with test_tabs

const refusal = "That code isn’t right. Check it and try again."

fn another_tablet_given(typed: Str) -> BrowserTab {
  tab = open_tab("/", browser: "another tablet")
  tap(tab, ["Enter a code"])
  try_code(tab, typed)
  tab
}

test "a code brings each child's notes to another tablet, without the names" {
  set_time_limit(120s)
  first = ana_ben_and_cy()
  code = read_code(first)
  expect code.replace("-", "").size <= 15

  tab = another_tablet_given(code.lower_ascii().replace("-", each(" ", "—", "\u{a0}")))
  expect tab.texts(css("[aria-selected=true]")) == ["Child 1 Desk 3"]
  expect not tab.is_visible("Enter a code") and tab.count(css("dialog")) == 0
  for (was, now) in [
    ("Ana Desk 3", "Child 1 Desk 3"),
    ("Ben Desk 2", "Child 2 Desk 2"),
    ("Cy Desk 1", "Child 3 Desk 1"),
  ] {
    tap(first, [was])
    tap(tab, [now])
    expect own_notes(tab) == own_notes(first) and household_notes(tab) == household_notes(first)
  }

  expect read_code(tab) == code
  expect tab.stored_keys(:local).is_empty() and tab.stored_keys(:session).is_empty()
}

test "a wrong or empty code is refused and stays in the field, and Cancel leaves no trace" {
  set_time_limit(120s)
  code = read_code(ana_ben_and_cy())
  tab = open_tab("/", browser: "another tablet")
  fresh = transcript(tab)
  tap(tab, ["Enter a code"])
  expect tab.count(role(:alert)) == 0
  tap(tab, ["Use this code"])
  expect tab.texts(role(:alert)) == [refusal]
  for at in 0..code.size {
    wrong = "{code[..at]}{if code[at] == 'X' { "Y" } else { "X" }}{code[at + 1..]}"
    try_code(tab, wrong)
    expect tab.texts(role(:alert)) == [refusal] and tab.value(code_field) == wrong
  }

  tap(tab, ["Cancel"])
  expect transcript(tab) == fresh
  tap(tab, ["Enter a code"])
  expect tab.value(code_field) == "" and tab.count(role(:alert)) == 0
}

fn code_for_the_first(count: Int) -> Text {
  tab = new_child(["The Linden zone", "Grades 1 to 5", "At home, or not in school", here, here])
  tap(tab, ["Add a sibling", "Yes, returning"])
  for _ in 2..count {
    tap(tab, ["Add a sibling", "No, new here", "Kindergarten", here])
  }

  read_code(tab)
}

fn forms_of_each_child(tab: BrowserTab) -> List<Text> {
  var forms = List<Text>()
  for label in tab.texts(css(".tab")).filter(text => text.starts_with("Child")) {
    tap(tab, [label])
    forms.append(tab.texts(css(".form strong")))
  }

  forms
}

fn expect_refusal(tab: BrowserTab, typed: Str) {
  try_code(tab, typed)
  expect (typed, tab.texts(role(:alert))) == (typed, [refusal])
  expect tab.value(code_field) == typed and tab.texts(css(".tab")) == ["Child 1 In progress"]
}

test "a code that's cut short, or runs on, is refused, but a space or a dash may follow it" {
  set_time_limit(120s)
  count = each(4, 3)
  code = code_for_the_first(count)
  tab = open_tab("/", browser: "another tablet")
  tap(tab, ["Enter a code"])
  for size in 0..code.size { expect_refusal(tab, code[..size]) }
  for extra in ["2", "22", "-22", "Z", "ZZ", "0", "."] { expect_refusal(tab, "{code}{extra}") }
  forms: List<Text> = ["E-13", "E-11", "E-33", "E-33"]
  for extra in ["", " ", "-"] {
    try_code(tab, "{code}{extra}")
    expect forms_of_each_child(tab) == forms[..count]
    tap(tab, ["Next family", "Enter a code"])
  }
}

test "a code in the first layout is refused, whether it's whole, cut short or run on" {
  tab = open_tab("/")
  tap(tab, ["Enter a code"])
  expect_refusal(tab, each("H5YX-52T5-T5MB", "H5T5-YM52-TWD3-22", "H5T5-YM52-TWD3"))
}

test "a refused code can be corrected, and sent with Enter" {
  code = read_code(ana_ben_and_cy())
  tab = another_tablet_given(code[1..])
  expect tab.is_visible(refusal)
  tab.type(code_field, code)
  tab.press_in(code_field, "enter")
  expect heading(tab) == "Desk 3, beside the sandbox"
}

test "a card's answer changes the pass but not its code, so the card comes up afresh" {
  set_time_limit(120s)
  var codes = Set<Text>()
  for (reply, stop) in [
    (Choice.temporary_home.label, "Desk 2, under the linden tree | Child 1: form E-22"),
    (Choice.own_home.label, "Desk 3, beside the sandbox | Child 1: form E-33"),
    ("Rather not say", "Indoors, in the Welcome Room | Child 1: a private conversation"),
  ] {
    tab = new_kindergartner(papers: ["Not with me", here])
    tap(tab, ["Show the card", reply, "Continue"])
    expect tab.is_visible("Quiet questions Hidden")
    tap(tab, ["Family pass"])
    expect pass_stops(tab).join(" | ") == stop
    _ = codes.add(pass_code(tab))
    if reply == "Rather not say" {
      expect pass_checklist(tab) == ["Child 1", "Bring whatever papers you have"]
      expect tab.count(role(:checkbox)) == 0
    }
  }

  expect codes.size == 1
  for code in codes {
    tab = another_tablet_given(code)
    expect heading(tab) == "Turn the tablet toward the parent."
    expect not tab.is_visible("Quiet questions Hidden") and not tab.is_visible("Family pass")
    answer_cards(tab, [:temporary_home])
    expect read_code(tab) == code
  }
}

test "a “Don’t know” comes back, and correcting it gives a new pass" {
  tab = new_child(["The Linden zone", "Don’t know", "At school, in English", here, here])
  code = read_code(tab)
  tap(tab, ["Next family", "Enter a code"])
  try_code(tab, code)
  expect heading(tab) == "Let’s finish this indoors."
  tap(tab, ["Starting Don’t know", "Grades 1 to 5"])
  expect directions(tab) == "Desk 2, under the linden tree: Form E-21"
  tap(tab, ["Family pass"])
  expect pass_stops(tab) == ["Desk 2, under the linden tree", "Child 1: form E-21"]
  expect pass_code(tab) != code
}

test "a code can't be entered once there's an answer, a name or a sibling" {
  tab = open_tab("/")
  expect tab.is_visible("Enter a code")
  entry = each("No, new here", "Add a sibling", "a name")
  if entry == "a name" { tab.type(name_field, "Ana") } else { tap(tab, [entry]) }
  expect not tab.is_visible("Enter a code")
}

test "the browser's Undo and Redo don't bring back a code that was accepted or canceled" {
  set_time_limit(120s)
  tab = open_tab_with_undo()
  tap(tab, ["Yes, returning"])
  code = read_code(tab)
  tap(tab, ["Next family", "Enter a code"])
  tab.type(code_field, "{code}X")
  tab.press("backspace")
  ending: List<Str> = each(["Cancel"], ["Use this code", "Next family"])
  tap(tab, ending + ["Enter a code"])
  for keys in ["ctrl+z", "ctrl+z", "ctrl+shift+z", "ctrl+shift+z"] {
    tab.press_in(code_field, keys)
    expect tab.value(code_field) == ""
  }
}

test "a code brings back what was held back aloud, and neither the cards nor their language" {
  tab = new_child(["Outside Millbrook", "Yes", "Rather not say", "Don’t know"])
  answer_cards(tab, [:own_home, :parent])
  tap(tab, ["Add a sibling", "Rather not say", "Family pass"])
  expect tab.texts(css(".stops p")) == ["Child 2: a private conversation", "Child 1: form E-42"]
  expect pass_code(tab) == "X963-42ZT-B2M"
  tap(tab, ["Español", "Cerrar", "Next family", "Enter a code"])
  try_code(tab, "X963-42ZT-B2M")
  expect tab.texts(css(".tab"))[..2] == ["Child 1 In progress", "Child 2 Indoors"]
  expect household_notes(tab).has("Lease or bill Rather not say")
  expect own_notes(tab).has("Birth certificate Don’t know")
  tap(tab, ["Show the card"])
  expect tab.is_visible("Where is your family staying at the moment?")
}
