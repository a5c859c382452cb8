import test_tabs { BrowserTab, css, open_tab, wait }
import ../clerk { heading, here, name_field, read_code, routes_shown, tap, try_code }
import ../families { new_child, new_kindergartner, with_no_papers }

with test_tabs

test "a delicate question shows only on the card" {
  tab = with_no_papers()
  expect heading(tab) == "Turn the tablet toward the parent."
  expect not tab.is_visible(Question.housing.prompt)
  tap(tab, ["Show the card"])
  expect tab.is_visible(Question.housing.prompt)
  expect routes_shown(tab).is_empty()
}

test "the screen is the same at once, whatever was tapped" {
  tab = with_no_papers()
  tap(tab, ["Show the card"])
  tab.click(
    each(Choice.own_home.label, Choice.temporary_home.label, "Don’t know", "Rather not say")
  )
  expect tab.texts(css("h1, p, button")) == ["Thank you. Your answer is hidden.", "Continue"]
}

test "a card settles the desk, and moves no leaf" {
  tab = with_no_papers(cards: [:own_home, :foster_carer])
  expect heading(tab) == "Desk 1, by the flagpole"
  expect routes_shown(tab)
    == ["Kindergarten", "Address to follow", "Other papers", "Records to follow"]
  expect tab.texts(css("#routes-left")) == ["Settled quietly, as one of these 4"]
}

test "holding back on a card leads indoors" {
  tab = with_no_papers()
  tap(tab, ["Show the card", each("Don’t know", "Rather not say"), "Continue"])
  expect heading(tab) == "Let’s finish this indoors."
}

test "a card that's closed unanswered comes up again" {
  tab = with_no_papers()
  tap(tab, ["Show the card", "Close without answering", "Show the card"])
  expect tab.is_visible(Question.housing.prompt)
  tab.press("escape")
  expect heading(tab) == "Turn the tablet toward the parent."
}

test "either choice may come first" {
  tab = with_no_papers()
  var firsts = Set<Text>()
  for _ in 0..16 {
    tap(tab, ["Show the card"])
    _ = firsts.add(tab.texts(css(".choices button"))[0])
    tap(tab, ["Close without answering"])
  }

  expect firsts.size == 2
}

test "three choices come in every order" {
  tab = with_no_papers(cards: [:own_home])
  var orders = Set<List<Text>>()
  for _ in 0..100 {
    _ = orders.add(tab.texts(css(".choices button")))
    if orders.size == 6 { break }
    tap(tab, ["Close without answering", "Show the card"])
  }

  expect orders.size == 6
}

test "each Spanish choice leads where its meaning should" {
  (reply, form) = each(
    ("En un lugar temporal", "E-22"),
    ("sin orden judicial", "E-33"),
    ("Un familiar o tutor", "E-32"),
    ("familia de acogida", "E-12"),
  )
  tab = with_no_papers()
  tap(tab, ["Show the card", "Español"])
  if form != "E-22" {
    tap(tab, [css(".reply", showing: "vivienda estable"), "Continuar"])
  }

  tap(tab, [css(".reply", showing: reply), "Continuar"])
  expect tab.is_visible(form)
}

test "a choice doesn't move under the pointer" {
  tab = with_no_papers()
  tap(tab, ["Show the card"])
  wait(1s)
  reply = Choice.temporary_home.label
  at_rest = tab.bounding_box(reply)
  tab.point_at(reply, 40.0, 30.0)
  tab.pointer_down()
  wait(1s)
  expect tab.bounding_box(reply) == at_rest
}

test "a family's cards stay in Spanish, and the next family's don't" {
  tab = with_no_papers()
  tap(tab, [
    "Show the card",
    "Español",
    "En nuestra vivienda estable, propia o alquilada",
    "Continuar",
  ])
  expect tab.texts(css(".eyebrow, h1"))
    == ["Sobre este menor", "¿Quién tiene la custodia de este menor?"]
  tap(tab, ["Una familia de acogida o una agencia", "Continuar"])
  expect tab.is_visible("E-12")
  tap(tab, ["Next family", "No, new here", "Elsewhere in Millbrook", "Not with me", "Not with me"])
  tap(tab, ["Show the card"])
  expect tab.is_visible(Question.housing.prompt)
}

fn subject_line(tab: BrowserTab) -> Text { tab.texts(css("dialog .eyebrow")).join(" | ") }

// Reads the card in English and then in Spanish, and leaves it up in English.
fn subject_lines(tab: BrowserTab) -> List<Text> {
  tap(tab, ["Show the card", "Español"])
  spanish = subject_line(tab)
  tap(tab, ["English"])
  [subject_line(tab), spanish]
}

test "siblings whom a code brings back unnamed get cards that tell them apart" {
  tab = new_kindergartner()
  tab.type(name_field, "Ana")
  tap(tab, [here, "Not with me", "Add a sibling", "No, new here", "Pre-K"])
  tab.type(name_field, "Ben")
  tap(tab, ["Not with me"])
  expect subject_lines(tab) == ["About Ben", "Sobre Ben"]
  tap(tab, [Choice.foster_carer.label, "Continue", "Ana In progress"])
  expect subject_lines(tab) == ["About Ana", "Sobre Ana"]
  tap(tab, [Choice.parent.label, "Continue"])
  code = read_code(tab)
  tap(tab, ["Next family", "Enter a code"])
  try_code(tab, code)

  expect subject_lines(tab)
    == ["About Child 1, starting Kindergarten", "Sobre Menor 1, que empieza kínder"]
  tap(tab, [Choice.parent.label, "Continue"])
  expect tab.is_visible("E-33")
  tap(tab, ["Child 2 In progress"])
  expect subject_lines(tab)
    == ["About Child 2, starting Pre-K", "Sobre Menor 2, que empieza prekínder"]
  tap(tab, [Choice.foster_carer.label, "Continue"])
  expect tab.is_visible("E-12")
}

test "an only child's card has no number, and siblings with no grade have just theirs" {
  tab = new_child(["Elsewhere in Millbrook", here, "Not with me"])
  expect subject_lines(tab) == ["About this child", "Sobre este menor"]
  tap(tab, ["Close without answering", "Add a sibling", "No, new here", "Not with me"])
  expect subject_lines(tab) == ["About Child 2", "Sobre Menor 2"]
  tap(tab, ["Close without answering", "Child 1 In progress"])
  expect subject_lines(tab) == ["About Child 1", "Sobre Menor 1"]
}

test "twins' cards each give the number, and the grade only if one was chosen" {
  (reply, english, spanish) = each(
    ("Pre-K", ", starting Pre-K", ", que empieza prekínder"),
    ("Kindergarten", ", starting Kindergarten", ", que empieza kínder"),
    ("Grades 1 to 5", ", starting Grades 1 to 5", ", que empieza un grado de 1.º a 5.º"),
    ("Don’t know", "", ""),
    ("Rather not say", "", ""),
  )
  tab = new_child(["The Linden zone", reply])
  is_asked_about_lessons = tab.is_visible(Question.schooling.prompt)
  lessons: List<Str> = if is_asked_about_lessons { ["At school, in English"] } else { [] }
  tap(tab, lessons + ["Not with me", "Not with me", "Add a sibling", "No, new here", reply])
  tap(tab, lessons + ["Not with me"])
  expect subject_lines(tab) == ["About your household", "Sobre su hogar"]
  tap(tab, [Choice.own_home.label, "Continue", "Close without answering"])
  for number in 1..=2 {
    tap(tab, ["Child {number} In progress"])
    expect heading(tab) == "Turn the tablet toward the parent."
    expect subject_lines(tab) == ["About Child {number}{english}", "Sobre Menor {number}{spanish}"]
    tap(tab, ["Close without answering"])
  }
}

test "spaces alone are no name, and those around a name are left off the tab and the card" {
  tab = open_tab("/")
  tab.type(name_field, "   ")
  tap(tab, ["No, new here", "Elsewhere in Millbrook", here, "Not with me"])
  expect tab.texts(css(".tab strong")) == ["Child 1"]
  tap(tab, ["Show the card"])
  expect subject_line(tab) == "About this child"
  tap(tab, ["Close without answering"])
  tab.type(name_field, "  Ana  ")
  expect tab.texts(css(".tab strong")) == ["Ana"]
  tap(tab, ["Show the card"])
  expect subject_line(tab) == "About Ana"
}

test "a card's top line follows a corrected grade, and a sibling's removal" {
  tab = open_tab("/")
  tab.type(name_field, "Ana")
  tap(tab, ["Yes, returning", "Add a sibling", "No, new here", "The Linden zone", "Pre-K"])
  tap(tab, [here, "Not with me", "Show the card"])
  expect subject_line(tab) == "About Child 2, starting Pre-K"
  tap(tab, ["Close without answering", "Starting Pre-K", "Kindergarten", "Show the card"])
  expect subject_line(tab) == "About Child 2, starting Kindergarten"
  tap(tab, ["Close without answering", "Ana Desk 1", "Remove Ana", "Remove"])
  expect tab.texts(css(".tab strong")) == ["Child 1"]
  tap(tab, ["Show the card"])
  expect subject_line(tab) == "About this child"
}
