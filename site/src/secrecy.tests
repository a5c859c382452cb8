// No screen spells out a card's answer. Each test plays one visit again for every way of answering
// its cards, and compares what an onlooker gets after each tap.
import test_tabs { BrowserTab, css, open_tab }
import ./clerk { answer_cards, forms_own_paper, here, tap }
import ./families { with_no_papers }
import ./onlooker { delicate_words_in, transcript }
import ./rules/languages { Language, paper_in, place_in }
import ./rules/papers { Paper }
import ./rules/questions { Question }
import ./rules/routes { Desk, Route }

with test_tabs

fn replies_to(question: Question) -> List<Text> {
  question.choices().map(choice => "{choice.label}") + ["Don’t know", "Rather not say"]
}

// A form's own paper is part of the directions, but only on the result that gives that form.
fn without_directions(tab: BrowserTab) -> Text {
  var text = transcript(tab)

  // Any desk or form is blanked below, so an only child's result mustn't give a second of either.
  if tab.count(css(".tab")) == 1 and tab.count(css(".form")) == 1 {
    desks = Desk.all.count(desk => text.contains("esk {desk.number}") or text.contains(desk.place))
    expect desks == 1 and Route.all.count(route => text.contains(route.form)) == 1
  }

  if forms_own_paper(tab) is some(paper) {
    text = text.replace("{paper}\n", "").replace("{paper} ", "")
  }

  for route in Route.all { text = text.replace(route.form, "FORM") }
  for desk in Desk.all {
    text = text.replace(desk.place, "PLACE").replace("esk {desk.number}", "esk N")
  }

  text
}

// What a screen may depend on, besides the taps that the line has heard.
fn excuse(tab: BrowserTab) -> Text {
  // The plan is laid out by desk.
  if tab.count(css(".stop")) > 0 {
    return Desk.all.map(desk => sent_to(tab, "Desk {desk.number}")).join(", ")
  }

  sent_to(tab, "Indoors")
}

fn sent_to(tab: BrowserTab, place: Str) -> Text {
  marks = tab.texts(css(".tab")).map(text => if text.contains(place) { "x" } else { "-" })
  "{place} {marks.join("")}"
}

// Remembers how each moment of a visit looked the first time.
type Onlooker { seen: Map<Text, Text> = Map(), compared: List<Text> = [] }

fn Onlooker.look(edit self, tab: BrowserTab, moment: Str) {
  now = without_directions(tab)
  expect delicate_words_in(now) == []
  if @seen.has(moment) { @compared.push(moment) }
  expect @seen.get_or_insert(moment, now) == now
}

// Answers each card as it comes up, and returns those that did.
fn Onlooker.watch(edit self, taps: [Str], housing: Str, custody: Str) -> List<Question> {
  tab = open_tab("/")
  var cards = List<Question>()
  for step, label in taps {
    tap(tab, [label])
    if tab.is_visible("Show the card") {
      @look(tab, "the cue at tap {step}, {excuse(tab)}")
      tap(tab, ["Show the card"])
    }

    while tab.is_visible("Close without answering") {
      is_housing = tab.is_visible(Question.housing.prompt)
      cards.push(if is_housing { :housing } else { :custody })
      tap(tab, [if is_housing { housing } else { custody }])
      @look(tab, "after any card")
      tap(tab, ["Continue"])
    }

    if not cards.is_empty() { @look(tab, "tap {step}, {excuse(tab)}") }
  }

  tab.close()
  cards
}

fn expect_no_tap_shows(taps: [Str]) {
  var onlooker = Onlooker {}
  for housing in replies_to(:housing) {
    var cards = List<Question>()
    for custody in replies_to(:custody) {
      cards = onlooker.watch(taps, housing, custody)
      if not cards.has(:custody) { break }
    }

    if not cards.has(:housing) { break }
  }

  // The last screen was compared with another run's, and not excused every time.
  expect onlooker.compared.any(moment => moment.starts_with("tap {taps.size - 1},"))
}

fn tab_of(name: Str) -> Text { css(".tab strong", text: name) }

test "an onlooker would notice a card's words, and a screen reader's labels" {
  tab = with_no_papers()
  tap(tab, ["Show the card"])
  expect delicate_words_in(transcript(tab)) == ["temporary", "long-term", "motel", "shelter"]
  tap(tab, ["Close without answering"])
  answer_cards(tab, [:temporary_home])
  heard = transcript(tab)
  for label in ["Children", "The way from the gate to desk 2", "Answers so far"] {
    expect heard.lines().has(label)
  }
}

test "an onlooker who ignores the directions still reads the papers" {
  tab = with_no_papers(cards: [:own_home, :parent])
  expect without_directions(tab).contains("Any official paper that names the child")
}

// There's a child here for each desk, so that the plan of each route that a card settles is
// compared with an ordinary one's. The last child's ordinary route is never known.
test "no tap shows on a result, at a desk or indoors, or on the family's plan" {
  set_time_limit(5m)
  said: List<Str> = each(
    ["The Linden zone", "Grades 1 to 5", "At home, or not in school"],
    ["The Linden zone", "Grades 1 to 5", "At school, in English"],
    ["The Linden zone", "Pre-K"],
    ["The Linden zone", "Kindergarten"],
    ["Outside Millbrook", "Yes"],
    ["Outside Millbrook", "Don’t know"],
  )
  expect_no_tap_shows(
    ["No, new here"]
      + said
      + ["Not with me", "Not with me", "Add a sibling", "Yes, returning", tab_of("Everyone")]
  )
}

test "no tap shows when one paper was brought, or the parent held back about them" {
  set_time_limit(5m)
  (lease, certificate) =
    each((here, "Not with me"), ("Not with me", here), ("Don’t know", "Rather not say"))
  expect_no_tap_shows([
    "No, new here",
    "The Linden zone",
    "Kindergarten",
    lease,
    certificate,
    "Add a sibling",
    tab_of("Everyone"),
  ])
}

test "no tap shows on a sibling's screens, from the household's card or the sibling's own" {
  set_time_limit(5m)
  expect_no_tap_shows([
    "No, new here", "The Linden zone", "Kindergarten", "Not with me", here,
    "Add a sibling", "No, new here", "Pre-K", each("Not with me", "Don’t know"),
    tab_of("Child 1"), tab_of("Everyone"),
  ])
}

test "no tap shows in a dialog, or while the clerk corrects an answer" {
  set_time_limit(5m)
  expect_no_tap_shows([
    "No, new here", "Elsewhere in Millbrook", "Not with me", "Not with me",
    "Quiet questions Hidden", "Erase nothing",
    "Add a sibling", "Next family", "Stay", "Remove Child 2", "Remove",
    "Birth certificate Not with me", here, "Lease or bill Not with me", here,
  ])
}

// The sibling gets a card after one answer about housing and not after the other, and the first
// child gets one card or two.
test "no tap shows in the last answer's line, or once that answer is taken back" {
  set_time_limit(5m)
  then: List<Str> = each(["Not with me"], [here, "Add a sibling", "No, new here", "Not with me"])
  expect_no_tap_shows(
    ["No, new here", "Elsewhere in Millbrook", "Not with me"] + then + ["Take back"]
  )
}

// The pass as it reads in one language, apart from the desk, the form and that form's own paper.
fn pass_without_directions(tab: BrowserTab, language: Language) -> Text {
  var text = transcript(tab)
  expect delicate_words_in(text) == []
  expect not Route.all.any(route => text.lower_ascii().contains(route.title.lower_ascii()))
  for paper in Paper.all {
    if paper.only_for is some(route) and text.contains(route.form) {
      // The transcript has a paper's box in brackets, and then its words.
      label = paper_in(language, paper)
      text = text.replace("[{label}]", "").replace(label, "")
    }
  }

  for route in Route.all { text = text.replace(route.form, "FORM") }
  for desk in Desk.all { text = text.replace(place_in(language, :desk(desk)), "DESK") }
  text.words().list().join(" ")
}

test "no tap shows on the pass or in its code, and no route is named, in either language" {
  set_time_limit(5m)
  said: List<Str> = each(
    ["The Linden zone", "Grades 1 to 5", "At school, in another language"],
    ["The Linden zone", "Kindergarten"],
    ["Elsewhere in Millbrook"],
    ["Outside Millbrook", "Yes"],
  )
  var passes = Set<(Bool, Text, Text)>()
  for housing in replies_to(:housing) {
    for custody in replies_to(:custody) {
      tab = open_tab("/")
      tap(tab, ["No, new here"] + said + ["Not with me", "Not with me"])
      tap(tab, ["Show the card", housing, "Continue"])
      has_second_card = tab.is_visible(Question.custody.prompt)
      if has_second_card { tap(tab, [custody, "Continue"]) }
      is_indoors = tab.is_visible("Let’s finish this indoors.")
      tap(tab, ["Family pass"])
      english = pass_without_directions(tab, :english)
      tap(tab, ["Español"])
      _ = passes.add((is_indoors, english, pass_without_directions(tab, :spanish)))
      tab.close()
      if not has_second_card { break }
    }
  }

  // There's one pass for a desk, and one for indoors.
  expect passes.size == 2
}
