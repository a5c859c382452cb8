// All that the tablet holds during a visit, and what each tap does to it. The fields are private,
// so the page can only read them through `shown`, which has no card's answer.
import ./admissions_key { Step, next_step }
import ./answers { Answer, Answers }
import ./family { Family }
import ./languages { Language }
import ./plan { Standing, standings }
import ./questions { Choice, Question }
import ./routes { Route, remaining }

// What the parent sees while the tablet is turned. Once it's answered, it holds no trace of how.
pub type Card = asking(Question, List<Choice>) | answered

pub type Tab = child(position: Int) | everyone

pub type Tablet {
  family: Family,
  // The position of the child who is being asked about.
  current: Int = 0,
  shows_everyone: Bool = false,
  card: Card? = none,
  language: Language = :english,
  // A spoken question whose answer the clerk has gone back to.
  reopened: Question? = none,
}

pub fn Tablet.new() -> Tablet { Tablet { family: Family() } }

// All that a view can draw from.
pub data Shown {
  tab: Tab,
  card: Card?,
  language: Language,
  reopened: Question?,
  is_begun: Bool,
  children: List<Standing>,
  // The rest is about the child who is being asked about.
  child_name: Text,
  child_label: Text,
  step: Step,
  spoken: Answers,
  answered_cards: List<Question>,
  routes: List<Route>,
}

pub fn Tablet.shown(self) -> Shown {
  child = @family.children[@current]
  answers = @family.answers_for(@current)
  Shown {
    tab: if @shows_everyone { :everyone } else { :child(@current) },
    card: @card,
    language: @language,
    reopened: @reopened,
    is_begun: @family != Family(),
    children: standings(@family),
    child_name: child.name,
    child_label: child.label(),
    step: if @reopened is some(question) { :ask_aloud(question) } else { next_step(answers) },
    spoken: answers.spoken(),
    answered_cards: Question.all.filter(question => question.is_delicate and answers.has(question)),
    // If a card's answer shrank a route, anyone watching could work out what it was.
    routes: remaining(answers.spoken()),
  }
}

pub fn Tablet.answer_aloud(edit self, answer: Answer) {
  @family.record(@current, answer)
  @reopened = none
}

pub fn Tablet.reopen(edit self, question: Question) {
  require not question.is_delicate

  @reopened = question
}

pub fn Tablet.erase(edit self, question: Question) {
  @family.erase(@current, question)
  @reopened = none
}

pub fn Tablet.show_card(edit self, question: Question, take choices: List<Choice>) {
  @card = :asking(question, choices)
}

pub fn Tablet.answer_card(edit self, answer: Answer) {
  @family.record(@current, answer)
  @card = :answered
}

pub fn Tablet.put_card_away(edit self) { @card = none }

pub fn Tablet.switch_language(edit self) { @language = @language.other() }

pub fn Tablet.turn_to(edit self, tab: Tab) {
  if tab is :child(position) { @current = position }
  @shows_everyone = tab is :everyone
  @reopened = none
}

pub fn Tablet.rename(edit self, name: Str) { @family.rename(@current, name) }

pub fn Tablet.add_sibling(edit self) {
  @family.add_sibling()
  @turn_to(:child(@family.children.size - 1))
}

pub fn Tablet.remove_child(edit self) {
  removed = @current
  @turn_to(:child(max(removed - 1, 0)))
  @family.remove(removed)
}
