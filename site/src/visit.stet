// The clerk's visit with one family. The family itself is private to this file, so that no view can
// draw a card's answer.
import ./rules/admissions_key { Step, next_step }
import ./rules/answers { Answer }
import ./rules/family { Family }
import ./rules/languages { Language }
import ./rules/plan { standings }
import ./rules/questions { Choice, Question, Scope }
import ./rules/routes { remaining }

// A new screen puts new buttons under the finger, so it ignores taps while it fades in.
pub const fade_time = 300ms

// What the parent sees while the tablet is turned. Once it's answered, it holds no trace of how.
pub type Card = asking(Question, List<Choice>) | answered

pub type Tab = child(position: Int) | everyone

var family = Family()

// The position of the child who is being asked about.
var current = 0
pub var shows_everyone = false
pub var card: Card? = none
pub var language = Language.english

// A spoken question whose answer the clerk has gone back to.
pub var reopened: Question? = none

pub live selected_tab = if @shows_everyone { Tab.everyone } else { Tab.child(@current) }
pub live children = standings(@family)
pub live is_begun = @family != Family()
pub live is_finished = @children.all(child => child.place() is not none)

pub live child_name = @family.children[@current].name
pub live child_label = @family.children[@current].label()
live answers = @family.answers_for(@current)

pub live step = if @reopened is some(question) {
  Step.ask_aloud(question)
} else {
  next_step(@answers)
}

pub live spoken = @answers.spoken()

pub live answered_cards =
  Question.all.filter(question => question.is_delicate and @answers.has(question))

// If a card's answer shrank a route, anyone watching could work out what it was.
pub live shown_routes = remaining(@spoken)

pub fn subject(scope: Scope) -> Text {
  if scope is :household { "the household" } else { @child_label }
}

action fade_in() {
  restart if running

  await sleep(fade_time)
}

// Returns false for the second half of a double tap.
fn take_tap() -> Bool {
  if fade_in.running { return false }
  fade_in()
  true
}

pub fn answer_aloud(answer: Answer) {
  if not take_tap() { return }
  @family.record(@current, answer)
  @reopened = none
}

pub fn reopen(question: Question) {
  require not question.is_delicate

  @reopened = question
}

pub fn erase(question: Question) {
  fade_in()
  @family.erase(@current, question)
  @reopened = none
}

// Shows the card that the key calls for, or the clerk's side if it calls for none.
pub fn show_card() {
  if not take_tap() { return }
  @card = if @step is :show_card(question) {
    :asking(question, shuffled(question.choices()))
  } else {
    none
  }
}

// With the choices in a new order each time, where a finger lands says nothing.
fn shuffled(take choices: List<Choice>) -> List<Choice> {
  for i in 1..choices.size { choices.swap(i, Random.below(i + 1)) }
  choices
}

pub fn answer_card(answer: Answer) {
  if not take_tap() { return }
  @family.record(@current, answer)
  @card = :answered
}

pub fn switch_language() { @language = @language.other() }

pub fn put_card_away() {
  fade_in()
  @card = none
}

pub fn turn_to(tab: Tab) {
  if tab is :child(position) { @current = position }
  @shows_everyone = tab is :everyone
  @reopened = none
}

pub fn rename(name: Str) { @family.rename(@current, name) }

pub fn add_sibling() {
  if not take_tap() { return }
  @family.add_sibling()
  turn_to(:child(@family.children.size - 1))
}

pub fn remove_child() {
  fade_in()
  @family.remove(@current)
  turn_to(:child(max(@current - 1, 0)))
}

pub fn next_family() {
  put_card_away()
  @family = Family()
  @language = :english
  turn_to(:child(0))
}
