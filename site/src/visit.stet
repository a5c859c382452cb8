// The clerk's visit with one family. It's all in one var, so Next family can't miss a part.
import ./rules/answers { Answer }
import ./rules/questions { Choice, Question, Scope }
import ./rules/tablet { Tab, Tablet }

// A new screen puts new buttons under the finger, so it ignores taps while it fades in.
pub const fade_time = 300ms

var state = Tablet()
live shown = @state.shown()

pub live selected_tab = @shown.tab
pub live shows_everyone = @shown.tab is :everyone
pub live card = @shown.card
pub live language = @shown.language
pub live reopened = @shown.reopened

pub live children = @shown.children
pub live is_begun = @shown.is_begun
pub live is_finished = @children.all(child => child.place() is not none)

pub live child_name = @shown.child_name
pub live child_label = @shown.child_label
pub live step = @shown.step
pub live spoken = @shown.spoken
pub live answered_cards = @shown.answered_cards
pub live shown_routes = @shown.routes

pub fn subject(scope: Scope) -> Text {
  if scope is :household { "the household" } else { @child_label }
}

action fade_in() {
  restart if running

  await sleep(fade_time)
}

// Returns false for the second half of a double tap.
fn take_tap() -> Bool {
  if fade_in.running { return false }
  fade_in()
  true
}

pub fn answer_aloud(answer: Answer) {
  if take_tap() { @state.answer_aloud(answer) }
}

pub fn reopen(question: Question) { @state.reopen(question) }

pub fn erase(question: Question) {
  fade_in()
  @state.erase(question)
}

// Shows the card that the key calls for, or the clerk's side if it calls for none.
pub fn show_card() {
  if not take_tap() { return }
  if @step is :show_card(question) {
    @state.show_card(question, shuffled(question.choices()))
  } else {
    @state.put_card_away()
  }
}

// With the choices in a new order each time, where a finger lands says nothing.
fn shuffled(take choices: List<Choice>) -> List<Choice> {
  for i in 1..choices.size { choices.swap(i, Random.below(i + 1)) }
  choices
}

pub fn answer_card(answer: Answer) {
  if take_tap() { @state.answer_card(answer) }
}

pub fn switch_language() { @state.switch_language() }

pub fn put_card_away() {
  fade_in()
  @state.put_card_away()
}

pub fn turn_to(tab: Tab) { @state.turn_to(tab) }

pub fn rename(name: Str) { @state.rename(name) }

pub fn add_sibling() {
  if take_tap() { @state.add_sibling() }
}

pub fn remove_child() {
  fade_in()
  @state.remove_child()
}

pub fn next_family() {
  fade_in()
  @state = Tablet()
}
