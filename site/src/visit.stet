// The clerk's visit with one family. It's all in one var, so Next family can't miss a part.
import ./double_taps { accept_tap, note_closing, note_new_screen }
import ./rules/answers { Answer }
import ./rules/questions { Choice, Question, Scope }
import ./rules/tablet { Tab, Tablet }

var state = Tablet()
live shown = @state.shown()

// This holds nothing about a family. It only tells one visit from the next.
var visit_number = 0

// The prover takes no claim about a var until it has seen that the var's type has a value.
pub spec fn some_tablet() -> Tablet { Tablet() }

pub live selected_tab = @shown.tab
pub live shows_everyone = @shown.tab is :everyone
pub live shows_pass = @shown.shows_pass
pub live card = @shown.card
pub live language = @shown.language
pub live reopened = @shown.reopened
pub live last_answer = @shown.last_answer

pub live standings = @shown.standings
pub live code = @shown.code
pub live is_begun = @shown.is_begun
pub live is_finished = @standings.all(standing => standing.place() is not none)

pub live position = @shown.position
pub live child_name = @shown.child_name
pub live child_label = @shown.label()
pub live step = @shown.step
pub live spoken = @shown.spoken
pub live rests_on_a_card = @shown.rests_on_a_card()
pub live shown_routes = @shown.routes

// The name field is replaced whenever this changes, or the browser's Undo and Redo could bring back
// another child's name. A position only passes to another child with a new visit or a removal.
pub live name_field_key = (@visit_number, @standings.size, @position)

fn begin_visit(take tablet: Tablet) {
  @visit_number += 1
  @state = tablet
}

pub fn subject(scope: Scope) -> Text {
  if scope is :household { "the household" } else { @child_label }
}

// The taps come in four groups, by their part in the rules of double_taps.stet. To the prover,
// starting a timer may change any var. So most claims below name the call that a tap makes, and
// Tablet's own claims say what that call does.

// These taps would do harm unseen, so the second half of a double tap makes none of them.

pub fn answer_aloud(answer: Answer) {
  claim accept_tap returned false or Tablet.answer_aloud(answer: answer) called

  if accept_tap() { @state.answer_aloud(answer) }
}

pub fn take_back() {
  claim accept_tap returned false or Tablet.take_back called
  claim before Tablet.take_back() { accept_tap returned true }

  if accept_tap() { @state.take_back() }
}

pub fn show_card() {
  if not accept_tap() { return }

  // Continue closes one card, and uncovers the next or the clerk's side.
  if @card is not none { note_closing() }
  @state.show_card(shuffled(Choice.all))
}

// With the choices in a new order each time, where a finger lands says nothing.
fn shuffled(take choices: List<Choice>) -> List<Choice> {
  claim is_permutation(result, old choices)

  for i in 1..choices.size { choices.swap(i, Random.below(i + 1)) }
  choices
}

pub fn answer_card(answer: Answer) {
  claim accept_tap returned false or Tablet.answer_card(answer: answer) called

  if accept_tap() { @state.answer_card(answer) }
}

pub fn add_sibling() {
  if accept_tap() { @state.add_sibling() }
}

// These count even on a new screen, but they bring one, which may put an answer under the finger.

pub fn reopen(question: Question) {
  note_new_screen()
  @state.reopen(question)
}

pub fn switch_language() {
  note_new_screen()
  @state.switch_language()
}

pub fn open_pass() {
  note_new_screen()
  @state.open_pass()
}

pub fn turn_to(tab: Tab) {
  note_new_screen()
  @state.turn_to(tab)
}

pub fn next_family() {
  claim identical(@state, Tablet())

  note_new_screen()
  begin_visit(Tablet())
}

// These close a card or the pass, and uncover the clerk's side.

pub fn put_card_away() {
  note_closing()
  @state.put_card_away()
}

pub fn close_pass() {
  note_closing()
  @state.close_pass()
}

// These need no guard here. Typing isn't a tap, and the others come as a dialog closes.

pub fn rename(name: Str) { @state.rename(name) }

// Returns false, and changes nothing, unless the text is a good code.
pub fn enter_code(typed: Str) -> Bool {
  claim match Tablet.from_code(typed) {
    some(tablet) => result and @state == tablet
    none => not result and identical(@state, old @state)
  }

  begin_visit(Tablet.from_code(typed) else return false)
  true
}

pub fn erase(question: Question) {
  claim Tablet.erase(question: question) called

  @state.erase(question)
}

pub fn remove_child() { @state.remove_child() }
