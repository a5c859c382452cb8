// The clerk's visit with one family. The family itself is private to this file, so that no view can
// draw a card's answer.
import ./rules/admissions_key { next_step }
import ./rules/answers { Answer }
import ./rules/family { Family }
import ./rules/questions { Choice, Question }
import ./rules/routes { remaining }

// A new screen puts new buttons under the finger, so it ignores taps while it fades in.
pub const fade_time = 300ms

// What the parent sees while the tablet is turned. Once it's answered, it holds no trace of how.
pub type Card = asking(Question, List<Choice>) | answered

var family = Family()

// The position of the child who is being asked about.
pub var current = 0
pub var card: Card? = none

pub live child_label = @family.children[@current].label()
pub live step = next_step(@family.answers_for(@current))
pub live spoken = @family.answers_for(@current).spoken()

// If a card's answer shrank a route, anyone watching could work out what it was.
pub live shown_routes = remaining(@spoken)

action fade_in() {
  restart if running

  await sleep(fade_time)
}

// Returns false for the second half of a double tap.
fn take_tap() -> Bool {
  if fade_in.running { return false }
  fade_in()
  true
}

pub fn answer_aloud(answer: Answer) {
  if take_tap() { @family.record(@current, answer) }
}

// Shows the card that the key calls for, or the clerk's side if it calls for none.
pub fn show_card() {
  if not take_tap() { return }
  @card = if @step is :show_card(question) {
    :asking(question, shuffled(question.choices()))
  } else {
    none
  }
}

// With the choices in a new order each time, where a finger lands says nothing.
fn shuffled(take choices: List<Choice>) -> List<Choice> {
  for i in 1..choices.size { choices.swap(i, Random.below(i + 1)) }
  choices
}

pub fn answer_card(answer: Answer) {
  if not take_tap() { return }
  @family.record(@current, answer)
  @card = :answered
}

pub fn put_card_away() {
  fade_in()
  @card = none
}
