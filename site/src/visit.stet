// The clerk's visit with one family. The family itself is private to this file, so that no view can
// draw a card's answer.
import ./rules/admissions_key { next_step }
import ./rules/answers { Answer }
import ./rules/family { Family }
import ./rules/routes { remaining }

// A new screen puts new buttons under the finger, so it ignores taps while it fades in.
pub const fade_time = 300ms

var family = Family()

// The position of the child who is being asked about.
pub var current = 0

pub live child_label = @family.children[@current].label()
pub live step = next_step(@family.answers_for(@current))
pub live spoken = @family.answers_for(@current).spoken()

// If a card's answer shrank a route, anyone watching could work out what it was.
pub live shown_routes = remaining(@spoken)

action fade_in() {
  restart if running

  await sleep(fade_time)
}

// Returns false for the second half of a double tap.
fn take_tap() -> Bool {
  if fade_in.running { return false }
  fade_in()
  true
}

pub fn answer_aloud(answer: Answer) {
  if take_tap() { @family.record(@current, answer) }
}
