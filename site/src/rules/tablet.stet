// All that the tablet holds during a visit, and what each tap does to it. The fields are private,
// so the page can only read them through `shown`, which has no card's answer.
import ./admissions_key { Step, next_step }
import ./answers { Answer, Answers, same_answers }
import ./code {
  a_code_brings_back_what_was_said, code_of, family_in, the_code_depends_only_on_what_was_said,
}
import ./family { Family, differ_only_in_taps }
import ./languages { Language }
import ./plan { Standing, standings_of }
import ./questions { Choice, Question }
import ./routes { Route, remaining }

// What the parent sees while the tablet is turned. Once it's answered, it holds no trace of how.
pub type Card = asking(Question, List<Choice>) | answered

pub type Tab = child(position: Int) | everyone

// A spoken answer, and the family as it was just before that was tapped.
type LastTap { answer: Answer, before: Family }

pub type Tablet {
  family: Family,
  // Which child is being asked about.
  position: Int = 0,
  shows_everyone: Bool = false,
  shows_pass: Bool = false,
  card: Card? = none,
  language: Language = :english,
  // A spoken question whose answer the clerk has gone back to.
  reopened: Question? = none,
  // A card leaves this alone. If it didn't, the line that's drawn from it would show that a card
  // had come up, and a sibling's custody card only does after certain answers about housing.
  last_tap: LastTap? = none,
}
  claim 0 <= @position < @family.children.size
  claim if @reopened is some(question) { not question.is_delicate }
  // A card is only ever up while the key calls for it, for the child who is being asked about.
  claim if @card is some(:asking(question, _)) {
    next_step(@family.answers_for(@position)) == :show_card(question)
  }
  // The line never has a card's answer, and has the only spoken one that Take back could change.
  claim if @last_tap is some(last) { is_all_that_was_said_since(last, @family, @position) }

spec fn is_all_that_was_said_since(last: LastTap, now: Family, on_screen: Int) -> Bool {
  asked = last.answer.question()
  not asked.is_delicate
    and now.children.size == last.before.children.size
    and every position in 0..now.children.size {
      every question: Question {
        if question == asked and (position == on_screen or asked.scope is :household) {
          now.answers_for(position).get(question) == some(last.answer)
        } else {
          question.is_delicate
            or now.answers_for(position).get(question)
              == last.before.answers_for(position).get(question)
        }
      }
    }
}

pub fn Tablet.new() -> Tablet {
  claim result.family.children.size == 1 and result.family.children[0].name == ""
  claim every question: Question { result.answer(0, question) is none }
  claim result.tab() == :child(0) and result.language is :english
  claim result.card is none and result.reopened is none and not result.shows_pass
  claim result.last_tap is none

  Tablet { family: Family() }
}

// This is none unless the text is a good code.
pub fn Tablet.from_code(typed: Str) -> Tablet? {
  claim match family_in(typed) {
    some(family) => result == some(Tablet { family })
    none => result is none
  }

  Tablet { family: try family_in(typed) }
}

fn Tablet.tab(self) -> Tab {
  if @shows_everyone { :everyone } else { :child(@position) }
}

fn Tablet.step(self) -> Step {
  if @reopened is some(question) { return :ask_aloud(question) }
  next_step(@family.answers_for(@position))
}

fn Tablet.last_answer(self) -> Answer? { @last_tap?.answer }

// All that a view can draw from.
pub data Shown {
  tab: Tab,
  shows_pass: Bool,
  card: Card?,
  language: Language,
  reopened: Question?,
  last_answer: Answer?,
  is_begun: Bool,
  standings: List<Standing>,
  code: Text,
  // The rest is about the child who is being asked about.
  position: Int,
  child_name: Text,
  step: Step,
  spoken: Answers,
  routes: List<Route>,
}

pub fn Tablet.shown(self) -> Shown {
  // The tab, the name, the notes and the question or result are all the same child's.
  claim if result.tab is :child(position) { position == @position }
  claim result.position == @position
  claim result.child_name == @family.children[@position].name
  claim result.label() == @family.label(@position)
  claim every question: Question {
    result.spoken.get(question)
      == if question.is_delicate { none } else { @answer(@position, question) }
  }

  claim if @reopened is none { result.step == next_step(@family.answers_for(@position)) }
  claim if result.step is :ask_aloud(question) { not question.is_delicate }
  claim result.card == @card and result.standings == standings_of(@family)
  claim result.code == code_of(@family)
  claim result.last_answer == @last_tap?.answer

  // The leaves follow the spoken answers, and none shrinks while its route could be the child's.
  claim result.routes == remaining(result.spoken)
  claim every route: Route {
    if route.is_open(@family.answers_for(@position)) { result.routes.has(route) }
  }

  answers = @family.answers_for(@position)
  Shown {
    tab: @tab(),
    shows_pass: @shows_pass,
    card: @card,
    language: @language,
    reopened: @reopened,
    last_answer: @last_answer(),
    is_begun: @family != Family(),
    standings: standings_of(@family),
    code: code_of(@family),
    position: @position,
    child_name: @family.children[@position].name,
    step: @step(),
    spoken: answers.spoken(),
    // If a card's answer shrank a route, anyone watching could work out what it was.
    routes: remaining(answers.spoken()),
  }
}

pub fn Shown.label(self) -> Text { @standings[@position].label }

// Whether a card's answer has taken the child on screen past where the spoken answers lead.
pub fn Shown.rests_on_a_card(self) -> Bool {
  @tab is :child(position) and @standings[position].step != next_step(@spoken)
}

spec fn Tablet.answer(self, position: Int, question: Question) -> Answer? {
  require 0 <= position < @family.children.size

  @family.answers_for(position).get(question)
}

// Whether the child who was on screen now has this answer, as do the siblings if it's the
// household's. That child is still on screen, and no other answer has changed.
spec fn is_recorded(before: Tablet, after: Tablet, asked: Question, answer: Answer?) -> Bool {
  after.position == before.position
    and after.family.children.size == before.family.children.size
    and every position in 0..after.family.children.size {
      every question: Question {
        if question == asked and (position == before.position or asked.scope is :household) {
          after.answer(position, question) == answer
        } else {
          after.answer(position, question) == before.answer(position, question)
        }
      }
    }
}

pub fn Tablet.answer_aloud(edit self, answer: Answer) {
  require not answer.question().is_delicate
  claim is_recorded(old self, self, answer.question(), answer)
  claim @reopened is none
  claim @last_tap == some(LastTap { answer, before: old @family })

  @back_to_the_key()
  @last_tap = LastTap { answer, before: @family }
  @family.record(@position, answer)
}

// This also drops what was tapped on a card since that answer.
pub fn Tablet.take_back(edit self) {
  claim identical(self, Tablet {
    ..old self,
    family: @family,
    card: none,
    reopened: none,
    last_tap: none,
  })

  last = @last_tap else panic("Take back is only offered beside an answer")
  @back_to_the_key()
  @family.put_back(last.before)
}

pub fn Tablet.answer_card(edit self, answer: Answer) {
  require answer.question().is_delicate
  claim is_recorded(old self, self, answer.question(), answer)
  claim @card is some(:answered)
  claim identical(self, Tablet { ..old self, family: @family, card: @card })

  @card = :answered
  @family.record(@position, answer)
}

pub fn Tablet.erase(edit self, question: Question) {
  claim is_recorded(old self, self, question, none)
  claim @last_tap is none

  @back_to_the_key()
  @family.erase(@position, question)
}

pub fn Tablet.reopen(edit self, question: Question) {
  require not question.is_delicate
  claim identical(self, Tablet { ..old self, card: none, reopened: question, last_tap: none })

  @back_to_the_key()
  @reopened = question
}

// Shows the card that the key calls for, or the clerk's side if it calls for none. The card takes
// its own choices from `deck`, in that order.
pub fn Tablet.show_card(edit self, deck: [Choice]) {
  claim identical(self, Tablet { ..old self, card: @card })
  claim (@card is some(:asking(_, _))) == (@step() is :show_card(_))
  claim if @card is some(:asking(question, choices)) {
    every choice: Choice {
      choices.has(choice) == (deck.has(choice) and choice.question == question)
    }
  }

  @card = if @step() is :show_card(question) {
    :asking(question, deck.filter(choice => choice.question == question))
  } else {
    none
  }
}

pub fn Tablet.put_card_away(edit self) {
  claim identical(self, Tablet { ..old self, card: none })

  @card = none
}

// The pass only covers the clerk's side, so closing it finds everything as it was.
pub fn Tablet.open_pass(edit self) {
  claim identical(self, Tablet { ..old self, shows_pass: true })

  @shows_pass = true
}

pub fn Tablet.close_pass(edit self) {
  claim identical(self, Tablet { ..old self, shows_pass: false })

  @shows_pass = false
}

pub fn Tablet.switch_language(edit self) {
  claim identical(self, Tablet { ..old self, language: @language })

  @language = @language.other()
}

pub fn Tablet.turn_to(edit self, tab: Tab) {
  require if tab is :child(position) { 0 <= position < @family.children.size }
  claim @tab() == tab and @reopened is none and identical(@family, old @family)
  claim @last_tap is none

  @back_to_the_key()
  if tab is :child(position) { @position = position }
  @shows_everyone = tab is :everyone
}

spec fn keeps_every_answer(before: Tablet, after: Tablet) -> Bool {
  before.family.children.size <= after.family.children.size
    and every position in 0..before.family.children.size {
      every question: Question {
        after.answer(position, question) == before.answer(position, question)
      }
    }
}

pub fn Tablet.rename(edit self, name: Str) {
  claim keeps_every_answer(old self, self)
  claim @position == old @position and @family.children[@position].name == name
  claim @last_tap == old @last_tap

  @family.rename(@position, name)
}

pub fn Tablet.add_sibling(edit self) {
  claim @family.children.size == old @family.children.size + 1
  claim @tab() == :child(old @family.children.size)
  claim keeps_every_answer(old self, self)
  claim @last_tap is none

  @back_to_the_key()
  @family.add_sibling()
  @turn_to(:child(@family.children.size - 1))
}

pub fn Tablet.remove_child(edit self) {
  require @family.children.size >= 2
  claim @family.children
    == (old @family.children)[..old @position] + (old @family.children)[old @position + 1..]
  claim every question: Question {
    if question.scope is :household { @answer(0, question) == (old self).answer(0, question) }
  }

  claim @last_tap is none

  removed = @position
  @turn_to(:child(max(removed - 1, 0)))
  @family.remove(removed)
}

fn Tablet.back_to_the_key(edit self) {
  @card = none
  @reopened = none
  @last_tap = none
}

// `later` is the tablet after that tap and anything that leaves its line, such as a name or a card.
pub proof fn taking_back_undoes_the_tap(
  before: Tablet,
  answer: Answer,
  later: Tablet,
  position: Int,
) {
  require later.last_tap == some(LastTap { answer, before: before.family })
  require 0 <= position < before.family.children.size

  spec after = taken_back(later)
  claim after.family.children.size == before.family.children.size
  claim after.family.answers_for(position) == before.family.answers_for(position)
  claim after.shown().standings[position].step == before.shown().standings[position].step
  claim after.shown().code == before.shown().code
  claim after.family.children[position].name == later.family.children[position].name

  the_code_depends_only_on_what_was_said(after.family, before.family)
}

spec fn taken_back(tablet: Tablet) -> Tablet {
  require tablet.last_tap is not none

  var after = tablet
  after.take_back()
  after
}

// The paper and the tablet agree: each number on a pass comes back with that child's answers.
pub proof fn a_code_keeps_each_childs_number(family: Family, position: Int) {
  require 0 <= position < family.children.size

  spec on_pass = standings_of(family)[position]
  claim family_in(code_of(family)) is some(restored)
    and restored.children.size == family.children.size
    and standings_of(restored)[position].number == on_pass.number
    and standings_of(restored)[position].spoken == on_pass.spoken

  a_code_brings_back_what_was_said(family, code_of(family))
  if family_in(code_of(family)) is some(restored) {
    same_answers(restored.answers_for(position).spoken(), family.answers_for(position).spoken())
  }
}

// Which cards were answered, and how, reaches the views only through each child's next step. This
// covers any field that's added to Shown or Standing.
pub proof fn a_cards_answer_shows_only_in_the_steps(one: Tablet, other: Tablet, position: Int) {
  require differ_only_in_taps(one.family, other.family)

  // A card only follows a spoken answer, so it's never what begins a visit.
  require (one.family == Family()) == (other.family == Family())
  require one.position == other.position and one.shows_everyone == other.shows_everyone
  require one.card == other.card
    and one.shows_pass == other.shows_pass
    and one.language == other.language
    and one.reopened == other.reopened
    and one.last_answer() == other.last_answer()
  require 0 <= position < one.family.children.size

  spec mine = one.shown()
  spec theirs = other.shown()
  claim mine == Shown { ..theirs, step: mine.step, standings: mine.standings }
  claim mine.standings[position]
    == Standing { ..theirs.standings[position], step: mine.standings[position].step }

  spec my_answers = one.family.answers_for(one.position)
  spec their_answers = other.family.answers_for(one.position)
  same_answers(my_answers.spoken(), their_answers.spoken())
  prove mine.spoken == theirs.spoken
  prove mine.routes == theirs.routes
  the_code_depends_only_on_what_was_said(one.family, other.family)
  same_answers(
    one.family.answers_for(position).spoken(),
    other.family.answers_for(position).spoken(),
  )
}
