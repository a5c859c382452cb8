// The key itself: given a child's answers so far, what happens next.
import ./answers { Answers }
import ./questions { Choice, Question }
import ./routes { Route, remaining }

pub type Step = ask_aloud(Question) | show_card(Question) | go_to_desk(Route) | go_indoors

pub fn next_step(answers: Answers) -> Step {
  claim match result {
    :ask_aloud(question) => not question.is_delicate and not answers.has(question)
    :show_card(question) => question.is_delicate and not answers.has(question)
    :go_to_desk(route) => every other: Route { other.is_open(answers) == (other == route) }
    :go_indoors => true
  }

  claim if result is :show_card(_) | :go_indoors { remaining(answers).size >= 2 }

  // A sibling may start with a card's answer from the household. If that saved a spoken question,
  // the line would hear the difference, so it's left out here.
  if next_spoken(answers.spoken()) is some(question) { return :ask_aloud(question) }
  if remaining(answers) is [route] { return :go_to_desk(route) }
  if next_card(answers) is some(question) { return :show_card(question) }
  :go_indoors
}

fn next_spoken(answers: Answers) -> Question? {
  Question.all.first_where(question => not question.is_delicate and can_narrow(answers, question))
}

// A family that will go indoors whatever it taps is spared the cards.
fn next_card(answers: Answers) -> Question? {
  cards = Question.all.filter(question => question.is_delicate and not answers.has(question))
  if not can_settle(answers, cards) { return none }
  cards.first_where(question => can_narrow(answers, question))
}

// Whether the question hasn't been asked, and some answer to it would rule out an open route.
fn can_narrow(answers: Answers, question: Question) -> Bool {
  not answers.has(question) and question.choices().any(choice => rules_out(answers, choice))
}

fn rules_out(answers: Answers, choice: Choice) -> Bool {
  after = answers.plus(:chose(choice))
  Route.all.any(route => route.is_open(answers) and not route.is_open(after))
}

// Whether some way of answering these questions would leave a single route.
fn can_settle(answers: Answers, questions: [Question]) -> Bool {
  question = questions.first() else return remaining(answers).size == 1
  question.choices().any(choice => can_settle(answers.plus(:chose(choice)), questions[1..]))
}

// By the time a card comes up, no answers to the ordinary questions that were skipped, alone or
// together, could rule out even one more route.
pub proof fn a_card_is_the_last_resort(answers: Answers, fuller: Answers, route: Route) {
  require next_step(answers) is :show_card(_)
  require every question: Question {
    if question.is_delicate or answers.has(question) {
      fuller.get(question) == answers.get(question)
    }
  }

  claim route.is_open(fuller) == route.is_open(answers)

  what_has_been_asked(answers.spoken())
}

// A child at a desk is known to be returning or new, and a new one was asked about both papers.
pub proof fn what_is_known_at_a_desk(answers: Answers, route: Route) {
  require next_step(answers) == :go_to_desk(route)
  claim if route is :returning {
    answers.include(:returning)
  } else {
    answers.include(:new_here) and answers.has(:bill) and answers.has(:certificate)
  }

  what_has_been_asked(answers.spoken())
}

// Once the spoken questions run out, each has been asked unless an answer made it beside the point.
proof fn what_has_been_asked(answers: Answers) {
  require not answers.has(:housing) and not answers.has(:custody)
  require next_spoken(answers) is none

  spec may_be_new = answers.allow(:new_here)
  spec may_be_zoned = may_be_new and answers.allow(:in_zone)
  claim answers.has(:enrolled)
  claim if may_be_new {
    answers.has(:area) and answers.has(:bill) and answers.has(:certificate)
  }

  claim if may_be_new and answers.allow(:out_of_town) { answers.has(:employer) }
  claim if may_be_zoned { answers.has(:grade) }
  claim if may_be_zoned and answers.allow(:grade_school) { answers.has(:schooling) }

  asked_if_it_matters(answers, :in_zone, :school_choice)
  asked_if_it_matters(answers, :has_bill, :temporary_housing)
  asked_if_it_matters(answers, :has_certificate, :guardianship)
  asked_if_it_matters(answers, :staff, :permit)
  asked_if_it_matters(answers, :pre_k, :kindergarten)
  asked_if_it_matters(answers, :at_home, :transfer)
}

proof fn asked_if_it_matters(answers: Answers, choice: Choice, route: Route) {
  require next_spoken(answers) is none and not choice.question.is_delicate
  claim if route.is_open(answers) and not route.is_open(answers.plus(:chose(choice))) {
    answers.has(choice.question)
  }
}

// Two families who have said the same things aloud are asked the same thing aloud next.
pub proof fn cards_never_change_what_is_asked_aloud(one: Answers, other: Answers) {
  require every question: Question {
    question.is_delicate or one.get(question) == other.get(question)
  }

  require next_step(one) is :ask_aloud(_)
  claim next_step(other) == next_step(one)
}
