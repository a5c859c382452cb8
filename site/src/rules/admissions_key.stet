// The key itself: given a child's answers so far, what happens next.
import ./answers { Answers }
import ./questions { Choice, Question }
import ./routes { Route, remaining }

pub type Step = ask_aloud(Question) | show_card(Question) | go_to_desk(Route) | go_indoors

pub fn next_step(answers: Answers) -> Step {
  claim match result {
    :ask_aloud(question) => not question.is_delicate and not answers.has(question)
    :show_card(question) => question.is_delicate and not answers.has(question)
    :go_to_desk(route) => every other: Route { other.is_open(answers) == (other == route) }
    :go_indoors => true
  }

  claim if result is :show_card(_) | :go_indoors { remaining(answers).size >= 2 }

  // A sibling may start with a card's answer from the household. If that saved a spoken question,
  // the line would hear the difference, so it's left out here.
  spoken = answers.spoken()
  proof several_remain_once_certain(spoken, answers)
  if is_indoors_certain(spoken) { return :go_indoors }
  if next_spoken(spoken) is some(question) { return :ask_aloud(question) }
  if remaining(answers) is [route] { return :go_to_desk(route) }
  if next_card(answers) is some(question) { return :show_card(question) }
  :go_indoors
}

// A child who may or may not be returning always has two routes. The search would find that too,
// but only after trying every answer to all the other questions.
fn is_indoors_certain(spoken: Answers) -> Bool {
  spoken.hold_back(:enrolled) or not can_settle(spoken, unasked_questions(spoken))
}

fn next_spoken(answers: Answers) -> Question? {
  Question.all.first_where(question => not question.is_delicate and can_narrow(answers, question))
}

// A family that will go indoors whatever it taps is spared the cards.
fn next_card(answers: Answers) -> Question? {
  cards = unasked_cards(answers)
  if not can_settle(answers, cards) { return none }
  cards.first_where(question => can_narrow(answers, question))
}

fn unasked_questions(answers: Answers) -> List<Question> {
  Question.all.filter(question => not answers.has(question))
}

fn unasked_cards(answers: Answers) -> List<Question> {
  Question.all.filter(question => question.is_delicate and not answers.has(question))
}

// Whether the question hasn't been asked, and some answer to it would rule out an open route.
fn can_narrow(answers: Answers, question: Question) -> Bool {
  not answers.has(question) and question.choices().any(choice => rules_out(answers, choice))
}

fn rules_out(answers: Answers, choice: Choice) -> Bool {
  after = answers.plus(:chose(choice))
  Route.all.any(route => route.is_open(answers) and not route.is_open(after))
}

// Whether some way of answering these questions would leave a single route.
fn can_settle(answers: Answers, questions: [Question]) -> Bool {
  question = questions.first() else return remaining(answers).size == 1
  question.choices().any(choice => can_settle(answers.plus(:chose(choice)), questions[1..]))
}

// By the time a card comes up, no answers to the ordinary questions that were skipped, alone or
// together, could rule out even one more route.
pub proof fn a_card_is_the_last_resort(answers: Answers, fuller: Answers, route: Route) {
  require next_step(answers) is :show_card(_)
  require every question: Question {
    if question.is_delicate or answers.has(question) {
      fuller.get(question) == answers.get(question)
    }
  }

  claim route.is_open(fuller) == route.is_open(answers)

  what_has_been_asked(answers.spoken())
}

// A child at a desk is known to be returning or new, and a new one was asked about both papers.
pub proof fn what_is_known_at_a_desk(answers: Answers, route: Route) {
  require next_step(answers) == :go_to_desk(route)
  claim if route is :returning {
    answers.include(:returning)
  } else {
    answers.include(:new_here) and answers.has(:bill) and answers.has(:certificate)
  }

  what_has_been_asked(answers.spoken())
}

// Once the spoken questions run out, each has been asked unless an answer made it beside the point.
proof fn what_has_been_asked(answers: Answers) {
  require not answers.has(:housing) and not answers.has(:custody)
  require next_spoken(answers) is none

  spec may_be_new = answers.allow(:new_here)
  spec may_be_zoned = may_be_new and answers.allow(:in_zone)
  claim answers.has(:enrolled)
  claim if may_be_new {
    answers.has(:area) and answers.has(:bill) and answers.has(:certificate)
  }

  claim if may_be_new and answers.allow(:out_of_town) { answers.has(:employer) }
  claim if may_be_zoned { answers.has(:grade) }
  claim if may_be_zoned and answers.allow(:grade_school) { answers.has(:schooling) }

  asked_if_it_matters(answers, :in_zone, :school_choice)
  asked_if_it_matters(answers, :has_bill, :temporary_housing)
  asked_if_it_matters(answers, :has_certificate, :guardianship)
  asked_if_it_matters(answers, :staff, :permit)
  asked_if_it_matters(answers, :pre_k, :kindergarten)
  asked_if_it_matters(answers, :at_home, :transfer)
}

proof fn asked_if_it_matters(answers: Answers, choice: Choice, route: Route) {
  require next_spoken(answers) is none and not choice.question.is_delicate
  claim if route.is_open(answers) and not route.is_open(answers.plus(:chose(choice))) {
    answers.has(choice.question)
  }
}

// Two families who have said the same things aloud are asked the same thing aloud next.
pub proof fn cards_never_change_what_is_asked_aloud(one: Answers, other: Answers) {
  require every question: Question {
    question.is_delicate or one.get(question) == other.get(question)
  }

  require next_step(one) is :ask_aloud(_)
  claim next_step(other) == next_step(one)
}

spec fn adds_to(fuller: Answers, answers: Answers) -> Bool {
  every question: Question {
    if answers.has(question) { fuller.get(question) == answers.get(question) }
  }
}

// Nobody is sent indoors while any answers to the unasked questions, on cards or aloud, could leave
// a single route.
pub proof fn indoors_is_the_last_resort(answers: Answers, fuller: Answers) {
  require next_step(answers) is :go_indoors and adds_to(fuller, answers)
  claim remaining(fuller).size >= 2

  if is_indoors_certain(answers.spoken()) {
    several_remain_once_certain(answers.spoken(), fuller)
    return
  }

  // The skipped spoken questions make no difference, so the cards alone narrow at least as far.
  spec tapped = with_card(with_card(answers, fuller, :own_home), fuller, :parent)
  what_has_been_asked(answers.spoken())
  fewer_remain(tapped, fuller)
  can_settle_misses_nothing(answers, unasked_cards(answers), tapped)
  if not can_narrow(answers, :housing) and not can_narrow(answers, :custody) {
    useless_alone_is_useless_together(answers, tapped)
    fewer_remain(answers, tapped)
  }
}

// Nothing more is asked, aloud or on a card, once no answers could take the spoken ones to a desk.
pub proof fn no_question_once_indoors_is_certain(answers: Answers) {
  require next_step(answers) is not :go_indoors
  claim any fuller: Answers {
    adds_to(fuller, answers.spoken()) and remaining(fuller).size == 1
  }

  can_settle_invents_nothing(answers.spoken(), unasked_questions(answers.spoken()))
}

// Until then no spoken question is skipped, whatever was tapped on a card.
pub proof fn the_questions_go_on_until_then(answers: Answers, fuller: Answers) {
  require adds_to(fuller, answers.spoken()) and remaining(fuller).size == 1
  claim if next_spoken(answers.spoken()) is some(question) {
    next_step(answers) == :ask_aloud(question)
  }

  several_remain_once_certain(answers.spoken(), fuller)
}

proof fn several_remain_once_certain(spoken: Answers, fuller: Answers) {
  require adds_to(fuller, spoken)
  claim if is_indoors_certain(spoken) { remaining(fuller).size >= 2 }

  fewer_remain(fuller, fuller)
  can_settle_misses_nothing(spoken, unasked_questions(spoken), fuller)
}

pub proof fn only_holding_back_leads_indoors(answers: Answers) {
  require next_step(answers) is :go_indoors
  claim any question: Question {
    answers.get(question) is some(:dont_know(_) | :rather_not_say(_))
  }

  // If nothing was held back, any definite answers to the rest would leave a single route.
  spec complete = with_definite_answers(answers, Question.all)
  indoors_is_the_last_resort(answers, complete)
}

// A family that would go indoors whatever it tapped is shown no card.
pub proof fn a_card_could_always_lead_to_a_desk(answers: Answers) {
  require next_step(answers) is :show_card(_)
  claim any fuller: Answers { adds_to(fuller, answers) and remaining(fuller).size == 1 }

  can_settle_invents_nothing(answers, unasked_cards(answers))
}

pub proof fn a_card_that_rules_nothing_out_is_never_shown(answers: Answers, question: Question) {
  require every choice: Choice {
    every route: Route {
      if choice.question == question and route.is_open(answers) {
        route.is_open(answers.plus(:chose(choice)))
      }
    }
  }

  claim next_step(answers) != :show_card(question)
}

// Answers the fallback's card, if it's unasked, with the choice in `fuller` or else the fallback.
spec fn with_card(answers: Answers, fuller: Answers, fallback: Choice) -> Answers {
  if answers.has(fallback.question) { return answers }
  choice = if fuller.get(fallback.question) is some(:chose(chosen)) { chosen } else { fallback }
  answers.plus(:chose(choice))
}

spec fn with_definite_answers(answers: Answers, questions: [Question]) -> Answers {
  claim adds_to(result, answers)
  claim every question: Question {
    if questions.has(question) and not answers.has(question) {
      result.get(question) is some(:chose(_))
    }
  }

  first = questions.first() else return answers
  rest = with_definite_answers(answers, questions[1..])
  if answers.has(first) { rest } else { rest.plus(:chose(first.choices()[0])) }
}

proof fn useless_alone_is_useless_together(answers: Answers, tapped: Answers) {
  require not can_narrow(answers, :housing) and not can_narrow(answers, :custody)
  require adds_to(tapped, answers)
  require every question: Question {
    question.is_delicate or tapped.get(question) == answers.get(question)
  }

  claim every route: Route { route.is_open(tapped) or not route.is_open(answers) }

  prove answers.has(:housing) or not rules_out(answers, :own_home)
  prove answers.has(:custody) or not rules_out(answers, :parent)
  prove answers.has(:housing) or not Route.temporary_housing.is_open(answers)
  prove answers.has(:custody) or not Route.guardianship.is_open(answers)
}

proof fn can_settle_misses_nothing(answers: Answers, questions: [Question], fuller: Answers) {
  require every question: Question {
    questions.has(question) or fuller.get(question) == answers.get(question)
  }

  decreases questions.size
  claim if remaining(fuller).size == 1 { can_settle(answers, questions) }

  unfold can_settle
  if questions.first() is some(question) {
    // The search only tries definite answers, but any of those narrows as far as giving none.
    spec choice = if fuller.get(question) is some(:chose(chosen)) {
      chosen
    } else {
      question.choices()[0]
    }

    spec definite = fuller.plus(:chose(choice))
    fewer_remain(definite, fuller)
    can_settle_misses_nothing(answers.plus(:chose(choice)), questions[1..], definite)
  }
}

proof fn can_settle_invents_nothing(answers: Answers, questions: [Question]) {
  require can_settle(answers, questions)
  decreases questions.size
  claim any fuller: Answers {
    remaining(fuller).size == 1 and every question: Question {
      questions.has(question) or fuller.get(question) == answers.get(question)
    }
  }

  unfold can_settle
  if questions.first() is some(question) {
    spec rest = questions[1..]
    spec settling =
      question.choices().first_where(choice => can_settle(answers.plus(:chose(choice)), rest))
    if settling is some(choice) {
      can_settle_invents_nothing(answers.plus(:chose(choice)), rest)
    }
  }
}

proof fn fewer_remain(narrow: Answers, wide: Answers) {
  require every route: Route { route.is_open(wide) or not route.is_open(narrow) }
  claim 1 <= remaining(narrow).size <= remaining(wide).size

  fewer_pass(Route.all, route => route.is_open(narrow), route => route.is_open(wide))
}

proof fn fewer_pass(routes: [Route], strict: fn(Route) -> Bool, loose: fn(Route) -> Bool) {
  require every route: Route { loose(route) or not strict(route) }
  claim routes.count(strict) <= routes.count(loose)

  if routes.size > 0 { fewer_pass(routes[1..], strict, loose) }
}
