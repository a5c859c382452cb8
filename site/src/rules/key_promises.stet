// What the key promises to families. Each promise is a function's `require` and `claim` lines, and
// the rest is its proof, which uses key_lemmas.stet.
part of admissions_key

// Whether `fuller` has all of these answers, and perhaps more.
spec fn adds_to(fuller: Answers, answers: Answers) -> Bool {
  every question: Question {
    if answers.has(question) { fuller.get(question) == answers.get(question) }
  }
}

// By the time a card comes up, no answers to the ordinary questions that were skipped, alone or
// together, could rule out even one more route.
pub proof fn a_card_is_the_last_resort(answers: Answers, fuller: Answers, route: Route) {
  require next_step(answers) is :show_card(_)
  require every question: Question {
    if question.is_delicate or answers.has(question) {
      fuller.get(question) == answers.get(question)
    }
  }

  claim route.is_open(fuller) == route.is_open(answers)

  what_has_been_asked(answers.spoken())
}

// A family that would go indoors whatever it tapped is shown no card.
pub proof fn a_card_could_always_lead_to_a_desk(answers: Answers) {
  require next_step(answers) is :show_card(_)
  claim any fuller: Answers { adds_to(fuller, answers) and remaining(fuller).size == 1 }

  can_settle_invents_nothing(answers, unasked_cards(answers))
}

// No card comes up unless some reply to it would rule out a route.
pub proof fn a_card_that_rules_nothing_out_is_never_shown(answers: Answers, question: Question) {
  require every choice: Choice {
    every route: Route {
      if choice.question == question and route.is_open(answers) {
        route.is_open(answers.plus(:chose(choice)))
      }
    }
  }

  claim next_step(answers) != :show_card(question)
}

// Two families who have said the same things aloud are asked the same thing aloud next.
pub proof fn cards_never_change_what_is_asked_aloud(one: Answers, other: Answers) {
  require one.said_the_same(other)
  require next_step(one) is :ask_aloud(_)
  claim next_step(other) == next_step(one)
}

// Nobody is sent indoors while any answers to the unasked questions, on cards or aloud, could leave
// a single route.
pub proof fn indoors_is_the_last_resort(answers: Answers, fuller: Answers) {
  require next_step(answers) is :go_indoors and adds_to(fuller, answers)
  claim remaining(fuller).size >= 2

  if is_indoors_certain(answers.spoken()) {
    several_remain_once_certain(answers.spoken(), fuller)
    return
  }

  // The skipped spoken questions make no difference, so the cards alone narrow at least as far.
  spec tapped = with_card(with_card(answers, fuller, :own_home), fuller, :parent)
  what_has_been_asked(answers.spoken())
  fewer_remain(tapped, fuller)
  can_settle_misses_nothing(answers, unasked_cards(answers), tapped)
  if not can_narrow(answers, :housing) and not can_narrow(answers, :custody) {
    useless_alone_is_useless_together(answers, tapped)
    fewer_remain(answers, tapped)
  }
}

// A family that holds nothing back is never sent indoors.
pub proof fn only_holding_back_leads_indoors(answers: Answers) {
  require next_step(answers) is :go_indoors
  claim any question: Question {
    answers.get(question) is some(:dont_know(_) | :rather_not_say(_))
  }

  // If nothing was held back, any definite answers to the rest would leave a single route.
  spec complete = with_definite_answers(answers, Question.all)
  indoors_is_the_last_resort(answers, complete)
}

// Nothing more is asked, aloud or on a card, once no answers could take the spoken ones to a desk.
pub proof fn no_question_once_indoors_is_certain(answers: Answers) {
  require next_step(answers) is not :go_indoors
  claim any fuller: Answers {
    adds_to(fuller, answers.spoken()) and remaining(fuller).size == 1
  }

  can_settle_invents_nothing(answers.spoken(), unasked_questions(answers.spoken()))
}

// Until then no spoken question is skipped, whatever was tapped on a card.
pub proof fn the_questions_go_on_until_then(answers: Answers, fuller: Answers) {
  require adds_to(fuller, answers.spoken()) and remaining(fuller).size == 1
  claim if next_spoken(answers.spoken()) is some(question) {
    next_step(answers) == :ask_aloud(question)
  }

  several_remain_once_certain(answers.spoken(), fuller)
}
