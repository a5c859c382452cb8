// Facts about the key that its promises, and those in papers.stet, are proved from.
part of admissions_key

// A child at a desk is known to be returning or new, and a new one was asked about both papers.
pub proof fn what_is_known_at_a_desk(answers: Answers, route: Route) {
  require next_step(answers) == :go_to_desk(route)
  claim if route is :returning {
    answers.include(:returning)
  } else {
    answers.include(:new_here) and answers.has(:bill) and answers.has(:certificate)
  }

  what_has_been_asked(answers.spoken())
}

// Once the spoken questions run out, each has been asked unless an answer made it beside the point.
proof fn what_has_been_asked(answers: Answers) {
  require not answers.has(:housing) and not answers.has(:custody)
  require next_spoken(answers) is none

  spec may_be_new = answers.allow(:new_here)
  spec may_be_zoned = may_be_new and answers.allow(:in_zone)
  claim answers.has(:enrolled)
  claim if may_be_new {
    answers.has(:area) and answers.has(:bill) and answers.has(:certificate)
  }

  claim if may_be_new and answers.allow(:out_of_town) { answers.has(:employer) }
  claim if may_be_zoned { answers.has(:grade) }
  claim if may_be_zoned and answers.allow(:grade_school) { answers.has(:schooling) }

  asked_if_it_matters(answers, :in_zone, :school_choice)
  asked_if_it_matters(answers, :has_bill, :temporary_housing)
  asked_if_it_matters(answers, :has_certificate, :guardianship)
  asked_if_it_matters(answers, :staff, :permit)
  asked_if_it_matters(answers, :pre_k, :kindergarten)
  asked_if_it_matters(answers, :at_home, :transfer)
}

proof fn asked_if_it_matters(answers: Answers, choice: Choice, route: Route) {
  require next_spoken(answers) is none and not choice.question.is_delicate
  claim if route.is_open(answers) and not route.is_open(answers.plus(:chose(choice))) {
    answers.has(choice.question)
  }
}

proof fn several_remain_once_certain(spoken: Answers, fuller: Answers) {
  require adds_to(fuller, spoken)
  claim if is_indoors_certain(spoken) { remaining(fuller).size >= 2 }

  // The search shows that there isn't just one route, which would still allow none.
  some_route_remains(fuller)
  can_settle_misses_nothing(spoken, unasked_questions(spoken), fuller)
}

proof fn can_settle_misses_nothing(answers: Answers, questions: [Question], fuller: Answers) {
  require every question: Question {
    questions.has(question) or fuller.get(question) == answers.get(question)
  }

  decreases questions.size
  claim if remaining(fuller).size == 1 { can_settle(answers, questions) }

  unfold can_settle
  if questions.first() is some(question) {
    // The search only tries definite answers, but any of those narrows as far as giving none.
    spec choice = if fuller.get(question) is some(:chose(chosen)) {
      chosen
    } else {
      question.choices()[0]
    }

    spec definite = fuller.plus(:chose(choice))
    fewer_remain(definite, fuller)
    can_settle_misses_nothing(answers.plus(:chose(choice)), questions[1..], definite)
  }
}

proof fn can_settle_invents_nothing(answers: Answers, questions: [Question]) {
  require can_settle(answers, questions)
  decreases questions.size
  claim any fuller: Answers {
    remaining(fuller).size == 1 and every question: Question {
      questions.has(question) or fuller.get(question) == answers.get(question)
    }
  }

  unfold can_settle
  if questions.first() is some(question) {
    spec rest = questions[1..]
    spec settling =
      question.choices().first_where(choice => can_settle(answers.plus(:chose(choice)), rest))
    if settling is some(choice) {
      can_settle_invents_nothing(answers.plus(:chose(choice)), rest)
    }
  }
}

proof fn useless_alone_is_useless_together(answers: Answers, tapped: Answers) {
  require not can_narrow(answers, :housing) and not can_narrow(answers, :custody)
  require adds_to(tapped, answers)
  require tapped.said_the_same(answers)
  claim every route: Route { route.is_open(tapped) or not route.is_open(answers) }

  prove answers.has(:housing) or not rules_out(answers, :own_home)
  prove answers.has(:custody) or not rules_out(answers, :parent)
  prove answers.has(:housing) or not Route.temporary_housing.is_open(answers)
  prove answers.has(:custody) or not Route.guardianship.is_open(answers)
}

// Answers the fallback's card, if it's unasked, with the choice in `fuller` or else the fallback.
spec fn with_card(answers: Answers, fuller: Answers, fallback: Choice) -> Answers {
  if answers.has(fallback.question) { return answers }
  choice = if fuller.get(fallback.question) is some(:chose(chosen)) { chosen } else { fallback }
  answers.plus(:chose(choice))
}

spec fn with_definite_answers(answers: Answers, questions: [Question]) -> Answers {
  claim adds_to(result, answers)
  claim every question: Question {
    if questions.has(question) and not answers.has(question) {
      result.get(question) is some(:chose(_))
    }
  }

  first = questions.first() else return answers
  rest = with_definite_answers(answers, questions[1..])
  if answers.has(first) { rest } else { rest.plus(:chose(first.choices()[0])) }
}

proof fn some_route_remains(answers: Answers) { claim remaining(answers).size >= 1 }

proof fn fewer_remain(narrow: Answers, wide: Answers) {
  require every route: Route { route.is_open(wide) or not route.is_open(narrow) }
  claim 1 <= remaining(narrow).size <= remaining(wide).size

  a_stricter_test_counts_fewer(
    Route.all,
    route => route.is_open(narrow),
    route => route.is_open(wide),
  )
}

proof fn a_stricter_test_counts_fewer(
  routes: [Route],
  strict: fn(Route) -> Bool,
  loose: fn(Route) -> Bool,
) {
  require every route: Route { loose(route) or not strict(route) }
  claim routes.count(strict) <= routes.count(loose)

  if routes.size > 0 { a_stricter_test_counts_fewer(routes[1..], strict, loose) }
}
