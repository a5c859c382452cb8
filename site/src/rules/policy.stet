// The district's policy, as it would be applied by someone who knew everything about a child. The
// page never runs this. It's what `Route.is_open` is held to, so the two must be kept separate.
import ./admissions_key { next_step }
import ./answers { Answer, Answers }
import ./questions { Choice, Question }
import ./routes { Route }

spec fn says(answers: Answers, choice: Choice) -> Bool {
  answers.get(choice.question) == some(Answer.chose(choice))
}

// The first line that fits decides.
spec fn rightful_route(truth: Answers) -> Route {
  if says(truth, :returning) { return :returning }
  if says(truth, :no_bill) and says(truth, :temporary_home) { return :temporary_housing }
  if says(truth, :no_certificate) and says(truth, :guardian) { return :guardianship }
  if says(truth, :no_certificate) and says(truth, :foster_carer) { return :foster_care }
  if says(truth, :out_of_town) {
    return if says(truth, :staff) { :staff_family } else { :permit }
  }

  if says(truth, :in_district) { return :school_choice }
  if says(truth, :pre_k) { return :pre_k }
  if says(truth, :kindergarten) { return :kindergarten }
  if says(truth, :other_language) { return :language }
  if says(truth, :at_home) { return :placement }
  :transfer
}

spec fn is_complete(truth: Answers) -> Bool {
  every question: Question { truth.get(question) is some(:chose(_)) }
}

pub proof fn full_answers_leave_only_the_rightful_route(truth: Answers, route: Route) {
  require is_complete(truth)
  claim route.is_open(truth) == (route == rightful_route(truth))
}

// A family may hold back as much as it likes, as long as what it does say is true.
pub proof fn the_rightful_route_is_never_lost(truth: Answers, told: Answers) {
  require is_complete(truth)
  require every choice: Choice {
    if says(told, choice) { says(truth, choice) }
  }

  claim rightful_route(truth).is_open(told)
  claim if next_step(told) is :go_to_desk(route) { route == rightful_route(truth) }
}

// This holds even where the new answer replaces a definite one.
pub proof fn holding_back_rules_nothing_out(answers: Answers, question: Question, route: Route) {
  require route.is_open(answers)
  claim route.is_open(answers.plus(:dont_know(question)))
  claim route.is_open(answers.plus(:rather_not_say(question)))
}

pub proof fn some_route_is_always_open(answers: Answers) {
  claim any route: Route { route.is_open(answers) }
}
