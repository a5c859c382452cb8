import ./answers { Answer }
import ./helpers { answers_of, choosing }

// Plays a family that gives these choices, and doesn't know the answer to anything else.
fn interview(truth: [Choice]) -> List<Step> {
  var answers = Answers(), steps = List<Step>()
  loop {
    step = next_step(answers)
    steps.push(step)
    question = match step {
      :ask_aloud(asked) | :show_card(asked) => asked
      else => return steps
    }

    choice = truth.first_where(known => known.question == question)
    answers = answers.plus(choice.map(known => Answer.chose(known)) else :dont_know(question))
  }
}

fn after_the_spoken_part(truth: [Choice]) -> List<Step> {
  interview(truth).filter(step => step is not :ask_aloud(_))
}

test "a returning child takes one question" {
  expect interview([:returning]) == [:ask_aloud(:enrolled), :go_to_desk(:returning)]
}

test "a family with its papers is asked nothing needless, and sees no card" {
  expect interview([:new_here, :out_of_town, :staff, :pre_k, :has_bill, :has_certificate]) == [
    :ask_aloud(:enrolled), :ask_aloud(:area), :ask_aloud(:employer), :ask_aloud(:bill),
    :ask_aloud(:certificate), :go_to_desk(:staff_family),
  ]
}

test "each missing paper brings up its own card" {
  expect after_the_spoken_part([:new_here, :in_district, :no_bill, :has_certificate, :own_home])
    == [:show_card(:housing), :go_to_desk(:school_choice)]
  expect after_the_spoken_part([:new_here, :in_district, :has_bill, :no_certificate, :guardian])
    == [:show_card(:custody), :go_to_desk(:guardianship)]
  expect after_the_spoken_part([:new_here, :no_bill, :no_certificate, :own_home, :foster_carer])
    == [:show_card(:housing), :show_card(:custody), :go_to_desk(:foster_care)]
}

test "there's no second card once the first has settled the route, or been declined" {
  expect after_the_spoken_part([:new_here, :no_bill, :no_certificate, :temporary_home])
    == [:show_card(:housing), :go_to_desk(:temporary_housing)]
  expect after_the_spoken_part([:new_here, :in_district, :no_bill, :no_certificate])
    == [:show_card(:housing), :go_indoors]
}

test "a family that knows nothing goes indoors without a card" {
  expect after_the_spoken_part([]) == [:go_indoors]
}

// Follows every definite answer to every question that comes up, and gives how each path ends.
fn endings(answers: Answers) -> List<Step> {
  match next_step(answers) {
    :ask_aloud(question) | :show_card(question) =>
      question.choices().flat_map(choice => endings(answers.plus(:chose(choice))))
    ending => [ending]
  }
}

test "definite answers always lead to a desk, and every route can be reached" {
  reached = endings(Answers())
  expect not reached.has(:go_indoors)
  expect Route.all.all(route => reached.has(:go_to_desk(route)))
}

fn any_answers_would_settle(answers: Answers) -> Bool {
  unasked = Question.all.first_where(question => not answers.has(question))
    else return remaining(answers).size == 1
  unasked.choices().any(choice => any_answers_would_settle(answers.plus(:chose(choice))))
}

test "nobody goes indoors while more questions could settle the route" (given: List<Answer>) {
  var answers = answers_of(given)
  while next_step(answers) is :ask_aloud(question) { answers = answers.plus(:dont_know(question)) }
  if next_step(answers) is :go_indoors { expect not any_answers_would_settle(answers) }
}

test "the spoken questions stop just when no answers could lead to a desk" (given: List<Answer>) {
  answers = answers_of([Answer.chose(:new_here)] + given)
  if not any_answers_would_settle(answers.spoken()) {
    expect next_step(answers) == :go_indoors
  } else {
    expect next_step(answers.spoken()) != :go_indoors
  }
}

test "with the part of town unknown, a paper that's missing keeps the questions going" {
  unsure = choosing([:new_here, :has_bill, :has_certificate]).plus(:dont_know(:area))
  expect next_step(unsure) == :go_indoors
  expect next_step(unsure.plus(:rather_not_say(each(:bill, :certificate)))) == :go_indoors
  expect next_step(unsure.plus(:chose(each(:no_bill, :no_certificate)))) == :ask_aloud(:employer)
}
