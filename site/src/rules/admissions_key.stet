// The key itself: given a child's answers so far, what happens next.
import ./answers { Answers }
import ./questions { Choice, Question }
import ./routes { Route, remaining }

part key_promises, key_lemmas

pub type Step = ask_aloud(Question) | show_card(Question) | go_to_desk(Route) | go_indoors

pub fn next_step(answers: Answers) -> Step {
  claim match result {
    :ask_aloud(question) => not question.is_delicate and not answers.has(question)
    :show_card(question) => question.is_delicate and not answers.has(question)
    :go_to_desk(route) => every other: Route { other.is_open(answers) == (other == route) }
    :go_indoors => true
  }

  claim if result is :show_card(_) | :go_indoors { remaining(answers).size >= 2 }

  // A sibling may start with a card's answer from the household. If that saved a spoken question,
  // the line would hear the difference, so it's left out here.
  spoken = answers.spoken()
  proof several_remain_once_certain(spoken, answers)
  if is_indoors_certain(spoken) { return :go_indoors }
  if next_spoken(spoken) is some(question) { return :ask_aloud(question) }
  if remaining(answers) is [route] { return :go_to_desk(route) }
  if next_card(answers) is some(question) { return :show_card(question) }
  :go_indoors
}

// A child who may or may not be returning always has two routes. The search would find that too,
// but only after trying every answer to all the other questions.
fn is_indoors_certain(spoken: Answers) -> Bool {
  spoken.hold_back(:enrolled) or not can_settle(spoken, unasked_questions(spoken))
}

fn next_spoken(answers: Answers) -> Question? {
  Question.all.first_where(question => not question.is_delicate and can_narrow(answers, question))
}

// A family that will go indoors whatever it taps is spared the cards.
fn next_card(answers: Answers) -> Question? {
  cards = unasked_cards(answers)
  if not can_settle(answers, cards) { return none }
  cards.first_where(question => can_narrow(answers, question))
}

fn unasked_questions(answers: Answers) -> List<Question> {
  Question.all.filter(question => not answers.has(question))
}

fn unasked_cards(answers: Answers) -> List<Question> {
  Question.all.filter(question => question.is_delicate and not answers.has(question))
}

// Whether the question hasn't been asked, and some answer to it would rule out an open route.
fn can_narrow(answers: Answers, question: Question) -> Bool {
  not answers.has(question) and question.choices().any(choice => rules_out(answers, choice))
}

fn rules_out(answers: Answers, choice: Choice) -> Bool {
  after = answers.plus(:chose(choice))
  Route.all.any(route => route.is_open(answers) and not route.is_open(after))
}

// Whether some way of answering these questions would leave a single route.
fn can_settle(answers: Answers, questions: [Question]) -> Bool {
  question = questions.first() else return remaining(answers).size == 1
  question.choices().any(choice => can_settle(answers.plus(:chose(choice)), questions[1..]))
}
