// What a family has said about one child.
import ./questions { Choice, Question }

pub type Answer = chose(Choice) | dont_know(Question) | rather_not_say(Question)

pub fn Answer.question(self) -> Question {
  match self {
    :chose(choice) => choice.question
    :dont_know(question) | :rather_not_say(question) => question
  }
}

pub fn Answer.label(self) -> Text {
  match self {
    :chose(choice) => choice.label
    :dont_know(_) => "Don’t know"
    :rather_not_say(_) => "Rather not say"
  }
}

// Each question has a slot, which can only hold an answer to that question.
pub type Answers { slots: List<Answer?> }
  claim @slots.size == Question.all.size
  claim every question in Question.all {
    if @slots[Int(question)] is some(answer) { answer.question() == question }
  }

pub fn Answers.new() -> Answers {
  claim every question: Question { result.get(question) is none }

  Answers { slots: List.filled(Question.all.size, none) }
}

pub fn Answers.get(self, question: Question) -> Answer? { @slots[Int(question)] }

pub fn Answers.has(self, question: Question) -> Bool { @get(question) is not none }

pub fn Answers.include(self, choice: Choice) -> Bool {
  @get(choice.question) == some(Answer.chose(choice))
}

pub fn Answers.hold_back(self, question: Question) -> Bool {
  @get(question) is some(:dont_know(_) | :rather_not_say(_))
}

// Whether the choice could still be the truth. Only choosing another one says that it isn't.
pub fn Answers.allow(self, choice: Choice) -> Bool {
  if @get(choice.question) is some(:chose(chosen)) { chosen == choice } else { true }
}

// The new answer replaces any earlier one to the same question.
pub fn Answers.plus(self, answer: Answer) -> Answers {
  claim every question: Question {
    result.get(question)
      == if question == answer.question() { some(answer) } else { @get(question) }
  }

  var slots = copy @slots
  slots[Int(answer.question())] = answer
  Answers { slots }
}

// The answers that were said aloud, which the rest of the line has heard anyway.
pub fn Answers.spoken(self) -> Answers {
  claim every question: Question {
    result.get(question) == if question.is_delicate { none } else { @get(question) }
  }

  Answers {
    slots: Question.all.map(question => if question.is_delicate { none } else { @get(question) }),
  }
}

// Whether the two are the same aloud, whatever was tapped on the cards.
pub spec fn Answers.said_the_same(self, other: Answers) -> Bool {
  every question: Question {
    question.is_delicate or @get(question) == other.get(question)
  }
}

pub fn Answers.without(self, erased: Question) -> Answers {
  claim every question: Question {
    result.get(question) == if question == erased { none } else { @get(question) }
  }

  var slots = copy @slots
  slots[Int(erased)] = none
  Answers { slots }
}

pub fn combined(household: Answers, own: Answers) -> Answers {
  claim every question: Question {
    result.get(question)
      == if question.scope is :household { household.get(question) } else { own.get(question) }
  }

  slots = Question.all.map(question => if question.scope is :household {
    household.get(question)
  } else {
    own.get(question)
  })

  Answers { slots }
}

// There's nothing in an Answers but its answers.
pub proof fn same_answers(one: Answers, other: Answers) {
  require every question: Question { one.get(question) == other.get(question) }
  claim one == other
}
