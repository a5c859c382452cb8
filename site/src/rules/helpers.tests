import ./answers { Answer, Answers }
import ./questions { Choice }

pub fn answers_of(given: [Answer]) -> Answers {
  var all = Answers()
  for answer in given { all = all.plus(answer) }
  all
}

pub fn choosing(choices: [Choice]) -> Answers {
  answers_of(choices.map(choice => Answer.chose(choice)))
}
