// What each digit of a family's code holds. Passes outlive the page, so don't change any of this.
//
//     the household's pairs, each child's pairs in turn, the end mark, the check digits
import ./answers { Answer, Answers }
import ./check_digits { Digit, check_size }
import ./family { Family }
import ./questions { Choice, Question }

// One digit holds a pair of ranks, as `high * low_ranks + low`.
type Pair = answers(high: Question, low: Question) | version_and(low: Question)

const household_pairs: [Pair; 2] = [:answers(:area, :employer), :version_and(:bill)]
const child_pairs: [Pair; 2] = [:answers(:grade, :enrolled), :answers(:schooling, :certificate)]

// A question with two choices has this many ranks, so one with three has to be a pair's high half.
const low_ranks = 5

// The first layout had 0 in this place, and no end mark. So none of its codes can be taken for one
// of these, even with a wrong ending.
const version = 1

// No child's digit is this high, so no family's code is the start of another's.
pub const end_mark = 30
const end_mark_size = 1

// The end mark is where one more child would start.
pub fn child_start(position: Int) -> Int { household_pairs.size + child_pairs.size * position }

pub fn packed_size(child_count: Int) -> Int { child_start(child_count) + end_mark_size }

pub fn code_size(child_count: Int) -> Int { packed_size(child_count) + check_size }

// A card's choice is never in a code, so it ranks as no answer does.
table rank(answer: Answer?) -> Int {
  none                                       => 0
  some(:chose(:own_home | :temporary_home | :parent | :guardian | :foster_carer)) => 0
  some(:dont_know(_))                        => 1
  some(:rather_not_say(_))                   => 2
  some(:chose(:returning | :in_zone | :staff | :pre_k | :in_english)) => 3
  some(:chose(:has_bill | :has_certificate)) => 3
  some(:chose(:new_here | :in_district | :not_staff | :kindergarten | :other_language)) => 4
  some(:chose(:no_bill | :no_certificate))   => 4
  some(:chose(:out_of_town | :grade_school | :at_home)) => 5
}

// These are all of a code's digits but the check digits.
pub fn packed(family: Family) -> List<Digit> {
  List.filled_by(packed_size(family.children.size), at => digit_at(family, at))
}

pub fn digit_at(family: Family, at: Int) -> Digit {
  if at < child_start(0) { return household_pairs[at].digit(family.answers_for(0)) }
  if at == child_start(family.children.size) { return end_mark }
  offset = at - child_start(0)
  child_pairs[offset % child_pairs.size].digit(family.answers_for(offset / child_pairs.size))
}

fn Pair.digit(self, answers: Answers) -> Int {
  match self {
    :answers(high, low) => rank(answers.get(high)) * low_ranks + rank(answers.get(low))
    :version_and(low) => version * low_ranks + rank(answers.get(low))
  }
}

// This takes a whole code's digits, and gives some family whatever they are.
pub fn unpacked(digits: [Int]) -> Family {
  require digits.size >= code_size(1)

  child_count = (digits.size - code_size(0)) / child_pairs.size
  Family.restored(
    answers_at(digits, 0, household_pairs),
    List.filled_by(child_count, position => answers_at(digits, child_start(position), child_pairs)),
  )
}

fn answers_at(digits: [Int], start: Int, pairs: [Pair; 2]) -> Answers {
  claim if pairs == household_pairs or pairs == child_pairs {
    not result.has(:housing) and not result.has(:custody)
  }

  with_pair(with_pair(Answers(), pairs[0], digits[start]), pairs[1], digits[start + 1])
}

fn with_pair(answers: Answers, pair: Pair, digit: Int) -> Answers {
  match pair {
    :answers(high, low) =>
      with_rank(with_rank(answers, high, digit / low_ranks), low, digit % low_ranks)
    :version_and(low) => with_rank(answers, low, digit % low_ranks)
  }
}

fn with_rank(answers: Answers, question: Question, wanted: Int) -> Answers {
  claim every other: Question { other == question or result.get(other) == answers.get(other) }
  claim if not question.is_delicate and not answers.has(question) {
    every told: Answers {
      if rank(told.get(question)) == wanted { result.get(question) == told.get(question) }
    }
  }

  if wanted == rank(:dont_know(question)) { return answers.plus(:dont_know(question)) }
  if wanted == rank(:rather_not_say(question)) { return answers.plus(:rather_not_say(question)) }
  choice =
    question.choices().first_where(choice => rank(:chose(choice)) == wanted) else return answers
  answers.plus(:chose(choice))
}
