// The code on a family's pass. It has two characters for the household's spoken answers, two for
// each child's, and four to check the rest. Passes outlive the page, so don't change this layout.
import ./answers { Answer, Answers }
import ./check_digits { Digit, check_size, with_check }
import ./family { Family }
import ./questions { Choice, Question }

const alphabet = "23456789ABCDEFGHJKMNPQRSTUVWXYZ"
const group_size = 4

pub fn code_of(family: Family) -> Text {
  var code = ""
  for at, symbol in symbols_of(family) {
    if at > 0 and at % group_size == 0 { code.push('-') }
    code.push(symbol)
  }

  code
}

// This is none unless the text is some family's code, apart from its case, spaces and dashes.
pub fn family_in(typed: Str) -> Family? {
  symbols = symbols_in(typed)
  if symbols.size < 4 + check_size { return none }

  // Any text gives some family, so what decides is whether this is that family's code.
  family = unpacked(symbols.map(symbol => alphabet.find(symbol) else 0))
  if symbols_of(family) == symbols { family } else { none }
}

// A tablet's keyboard, or a photograph's copied text, may give a fancier dash or space.
pub fn with_plain_separators(typed: Str) -> Text {
  var plain = ""
  for character in typed.chars {
    is_fancy = character is '\u{a0}' | '\u{2000}'..='\u{200b}' | '\u{2010}'..='\u{2015}'
      | '\u{202f}' | '\u{2212}'
    plain.push_char(if is_fancy { '-' } else { character })
  }

  plain
}

fn symbols_in(typed: [u8]) -> List<u8> {
  typed.filter(byte => byte != '-' and not byte.is_space()).map(byte => byte.upper_ascii())
}

fn symbols_of(family: Family) -> List<u8> {
  with_check(packed(family)).map(digit => alphabet[digit])
}

fn packed(family: Family) -> List<Digit> {
  List.filled_by(2 + 2 * family.children.size, at => digit_at(family, at))
}

fn digit_at(family: Family, at: Int) -> Digit {
  if at == 0 { return pair(family.answers_for(0), :area, :employer) }
  if at == 1 { return rank(family.answers_for(0).get(:bill)) }
  answers = family.answers_for(at / 2 - 1)
  if at % 2 == 0 {
    pair(answers, :grade, :enrolled)
  } else {
    pair(answers, :schooling, :certificate)
  }
}

fn unpacked(digits: [Int]) -> Family {
  household = with_rank(with_pair(Answers(), :area, :employer, digits[0]), :bill, digits[1])
  child_count = (digits.size - check_size) / 2 - 1
  Family.restored(household, List.filled_by(child_count, child => own_answers(digits, child)))
}

fn own_answers(digits: [Int], child: Int) -> Answers {
  first_two = with_pair(Answers(), :grade, :enrolled, digits[2 + 2 * child])
  with_pair(first_two, :schooling, :certificate, digits[3 + 2 * child])
}

// One digit holds two answers, if the first has six ranks and the second has five.
fn pair(answers: Answers, first: Question, second: Question) -> Int {
  rank(answers.get(first)) * 5 + rank(answers.get(second))
}

fn with_pair(answers: Answers, first: Question, second: Question, digit: Int) -> Answers {
  with_rank(with_rank(answers, first, digit / 5), second, digit % 5)
}

fn rank(answer: Answer?) -> Int {
  match answer {
    none => 0
    some(:dont_know(_)) => 1
    some(:rather_not_say(_)) => 2
    some(:chose(choice)) => choice_rank(choice)
  }
}

table choice_rank(choice: Choice) -> Int {
  :returning or :in_zone or :staff or :pre_k or :in_english or :has_bill or :has_certificate => 3
  :out_of_town or :grade_school or :at_home => 5
  else                                      => 4
}

fn with_rank(answers: Answers, question: Question, wanted: Int) -> Answers {
  if wanted == 1 { return answers.plus(:dont_know(question)) }
  if wanted == 2 { return answers.plus(:rather_not_say(question)) }
  choice =
    question.choices().first_where(choice => choice_rank(choice) == wanted) else return answers
  answers.plus(:chose(choice))
}
