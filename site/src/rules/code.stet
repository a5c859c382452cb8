// The code on a family's pass. It has two characters for the household's spoken answers, two for
// each child's, one to mark the end of the children, and four to check the rest. Passes outlive the
// page, so don't change this layout.
import ./answers { Answer, Answers }
import ./check_digits {
  Digit, a_slip_is_noticed, base, check_size, has_one_wrong, has_two_swapped, with_check,
}
import ./family { Family }
import ./questions { Choice, Question }

const alphabet = "23456789ABCDEFGHJKMNPQRSTUVWXYZ"
const group_size = 4

// No child's digit is this high, so no family's code is the start of another's.
const end_mark = 30

// Codes in the first layout had no end mark, and their second digit was below this. Ours is raised
// by it, so that none of those can be taken for one of these, even with a wrong ending.
const layout_offset = 5

pub fn code_of(family: Family) -> Text {
  claim symbols_in(result) == symbols_of(family)
  claim every byte in result.bytes { byte == '-' or is_legible(byte) }
  claim result.bytes.count(byte => byte != '-') == 7 + 2 * family.children.size

  in_groups(symbols_of(family))
}

fn in_groups(symbols: [u8]) -> Text {
  proved require every symbol in symbols { is_legible(symbol) }
  claim symbols_in(result) == symbols
  claim every byte in result.bytes { byte == '-' or is_legible(byte) }
  claim result.bytes.count(byte => byte != '-') == symbols.size

  var code = ""
  for at, symbol in symbols {
    if at > 0 and at % group_size == 0 { code.push('-') }
    code.push(symbol)
  }

  code
}

spec fn is_legible(byte: u8) -> Bool {
  byte is '0'..='9' | 'A'..='Z' and byte is not '0' | 'O' | '1' | 'I' | 'L'
}

// This is none unless the text is some family's code, apart from its case, spaces and dashes.
pub fn family_in(typed: Str) -> Family? {
  claim if result is some(family) { symbols_in(typed) == symbols_of(family) }

  // No text can put in a card's answer, or a name.
  claim if result is some(family) {
    every position, child in family.children {
      child.name == ""
        and not family.answers_for(position).has(:housing)
        and not family.answers_for(position).has(:custody)
    }
  }

  symbols = symbols_in(typed)
  if symbols.size < 5 + check_size { return none }

  // Any text gives some family, so what decides is whether this is that family's code.
  family = unpacked(digits_in(symbols))
  if symbols_of(family) == symbols { family } else { none }
}

// A tablet's keyboard, or a photograph's copied text, may give a fancier dash or space.
pub fn with_plain_separators(typed: Str) -> Text {
  var plain = ""
  for character in typed.chars {
    is_fancy = character is '\u{a0}' | '\u{2000}'..='\u{200b}' | '\u{2010}'..='\u{2015}'
      | '\u{202f}' | '\u{2212}'
    plain.push_char(if is_fancy { '-' } else { character })
  }

  plain
}

fn symbols_in(typed: [u8]) -> List<u8> {
  typed.filter(byte => byte != '-' and not byte.is_space()).map(byte => byte.upper_ascii())
}

fn digits_in(symbols: [u8]) -> List<Int> { symbols.map(symbol => alphabet.find(symbol) else 0) }

fn symbols_of(family: Family) -> List<u8> {
  claim result.size == 7 + 2 * family.children.size
  claim every symbol in result { is_legible(symbol) }
  claim every at, digit in with_check(packed(family)) { result[at] == alphabet[digit] }

  with_check(packed(family)).map(digit => alphabet[digit])
}

fn packed(family: Family) -> List<Digit> {
  List.filled_by(3 + 2 * family.children.size, at => digit_at(family, at))
}

fn digit_at(family: Family, at: Int) -> Digit {
  if at == 0 { return pair(family.answers_for(0), :area, :employer) }
  if at == 1 {
    return layout_offset + rank(family.answers_for(0).get(:bill))
  }

  if at == 2 + 2 * family.children.size { return end_mark }
  answers = family.answers_for(at / 2 - 1)
  if at % 2 == 0 {
    pair(answers, :grade, :enrolled)
  } else {
    pair(answers, :schooling, :certificate)
  }
}

fn unpacked(digits: [Int]) -> Family {
  require digits.size >= 5 + check_size

  first_two = with_pair(Answers(), :area, :employer, digits[0])
  household = with_rank(first_two, :bill, digits[1] % layout_offset)
  child_count = (digits.size - check_size - 3) / 2
  Family.restored(household, List.filled_by(child_count, child => own_answers(digits, child)))
}

fn own_answers(digits: [Int], child: Int) -> Answers {
  first_two = with_pair(Answers(), :grade, :enrolled, digits[2 + 2 * child])
  with_pair(first_two, :schooling, :certificate, digits[3 + 2 * child])
}

// One digit holds two answers, if the first has six ranks and the second has five.
fn pair(answers: Answers, first: Question, second: Question) -> Int {
  rank(answers.get(first)) * 5 + rank(answers.get(second))
}

fn with_pair(answers: Answers, first: Question, second: Question, digit: Int) -> Answers {
  with_rank(with_rank(answers, first, digit / 5), second, digit % 5)
}

fn rank(answer: Answer?) -> Int {
  match answer {
    none => 0
    some(:dont_know(_)) => 1
    some(:rather_not_say(_)) => 2
    some(:chose(choice)) => choice_rank(choice)
  }
}

table choice_rank(choice: Choice) -> Int {
  :returning or :in_zone or :staff or :pre_k or :in_english or :has_bill or :has_certificate => 3
  :out_of_town or :grade_school or :at_home => 5
  else                                      => 4
}

fn with_rank(answers: Answers, question: Question, wanted: Int) -> Answers {
  claim every other: Question { other == question or result.get(other) == answers.get(other) }
  claim if not question.is_delicate and not answers.has(question) {
    every told: Answers {
      if rank(told.get(question)) == wanted { result.get(question) == told.get(question) }
    }
  }

  if wanted == 1 { return answers.plus(:dont_know(question)) }
  if wanted == 2 { return answers.plus(:rather_not_say(question)) }
  choice =
    question.choices().first_where(choice => choice_rank(choice) == wanted) else return answers
  answers.plus(:chose(choice))
}

// Whether two families have as many children, who have said the same aloud, in the same order.
pub spec fn said_the_same(one: Family, other: Family) -> Bool {
  one.children.size == other.children.size and every child in 0..one.children.size {
    every question: Question {
      question.is_delicate
        or one.answers_for(child).get(question) == other.answers_for(child).get(question)
    }
  }
}

pub proof fn the_code_depends_only_on_what_was_said(one: Family, other: Family) {
  require said_the_same(one, other)
  claim symbols_of(one) == symbols_of(other)
  claim code_of(one) == code_of(other)

  prove every at in 0..3 + 2 * one.children.size { digit_at(one, at) == digit_at(other, at) }
}

pub proof fn a_code_brings_back_what_was_said(family: Family, typed: Str) {
  require symbols_in(typed) == symbols_in(code_of(family))
  claim family_in(typed) is some(restored) and said_the_same(restored, family)

  spec digits = digits_in(symbols_in(typed))
  unpacking_undoes_packing(family, digits)
  the_code_depends_only_on_what_was_said(unpacked(digits), family)
}

proof fn unpacking_undoes_packing(family: Family, digits: [Int]) {
  require digits.size == 7 + 2 * family.children.size and digits.size <= Size.max_items()
  require every at in 0..2 + 2 * family.children.size { digits[at] == digit_at(family, at) }
  claim said_the_same(unpacked(digits), family)
}

pub proof fn a_slip_is_refused(family: Family, typed: Str, at: Int) {
  spec right = symbols_in(code_of(family))

  require has_one_wrong(symbols_in(typed), right, at)
    or has_two_swapped(symbols_in(typed), right, at)

  claim family_in(typed) is none

  prove every one in 0..base {
    every other in 0..base { (alphabet[one] == alphabet[other]) == (one == other) }
  }

  if family_in(typed) is some(other) {
    a_slip_is_noticed(with_check(packed(other)), with_check(packed(family)), at)
  }
}

// Otherwise a cropped photograph could lose a child, or a stray key could add one.
pub proof fn a_code_cut_short_or_run_on_is_refused(family: Family, typed: Str) {
  spec right = symbols_in(code_of(family))
  spec given = symbols_in(typed)

  require given.size != right.size
  require every at in 0..min(given.size, right.size) { given[at] == right[at] }

  claim family_in(typed) is none

  // Where the shorter code has its end mark, the longer would have a child.
  if family_in(typed) is some(other) {
    spec fewer = min(family.children.size, other.children.size)
    only_the_end_is_marked(family, fewer)
    only_the_end_is_marked(other, fewer)
  }
}

proof fn only_the_end_is_marked(family: Family, child: Int) {
  require 0 <= child <= family.children.size
  claim (symbols_of(family)[2 + 2 * child] == 'Z') == (child == family.children.size)
}

// Every code in the first layout had one of these as its second character.
pub proof fn a_code_in_the_first_layout_is_refused(typed: Str) {
  require symbols_in(typed).size >= 2 and symbols_in(typed)[1] is '2'..='6'
  claim family_in(typed) is none
}
