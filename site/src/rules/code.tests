import ./answers { Answer }
import ./check_digits { Digit }
import ./questions { Question }

// Each answer goes to a child by its position, and those with no answers are children too.
type Told = List<List<Answer>> where 1 <= it.size <= 6

fn family_that_told(told: [List<Answer>]) -> Family {
  var family = Family()
  for position, answers in told {
    if position > 0 { family.add_sibling() }
    for answer in answers { family.record(position, answer) }
  }

  family
}

fn aloud(told: [List<Answer>]) -> List<List<Answer>> {
  told.map(answers => answers.filter(answer => not answer.question().is_delicate))
}

fn three_children() -> Family {
  family_that_told([
    [
      :chose(:new_here), :chose(:in_zone), :chose(:kindergarten), :chose(:has_bill),
      :chose(:has_certificate),
    ],
    [:chose(:new_here), :chose(:grade_school), :chose(:in_english), :chose(:has_certificate)],
    [:chose(:returning)],
  ])
}

test "a code brings back the spoken answers, and no name or card's answer" (told: Told) {
  var family = family_that_told(told)
  family.rename(0, "Ana")
  code = code_of(family)
  expect code == code_of(family_that_told(aloud(told)))
  expect family_in(code) == family_that_told(aloud(told))
  expect code.replace("-", "").size <= 6 + 3 * told.size
  expect code.split('-').list().all(group => 1 <= group.size <= 4)
  expect code.bytes.all(byte => byte is '-' | '2'..='9' | 'A'..='Z' and byte is not 'O' | 'I' | 'L')
}

fn replies_to(question: Question) -> List<Answer> {
  question.choices().map(choice => Answer.chose(choice))
    + [:dont_know(question), :rather_not_say(question)]
}

test "every reply to every spoken question comes back, for a sibling too" {
  for question in Question.all.filter(asked => not asked.is_delicate) {
    for reply in replies_to(question) {
      family = family_that_told([[], [reply]])
      expect family_in(code_of(family)) == family
    }
  }
}

// This was worked out apart from the code. If it changes, passes already given out stop working.
test "the layout stays as it is" { expect code_of(three_children()) == "HAT5-YM52-ZZ6A-2" }

test "each reply keeps its place and its character" {
  (question, first_groups) = each(
    (Question.enrolled, "2752 2762 2732 2742"),
    (Question.area, "H722 P722 U722 7722 C722"),
    (Question.employer, "5722 6722 3722 4722"),
    (Question.grade, "27H2 27P2 27U2 2772 27C2"),
    (Question.schooling, "272H 272P 272U 2727 272C"),
    (Question.bill, "2A22 2B22 2822 2922"),
    (Question.certificate, "2725 2726 2723 2724"),
  )
  codes = replies_to(question).map(reply => code_of(family_that_told([[reply]])))
  expect codes.map(code => "{code[..4]}").join(" ") == first_groups
}

test "case, spaces and dashes don't matter" {
  code = code_of(three_children())
  typed = each(code.lower_ascii(), code.replace("-", ""), " -{code.replace("-", " \t- ")}\n")
  expect family_in(typed) == three_children()
}

test "a fancier dash or space is a separator too, but no other character is" {
  code = code_of(three_children())
  for separator in "\r\u{c}\u{a0}\u{2000}\u{200b}\u{2010}\u{2015}\u{202f}\u{2212}".chars {
    expect family_in(code.replace("-", "{separator}")) == three_children()
  }

  for other in "_.\u{b}\u{1fff}\u{200c}\u{2016}\u{3000}".chars {
    expect family_in(code.replace("-", "{other}")) is none
  }

  // This letter's low byte is an H.
  expect family_in(code.replace("H", "\u{148}")) is none
}

test "children are numbered from 1, whoever was removed" {
  var family = three_children()
  family.remove(0)
  restored = family_in(code_of(family)) else panic("it's a good code")
  expect List.filled_by(restored.children.size, position => restored.label(position))
    == ["Child 1", "Child 2"]
  expect restored.answers_for(1) == family.answers_for(1)
}

test "a wrong, swapped, missing or extra character is refused, as is a code cut short" {
  family = each(Family(), three_children())
  code = code_of(family).replace("-", "")
  for at in 0..code.size {
    (before, here, after) = (code[..at], code[at..at + 1], code[at + 1..])
    expect family_in(before) is none and family_in("{before}{after}") is none
    for other in "{alphabet}0O1IL.é".chars {
      if "{other}" != here { expect family_in("{before}{other}{after}") is none }
      expect family_in("{before}{other}{here}{after}") is none
    }

    if not after.is_empty() and after[..1] != here {
      expect family_in("{before}{after[..1]}{here}{after[1..]}") is none
    }
  }
}

test "any family's code is refused if it's cut anywhere, or has one or two more" (told: Told) {
  code = code_of(family_that_told(told))
  for size in 0..code.size { expect family_in(code[..size]) is none }
  for first in "{alphabet}0O1IL".chars {
    expect family_in("{code}{first}") is none
    for second in "{alphabet}0O1IL".chars { expect family_in("{code}{first}{second}") is none }
  }
}

test "a made-up code with the right check can't put in a card's answer" (digits: List<Digit>) {
  // Few lists are laid out as a code is, so each is also tried as the children's part of one.
  silent_household: List<Digit> = [0, 5]
  framed = silent_household + digits + [end_mark]
  symbols = with_check(each(digits, framed)).map(digit => alphabet[digit])
  if family_in(symbols.utf8_lossy()) is some(family) {
    expect symbols_of(family) == symbols
    for position in 0..family.children.size {
      expect family.answers_for(position) == family.answers_for(position).spoken()
    }
  }
}

test "a family of any size has a code" {
  family = family_that_told(List.filled(500, [Answer.chose(:returning)]))
  expect family_in(code_of(family)) == family
}
