// Four digits that go on the end of a code, so that a slip in copying it is noticed.

pub const base = 31
pub const check_size = 4

pub type Digit = Int where 0 <= it < base

// A code, read as one number with a 1 in front, is a multiple of this prime. One wrong digit or one
// swap always spoils that, and any other slip nearly always does. It has four digits in base 31.
const modulus = 900_001

pub spec fn is_sound(digits: [Digit]) -> Bool { remainder_of(digits) == 0 }

spec fn remainder_of(digits: [Digit]) -> Int {
  claim 0 <= result < modulus

  last = digits.last() else return 1
  (remainder_of(digits[..digits.size - 1]) * base + last) % modulus
}

pub fn with_check(digits: [Digit]) -> List<Digit> {
  claim result.size == digits.size + check_size and result[..digits.size] == digits
  claim is_sound(result)

  lacking = (modulus - remainder(digits) * (base * base * base * base) % modulus) % modulus
  var all: List<Digit> = copy digits
  all.push(lacking / (base * base * base))
  all.push(lacking / (base * base) % base)
  all.push(lacking / base % base)
  all.push(lacking % base)
  all
}

fn remainder(digits: [Digit]) -> Int {
  claim result == remainder_of(digits)

  var so_far = 1
  for digit in digits { so_far = (so_far * base + digit) % modulus }

  so_far
}

pub spec fn has_one_wrong<T: Equal>(typed: [T], right: [T], at: Int) -> Bool {
  typed.size == right.size
    and 0 <= at < right.size
    and every i in 0..right.size { (typed[i] == right[i]) == (i != at) }
}

pub spec fn has_two_swapped<T: Equal>(typed: [T], right: [T], at: Int) -> Bool {
  typed.size == right.size
    and 0 <= at < right.size - 1
    and right[at] != right[at + 1]
    and typed[at] == right[at + 1]
    and typed[at + 1] == right[at]
    and every i in 0..right.size { i == at or i == at + 1 or typed[i] == right[i] }
}

pub proof fn a_slip_is_noticed(typed: [Digit], right: [Digit], at: Int) {
  require has_one_wrong(typed, right, at) or has_two_swapped(typed, right, at)
  claim not (is_sound(typed) and is_sound(right))

  prove typed[..at] == right[..at]

  // The remainders differ just after the slip, and the same digits can't bring them together again.
  spec end = if has_one_wrong(typed, right, at) { at + 1 } else { at + 2 }
  prove remainder_of(typed[..end]) != remainder_of(right[..end])
  remainders_stay_apart(typed, right, end)
}

proof fn remainders_stay_apart(one: [Digit], other: [Digit], from: Int) {
  require 0 <= from <= one.size and one.size == other.size
  require every i in from..one.size { one[i] == other[i] }
  require remainder_of(one[..from]) != remainder_of(other[..from])
  decreases one.size - from
  claim remainder_of(one) != remainder_of(other)

  if from < one.size { remainders_stay_apart(one, other, from + 1) }
}
