// Four digits that go on the end of a code, so that a slip in copying it is noticed.

pub const base = 31
pub const check_size = 4

pub type Digit = Int where 0 <= it < base

// A code, read as one number with a 1 in front, is a multiple of this prime. One wrong digit or one
// swap always spoils that, and any other slip nearly always does. It has four digits in base 31.
const modulus = 900_001

pub spec fn is_sound(digits: [Digit]) -> Bool { remainder_of(digits) == 0 }

spec fn remainder_of(digits: [Digit]) -> Int {
  claim 0 <= result < modulus

  last = digits.last() else return 1
  (remainder_of(digits[..digits.size - 1]) * base + last) % modulus
}

pub fn with_check(digits: [Digit]) -> List<Digit> {
  claim result.size == digits.size + check_size and result[..digits.size] == digits
  claim is_sound(result)

  lacking = (modulus - remainder(digits) * (base * base * base * base) % modulus) % modulus
  var all: List<Digit> = copy digits
  all.push(lacking / (base * base * base))
  all.push(lacking / (base * base) % base)
  all.push(lacking / base % base)
  all.push(lacking % base)
  all
}

fn remainder(digits: [Digit]) -> Int {
  claim result == remainder_of(digits)

  var so_far = 1
  for digit in digits { so_far = (so_far * base + digit) % modulus }
  so_far
}
