// The code on a family's pass, as text. code_layout.stet says what its digits hold.
import ./check_digits { a_slip_is_noticed, base, has_one_wrong, has_two_swapped, with_check }
import ./code_layout { child_start, code_size, digit_at, end_mark, packed, packed_size, unpacked }
import ./family { Family }

const alphabet = "23456789ABCDEFGHJKMNPQRSTUVWXYZ"
const group_size = 4

pub fn code_of(family: Family) -> Text {
  claim symbols_in(result) == symbols_of(family)
  claim every byte in result.bytes { byte == '-' or is_legible(byte) }

  // These are the numbers that README.md promises, so they aren't taken from the layout.
  claim result.bytes.count(byte => byte != '-') == 7 + 2 * family.children.size

  in_groups(symbols_of(family))
}

fn in_groups(symbols: [u8]) -> Text {
  proved require every symbol in symbols { is_legible(symbol) }
  claim symbols_in(result) == symbols
  claim every byte in result.bytes { byte == '-' or is_legible(byte) }
  claim result.bytes.count(byte => byte != '-') == symbols.size

  var code = ""
  for at, symbol in symbols {
    if at > 0 and at % group_size == 0 { code.push('-') }
    code.push(symbol)
  }

  code
}

spec fn is_legible(byte: u8) -> Bool {
  byte is '0'..='9' | 'A'..='Z' and byte is not '0' | 'O' | '1' | 'I' | 'L'
}

// This is none unless the text is some family's code, apart from its case, spaces and dashes.
pub fn family_in(typed: Str) -> Family? {
  claim if result is some(family) { symbols_in(typed) == symbols_of(family) }

  // No text can put in a card's answer, or a name.
  claim if result is some(family) {
    every position, child in family.children {
      child.name == ""
        and not family.answers_for(position).has(:housing)
        and not family.answers_for(position).has(:custody)
    }
  }

  symbols = symbols_in(typed)
  if symbols.size < code_size(1) { return none }

  // Any text gives some family, so what decides is whether this is that family's code.
  family = unpacked(digits_in(symbols))
  if symbols_of(family) == symbols { family } else { none }
}

// A tablet's keyboard, or a photograph's copied text, may give a fancier dash or space.
fn is_separator(character: Char) -> Bool {
  is_dash = character is '-' | '\u{2010}'..='\u{2015}' | '\u{2212}'
  is_space = character is ' ' | '\t' | '\n' | '\u{c}' | '\r' | '\u{a0}' | '\u{2000}'..='\u{200b}'
    | '\u{202f}'
  is_dash or is_space
}

fn symbols_in(typed: Str) -> List<u8> {
  typed.chars.list().filter(character => not is_separator(character)).map(symbol_for)
}

// A character that's too wide for a byte is in no code, and nor is the one that stands for it.
fn symbol_for(character: Char) -> u8 { u8.of(u32(character.upper_ascii())) else '?' }

fn digits_in(symbols: [u8]) -> List<Int> { symbols.map(symbol => alphabet.find(symbol) else 0) }

fn symbols_of(family: Family) -> List<u8> {
  claim result.size == code_size(family.children.size)
  claim every symbol in result { is_legible(symbol) }
  claim every at, digit in with_check(packed(family)) { result[at] == alphabet[digit] }

  with_check(packed(family)).map(digit => alphabet[digit])
}

pub proof fn the_code_depends_only_on_what_was_said(one: Family, other: Family) {
  require one.said_the_same(other)
  claim symbols_of(one) == symbols_of(other)
  claim code_of(one) == code_of(other)

  prove every at in 0..packed_size(one.children.size) { digit_at(one, at) == digit_at(other, at) }
}

pub proof fn a_code_brings_back_what_was_said(family: Family, typed: Str) {
  require symbols_in(typed) == symbols_in(code_of(family))
  claim family_in(typed) is some(restored) and restored.said_the_same(family)

  spec digits = digits_in(symbols_in(typed))
  unpacking_undoes_packing(family, digits)
  the_code_depends_only_on_what_was_said(unpacked(digits), family)
}

proof fn unpacking_undoes_packing(family: Family, digits: [Int]) {
  require digits.size == code_size(family.children.size) and digits.size <= Size.max_items()
  require every at in 0..child_start(family.children.size) { digits[at] == digit_at(family, at) }
  claim unpacked(digits).said_the_same(family)
}

pub proof fn a_slip_is_refused(family: Family, typed: Str, at: Int) {
  spec right = symbols_in(code_of(family))

  require has_one_wrong(symbols_in(typed), right, at)
    or has_two_swapped(symbols_in(typed), right, at)

  claim family_in(typed) is none

  prove every one in 0..base {
    every other in 0..base { (alphabet[one] == alphabet[other]) == (one == other) }
  }

  if family_in(typed) is some(other) {
    a_slip_is_noticed(with_check(packed(other)), with_check(packed(family)), at)
  }
}

// Otherwise a cropped photograph could lose a child, or a stray key could add one.
pub proof fn a_code_cut_short_or_run_on_is_refused(family: Family, typed: Str) {
  spec right = symbols_in(code_of(family))
  spec given = symbols_in(typed)

  require given.size != right.size
  require every at in 0..min(given.size, right.size) { given[at] == right[at] }

  claim family_in(typed) is none

  // Where the shorter code has its end mark, the longer would have a child.
  if family_in(typed) is some(other) {
    spec fewer = min(family.children.size, other.children.size)
    only_the_end_is_marked(family, fewer)
    only_the_end_is_marked(other, fewer)
  }
}

proof fn only_the_end_is_marked(family: Family, position: Int) {
  require 0 <= position <= family.children.size
  claim (symbols_of(family)[child_start(position)] == alphabet[end_mark])
    == (position == family.children.size)
}

// Every code in the first layout had one of these as its second character.
pub proof fn a_code_in_the_first_layout_is_refused(typed: Str) {
  require symbols_in(typed).size >= 2 and symbols_in(typed)[1] is '2'..='6'
  claim family_in(typed) is none
}
