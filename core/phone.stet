// Phone numbers, in one spelling, so that they can be compared and grouped into ranges.

import unicode

// E.164 allows 15 digits, and the shortest numbers in use have 7, with their country code.
pub const max_digits = 15
const min_digits = 7

// A plus sign and then digits, as in +14155550123.
pub type Number = Text where is_prefix(it) and it.size > min_digits

// Says whether a number could begin with this text. A plus sign alone begins every number.
pub fn is_prefix(text: Str) -> Bool {
  digits = text.bytes.strip_prefix("+") else return false
  digits.size <= max_digits and not digits.starts_with("0") and digits.all(c => c.is_digit())
}

// Reads an international number, with or without the usual punctuation.
pub fn parse(typed: Str) -> Number? {
  joined = Text.from_chars(typed.chars.filter(c => not is_separator(c)))

  // In "+44 (0) 20", the 0 isn't dialed from abroad. Keeping it would give one phone two numbers.
  Number.of(joined.replace("(0)", "").replace("(", "").replace(")", ""))
}

// A number that's pasted often has no-break spaces and hyphens, and marks for its direction.
fn is_separator(c: Char) -> Bool {
  c == '.'
    or c.is_space()
    or unicode.category(c) == :dash_punctuation
    or unicode.is_default_ignorable(c)
}

// Names a number's range by its leading digits. Dropping the last few instead would let a sender
// reach a fresh range by adding digits, which some networks ignore.
pub fn range_of(number: Str, digits: Size) -> Str {
  // The ledger's claims are about whatever this names, so it mustn't name too small a range.
  claim number.starts_with(result) and result.size <= digits + 1
  claim if is_prefix(number) { result.size == min(number.size, digits + 1) }

  number.first_bytes(digits + 1)
}
