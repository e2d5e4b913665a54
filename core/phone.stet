// Phone numbers, in one spelling, so that they can be compared and grouped into ranges.

import unicode

// E.164 allows 15 digits, and the shortest numbers in use have 7, with their country code.
pub const max_digits = 15
const min_digits = 7

// A plus sign and then digits, as in +14155550123.
pub type Number = Text where is_prefix(it) and it.size > min_digits

// Says whether a number could begin with this text. A plus sign alone begins every number.
pub fn is_prefix(text: Str) -> Bool {
  digits = text.bytes.strip_prefix("+") else return false
  digits.size <= max_digits and not digits.starts_with("0") and digits.all(c => c.is_digit())
}

// Reads an international number, with or without the usual punctuation.
pub fn parse(typed: Str) -> Number? {
  joined = Text.from_chars(typed.chars.filter(c => not is_separator(c)).map(narrowed))

  // In "+44 (0) 20", the 0 isn't dialed from abroad. Keeping it would give one phone two numbers.
  Number.of(joined.replace("(0)", "").replace("(", "").replace(")", ""))
}

// A number that's pasted often has no-break spaces and hyphens, and marks for its direction.
fn is_separator(c: Char) -> Bool {
  c == '.' or c.is_space() or is_dash(c) or unicode.is_default_ignorable(c)
}

// The first and last code point of each run. Unlike the category of dashes, this has minus signs.
const dash_runs: List<Int> = unicode.property_ranges("Dash") else panic("Unicode has it")

fn is_dash(c: Char) -> Bool {
  // The first bound that isn't below a dash is the dash itself, or else the end of its run.
  at = dash_runs.partition_point(bound => bound < Int(c))
  at % 2 == 1 or dash_runs.get(at) == Int(c)
}

// Reads a full-width round bracket as a plain one.
table narrowed(c: Char) -> Char {
  '（' => '('
  '）' => ')'
  else => c
}

// Names a number's range by its leading digits. Dropping the last few instead would let a sender
// reach a fresh range by adding digits, which some networks ignore.
pub fn range_of(number: Str, digits: Size) -> Str {
  // The ledger's claims are about whatever this names, so it mustn't name too small a range.
  claim number.starts_with(result) and result.size <= digits + 1
  claim if is_prefix(number) { result.size == min(number.size, digits + 1) }

  number.first_bytes(digits + 1)
}
