test "every spelling of a number reads the same" {
  typed = each("+442079460123", " +44 20 7946 0123 ", "+44 (0) 20-7946.0123", "+44 (20) 79460123")
  expect parse(typed) == "+442079460123"
}

test "so does one that was pasted from a page or an address book" {
  typed = each(
    "+44\u{a0}20\u{a0}7946\u{a0}0123",
    "\u{202d}+44 20 7946\u{2011}0123\u{202c}",
    "+44\u{202f}20\u{2013}7946\u{2013}0123\n",
    "+44 ( 0 ) 20 7946 0123",
  )

  expect parse(typed) == "+442079460123"
}

// Every space, dash and invisible mark in Unicode's own lists.
fn blanks_and_dashes() -> Set<Int> {
  var codes = Set<Int>()
  for name in ["White_Space", "Dash", "Default_Ignorable_Code_Point"] {
    ranges = unicode.property_ranges(name) else panic("Unicode has it")
    for range in ranges.chunks(2) {
      for code in range[0]..=range[1] { codes.add(code) }
    }
  }

  codes
}

test "no space, dash or invisible mark changes a number, wherever it's put" {
  plain = "+44(0)2079460123"
  for code in blanks_and_dashes() {
    c = Char.of(u32(code)) else panic("it's a character")
    for at in 0..=plain.size {
      expect parse("{plain[..at]}{c}{plain[at..]}") == "+442079460123"
    }
  }
}

test "a round bracket reads the same at either width" {
  (open, close) = (each("(", "（"), each(")", "）"))
  expect parse("+44{open}0{close}20 7946 0123") == "+442079460123"
  expect parse("+44 {open} 0 {close} {open}20{close} 7946 0123") == "+442079460123"
  expect parse("{open}+44{close} 2{open}07{close}946 0123") == "+442079460123"
}

test "apart from a dot or a bracket, no other character is dropped from a number" {
  ignored = blanks_and_dashes()
  for code in 0..0x20000 {
    c = Char.of(u32(code)) else continue
    if ignored.has(code) or c is '.' | '(' | ')' | '（' | '）' { continue }
    expect (parse("+4420{c}7946") is none) == (c is not '0'..='9')
  }
}

test "what isn't an international number is refused" {
  typed = each("", "+", "4155550123", "+04155550123", "++14155550123", "+1415555012x", "+١٢٣٤٥٦٧٨")
  expect parse(typed) is none
}

test "so is one with a full-width plus sign or digit" {
  expect parse(each("＋14155550123", "+1415555012３", "+44（０）2079460123")) is none
}

test "a number has 7 to 15 digits" {
  digits = each(1..20)
  expect (parse("+" + "7".repeat(digits)) is not none) == (7 <= digits <= 15)
}

test "a range is a number's leading digits" {
  expect range_of("+14155550123", 7) == "+1415555"
  expect range_of("+1415555012399", 7) == "+1415555"
  expect range_of("+6834002", 9) == "+6834002"
}
