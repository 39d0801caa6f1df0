const here = Place { file: "test", line: 1 }

test "a pattern has a digit for each gap, and dots tie it to a word's ends" {
  first = parse_pattern(".hy3ph", here)
  expect first.letters == "hyph".char_list() and first.digits == [0, 0, 3, 0, 0]
  expect first.starts_word and not first.ends_word

  last = parse_pattern("4a0b9.", here)
  expect last.letters == "ab".char_list() and last.digits == [4, 0, 9]
  expect last.ends_word and not last.starts_word
}

// Letters of each width in UTF-8, one whose width changes in lower case, and ones that a normal
// form would change.
table Spelling | written: Str | letter: Char {
  plain        | "a"          | 'a'
  capital      | "B"          | 'b'
  composed     | "\u{c9}"     | '\u{e9}'
  combining    | "\u{301}"    | '\u{301}'
  oxia         | "\u{1fbb}"   | '\u{1f71}'
  kelvin       | "\u{212a}"   | 'k'
  devanagari   | "क"          | 'क'
  deseret      | "\u{10400}"  | '\u{10428}'
}

fn digit_text(digit: Digit?) -> Text { digit.map(value => "{value}") else "" }

test "a pattern reads back as it was written" (
  starts_word: Bool,
  lead: Digit?,
  first: (Spelling, Digit?),
  rest: List<(Spelling, Digit?)>,
  ends_word: Bool,
) {
  parts = [first] + rest
  var text = if starts_word { ".{digit_text(lead)}" } else { digit_text(lead) }
  for (spelling, digit) in parts { text.add("{spelling.written}{digit_text(digit)}") }
  if ends_word { text.add(".") }

  pattern = parse_pattern(text, here)
  expect pattern.letters == parts.map(part => part.0.letter)
  expect pattern.digits[0] == (lead else 0)
    and pattern.digits[1..] == parts.map(part => part.1 else 0)
  expect pattern.starts_word == starts_word and pattern.ends_word == ends_word
}

test "a malformed pattern is refused" {
  expect parse_pattern(each("", ".", "..", "1", ".1."), here) fails :no_letters
  expect parse_pattern(each("a12b", "a00b"), here) fails :two_digits
  expect parse_pattern(each("a.b", "1.a", "a.1", "..a"), here) fails :misplaced_dot
  expect parse_pattern(each("^^e9t", "a\u{1b}b"), here) fails :not_a_pattern
  expect parse_pattern(each("a\u{feff}1b", "a1\u{ad}b", "\u{200e}a1b"), here) fails :invisible
}

test "a # is the reason given, whatever else is wrong with the pattern" {
  other = each("", "a1b", "12", "a.b", "^^", "\u{1b}", "\u{feff}")
  expect parse_pattern(each("#{other}", "{other}#"), here) fails :number_sign
}

test "a pattern may have zero-width joiners, as Indic ones do, and visible punctuation" {
  expect parse_pattern(each("2\u{200d}2", "1\u{200c}1", "8-7", "1·1"), here).letters.size == 1
}

test "a word's breaks count letters and not bytes" {
  word = parse_word("é-lé-phant", here)
  expect word.letters == "éléphant".char_list() and word.breaks == [1, 3]
}

test "a word reads back as it was written" (first: Spelling, rest: List<(Bool, Spelling)>) {
  var text = "{first.written}", breaks = List<Size>()
  for index, (is_break, spelling) in rest {
    if is_break {
      text.add("-")
      breaks.push(index + 1)
    }

    text.add(spelling.written)
  }

  word = parse_word(text, here)
  expect word.letters == [first.letter] + rest.map(part => part.1.letter)
  expect word.breaks == breaks
}

test "case is ignored, but the encoding of accents and the spelling are kept" {
  expect parse_word("E\u{301}-té", here).letters == "e\u{301}té".char_list()
  expect parse_pattern("E\u{301}1t", here).letters == "e\u{301}t".char_list()
  expect parse_word("Ta-ble", here).text == "Ta-ble"
}

test "a capital and its mark stay apart, even if the small letter has a composed form" {
  expect parse_word("J\u{30c}-a", here).letters == "j\u{30c}a".char_list()
  expect parse_word("J\u{30c}-a", here).breaks == [2]
  expect parse_pattern("H\u{331}1", here).letters == "h\u{331}".char_list()
}

test "a word may have apostrophes and vowel signs" {
  expect parse_word(each("l'ar-bre", "l’ar-bre", "हिं-दी"), here).breaks.size == 1
}

test "a malformed word is refused" {
  expect parse_word(each("", "-", "-a", "a-", "a--b"), here) fails :misplaced_hyphen
  expect parse_word(
    each("a1b", "etc.", "hy·phen", "hy=phen", "hy\u{ad}phen"),
    here,
  ) fails :not_a_word
}
