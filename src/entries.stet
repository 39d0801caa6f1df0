// Patterns and hyphenated words, and how each is written.
//
// Gaps are numbered by the letters before them, so gap 2 of "hyphen" is the one in "hy-phen".
import unicode
import ./notation

pub type Digit = u8 where it <= 9

// Where an entry was read from.
pub data Place { file: Text, line: Size }

pub Place is Shown {
  fn text(self) -> Text { "{@file}:{@line}" }
}

pub data Pattern {
  text: Text,  // as written
  place: Place,
  letters: List<Char>,
  digits: List<Digit>,  // one for each gap, with 0 where none was written
  starts_word: Bool,
  ends_word: Bool,
} where letters.size > 0 and digits.size == letters.size + 1

// A word of the trusted list, or an exception.
pub data Word {
  text: Text,  // as written
  place: Place,
  letters: List<Char>,
  breaks: List<Size>,  // the gaps that have a hyphen
}

pub table Malformed | message: Str {
  number_sign       | "a pattern can't have a #; comments begin with %"
  no_letters        | "a pattern needs a letter"
  two_digits        | "a gap can have only one digit"
  misplaced_dot     | "a dot can only be first or last in a pattern"
  not_a_pattern     | "a pattern can't have control characters or TeX's ^^ escapes"
  invisible         | "a pattern can't have invisible characters"
  misplaced_hyphen  | "a hyphen has to be between two letters"
  not_a_word        | "a word can have only letters, apostrophes and hyphens"
}

// Only case is ignored. TeX doesn't compose accents, so each encoding of one needs its own
// patterns.
fn lowercased(text: Str) -> List<Char> {
  claim notation.is_lower_case_of(result, text)

  text.char_list().map(char => unicode.lower_char(char))
}

// Reads a pattern such as ".hy3ph".
pub fn parse_pattern(text: Str, take place: Place) -> Pattern {
  claim succeeds == notation.is_pattern(lowercased(text))
  claim if succeeds { result.text == text and result.place == old place }

  // Each letter, digit and dot is read into the place where it was written.
  claim if succeeds { notation.is_pattern_as_written(result) }

  // No invisible character can keep the pattern from ever matching a word.
  claim if succeeds {
    every letter in result.letters {
      is_word_letter(letter) or not unicode.is_default_ignorable(letter)
    }
  }

  chars = lowercased(text)

  // This reason comes first, since the entry was probably meant as a comment.
  if chars.has('#') { fail Malformed.number_sign }

  var letters = List<Char>(), digits: List<Digit> = [0]
  for at, char in chars {
    invariant every seen in 0..at { notation.fits_pattern(chars, seen) }
    invariant letters == chars[..at].filter(notation.is_pattern_letter)
    invariant letters.size == notation.pattern_gap(chars, at) and digits.size == letters.size + 1
    invariant notation.has_digits(chars, at, digits)

    // Only the character just read can be a digit in the open gap, unless a final dot follows it.
    invariant every seen in 0..at - 1 {
      if at < chars.size and notation.is_digit(chars[seen]) {
        notation.pattern_gap(chars, seen) < letters.size
      }
    }

    if char == '^' or unicode.category(char) is :control { fail Malformed.not_a_pattern }
    if unicode.is_default_ignorable(char) and not is_word_letter(char) { fail Malformed.invisible }
    if char == '.' {
      if 0 < at < chars.size - 1 { fail Malformed.misplaced_dot }
    } else if char.to_digit(10) is some(digit) {
      if at > 0 and chars[at - 1].is_digit() { fail Malformed.two_digits }
      digits[letters.size] = Digit(digit)
    } else {
      letters.push(char)
      digits.push(0)
    }
  }

  if letters.is_empty() { fail Malformed.no_letters }
  Pattern {
    text,
    place,
    letters,
    digits,
    starts_word: chars.first() == '.',
    ends_word: chars.last() == '.',
  }
}

// Indic scripts spell words with marks and zero-width joiners as well as letters.
pub fn is_word_letter(char: Char) -> Bool {
  claim if Int(char) < 128 { result == (char is 'a'..='z' | 'A'..='Z' | '\'') }

  unicode.is_letter(char)
    or unicode.category(char) is :nonspacing_mark | :spacing_mark
    or char is '\'' | '’' | '\u{200c}' | '\u{200d}'
}

// Reads a word such as "hy-phen-ation".
pub fn parse_word(text: Str, take place: Place) -> Word {
  claim succeeds == notation.is_word(lowercased(text))
  claim if succeeds { result.text == text and result.place == old place }

  // Each letter and hyphen is read into the place where it was written.
  claim if succeeds { notation.is_word_as_written(result) }

  chars = lowercased(text)
  if chars.is_empty() { fail Malformed.misplaced_hyphen }
  var letters = List<Char>(), breaks = List<Size>()
  for at, char in chars {
    invariant every seen in 0..at { notation.fits_word(chars, seen) }
    invariant letters == chars[..at].filter(each => each != '-')
    invariant letters.size == notation.word_gap(chars, at)
    invariant notation.has_breaks(chars, at, breaks)

    if char == '-' {
      if at == 0 or at == chars.size - 1 or chars[at - 1] == '-' { fail Malformed.misplaced_hyphen }
      breaks.push(letters.size)
    } else {
      if not is_word_letter(char) { fail Malformed.not_a_word }
      letters.push(char)
    }
  }

  Word { text, place, letters, breaks }
}
