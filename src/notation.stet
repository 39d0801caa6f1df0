// What the characters of an entry mean. The readers' claims are stated with these definitions, and
// none of them is ever run.
import unicode
import ./entries { Digit, Pattern, Word, is_word_letter }

// These are the text's own characters, one for one, each in lower case. That's what a typesetter
// compares.
pub spec fn is_lower_case_of(chars: [Char], text: Str) -> Bool {
  written = text.chars.remaining()
  chars.size == written.size and every at, char in written { chars[at] == unicode.lower_char(char) }
}

pub spec fn is_digit(char: Char) -> Bool { char is '0'..='9' }

pub spec fn is_pattern_letter(char: Char) -> Bool { not is_digit(char) and char != '.' }

// The number of the gap that a pattern's character stands in.
pub spec fn pattern_gap(chars: [Char], at: Int) -> Int {
  require 0 <= at <= chars.size

  chars[..at].count(is_pattern_letter)
}

pub spec fn fits_pattern(chars: [Char], at: Int) -> Bool {
  char = chars.get(at) else return false
  char != '^'
    and char != '#'
    and unicode.category(char) is not :control
    and (is_word_letter(char) or not unicode.is_default_ignorable(char))
    and (char != '.' or at == 0 or at == chars.size - 1)
    and not (is_digit(char) and at > 0 and is_digit(chars[at - 1]))
}

pub spec fn is_pattern(chars: [Char]) -> Bool {
  chars.any(is_pattern_letter) and every at in 0..chars.size { fits_pattern(chars, at) }
}

// Each digit among the first `end` characters is at its own gap, and the other gaps have 0.
pub spec fn has_digits(chars: [Char], end: Int, digits: [Digit]) -> Bool {
  require 0 <= end <= chars.size

  every at in 0..end {
    if is_digit(chars[at]) {
      digits.get(pattern_gap(chars, at)) is some(digit) and digit == Int(chars[at]) - Int('0')
    }
  }
    and every gap, digit in digits {
      digit == 0 or any at in 0..end { is_digit(chars[at]) and pattern_gap(chars, at) == gap }
    }
}

pub spec fn spells_pattern(chars: [Char], pattern: Pattern) -> Bool {
  pattern.letters == chars.filter(is_pattern_letter)
    and has_digits(chars, chars.size, pattern.digits)
    and pattern.starts_word == (chars.first() == '.')
    and pattern.ends_word == (chars.last() == '.')
}

pub spec fn is_pattern_as_written(pattern: Pattern) -> Bool {
  any chars: List<Char> {
    is_lower_case_of(chars, pattern.text) and is_pattern(chars) and spells_pattern(chars, pattern)
  }
}

// The number of the gap that a word's character stands in.
pub spec fn word_gap(chars: [Char], at: Int) -> Int {
  require 0 <= at <= chars.size

  chars[..at].count(char => char != '-')
}

// The character is a letter, or a hyphen between two letters.
pub spec fn fits_word(chars: [Char], at: Int) -> Bool {
  char = chars.get(at) else return false
  if char == '-' { 0 < at < chars.size - 1 and chars[at - 1] != '-' } else { is_word_letter(char) }
}

pub spec fn is_word(chars: [Char]) -> Bool {
  chars.size > 0 and every at in 0..chars.size { fits_word(chars, at) }
}

// The breaks are just the gaps of the hyphens among the first `end` characters.
pub spec fn has_breaks(chars: [Char], end: Int, breaks: [Size]) -> Bool {
  require 0 <= end <= chars.size

  every at in 0..end {
    if chars[at] == '-' { breaks.any(gap => gap == word_gap(chars, at)) }
  }
    and every gap in breaks {
      any at in 0..end { chars[at] == '-' and word_gap(chars, at) == gap }
    }
}

pub spec fn spells_word(chars: [Char], word: Word) -> Bool {
  word.letters == chars.filter(char => char != '-') and has_breaks(chars, chars.size, word.breaks)
}

pub spec fn is_word_as_written(word: Word) -> Bool {
  any chars: List<Char> {
    is_lower_case_of(chars, word.text) and is_word(chars) and spells_word(chars, word)
  }
}
