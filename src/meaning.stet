// What hyphenation patterns mean, in the spec's own terms. Claims are stated with these
// definitions, and none of them is ever run.
import ./entries { Digit, Pattern, Word }

pub spec fn matches_at(pattern: Pattern, letters: [Char], at: Int) -> Bool {
  end = at + pattern.letters.size
  0 <= at
    and end <= letters.size
    and letters[at..end] == pattern.letters
    and (at == 0 or not pattern.starts_word)
    and (end == letters.size or not pattern.ends_word)
}

pub spec fn matches(pattern: Pattern, letters: [Char]) -> Bool {
  any at in 0..letters.size { matches_at(pattern, letters, at) }
}

// Some match of the pattern puts this digit at the gap. A 0 is the same as no digit.
pub spec fn supplies(pattern: Pattern, letters: [Char], gap: Int, digit: Digit) -> Bool {
  digit > 0 and any at in 0..letters.size {
    matches_at(pattern, letters, at) and pattern.digits.get(gap - at) == digit
  }
}

pub spec fn has_digit(pattern: Pattern, letters: [Char], gap: Int) -> Bool {
  any digit: Digit { supplies(pattern, letters, gap, digit) }
}

// In each of the words, the two patterns put the same digits at the same gaps.
pub spec fn always_tie(first: Pattern, second: Pattern, words: [Word]) -> Bool {
  every word in words {
    every gap in 0..=word.letters.size {
      every digit: Digit {
        supplies(first, word.letters, gap, digit) == supplies(second, word.letters, gap, digit)
      }
    }
  }
}

// No pattern puts a higher digit at the gap.
pub spec fn is_highest(patterns: [Pattern], letters: [Char], gap: Int, digit: Digit) -> Bool {
  every pattern in patterns {
    every other: Digit {
      if supplies(pattern, letters, gap, other) { other <= digit }
    }
  }
}

// Every digit that a pattern puts at the gap is lower than this one.
pub spec fn beats_all(patterns: [Pattern], letters: [Char], gap: Int, digit: Digit) -> Bool {
  every pattern in patterns {
    every other: Digit {
      if supplies(pattern, letters, gap, other) { other < digit }
    }
  }
}

pub spec fn allows_break(patterns: [Pattern], letters: [Char], gap: Int) -> Bool {
  any digit: Digit {
    digit % 2 == 1
      and is_highest(patterns, letters, gap, digit)
      and any pattern in patterns { supplies(pattern, letters, gap, digit) }
  }
}

// The position of the exception that applies to a word. As in TeX, that's the last one for it.
pub spec fn exception_for(exceptions: [Word], letters: [Char]) -> Int? {
  exceptions.find_last_where(exception => exception.letters == letters)
}

// Whether the typesetter may break the word at the gap.
pub spec fn gets_break(patterns: [Pattern], exceptions: [Word], letters: [Char], gap: Int) -> Bool {
  id = exception_for(exceptions, letters) else return allows_break(patterns, letters, gap)
  exceptions[id].breaks.has(gap)
}
