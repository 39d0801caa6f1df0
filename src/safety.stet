// What it means for a repair to be safe, and why safe repairs do no harm. None of this is ever run.
import ./audit { Findings, Inputs }
import ./entries { Digit, Pattern, Word }
import ./margins { Margins }
import ./meaning { allows_break, beats_all, exception_for, gets_break, is_highest, supplies }
import ./pruning { Kept }
import ./redundancy { keeps_winner }

// The word is listed, or is an exception that isn't replaced.
pub spec fn is_trusted(inputs: Inputs, word: Word) -> Bool {
  inputs.words.has(word)
    or (exception_for(inputs.exceptions.words, word.letters) is some(id)
      and inputs.exceptions.words[id] == word)
}

// Wherever the new pattern's digit beats the winning digit in the word, it gives what the word has.
pub spec fn is_safe_in(
  new_pattern: Pattern,
  patterns: [Pattern],
  word: Word,
  margins: Margins,
) -> Bool {
  every gap in 0..=word.letters.size {
    every digit: Digit {
      if margins.allow(word.letters.size, gap)
          and supplies(new_pattern, word.letters, gap, digit)
          and beats_all(patterns, word.letters, gap, digit) {
        (digit % 2 == 1) == word.breaks.has(gap)
      }
    }
  }
}

// The new pattern is safe in every trusted word.
pub spec fn is_safe_pattern(new_pattern: Pattern, inputs: Inputs) -> Bool {
  every word: Word {
    if is_trusted(inputs, word) {
      is_safe_in(new_pattern, inputs.matcher.patterns, word, inputs.margins)
    }
  }
}

// Any or all of the new patterns were added to the others, in any order.
pub spec fn adds_some(mended: [Pattern], patterns: [Pattern], new_patterns: [Pattern]) -> Bool {
  patterns.all(pattern => mended.has(pattern))
    and mended.all(pattern => patterns.has(pattern) or new_patterns.has(pattern))
}

// Any or all of the new exceptions were put among the others, anywhere and in any order.
pub spec fn inserts_some(overrides: [Word], exceptions: [Word], new_exceptions: [Word]) -> Bool {
  overrides.filter(word => not new_exceptions.has(word)) == exceptions
}

// The exception's word has none yet, and in each of its listings, it gives what the listing has
// wherever the patterns do.
pub spec fn is_safe_exception(exception: Word, patterns: [Pattern], inputs: Inputs) -> Bool {
  exception_for(inputs.exceptions.words, exception.letters) is none and every word in inputs.words {
    every gap in 0..=word.letters.size {
      if word.letters == exception.letters
          and inputs.margins.allow(word.letters.size, gap)
          and allows_break(patterns, word.letters, gap) == word.breaks.has(gap) {
        exception.breaks.has(gap) == word.breaks.has(gap)
      }
    }
  }
}

// However the findings are acted on, and whichever new patterns and exceptions are added, each
// correct gap of a trusted word stays correct.
pub spec fn spoil_nothing(
  new_patterns: [Pattern],
  new_exceptions: [Word],
  inputs: Inputs,
  findings: Findings,
) -> Bool {
  every kept: Kept {
    every mended: List<Pattern> {
      every overrides: List<Word> {
        every word: Word {
          if kept.follows(inputs, findings)
              and adds_some(mended, kept.patterns, new_patterns)
              and inserts_some(overrides, kept.exceptions, new_exceptions)
              and is_trusted(inputs, word) {
            stays_correct(word, inputs, mended, overrides)
          }
        }
      }
    }
  }
}

pub spec fn stays_correct(
  word: Word,
  inputs: Inputs,
  patterns: [Pattern],
  exceptions: [Word],
) -> Bool {
  every gap in 0..=word.letters.size {
    if inputs.margins.allow(word.letters.size, gap)
        and gets_break(inputs.matcher.patterns, inputs.exceptions.words, word.letters, gap)
          == word.breaks.has(gap) {
      gets_break(patterns, exceptions, word.letters, gap) == word.breaks.has(gap)
    }
  }
}

// This follows from `word_stays_correct` and `inserting_spoils_nothing`, which their `about` lines
// apply to each trusted word and each way of editing the files.
pub proof fn harmless_if_safe(
  new_patterns: [Pattern],
  new_exceptions: [Word],
  inputs: Inputs,
  findings: Findings,
) {
  require pruning.has_right_needs(inputs, findings), pruning.protects_all(inputs, findings)
  require every new_pattern in new_patterns { is_safe_pattern(new_pattern, inputs) }
  require every exception in new_exceptions {
    is_safe_exception(exception, inputs.matcher.patterns, inputs)
  }

  claim spoil_nothing(new_patterns, new_exceptions, inputs, findings)
}

proof fn inserting_spoils_nothing(
  inputs: Inputs,
  mended: [Pattern],
  kept: [Word],
  new_exceptions: [Word],
  overrides: [Word],
  word: Word,
) {
  about inserts_some(overrides, kept, new_exceptions),
    stays_correct(word, inputs, mended, overrides)

  require is_trusted(inputs, word), stays_correct(word, inputs, mended, kept)
  require inserts_some(overrides, kept, new_exceptions)
  require every exception in new_exceptions {
    is_safe_exception(exception, inputs.matcher.patterns, inputs)
  }

  claim stays_correct(word, inputs, mended, overrides)

  // Either a new exception applies, and is safe, or nothing has changed for the word.
  applies_after_inserting(overrides, kept, new_exceptions, word.letters)
}

// A word gets a new exception, or else just what it had.
pub proof fn applies_after_inserting(
  overrides: [Word],
  exceptions: [Word],
  new_exceptions: [Word],
  letters: [Char],
) {
  require inserts_some(overrides, exceptions, new_exceptions)

  claim if exception_for(overrides, letters) is some(id) {
    new_exceptions.has(overrides[id])
      or (exception_for(exceptions, letters) is some(at) and exceptions[at] == overrides[id])
  } else {
    exception_for(exceptions, letters) is none
  }

  if overrides.size > 0 {
    earlier = overrides[..overrides.size - 1]
    applies_after_inserting(
      earlier,
      earlier.filter(word => not new_exceptions.has(word)),
      new_exceptions,
      letters,
    )
  }
}

proof fn word_stays_correct(
  new_patterns: [Pattern],
  inputs: Inputs,
  findings: Findings,
  kept: Kept,
  mended: [Pattern],
  word: Word,
) {
  about kept.follows(inputs, findings),
    adds_some(mended, kept.patterns, new_patterns),
    is_trusted(inputs, word)

  require pruning.has_right_needs(inputs, findings), pruning.is_protected(inputs, findings, word)
  require kept.follows(inputs, findings), adds_some(mended, kept.patterns, new_patterns)
  require every new_pattern in new_patterns {
    is_safe_in(new_pattern, inputs.matcher.patterns, word, inputs.margins)
  }

  claim stays_correct(word, inputs, mended, kept.exceptions)

  pruning.word_breaks_alike(inputs, findings, kept, word)
  patterns = inputs.matcher.patterns
  prove every gap in 0..=word.letters.size {
    if inputs.margins.allow(word.letters.size, gap)
        and keeps_winner(patterns, findings.is_redundant, word.letters, gap)
        and allows_break(kept.patterns, word.letters, gap) == word.breaks.has(gap) {
      allows_break(mended, word.letters, gap) == word.breaks.has(gap)
    }
  } by {
    pruning_lowers_nothing(patterns, findings.is_redundant, kept.patterns, word.letters, gap)
    gap_after_adding(kept.patterns, new_patterns, mended, word.letters, gap, word.breaks.has(gap))
  }
}

proof fn pruning_lowers_nothing(
  patterns: [Pattern],
  is_redundant: [Bool],
  kept: [Pattern],
  letters: [Char],
  gap: Int,
) {
  require pruning.keeps_patterns(patterns, is_redundant, kept)
  require keeps_winner(patterns, is_redundant, letters, gap)

  claim every digit: Digit {
    if beats_all(kept, letters, gap, digit) { beats_all(patterns, letters, gap, digit) }
  }
}

pub spec fn overrules(
  new_pattern: Pattern,
  patterns: [Pattern],
  letters: [Char],
  gap: Int,
) -> Bool {
  any digit: Digit {
    supplies(new_pattern, letters, gap, digit) and beats_all(patterns, letters, gap, digit)
  }
}

// If the new patterns that overrule the others at a gap all agree, they decide it.
pub proof fn gap_after_adding(
  patterns: [Pattern],
  new_patterns: [Pattern],
  mended: [Pattern],
  letters: [Char],
  gap: Int,
  is_break: Bool,
) {
  require adds_some(mended, patterns, new_patterns)
  require every new_pattern in new_patterns {
    every digit: Digit {
      if supplies(new_pattern, letters, gap, digit) and beats_all(patterns, letters, gap, digit) {
        (digit % 2 == 1) == is_break
      }
    }
  }

  claim if mended.any(
    new_pattern => new_patterns.has(new_pattern) and overrules(new_pattern, patterns, letters, gap)
  ) {
    allows_break(mended, letters, gap) == is_break
  } else {
    allows_break(mended, letters, gap) == allows_break(patterns, letters, gap)
  }

  before = winning_digit(patterns, letters, gap, 9)
  after = winning_digit(mended, letters, gap, 9)
  prove allows_break(patterns, letters, gap) == (before % 2 == 1)
  prove every digit: Digit {
    if digit > 0 { beats_all(patterns, letters, gap, digit) == (digit > before) }
  }

  // A new winner can only be a new pattern that beats the old one.
  prove if after > before { (after % 2 == 1) == is_break }
}

// The highest digit up to `most` that a pattern puts at the gap, or 0.
spec fn winning_digit(patterns: [Pattern], letters: [Char], gap: Int, most: Digit) -> Digit {
  claim result == 0 or patterns.any(pattern => supplies(pattern, letters, gap, result))
  claim every pattern in patterns {
    every digit: Digit {
      if digit <= most and supplies(pattern, letters, gap, digit) { digit <= result }
    }
  }

  if most == 0 or patterns.any(pattern => supplies(pattern, letters, gap, most)) { return most }
  winning_digit(patterns, letters, gap, most - 1)
}
