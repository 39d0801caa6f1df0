// What an audit finds once all the repairs are added, and why. None of this is ever run.
import ./audit { Findings, Inputs }
import ./coverage
import ./entries { Digit, Pattern, Word }
import ./exceptions { patterns_suffice }
import ./margins { Margins }
import ./meaning { beats_all, gets_break, supplies }
import ./mistakes { Mistake }
import ./redundancy { reaches }
import ./safety { adds_some, inserts_some }

// The new pattern beats the digit that's blamed for the mistake. If it's safe, that's enough.
pub spec fn fixes(new_pattern: Pattern, word: Word, mistake: Mistake) -> Bool {
  mistake.cause is :patterns(verdict) and any digit: Digit {
    digit > verdict.digit and supplies(new_pattern, word.letters, mistake.gap, digit)
  }
}

// What's left is just those of the word's mistakes that no new pattern fixes.
pub spec fn are_unfixed_by_patterns(
  after_patterns: [Mistake],
  found: [Mistake],
  word: Word,
  new_patterns: [Pattern],
) -> Bool {
  every mistake: Mistake {
    after_patterns.has(mistake)
      == (found.has(mistake)
        and not new_patterns.any(new_pattern => fixes(new_pattern, word, mistake)))
  }
}

pub spec fn alone_fixes(
  new_pattern: Pattern,
  new_patterns: [Pattern],
  word: Word,
  mistake: Mistake,
) -> Bool {
  fixes(new_pattern, word, mistake)
    and new_patterns.all(other => other == new_pattern or not fixes(other, word, mistake))
}

pub spec fn has_own_mistake(
  new_pattern: Pattern,
  new_patterns: [Pattern],
  words: [Word],
  by_word: [List<Mistake>],
) -> Bool {
  any index, word in words {
    by_word.get(index) is some(found)
      and found.any(mistake => alone_fixes(new_pattern, new_patterns, word, mistake))
  }
}

// All the new patterns were added to the others, in any order.
pub spec fn adds_all(mended: [Pattern], patterns: [Pattern], new_patterns: [Pattern]) -> Bool {
  adds_some(mended, patterns, new_patterns)
    and new_patterns.all(new_pattern => mended.has(new_pattern))
}

// All the new exceptions were put among the others, anywhere and in any order.
pub spec fn inserts_all(overrides: [Word], exceptions: [Word], new_exceptions: [Word]) -> Bool {
  inserts_some(overrides, exceptions, new_exceptions)
    and new_exceptions.all(word => overrides.has(word))
}

// With these patterns and exceptions, the word has mistakes at just the gaps of those found.
pub spec fn leaves_just(
  mended: [Pattern],
  overrides: [Word],
  inputs: Inputs,
  word: Word,
  found: [Mistake],
) -> Bool {
  every gap in 0..=word.letters.size {
    found.any(mistake => mistake.gap == gap)
      == (inputs.margins.allow(word.letters.size, gap)
        and gets_break(mended, overrides, word.letters, gap) != word.breaks.has(gap))
  }
}

// At a gap where the word could break, the new pattern has a digit that no other reaches.
pub spec fn wins_outright(
  new_pattern: Pattern,
  mended: [Pattern],
  word: Word,
  margins: Margins,
) -> Bool {
  any gap in 0..=word.letters.size {
    margins.allow(word.letters.size, gap) and any digit: Digit {
      supplies(new_pattern, word.letters, gap, digit)
        and mended.all(
          other => other == new_pattern or not reaches(other, word.letters, gap, digit)
        )
    }
  }
}

// No other exception has its word, and the patterns don't give its breaks.
pub spec fn is_needed(
  exception: Word,
  mended: [Pattern],
  overrides: [Word],
  margins: Margins,
) -> Bool {
  overrides.all(other => other == exception or other.letters != exception.letters)
    and not patterns_suffice(mended, margins, exception)
}

// What holds once all the new patterns and exceptions are added.
pub spec fn is_as_promised(
  inputs: Inputs,
  new_patterns: [Pattern],
  new_exceptions: [Word],
  beyond_repair: [List<Mistake>],
) -> Bool {
  beyond_repair.size == inputs.words.size and every mended: List<Pattern> {
    every overrides: List<Word> {
      if adds_all(mended, inputs.matcher.patterns, new_patterns)
          and inserts_all(overrides, inputs.exceptions.words, new_exceptions) {
        every index, word in inputs.words {
          leaves_just(mended, overrides, inputs, word, beyond_repair[index])
        }
          and every new_pattern in new_patterns {
            inputs.words.any(word => wins_outright(new_pattern, mended, word, inputs.margins))
          }
          and every exception in new_exceptions {
            is_needed(exception, mended, overrides, inputs.margins)
          }
      }
    }
  }
}

// These are the word's mistakes, each with its cause.
pub spec fn are_found(found: [Mistake], inputs: Inputs, word: Word) -> Bool {
  leaves_just(inputs.matcher.patterns, inputs.exceptions.words, inputs, word, found)
    and every mistake in found {
      inputs.margins.allow(word.letters.size, mistake.gap) and match mistake.cause {
        :exception(_) => meaning.exception_for(inputs.exceptions.words, word.letters) is not none
        :patterns(verdict) => meaning.exception_for(inputs.exceptions.words, word.letters) is none
          and verdict.is_right(inputs.matcher.patterns, word.letters, mistake.gap)
      }
    }
}

pub spec fn are_all_found(by_word: [List<Mistake>], inputs: Inputs) -> Bool {
  by_word.size == inputs.words.size
    and every index, word in inputs.words { are_found(by_word[index], inputs, word) }
}

// Each new pattern is safe and has a mistake of its own, and `after_patterns` has those that none
// fixes.
pub spec fn is_settled(
  inputs: Inputs,
  by_word: [List<Mistake>],
  new_patterns: [Pattern],
  after_patterns: [List<Mistake>],
) -> Bool {
  are_all_found(by_word, inputs)
    and after_patterns.size == by_word.size
    and every new_pattern in new_patterns { safety.is_safe_pattern(new_pattern, inputs) }
    and every new_pattern in new_patterns {
      has_own_mistake(new_pattern, new_patterns, inputs.words, by_word)
    }
    and every index, word in inputs.words {
      are_unfixed_by_patterns(after_patterns[index], by_word[index], word, new_patterns)
    }
}

// With the mended patterns and the old exceptions, each listing has just these mistakes.
pub spec fn are_mistakes_of(
  after_patterns: [List<Mistake>],
  mended: [Pattern],
  inputs: Inputs,
) -> Bool {
  after_patterns.size == inputs.words.size and every index, word in inputs.words {
    leaves_just(mended, inputs.exceptions.words, inputs, word, after_patterns[index])
      and after_patterns[index].all(mistake => inputs.margins.allow(word.letters.size, mistake.gap))
  }
}

pub proof fn mistakes_if_settled(
  inputs: Inputs,
  by_word: [List<Mistake>],
  new_patterns: [Pattern],
  after_patterns: [List<Mistake>],
  mended: [Pattern],
) {
  // The prover needs these twice: `about` says when to try this lemma, and `require` what it needs.
  about is_settled(inputs, by_word, new_patterns, after_patterns),
    adds_all(mended, inputs.matcher.patterns, new_patterns)

  require is_settled(inputs, by_word, new_patterns, after_patterns),
    adds_all(mended, inputs.matcher.patterns, new_patterns)

  claim are_mistakes_of(after_patterns, mended, inputs)
  claim every new_pattern in new_patterns {
    inputs.words.any(word => wins_outright(new_pattern, mended, word, inputs.margins))
  }

  // This repeats part of `are_mistakes_of`, since the lemma has to be given each word.
  prove every index, word in inputs.words {
    leaves_just(mended, inputs.exceptions.words, inputs, word, after_patterns[index])
  } by {
    patterns_leave_the_unfixed(
      inputs,
      new_patterns,
      mended,
      word,
      by_word[index],
      after_patterns[index],
    )
  }
}

proof fn patterns_leave_the_unfixed(
  inputs: Inputs,
  new_patterns: [Pattern],
  mended: [Pattern],
  word: Word,
  found: [Mistake],
  after_patterns: [Mistake],
) {
  require adds_all(mended, inputs.matcher.patterns, new_patterns)
  require are_found(found, inputs, word),
    are_unfixed_by_patterns(after_patterns, found, word, new_patterns)
  require every new_pattern in new_patterns {
    safety.is_safe_in(new_pattern, inputs.matcher.patterns, word, inputs.margins)
  }

  claim leaves_just(mended, inputs.exceptions.words, inputs, word, after_patterns)

  patterns = inputs.matcher.patterns
  prove every mistake in found {
    every new_pattern in new_patterns {
      if mistake.cause is :patterns(_) {
        fixes(new_pattern, word, mistake)
          == safety.overrules(new_pattern, patterns, word.letters, mistake.gap)
      }
    }
  }

  prove every gap in 0..=word.letters.size {
    if inputs.margins.allow(word.letters.size, gap) {
      meaning.allows_break(mended, word.letters, gap)
        == if new_patterns.any(
          new_pattern => safety.overrules(new_pattern, patterns, word.letters, gap)
        ) {
          word.breaks.has(gap)
        } else {
          meaning.allows_break(patterns, word.letters, gap)
        }
    }
  } by {
    safety.gap_after_adding(patterns, new_patterns, mended, word.letters, gap, word.breaks.has(gap))
  }
}

// An audit never calls such an exception needless, unless it's there twice.
pub proof fn audit_keeps_a_needed_exception(inputs: Inputs, findings: Findings, id: Size) {
  spec exceptions = inputs.exceptions.words

  require findings == audit.run(inputs), id < exceptions.size
  require every other, exception in exceptions { other == id or exception != exceptions[id] }
  require is_needed(exceptions[id], inputs.matcher.patterns, exceptions, inputs.margins)

  claim findings.needs.get(id) == :needed
}

// An audit never calls an outright winner redundant or untested, unless it's there twice.
pub proof fn audit_keeps_an_outright_winner(inputs: Inputs, findings: Findings, id: Size) {
  spec patterns = inputs.matcher.patterns

  require findings == audit.run(inputs), id < patterns.size
  require findings.coverage == coverage.measure(inputs.matcher, inputs.words, inputs.margins)
  require every other, pattern in patterns { other == id or pattern != patterns[id] }
  require inputs.words.any(word => wins_outright(patterns[id], patterns, word, inputs.margins))

  claim findings.is_redundant.get(id) == false
  claim findings.coverage.get(id) is some(:tested(_, _))

  prove every word in inputs.words {
    if wins_outright(patterns[id], patterns, word, inputs.margins)
        and redundancy.keeps_winners(patterns, findings.is_redundant, word, inputs.margins) {
      findings.is_redundant.get(id) == false
    }
  }
}
