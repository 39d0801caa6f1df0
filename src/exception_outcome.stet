// Why the new exceptions are safe and needed, and what they leave. None of this is ever run.
import ./audit { Inputs }
import ./entries { Pattern, Word }
import ./exception_choice { are_allowed, are_unfixed_by_exceptions, overlook_none }
import ./exceptions { patterns_suffice }
import ./meaning { allows_break, exception_for }
import ./mistakes { Mistake }
import ./outcome { adds_all, are_mistakes_of, inserts_all, is_settled, leaves_just }
import ./safety { is_safe_exception }

// The word has no exception, and its listings agree at every gap that's audited.
pub spec fn is_open_and_agreed(word: Word, inputs: Inputs) -> Bool {
  exception_for(inputs.exceptions.words, word.letters) is none and every other in inputs.words {
    every gap in 0..=word.letters.size {
      if other.letters == word.letters and inputs.margins.allow(word.letters.size, gap) {
        other.breaks.has(gap) == word.breaks.has(gap)
      }
    }
  }
}

// Each exception differs from the mended patterns, but only where they're wrong in every listing.
proof fn only_correct(
  inputs: Inputs,
  mended: [Pattern],
  after_patterns: [List<Mistake>],
  new_exceptions: [Word],
) {
  require are_mistakes_of(after_patterns, mended, inputs),
    are_allowed(new_exceptions, inputs, after_patterns)

  claim every exception in new_exceptions {
    not patterns_suffice(mended, inputs.margins, exception)
  }

  claim every exception in new_exceptions { is_safe_exception(exception, mended, inputs) }
}

// What's correct with the original patterns is correct with the mended ones, so it's kept too.
pub proof fn safe_if_allowed(
  inputs: Inputs,
  by_word: [List<Mistake>],
  new_patterns: [Pattern],
  after_patterns: [List<Mistake>],
  new_exceptions: [Word],
) {
  spec patterns = inputs.matcher.patterns

  require is_settled(inputs, by_word, new_patterns, after_patterns),
    are_allowed(new_exceptions, inputs, after_patterns)

  claim every exception in new_exceptions { is_safe_exception(exception, patterns, inputs) }

  mended = patterns + new_patterns
  outcome.mistakes_if_settled(inputs, by_word, new_patterns, after_patterns, mended)
  only_correct(inputs, mended, after_patterns, new_exceptions)
  prove every word in inputs.words {
    every gap in 0..=word.letters.size {
      if inputs.margins.allow(word.letters.size, gap)
          and allows_break(patterns, word.letters, gap) == word.breaks.has(gap) {
        allows_break(mended, word.letters, gap) == word.breaks.has(gap)
      }
    }
  } by {
    safety.gap_after_adding(patterns, new_patterns, mended, word.letters, gap, word.breaks.has(gap))
  }
}

// The new exceptions were chosen for the mistakes after the new patterns, and leave those beyond
// repair.
pub spec fn is_finished(
  inputs: Inputs,
  after_patterns: [List<Mistake>],
  new_exceptions: [Word],
  beyond_repair: [List<Mistake>],
) -> Bool {
  are_allowed(new_exceptions, inputs, after_patterns)
    and after_patterns.size == inputs.words.size
    and beyond_repair.size == inputs.words.size
    and every index, word in inputs.words {
      are_unfixed_by_exceptions(beyond_repair[index], after_patterns[index], word, new_exceptions)
    }
}

// The first claim follows from `mistakes_if_settled` and `after_inserting`, which their `about`
// lines apply to each way of adding the repairs.
pub proof fn promised_if_finished(
  inputs: Inputs,
  by_word: [List<Mistake>],
  new_patterns: [Pattern],
  after_patterns: [List<Mistake>],
  new_exceptions: [Word],
  beyond_repair: [List<Mistake>],
) {
  spec mended = inputs.matcher.patterns + new_patterns

  require is_settled(inputs, by_word, new_patterns, after_patterns),
    is_finished(inputs, after_patterns, new_exceptions, beyond_repair)

  claim outcome.is_as_promised(inputs, new_patterns, new_exceptions, beyond_repair)
  claim every index, word in inputs.words {
    if overlook_none(new_exceptions, inputs, after_patterns) and is_open_and_agreed(word, inputs) {
      beyond_repair[index].is_empty()
    }
  } by {
    outcome.mistakes_if_settled(inputs, by_word, new_patterns, after_patterns, mended)
    agreed_word_is_finished(inputs, mended, after_patterns, new_exceptions, beyond_repair, index)
  }
}

proof fn after_inserting(
  inputs: Inputs,
  mended: [Pattern],
  after_patterns: [List<Mistake>],
  new_exceptions: [Word],
  beyond_repair: [List<Mistake>],
  overrides: [Word],
) {
  // The prover needs these twice: `about` says when to try this lemma, and `require` what it needs.
  about are_mistakes_of(after_patterns, mended, inputs),
    is_finished(inputs, after_patterns, new_exceptions, beyond_repair),
    inserts_all(overrides, inputs.exceptions.words, new_exceptions)

  require are_mistakes_of(after_patterns, mended, inputs),
    is_finished(inputs, after_patterns, new_exceptions, beyond_repair)
  require inserts_all(overrides, inputs.exceptions.words, new_exceptions)

  claim every exception in new_exceptions {
    outcome.is_needed(exception, mended, overrides, inputs.margins)
  }

  claim every index, word in inputs.words {
    leaves_just(mended, overrides, inputs, word, beyond_repair[index])
  } by {
    exceptions_leave_the_unfixed(
      inputs,
      mended,
      new_exceptions,
      overrides,
      word,
      after_patterns[index],
      beyond_repair[index],
    )
  }

  only_correct(inputs, mended, after_patterns, new_exceptions)
}

proof fn exceptions_leave_the_unfixed(
  inputs: Inputs,
  mended: [Pattern],
  new_exceptions: [Word],
  overrides: [Word],
  word: Word,
  after_patterns: [Mistake],
  beyond_repair: [Mistake],
) {
  require inputs.words.has(word),
    leaves_just(mended, inputs.exceptions.words, inputs, word, after_patterns)
  require inserts_all(overrides, inputs.exceptions.words, new_exceptions),
    new_exceptions.all_distinct(each => each.letters)
  require every exception in new_exceptions { is_safe_exception(exception, mended, inputs) }
  require are_unfixed_by_exceptions(beyond_repair, after_patterns, word, new_exceptions)

  claim leaves_just(mended, overrides, inputs, word, beyond_repair)

  safety.applies_after_inserting(overrides, inputs.exceptions.words, new_exceptions, word.letters)
}

proof fn agreed_word_is_finished(
  inputs: Inputs,
  mended: [Pattern],
  after_patterns: [List<Mistake>],
  new_exceptions: [Word],
  beyond_repair: [List<Mistake>],
  index: Size,
) {
  require are_mistakes_of(after_patterns, mended, inputs),
    is_finished(inputs, after_patterns, new_exceptions, beyond_repair)
  require index < inputs.words.size, is_open_and_agreed(inputs.words[index], inputs)
  require overlook_none(new_exceptions, inputs, after_patterns)

  claim beyond_repair[index].is_empty()
}
