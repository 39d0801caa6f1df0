// Why the new exceptions are safe and needed, and what they leave. None of this is ever run.
import ./audit { Inputs }
import ./entries { Pattern, Word }
import ./exception_choice { are_allowed, are_unfixed_by_exceptions, overlook_none }
import ./exceptions { patterns_suffice }
import ./meaning { allows_break, exception_for }
import ./mistakes { Mistake }
import ./outcome { adds_all, are_left, inserts_all, is_settled, leaves_just }
import ./safety { is_safe_exception }

// The word has no exception, and its listings agree at every gap that's audited.
pub spec fn is_open_and_agreed(word: Word, inputs: Inputs) -> Bool {
  exception_for(inputs.exceptions.words, word.letters) is none and every other in inputs.words {
    every gap in 0..=word.letters.size {
      if other.letters == word.letters and inputs.margins.allow(word.letters.size, gap) {
        other.breaks.has(gap) == word.breaks.has(gap)
      }
    }
  }
}

// Each exception differs from the mended patterns, but only where they're wrong in every listing.
proof fn only_correct(inputs: Inputs, mended: [Pattern], left: [List<Mistake>], added: [Word]) {
  require are_left(left, mended, inputs), are_allowed(added, inputs, left)

  claim every exception in added { not patterns_suffice(mended, inputs.margins, exception) }
  claim every exception in added { is_safe_exception(exception, mended, inputs) }
}

// What's correct with the original patterns is correct with the mended ones, so it's kept too.
pub proof fn safe_if_allowed(
  inputs: Inputs,
  by_word: [List<Mistake>],
  repairs: [Pattern],
  left: [List<Mistake>],
  added: [Word],
) {
  spec patterns = inputs.matcher.patterns

  require is_settled(inputs, by_word, repairs, left), are_allowed(added, inputs, left)

  claim every exception in added { is_safe_exception(exception, patterns, inputs) }

  mended = patterns + repairs
  outcome.left_if_settled(inputs, by_word, repairs, left, mended)
  only_correct(inputs, mended, left, added)
  prove every word in inputs.words {
    every gap in 0..=word.letters.size {
      if inputs.margins.allow(word.letters.size, gap)
          and allows_break(patterns, word.letters, gap) == word.breaks.has(gap) {
        allows_break(mended, word.letters, gap) == word.breaks.has(gap)
      }
    }
  } by {
    safety.gap_after_adding(patterns, repairs, mended, word.letters, gap, word.breaks.has(gap))
  }
}

// The new exceptions were chosen for the mistakes in `left`, and leave those beyond repair.
pub spec fn is_finished(
  inputs: Inputs,
  left: [List<Mistake>],
  added: [Word],
  beyond_repair: [List<Mistake>],
) -> Bool {
  are_allowed(added, inputs, left)
    and left.size == inputs.words.size
    and beyond_repair.size == inputs.words.size
    and every index, word in inputs.words {
      are_unfixed_by_exceptions(beyond_repair[index], left[index], word, added)
    }
}

pub proof fn promised_if_finished(
  inputs: Inputs,
  by_word: [List<Mistake>],
  repairs: [Pattern],
  left: [List<Mistake>],
  added: [Word],
  beyond_repair: [List<Mistake>],
) {
  require is_settled(inputs, by_word, repairs, left),
    is_finished(inputs, left, added, beyond_repair)

  claim outcome.is_as_promised(inputs, repairs, added, beyond_repair)
  claim every index, word in inputs.words {
    if overlook_none(added, inputs, left) and is_open_and_agreed(word, inputs) {
      beyond_repair[index].is_empty()
    }
  } by {
    outcome.left_if_settled(inputs, by_word, repairs, left, inputs.matcher.patterns + repairs)
    agreed_word_is_finished(
      inputs,
      inputs.matcher.patterns + repairs,
      left,
      added,
      beyond_repair,
      index,
    )
  }

  prove every mended: List<Pattern> {
    every overrides: List<Word> {
      if adds_all(mended, inputs.matcher.patterns, repairs)
          and inserts_all(overrides, inputs.exceptions.words, added) {
        every index, word in inputs.words {
          leaves_just(mended, overrides, inputs, word, beyond_repair[index])
        }
          and every repair in repairs {
            inputs.words.any(word => outcome.wins_outright(repair, mended, word, inputs.margins))
          }
          and every exception in added {
            outcome.is_needed(exception, mended, overrides, inputs.margins)
          }
      }
    }
  } by {
    outcome.left_if_settled(inputs, by_word, repairs, left, mended)
    after_inserting(inputs, mended, left, added, beyond_repair, overrides)
  }
}

proof fn after_inserting(
  inputs: Inputs,
  mended: [Pattern],
  left: [List<Mistake>],
  added: [Word],
  beyond_repair: [List<Mistake>],
  overrides: [Word],
) {
  require are_left(left, mended, inputs), is_finished(inputs, left, added, beyond_repair)
  require inserts_all(overrides, inputs.exceptions.words, added)

  claim every exception in added {
    outcome.is_needed(exception, mended, overrides, inputs.margins)
  }

  claim every index, word in inputs.words {
    leaves_just(mended, overrides, inputs, word, beyond_repair[index])
  }

  only_correct(inputs, mended, left, added)
  prove every index, word in inputs.words {
    leaves_just(mended, overrides, inputs, word, beyond_repair[index])
  } by {
    exceptions_leave_the_unfixed(
      inputs,
      mended,
      added,
      overrides,
      word,
      left[index],
      beyond_repair[index],
    )
  }
}

proof fn exceptions_leave_the_unfixed(
  inputs: Inputs,
  mended: [Pattern],
  added: [Word],
  overrides: [Word],
  word: Word,
  found: [Mistake],
  left: [Mistake],
) {
  require inputs.words.has(word), leaves_just(mended, inputs.exceptions.words, inputs, word, found)
  require inserts_all(overrides, inputs.exceptions.words, added),
    added.all_distinct(each => each.letters)
  require every exception in added { is_safe_exception(exception, mended, inputs) }
  require are_unfixed_by_exceptions(left, found, word, added)

  claim leaves_just(mended, overrides, inputs, word, left)

  safety.applies_after_inserting(overrides, inputs.exceptions.words, added, word.letters)
}

proof fn agreed_word_is_finished(
  inputs: Inputs,
  mended: [Pattern],
  left: [List<Mistake>],
  added: [Word],
  beyond_repair: [List<Mistake>],
  index: Size,
) {
  require are_left(left, mended, inputs), is_finished(inputs, left, added, beyond_repair)
  require index < inputs.words.size, is_open_and_agreed(inputs.words[index], inputs)
  require overlook_none(added, inputs, left)

  claim beyond_repair[index].is_empty()
}
