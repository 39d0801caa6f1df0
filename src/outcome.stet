// What an audit finds once all the repairs are added, and why. None of this is ever run.
import ./audit { Findings, Inputs }
import ./coverage
import ./entries { Digit, Pattern, Word }
import ./margins { Margins }
import ./meaning { beats_all, gets_break, supplies }
import ./mistakes { Mistake }
import ./redundancy { reaches }
import ./safety { adds_some }

// The repair beats the digit that's blamed for the mistake. If it's safe, that's enough.
pub spec fn fixes(repair: Pattern, word: Word, mistake: Mistake) -> Bool {
  mistake.cause is :patterns(verdict) and any digit: Digit {
    digit > verdict.digit and supplies(repair, word.letters, mistake.gap, digit)
  }
}

// What's left is just those of the word's mistakes that no repair fixes.
pub spec fn are_unfixed(left: [Mistake], found: [Mistake], word: Word, repairs: [Pattern]) -> Bool {
  every mistake: Mistake {
    left.has(mistake)
      == (found.has(mistake) and not repairs.any(repair => fixes(repair, word, mistake)))
  }
}

pub spec fn alone_fixes(repair: Pattern, repairs: [Pattern], word: Word, mistake: Mistake) -> Bool {
  fixes(repair, word, mistake)
    and repairs.all(other => other == repair or not fixes(other, word, mistake))
}

pub spec fn has_own_mistake(
  repair: Pattern,
  repairs: [Pattern],
  words: [Word],
  by_word: [List<Mistake>],
) -> Bool {
  any index, word in words {
    by_word.get(index) is some(found)
      and found.any(mistake => alone_fixes(repair, repairs, word, mistake))
  }
}

// All the repairs were added to the patterns, in any order.
pub spec fn adds_all(mended: [Pattern], patterns: [Pattern], repairs: [Pattern]) -> Bool {
  adds_some(mended, patterns, repairs) and repairs.all(repair => mended.has(repair))
}

// With the mended patterns, the word has mistakes at just the gaps of those that are left.
pub spec fn leaves_just(mended: [Pattern], inputs: Inputs, word: Word, left: [Mistake]) -> Bool {
  every gap in 0..=word.letters.size {
    left.any(mistake => mistake.gap == gap)
      == (inputs.margins.allow(word.letters.size, gap)
        and gets_break(mended, inputs.exceptions.words, word.letters, gap) != word.breaks.has(gap))
  }
}

// At a gap where the word could break, the repair has a digit that no other pattern reaches.
pub spec fn wins_outright(
  repair: Pattern,
  mended: [Pattern],
  word: Word,
  margins: Margins,
) -> Bool {
  any gap in 0..=word.letters.size {
    margins.allow(word.letters.size, gap) and any digit: Digit {
      supplies(repair, word.letters, gap, digit)
        and mended.all(other => other == repair or not reaches(other, word.letters, gap, digit))
    }
  }
}

pub spec fn is_as_promised(
  inputs: Inputs,
  repairs: [Pattern],
  beyond_repair: [List<Mistake>],
) -> Bool {
  beyond_repair.size == inputs.words.size and every mended: List<Pattern> {
    if adds_all(mended, inputs.matcher.patterns, repairs) {
      every index, word in inputs.words { leaves_just(mended, inputs, word, beyond_repair[index]) }
        and every repair in repairs {
          inputs.words.any(word => wins_outright(repair, mended, word, inputs.margins))
        }
    }
  }
}

// These are the word's mistakes, each with its cause.
pub spec fn are_found(found: [Mistake], inputs: Inputs, word: Word) -> Bool {
  leaves_just(inputs.matcher.patterns, inputs, word, found) and every mistake in found {
    inputs.margins.allow(word.letters.size, mistake.gap) and match mistake.cause {
      :exception(_) => meaning.exception_for(inputs.exceptions.words, word.letters) is not none
      :patterns(verdict) => meaning.exception_for(inputs.exceptions.words, word.letters) is none
        and verdict.is_right(inputs.matcher.patterns, word.letters, mistake.gap)
    }
  }
}

pub spec fn are_all_found(by_word: [List<Mistake>], inputs: Inputs) -> Bool {
  by_word.size == inputs.words.size
    and every index, word in inputs.words { are_found(by_word[index], inputs, word) }
}

pub proof fn promised_if_settled(
  inputs: Inputs,
  by_word: [List<Mistake>],
  repairs: [Pattern],
  beyond_repair: [List<Mistake>],
) {
  require are_all_found(by_word, inputs), beyond_repair.size == by_word.size
  require every repair in repairs { safety.is_safe(repair, inputs) }
  require every repair in repairs { has_own_mistake(repair, repairs, inputs.words, by_word) }
  require every index, word in inputs.words {
    are_unfixed(beyond_repair[index], by_word[index], word, repairs)
  }

  claim is_as_promised(inputs, repairs, beyond_repair)

  prove every mended: List<Pattern> {
    every index, word in inputs.words {
      if adds_all(mended, inputs.matcher.patterns, repairs) {
        leaves_just(mended, inputs, word, beyond_repair[index])
      }
    }
  } by {
    leaves_the_unfixed(inputs, repairs, mended, word, by_word[index], beyond_repair[index])
  }
}

proof fn leaves_the_unfixed(
  inputs: Inputs,
  repairs: [Pattern],
  mended: [Pattern],
  word: Word,
  found: [Mistake],
  left: [Mistake],
) {
  require adds_all(mended, inputs.matcher.patterns, repairs)
  require are_found(found, inputs, word), are_unfixed(left, found, word, repairs)
  require every repair in repairs {
    safety.is_safe_in(repair, inputs.matcher.patterns, word, inputs.margins)
  }

  claim leaves_just(mended, inputs, word, left)

  patterns = inputs.matcher.patterns
  prove every mistake in found {
    every repair in repairs {
      if mistake.cause is :patterns(_) {
        fixes(repair, word, mistake)
          == safety.overrules(repair, patterns, word.letters, mistake.gap)
      }
    }
  }

  prove every gap in 0..=word.letters.size {
    if inputs.margins.allow(word.letters.size, gap) {
      meaning.allows_break(mended, word.letters, gap)
        == if repairs.any(repair => safety.overrules(repair, patterns, word.letters, gap)) {
          word.breaks.has(gap)
        } else {
          meaning.allows_break(patterns, word.letters, gap)
        }
    }
  } by {
    safety.gap_after_adding(patterns, repairs, mended, word.letters, gap, word.breaks.has(gap))
  }
}

// An audit never calls an outright winner redundant or untested, unless it's there twice.
pub proof fn audit_keeps_an_outright_winner(inputs: Inputs, findings: Findings, id: Size) {
  spec patterns = inputs.matcher.patterns

  require findings == audit.run(inputs), id < patterns.size
  require findings.coverage == coverage.measure(inputs.matcher, inputs.words, inputs.margins)
  require every other, pattern in patterns { other == id or pattern != patterns[id] }
  require inputs.words.any(word => wins_outright(patterns[id], patterns, word, inputs.margins))

  claim findings.is_redundant.get(id) == false
  claim findings.coverage.get(id) is some(:tested(_, _))

  prove every word in inputs.words {
    if wins_outright(patterns[id], patterns, word, inputs.margins)
        and redundancy.keeps_winners(patterns, findings.is_redundant, word, inputs.margins) {
      findings.is_redundant.get(id) == false
    }
  }
}
