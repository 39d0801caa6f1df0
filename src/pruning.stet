// What it means to remove what the audit found, and why that's safe. None of this is ever run.
import ./audit { Findings, Inputs }
import ./entries { Pattern, Word }
import ./exceptions { Need }
import ./meaning { allows_break, exception_for, gets_break }
import ./redundancy { keeps_winner, keeps_winners }

// What's left in the files after a caretaker has edited them.
pub data Kept { patterns: List<Pattern>, exceptions: List<Word> }

// However the findings are acted on, every listed or excepted word keeps its breaks.
pub spec fn changes_no_break(inputs: Inputs, findings: Findings) -> Bool {
  every kept: Kept {
    every word in inputs.words + inputs.exceptions.words {
      if kept.follows(inputs, findings) { kept.breaks_alike(inputs, word) }
    }
  }
}

// Any of the redundant patterns were removed. Of the needless exceptions all went, or some or none
// did, as the README advises.
pub spec fn Kept.follows(self, inputs: Inputs, findings: Findings) -> Bool {
  keeps_patterns(inputs.matcher.patterns, findings.is_redundant, @patterns)
    and (@has_just_needed_exceptions(inputs, findings) or any is_deleted: List<Bool> {
      is_advised(findings.needs, is_deleted)
        and @exceptions == remaining(inputs.exceptions.words, is_deleted)
    })
}

// So each claim about a Kept holds too if the exceptions are left alone.
pub proof fn exceptions_may_all_stay(kept: Kept, inputs: Inputs, findings: Findings) {
  require keeps_patterns(inputs.matcher.patterns, findings.is_redundant, kept.patterns)
  require kept.exceptions == inputs.exceptions.words

  claim kept.follows(inputs, findings)

  prove is_advised(findings.needs, []) and kept.exceptions == remaining(kept.exceptions, [])
}

// Only needless exceptions are deleted, and none without those that it replaced, which would
// otherwise apply again.
pub spec fn is_advised(needs: [Need], is_deleted: [Bool]) -> Bool {
  every id, need in needs {
    match need {
      :needed => is_deleted.get(id) != true
      :same_as_patterns => true
      :replaced(by) => is_deleted.get(id) == true or is_deleted.get(by) != true
    }
  }
}

// The exceptions that aren't deleted, in their order.
pub spec fn remaining(words: [Word], is_deleted: [Bool]) -> [Word] {
  last = words.last() else return []
  before = remaining(words[..words.size - 1], is_deleted)
  if is_deleted.get(words.size - 1) == true { before } else { before + [last] }
}

pub spec fn keeps_patterns(patterns: [Pattern], is_redundant: [Bool], kept: [Pattern]) -> Bool {
  kept.all(pattern => patterns.has(pattern))
    and every id, pattern in patterns { is_redundant.get(id) == true or kept.has(pattern) }
}

pub spec fn Kept.has_just_needed_exceptions(self, inputs: Inputs, findings: Findings) -> Bool {
  original = inputs.exceptions.words
  every word in @exceptions {
    any id, exception in original { exception == word and findings.needs.get(id) == :needed }
  }
    and every id, exception in original {
      findings.needs.get(id) != :needed or @exceptions.has(exception)
    }
}

pub spec fn Kept.breaks_alike(self, inputs: Inputs, word: Word) -> Bool {
  every gap in 0..=word.letters.size {
    if inputs.margins.allow(word.letters.size, gap) {
      gets_break(@patterns, @exceptions, word.letters, gap)
        == gets_break(inputs.matcher.patterns, inputs.exceptions.words, word.letters, gap)
    }
  }
}

// Either an exception that stays applies to the word, or each of its gaps keeps a winner.
pub spec fn is_protected(inputs: Inputs, findings: Findings, word: Word) -> Bool {
  (exception_for(inputs.exceptions.words, word.letters) is some(id)
      and findings.needs.get(id) == :needed)
    or keeps_winners(inputs.matcher.patterns, findings.is_redundant, word, inputs.margins)
}

pub spec fn protects_all(inputs: Inputs, findings: Findings) -> Bool {
  every word in inputs.words { is_protected(inputs, findings, word) }
    and every word in inputs.exceptions.words { is_protected(inputs, findings, word) }
}

pub spec fn has_right_needs(inputs: Inputs, findings: Findings) -> Bool {
  findings.needs.size == inputs.exceptions.words.size and every id, need in findings.needs {
    need.is_right(inputs.matcher.patterns, inputs.exceptions.words, inputs.margins, id)
  }
}

// This follows from `word_breaks_alike`, which its `about` line applies to each word and each Kept.
pub proof fn unchanged_if_protected(inputs: Inputs, findings: Findings) {
  require has_right_needs(inputs, findings), protects_all(inputs, findings)

  claim changes_no_break(inputs, findings)
}

pub proof fn word_breaks_alike(inputs: Inputs, findings: Findings, kept: Kept, word: Word) {
  about kept.follows(inputs, findings), kept.breaks_alike(inputs, word)

  require has_right_needs(inputs, findings), is_protected(inputs, findings, word)
  require kept.follows(inputs, findings)

  claim kept.breaks_alike(inputs, word)
  claim kept.overrides_alike(inputs, findings, word.letters)

  patterns = inputs.matcher.patterns
  prove every gap in 0..=word.letters.size {
    if keeps_winner(patterns, findings.is_redundant, word.letters, gap) {
      allows_break(kept.patterns, word.letters, gap) == allows_break(patterns, word.letters, gap)
    }
  } by {
    gap_breaks_alike(patterns, findings.is_redundant, kept.patterns, word.letters, gap)
  }

  // This repeats part of `Kept.follows`, since the lemma has to be given each `is_deleted`.
  prove every is_deleted: List<Bool> {
    if is_advised(findings.needs, is_deleted)
        and kept.exceptions == remaining(inputs.exceptions.words, is_deleted) {
      kept.overrides_alike(inputs, findings, word.letters)
    }
  } by {
    advice_revives_nothing(inputs, findings, kept, is_deleted, word.letters)
  }

  // The prover needs the second claim as a step towards the first.
  prove kept.overrides_alike(inputs, findings, word.letters)
}

// The word has the exception that it had, unless it had none or a needless one, and now has none.
pub spec fn Kept.overrides_alike(
  self,
  inputs: Inputs,
  findings: Findings,
  letters: [Char],
) -> Bool {
  now = exception_for(@exceptions, letters)
  id = exception_for(inputs.exceptions.words, letters) else return now is none
  at = now else return findings.needs.get(id) == :same_as_patterns
  @exceptions[at] == inputs.exceptions.words[id]
}

proof fn advice_revives_nothing(
  inputs: Inputs,
  findings: Findings,
  kept: Kept,
  is_deleted: [Bool],
  letters: [Char],
) {
  require has_right_needs(inputs, findings), is_advised(findings.needs, is_deleted)
  require kept.exceptions == remaining(inputs.exceptions.words, is_deleted)

  claim kept.overrides_alike(inputs, findings, letters)

  last_one_stays(inputs.exceptions.words, is_deleted, letters)
  none_remains(inputs.exceptions.words, is_deleted, letters)
}

proof fn last_one_stays(words: [Word], is_deleted: [Bool], letters: [Char]) {
  claim if exception_for(words, letters) is some(id) and is_deleted.get(id) != true {
    exception_for(remaining(words, is_deleted), letters) is some(at)
      and remaining(words, is_deleted)[at] == words[id]
  }

  if words.size > 0 { last_one_stays(words[..words.size - 1], is_deleted, letters) }
}

proof fn none_remains(words: [Word], is_deleted: [Bool], letters: [Char]) {
  claim if every id, word in words { word.letters != letters or is_deleted.get(id) == true } {
    every word in remaining(words, is_deleted) { word.letters != letters }
  }

  if words.size > 0 { none_remains(words[..words.size - 1], is_deleted, letters) }
}

proof fn gap_breaks_alike(
  patterns: [Pattern],
  is_redundant: [Bool],
  kept: [Pattern],
  letters: [Char],
  gap: Int,
) {
  require keeps_patterns(patterns, is_redundant, kept)
  require keeps_winner(patterns, is_redundant, letters, gap)

  claim allows_break(kept, letters, gap) == allows_break(patterns, letters, gap)
}
