// What it means to remove what the audit found, and why that's safe. None of this is ever run.
import ./audit { Findings, Inputs }
import ./entries { Pattern, Word }
import ./meaning { allows_break, exception_for, gets_break }
import ./redundancy { keeps_winner, keeps_winners }

// What's left in the files after a caretaker has edited them.
pub data Kept { patterns: List<Pattern>, exceptions: List<Word> }

// However the findings are acted on, every listed or excepted word keeps its breaks.
pub spec fn is_safe(inputs: Inputs, findings: Findings) -> Bool {
  every kept: Kept {
    every word in inputs.words + inputs.exceptions.words {
      if kept.follows(inputs, findings) { kept.breaks_alike(inputs, word) }
    }
  }
}

// Any of the redundant patterns were removed, and either none or all of the needless exceptions.
// Removing just some of those could bring back one that a later one had replaced.
pub spec fn Kept.follows(self, inputs: Inputs, findings: Findings) -> Bool {
  keeps_patterns(inputs.matcher.patterns, findings.is_redundant, @patterns)
    and (@exceptions == inputs.exceptions.words or @has_just_needed_exceptions(inputs, findings))
}

pub spec fn keeps_patterns(patterns: [Pattern], is_redundant: [Bool], kept: [Pattern]) -> Bool {
  kept.all(pattern => patterns.has(pattern))
    and every id, pattern in patterns { is_redundant.get(id) == true or kept.has(pattern) }
}

pub spec fn Kept.has_just_needed_exceptions(self, inputs: Inputs, findings: Findings) -> Bool {
  original = inputs.exceptions.words
  every word in @exceptions {
    any id, exception in original { exception == word and findings.needs.get(id) == :needed }
  }
    and every id, exception in original {
      findings.needs.get(id) != :needed or @exceptions.has(exception)
    }
}

pub spec fn Kept.breaks_alike(self, inputs: Inputs, word: Word) -> Bool {
  every gap in 0..=word.letters.size {
    if inputs.margins.allow(word.letters.size, gap) {
      gets_break(@patterns, @exceptions, word.letters, gap)
        == gets_break(inputs.matcher.patterns, inputs.exceptions.words, word.letters, gap)
    }
  }
}

// Either an exception that stays applies to the word, or each of its gaps keeps a winner.
pub spec fn is_protected(inputs: Inputs, findings: Findings, word: Word) -> Bool {
  (exception_for(inputs.exceptions.words, word.letters) is some(id)
      and findings.needs.get(id) == :needed)
    or keeps_winners(inputs.matcher.patterns, findings.is_redundant, word, inputs.margins)
}

pub spec fn has_right_needs(inputs: Inputs, findings: Findings) -> Bool {
  findings.needs.size == inputs.exceptions.words.size and every id, need in findings.needs {
    need.is_right(inputs.matcher.patterns, inputs.exceptions.words, inputs.margins, id)
  }
}

pub proof fn safe_if_protected(inputs: Inputs, findings: Findings) {
  require has_right_needs(inputs, findings)
  require every word in inputs.words { is_protected(inputs, findings, word) }
  require every word in inputs.exceptions.words { is_protected(inputs, findings, word) }

  claim is_safe(inputs, findings)

  prove every kept: Kept {
    every word in inputs.words + inputs.exceptions.words {
      if kept.follows(inputs, findings) { kept.breaks_alike(inputs, word) }
    }
  } by {
    word_breaks_alike(inputs, findings, kept, word)
  }
}

proof fn word_breaks_alike(inputs: Inputs, findings: Findings, kept: Kept, word: Word) {
  require has_right_needs(inputs, findings), is_protected(inputs, findings, word)
  require kept.follows(inputs, findings)

  claim kept.breaks_alike(inputs, word)

  patterns = inputs.matcher.patterns
  prove every gap in 0..=word.letters.size {
    if keeps_winner(patterns, findings.is_redundant, word.letters, gap) {
      allows_break(kept.patterns, word.letters, gap) == allows_break(patterns, word.letters, gap)
    }
  } by {
    gap_breaks_alike(patterns, findings.is_redundant, kept.patterns, word.letters, gap)
  }
}

proof fn gap_breaks_alike(
  patterns: [Pattern],
  is_redundant: [Bool],
  kept: [Pattern],
  letters: [Char],
  gap: Int,
) {
  require keeps_patterns(patterns, is_redundant, kept)
  require keeps_winner(patterns, is_redundant, letters, gap)

  claim allows_break(kept, letters, gap) == allows_break(patterns, letters, gap)
}
