// Settles which repairs are made, and which mistakes they leave.
import ./audit { Findings, Inputs }
import ./entries { Pattern, Word }
import ./exception_choice { choose_exceptions, unfixed_by_exceptions }
import ./exception_outcome
import ./exceptions { Exceptions }
import ./matcher { Matcher }
import ./meaning
import ./mistakes { Mistake }
import ./outcome { fixes }
import ./pattern_choice { NewPattern, are_distinct, choose_patterns, patterns_of }
import ./pruning
import ./safety
import ./ties { Tie }

// The repairs are the new patterns and the new exceptions together.
pub data Plan {
  patterns: List<NewPattern>,          // those that fix most come first
  exceptions: List<Word>,              // in the list's order
  beyond_repair: List<List<Mistake>>,  // for each listed word
}

// The findings are right, as far as the repairs rely on them.
pub spec fn can_rely_on(findings: Findings, inputs: Inputs) -> Bool {
  outcome.are_all_found(findings.mistakes, inputs)
    and pruning.has_right_needs(inputs, findings)
    and pruning.protects_all(inputs, findings)
}

pub fn plan(inputs: Inputs, findings: Findings, adds_exceptions: Bool) -> Plan {
  proved require can_rely_on(findings, inputs)

  // No repair turns a correct gap of a trusted word into a mistake, even after pruning.
  claim every choice in result.patterns { safety.is_safe_pattern(choice.pattern, inputs) }
  claim safety.spoil_nothing(patterns_of(result.patterns), result.exceptions, inputs, findings)

  // With all the repairs, just the mistakes beyond repair are left, each new pattern wins a
  // gap, and no new exception is needless.
  claim outcome.is_as_promised(
    inputs,
    patterns_of(result.patterns),
    result.exceptions,
    result.beyond_repair,
  )

  // Exceptions are added only on request. Each is a listing, of a word that has no other.
  claim adds_exceptions or result.exceptions.is_empty()
  claim result.exceptions.all_distinct(word => word.letters)
  claim every word in result.exceptions {
    inputs.words.has(word) and meaning.exception_for(inputs.exceptions.words, word.letters) is none
  }

  // A word is then left with a mistake only if it had an exception, or its listings disagree.
  claim every index, word in inputs.words {
    if adds_exceptions and exception_outcome.is_open_and_agreed(word, inputs) {
      result.beyond_repair[index].is_empty()
    }
  }

  // TeX would accept them.
  claim pattern_choice.are_new(result.patterns, inputs.matcher.patterns)

  chosen = choose_patterns(inputs, findings)
  patterns = most_fixes_first(needed(chosen, inputs.words, findings.mistakes))
  unfixed = unfixed_by_patterns(Matcher(patterns_of(patterns)), inputs.words, findings.mistakes)
  exceptions = if adds_exceptions { choose_exceptions(inputs, unfixed) } else { [] }

  // The next call takes the list, to save copying it, but the proofs still need what it held.
  spec after_patterns = unfixed
  beyond_repair = unfixed_by_exceptions(Exceptions(exceptions), inputs.words, unfixed)

  // The new exceptions are safe, as the new patterns are.
  spec new_patterns = patterns_of(patterns)
  proof exception_outcome.safe_if_allowed(
    inputs, findings.mistakes, new_patterns, after_patterns, exceptions,
  )

  // Safe repairs spoil nothing.
  proof safety.harmless_if_safe(new_patterns, exceptions, inputs, findings)

  // Together they leave just the mistakes beyond repair.
  proof exception_outcome.promised_if_finished(
    inputs, findings.mistakes, new_patterns, after_patterns, exceptions, beyond_repair,
  )
  Plan { patterns, exceptions, beyond_repair }
}

pub proof fn exceptions_change_no_pattern(inputs: Inputs, findings: Findings) {
  require can_rely_on(findings, inputs)

  claim plan(inputs, findings, true).patterns == plan(inputs, findings, false).patterns
}

fn most_fixes_first(new_patterns: [NewPattern]) -> List<NewPattern> {
  claim if are_distinct(new_patterns) { are_distinct(result) }
  claim every choice: NewPattern { result.has(choice) == new_patterns.has(choice) }
  claim every pattern: Pattern {
    patterns_of(result).has(pattern) == patterns_of(new_patterns).has(pattern)
  }

  new_patterns.sorted_by(choice => -choice.fix_count)
}

// From the last to the first, drops each pattern whose mistakes are all fixed by those that remain.
fn needed(chosen: [NewPattern], words: [Word], by_word: [List<Mistake>]) -> List<NewPattern> {
  require by_word.size == words.size

  claim every choice in result { chosen.has(choice) }
  claim if are_distinct(chosen) { are_distinct(result) }
  claim every pattern in patterns_of(result) {
    outcome.has_own_mistake(pattern, patterns_of(result), words, by_word)
  }

  // The new patterns that fix one mistake are like those that tie: one of them has to stay.
  shared = ties_of(Matcher(patterns_of(chosen)), words, by_word)
  is_dropped = ties.choose_removals(shared, List.filled(chosen.size, true))
  var kept = List<NewPattern>()
  for id, choice in chosen {
    invariant every each in kept {
      any seen in 0..id { not is_dropped[seen] and chosen[seen] == each }
    }

    if not is_dropped[id] { kept.push(choice) }
  }

  kept
}

spec fn are_fixers(ids: [Size], new_patterns: [Pattern], word: Word, mistake: Mistake) -> Bool {
  ids.all(id => id < new_patterns.size)
    and every id, pattern in new_patterns { ids.has(id) == fixes(pattern, word, mistake) }
}

// Returns the ids of the new patterns that fix the mistake.
fn fixers(new_patterns: Matcher, word: Word, mistake: Mistake) -> Tie {
  claim are_fixers(result, new_patterns.patterns, word, mistake)
  claim result.is_empty() == not new_patterns.patterns.any(pattern => fixes(pattern, word, mistake))

  :patterns(verdict) = mistake.cause else return []
  new_patterns.votes(word.letters)
    .filter(vote => vote.gap == mistake.gap and vote.digit > verdict.digit)
    .map(vote => vote.id)
}

// Returns the fixers of each mistake that has any.
fn ties_of(new_patterns: Matcher, words: [Word], by_word: [List<Mistake>]) -> List<Tie> {
  require by_word.size == words.size

  claim every tie in result {
    tie.size > 0 and any index, word in words {
      by_word[index].any(mistake => are_fixers(tie, new_patterns.patterns, word, mistake))
    }
  }

  var found = List<Tie>()
  for index, word in words {
    for mistake in by_word[index] {
      ids = fixers(new_patterns, word, mistake)
      if not ids.is_empty() { found.push(ids) }
    }
  }

  found
}

fn unfixed_by_patterns(
  new_patterns: Matcher,
  words: [Word],
  by_word: [List<Mistake>],
) -> List<List<Mistake>> {
  require by_word.size == words.size

  claim result.size == words.size
  claim every index, word in words {
    outcome.are_unfixed_by_patterns(result[index], by_word[index], word, new_patterns.patterns)
  }

  List.filled_by(words.size, index => {
    by_word[index].filter(mistake => fixers(new_patterns, words[index], mistake).is_empty())
  })
}

pub fn Plan.correct_word_count(self) -> Int { @beyond_repair.count(found => found.is_empty()) }
