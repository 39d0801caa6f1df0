// Goes through the mistakes in order, and chooses a new pattern for each that has none yet.
import ./audit { Findings, Inputs }
import ./candidates { Candidate, Fragment, Marks, fragment_of }
import ./entries { Pattern, Word }
import ./mistakes { Kind, Mistake }
import ./pool { Pool }
import ./pruning
import ./safety

// The word and the gap are those of the mistake that it was chosen for.
pub data NewPattern { pattern: Pattern, kind: Kind, fix_count: Int, word: Size, gap: Size }

pub fn patterns_of(new_patterns: [NewPattern]) -> List<Pattern> {
  new_patterns.map(choice => choice.pattern)
}

// No two have the same letters and dots.
pub spec fn are_distinct(new_patterns: [NewPattern]) -> Bool {
  new_patterns.all_distinct(choice => fragment_of(choice.pattern))
}

// They're distinct, and none has the letters and dots of an original pattern.
pub spec fn are_new(new_patterns: [NewPattern], patterns: [Pattern]) -> Bool {
  are_distinct(new_patterns) and every choice in new_patterns {
    patterns.all(pattern => fragment_of(pattern) != fragment_of(choice.pattern))
  }
}

// No pattern can change what an exception does.
fn candidates_for(word: Word, mistake: Mistake) -> List<Candidate> {
  :patterns(verdict) = mistake.cause else return []
  candidates.for_gap(word.letters, mistake.gap, verdict.digit)
}

spec fn all_spare(safe: Pool, inputs: Inputs, word: Word) -> Bool {
  every candidate: Candidate {
    if safe.has(candidate) {
      candidate.spares(inputs.matcher.patterns, word, inputs.margins)
    }
  }
}

fn safe_candidates(inputs: Inputs, findings: Findings) -> Pool {
  proved require pruning.has_right_needs(inputs, findings)

  claim every word: Word {
    if safety.is_trusted(inputs, word) { all_spare(result, inputs, word) }
  }

  var safe = Pool()
  for index, word in inputs.words {
    for mistake in findings.mistakes[index] {
      for candidate in candidates_for(word, mistake) { safe.add(candidate) }
    }
  }

  for done, word in inputs.words {
    invariant every seen in inputs.words[..done] { all_spare(safe, inputs, seen) }

    safe.protect(word, inputs.matcher, inputs.margins)
  }

  for id, word in inputs.exceptions.words {
    invariant every seen in inputs.words { all_spare(safe, inputs, seen) }
    invariant every seen in 0..id {
      findings.needs[seen] is :replaced(_) or all_spare(safe, inputs, inputs.exceptions.words[seen])
    }

    if findings.needs[id] is not :replaced(_) { safe.protect(word, inputs.matcher, inputs.margins) }
  }

  safe
}

// A pattern fixes a mistake just when it's one of that mistake's candidates, or has a higher digit.
fn is_fixed(options: [Candidate], chosen: Map<Fragment, Marks>) -> Bool {
  options.any(option => chosen.get(option.fragment()) is some(marks) and marks.cover(option.marks))
}

// Returns the first of the safe options that fix most, and how many mistakes it fixes.
fn best_option(options: [Candidate], safe: Pool, taken: Set<Fragment>) -> (Candidate, Int)? {
  claim if result is some((best, _)) { safe.has(best) and not taken.has(best.fragment()) }

  var best: (Candidate, Int)? = none
  for option in options {
    count = safe.fix_count(option) else continue
    if taken.has(option.fragment()) { continue }
    if best is some((_, most)) and count <= most { continue }
    best = (option, count)
  }

  best
}

// Returns them in the order chosen. Later ones may leave an earlier one with nothing to do.
pub fn choose_patterns(inputs: Inputs, findings: Findings) -> List<NewPattern> {
  proved require pruning.has_right_needs(inputs, findings)

  claim every choice in result { safety.is_safe_pattern(choice.pattern, inputs) }
  claim are_new(result, inputs.matcher.patterns)

  safe = safe_candidates(inputs, findings)
  var taken = Set.of(inputs.matcher.patterns.map(fragment_of))
  var chosen = Map<Fragment, Marks>(), new_patterns = List<NewPattern>()
  for index, word in inputs.words {
    invariant every choice in new_patterns { safety.is_safe_pattern(choice.pattern, inputs) }
    invariant every choice in new_patterns { taken.has(fragment_of(choice.pattern)) }
    invariant every pattern in inputs.matcher.patterns { taken.has(fragment_of(pattern)) }

    for mistake in findings.mistakes[index] {
      options = candidates_for(word, mistake)
      if is_fixed(options, chosen) { continue }
      (best, fix_count) = best_option(options, safe, taken) else continue
      taken.add(best.fragment())
      chosen[best.fragment()] = best.marks
      pattern = best.pattern(word.place)

      // It comes from the pool, which every trusted word has been over.
      prove safety.is_safe_pattern(pattern, inputs)
      new_patterns.push(NewPattern {
        pattern,
        kind: mistake.kind,
        fix_count,
        word: index,
        gap: mistake.gap,
      })
    }
  }

  new_patterns
}
