// Runs every check over the inputs, and gathers the findings.
import ./coverage { Coverage }
import ./culprits { Culprit }
import ./entries { Word }
import ./examples { Example }
import ./exceptions { Exceptions, Need }
import ./margins { Margins }
import ./matcher { Matcher }
import ./meaning { always_tie, gets_break, matches }
import ./mistakes { Mistake }
import ./notation { is_pattern_as_written, is_word_as_written }
import ./pruning
import ./redundancy

pub data Inputs {
  matcher: Matcher,
  exceptions: Exceptions,
  words: List<Word>,
  margins: Margins,
  pattern_text: Text,  // the whole pattern file, as it was read
}

pub spec fn Inputs.is_as_written(self) -> Bool {
  @matcher.patterns.all(is_pattern_as_written)
    and @exceptions.words.all(is_word_as_written)
    and @words.all(is_word_as_written)
}

pub spec fn Inputs.hyphenates_correctly(self, word: Word) -> Bool {
  every gap in 0..=word.letters.size {
    if @margins.allow(word.letters.size, gap) {
      gets_break(@matcher.patterns, @exceptions.words, word.letters, gap) == word.breaks.has(gap)
    }
  }
}

pub data Findings {
  mistakes: List<List<Mistake>>,  // for each listed word
  culprits: List<Culprit>,        // worst first
  needs: List<Need>,              // for each exception
  coverage: List<Coverage>,       // for each pattern
  is_redundant: List<Bool>,       // for each pattern
  examples: List<Example?>,       // for each pattern, if it's redundant
}

pub fn run(inputs: Inputs) -> Findings {
  claim result.mistakes.size == inputs.words.size
  claim every index, word in inputs.words {
    result.mistakes[index] == mistakes.find(inputs.matcher, inputs.exceptions, inputs.margins, word)
  }

  claim every index, word in inputs.words {
    result.mistakes[index].is_empty() == inputs.hyphenates_correctly(word)
  }

  // The patterns responsible are just those that the mistakes blame, with their counts, worst
  // first.
  claim culprits.is_ranking(result.culprits, result.mistakes)

  // A pattern that matches no listed word is untested, and never redundant.
  claim every id, pattern in inputs.matcher.patterns {
    if not inputs.words.any(word => matches(pattern, word.letters)) {
      result.coverage.get(id) == :unmatched and result.is_redundant.get(id) == false
    }
  }

  // No other pattern is called untested, unless it has no digit where a listed word could break.
  claim result.coverage == coverage.measure(inputs.matcher, inputs.words, inputs.margins)

  // A redundant pattern is tested, and wherever it has a digit, one that stays has one as high.
  claim result.is_redundant.size == inputs.matcher.patterns.size
  claim every id, is_redundant in result.is_redundant {
    if is_redundant { result.coverage.get(id) is some(:tested(_, _)) }
  }

  claim every word in inputs.words {
    redundancy.keeps_winners(inputs.matcher.patterns, result.is_redundant, word, inputs.margins)
  }

  // Just the redundant patterns have an example, and each example is true.
  claim result.examples.map(example => example is not none) == result.is_redundant
  claim every id, pattern in inputs.matcher.patterns {
    if result.examples.get(id) is some(some(example)) {
      example.is_right(
        pattern, inputs.matcher.patterns, result.is_redundant, inputs.words, inputs.margins,
      )
    }
  }

  // A tested pattern stays only if, in a listed word or a needless exception's, it beats all the
  // earlier patterns and all the later ones that stay.
  claim every id, is_redundant in result.is_redundant {
    if not is_redundant and result.coverage.get(id) is some(:tested(_, _)) {
      any word in inputs.words + inputs.exceptions.words {
        (inputs.words.has(word) or is_left_to_patterns(inputs.exceptions.words, result.needs, word))
          and redundancy.wins_in(
            inputs.matcher.patterns, result.is_redundant, id, word, inputs.margins,
          )
      }
    }
  }

  // Of two tested patterns that always tie, the later is redundant.
  claim every later, pattern in inputs.matcher.patterns {
    if result.coverage.get(later) is some(:tested(_, _))
        and inputs.matcher.patterns[..later].any(
          earlier => always_tie(earlier, pattern, inputs.words + inputs.exceptions.words)
        ) {
      result.is_redundant[later]
    }
  }

  // An exception is needless just when it's replaced, or the patterns give the same breaks.
  claim pruning.has_right_needs(inputs, result)

  // Acting on the findings changes the breaks of no listed or excepted word.
  claim pruning.changes_no_break(inputs, result)
  claim pruning.protects_all(inputs, result)

  Inputs { matcher, exceptions, words, margins, .. } = inputs
  found = words.map(word => mistakes.find(matcher, exceptions, margins, word))
  needs = List.filled_by(exceptions.words.size, id => exceptions.need(id, matcher, margins))
  covered = coverage.measure(matcher, words, margins)
  is_tested = covered.map(each => each is :tested(_, _))

  // Once a needless exception is removed its word relies on the patterns, even if it isn't listed.
  protected = words + left_to_patterns(exceptions.words, needs)
  redundant = redundancy.find(matcher, protected, margins, is_tested)
  findings = Findings {
    culprits: culprits.rank(found),
    mistakes: found,
    needs,
    examples: examples.find(matcher, words, covered, redundant, proof_only(margins)),
    coverage: covered,
    is_redundant: redundant,
  }

  proof pruning.unchanged_if_protected(inputs, findings)
  findings
}

pub spec fn is_left_to_patterns(exceptions: [Word], needs: [Need], word: Word) -> Bool {
  any id, exception in exceptions { exception == word and needs.get(id) == :same_as_patterns }
}

fn left_to_patterns(exceptions: [Word], needs: [Need]) -> List<Word> {
  require needs.size == exceptions.size

  claim every word in result { is_left_to_patterns(exceptions, needs, word) }
  claim every id, exception in exceptions {
    if needs[id] is :same_as_patterns { result.has(exception) }
  }

  var words = List<Word>()
  for id, exception in exceptions {
    if needs[id] is :same_as_patterns { words.push(exception) }
  }

  words
}

pub fn Findings.faulty_word_count(self) -> Int { @mistakes.count(found => not found.is_empty()) }
