// The example beside a redundant pattern: one gap where others overrule it or tie with it.
import ./coverage { Coverage }
import ./entries { Pattern, Word }
import ./margins { Margins }
import ./matcher { Matcher, Verdict }
import ./meaning { has_digit, is_highest, supplies }
import ./redundancy { keeps_winner, keeps_winners }

// `rivals` has the winning digit, and those of its patterns that aren't redundant.
pub data Example { word: Size, gap: Size, rivals: Verdict }

// The pattern has a digit at a gap where a listed word could break. The rivals are just the
// patterns that stay and supply the winning digit there, and there's at least one.
pub spec fn Example.is_right(
  self,
  pattern: Pattern,
  patterns: [Pattern],
  is_redundant: [Bool],
  words: [Word],
  margins: Margins,
) -> Bool {
  word = words.get(@word) else return false
  margins.allow(word.letters.size, @gap)
    and has_digit(pattern, word.letters, @gap)
    and are_rivals(@rivals, patterns, is_redundant, word.letters, @gap)
}

spec fn are_rivals(
  rivals: Verdict,
  patterns: [Pattern],
  is_redundant: [Bool],
  letters: [Char],
  gap: Int,
) -> Bool {
  is_highest(patterns, letters, gap, rivals.digit)
    and not rivals.winners.is_empty()
    and rivals.winners.all(id => id < patterns.size)
    and every id, pattern in patterns {
      rivals.winners.has(id)
        == (is_redundant.get(id) == false and supplies(pattern, letters, gap, rivals.digit))
    }
}

// Returns an example for each pattern that's redundant, from the first word that tests it.
pub fn find(
  matcher: Matcher,
  words: [Word],
  covered: [Coverage],
  is_redundant: [Bool],
  margins: ProofOnly<Margins>,
) -> List<Example?> {
  require covered.size == matcher.patterns.size and is_redundant.size == covered.size
  proved require every id, pattern in matcher.patterns {
    covered[id].names_first_test(pattern, words, margins)
  }

  proved require every word in words {
    keeps_winners(matcher.patterns, is_redundant, word, margins)
  }

  claim result.map(example => example is not none) == is_redundant
  claim every id, pattern in matcher.patterns {
    if result.get(id) is some(some(example)) {
      example.is_right(pattern, matcher.patterns, is_redundant, words, margins)
    }
  }

  List.filled_by(covered.size, id => {
    if not is_redundant[id] { return none }
    :tested(word, gap) = covered[id] else panic("only a tested pattern is redundant")
    some(Example { word, gap, rivals: rivals_at(matcher, is_redundant, words[word].letters, gap) })
  })
}

fn rivals_at(matcher: Matcher, is_redundant: [Bool], letters: [Char], gap: Size) -> Verdict {
  require is_redundant.size == matcher.patterns.size
  proved require keeps_winner(matcher.patterns, is_redundant, letters, gap)
  proved require matcher.patterns.any(pattern => has_digit(pattern, letters, gap))

  claim are_rivals(result, matcher.patterns, is_redundant, letters, gap)

  verdicts = matcher.verdicts(letters)
  winners = verdicts[gap].winners.filter(winner => not is_redundant[winner])

  // The pattern that stays has a digit as high as the winning one, so it's one of the winners.
  prove verdicts[gap].digit > 0
  prove verdicts[gap].winners.any(winner => not is_redundant[winner])
  Verdict { digit: verdicts[gap].digit, winners }
}
