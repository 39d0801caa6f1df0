// Finds the patterns that others always overrule or tie with.
import ./entries { Digit, Pattern, Word }
import ./margins { Margins }
import ./matcher { Matcher, Verdict }
import ./meaning { supplies }
import ./ties { Tie }

// Whatever digit a pattern puts at the gap, one that stays puts a digit there that's as high.
pub spec fn keeps_winner(
  patterns: [Pattern],
  is_removed: [Bool],
  letters: [Char],
  gap: Int,
) -> Bool {
  every pattern in patterns {
    every digit: Digit {
      if supplies(pattern, letters, gap, digit) {
        any id, kept in patterns {
          is_removed.get(id) == false and reaches(kept, letters, gap, digit)
        }
      }
    }
  }
}

pub spec fn keeps_winners(
  patterns: [Pattern],
  is_removed: [Bool],
  word: Word,
  margins: Margins,
) -> Bool {
  every gap in 0..=word.letters.size {
    if margins.allow(word.letters.size, gap) {
      keeps_winner(patterns, is_removed, word.letters, gap)
    }
  }
}

// The pattern puts a higher digit at the gap than any earlier pattern, and any later one that
// stays.
pub spec fn wins_alone(
  patterns: [Pattern],
  is_removed: [Bool],
  id: Int,
  letters: [Char],
  gap: Int,
) -> Bool {
  any digit: Digit {
    patterns.get(id) is some(pattern)
      and supplies(pattern, letters, gap, digit)
      and every rival_id, rival in patterns {
        rival_id == id
          or (rival_id > id and is_removed.get(rival_id) == true)
          or not reaches(rival, letters, gap, digit)
      }
  }
}

pub spec fn wins_in(
  patterns: [Pattern],
  is_removed: [Bool],
  id: Int,
  word: Word,
  margins: Margins,
) -> Bool {
  any gap in 0..=word.letters.size {
    margins.allow(word.letters.size, gap)
      and wins_alone(patterns, is_removed, id, word.letters, gap)
  }
}

pub spec fn reaches(pattern: Pattern, letters: [Char], gap: Int, least: Digit) -> Bool {
  any digit: Digit { digit >= least and supplies(pattern, letters, gap, digit) }
}

// Says which of the candidates can be removed together, leaving each word's winning digits as they
// are.
pub fn find(matcher: Matcher, words: [Word], margins: Margins, is_candidate: [Bool]) -> List<Bool> {
  require is_candidate.size == matcher.patterns.size

  claim result.size == matcher.patterns.size
  claim every id, is_redundant in result {
    if is_redundant { is_candidate[id] }
  }

  claim every word in words { keeps_winners(matcher.patterns, result, word, margins) }

  // None is overlooked, and none stays in place of an earlier one.
  claim every id, is_redundant in result {
    if is_candidate[id] and not is_redundant {
      any word in words { wins_in(matcher.patterns, result, id, word, margins) }
    }
  }

  ties.choose_removals(distinct_ties(matcher, words, margins).keys(), is_candidate)
}

spec fn is_tie_at(tie: Tie, patterns: [Pattern], letters: [Char], gap: Int) -> Bool {
  tie.size > 0 and any digit: Digit {
    Verdict { digit, winners: tie }.is_right(patterns, letters, gap)
  }
}

spec fn is_tie_in(tie: Tie, patterns: [Pattern], word: Word, margins: Margins) -> Bool {
  any gap in 0..=word.letters.size {
    margins.allow(word.letters.size, gap) and is_tie_at(tie, patterns, word.letters, gap)
  }
}

spec fn has_ties_of(found: Set<Tie>, patterns: [Pattern], word: Word, margins: Margins) -> Bool {
  every gap in 0..=word.letters.size {
    if margins.allow(word.letters.size, gap)
        and not meaning.is_highest(patterns, word.letters, gap, 0) {
      any tie in found { is_tie_at(tie, patterns, word.letters, gap) }
    }
  }
}

// A long word list has millions of gaps, but few different sets of winners.
fn distinct_ties(matcher: Matcher, words: [Word], margins: Margins) -> Set<Tie> {
  claim every word in words { has_ties_of(result, matcher.patterns, word, margins) }
  claim every tie in result {
    any word in words { is_tie_in(tie, matcher.patterns, word, margins) }
  }

  var found = Set<Tie>()
  for done, next in words {
    invariant every word in words[..done] { has_ties_of(found, matcher.patterns, word, margins) }

    add_ties(edit found, matcher, next, margins)
  }

  found
}

fn add_ties(edit found: Set<Tie>, matcher: Matcher, word: Word, margins: Margins) {
  claim has_ties_of(found, matcher.patterns, word, margins)
  claim every tie in old found { found.has(tie) }
  claim every tie in found {
    (old found).has(tie) or is_tie_in(tie, matcher.patterns, word, margins)
  }

  verdicts = matcher.verdicts(word.letters)
  for gap, verdict in verdicts {
    invariant every tie in old found { found.has(tie) }
    invariant every tie in found {
      (old found).has(tie) or is_tie_in(tie, matcher.patterns, word, margins)
    }

    invariant every seen in 0..gap {
      if margins.allow(word.letters.size, seen) and verdicts[seen].digit > 0 {
        found.has(verdicts[seen].winners)
      }
    }

    if margins.allow(word.letters.size, gap) and verdict.digit > 0 { found.add(verdict.winners) }
  }
}
