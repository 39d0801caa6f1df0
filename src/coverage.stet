// How far the word list tests each pattern.
import ./entries { Pattern, Word }
import ./margins { Margins }
import ./matcher { Matcher }
import ./meaning { has_digit, matches }

pub type Coverage =
  | unmatched                      // it matches no listed word
  | no_digit                       // it matches, but never has a digit where a word could break
  | tested(word: Size, gap: Size)  // the first word in which it has one

pub spec fn is_tested_by(pattern: Pattern, word: Word, margins: Margins) -> Bool {
  any gap in 0..=word.letters.size {
    margins.allow(word.letters.size, gap) and has_digit(pattern, word.letters, gap)
  }
}

pub spec fn Coverage.is_right(self, pattern: Pattern, words: [Word], margins: Margins) -> Bool {
  (self is not :unmatched) == words.any(word => matches(pattern, word.letters))
    and (self is :tested(_, _)) == words.any(word => is_tested_by(pattern, word, margins))
    and @names_first_test(pattern, words, margins)
}

// The pattern has a digit at the recorded word and gap, and no earlier word tests it.
pub spec fn Coverage.names_first_test(
  self,
  pattern: Pattern,
  words: [Word],
  margins: Margins,
) -> Bool {
  :tested(index, gap) = self else return true
  words.get(index) is some(word)
    and margins.allow(word.letters.size, gap)
    and has_digit(pattern, word.letters, gap)
    and every earlier in 0..index { not is_tested_by(pattern, words[earlier], margins) }
}

spec fn Coverage.names_digit(
  self,
  pattern: Pattern,
  index: Int,
  word: Word,
  margins: Margins,
) -> Bool {
  self is :tested(named, gap)
    and named == index
    and margins.allow(word.letters.size, gap)
    and has_digit(pattern, word.letters, gap)
}

// Returns the coverage of each pattern.
pub fn measure(matcher: Matcher, words: [Word], margins: Margins) -> List<Coverage> {
  claim result.size == matcher.patterns.size
  claim every id, pattern in matcher.patterns { result[id].is_right(pattern, words, margins) }

  var coverage = List.filled(matcher.patterns.size, Coverage.unmatched)
  for index, word in words {
    note_matches(edit coverage, matcher, word)
    note_digits(edit coverage, matcher, margins, index, word)
  }

  coverage
}

fn note_matches(edit coverage: [Coverage], matcher: Matcher, word: Word) {
  require coverage.size == matcher.patterns.size

  claim every id, pattern in matcher.patterns {
    if (old coverage)[id] is :unmatched and matches(pattern, word.letters) {
      coverage[id] is :no_digit
    } else {
      coverage[id] == (old coverage)[id]
    }
  }

  hits = matcher.matches(word.letters)
  for done, hit in hits {
    invariant every id, before in old coverage {
      if before is :unmatched and hits[..done].any(seen => seen.id == id) {
        coverage[id] is :no_digit
      } else {
        coverage[id] == before
      }
    }

    if coverage[hit.id] is :unmatched { coverage[hit.id] = :no_digit }
  }
}

fn note_digits(
  edit coverage: [Coverage],
  matcher: Matcher,
  margins: Margins,
  index: Size,
  word: Word,
) {
  require coverage.size == matcher.patterns.size

  claim every id, pattern in matcher.patterns {
    if (old coverage)[id] is not :tested(_, _) and is_tested_by(pattern, word, margins) {
      coverage[id].names_digit(pattern, index, word, margins)
    } else {
      coverage[id] == (old coverage)[id]
    }
  }

  votes = matcher.votes(word.letters)
  for done, vote in votes {
    invariant every id, before in old coverage {
      if before is not :tested(_, _)
          and votes[..done].any(
            seen => seen.id == id and margins.allow(word.letters.size, seen.gap)
          ) {
        coverage[id].names_digit(matcher.patterns[id], index, word, margins)
      } else {
        coverage[id] == before
      }
    }

    if margins.allow(word.letters.size, vote.gap) and coverage[vote.id] is not :tested(_, _) {
      coverage[vote.id] = :tested(index, vote.gap)
    }
  }
}
