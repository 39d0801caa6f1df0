// Compares the breaks that a word gets with the trusted list's, and says what caused each
// difference.
import ./entries { Word }
import ./margins { Margins }
import ./matcher { Matcher, Verdict }
import ./meaning { allows_break }

pub type Kind = wrong | missed
pub data Mistake { gap: Size, kind: Kind, verdict: Verdict }

pub fn find(matcher: Matcher, margins: Margins, word: Word) -> List<Mistake> {
  // Every wrong or missed break is reported, and no correct one is.
  claim every gap in 0..=word.letters.size {
    result.any(mistake => mistake.gap == gap)
      == (margins.allow(word.letters.size, gap)
        and allows_break(matcher.patterns, word.letters, gap) != word.breaks.has(gap))
  }

  claim every mistake in result { (mistake.kind is :missed) == word.breaks.has(mistake.gap) }

  // Every blamed pattern really supplies the winning digit at that gap.
  claim every mistake in result {
    mistake.verdict.is_right(matcher.patterns, word.letters, mistake.gap)
  }

  var found = List<Mistake>()
  for gap, verdict in matcher.verdicts(word.letters) {
    is_listed = word.breaks.has(gap)
    if margins.allow(word.letters.size, gap) and verdict.is_break() != is_listed {
      found.push(Mistake { gap, kind: if is_listed { :missed } else { :wrong }, verdict })
    }
  }

  found
}
