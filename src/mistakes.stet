// Compares the breaks that a word gets with the trusted list's, and says what caused each
// difference.
import ./entries { Word }
import ./exceptions { Exceptions }
import ./margins { Margins }
import ./matcher { Matcher, Verdict }
import ./meaning { exception_for, gets_break }

pub type Kind = wrong | missed
pub type Cause = patterns(Verdict) | exception(id: Size)
pub data Mistake { gap: Size, kind: Kind, cause: Cause }

pub fn find(
  matcher: Matcher,
  exceptions: Exceptions,
  margins: Margins,
  word: Word,
) -> List<Mistake> {
  // Every wrong or missed break is reported, and no correct one is.
  claim every gap in 0..=word.letters.size {
    result.any(mistake => mistake.gap == gap)
      == (margins.allow(word.letters.size, gap)
        and gets_break(matcher.patterns, exceptions.words, word.letters, gap)
          != word.breaks.has(gap))
  }

  claim every mistake in result { margins.allow(word.letters.size, mistake.gap) }
  claim every mistake in result { (mistake.kind is :missed) == word.breaks.has(mistake.gap) }

  // Each is listed once, from left to right.
  claim every later, mistake in result {
    every earlier in 0..later { result[earlier].gap < mistake.gap }
  }

  // Every blamed pattern really supplies the winning digit at that gap, and isn't blamed for what
  // an exception did.
  claim every mistake in result {
    match mistake.cause {
      :exception(id) => exception_for(exceptions.words, word.letters) == id
      :patterns(verdict) => exception_for(exceptions.words, word.letters) is none
        and verdict.is_right(matcher.patterns, word.letters, mistake.gap)
    }
  }

  exception = exceptions.find(word.letters)
  var found = List<Mistake>()
  for gap, verdict in matcher.verdicts(word.letters) {
    if not margins.allow(word.letters.size, gap) { continue }
    is_break = if exception is some(id) {
      exceptions.words[id].breaks.has(gap)
    } else {
      verdict.is_break()
    }

    if is_break == word.breaks.has(gap) { continue }
    found.push(Mistake {
      gap,
      kind: if is_break { :wrong } else { :missed },
      cause: if exception is some(id) { :exception(id) } else { :patterns(verdict) },
    })
  }

  found
}
