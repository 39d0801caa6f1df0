// Holds the candidates of all the mistakes together, so that one pass over the trusted words can
// strike out every one that isn't safe.
import ./candidates { Candidate, Marks, max_run_size }
import ./entries { Digit, Pattern, Word }
import ./margins { Margins }
import ./matcher { Matcher, Verdict }
import ./meaning

type Entry { marks: Marks, mistake_count: Int }

pub type Pool { by_letters: Map<List<Char>, List<Entry>> }

pub spec fn Pool.has(self, candidate: Candidate) -> Bool {
  @by_letters.get(candidate.letters) is some(known)
    and known.any(entry => entry.marks == candidate.marks)
}

pub fn Pool.new() -> Pool { Pool { by_letters: Map() } }

// A candidate is added once for each mistake that has it.
pub fn Pool.add(edit self, candidate: Candidate) {
  edit known = @by_letters.get_or_insert(candidate.letters, [])
  if known.find_where(entry => entry.marks == candidate.marks) is some(at) {
    known[at].mistake_count += 1
  } else {
    known.push(Entry { marks: candidate.marks, mistake_count: 1 })
  }
}

// Says how many mistakes the candidate fixes, or none if it was struck out. It fixes each mistake
// that has it as a candidate, or the same with a lower digit. That one is safe if this one is.
pub fn Pool.fix_count(self, candidate: Candidate) -> Int? {
  claim (result is not none) == @has(candidate)

  known = try @by_letters.get(candidate.letters)
  if not known.any(entry => entry.marks == candidate.marks) { return none }
  known.filter(entry => candidate.marks.cover(entry.marks)).sum(entry => entry.mistake_count)
}

// Strikes out each candidate that beats a winning digit in the word, and doesn't give what the word
// has there.
pub fn Pool.protect(edit self, word: Word, matcher: Matcher, margins: Margins) {
  claim every candidate: Candidate {
    @has(candidate)
      == ((old self).has(candidate) and candidate.spares(matcher.patterns, word, margins))
  }

  verdicts = matcher.verdicts(word.letters)
  for start in 0..word.letters.size {
    invariant every candidate: Candidate {
      @has(candidate)
        == ((old self).has(candidate) and every seen in 0..start {
          not candidate.spoils_at(seen, matcher.patterns, word, margins)
        })
    }

    spec before = self
    for size in 1..min(max_run_size, word.letters.size - start) + 1 {
      invariant every candidate: Candidate {
        @has(candidate)
          == (before.has(candidate)
            and not (candidate.letters.size < size
              and candidate.spoils_at(start, matcher.patterns, word, margins)))
      }

      @strike(word, start, size, verdicts, margins, proof_only(matcher.patterns))
    }
  }
}

// Does that for the candidates that have the `size` letters from `start`.
fn Pool.strike(
  edit self,
  word: Word,
  start: Size,
  size: Size,
  verdicts: [Verdict],
  margins: Margins,
  patterns: ProofOnly<List<Pattern>>,
) {
  proved require start + size <= word.letters.size and verdicts.size == word.letters.size + 1
  proved require every gap, verdict in verdicts { verdict.is_right(patterns, word.letters, gap) }

  claim every candidate: Candidate {
    @has(candidate)
      == ((old self).has(candidate)
        and not (candidate.letters.size == size
          and candidate.spoils_at(start, patterns, word, margins)))
  }

  end = start + size
  prove every gap, verdict in verdicts {
    every digit: Digit {
      if digit > 0 {
        (digit > verdict.digit) == meaning.beats_all(patterns, word.letters, gap, digit)
      }
    }
  }

  edit known = @by_letters.get(word.letters[start..end]) else return
  known.retain(entry => not spoils(entry.marks, word, start, end, verdicts, margins))
}

// The candidate's letters are those of the word from `start` to `end`.
fn spoils(
  marks: Marks,
  word: Word,
  start: Size,
  end: Size,
  verdicts: [Verdict],
  margins: Margins,
) -> Bool {
  gap = start + marks.gap
  (start == 0 or not marks.starts_word)
    and (end == word.letters.size or not marks.ends_word)
    and margins.allow(word.letters.size, gap)
    and marks.digit > verdicts[gap].digit
    and (marks.digit % 2 == 1) != word.breaks.has(gap)
}
