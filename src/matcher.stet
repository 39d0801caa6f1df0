// Applies patterns to a word. A pattern's id is its position in the list of patterns.
import ./entries { Digit, Pattern }
import ./meaning { allows_break, is_highest, matches_at, supplies }

pub type Matcher {
  pub readonly patterns: List<Pattern>,
  ids_by_letters: Map<List<Char>, List<Size>>,
  fragment_sizes: List<Size>,
}
  claim every id, pattern in @patterns {
    @fragment_sizes.has(pattern.letters.size)
      and @ids_by_letters.get(pattern.letters) is some(ids)
      and ids.has(id)
  }
  claim every letters, ids in @ids_by_letters {
    every id in ids { id < @patterns.size and @patterns[id].letters == letters }
  }

pub data Match { id: Size, at: Size }

// The winning digit at a gap, and the ids of all the patterns that supply it.
pub data Verdict { digit: Digit = 0, winners: List<Size> = [] }

pub fn Verdict.is_break(self) -> Bool { @digit % 2 == 1 }

pub spec fn Verdict.is_right(self, patterns: [Pattern], letters: [Char], gap: Int) -> Bool {
  is_highest(patterns, letters, gap, @digit)
    and (@digit == 0) == @winners.is_empty()
    and @winners.all_distinct(id => id)
    and every id in @winners {
      id < patterns.size and supplies(patterns[id], letters, gap, @digit)
    }
    and every id, pattern in patterns {
      if supplies(pattern, letters, gap, @digit) { @winners.has(id) }
    }
}

pub fn Matcher.new(patterns: [Pattern]) -> Matcher {
  claim result.patterns == patterns

  var matcher = Matcher { patterns: [], ids_by_letters: Map(), fragment_sizes: [] }
  for pattern in patterns { matcher.add(pattern) }

  matcher
}

fn Matcher.add(edit self, pattern: Pattern) {
  claim @patterns == old @patterns + [pattern]

  @ids_by_letters.get_or_insert(pattern.letters, []).push(@patterns.size)
  @fragment_sizes.push_unique(pattern.letters.size)
  @patterns.push(pattern)
}

// Adds the matches that cover just the `size` letters from `at`.
fn Matcher.add_matches(self, edit found: List<Match>, letters: [Char], at: Size, size: Size) {
  claim every hit in old found { found.has(hit) }
  claim every hit in found { (old found).has(hit) or hit.is_real(@patterns, letters) }
  claim every id, pattern in @patterns {
    if pattern.letters.size == size and matches_at(pattern, letters, at) {
      found.has(Match { id, at })
    }
  }

  end = at + size
  if end > letters.size { return }
  ids = @ids_by_letters.get(letters[at..end]) else return
  for done, id in ids {
    invariant every seen in ids[..done] {
      if matches_at(@patterns[seen], letters, at) { found.has(Match { id: seen, at }) }
    }

    pattern = @patterns[id]
    if pattern.starts_word and at > 0 { continue }
    if pattern.ends_word and end < letters.size { continue }
    found.push(Match { id, at })
  }
}

pub spec fn Match.is_real(self, patterns: [Pattern], letters: [Char]) -> Bool {
  @id < patterns.size and matches_at(patterns[@id], letters, @at)
}

// Returns every match of every pattern in the word.
pub fn Matcher.matches(self, letters: [Char]) -> List<Match> {
  claim every hit in result { hit.is_real(@patterns, letters) }
  claim every id, pattern in @patterns {
    every at in 0..letters.size {
      if matches_at(pattern, letters, at) { result.has(Match { id, at }) }
    }
  }

  var found = List<Match>()
  for start in 0..letters.size {
    for done, size in @fragment_sizes {
      invariant every id, pattern in @patterns {
        if @fragment_sizes[..done].has(pattern.letters.size)
            and matches_at(pattern, letters, start) {
          found.has(Match { id, at: start })
        }
      }

      @add_matches(edit found, letters, start, size)
    }
  }

  found
}

// A digit that a matching pattern puts at a gap.
pub data Vote { id: Size, gap: Size, digit: Digit }

pub spec fn Vote.is_real(self, patterns: [Pattern], letters: [Char]) -> Bool {
  @id < patterns.size and @gap <= letters.size and supplies(patterns[@id], letters, @gap, @digit)
}

spec fn has_vote(votes: [Vote], id: Int, gap: Int, digit: Digit) -> Bool {
  any vote in votes { vote.id == id and vote.gap == gap and vote.digit == digit }
}

pub fn Matcher.votes(self, letters: [Char]) -> List<Vote> {
  claim every vote in result { vote.is_real(@patterns, letters) }
  claim every id, pattern in @patterns {
    every gap in 0..=letters.size {
      every digit: Digit {
        if supplies(pattern, letters, gap, digit) { has_vote(result, id, gap, digit) }
      }
    }
  }

  var votes = List<Vote>()
  hits = @matches(letters)
  for done, hit in hits {
    invariant every seen in hits[..done] {
      every offset, digit in @patterns[seen.id].digits {
        if digit > 0 { has_vote(votes, seen.id, seen.at + offset, digit) }
      }
    }

    digits = @patterns[hit.id].digits
    for offset, digit in digits {
      invariant every earlier in 0..offset {
        if digits[earlier] > 0 { has_vote(votes, hit.id, hit.at + earlier, digits[earlier]) }
      }

      if digit > 0 { votes.push(Vote { id: hit.id, gap: hit.at + offset, digit }) }
    }
  }

  votes
}

// Returns the verdict at each gap, including the two at the word's ends.
pub fn Matcher.verdicts(self, letters: [Char]) -> List<Verdict> {
  claim result.size == letters.size + 1
  claim every gap, verdict in result { verdict.is_right(@patterns, letters, gap) }
  claim every gap, verdict in result { verdict.is_break() == allows_break(@patterns, letters, gap) }

  var verdicts = List.filled(letters.size + 1, Verdict {})
  votes = @votes(letters)
  for done, vote in votes {
    invariant every gap, verdict in verdicts {
      (verdict.digit == 0) == verdict.winners.is_empty() and every id in verdict.winners {
        id < @patterns.size and supplies(@patterns[id], letters, gap, verdict.digit)
      }
    }

    invariant every verdict in verdicts { verdict.winners.all_distinct(id => id) }
    invariant every seen in votes[..done] {
      seen.digit < verdicts[seen.gap].digit
        or (seen.digit == verdicts[seen.gap].digit and verdicts[seen.gap].winners.has(seen.id))
    }

    edit verdict = verdicts[vote.gap]
    if vote.digit > verdict.digit {
      verdict = Verdict { digit: vote.digit, winners: [vote.id] }
    } else if vote.digit == verdict.digit {
      verdict.winners.push_unique(vote.id)
    }
  }

  verdicts
}
