// Finishes a repair with exceptions, for the words that the new patterns leave with mistakes.
import ./audit { Inputs }
import ./entries { Word }
import ./exceptions { Exceptions }
import ./meaning { exception_for }
import ./mistakes { Mistake }

// Every listing of the word has a mistake at the gap.
pub spec fn is_common_fault(
  words: [Word],
  after_patterns: [List<Mistake>],
  letters: [Char],
  gap: Int,
) -> Bool {
  every index, word in words {
    word.letters != letters
      or (after_patterns.get(index) is some(found) and found.any(mistake => mistake.gap == gap))
  }
}

// The listing has mistakes, its word's other listings share them, and the word has no exception.
pub spec fn qualifies(inputs: Inputs, after_patterns: [List<Mistake>], index: Int) -> Bool {
  word = inputs.words.get(index) else return false
  found = after_patterns.get(index) else return false
  found.size > 0
    and exception_for(inputs.exceptions.words, word.letters) is none
    and found.all(
      mistake => is_common_fault(inputs.words, after_patterns, word.letters, mistake.gap)
    )
}

// Each is a listing that qualifies, and no word has two.
pub spec fn are_allowed(
  new_exceptions: [Word],
  inputs: Inputs,
  after_patterns: [List<Mistake>],
) -> Bool {
  new_exceptions.all_distinct(word => word.letters) and every exception in new_exceptions {
    any index, word in inputs.words {
      word == exception and qualifies(inputs, after_patterns, index)
    }
  }
}

// Each listing that qualifies is there, or another of its word is.
pub spec fn overlook_none(
  new_exceptions: [Word],
  inputs: Inputs,
  after_patterns: [List<Mistake>],
) -> Bool {
  every index, word in inputs.words {
    if qualifies(inputs, after_patterns, index) {
      new_exceptions.any(exception => exception.letters == word.letters)
    }
  }
}

// Returns the listings that become exceptions, in the list's order. `after_patterns` has the
// mistakes that the new patterns leave in each listing.
pub fn choose_exceptions(inputs: Inputs, after_patterns: [List<Mistake>]) -> List<Word> {
  require after_patterns.size == inputs.words.size

  claim are_allowed(result, inputs, after_patterns)
  claim overlook_none(result, inputs, after_patterns)

  common = common_faults(inputs.words, after_patterns)
  var chosen = List<Word>(), given = Set<List<Char>>()
  for index, word in inputs.words {
    invariant are_allowed(chosen, inputs, after_patterns)
    invariant every letters: List<Char> {
      given.has(letters) == chosen.any(exception => exception.letters == letters)
    }

    invariant every seen in 0..index {
      if qualifies(inputs, after_patterns, seen) { given.has(inputs.words[seen].letters) }
    }

    if after_patterns[index].is_empty() or given.has(word.letters) { continue }
    if inputs.exceptions.find(word.letters) is not none { continue }

    // An exception applies to every listing of its word, so it may only change gaps that are faulty
    // in all of them.
    faults = common.get(word.letters) else panic("every listed word has an entry")
    if not after_patterns[index].all(mistake => faults.has(mistake.gap)) { continue }
    given.add(word.letters)
    chosen.push(word)
  }

  chosen
}

// Returns, for each word's letters, the gaps where all its listings have a mistake.
fn common_faults(words: [Word], after_patterns: [List<Mistake>]) -> Map<List<Char>, List<Size>> {
  require after_patterns.size == words.size

  claim every word in words { result.has(word.letters) }
  claim every letters, gaps in result {
    every gap: Size {
      gaps.has(gap) == is_common_fault(words, after_patterns, letters, gap)
    }
  }

  var common = Map<List<Char>, List<Size>>()
  for index, word in words {
    invariant every seen in words[..index] { common.has(seen.letters) }
    invariant every letters, gaps in common {
      every gap: Size {
        gaps.has(gap) == is_common_fault(words[..index], after_patterns, letters, gap)
      }
    }

    gaps = after_patterns[index].map(mistake => mistake.gap)
    common.get_or_insert(word.letters, gaps).retain(gap => gaps.has(gap))
  }

  common
}

// Beyond repair are just those of the word's mistakes that its new exception, if any, doesn't fix.
pub spec fn are_unfixed_by_exceptions(
  beyond_repair: [Mistake],
  after_patterns: [Mistake],
  word: Word,
  new_exceptions: [Word],
) -> Bool {
  every mistake: Mistake {
    beyond_repair.has(mistake)
      == (after_patterns.has(mistake)
        and not (exception_for(new_exceptions, word.letters) is some(id)
          and new_exceptions[id].breaks.has(mistake.gap) == word.breaks.has(mistake.gap)))
  }
}

// Returns the mistakes that the chosen exceptions leave. They make no new ones.
pub fn unfixed_by_exceptions(
  new_exceptions: Exceptions,
  words: [Word],
  take by_word: List<List<Mistake>>,
) -> List<List<Mistake>> {
  require by_word.size == words.size

  claim result.size == words.size
  claim every index, word in words {
    are_unfixed_by_exceptions(result[index], (old by_word)[index], word, new_exceptions.words)
  }

  for index, word in words {
    id = new_exceptions.find(word.letters) else continue
    breaks = new_exceptions.words[id].breaks
    by_word[index].retain(mistake => breaks.has(mistake.gap) != word.breaks.has(mistake.gap))
  }

  by_word
}
