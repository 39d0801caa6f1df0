// Finishes a repair with exceptions, for the words that the new patterns leave with mistakes.
import ./audit { Inputs }
import ./entries { Word }
import ./exceptions { Exceptions }
import ./meaning { exception_for }
import ./mistakes { Mistake }

// Every listing of the word has a mistake at the gap.
pub spec fn is_common_fault(
  words: [Word],
  left: [List<Mistake>],
  letters: [Char],
  gap: Int,
) -> Bool {
  every index, word in words {
    word.letters != letters
      or (left.get(index) is some(found) and found.any(mistake => mistake.gap == gap))
  }
}

// The listing has mistakes, its word's other listings share them, and the word has no exception.
pub spec fn qualifies(inputs: Inputs, left: [List<Mistake>], index: Int) -> Bool {
  word = inputs.words.get(index) else return false
  found = left.get(index) else return false
  found.size > 0
    and exception_for(inputs.exceptions.words, word.letters) is none
    and found.all(mistake => is_common_fault(inputs.words, left, word.letters, mistake.gap))
}

// Each is a listing that qualifies, and no word has two.
pub spec fn are_allowed(new_exceptions: [Word], inputs: Inputs, left: [List<Mistake>]) -> Bool {
  new_exceptions.all_distinct(word => word.letters) and every exception in new_exceptions {
    any index, word in inputs.words { word == exception and qualifies(inputs, left, index) }
  }
}

// Each listing that qualifies is there, or another of its word is.
pub spec fn overlook_none(new_exceptions: [Word], inputs: Inputs, left: [List<Mistake>]) -> Bool {
  every index, word in inputs.words {
    if qualifies(inputs, left, index) {
      new_exceptions.any(exception => exception.letters == word.letters)
    }
  }
}

// Returns the listings that become exceptions, in the list's order. `left` has the mistakes that
// the new patterns leave in each listing.
pub fn choose_exceptions(inputs: Inputs, left: [List<Mistake>]) -> List<Word> {
  require left.size == inputs.words.size

  claim are_allowed(result, inputs, left)
  claim overlook_none(result, inputs, left)

  common = common_faults(inputs.words, left)
  var chosen = List<Word>(), given = Set<List<Char>>()
  for index, word in inputs.words {
    invariant are_allowed(chosen, inputs, left)
    invariant every letters: List<Char> {
      given.has(letters) == chosen.any(exception => exception.letters == letters)
    }

    invariant every seen in 0..index {
      if qualifies(inputs, left, seen) { given.has(inputs.words[seen].letters) }
    }

    if left[index].is_empty() or given.has(word.letters) { continue }
    if inputs.exceptions.find(word.letters) is not none { continue }

    // An exception applies to every listing of its word, so it may only change gaps that are faulty
    // in all of them.
    faults = common.get(word.letters) else panic("every listed word has an entry")
    if not left[index].all(mistake => faults.has(mistake.gap)) { continue }
    given.add(word.letters)
    chosen.push(word)
  }

  chosen
}

// Returns, for each word's letters, the gaps where all its listings have a mistake.
fn common_faults(words: [Word], left: [List<Mistake>]) -> Map<List<Char>, List<Size>> {
  require left.size == words.size

  claim every word in words { result.has(word.letters) }
  claim every letters, gaps in result {
    every gap: Size { gaps.has(gap) == is_common_fault(words, left, letters, gap) }
  }

  var common = Map<List<Char>, List<Size>>()
  for index, word in words {
    invariant every seen in words[..index] { common.has(seen.letters) }
    invariant every letters, gaps in common {
      every gap: Size {
        gaps.has(gap) == is_common_fault(words[..index], left, letters, gap)
      }
    }

    gaps = left[index].map(mistake => mistake.gap)
    common.get_or_insert(word.letters, gaps).retain(gap => gaps.has(gap))
  }

  common
}

// What's left is just those of the word's mistakes that its new exception, if any, doesn't fix.
pub spec fn are_unfixed_by_exceptions(
  left: [Mistake],
  found: [Mistake],
  word: Word,
  new_exceptions: [Word],
) -> Bool {
  every mistake: Mistake {
    left.has(mistake)
      == (found.has(mistake)
        and not (exception_for(new_exceptions, word.letters) is some(id)
          and new_exceptions[id].breaks.has(mistake.gap) == word.breaks.has(mistake.gap)))
  }
}

// Returns the mistakes that the chosen exceptions leave. They make no new ones.
pub fn unfixed_by_exceptions(
  new_exceptions: Exceptions,
  words: [Word],
  take left: List<List<Mistake>>,
) -> List<List<Mistake>> {
  require left.size == words.size

  claim result.size == words.size
  claim every index, word in words {
    are_unfixed_by_exceptions(result[index], (old left)[index], word, new_exceptions.words)
  }

  for index, word in words {
    id = new_exceptions.find(word.letters) else continue
    breaks = new_exceptions.words[id].breaks
    left[index].retain(mistake => breaks.has(mistake.gap) != word.breaks.has(mistake.gap))
  }

  left
}
