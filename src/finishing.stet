// Finishes a repair with exceptions, for the words that the new patterns leave with mistakes.
import ./audit { Inputs }
import ./entries { Word }
import ./exceptions { Exceptions }
import ./mistakes { Mistake }

// Returns the listings that become exceptions, in the list's order. `left` has the mistakes that
// the new patterns leave in each listing.
pub fn choose(inputs: Inputs, left: [List<Mistake>]) -> List<Word> {
  require left.size == inputs.words.size

  common = common_faults(inputs.words, left)
  var chosen = List<Word>(), given = Set<List<Char>>()
  for index, word in inputs.words {
    if left[index].is_empty() or given.has(word.letters) { continue }
    if inputs.exceptions.find(word.letters) is not none { continue }

    // An exception applies to every listing of its word, so it may only change gaps that are faulty
    // in all of them.
    faults = common.get(word.letters) else panic("every listed word has an entry")
    if not left[index].all(mistake => faults.has(mistake.gap)) { continue }
    given.add(word.letters)
    chosen.push(word)
  }

  chosen
}

// Returns, for each word's letters, the gaps where all its listings have a mistake.
fn common_faults(words: [Word], left: [List<Mistake>]) -> Map<List<Char>, List<Size>> {
  require left.size == words.size

  var common = Map<List<Char>, List<Size>>()
  for index, word in words {
    gaps = left[index].map(mistake => mistake.gap)
    common.get_or_insert(word.letters, gaps).retain(gap => gaps.has(gap))
  }

  common
}

// Returns the mistakes that the chosen exceptions leave. They make no new ones.
pub fn unfixed(added: Exceptions, words: [Word], left: [List<Mistake>]) -> List<List<Mistake>> {
  require left.size == words.size

  List.filled_by(words.size, index => {
    left[index].filter(mistake => not fixes(added, words[index], mistake))
  })
}

fn fixes(added: Exceptions, word: Word, mistake: Mistake) -> Bool {
  id = added.find(word.letters) else return false
  added.words[id].breaks.has(mistake.gap) == word.breaks.has(mistake.gap)
}
