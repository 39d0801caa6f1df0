// Exceptions override the patterns for whole words. An exception's id is its position in the list.
import ./entries { Pattern, Word }
import ./margins { Margins }
import ./matcher { Matcher }
import ./meaning { allows_break, exception_for }

pub type Exceptions { pub readonly words: List<Word>, id_by_letters: Map<List<Char>, Size> }
  claim every letters: List<Char> {
    @id_by_letters.get(letters) == exception_for(@words, letters)
  }

pub fn Exceptions.new(take words: List<Word>) -> Exceptions {
  claim result.words == old words

  var id_by_letters = Map<List<Char>, Size>()
  for id, word in words { id_by_letters[word.letters] = id }

  Exceptions { words, id_by_letters }
}

// Returns the id of the exception that applies to the word.
pub fn Exceptions.find(self, letters: List<Char>) -> Size? {
  claim result == exception_for(@words, letters)

  @id_by_letters.get(letters)
}

pub type Need = needed | same_as_patterns | replaced(by: Size)

pub spec fn patterns_suffice(patterns: [Pattern], margins: Margins, word: Word) -> Bool {
  every gap in 0..=word.letters.size {
    if margins.allow(word.letters.size, gap) {
      allows_break(patterns, word.letters, gap) == word.breaks.has(gap)
    }
  }
}

pub spec fn Need.is_right(
  self,
  patterns: [Pattern],
  exceptions: [Word],
  margins: Margins,
  id: Int,
) -> Bool {
  word = exceptions.get(id) else return false
  applied = exception_for(exceptions, word.letters)
  match self {
    :needed => applied == id and not patterns_suffice(patterns, margins, word)
    :same_as_patterns => applied == id and patterns_suffice(patterns, margins, word)
    :replaced(by) => applied == by and by != id
  }
}

// Says whether an exception does anything.
pub fn Exceptions.need(self, id: Size, matcher: Matcher, margins: Margins) -> Need {
  require id < @words.size

  claim result.is_right(matcher.patterns, @words, margins, id)

  word = @words[id]
  applied = @find(word.letters) else panic("every exception's word is indexed")
  if applied != id { return :replaced(applied) }
  for gap, verdict in matcher.verdicts(word.letters) {
    if margins.allow(word.letters.size, gap) and verdict.is_break() != word.breaks.has(gap) {
      return :needed
    }
  }

  :same_as_patterns
}
