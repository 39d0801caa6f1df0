// Exceptions override the patterns for whole words. An exception's id is its position in the list.
import ./entries { Word }
import ./meaning { exception_for }

pub type Exceptions { pub readonly words: List<Word>, id_by_letters: Map<List<Char>, Size> }
  claim every letters: List<Char> {
    @id_by_letters.get(letters) == exception_for(@words, letters)
  }

pub fn Exceptions.new(take words: List<Word>) -> Exceptions {
  claim result.words == old words

  var id_by_letters = Map<List<Char>, Size>()
  for id, word in words {
    invariant every letters: List<Char> {
      id_by_letters.get(letters) == exception_for(words[..id], letters)
    }

    id_by_letters[word.letters] = id
  }

  Exceptions { words, id_by_letters }
}

// Returns the id of the exception that applies to the word.
pub fn Exceptions.find(self, letters: List<Char>) -> Size? {
  claim result == exception_for(@words, letters)

  @id_by_letters.get(letters)
}
