// What it means for a repair to be safe. None of this is ever run.
import ./audit { Inputs }
import ./entries { Digit, Pattern, Word }
import ./margins { Margins }
import ./meaning { beats_all, exception_for, supplies }

// The word is listed, or is an exception that isn't replaced.
pub spec fn is_trusted(inputs: Inputs, word: Word) -> Bool {
  inputs.words.has(word)
    or (exception_for(inputs.exceptions.words, word.letters) is some(id)
      and inputs.exceptions.words[id] == word)
}

// Wherever the repair's digit beats the winning digit in the word, it gives what the word has.
pub spec fn is_safe_in(repair: Pattern, patterns: [Pattern], word: Word, margins: Margins) -> Bool {
  every gap in 0..=word.letters.size {
    every digit: Digit {
      if margins.allow(word.letters.size, gap)
          and supplies(repair, word.letters, gap, digit)
          and beats_all(patterns, word.letters, gap, digit) {
        (digit % 2 == 1) == word.breaks.has(gap)
      }
    }
  }
}

pub spec fn is_safe(repair: Pattern, inputs: Inputs) -> Bool {
  every word: Word {
    if is_trusted(inputs, word) {
      is_safe_in(repair, inputs.matcher.patterns, word, inputs.margins)
    }
  }
}
