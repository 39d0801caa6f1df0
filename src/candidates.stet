// The new patterns that could fix a mistake.
import ./entries { Digit, Pattern, Place, Word }
import ./margins { Margins }
import ./meaning { beats_all }
import ./safety

pub const max_run_size = 8  // in characters, counting dots

// The dots and the one digit that a candidate adds to its letters.
pub data Marks { starts_word: Bool, ends_word: Bool, gap: Size, digit: Digit }

pub data Candidate { letters: List<Char>, marks: Marks }
  where 0 < letters.size <= max_run_size and marks.gap <= letters.size

// The candidate matches the word at `start`, and its digit wins there and isn't what the word has.
pub spec fn Candidate.spoils_at(
  self,
  start: Int,
  patterns: [Pattern],
  word: Word,
  margins: Margins,
) -> Bool {
  end = start + @letters.size
  gap = start + @marks.gap
  0 <= start
    and end <= word.letters.size
    and word.letters[start..end] == @letters
    and (start == 0 or not @marks.starts_word)
    and (end == word.letters.size or not @marks.ends_word)
    and margins.allow(word.letters.size, gap)
    and @marks.digit > 0
    and beats_all(patterns, word.letters, gap, @marks.digit)
    and (@marks.digit % 2 == 1) != word.breaks.has(gap)
}

pub spec fn Candidate.spares(self, patterns: [Pattern], word: Word, margins: Margins) -> Bool {
  every start in 0..word.letters.size { not @spoils_at(start, patterns, word, margins) }
}

// On the same letters, these marks put a digit wherever the others do, and it's at least as high.
pub fn Marks.cover(self, other: Marks) -> Bool {
  @digit >= other.digit and self == Marks { ..other, digit: @digit }
}

// Returns the candidates for a mistake at this gap of a word. The longest come first, and of equals
// the one that begins first.
pub fn for_gap(letters: [Char], gap: Size, winning: Digit) -> List<Candidate> {
  require 0 < gap < letters.size

  var found = List<Candidate>()
  if winning == 9 { return found }
  for size in reverse 1..=max_run_size {
    // The dots are at -1 and at letters.size.
    for start in max(gap - size, -1)..=min(gap, letters.size + 1 - size) {
      end = start + size
      first = max(start, 0)
      marks = Marks {
        starts_word: start < 0,
        ends_word: end > letters.size,
        gap: gap - first,
        digit: winning + 1,
      }

      found.push(Candidate { letters: letters[first..min(end, letters.size)], marks })
    }
  }

  found
}

fn Candidate.text(self) -> Text {
  var text = ""
  if @marks.starts_word { text.add(".") }
  for letter in @letters[..@marks.gap] { text.push_char(letter) }
  text.add("{@marks.digit}")
  for letter in @letters[@marks.gap..] { text.push_char(letter) }
  if @marks.ends_word { text.add(".") }
  text
}

pub fn Candidate.pattern(self, take place: Place) -> Pattern {
  claim fragment_of(result) == @fragment()
  claim every patterns: List<Pattern> {
    every word: Word {
      every margins: Margins {
        if @spares(patterns, word, margins) { safety.is_safe_in(result, patterns, word, margins) }
      }
    }
  }

  var digits = List.filled(@letters.size + 1, Digit(0))
  digits[@marks.gap] = @marks.digit
  Pattern {
    text: @text(),
    place,
    letters: @letters,
    digits,
    starts_word: @marks.starts_word,
    ends_word: @marks.ends_word,
  }
}

// A pattern without its digits. TeX refuses two patterns that have the same.
pub data Fragment { letters: List<Char>, starts_word: Bool, ends_word: Bool }

pub fn fragment_of(pattern: Pattern) -> Fragment {
  Fragment {
    letters: pattern.letters,
    starts_word: pattern.starts_word,
    ends_word: pattern.ends_word,
  }
}

pub fn Candidate.fragment(self) -> Fragment {
  Fragment { letters: @letters, starts_word: @marks.starts_word, ends_word: @marks.ends_word }
}
