// A slow, plain model of the spec. It compares characters as they're written, apart from case, and
// calls none of the program.
import unicode

// The highest digit that the pattern puts at the gap, or none if it doesn't match the word.
pub fn digit(pattern: Str, word: Str, gap: Int) -> Int? {
  dotted = spelling(".{word}.")
  var best: Int? = none
  for start in 0..dotted.size {
    var at = start, fits = true, found = 0
    for char in pattern.chars {
      if char.is_digit() {
        if at == gap + 1 { found = Int(char) - Int('0') }
      } else {
        if dotted.get(at) != unicode.lower_char(char) { fits = false }
        at += 1
      }
    }

    if fits { best = max(best else 0, found) }
  }

  best
}

pub fn winning_digit(patterns: [Text], word: Str, gap: Int) -> Int {
  patterns.filter_map(pattern => digit(pattern, word, gap)).max() else 0
}

pub fn spelling(word: Str) -> List<Char> { word.replace("-", "").chars.map(unicode.lower_char) }

pub fn has_hyphen(word: Str, gap: Int) -> Bool {
  var letters = 0
  for char in word.chars {
    if char != '-' { letters += 1 } else if letters == gap { return true }
  }

  false
}

pub data Language { patterns: List<Text>, exceptions: List<Text>, left: Int, right: Int }

pub fn Language.gaps(self, word: Str) -> List<Int> {
  var gaps = List<Int>()
  for gap in @left..=spelling(word).size - @right { gaps.push(gap) }
  gaps
}

pub fn Language.breaks(self, word: Str) -> List<Int> {
  if @exceptions.last_where(entry => spelling(entry) == spelling(word)) is some(exception) {
    return @gaps(word).filter(gap => has_hyphen(exception, gap))
  }

  @gaps(word).filter(gap => winning_digit(@patterns, word, gap) % 2 == 1)
}
