// Inputs for tests. Generated ones use two letters and a few digits, so that patterns often
// overlap, tie and overrule each other.
import ./entries { Word }
import ./matcher { Matcher }
import ./model { Language }
import ./source

pub type Letter = a | b
pub type Level = Int where 0 <= it <= 4
pub type Anchor = free | also_free | start | end | both

pub data SamplePattern {
  anchor: Anchor,
  lead: Level,
  first: (Letter, Level),
  second: (Letter, Level)?,
  third: (Letter, Level)?,
}

pub fn SamplePattern.text(self) -> Text {
  var text = if @anchor is :start | :both { ".{@lead}" } else { "{@lead}" }
  for part in [some(@first), @second, @third] {
    if part is some((letter, level)) { text.add("{letter.name}{level}") }
  }

  if @anchor is :end | :both { text.add(".") }
  text.replace("0", "")
}

// Each letter after the first says whether a hyphen comes before it.
pub data SampleWord { first: Letter, rest: List<(Bool, Letter)> } where rest.size <= 6

pub fn SampleWord.text(self) -> Text {
  var text = "{@first.name}"
  for (is_break, letter) in @rest {
    if is_break { text.add("-") }
    text.add(letter.name)
  }

  text
}

// A further exception for a word that the sample already has, since two generated words are seldom
// the same. It has the breaks that the patterns give, but for those at the `flipped` gaps.
pub data Repeat { word: u8, flipped: List<SmallGap> } where flipped.size <= 2

fn Repeat.text(self, words: [Text], patterns: [Text]) -> Text {
  letters = model.spelling(words[Int(@word) % words.size])
  var text = ""
  for gap in 0..letters.size {
    is_break = model.winning_digit(patterns, letters, gap) % 2 == 1
    if gap > 0 and is_break != @flipped.any(each => each == gap) { text.add("-") }
    text.add(letters[gap..gap + 1])
  }

  text
}

pub type SmallGap = Int where 1 <= it <= 6
pub type SmallMargin = Int where 1 <= it <= 2

pub data Sample {
  patterns: List<SamplePattern>,
  exceptions: List<SampleWord>,
  words: List<SampleWord>,
  repeats: List<Repeat>,
  left: SmallMargin,
  right: SmallMargin,
}

pub fn Sample.language(self) -> Language {
  patterns = @patterns.map(pattern => pattern.text())
  var exceptions = @exceptions.map(word => word.text())
  known = @word_list() + exceptions
  if not known.is_empty() {
    exceptions.append(@repeats.map(repeat => repeat.text(known, patterns)))
  }

  Language { patterns, exceptions, left: @left, right: @right }
}

pub fn Sample.word_list(self) -> List<Text> { @words.map(word => word.text()) }

pub fn matcher_of(text: Str) -> Matcher { Matcher(source.parse_patterns("p", text).patterns) }

pub fn words_of(text: Str) -> List<Word> { source.parse_words("w", text) }
