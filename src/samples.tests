// Inputs for tests. Generated ones use two letters and a few digits, so that patterns often
// overlap, tie and overrule each other.
import ./entries { Word }
import ./matcher { Matcher }
import ./model { Language }
import ./source

pub type Letter = a | b
pub type Level = Int where 0 <= it <= 4
pub type Anchor = free | also_free | start | end | both

pub data SamplePattern {
  anchor: Anchor,
  lead: Level,
  first: (Letter, Level),
  second: (Letter, Level)?,
  third: (Letter, Level)?,
}

pub fn SamplePattern.text(self) -> Text {
  var text = if @anchor is :start | :both { ".{@lead}" } else { "{@lead}" }
  for part in [some(@first), @second, @third] {
    if part is some((letter, level)) { text.add("{letter.name}{level}") }
  }

  if @anchor is :end | :both { text.add(".") }
  text.replace("0", "")
}

// Each letter after the first says whether a hyphen comes before it.
pub data SampleWord { first: Letter, rest: List<(Bool, Letter)> } where rest.size <= 6

pub fn SampleWord.text(self) -> Text {
  var text = "{@first.name}"
  for (is_break, letter) in @rest {
    if is_break { text.add("-") }
    text.add(letter.name)
  }

  text
}

pub type SmallMargin = Int where 1 <= it <= 2

pub data Sample {
  patterns: List<SamplePattern>,
  exceptions: List<SampleWord>,
  words: List<SampleWord>,
  left: SmallMargin,
  right: SmallMargin,
}

pub fn Sample.language(self) -> Language {
  Language {
    patterns: @patterns.map(pattern => pattern.text()),
    exceptions: @exceptions.map(word => word.text()),
    left: @left,
    right: @right,
  }
}

pub fn Sample.word_list(self) -> List<Text> { @words.map(word => word.text()) }

pub fn matcher_of(text: Str) -> Matcher { Matcher(source.parse_patterns("p", text).patterns) }

pub fn words_of(text: Str) -> List<Word> { source.parse_words("w", text) }
