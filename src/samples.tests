// Inputs for tests. Generated ones use two letters and a few digits, so that patterns often
// overlap, tie and overrule each other.
import ./audit { Findings, Inputs }
import ./entries { Word }
import ./exceptions { Exceptions }
import ./margins { Margins }
import ./matcher { Matcher }
import ./model { Language }
import ./source

pub type Letter = a | b | capital_a | capital_b

// But for the first, each pair is one that some normal form or case mapping would confuse, join,
// split or swap.
pub table Alphabet | small: Str         | capitals: Str {
  ascii            | "ab"               | "AB"
  oxia_and_tonos   | "\u{1f71}\u{3ac}"  | "\u{1fbb}\u{386}"
  e_and_acute      | "e\u{301}"         | "E\u{301}"
  j_and_caron      | "j\u{30c}"         | "J\u{30c}"
  e_and_accented   | "e\u{e9}"          | "E\u{c9}"
  two_marks        | "\u{301}\u{323}"   | "\u{301}\u{323}"
  hangul_jamo      | "\u{1100}\u{1161}" | "\u{1100}\u{1161}"
  f_and_ligature   | "f\u{fb00}"        | "F\u{fb00}"
  s_and_sharp_s    | "sß"               | "Sẞ"
  two_sigmas       | "σς"               | "Σς"
  i_and_dot        | "i\u{307}"         | "İ\u{307}"
}

fn Alphabet.spell(self, letter: Letter) -> Char { (@small + @capitals).char_list()[Int(letter)] }

pub type Level = Int where 0 <= it <= 4
pub type Anchor = free | also_free | start | end | both

pub data SamplePattern {
  anchor: Anchor,
  lead: Level,
  first: (Letter, Level),
  second: (Letter, Level)?,
  third: (Letter, Level)?,
}

pub fn SamplePattern.text(self, alphabet: Alphabet) -> Text {
  var text = if @anchor is :start | :both { ".{@lead}" } else { "{@lead}" }
  for part in [some(@first), @second, @third] {
    if part is some((letter, level)) { text.add("{alphabet.spell(letter)}{level}") }
  }

  if @anchor is :end | :both { text.add(".") }
  text.replace("0", "")
}

// Each letter after the first says whether a hyphen comes before it.
pub data SampleWord { first: Letter, rest: List<(Bool, Letter)> } where rest.size <= 6

pub fn SampleWord.text(self, alphabet: Alphabet) -> Text {
  var text = "{alphabet.spell(@first)}"
  for (is_break, letter) in @rest {
    if is_break { text.add("-") }
    text.push_char(alphabet.spell(letter))
  }

  text
}

// A further exception for a word that the sample already has, since two generated words are seldom
// the same. It has the breaks that the patterns give, but for those at the `flipped` gaps.
pub data Repeat { word: u8, flipped: List<SmallGap> } where flipped.size <= 2

fn Repeat.text(self, words: [Text], patterns: [Text]) -> Text {
  word = words[Int(@word) % words.size]
  var text = ""
  for gap, letter in model.spelling(word) {
    is_break = model.winning_digit(patterns, word, gap) % 2 == 1
    if gap > 0 and is_break != @flipped.any(each => each == gap) { text.add("-") }
    text.push_char(letter)
  }

  text
}

pub type SmallGap = Int where 1 <= it <= 6
pub type SmallMargin = Int where 1 <= it <= 2

pub data Sample {
  alphabet: Alphabet,
  patterns: List<SamplePattern>,
  exceptions: List<SampleWord>,
  words: List<SampleWord>,
  repeats: List<Repeat>,
  left: SmallMargin,
  right: SmallMargin,
}

pub fn Sample.language(self) -> Language {
  patterns = @patterns.map(pattern => pattern.text(@alphabet))
  var exceptions = @exceptions.map(word => word.text(@alphabet))
  known = @word_list() + exceptions
  if not known.is_empty() {
    exceptions.append(@repeats.map(repeat => repeat.text(known, patterns)))
  }

  Language { patterns, exceptions, left: @left, right: @right }
}

pub fn Sample.word_list(self) -> List<Text> { @words.map(word => word.text(@alphabet)) }

// A sample with many mistakes that no pattern can repair. Each 3 is a 9, and the repeats are
// further listings, which come first or last.
pub data Stubborn { sample: Sample, repeats_come_first: Bool }

pub fn Stubborn.language(self) -> Language {
  plain = Sample { ..@sample, repeats: [] }.language()
  Language { ..plain, patterns: plain.patterns.map(text => text.replace("3", "9")) }
}

pub fn Stubborn.word_list(self) -> List<Text> {
  words = @sample.word_list()
  if words.is_empty() { return [] }
  patterns = @language().patterns
  repeats = @sample.repeats.map(repeat => repeat.text(words, patterns))
  if @repeats_come_first { repeats + words } else { words + repeats }
}

pub fn matcher_of(text: Str) -> Matcher { Matcher(source.parse_patterns("p", text).patterns) }

pub fn words_of(text: Str) -> List<Word> { source.parse_word_list("w", text) }

pub fn inputs_of(language: Language, words: [Text]) -> Inputs {
  pattern_text = language.patterns.join("\n")
  Inputs {
    matcher: matcher_of(pattern_text),
    exceptions: Exceptions(words_of(language.exceptions.join("\n"))),
    words: words_of(words.join("\n")),
    margins: Margins { left: language.left, right: language.right },
    pattern_text,
  }
}

// What's left once the redundant patterns and needless exceptions are deleted.
pub fn pruned(language: Language, findings: Findings) -> Language {
  var kept = Language { ..language, patterns: [], exceptions: [] }
  for id, pattern in language.patterns {
    if not findings.is_redundant[id] { kept.patterns.push(pattern) }
  }

  for id, exception in language.exceptions {
    if findings.needs[id] is :needed { kept.exceptions.push(exception) }
  }

  kept
}
