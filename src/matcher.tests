import ./model
import ./samples { Alphabet, SamplePattern, SampleWord, matcher_of }

fn digits(patterns: Str, word: Str) -> Text {
  matcher_of(patterns).verdicts(word.char_list()).map(verdict => "{verdict.digit}").join("")
}

test "the TeXbook's example" {
  expect digits("hy3ph he2n hena4 hen5at 1na n2at 1tio 2io o2n", "hyphenation") == "003002542020"
}

test "a dot matches only at a word's end" { expect digits(".a1 3a. .a5.", "aaaa") == "01030" }

test "a pattern that wins a gap through two of its matches is named once" {
  expect matcher_of("1a1 a1a").verdicts("aa".char_list())[1].winners.sorted() == [0, 1]
}

test "verdicts agree with the model" (
  samples: List<SamplePattern>,
  word: SampleWord,
  alphabet: Alphabet,
) {
  patterns = samples.map(sample => sample.text(alphabet))
  text = word.text(alphabet)
  for gap, verdict in matcher_of(patterns.join(" ")).verdicts(model.spelling(text)) {
    best = model.winning_digit(patterns, text, gap)
    expect verdict.digit == best
    for id, pattern in patterns {
      wins = best > 0 and model.digit(pattern, text, gap) == best
      expect verdict.winners.count(winner => winner == id) == Int(wins)
    }
  }
}
