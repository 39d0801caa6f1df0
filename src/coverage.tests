import ./samples { matcher_of, words_of }

fn coverage_of(patterns: Str, words: Str, margins: Margins = Margins {}) -> List<Coverage> {
  measure(matcher_of(patterns), words_of(words), margins)
}

test "a pattern is tested by the first word in which it has a digit, even a losing one" {
  expect coverage_of("a1b a2b", "c cab ab") == [:tested(1, 2), :tested(1, 2)]
}

test "a pattern whose letters or dots fit no word is unmatched" {
  expect coverage_of(each("x1", ".a1", "1a.", "cab1s"), each("cab", "")) == [:unmatched]
}

test "a digit at a word's end or inside its margins tests nothing" {
  expect coverage_of(each("1c", "b1", "ab", "a0b"), "cab") == [:no_digit]
  expect coverage_of("c1 a1", "cab", Margins { left: 2 }) == [:no_digit, :tested(0, 2)]
}
