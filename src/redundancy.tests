import ./samples { matcher_of, words_of }

fn redundant(patterns: Str, words: Str, margins: Margins = Margins {}) -> List<Bool> {
  matcher = matcher_of(patterns)
  find(matcher, words_of(words), margins, List.filled(matcher.patterns.size, true))
}

test "a pattern is redundant only if it's overruled in every word, at every gap" {
  expect redundant("a1 a2b", "ab") == [true, false]
  expect redundant("a1 a2b", "ab a-c") == [false, false]
  expect redundant("a1b1 a2b", "ab-c") == [false, false]
}

test "a pattern that causes a wrong break isn't redundant" {
  expect redundant("a1b", "ab") == [false]
}

test "of two patterns that tie, one stays" {
  expect redundant(each("a1 1b", "a1b a1b"), "a-b") == [false, true]
}

test "a pattern doesn't make itself redundant by matching twice" {
  expect redundant("1a1", "a-a") == [false]
}

test "a win inside the margins doesn't count" {
  expect redundant("a1b1 b2", "abc", Margins { left: 2 }) == [true, false]
}
