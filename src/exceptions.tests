import ./samples { matcher_of, words_of }

fn needs(patterns: Str, words: Str, margins: Margins = Margins {}) -> List<Need> {
  exceptions = Exceptions(words_of(words))
  matcher = matcher_of(patterns)
  List.filled_by(exceptions.words.size, id => exceptions.need(id, matcher, margins))
}

test "an exception is needed if it adds a break or takes one away" {
  expect needs("a1", "a-b ac a-b-c b") == [:same_as_patterns, :needed, :needed, :same_as_patterns]
}

test "of two exceptions for a word, the earlier is replaced, whether or not they agree" {
  expect needs("", each("a-b a-b", "ab a-b")) == [:replaced(1), :needed]
  expect needs("", "a-b ab") == [:replaced(1), :same_as_patterns]
}

test "a difference inside the margins doesn't make an exception needed" {
  expect needs("", "a-bc", Margins { left: 2 }) == [:same_as_patterns]
}
