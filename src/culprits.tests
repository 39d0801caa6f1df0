import ./exceptions { Exceptions }
import ./margins { Margins }
import ./samples { matcher_of, words_of }

fn ranking(patterns: Str, words: Str, exceptions: Str = "") -> List<Culprit> {
  matcher = matcher_of(patterns)
  overrides = Exceptions(words_of(exceptions))
  rank(words_of(words).map(word => mistakes.find(matcher, overrides, Margins {}, word)))
}

test "wrong and missed breaks weigh the same, and the file's order settles a draw" {
  expect ranking("a1 b2 c1d2", "b-x ax cd-x") == [
    Culprit { id: 2, wrong: 1, missed: 1 },
    Culprit { id: 0, wrong: 1 },
    Culprit { id: 1, missed: 1 },
  ]
}

test "a repeated word counts twice, but two matches at one gap count once" {
  expect ranking("1a1", "aa") == [Culprit { id: 0, wrong: 1 }]
  expect ranking("1a1", "aa aa") == [Culprit { id: 0, wrong: 2 }]
}

test "no pattern answers for an exception, or for a gap that has no digit" {
  expect ranking("a1", "ab c-d", exceptions: "a-b").is_empty()
}
