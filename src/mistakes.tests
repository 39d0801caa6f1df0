import ./samples { matcher_of, words_of }

fn mistakes_in(
  patterns: Str,
  word: Str,
  margins: Margins = Margins {},
  exceptions: Str = "",
) -> List<Text> {
  found = find(matcher_of(patterns), Exceptions(words_of(exceptions)), margins, words_of(word)[0])
  found.map(mistake => {
    blamed = match mistake.cause {
      :patterns(verdict) => "{verdict.winners}"
      :exception(id) => "exception {id}"
    }

    "{mistake.kind.name} at {mistake.gap} by {blamed}"
  })
}

test "a correct word has no mistakes" { expect mistakes_in("a1b", "a-bc").is_empty() }

test "a wrong break is blamed on all the winners, and not on the losers" {
  expect mistakes_in("a3 a2b 3b a1b", "ab") == ["wrong at 1 by [0, 2]"]
}

test "a missed break is blamed on the even digit, or on nothing if there's no digit" {
  expect mistakes_in("a1 a2b", "a-b-c") == ["missed at 1 by [1]", "missed at 2 by []"]
}

test "a word's ends and the gaps inside its margins are ignored" {
  expect mistakes_in("1a b1", "ab").is_empty()
  expect mistakes_in("a1 b1", "abc-d", Margins { left: 2, right: 2 }) == ["wrong at 2 by [1]"]
}

test "an exception overrides the patterns, for its own word alone" {
  expect mistakes_in("a1", "ab-c", exceptions: "AB-C").is_empty()
  expect mistakes_in("a1", "abcs", exceptions: "abc") == ["wrong at 1 by [0]"]
}

test "the last exception for a word applies, and takes the blame" {
  expect mistakes_in("b1", "ab-c", exceptions: "ab-c a-bc")
    == ["wrong at 1 by exception 1", "missed at 2 by exception 1"]
}
