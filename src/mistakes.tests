import ./samples { matcher_of, words_of }

fn mistakes_in(patterns: Str, word: Str, margins: Margins = Margins {}) -> List<Text> {
  find(matcher_of(patterns), margins, words_of(word)[0])
    .map(mistake => "{mistake.kind.name} at {mistake.gap} by {mistake.verdict.winners}")
}

test "a correct word has no mistakes" { expect mistakes_in("a1b", "a-bc").is_empty() }

test "a wrong break is blamed on all the winners, and not on the losers" {
  expect mistakes_in("a3 a2b 3b a1b", "ab") == ["wrong at 1 by [0, 2]"]
}

test "a missed break is blamed on the even digit, or on nothing if there's no digit" {
  expect mistakes_in("a1 a2b", "a-b-c") == ["missed at 1 by [1]", "missed at 2 by []"]
}

test "a word's ends and the gaps inside its margins are ignored" {
  expect mistakes_in("1a b1", "ab").is_empty()
  expect mistakes_in("a1 b1", "abc-d", Margins { left: 2, right: 2 }) == ["wrong at 2 by [1]"]
}
