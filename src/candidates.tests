import unicode

fn texts(word: Str, gap: Size, winning: Digit) -> List<Text> {
  for_gap(word.char_list(), gap, winning).map(candidate => candidate.text())
}

test "a candidate contains the gap or touches it, and the longest come first" {
  expect texts("ab", 1, 0) == [".a1b.", ".a1b", "a1b.", ".a1", "a1b", "1b.", "a1", "1b"]
}

test "a candidate has at most eight characters, counting its dots" {
  found = texts("understanding", 5, 2)
  expect found[..3] == [".under3st", "under3sta", "nder3stan"]
  expect found[6] == "3standing" and found[7] == ".under3s"
  expect texts("abcdefghijklmnop", 8, 0).size == 44
}

test "a winning 8 has candidates, and a winning 9 has none" {
  expect texts("ab", 1, 8)[0] == ".a9b."
  expect texts("ab", 1, 9).is_empty()
}

test "a candidate's text is read back as its pattern, whatever letter the word has" {
  place = Place { file: "p", line: 1 }
  for code in 0..=0x10ffff {
    char = Char.of(u32(code)) else continue
    if not entries.is_word_letter(unicode.lower_char(char)) { continue }
    word = entries.parse_word("{char}a", place)
    pattern = for_gap(word.letters, 1, 0)[0].pattern(place)
    expect entries.parse_pattern(pattern.text, place) == pattern
  }
}

test "a candidate's text is read back as its pattern, wherever its dots and digit are" {
  place = Place { file: "p", line: 1 }
  for candidate in for_gap("hyphenate".char_list(), each(1..9), each(0, 8)) {
    expect entries.parse_pattern(candidate.text(), place) == candidate.pattern(place)
  }
}
