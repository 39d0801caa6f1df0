fn patterns_in(text: Str) -> List<Text> {
  parse_patterns("p", text).patterns.map(pattern => "{pattern.text} {pattern.place}")
}

fn complaint(text: Str) -> Text {
  _ = parse_patterns("p", text) catch e { return "{e.place} {e.token}: {e.reason}" }
  "accepted"
}

test "entries are split at whitespace, and keep their line" {
  expect patterns_in("\u{feff}a1b\tc2d % e3f\r\n\r\n% g\n.h4%i")
    == ["a1b p:1", "c2d p:1", ".h4 p:4"]
  expect patterns_in(each("", " \n", "% nothing")).is_empty()
}

test "a lone CR ends a comment and its line" {
  expect patterns_in("% note\ra1b\rc2d\r") == ["a1b p:2", "c2d p:3"]
}

table Separator  | text: Str             | line_count: Int {
  space          | " "                   | 0
  tab            | "\t"                  | 0
  no_break_space | "\u{a0}"              | 0
  lf             | "\n"                  | 1
  cr_lf          | "\r\n"                | 1
  cr             | "\r"                  | 1
  blank_line     | " \n\n "              | 2
  comment        | "%x1y \\endinput %\n" | 1
  cr_comment     | " % x1y\r"            | 1
  joined_file    | "\n\u{feff}"          | 1
  joined_comment | "\n\u{feff}% x1y\n"   | 2
  joined_empty   | "\n\u{feff}\u{feff}"  | 1
}

type Run = bare | patterns | exceptions

test "each entry is read once, in order and with its line, however the file is laid out" (
  runs: List<(Run, List<Separator>)>,
  is_ended: Bool,
) {
  var text = "", line = 1, patterns = List<Text>(), words = List<Text>()
  for (run, separators) in runs {
    text.add(match run {
      :bare => ""
      :patterns => `\patterns{`
      :exceptions => `\hyphenation{`
    })

    for index, separator in separators {
      entry = "é".repeat(index + 1)  // This is valid as either kind.
      edit expected = if run is :exceptions { words } else { patterns }
      expected.push("{entry} p:{line}")
      text.add("{entry}{separator.text}")
      line += separator.line_count
    }

    if run is not :bare { text.add(`}`) }
  }

  if is_ended { text.add("\\endinput\nx1y") }
  expect patterns_in(text) == patterns
  expect parse_patterns("p", text).words.map(word => "{word.text} {word.place}") == words
}

test "a TeX file may hold both patterns and exceptions" {
  contents = parse_patterns("p", `\patterns{a1b é2}\hyphenation {ta-ble}\endinput 123`)
  expect contents.patterns.map(pattern => pattern.text) == ["a1b", "é2"]
  expect contents.words.map(word => word.text) == ["ta-ble"]
}

test "a file of words may be grouped, but has no patterns" {
  expect parse_words("w", each("a-b c", `\hyphenation{a-b c}`)).map(word => word.text)
    == ["a-b", "c"]
  expect parse_words("w", each("a1b", `\patterns{a1b}`)) fails SyntaxError { .. }
}

test "an error gives its line, its entry and the reason" {
  expect complaint("a1b\nc22d") == "p:2 c22d: a gap can have only one digit"
  expect complaint(`\patterns{a1b`) == `p:1 \patterns: its closing brace is missing`
  expect complaint(each(`\patterns a1b`, `\patterns`))
    == `p:1 \patterns: its opening brace is missing`
  expect complaint(`a1b}`) == `p:1 }: this brace is out of place`
  expect complaint(`\input other`) == `p:1 \input: this TeX command can't be used here`
}

table Piece  | text: Str {
  patterns   | `\patterns`
  exceptions | `\hyphenation`
  open       | `{`
  close      | `}`
  letter     | "é"
  digit      | "1"
  dot        | "."
  hyphen     | "-"
  comment    | "%"
  newline    | "\n"
}

test "any text is read or refused, without a panic" (pieces: List<Piece>, noise: Text) {
  _ = complaint(pieces.map(piece => piece.text).join("") + noise)
}
