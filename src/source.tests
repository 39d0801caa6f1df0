import ./layouts { Layout, Run, Separator, lay_out }

fn patterns_in(text: Str) -> List<Text> {
  parse_patterns("p", text).patterns.map(pattern => "{pattern.text} {pattern.place}")
}

type Reader = pattern_file | word_list

fn complaint(reader: Reader, text: Str) -> Text {
  {
    match reader {
      :pattern_file => _ = parse_patterns("p", text)
      :word_list => _ = parse_word_list("w", text)
    }
  } catch e {
    return "{e.place} {e.token}: {e.reason}"
  }

  "accepted"
}

test "entries are split at whitespace, and keep their line" {
  expect patterns_in("\u{feff}a1b\tc2d % e3f\r\n\r\n% g\n.h4%i")
    == ["a1b p:1", "c2d p:1", ".h4 p:4"]
  expect patterns_in(each("", " \n", "% nothing")).is_empty()
}

test "a lone CR ends a comment and its line" {
  expect patterns_in("% note\ra1b\rc2d\r") == ["a1b p:2", "c2d p:3"]
}

test "each entry is read once, in order and with its line, however the file is laid out" (
  runs: List<(Run, List<Separator>)>,
  is_ended: Bool,
) {
  Layout { text, patterns, words } = lay_out(runs, is_ended)
  expect patterns_in(text) == patterns
  expect parse_patterns("p", text).words.map(word => "{word.text} {word.place}") == words
}

test "each token knows where it begins, however the file is laid out" (
  runs: List<(Run, List<Separator>)>,
  is_ended: Bool,
) {
  text = lay_out(runs, is_ended).text
  var previous_end = 0
  for token in tokens(text) {
    expect token.offset >= previous_end and text[token.offset..].starts_with(token.text)
    previous_end = token.end()
  }
}

test "a TeX file may hold both patterns and exceptions" {
  contents = parse_patterns("p", `\patterns{a1b é2}\hyphenation {ta-ble}\endinput 123`)
  expect contents.patterns.map(pattern => pattern.text) == ["a1b", "é2"]
  expect contents.words.map(word => word.text) == ["ta-ble"]
}

test "a file of words may be grouped, but has no patterns" {
  good = each("a-b c", `\hyphenation{a-b c}`)
  expect parse_word_list("w", good).map(word => word.text) == ["a-b", "c"]
  expect parse_exceptions("w", good) == parse_word_list("w", good)

  bad = each("a1b", `\patterns{a1b}`)
  expect parse_word_list("w", bad) fails SyntaxError { .. }
  expect parse_exceptions("w", bad) fails SyntaxError { .. }
}

test "an error gives its line, its entry and the reason" {
  expect complaint(:pattern_file, "a1b\nc22d") == "p:2 c22d: a gap can have only one digit"
  expect complaint(:pattern_file, `\patterns{a1b`) == `p:1 \patterns: its closing brace is missing`
  expect complaint(:pattern_file, each(`\patterns a1b`, `\patterns`))
    == `p:1 \patterns: its opening brace is missing`
  expect complaint(:pattern_file, `a1b}`) == `p:1 }: this brace is out of place`
  expect complaint(:pattern_file, `\input other`)
    == `p:1 \input: this TeX command can't be used here`
}

test "the first entry, command or brace after a word list's end is refused" {
  token = each("a-b", "1-", `\endinput`, `\hyphenation`, `{`, `}`)
  expect complaint(:word_list, "a\\endinput % b\r\u{feff}\u{a0}{token} c")
    == "w:2 {token}: a word list can't go on after \\endinput"
}

test "a fault before a word list's end is reported first" {
  expect complaint(:word_list, `a- \endinput b`) == "w:1 a-: a hyphen has to be between two letters"
  expect complaint(:word_list, `\hyphenation{a \endinput b}`)
    == `w:1 \endinput: this TeX command can't be used here`
}

table Piece  | text: Str {
  patterns   | `\patterns`
  exceptions | `\hyphenation`
  open       | `{`
  close      | `}`
  letter     | "é"
  digit      | "1"
  dot        | "."
  hyphen     | "-"
  comment    | "%"
  newline    | "\n"
}

test "any text is read or refused, without a panic" (pieces: List<Piece>, noise: Text) {
  _ = complaint(:pattern_file, pieces.map(piece => piece.text).join("") + noise)
}

test "a pattern file is never accepted with a # that isn't commented out or past its end" (
  runs: List<(Run, List<Separator>)>,
  is_ended: Bool,
  position: Size,
) {
  var text = lay_out(runs, is_ended).text
  offsets = unicode.char_indices(text).map(((at, _)) => at) + [text.size]
  at = offsets[position % offsets.size]
  is_comment = text[..at].split_in(line_ends).last()?.has('%') == true
  is_past_end = is_ended and at > text.size - "\nx1y".size
  text.insert(at, "#")
  expect (complaint(:pattern_file, text) == "accepted") == (is_comment or is_past_end)
}

table ListPiece | text: Str {
  word          | "é "
  group         | `\hyphenation{é}`
  end           | `\endinput `
  comment       | "%"
  lf            | "\n"
  joined_file   | "\r\u{feff}"
}

test "a word list is read whole, or refused if it goes on after its end" (pieces: List<ListPiece>) {
  var word_count = 0, is_comment = false, is_ended = false, goes_on = false
  for piece in pieces {
    match piece {
      :lf | :joined_file => is_comment = false
      :comment => is_comment = true
      _ if is_comment => {}
      _ if is_ended => goes_on = true
      :end => is_ended = true
      :word | :group => word_count += 1
    }
  }

  text = pieces.map(piece => piece.text).join("")
  if goes_on {
    expect parse_word_list("w", text) fails SyntaxError { .. }
  } else {
    expect parse_word_list("w", text).size == word_count
  }
}
