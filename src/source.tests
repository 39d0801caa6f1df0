import ./layouts { Layout, Run, Separator, lay_out }

fn patterns_in(text: Str) -> List<Text> {
  parse_patterns("p", text).patterns.map(pattern => "{pattern.text} {pattern.place}")
}

fn complaint(text: Str) -> Text {
  _ = parse_patterns("p", text) catch e { return "{e.place} {e.token}: {e.reason}" }
  "accepted"
}

test "entries are split at whitespace, and keep their line" {
  expect patterns_in("\u{feff}a1b\tc2d % e3f\r\n\r\n% g\n.h4%i")
    == ["a1b p:1", "c2d p:1", ".h4 p:4"]
  expect patterns_in(each("", " \n", "% nothing")).is_empty()
}

test "a lone CR ends a comment and its line" {
  expect patterns_in("% note\ra1b\rc2d\r") == ["a1b p:2", "c2d p:3"]
}

test "each entry is read once, in order and with its line, however the file is laid out" (
  runs: List<(Run, List<Separator>)>,
  is_ended: Bool,
) {
  Layout { text, patterns, words } = lay_out(runs, is_ended)
  expect patterns_in(text) == patterns
  expect parse_patterns("p", text).words.map(word => "{word.text} {word.place}") == words
}

test "each token knows where it begins, however the file is laid out" (
  runs: List<(Run, List<Separator>)>,
  is_ended: Bool,
) {
  text = lay_out(runs, is_ended).text
  var previous_end = 0
  for token in tokens(text) {
    expect token.offset >= previous_end and text[token.offset..].starts_with(token.text)
    previous_end = token.end()
  }
}

test "a TeX file may hold both patterns and exceptions" {
  contents = parse_patterns("p", `\patterns{a1b é2}\hyphenation {ta-ble}\endinput 123`)
  expect contents.patterns.map(pattern => pattern.text) == ["a1b", "é2"]
  expect contents.words.map(word => word.text) == ["ta-ble"]
}

test "a file of words may be grouped, but has no patterns" {
  good = each("a-b c", `\hyphenation{a-b c}`)
  expect parse_word_list("w", good).map(word => word.text) == ["a-b", "c"]
  expect parse_exceptions("w", good) == parse_word_list("w", good)

  bad = each("a1b", `\patterns{a1b}`)
  expect parse_word_list("w", bad) fails SyntaxError { .. }
  expect parse_exceptions("w", bad) fails SyntaxError { .. }
}

test "an error gives its line, its entry and the reason" {
  expect complaint("a1b\nc22d") == "p:2 c22d: a gap can have only one digit"
  expect complaint(`\patterns{a1b`) == `p:1 \patterns: its closing brace is missing`
  expect complaint(each(`\patterns a1b`, `\patterns`))
    == `p:1 \patterns: its opening brace is missing`
  expect complaint(`a1b}`) == `p:1 }: this brace is out of place`
  expect complaint(`\input other`) == `p:1 \input: this TeX command can't be used here`
}

fn list_complaint(text: Str) -> Text {
  _ = parse_word_list("w", text) catch e { return "{e.place} {e.token}: {e.reason}" }
  "accepted"
}

test "the first entry, command or brace after a word list's end is refused" {
  token = each("a-b", "1-", `\endinput`, `\hyphenation`, `{`, `}`)
  expect list_complaint("a\\endinput % b\r\u{feff}\u{a0}{token} c")
    == "w:2 {token}: a word list can't go on after \\endinput"
}

test "a fault before a word list's end is reported first" {
  expect list_complaint(`a- \endinput b`) == "w:1 a-: a hyphen has to be between two letters"
  expect list_complaint(`\hyphenation{a \endinput b}`)
    == `w:1 \endinput: this TeX command can't be used here`
}

table Piece  | text: Str {
  patterns   | `\patterns`
  exceptions | `\hyphenation`
  open       | `{`
  close      | `}`
  letter     | "é"
  digit      | "1"
  dot        | "."
  hyphen     | "-"
  comment    | "%"
  newline    | "\n"
}

test "any text is read or refused, without a panic" (pieces: List<Piece>, noise: Text) {
  _ = complaint(pieces.map(piece => piece.text).join("") + noise)
}

test "a pattern file is never accepted with a # that isn't commented out or past its end" (
  runs: List<(Run, List<Separator>)>,
  is_ended: Bool,
  position: Size,
) {
  var text = lay_out(runs, is_ended).text
  offsets = unicode.char_indices(text).map(((at, _)) => at) + [text.size]
  at = offsets[position % offsets.size]
  is_comment = text[..at].split_in(line_ends).last()?.has('%') == true
  is_past_end = is_ended and at > text.size - "\nx1y".size
  text.insert(at, "#")
  expect (complaint(text) == "accepted") == (is_comment or is_past_end)
}

table ListPiece | text: Str {
  word          | "é "
  group         | `\hyphenation{é}`
  end           | `\endinput `
  comment       | "%"
  lf            | "\n"
  joined_file   | "\r\u{feff}"
}

test "a word list is read whole, or refused if it goes on after its end" (pieces: List<ListPiece>) {
  var word_count = 0, is_comment = false, is_ended = false, goes_on = false
  for piece in pieces {
    match piece {
      :lf | :joined_file => is_comment = false
      :comment => is_comment = true
      _ if is_comment => {}
      _ if is_ended => goes_on = true
      :end => is_ended = true
      :word | :group => word_count += 1
    }
  }

  text = pieces.map(piece => piece.text).join("")
  if goes_on {
    expect parse_word_list("w", text) fails SyntaxError { .. }
  } else {
    expect parse_word_list("w", text).size == word_count
  }
}

// The texts are written with a slash for each line feed.
fn added_to(text: Str) -> Text {
  with_patterns(text.replace("/", "\n"), ["x1", "y2"]).replace("\n", "/")
}

test "patterns are added at the end of the last group of patterns" {
  expect added_to(`\patterns{/a1/  } % end/b1`) == `\patterns{/a1/x1/y2/  } % end/b1`
  expect added_to(`\patterns{a1}\hyphenation{a-b}`) == `\patterns{a1/x1/y2/}\hyphenation{a-b}`
  expect added_to(`\hyphenation{a}\patterns{}\patterns{ % }/}`)
    == `\hyphenation{a}\patterns{}\patterns{ % }/x1/y2/}`
  expect added_to(`\patterns{}\endinput\patterns{}`) == `\patterns{/x1/y2/}\endinput\patterns{}`
}

test "in a plain list, patterns are added where the input ends" {
  expect added_to("") == "x1/y2/"
  expect added_to(each("a1", "a1/")) == "a1/x1/y2/"
  expect added_to(`a1 % \patterns{} \endinput`) == `a1 % \patterns{} \endinput/x1/y2/`
  expect added_to(`a1/\endinput/\patterns{}`) == `a1/x1/y2/\endinput/\patterns{}`
}

test "in a file whose only groups are of exceptions, patterns are added in a group of their own" {
  group = `\patterns{/x1/y2/}/`
  expect added_to(`\hyphenation{/a}\endinput`) == `\hyphenation{/a}/` + group + `\endinput`
  expect added_to(`a1/\hyphenation{}/b1 % \patterns{}`)
    == `a1/\hyphenation{}/b1 % \patterns{}/` + group
  expect added_to(`\hyphenation{}/ \endinput\patterns{}`)
    == `\hyphenation{}/` + group + ` \endinput\patterns{}`
}

test "added lines end as the first line does, and a byte-order mark stays first" {
  end = each("\n", "\r\n", "\r")
  expect with_patterns("a1{end}\\endinput\n", ["x1"]) == "a1{end}x1{end}\\endinput\n"
  expect added_to("\u{feff}\\endinput") == "\u{feff}/x1/y2/\\endinput"
}

test "a space goes before a comment that touches the pattern before the new ones" {
  expect added_to(each("a1%b", "a1%b/")) == "a1 %b/x1/y2/"
  expect added_to(`a1%/a1%a1%//% c/\endinput%`) == `a1%/a1 %a1%//% c/x1/y2/\endinput%`
  expect added_to(`\patterns{a1%/}\patterns{é1%/ }b1%`)
    == `\patterns{a1%/}\patterns{é1 %/x1/y2/ }b1%`
  expect with_patterns("a1\r\nb1%\r\n%\r", ["x1"]) == "a1\r\nb1 %\r\n%\rx1\r\n"
}

test "other comments stay as they are" {
  expect added_to("a1%/b1\t%") == "a1%/b1\t%/x1/y2/"
  expect added_to(`\patterns{a1}%`) == `\patterns{a1/x1/y2/}%`
  expect added_to(`a1%/\patterns{%/}`) == `a1%/\patterns{%/x1/y2/}`
  expect added_to(`\hyphenation{a%/}b1%`) == `\hyphenation{a%/}b1%/\patterns{/x1/y2/}/`
  expect excepted_in("a1%") == `\patterns{/a1%/}/\hyphenation{/X-y/z/}/`
}

// The file's text, with a space before any comment that touches the last entry of that run.
fn spaced_after(runs: [(Run, List<Separator>)], is_ended: Bool, last_run: Int?) -> Text {
  var text = lay_out(runs, is_ended).text
  if last_run is some(at) and runs[at].1.last() is some(last) and last.text.starts_with("%") {
    run_end = lay_out(runs[..at + 1], false).text.trim_suffix(`}`).size
    text.insert(run_end - last.text.size, " ")
  }

  text
}

test "added patterns are read in order, and nothing else changes, however the file is laid out" (
  runs: List<(Run, List<Separator>)>,
  is_ended: Bool,
) {
  text = lay_out(runs, is_ended).text
  expect with_patterns(text, []) == text

  has_patterns = runs.any(((run, _)) => run is :patterns)
  needs_group = not has_patterns and runs.any(((run, _)) => run is :exceptions)
  extended_run = runs.find_last_where(((run, separators)) => {
    if has_patterns { run is :patterns } else { not needs_group and not separators.is_empty() }
  })

  // Cutting one piece out of the new text leaves the old, but for a space before a comment. That
  // piece has only the patterns and any group that they need.
  longer = with_patterns(text, ["q1", "z2"])
  spaced = spaced_after(runs, is_ended, extended_run)
  ending = first_line_ending(text)
  piece = (if needs_group { `\patterns{/q1/z2/}/` } else { "q1/z2/" }).replace("/", ending)
  (head, some(tail)) = longer.cut_text(piece) else panic("the patterns aren't there")
  expect spaced == head + tail or spaced == head.trim_suffix(ending) + tail

  (before, after) = (parse_patterns("p", text), parse_patterns("p", longer))
  expect after.words.map(word => word.text) == before.words.map(word => word.text)
  texts = after.patterns.map(pattern => pattern.text)
  first = texts.find("q1") else panic("the first isn't read as a pattern")
  expect texts[first + 1] == "z2"
  expect texts[..first] + texts[first + 2..] == before.patterns.map(pattern => pattern.text)

  lines = longer.split_in(line_ends).map(line => line.trim())
  expect lines.has("q1") and lines.has("z2")
  if has_patterns { expect tail.trim().starts_with(`}`) }
}

// As in `added_to`, a slash stands for a line feed.
fn excepted_in(text: Str) -> Text {
  with_exceptions(text.replace("/", "\n"), ["X-y", "z"]).replace("\n", "/")
}

test "exceptions are added in a group of their own, where the input ends" {
  group = `\hyphenation{/X-y/z/}/`
  expect excepted_in(`a1 \hyphenation{} % \endinput`) == `a1 \hyphenation{} % \endinput/` + group
  expect excepted_in(`\patterns{}\hyphenation{a}b1/`) == `\patterns{}\hyphenation{a}b1/` + group
  expect excepted_in(`\patterns{}\endinput a1`) == `\patterns{}/` + group + `\endinput a1`
}

test "a plain list that gets exceptions becomes a group, after any byte-order marks" {
  (open, close) = (`\patterns{/`, `}/\hyphenation{/X-y/z/}/`)
  expect excepted_in("") == open + close
  expect excepted_in(each("a1", "a1/")) == "{open}a1/{close}"
  expect excepted_in(`a1 % \endinput`) == "{open}a1 % \\endinput/{close}"
  expect excepted_in(`a1/  \endinput/\endinput`) == "{open}a1/{close}  \\endinput/\\endinput"
  expect excepted_in(`% \patterns{}/\endinput\patterns{}`)
    == open + `% \patterns{}/` + close + `\endinput\patterns{}`

  marks = each("\u{feff}", "\u{feff}\u{feff}")
  expect excepted_in("{marks} a1/") == "{marks}{open} a1/{close}"
}

test "the lines of added exceptions and groups end as those of added patterns do" {
  end = each("\n", "\r\n", "\r")
  expect with_exceptions(with_patterns("a1{end}b1\n\\endinput\r\n", ["x1"]), ["y-z"])
    == "\\patterns\{{end}a1{end}b1\nx1{end}}{end}\\hyphenation\{{end}y-z{end}}{end}\\endinput\r\n"
  expect with_patterns("\\hyphenation\{{end}}\n", ["x1"])
    == "\\hyphenation\{{end}}\n\\patterns\{{end}x1{end}}{end}"
}

test "added exceptions are read last, and nothing else changes, however the file is laid out" (
  runs: List<(Run, List<Separator>)>,
  is_ended: Bool,
) {
  Layout { text, patterns, words } = lay_out(runs, is_ended)
  expect with_exceptions(text, []) == text

  // Cutting the new lines out of the new text leaves the old, but for a line that had to be ended.
  longer = with_exceptions(text, ["Q-q", "z"])
  end = first_line_ending(text)
  is_plain = runs.all(((run, _)) => run is :bare)
  (open, close) = if is_plain { ("\\patterns\{{end}", "}{end}") } else { ("", "") }
  rest = longer.strip_prefix(open) else panic("the list isn't in a group")
  group = "{close}\\hyphenation\{{end}Q-q{end}z{end}}{end}"
  (before, some(after)) = rest.cut_text(group) else panic("the group isn't there")
  expect text == before + after or text == before.trim_suffix(end) + after
  expect after.trim() == if is_ended { "\\endinput\nx1y" } else { "" }

  // The old entries even keep their lines, unless a first line was added.
  found = parse_patterns("p", longer).words
  expect patterns_in(longer) == if is_plain { patterns_in("\n{text}") } else { patterns }
  expect found[..words.size].map(word => "{word.text} {word.place}") == words
  expect found[words.size..].map(word => word.text) == ["Q-q", "z"]
}
