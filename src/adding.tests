import ./layouts { Layout, Run, Separator, lay_out }

// Adds two entries of that kind. Both texts are written with a slash for each line feed.
fn add_two(kind: Kind, slashed: Str) -> Text {
  text = slashed.replace("/", "\n")
  longer = match kind {
    :pattern => with_patterns(text, ["x1", "y2"])
    :word => with_exceptions(text, ["X-y", "z"])
  }

  longer.replace("\n", "/")
}

test "patterns are added at the end of the last group of patterns" {
  expect add_two(:pattern, `\patterns{/a1/  } % end/b1`) == `\patterns{/a1/x1/y2/  } % end/b1`
  expect add_two(:pattern, `\patterns{a1}\hyphenation{a-b}`)
    == `\patterns{a1/x1/y2/}\hyphenation{a-b}`
  expect add_two(:pattern, `\hyphenation{a}\patterns{}\patterns{ % }/}`)
    == `\hyphenation{a}\patterns{}\patterns{ % }/x1/y2/}`
  expect add_two(:pattern, `\patterns{}\endinput\patterns{}`)
    == `\patterns{/x1/y2/}\endinput\patterns{}`
}

test "in a plain list, patterns are added where the input ends" {
  expect add_two(:pattern, "") == "x1/y2/"
  expect add_two(:pattern, each("a1", "a1/")) == "a1/x1/y2/"
  expect add_two(:pattern, `a1 % \patterns{} \endinput`) == `a1 % \patterns{} \endinput/x1/y2/`
  expect add_two(:pattern, `a1/\endinput/\patterns{}`) == `a1/x1/y2/\endinput/\patterns{}`
}

test "in a file whose only groups are of exceptions, patterns are added in a group of their own" {
  group = `\patterns{/x1/y2/}/`
  expect add_two(:pattern, `\hyphenation{/a}\endinput`) == `\hyphenation{/a}/` + group + `\endinput`
  expect add_two(:pattern, `a1/\hyphenation{}/b1 % \patterns{}`)
    == `a1/\hyphenation{}/b1 % \patterns{}/` + group
  expect add_two(:pattern, `\hyphenation{}/ \endinput\patterns{}`)
    == `\hyphenation{}/` + group + ` \endinput\patterns{}`
}

test "added lines end as the first line does, and a byte-order mark stays first" {
  end = each("\n", "\r\n", "\r")
  expect with_patterns("a1{end}\\endinput\n", ["x1"]) == "a1{end}x1{end}\\endinput\n"
  expect add_two(:pattern, "\u{feff}\\endinput") == "\u{feff}/x1/y2/\\endinput"
}

test "a space goes before a comment that touches the pattern before the new ones" {
  expect add_two(:pattern, each("a1%b", "a1%b/")) == "a1 %b/x1/y2/"
  expect add_two(:pattern, `a1%/a1%a1%//% c/\endinput%`) == `a1%/a1 %a1%//% c/x1/y2/\endinput%`
  expect add_two(:pattern, `\patterns{a1%/}\patterns{é1%/ }b1%`)
    == `\patterns{a1%/}\patterns{é1 %/x1/y2/ }b1%`
  expect with_patterns("a1\r\nb1%\r\n%\r", ["x1"]) == "a1\r\nb1 %\r\n%\rx1\r\n"
}

test "other comments stay as they are" {
  expect add_two(:pattern, "a1%/b1\t%") == "a1%/b1\t%/x1/y2/"
  expect add_two(:pattern, `\patterns{a1}%`) == `\patterns{a1/x1/y2/}%`
  expect add_two(:pattern, `a1%/\patterns{%/}`) == `a1%/\patterns{%/x1/y2/}`
  expect add_two(:pattern, `\hyphenation{a%/}b1%`) == `\hyphenation{a%/}b1%/\patterns{/x1/y2/}/`
  expect add_two(:word, "a1%") == `\patterns{/a1%/}/\hyphenation{/X-y/z/}/`
}

// The file's text, with a space before any comment that touches the last entry of that run.
fn spaced_after(runs: [(Run, List<Separator>)], is_ended: Bool, last_run: Int?) -> Text {
  var text = lay_out(runs, is_ended).text
  if last_run is some(at) and runs[at].1.last() is some(last) and last.text.starts_with("%") {
    run_end = lay_out(runs[..at + 1], false).text.trim_suffix(`}`).size
    text.insert(run_end - last.text.size, " ")
  }

  text
}

test "added patterns are read in order, and nothing else changes, however the file is laid out" (
  runs: List<(Run, List<Separator>)>,
  is_ended: Bool,
) {
  text = lay_out(runs, is_ended).text
  expect with_patterns(text, []) == text

  has_patterns = runs.any(((run, _)) => run is :patterns)
  needs_group = not has_patterns and runs.any(((run, _)) => run is :exceptions)
  extended_run = runs.find_last_where(((run, separators)) => {
    if has_patterns { run is :patterns } else { not needs_group and not separators.is_empty() }
  })

  // Cutting one piece out of the new text leaves the old, but for a space before a comment. That
  // piece has only the patterns and any group that they need.
  longer = with_patterns(text, ["q1", "z2"])
  spaced = spaced_after(runs, is_ended, extended_run)
  ending = first_line_ending(text)
  piece = (if needs_group { `\patterns{/q1/z2/}/` } else { "q1/z2/" }).replace("/", ending)
  (head, some(tail)) = longer.cut_text(piece) else panic("the patterns aren't there")
  expect spaced == head + tail or spaced == head.trim_suffix(ending) + tail

  (before, after) = (parse_patterns("p", text), parse_patterns("p", longer))
  expect after.words.map(word => word.text) == before.words.map(word => word.text)
  texts = after.patterns.map(pattern => pattern.text)
  first = texts.find("q1") else panic("the first isn't read as a pattern")
  expect texts[first + 1] == "z2"
  expect texts[..first] + texts[first + 2..] == before.patterns.map(pattern => pattern.text)

  lines = longer.split_in(line_ends).map(line => line.trim())
  expect lines.has("q1") and lines.has("z2")
  if has_patterns { expect tail.trim().starts_with(`}`) }
}

test "exceptions are added in a group of their own, where the input ends" {
  group = `\hyphenation{/X-y/z/}/`
  expect add_two(:word, `a1 \hyphenation{} % \endinput`) == `a1 \hyphenation{} % \endinput/` + group
  expect add_two(:word, `\patterns{}\hyphenation{a}b1/`) == `\patterns{}\hyphenation{a}b1/` + group
  expect add_two(:word, `\patterns{}\endinput a1`) == `\patterns{}/` + group + `\endinput a1`
}

test "a plain list that gets exceptions becomes a group, after any byte-order marks" {
  (open, close) = (`\patterns{/`, `}/\hyphenation{/X-y/z/}/`)
  expect add_two(:word, "") == open + close
  expect add_two(:word, each("a1", "a1/")) == "{open}a1/{close}"
  expect add_two(:word, `a1 % \endinput`) == "{open}a1 % \\endinput/{close}"
  expect add_two(:word, `a1/  \endinput/\endinput`) == "{open}a1/{close}  \\endinput/\\endinput"
  expect add_two(:word, `% \patterns{}/\endinput\patterns{}`)
    == open + `% \patterns{}/` + close + `\endinput\patterns{}`

  marks = each("\u{feff}", "\u{feff}\u{feff}")
  expect add_two(:word, "{marks} a1/") == "{marks}{open} a1/{close}"
}

test "the lines of added exceptions and groups end as those of added patterns do" {
  end = each("\n", "\r\n", "\r")
  expect with_exceptions(with_patterns("a1{end}b1\n\\endinput\r\n", ["x1"]), ["y-z"])
    == "\\patterns\{{end}a1{end}b1\nx1{end}}{end}\\hyphenation\{{end}y-z{end}}{end}\\endinput\r\n"
  expect with_patterns("\\hyphenation\{{end}}\n", ["x1"])
    == "\\hyphenation\{{end}}\n\\patterns\{{end}x1{end}}{end}"
}

test "added exceptions are read last, and nothing else changes, however the file is laid out" (
  runs: List<(Run, List<Separator>)>,
  is_ended: Bool,
) {
  Layout { text, patterns, words } = lay_out(runs, is_ended)
  expect with_exceptions(text, []) == text

  // Cutting the new lines out of the new text leaves the old, but for a line that had to be ended.
  longer = with_exceptions(text, ["Q-q", "z"])
  end = first_line_ending(text)
  is_plain = runs.all(((run, _)) => run is :bare)
  (open, close) = if is_plain { ("\\patterns\{{end}", "}{end}") } else { ("", "") }
  rest = longer.strip_prefix(open) else panic("the list isn't in a group")
  group = "{close}\\hyphenation\{{end}Q-q{end}z{end}}{end}"
  (before, some(after)) = rest.cut_text(group) else panic("the group isn't there")
  expect text == before + after or text == before.trim_suffix(end) + after
  expect after.trim() == if is_ended { "\\endinput\nx1y" } else { "" }

  // The old entries even keep their lines, unless a first line was added.
  found = parse_patterns("p", longer).words
  expect patterns_in(longer) == if is_plain { patterns_in("\n{text}") } else { patterns }
  expect found[..words.size].map(word => "{word.text} {word.place}") == words
  expect found[words.size..].map(word => word.text) == ["Q-q", "z"]
}
