// Pattern files for tests, laid out in all the ways that the reader accepts.

pub table Separator | text: Str             | line_count: Int {
  space             | " "                   | 0
  tab               | "\t"                  | 0
  no_break_space    | "\u{a0}"              | 0
  lf                | "\n"                  | 1
  cr_lf             | "\r\n"                | 1
  cr                | "\r"                  | 1
  blank_line        | " \n\n "              | 2
  comment           | "%x1y \\endinput %\n" | 1
  two_comments      | "%\r\n  % x1y\r\n  "  | 2
  comment_and_blank | "%\r\r"               | 2
  cr_comment        | " % x1y\r"            | 1
  joined_file       | "\n\u{feff}"          | 1
  joined_comment    | "\n\u{feff}% x1y\n"   | 2
  joined_empty      | "\n\u{feff}\u{feff}"  | 1
}

pub type Run = bare | patterns | exceptions

// A file's text, and the entries that should be read from it, with their places.
pub data Layout { text: Text, patterns: List<Text>, words: List<Text> }

pub fn lay_out(runs: [(Run, List<Separator>)], is_ended: Bool) -> Layout {
  var text = "", line = 1, patterns = List<Text>(), words = List<Text>()
  for (run, separators) in runs {
    text.add(match run {
      :bare => ""
      :patterns => `\patterns{`
      :exceptions => `\hyphenation{`
    })

    for index, separator in separators {
      entry = "é".repeat(index + 1)  // This is valid as either kind.
      edit expected = if run is :exceptions { words } else { patterns }
      expected.push("{entry} p:{line}")
      text.add("{entry}{separator.text}")
      line += separator.line_count
    }

    if run is not :bare { text.add(`}`) }
  }

  if is_ended { text.add("\\endinput\nx1y") }
  Layout { text, patterns, words }
}
