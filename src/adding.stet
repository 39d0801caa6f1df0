// Adds patterns and exceptions to a pattern file's text, and keeps all that's there.
part of source

// Returns the text with each pattern on a line of its own, where a typesetter will read it as a
// pattern. The text has to be one that `parse_patterns` accepts.
pub fn with_patterns(text: Str, added: [Text]) -> Text {
  if added.is_empty() { return text }
  brace = end_of_patterns(text)
  at = brace else end_of_input(text)
  if brace is none and has_group(text) {
    return with_lines_at(text, at, group_lines(`\patterns`, added))
  }

  // TeX drops a comment's line end, and would join a pattern that touches one to the first new one.
  var longer = with_lines_at(text, at, added)
  if comment_on_last_entry(text[..at]) is some(comment) { longer.insert(comment, " ") }
  longer
}

// Returns the text with the exceptions in a new group, after every entry that's read. A plain list
// becomes a group too. The text has to be one that `parse_patterns` accepts.
pub fn with_exceptions(text: Str, added: [Text]) -> Text {
  if added.is_empty() { return text }
  at = end_of_input(text)
  group = group_lines(`\hyphenation`, added)
  if has_group(text) { return with_lines_at(text, at, group) }

  closed = with_lines_at(text, at, [`}`] + group)
  (marks, rest) = split_marks(closed)
  "{marks}\\patterns\{{first_line_ending(text)}{rest}"
}

// Once a file has a group, groff ignores the patterns that aren't in one.
fn has_group(text: Str) -> Bool {
  found = tokens(text)
  command = found.first_where(token => token.text.starts_with(`\`)) else return false
  command.text != `\endinput`
}

fn group_lines(command: Str, added: [Text]) -> List<Text> {
  var lines: List<Text> = ["{command}\{"]
  lines.extend(added)
  lines.push(`}`)
  lines
}

fn with_lines_at(text: Str, at: Int, added: [Text]) -> Text {
  ending = first_line_ending(text)
  lines = "{added.join(ending)}{ending}"

  // A line is split only if something comes before that point in it.
  before = text[..at].trim_end_chars(indentation)
  if before.is_empty() or before.ends_with("\n") or before.ends_with("\r") {
    "{before}{lines}{text[before.size..]}"
  } else {
    "{text[..at]}{ending}{lines}{text[at..]}"
  }
}

const indentation = ascii_set(" \t")

fn first_line_ending(text: Str) -> Str {
  at = text.bytes.find_in(line_ends) else return "\n"
  if text[at..].starts_with("\r\n") { "\r\n" } else { text[at..at + 1] }
}

// Returns the offset of the brace that closes the last \patterns group, if there's one.
fn end_of_patterns(text: Str) -> Int? {
  found = tokens(text)
  var is_in_patterns = false, brace: Int? = none
  for at, token in found {
    match token.text {
      `\endinput` => break
      `\patterns` => is_in_patterns = true
      `}` if is_in_patterns => (is_in_patterns, brace) = (false, at)
      else => {}
    }
  }

  found[try brace].offset
}

// Returns the offset of \endinput, or else of the end.
fn end_of_input(text: Str) -> Int {
  found = tokens(text)
  at = end_index(found) else return text.size
  found[at].offset
}

// Returns the offset of any comment that touches the last entry of a list or an open group.
fn comment_on_last_entry(text: Str) -> Int? {
  found = tokens(text)
  last = try found.last()
  end = last.offset + last.text.size
  if last.text != `{` and text[end..].starts_with("%") { end } else { none }
}
