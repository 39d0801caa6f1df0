// Adds patterns and exceptions to a pattern file's text, and keeps all that's there.
part of source

// Returns the text with each pattern on a line of its own, where a typesetter will read it as a
// pattern. The text has to be one that `parse_patterns` accepts.
pub fn with_patterns(text: Str, added: [Text]) -> Text {
  if added.is_empty() { return text }
  lf_text = with_line_feeds(text)
  brace = end_of_patterns(lf_text)
  at = brace else end_of_input(lf_text)
  if brace is none and has_group(lf_text) {
    return with_lines_at(text, at, group_lines(`\patterns`, added))
  }

  // TeX drops a comment's line end, and would join a pattern that touches one to the first new one.
  var longer = with_lines_at(text, at, added)
  if comment_on_last_entry(lf_text[..at]) is some(comment) { longer.insert(comment, " ") }
  longer
}

// Returns the text with the exceptions in a new group, after every entry that's read. A plain list
// becomes a group too. The text has to be one that `parse_patterns` accepts.
pub fn with_exceptions(text: Str, added: [Text]) -> Text {
  if added.is_empty() { return text }
  lf_text = with_line_feeds(text)
  at = end_of_input(lf_text)
  group = group_lines(`\hyphenation`, added)
  if has_group(lf_text) { return with_lines_at(text, at, group) }

  closed = with_lines_at(text, at, [`}`] + group)
  (marks, rest) = split_marks(closed)
  "{marks}\\patterns\{{first_line_ending(text)}{rest}"
}

// Once a file has a group, groff ignores the patterns that aren't in one.
fn has_group(text: Str) -> Bool {
  found = tokens("", text)
  command = found.first_where(token => token.text.starts_with(`\`)) else return false
  command.text != `\endinput`
}

fn group_lines(command: Str, added: [Text]) -> List<Text> {
  var lines: List<Text> = ["{command}\{"]
  lines.extend(added)
  lines.push(`}`)
  lines
}

fn with_lines_at(text: Str, at: Int, added: [Text]) -> Text {
  ending = first_line_ending(text)
  lines = "{added.join(ending)}{ending}"

  // A line is split only if something comes before that point in it.
  before = text[..at].trim_end_chars(indentation)
  if before.is_empty() or before.ends_with("\n") or before.ends_with("\r") {
    "{before}{lines}{text[before.size..]}"
  } else {
    "{text[..at]}{ending}{lines}{text[at..]}"
  }
}

const indentation = ascii_set(" \t")
const line_ends = ascii_set("\r\n")

fn first_line_ending(text: Str) -> Str {
  at = text.bytes.find_in(line_ends) else return "\n"
  if text[at..].starts_with("\r\n") { "\r\n" } else { text[at..at + 1] }
}

// Returns the offset of the brace that closes the last \patterns group, if there's one.
fn end_of_patterns(text: Str) -> Int? {
  found = tokens("", text)
  var is_in_patterns = false, brace: Int? = none
  for at, token in found {
    match token.text {
      `\endinput` => break
      `\patterns` => is_in_patterns = true
      `}` if is_in_patterns => (is_in_patterns, brace) = (false, at)
      else => {}
    }
  }

  offset_of(text, found, try brace)
}

// Returns the offset of \endinput, or else of the end.
fn end_of_input(text: Str) -> Int {
  found = tokens("", text)
  at = end_index(found) else return text.size
  offset_of(text, found, at)
}

// Returns the offset of any comment that touches the last entry of a list or an open group.
fn comment_on_last_entry(text: Str) -> Int? {
  found = tokens("", text)
  last = try found.last()
  end = offset_of(text, found, found.size - 1) + last.text.size
  if last.text != `{` and text[end..].starts_with("%") { end } else { none }
}

// Returns where the token at `index` begins. Only whitespace or a byte-order mark can come before a
// token in its line, apart from other tokens, so the search can't stray into a comment.
fn offset_of(text: Str, found: [Token], index: Int) -> Int {
  line = found[index].line
  var end = text.split_inclusive('\n')[..line - 1].sum(earlier => earlier.size)
  for token in found[..index + 1] {
    if token.line != line { continue }
    skipped = text.bytes[end..].find_bytes(token.text) else panic("a token is in its line")
    end += skipped + token.text.size
  }

  end - found[index].text.size
}
