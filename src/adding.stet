// Adds patterns and exceptions to a pattern file's text, and keeps all that's there.
part of source

const open_patterns = `\patterns{`
const open_exceptions = `\hyphenation{`
const close_group = `}`

// Where things stand in a pattern file that `parse_patterns` accepts, as offsets in its text.
type Outline {
  input_end: Size,     // at \endinput, or else the end of the text
  has_group: Bool,     // if so, groff ignores the patterns that aren't in one
  list_end: ListEnd?,  // none if the only groups are of exceptions
}

// The end of the last \patterns group or of a plain list, and any comment that touches its last
// pattern.
type ListEnd { offset: Size, touching_comment: Size? }

fn Outline.of(text: Str) -> Outline {
  found = tokens(text)
  used = found[..end_index(found) else found.size]
  input_end = found.get(used.size)?.offset else text.size
  has_group = used.any(token => token.text == `{`)
  list_end = if not has_group {
    some(ListEnd.after(used, text, input_end))
  } else {
    last_patterns_brace(used).map(at => ListEnd.after(used[..at], text, used[at].offset))
  }

  Outline { input_end, has_group, list_end }
}

// Returns the index of the brace that closes the last \patterns group, if there's one.
fn last_patterns_brace(used: [Token]) -> Int? {
  command = try used.find_last_where(token => token.text == `\patterns`)
  size = used[command..].find_where(token => token.text == `}`) else panic("a group is closed")
  command + size
}

fn ListEnd.after(before: [Token], text: Str, offset: Size) -> ListEnd {
  if before.last() is some(last) and last.text != `{` and text.get(last.end()) == '%' {
    ListEnd { offset, touching_comment: last.end() }
  } else {
    ListEnd { offset, touching_comment: none }
  }
}

// Returns the text with each pattern on a line of its own, where a typesetter will read it as a
// pattern. The text has to be one that `parse_patterns` accepts.
pub fn with_patterns(text: Str, added: [Text]) -> Text {
  if added.is_empty() { return text }
  outline = Outline.of(text)
  list_end = outline.list_end
    else return with_lines_at(text, outline.input_end, group_lines(open_patterns, added))

  // TeX drops a comment's line end, and would join a pattern that touches one to the first new one.
  var longer = with_lines_at(text, list_end.offset, added)
  if list_end.touching_comment is some(comment) { longer.insert(comment, " ") }
  longer
}

// Returns the text with the exceptions in a new group, after every entry that's read. A plain list
// becomes a group too. The text has to be one that `parse_patterns` accepts.
pub fn with_exceptions(text: Str, added: [Text]) -> Text {
  if added.is_empty() { return text }
  outline = Outline.of(text)
  group = group_lines(open_exceptions, added)
  if outline.has_group { return with_lines_at(text, outline.input_end, group) }

  closed = with_lines_at(text, outline.input_end, [close_group] + group)
  (marks, rest) = split_marks(closed)
  "{marks}{open_patterns}{first_line_ending(text)}{rest}"
}

fn group_lines(opening: Str, entries: [Text]) -> List<Text> {
  var lines: List<Text> = [opening]
  lines.extend(entries)
  lines.push(close_group)
  lines
}

fn with_lines_at(text: Str, at: Int, added: [Text]) -> Text {
  ending = first_line_ending(text)
  lines = "{added.join(ending)}{ending}"

  // A line is split only if something comes before that point in it.
  before = text[..at].trim_end_chars(indentation)
  if before.is_empty() or before.ends_with("\n") or before.ends_with("\r") {
    "{before}{lines}{text[before.size..]}"
  } else {
    "{text[..at]}{ending}{lines}{text[at..]}"
  }
}

const indentation = ascii_set(" \t")

fn first_line_ending(text: Str) -> Str {
  at = text.bytes.find_in(line_ends) else return "\n"
  if text[at..].starts_with("\r\n") { "\r\n" } else { text[at..at + 1] }
}
