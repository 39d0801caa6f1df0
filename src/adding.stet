// Adds patterns and exceptions to a pattern file's text, and keeps all that's there.
part of source

// Returns the text with each pattern on a line of its own, where it will be read as a pattern. The
// text has to be one that `parse_patterns` accepts.
pub fn with_patterns(text: Str, added: [Text]) -> Text {
  if added.is_empty() { return text }
  with_lines_at(text, end_of_patterns(with_line_feeds(text)), added)
}

// Returns the text with the exceptions in a new group, after every entry that's read. The text has
// to be one that `parse_patterns` accepts.
pub fn with_exceptions(text: Str, added: [Text]) -> Text {
  if added.is_empty() { return text }
  var group: List<Text> = [`\hyphenation{`]
  group.extend(added)
  group.push(`}`)
  with_lines_at(text, end_of_input(with_line_feeds(text)), group)
}

fn with_lines_at(text: Str, at: Int, added: [Text]) -> Text {
  ending = first_line_ending(text)
  lines = "{added.join(ending)}{ending}"

  // A line is split only if something comes before that point in it.
  before = text[..at].trim_end_chars(indentation)
  if before.is_empty() or before.ends_with("\n") or before.ends_with("\r") {
    "{before}{lines}{text[before.size..]}"
  } else {
    "{text[..at]}{ending}{lines}{text[at..]}"
  }
}

const indentation = ascii_set(" \t")
const line_ends = ascii_set("\r\n")

fn first_line_ending(text: Str) -> Str {
  at = text.bytes.find_in(line_ends) else return "\n"
  if text[at..].starts_with("\r\n") { "\r\n" } else { text[at..at + 1] }
}

// Returns the offset of the brace that closes the last \patterns group, or else of \endinput, or
// else of the end.
fn end_of_patterns(text: Str) -> Int {
  found = tokens("", text)
  var is_in_patterns = false, brace: Int? = none
  for at, token in found {
    match token.text {
      `\endinput` => return offset_of(text, found, brace else at)
      `\patterns` => is_in_patterns = true
      `}` if is_in_patterns => (is_in_patterns, brace) = (false, at)
      else => {}
    }
  }

  if brace is some(at) { offset_of(text, found, at) } else { text.size }
}

// Returns the offset of \endinput, or else of the end.
fn end_of_input(text: Str) -> Int {
  found = tokens("", text)
  at = found.find_where(token => token.text == `\endinput`) else return text.size
  offset_of(text, found, at)
}

// Returns where the token at `index` begins. Only whitespace or a byte-order mark can come before a
// token in its line, apart from other tokens, so the search can't stray into a comment.
fn offset_of(text: Str, found: [Token], index: Int) -> Int {
  line = found[index].line
  var end = text.split_inclusive('\n')[..line - 1].sum(earlier => earlier.size)
  for token in found[..index + 1] {
    if token.line != line { continue }
    skipped = text.bytes[end..].find_bytes(token.text) else panic("a token is in its line")
    end += skipped + token.text.size
  }

  end - found[index].text.size
}
