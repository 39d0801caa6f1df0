// A slow, plain model of how a typesetter reads a well-formed pattern file. It calls none of the
// program.
import unicode

pub data Reading {
  patterns: List<Text> = [],
  ignored: List<Text> = [],
  exceptions: List<Text> = [],
}

fn without_comments(text: Str) -> Text {
  var code = "", is_comment = false
  for char in text.chars {
    if char is '\n' | '\r' { is_comment = false } else if char == '%' { is_comment = true }
    if not is_comment and char != '\u{feff}' { code.push_char(char) }
  }

  code
}

// As in groff, patterns outside a group are ignored if the file has any group.
pub fn read(text: Str) -> Reading {
  (code, _) = without_comments(text).cut_text(`\endinput`)
  spaced = code.replace(`\`, ` \`).replace(`{`, " ").replace(`}`, ` } `)
  var reading = Reading {}, command = if code.has('\\') { `}` } else { `\patterns` }
  for word in unicode.words(spaced) {
    match (command, word) {
      (_, `\patterns` | `\hyphenation` | `}`) => command = word
      (`\patterns`, _) => reading.patterns.push(word)
      (`\hyphenation`, _) => reading.exceptions.push(word)
      else => reading.ignored.push(word)
    }
  }

  reading
}
