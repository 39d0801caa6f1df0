// A slow, plain model of how a typesetter reads a well-formed pattern file. It calls none of the
// program.
import unicode

pub data Reading {
  patterns: List<Text> = [],
  ignored: List<Text> = [],
  exceptions: List<Text> = [],
}

// TeX drops a comment's line end too, and the next line's indentation.
pub type Typesetter = groff | tex

fn Typesetter.without_comments(self, text: Str) -> Text {
  var code = "", is_joined = false
  for line in text.replace("\u{feff}", "").replace("\r\n", "\n").replace("\r", "\n").split('\n') {
    (kept, comment) = line.cut('%')
    code.add(if is_joined { kept.trim_start() } else { kept })
    is_joined = self is :tex and comment is not none
    if not is_joined { code.add("\n") }
  }

  code
}

// As in groff, patterns outside a group are ignored if the file has any group.
pub fn Typesetter.read(self, text: Str) -> Reading {
  (code, _) = @without_comments(text).cut_text(`\endinput`)
  spaced = code.replace(`\`, ` \`).replace(`{`, " ").replace(`}`, ` } `)
  var reading = Reading {}, command = if code.has('\\') { `}` } else { `\patterns` }
  for word in unicode.words(spaced) {
    match (command, word) {
      (_, `\patterns` | `\hyphenation` | `}`) => command = word
      (`\patterns`, _) => reading.patterns.push(word)
      (`\hyphenation`, _) => reading.exceptions.push(word)
      else => reading.ignored.push(word)
    }
  }

  reading
}
