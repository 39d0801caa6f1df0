// Reads the input files. Each has entries between whitespace, and comments from % to the line's
// end. As in TeX, entries may be grouped in \patterns{…} or \hyphenation{…}.
part adding, grouping

import unicode
import ./entries { Pattern, Place, Word }
import ./notation { is_pattern_as_written, is_word_as_written }

pub data SyntaxError { place: Place, token: Text, reason: Text }

// What a pattern file holds. TeX's often end with a few exceptions.
pub data Contents { patterns: List<Pattern> = [], words: List<Word> = [] }

type Kind = pattern | word

// An entry, a command or a brace. Its offset is where it begins in the whole text, in bytes.
type Token { text: Str, line: Size, offset: Size }

// A group keeps the command that began it, to point at if the group is left unfinished.
type Group = outside | opening(Kind, Token) | inside(Kind, Token)

fn Token.end(self) -> Size { @offset + @text.size }

fn Token.place(self, file: Str) -> Place { Place { file, line: @line } }

fn Token.error(self, file: Str, reason: Str) -> SyntaxError {
  SyntaxError { place: @place(file), token: @text, reason }
}

// A lone CR ends a line too, or the first comment in such a file would hide all that follows.
const line_ends = ascii_set("\r\n")

// Returns the byte-order marks that begin a line, and the rest. Files that were joined leave them
// at the start of any line.
fn split_marks(line: Str) -> (Str, Str) {
  unicode.split_prefix_where(line, char => char == '\u{feff}')
}

// Splits text into entries, commands and braces.
fn tokens(text: Str) -> List<Token> {
  var found = List<Token>(), line_number = 1, line_start = 0
  for line in text.split_in(line_ends) {
    (marks, unmarked) = split_marks(line)
    (code, _) = unmarked.cut('%')
    code_end = line_start + marks.size + code.size
    var rest = skip_spaces(code)
    while not rest.is_empty() {
      size = token_size(rest)
      found.push(Token { text: rest[..size], line: line_number, offset: code_end - rest.size })
      rest = skip_spaces(rest[size..])
    }

    // CR LF is one line end, so it's counted only at the LF.
    line_end = line_start + line.size
    if not text[line_end..].starts_with("\r\n") { line_number += 1 }
    line_start = line_end + 1
  }

  found
}

fn skip_spaces(code: Str) -> Str { unicode.split_prefix_where(code, char => char.is_space()).1 }

// Returns the size of the token that the code begins with.
fn token_size(code: Str) -> Size {
  if code[0] is '{' | '}' { return 1 }
  for (at, char) in unicode.char_indices(code) {
    if at > 0 and (char.is_space() or char is '{' | '}' | '\\') { return at }
  }

  code.size
}

fn end_index(found: [Token]) -> Int? { found.find_where(token => token.text == `\endinput`) }

pub spec fn Contents.is_as_written(self) -> Bool {
  @patterns.all(is_pattern_as_written) and @words.all(is_word_as_written)
}

fn Contents.add(edit self, kind: Kind, file: Str, token: Token) {
  {
    match kind {
      :pattern => @patterns.push(entries.parse_pattern(token.text, token.place(file)))
      :word => @words.push(entries.parse_word(token.text, token.place(file)))
    }
  } catch malformed {
    fail token.error(file, malformed.message)
  }
}

// Entries outside any group are of the kind `ungrouped`.
fn parse_tokens(file: Str, found: [Token], ungrouped: Kind) -> Contents {
  // Each entry before \endinput is read once, in order, as the kind that its group says.
  spec used = found[..end_index(found) else found.size]
  claim if succeeds {
    result.has_just(file, entries_of(used, ungrouped, :pattern), entries_of(used, ungrouped, :word))
  }

  claim if succeeds { result.is_as_written() }
  claim if succeeds and ungrouped is :word { result.patterns.is_empty() }

  var contents = Contents {}, group = Group.outside
  for at, token in found {
    invariant every seen in found[..at] { seen.text != `\endinput` }
    invariant contents.has_just(
      file,
      entries_of(found[..at], ungrouped, :pattern),
      entries_of(found[..at], ungrouped, :word),
    )
    invariant kind_after(found[..at], ungrouped) == match group {
      :outside => ungrouped
      :opening(kind, _) | :inside(kind, _) => kind
    }

    invariant if ungrouped is :word {
      contents.patterns.is_empty() and kind_after(found[..at], ungrouped) is :word
    }

    match (group, token.text) {
      (:outside, `\endinput`) => break
      (:outside, `\patterns`) if ungrouped is :pattern => group = :opening(:pattern, token)
      (:outside, `\hyphenation`) => group = :opening(:word, token)
      (:opening(kind, command), `{`) => group = :inside(kind, command)
      (:opening(_, _), _) => break
      (:inside(_, _), `}`) => group = :outside
      (_, `{` | `}`) => fail token.error(file, "this brace is out of place")
      _ if token.text.starts_with(`\`) =>
        fail token.error(file, "this TeX command can't be used here")
      (:inside(kind, _), _) => contents.add(kind, file, token)
      (:outside, _) => contents.add(ungrouped, file, token)
    }
  }

  match group {
    :outside => contents
    :opening(_, command) => fail command.error(file, "its opening brace is missing")
    :inside(_, command) => fail command.error(file, "its closing brace is missing")
  }
}

pub fn parse_patterns(file: Str, text: Str) -> Contents {
  claim if succeeds { result.is_as_written() }
  claim every parse_tokens(_, _, ungrouped) returned contents {
    ungrouped is :pattern and succeeds and result == contents
  }

  claim parse_tokens called

  parse_tokens(file, tokens(text), :pattern)
}

pub fn parse_exceptions(file: Str, text: Str) -> List<Word> {
  claim if succeeds { result.all(is_word_as_written) }
  claim every parse_tokens(_, _, ungrouped) returned contents {
    ungrouped is :word and succeeds and result == contents.words
  }

  claim parse_tokens called

  parse_tokens(file, tokens(text), :word).words
}

// Unlike the typesetter's files, a word list may have nothing but comments after \endinput.
pub fn parse_word_list(file: Str, text: Str) -> List<Word> {
  claim if succeeds { result.all(is_word_as_written) }

  // No word is left out: the result has every entry in the file, wherever it stands.
  claim every tokens(_) returned found {
    if succeeds {
      are_read_from(result, file, found.filter(token => token.is_entry()))
    }
  }

  claim tokens(text) called

  found = tokens(text)
  contents = parse_tokens(file, found, :word)
  if end_index(found) is some(end) and found.get(end + 1) is some(token) {
    fail token.error(file, `a word list can't go on after \endinput`)
  }

  proof entries_are_words(found[..end_index(found) else found.size])
  contents.words
}
