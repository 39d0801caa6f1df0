// Which of a file's tokens are entries, and of which kind. None of this is ever run.
part of source

spec fn Token.is_entry(self) -> Bool {
  @text != `{` and @text != `}` and not @text.starts_with(`\`)
}

// The kind of an entry that comes after these tokens.
spec fn kind_after(found: [Token], ungrouped: Kind) -> Kind {
  last = found.last() else return ungrouped
  match last.text {
    `\patterns` => :pattern
    `\hyphenation` => :word
    `}` => ungrouped
    else => kind_after(found[..found.size - 1], ungrouped)
  }
}

// The entries of one kind, in their order.
spec fn entries_of(found: [Token], ungrouped: Kind, kind: Kind) -> [Token] {
  last = found.last() else return []
  before = found[..found.size - 1]
  earlier = entries_of(before, ungrouped, kind)
  if last.is_entry() and kind_after(before, ungrouped) == kind { earlier + [last] } else { earlier }
}

proof fn entries_are_words(found: [Token]) {
  require entries_of(found, :word, :pattern).is_empty()
  claim entries_of(found, :word, :word) == found.filter(token => token.is_entry())

  if not found.is_empty() { entries_are_words(found[..found.size - 1]) }
}

spec fn Token.is_source_of(self, file: Str, text: Str, place: Place) -> Bool {
  text == @text and place.file == file and place.line == @line
}

spec fn are_read_from(words: [Word], file: Str, found: [Token]) -> Bool {
  words.size == found.size
    and every at, word in words { found[at].is_source_of(file, word.text, word.place) }
}

spec fn Contents.has_just(self, file: Str, patterns: [Token], words: [Token]) -> Bool {
  @patterns.size == patterns.size
    and every at, pattern in @patterns {
      patterns[at].is_source_of(file, pattern.text, pattern.place)
    }
    and are_read_from(@words, file, words)
}
