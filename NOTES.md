# Notes

## Rules that must always hold
1. At each gap the highest matching digit wins, and only an odd one allows a break.
2. Every wrong or missed break is reported once, and no correct one is.
3. Every blamed pattern matches the word as it's written, apart from case, and supplies the winning
   digit at that gap. The patterns responsible, and their counts, agree with that blame.
4. Removing all the redundant patterns, together, leaves every listed word's breaks unchanged in a
   typesetter that compares characters as written, apart from case.
5. Removing the needless exceptions as well changes the breaks of no listed or excepted word. Nor
   does removing only some, if none goes without those that it replaced.
6. A pattern that matches no listed word is reported as untested, and never as redundant.
7. A redundant pattern's example is a gap where it has a digit, and a pattern that stays wins.
8. Each digit, dot and hyphen is read into the gap where it was written.
9. An audit exits with 0 or 1 only if its whole report was written.
10. An audit exits with 0 only if the list has a word, and every word of it, outside comments, was
    audited and is hyphenated correctly.
11. Adding any or all of the repairs never turns a correct gap of a trusted word into a mistake, even
    once the redundant patterns and needless exceptions are deleted. The trusted words are the
    listed words and the exceptions that aren't replaced, each with its own breaks. New exceptions
    are repairs too.
12. Auditing the repaired file, with the same words, exceptions and margins, finds just the mistakes
    beyond repair, and calls no repair redundant or untested, and no new exception needless.
13. No existing file is ever changed.
14. `--add-exceptions` never changes which patterns are added.
15. Unless the pattern file has both a group and a pattern outside any group, FILE never has both.
16. FILE keeps all of the pattern file's text in order, and TeX would join no new pattern to another.
    The limit is that a `%` after a no-break space, or another space beyond ASCII, doesn't touch the
    pattern before it, so that comment stays as it is. TeX would misread that pattern already, and
    would join the first new one to it.

## Other rules
- Case is ignored a character at a time, and nothing is composed or decomposed, before or after. So
  `É` matches `é`, but `J` with a combining caron doesn't match `ǰ` (U+01F0).
- An exception in one encoding neither applies to a word in another nor replaces an exception in it.
- A word that the report shows with a `|` is lowercased, and otherwise keeps its encoding.
- Capitals don't follow a language's own casing. `I` is read as `i` and a final `Σ` as `σ`, which
  can give false findings unless Turkish or Greek words are written in lower case.
- By default every gap between two letters counts. `--left-min` and `--right-min` set margins, as in
  TeX.
- A combining mark, an apostrophe or a joiner is a letter of its own. It has a gap before it, counts
  towards a margin, and can be matched by a pattern.
- A word has only letters, combining marks, apostrophes and zero-width joiners between its hyphens,
  so that a list that marks its breaks with `·` or `=` is refused and not misread. An enclosing
  mark, such as U+20DD, is refused too.
- A pattern may have a visible character that no word may, since real ones have `-` or `·`. It's
  always untested, and so is a slip such as `a1b,`. A word with such a character, as Catalan's
  `l·l`, can't be listed.
- A `#` in a pattern is refused ahead of any other fault in that entry. A TeX command with a `#` in
  it is refused as a command.
- A byte-order mark at the start of any line is skipped, so files can be joined. Any other invisible
  character is refused in a pattern, unless a word may have it too.
- The first malformed entry stops the audit, with its file and line.
- A list with no words is refused only after all the files have been read, so a malformed entry, or
  a file that's missing or can't be read, gets its own message instead.
- A line, and so a comment, ends at LF, CR LF or a lone CR.
- A comment separates entries, though TeX would join `a1b%` to the next line.
- In the pattern file and the exception file, all that follows `\endinput` is ignored without a
  warning. So if two TeX files are joined, and the first has one, the second isn't read.
- A 0 in a pattern is the same as no digit.
- Repeated patterns all apply. A word that's listed twice is audited and counted twice.
- The last exception for a word applies. Those in the pattern file come before the exception file's.
- A word that's only an exception isn't listed. A pattern that matches only such words is untested.
- If an exception and the patterns give the same wrong break, the exception is blamed, and is also
  needless. The pattern is blamed once the exception is deleted.
- A pattern that wins a gap isn't redundant even if that has no effect, as with a 3 over a 1, or a 2
  over nothing.
- A tie counts as being overruled, provided that one of the tied patterns stays. Where there's a
  choice, the later one in the file is the redundant one.
- A pattern's win in a listed word keeps it from being redundant, even if an exception overrides
  that word.
- A pattern isn't redundant if a needless exception's word relies on it, even an unlisted word. The
  report says to move such a word to the list, so that later audits protect it too.
- Findings are in the order of their files, but the responsible patterns come worst first. Empty
  sections are left out.
- Repairs are chosen for the wrong and missed breaks together, in the list's order and left to right
  in a word, skipping any that a chosen repair already fixes. Winning digits are always those of the
  original patterns.
- A mistake's candidates are the runs of one to eight characters, from its lowercased word with a dot
  at each end, that contain the gap or begin or end at it. Each has one digit, at that gap: the
  winning digit plus one, or 1 if there's none. A winning 9 has no candidates.
- A candidate is passed over if it has the letters and dots of an original pattern or a chosen
  repair, even one that's later dropped, since TeX refuses two such patterns.
- A candidate is safe if, wherever its digit beats the winning digit in a trusted word, it gives what
  that word has. It fixes every mistake at those gaps, whether or not another repair does.
- The safe candidate that fixes most is chosen. Of equals it's the longest, counting dots, and then
  the one that begins first.
- Finally, from the last chosen to the first, a repair is dropped if others that remain fix all its
  mistakes.
- With `--add-exceptions`, each listing that still has a mistake then becomes an exception, spelled
  as it's listed, in the list's order. It's passed over if its word has an exception already, old or
  new, or if another listing of the word is correct at a gap where this one has a mistake.
- A mistake that no repair fixes is beyond repair, as is any that's blamed on an exception. These are
  listed in the order taken.
- The new patterns that fix most come first, and equals in the order chosen. Each one's example is
  the mistake that it was chosen for. New exceptions come after them.
- The new patterns go, in that order, at the end of the last `\patterns` group. If there's none, they
  go before `\endinput`, or else at the end of the file, and there they're between the lines
  `\patterns{` and `}` if the file has a `\hyphenation` group.
- If a `%` touches a pattern, and the next entry in FILE is a new pattern of the same group or plain
  list, one space goes before that `%`, even if more comments come between.
- Any new exceptions then go in one new `\hyphenation` group, just before `\endinput`, or else at the
  end of the file. `\hyphenation{`, each exception and `}` have a line each. If the pattern file has
  no group, FILE then begins with the line `\patterns{`, after any byte-order marks, and has the line
  `}` just before `\hyphenation{`.
- A group in a comment or after `\endinput` doesn't count as one.
- Every line that's added to FILE ends as the pattern file's first line does.
- `--add-exceptions` without `--repair` is refused before any file is read.
- With `--repair`, bad input is reported first, and then a file that exists. A folder or a link with
  that name counts, even a broken link.
- The repaired file is saved before the report is printed, and stays if the report is then lost. A
  run that's killed while saving may leave a hidden temporary file beside it.
