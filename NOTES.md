# Notes

## Rules that must always hold

### Reading and the audit
1. Each digit, dot and hyphen is read into the gap where it was written.
2. At each gap the highest matching digit wins, and only an odd one allows a break.
3. Every wrong or missed break is reported once, and no correct one is.
4. Every blamed pattern matches the word as it's written, apart from case, and supplies the winning
   digit at that gap. The patterns responsible, and their counts, agree with that blame.

### What can be deleted
5. Removing all the redundant patterns, together, changes the breaks of no listed or excepted word,
   in a typesetter that compares characters as written, apart from case. Nor does removing the
   needless exceptions as well, or only some of them, if none goes without those that it replaced.
6. A pattern that matches no listed word is reported as untested, and never as redundant.
7. A redundant pattern's example is a gap where it has a digit, and a pattern that stays wins.

### Exit codes
8. An audit exits with 0 or 1 only if its whole report was written.
9. An audit exits with 0 only if the list has a word, and every word of it, outside comments, was
   audited and is hyphenated correctly.

### Repairs
10. Adding any or all of the repairs never turns a correct gap of a trusted word into a mistake,
    even once the redundant patterns and needless exceptions are deleted. The trusted words are the
    listed words and the exceptions that aren't replaced, each with its own breaks. New exceptions
    are repairs too.
11. Auditing the repaired file, with the same words, exceptions and margins, finds just the mistakes
    beyond repair, and calls no repair redundant or untested, and no new exception needless.
12. `--add-exceptions` never changes which patterns are added.

### Files
13. No existing file is ever changed.
14. FILE keeps all of the pattern file's text, in order.
15. Unless the pattern file has both a group and a pattern outside any group, FILE never has both.
16. TeX would join no new pattern in FILE to another. This has one limit. A `%` after a no-break
    space, or another space beyond ASCII, doesn't touch the pattern before it, so that comment stays
    as it is. TeX would misread that pattern already, and would join the first new one to it.

## Other rules

### Lines and comments
- A line, and so a comment, ends at LF, CR LF or a lone CR.
- A comment separates entries, though TeX would join `a1b%` to the next line.
- A byte-order mark at the start of any line is skipped, so files can be joined.

### Letters
- Case is ignored a character at a time, and nothing is composed or decomposed, before or after. So
  `É` matches `é`, but `J` with a combining caron doesn't match `ǰ` (U+01F0). A language's own
  casing isn't followed either: `I` is read as `i`, and a final `Σ` as `σ`.
- A word has only letters, combining marks, apostrophes and zero-width joiners between its hyphens.
  Each is a letter of its own, which has a gap before it, counts towards a margin, and can be
  matched by a pattern. Anything else is refused, even an enclosing mark such as U+20DD. So a list
  that marks its breaks with `·` or `=` isn't misread, but Catalan's `l·l` can't be listed.
- A pattern may have a visible character that no word may, since real ones have `-` or `·`. It's
  always untested, and so is a slip such as `a1b,`. An invisible one that no word may have is
  refused.
- A 0 in a pattern is the same as no digit.

### Which fault is reported
- `--add-exceptions` without `--repair` is refused before any file is read.
- The first malformed entry stops the audit, with its file and line. A `#` in a pattern comes ahead
  of any other fault in that entry, but a TeX command with a `#` is refused as a command.
- A list with no words is refused only after all the files have been read, so a malformed entry, or
  a file that's missing or can't be read, gets its own message instead.
- A FILE that exists is reported only if the input is good. A folder or a link with that name
  counts, even a broken link.

### Findings
- Repeated patterns all apply. A word that's listed twice is audited and counted twice.
- The last exception for a word applies. Those in the pattern file come before the exception file's.
- A word that's only an exception isn't listed, so a pattern that matches only such words is
  untested.
- If an exception and the patterns give the same wrong break, the exception is blamed, and is also
  needless. The pattern is blamed once the exception is deleted.
- A pattern that wins a gap of a listed word isn't redundant, even if that has no effect, as with a
  3 over a 1, a 2 over nothing, or a word that an exception overrides.
- Nor is a pattern redundant if a needless exception's word relies on it, even an unlisted word. The
  report says to move such a word to the list, so that later audits protect it too.
- Of patterns that tie, one stays. Where there's a choice, the later in the file is the redundant
  one.

### Choosing new patterns
- They're chosen for the wrong and missed breaks together, in the list's order and left to right in
  a word, skipping any that a chosen pattern already fixes. Winning digits are always those of the
  original patterns.
- A mistake's candidates are the runs of one to eight characters, from its lowercased word with a
  dot at each end, that contain the gap or begin or end at it. Each has one digit, at that gap: the
  winning digit plus one, or 1 if there's none.
- A candidate is passed over if it has the letters and dots of an original pattern or a chosen one,
  even one that's later dropped, since TeX refuses two such patterns.
- A candidate is safe if, wherever its digit beats the winning digit in a trusted word, it gives
  what that word has. It fixes every mistake at those gaps, whether or not another new pattern does.
- The safe candidate that fixes most is chosen. Of equals it's the longest, counting dots, and then
  the one that begins first.
- Finally, from the last chosen to the first, a pattern is dropped if others that remain fix all its
  mistakes.

### Choosing new exceptions
- The listings that still have a mistake are taken in the list's order, and a word gets at most one
  exception. A listing is passed over if another of its word is correct at a gap where it has a
  mistake.

### The report
- Findings are in the order of their files, but the responsible patterns come worst first: by their
  total of wrong and missed breaks, and then in the file's order. Empty sections are left out.
- A word that's shown with a `|` is lowercased, and otherwise keeps its encoding.
- The new patterns that fix most come first, and equals in the order chosen. Each one's example is
  the mistake that it was chosen for. New exceptions come after them.
- The mistakes beyond repair are in the list's order, and left to right in a word.

### FILE
- The new patterns go, in the report's order, at the end of the last `\patterns` group. If there's
  none, they go before `\endinput`, or else at the end of the file, and there they're between the
  lines `\patterns{` and `}` if the file has a `\hyphenation` group.
- If a `%` touches a pattern, and the next entry in FILE is a new pattern of the same group or plain
  list, one space goes before that `%`, even if more comments come between.
- Any new exceptions then go in one new `\hyphenation` group, just before `\endinput`, or else at
  the end of the file. `\hyphenation{`, each exception and `}` have a line each. If the pattern file
  has no group, FILE then begins with the line `\patterns{`, after any byte-order marks, and has the
  line `}` just before `\hyphenation{`.
- A group in a comment or after `\endinput` doesn't count as one.
- Every line that's added ends as the pattern file's first line does.
- FILE is saved before the report is printed, and stays if the report is then lost. A run that's
  killed while saving may leave a hidden temporary file beside it.
