# hyphaudit

Runs a language's hyphenation patterns and exceptions over a trusted word list. It reports wrong
and missed breaks with the patterns responsible, needless exceptions, redundant patterns and
untested patterns. It can also suggest repairs, and write a repaired pattern file.

    stet build -o tmp/hyphaudit
    cd example
    ../tmp/hyphaudit patterns.txt words.txt exceptions.txt

That prints:

```
Wrong breaks (1)
  words.txt:2: ta-ble  at tab|le, 1 from b1l (patterns.txt:3)

Missed breaks (1)
  words.txt:4: pa-per  at pa|per, no pattern has a digit there

Patterns responsible (1)
  patterns.txt:3: b1l  1 wrong, 0 missed

Needless exceptions (1)
  exceptions.txt:1: ex-am-ple  the patterns give the same breaks

Redundant patterns (3)
  patterns.txt:2: 1na  always overruled or tied, as at hyphe|nation by 2 from he2n (patterns.txt:2)
  patterns.txt:2: n2at  always overruled or tied, as at hyphen|ation by 5 from hen5at (patterns.txt:2)
  patterns.txt:2: 1tio  always overruled or tied, as at hyphena|tion by 4 from hena4 (patterns.txt:2)

Untested patterns (1)
  patterns.txt:5: z1z  matches no listed word

3 of 5 words hyphenated correctly, with 14 patterns and 2 exceptions.
```

## Usage

    hyphaudit PATTERNS WORDS [EXCEPTIONS] [--left-min N] [--right-min N]
        [--repair FILE [--add-exceptions]]

- Files are UTF-8, with entries between whitespace and comments after `%`. TeX's `\patterns{…}`,
  `\hyphenation{…}` and `\endinput` are understood. Other TeX commands and `^^` escapes are refused,
  and so is a pattern with a `#`, which doesn't begin a comment.
- **If a file has any group, a typesetter may ignore the patterns outside one,** as groff does.
  They're still audited, and `--repair` leaves them where they are, so move them into `\patterns{…}`.
- Patterns, words and exceptions are compared character by character as they're written, so **encode
  the list as the typesetter will get its text.** Two encodings of an accented letter are different
  letters, and a combining mark is a letter of its own.
- Case is ignored, but write Turkish or Greek words in lower case.
- In a pattern, a dot stands for the word's start or end. In a word, a hyphen marks each break.
- A word list with no words is refused, even if there are exceptions. The other two files may be
  empty.
- The pattern file and the exception file end at `\endinput`. A word list is refused if anything but
  whitespace and comments follows one, so that no word is left out.
- `--left-min` and `--right-min` are the fewest letters before and after a break, 1 by default. Gaps
  nearer the ends are ignored, so every finding, and all that's said below, is about the other gaps.
- The exit code is 0 if every word is hyphenated correctly, 1 if there's a wrong or missed break,
  2 for bad options, bad input or a FILE that exists, and 3 if FILE or the report couldn't all be
  written. A closed pipe gives 141.

The redundant patterns can be deleted together, and the needless exceptions with them. Do that
before you edit other patterns, or audit again. If you delete only some of the needless exceptions,
start with those marked "replaced". Don't delete untested patterns: the list says nothing about them.

Deleting redundant patterns can change the breaks of words that are neither listed nor excepted.
The same word in another encoding counts as a different word.

## Repairs

`--repair FILE` finds new patterns that fix mistakes and spoil no *trusted word*: a listed word, or
an exception that isn't replaced. With `--repair new.txt`, the report above ends:

```
Repairs (2)
  .tab2le.  fixes 1 wrong, as at tab|le (words.txt:2)
  .pa1per.  fixes 1 missed, as at pa|per (words.txt:4)

3 of 5 words hyphenated correctly, with 14 patterns and 2 exceptions.
With 2 repairs: 5 of 5 words.
```

**Repairs can change the breaks of unlisted words,** for better or worse, and of gaps outside the
margins. So list the words that matter, and give margins no wider than the typesetter's.

- FILE has all of the pattern file's text, with the repairs added one to a line, inside the last
  `\patterns` group if there is one. If there are only `\hyphenation` groups, the repairs get a new
  `\patterns` group.
- If a comment touches the pattern just before the repairs, as in `b1l% note`, it gets a space before
  its `%`. Otherwise TeX would join that pattern to the first repair.
- FILE has to be a new file. If it exists or can't be written, there's no report.
- Any mistakes that are left are listed under "Beyond repair". Those include a mistake that's blamed
  on an exception, one with a winning 9, and one at a gap where two listings of a word disagree.
- The other findings, and exit codes 0 and 1, still describe the original patterns.
- You can keep any or all of the repairs, and still delete the redundant patterns and needless
  exceptions. NOTES.md says how repairs are chosen.

### Finishing with exceptions

With `--add-exceptions` as well, each word that the new patterns leave with a mistake gets an
exception, spelled as it's listed. These count as repairs, and go in a new `\hyphenation` group
after FILE's other entries. A plain list that gets that group is put inside `\patterns{…}`. With the
pattern `b9l`, and the words `pub-lic` and `ta-ble`, the report ends:

```
Repairs (2)
  .ta1ble.  fixes 1 missed, as at ta|ble (words.txt:2)
  ta-ble  as an exception (words.txt:2)

1 of 2 words hyphenated correctly, with 1 pattern and 0 exceptions.
With 2 repairs: 2 of 2 words.
```

Two kinds of mistake are still beyond repair, for you to settle by hand:

- Those in a word that already has an exception, in either file.
- Those in a word whose listings disagree, as `re-cord` and `rec-ord` do. One exception would apply
  to them all, so a listing gets one only if that spoils no correct gap of another.

## What's proved

What's said here of breaks holds only at the gaps that the margins allow, and for a typesetter that
compares letters as written, apart from case. Nothing is promised for a word that's neither listed
nor excepted.

Reading, once a file has been split at whitespace and braces, and its comments dropped:

- If a file is accepted, each entry before `\endinput` is read once and in order, as a pattern or a
  word according to its group.
- If a word list is accepted, every entry in it is audited, and nothing else is.
- Each character of an entry is lowercased by itself, and is otherwise kept as written. Each letter,
  digit, dot and hyphen is read into the place where it stands, and none is added.
- Taken by itself, a pattern or a word is refused just when it's malformed. No pattern is accepted
  with a `#`, or with an invisible character that a word can't have.

The findings, before they're written out as text:

- The highest matching digit wins at each gap, and only an odd one allows a break.
- Every wrong or missed break is found once, in order, and no correct one is.
- The patterns blamed are just those that supply the winning digit at that gap, each named once. If
  an exception applies to the word, it's blamed instead.
- The patterns responsible are just those that are blamed, each with its true counts of wrong and
  missed breaks. The highest total comes first, and equal totals are in the file's order.
- Wherever a redundant pattern has a digit in a listed word, a pattern that stays has one as high.
  Its example shows such a gap, the winning digit, and just the staying patterns that supply it.
- Removing any or all of the redundant patterns changes the breaks of no listed or excepted word.
  Any of the needless exceptions can go too, provided that none goes without those that it replaced.
- A tested pattern stays only if it wins somewhere: at some gap of a listed word or a needless
  exception's word, it beats all the earlier patterns, and all the later ones that stay. That win
  may change no break, as with a 3 over a 1.
- Of two tested patterns that always tie, the later is redundant.
- An exception is needless just when a later one replaces it, or the patterns give the same breaks.
- A pattern that matches no listed word is untested. The only other untested patterns are those with
  no digit where a listed word could break. No untested pattern is redundant.

The repairs, as patterns and exceptions, before they're written out as text:

- Adding any or all of them never turns a correct gap of a trusted word into a mistake, even once
  redundant patterns and needless exceptions are deleted as above.
- With all of them added, in any order, the mistakes left are just those listed as beyond repair.
  That doesn't prove that no pattern could fix those.
- An audit with the same words, exceptions and margins then calls no new pattern redundant or
  untested, and no new exception needless.
- No new pattern has the letters and dots of an original pattern, or of another new one.
- `--add-exceptions` never changes the new patterns, and there are no new exceptions without it.
- Each new exception is an entry of the word list, and its word has no other exception, old or new.
- With that option, a word is left with a mistake only if it had an exception or its listings
  disagree.

Saving:

- The program only reads files, or saves a new one by a call of Stet's that refuses a name that
  exists. It saves only with `--repair`, and only once the input is accepted.
- If saving fails, there's no report. The exit code is 2 if the name exists, and otherwise 3.

The other exit codes, for a run that finishes:

- Refused input gives 2 and no report. So does `--add-exceptions` without `--repair`, which is
  refused before any file is read.
- If the whole report is written, the code is 0 if every listed word is hyphenated correctly by the
  original patterns and exceptions, and otherwise 1. If writing it fails, the code is 3 or 141.
- No audit exits with 0 unless it had at least one word, and a list is called empty only if no word
  was read from it.

src/notation.stet, src/meaning.stet, src/safety.stet, src/outcome.stet and src/exception_outcome.stet define
these terms, and the claims begin in src/main.stet, src/source.stet, src/audit.stet and
src/repairs.stet. They take Stet's Unicode tables as given.

## What's only tested

- Splitting a file, dropping comments and byte-order marks, and numbering lines.
- That a well-formed file is accepted, which arrangements of TeX's groups are allowed, and which
  characters beyond ASCII a word may have. That a malformed entry is reported ahead of an empty list,
  and that a command or a brace after a list's `\endinput` is refused.
- Handing the patterns, the exceptions and each margin to the audit. That includes the exceptions in
  the pattern file, and that those in the exception file override them.
- The text of error messages and of the report: that each finding is printed, under the right
  heading, and the totals in the last lines. The command's whole report is compared with a slow
  model's on generated languages, which have capitals, combining marks and look-alike letters, and
  test/large.py prunes 25,000 patterns by the printed report.
- That `--repair` finds any new pattern at all, which ones it chooses, and their order, counts and
  examples. Which listing of a word becomes its exception, and the exceptions' order. These are
  compared with the slow model's too.
- FILE's text: that it keeps the original's, and that each repair in it is read back as the pattern
  or exception that the proofs are about. test/large_repair.py and test/large_exceptions.py audit
  repaired files with 500,000 words.
- That a typesetter reads each repair in FILE, and all that it read before. Generated files are read
  by a model of groff and TeX, and test/groff.sh tries the real groff. No test runs TeX itself.
- That FILE gets the name given, and is whole or absent after a full disk, a kill or a power loss,
  and that only one of two runs at once can save it.

Nothing proves that a run finishes. Indexes and sums are checked at run time, and a failed check
stops the program. A list of 500,000 words takes about 10 seconds, and from 250 MB if they're all
correct to about 1 GB if they're all wrong. With `--repair` it takes about 20 seconds for 40,000
mistakes, and a minute and 1.5 GB for 2.6 million. `--add-exceptions` adds about a second.
