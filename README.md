# hyphaudit

hyphaudit is for people who look after a typesetter's hyphenation patterns. You give it the patterns
and a list of words that you know to be hyphenated correctly. It tells you which words come out
wrong, which patterns are to blame, and which patterns and exceptions you can delete. It can also
write a repaired copy of the pattern file.

A *pattern* is a few letters with digits in the gaps, such as `a1b` or `hy3ph`. Wherever a word has
those letters, the pattern puts its digits in the same gaps of the word. At each gap the highest
digit wins, and only an odd one allows a break. So `a1b` gives `ta-ble`, unless a pattern such as
`ta2b` overrules it. A dot stands for the start or the end of a word, so `.ex1` matches `example`
but not `flexible`.

An *exception* is a whole word with a hyphen at each break, such as `pres-ent`. It overrides the
patterns for that word. The word list is written in the same way.

## Running an audit

From the top of this project, build the program and run it on the example:

    stet build -o tmp/hyphaudit
    cd example
    ../tmp/hyphaudit patterns.txt words.txt exceptions.txt

That prints this report, in which a `|` marks the gap that a line is about:

```
Wrong breaks (1)
  words.txt:2: ta-ble  at tab|le, 1 from b1l (patterns.txt:3)

Missed breaks (1)
  words.txt:4: pa-per  at pa|per, no pattern has a digit there

Patterns responsible (1)
  patterns.txt:3: b1l  1 wrong, 0 missed

Needless exceptions (1)
  exceptions.txt:1: ex-am-ple  the patterns give the same breaks

Redundant patterns (3)
  patterns.txt:2: 1na  always overruled or tied, as at hyphe|nation by 2 from he2n (patterns.txt:2)
  patterns.txt:2: n2at  always overruled or tied, as at hyphen|ation by 5 from hen5at (patterns.txt:2)
  patterns.txt:2: 1tio  always overruled or tied, as at hyphena|tion by 4 from hena4 (patterns.txt:2)

Untested patterns (1)
  patterns.txt:5: z1z  matches no listed word

3 of 5 words hyphenated correctly, with 14 patterns and 2 exceptions.
```

- A *wrong break* is one that the list doesn't have, and a *missed break* is one that only the list
  has. Both are *mistakes*, and each is blamed on the patterns that won there, or on an exception.
- An exception is *needless* if a later one replaces it, or if the patterns give the same breaks.
- A *redundant* pattern is always overruled or tied, in the listed words, by patterns that stay.
- A pattern is *untested* if it matches no listed word, or has no digit where one could break.

You can delete the redundant patterns together, and the needless exceptions with them. Do that
before you edit other patterns, or audit again. If you delete only some of the needless exceptions,
start with those marked "replaced". Don't delete untested patterns: the list says nothing about
them.

**Deleting redundant patterns can change the breaks of words that are neither listed nor excepted.**
The same word in another encoding counts as a different word.

## Running a repair

With `--repair FILE`, the program looks for new patterns that fix mistakes and spoil no *trusted
word*, which is a listed word or an exception that isn't replaced. Still in the example's folder,
run:

    ../tmp/hyphaudit patterns.txt words.txt exceptions.txt --repair ../tmp/repaired.txt

The report now ends:

```
Repairs (2)
  .tab2le.  fixes 1 wrong, as at tab|le (words.txt:2)
  .pa1per.  fixes 1 missed, as at pa|per (words.txt:4)

3 of 5 words hyphenated correctly, with 14 patterns and 2 exceptions.
With 2 repairs: 5 of 5 words.
```

FILE has all of the pattern file's text, and the new patterns one to a line. An audit of it finds
all five words correct:

    ../tmp/hyphaudit ../tmp/repaired.txt words.txt exceptions.txt

**Repairs can change the breaks of unlisted words,** for better or worse, and of gaps outside the
margins. So list the words that matter, and give margins no wider than the typesetter's.

- FILE has to be a new file. If it exists or can't be written, there's no report.
- Any mistakes that are left are listed under "Beyond repair". Those include a mistake that's blamed
  on an exception, one with a winning 9, and one at a gap where two listings of a word disagree.
- The other findings, and exit codes 0 and 1, still describe the original patterns.
- You can keep any or all of the repairs, and still delete the redundant patterns and needless
  exceptions.

NOTES.md says how repairs are chosen, and just where they go in FILE.

### Finishing with exceptions

With `--add-exceptions` as well, each word that the new patterns leave with a mistake gets an
exception, spelled as it's listed. These count as repairs too. In this example, no pattern can
overrule the 9 that gives `tab-le`:

    cd ../tmp
    echo b9l > nine.txt
    echo pub-lic > two.txt
    echo ta-ble >> two.txt
    ./hyphaudit nine.txt two.txt --repair finished.txt --add-exceptions

The report ends:

```
Repairs (2)
  .ta1ble.  fixes 1 missed, as at ta|ble (two.txt:2)
  ta-ble  as an exception (two.txt:2)

1 of 2 words hyphenated correctly, with 1 pattern and 0 exceptions.
With 2 repairs: 2 of 2 words.
```

Two kinds of mistake are still beyond repair, for you to settle by hand:

- A word that already has an exception, in either file, doesn't get another.
- A word's listings may disagree, as `re-cord` and `rec-ord` do. One exception would apply to them
  all, so a listing gets one only if that spoils no correct gap of another.

## Options and exit codes

    hyphaudit PATTERNS WORDS [EXCEPTIONS] [--left-min N] [--right-min N]
        [--repair FILE [--add-exceptions]]

`--left-min` and `--right-min` set the *margins*, which are the fewest letters before and after a
break. Each is 1 by default. Gaps nearer the ends are ignored, so every finding, and all that this
page says of breaks, is about the other gaps.

| Exit code | Meaning |
|-|-|
| 0 | Every listed word is hyphenated correctly. |
| 1 | There's a wrong or missed break. |
| 2 | The options or the input are bad, or FILE exists. |
| 3 | FILE or the report couldn't all be written. |
| 141 | The report went to a pipe that was closed. |

## Writing the files

- Files are UTF-8, with entries between whitespace and comments after `%`. TeX's `\patterns{…}` and
  `\hyphenation{…}` groups, and its `\endinput`, are understood. Other TeX commands and `^^` escapes
  are refused, and so is a pattern with a `#`, which doesn't begin a comment.
- **If a file has any group, a typesetter may ignore the patterns outside one,** as groff does.
  They're still audited, and `--repair` leaves them where they are, so move them into
  `\patterns{…}`.
- Patterns, words and exceptions are compared character by character as they're written, so **encode
  the list as the typesetter will get its text.** Two encodings of an accented letter are different
  letters, and a combining mark is a letter of its own.
- Case is ignored, but write Turkish or Greek words in lower case.
- A word list with no words is refused, even if there are exceptions. The other two files may be
  empty.
- In the pattern file and the exception file, all that follows `\endinput` is ignored without a
  warning, even a second file that was joined on. A word list is refused if anything but whitespace
  and comments follows one, so that no word is left out.

## Limits

- Margins that leave no gap make every word correct, and the audit passes.
- A mistake that's blamed on a needless exception is beyond repair until that exception is deleted.
- Only `%` begins a comment, so the words after `//` or `;` are read as patterns.
- One word of tens of thousands of letters makes `--repair` very slow.

A list of 500,000 words takes about 10 seconds, and from 250 MB if they're all correct to about 1 GB
if they're all wrong. With `--repair` it takes about 20 seconds for 40,000 mistakes, and a minute
and 1.5 GB for 2.6 million. `--add-exceptions` adds about a second.

## What you can rely on

These promises are proved for every input. They hold for a typesetter that compares letters as
they're written, apart from case, and they say nothing of a word that's neither listed nor excepted.
They're about the entries that were read and what the program concludes from them. Splitting the
files into entries, and wording the report and FILE, are only tested.

- **A pass means that every word is right.** An audit exits with 0 only if the list has a word,
  every entry in it was checked and found correct, and the whole report was written.
- **No mistake is overlooked or made up.** Every wrong or missed break is found once, and no correct
  one is.
- **The blame is right.** The patterns blamed are just those that supply the winning digit at that
  gap, and their counts are true. If an exception applies to the word, it's blamed instead.
- **It's safe to delete as this page advises.** Deleting any or all of the redundant patterns
  changes the breaks of no listed or excepted word. Any needless exceptions can go too, so long as
  none goes without those that it replaced.
- **Each label is earned.** An exception is called needless, or a pattern untested, just when it
  fits the description above. A redundant pattern is never untested, and its example is true. A
  pattern with neither label beats all the others that stay, at some gap of a listed word or of a
  needless exception.
- **Repairs do no harm.** Adding any or all of them never turns a correct gap of a trusted word into
  a mistake, even after those deletions. No new pattern has the letters and dots of another pattern,
  which TeX would refuse.
- **Repairs do what the report says.** With all of them added, the mistakes left are just those
  beyond repair. An audit with the same words, exceptions and margins then calls no repair
  redundant, untested or needless. It isn't proved that no pattern could fix what's left.
- **Exceptions finish the job.** With `--add-exceptions`, a word keeps a mistake only if it had an
  exception or its listings disagree. The option never changes which patterns are added.
- **Your files are safe.** The program only reads files, or saves a new one by a call of Stet's that
  refuses a name that exists. It saves only with `--repair`, and only once the input is accepted.
- **A failure is never taken for a result.** Refused input or a FILE that exists gives 2, and a FILE
  that can't be written gives 3, with no report. A lost report gives 3 or 141. Otherwise an audit
  gives 0 if every listed word is correct, and 1 if not.

Nothing proves that a run finishes. Indexes and sums are checked as it runs, and a failed check
stops the program. The proofs take Stet's Unicode tables as given.

## What's only tested

- **Reading the files.** It's proved that only a malformed pattern or word is refused as one, and
  that each accepted entry is read once, with its letters, digits, dots and hyphens where they were
  written. Finding the entries and their lines among whitespace, comments and byte-order marks is
  only tested. So are which commands and braces are accepted where, which characters beyond ASCII a
  word may have, and which fault is reported first.
- **Passing on the input.** Tests show that the audit gets the patterns, the margins and both files'
  exceptions, and that the exception file's override the pattern file's.
- **What's printed.** Tests check the error messages, the totals, and that each finding is printed
  under the right heading. The whole report is compared with a slow model's on generated languages,
  and one test follows a printed report's advice on 25,000 patterns.
- **Two exit codes.** Tests show that a bad option gives 2, and that a closed pipe gives 141.
- **Which repairs are chosen.** That `--repair` finds any new pattern at all is only tested. So are
  the choice among patterns and among listings, and the repairs' order, counts and examples. These
  are compared with the slow model's too.
- **FILE's text.** Tests show that it keeps the original's text, and that each repair is read back
  as it was meant, with lists of up to 500,000 words.
- **What a typesetter makes of FILE.** A model of groff and TeX reads generated files, and finds
  each repair and all that it found before. One test tries the real groff, but none runs TeX itself.
- **Saving when things go wrong.** Tests show that FILE gets the name given, that it's whole or
  absent after a full disk, a kill or a power loss, and that only one of two runs at once saves it.

## Changing the program

NOTES.md has the rules that a change has to keep. To check one, run `stet prove --thorough` and then
`stet test --thorough --scripts`.

The claims begin in src/main.stet, src/source.stet, src/audit.stet and src/repairs.stet. Their terms
are defined in src/notation.stet, src/meaning.stet, src/pruning.stet, src/safety.stet,
src/outcome.stet and src/exception_outcome.stet. A module's tests are beside it, those of the whole
command are in src/command/, and the scripts in test/ try the built program.
