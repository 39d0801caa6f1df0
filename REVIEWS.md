# Reviews

## 2027-01-08, of a863d41

One small bug, and none in the audit or the repairs themselves.

### What was tried

- 43,000 generated cases against a model written for this review. The whole report, the exit code,
  FILE's entries and a second audit of FILE all agreed. The cases had ties, nines, margins, listings
  that disagree, capitals, combining marks, several TeX groups, commands inside comments, byte-order
  marks and mixed line ends.
- 134,000 Unicode letters and marks, each repaired and read back from FILE.
- Links, pipes, a slow pipe, odd file names, swapped arguments, the largest margins, and a closed or
  full output. A group cut short, the report as a word list, and FILE repaired again.
- A pattern file replaced during a run, FILE created during a run, and four runs saving one FILE.
- 500,000 words: correct, hyphenated at random, all on one line, all the same word, and all
  exceptions too. The slowest was the random list with `--repair --add-exceptions`, at 70 s and
  1.9 GB. A single made-up word of about 36,000 letters was stopped after 200 s of repairing, but no
  real list has one.

### Bug: a `#` comment can act as a pattern

Input: the word list `pub-lic`, and this pattern file.

    # b1l is for public
    b1l

Right answer: NOTES.md says that a `#` comment is always untested. So nothing in line 1 applies, and
line 2 isn't redundant, since it's the only pattern that breaks the word.

The program applied the comment's `b1l`, and called the real one redundant:

    Redundant patterns (1)
      p:2: b1l  always overruled or tied, as at pub|lic by 1 from b1l (p:1)

Someone who deletes line 2, and later tidies the comment away, loses the break. With line 1 alone,
the audit passes with exit code 0. It's minor: `#` itself is listed as untested, and README.md
promises only `%` comments, so it may be NOTES.md that promises too much.

### For the owner to decide

README.md or NOTES.md names each of these gaps. Each was tried, and could hurt a user.

1. **Should entries after `\endinput` get a warning?** Join two TeX word lists, the first with
   `pub-lic` and `\endinput`, and the second with `ta-ble`. Under `b1l` the answer is "1 of 1 word"
   and exit code 0, though `ta-ble` is broken wrongly. A word is lost as quietly after a comment that
   ends only in U+2028.
2. **Should the report warn that its advice can spoil unlisted words?** Only README.md does. With the
   patterns `pub1l b1l` and the list `pub-lic`, it's the general `b1l` that's called redundant. With
   no patterns, `ba-con la-dy ta-ble` gets the one repair `a1`, which gives `ca-t`.
3. **Should repairs spare the gaps that the margins hide?** Add `ant` to that last list, and give
   `--left-min 2`. The report promises "4 of 4 words", but with a margin of 1, FILE gives `a-nt`.
4. **Should an audit pass if the margins leave no gap?** With `--left-min 23`, a slip for 2 and 3,
   `b1l` and `ta-ble` give "1 of 1 word hyphenated correctly" and exit code 0.
5. **Should Greek or Turkish capitals get a warning?** `ΛΟ-ΓΟΣ` under `ο1γος` gets a false missed
   break, and `--repair` then saves `.λο1γοσ.`, which doesn't match the real word `λογος`. Likewise
   `I-ŞIK` under `ı1ş` gets `.i1şik.`.
6. **Should a word whose listings disagree get an exception?** This is NOTES.md's open question.
   Under `e1c c1o`, `re-cord` and `rec-ord` get none and both stay wrong. The ticket, as written,
   gives the first one.
7. **Should a mistake be "beyond repair" if its exception is needless?** With `b1l`, the listing
   `ta-ble` and the exception `tab-le`, the report says both. It doesn't say that the word can be
   repaired once that exception is deleted.
8. **Should a comment join lines, as in TeX?** `b1%` with `l` on the next line is TeX's `b1l`. It's
   audited as `b1` and `l`, so the findings are about patterns that the typesetter doesn't have.

Not tried: on a disk with neither hard links nor a rename that refuses to replace, such as some
shared folders, `stet doc io.save_new` says that a file which another program has just created could
be replaced.

## 2027-01-08, of a1e43a7

No new bug. This review looked where the last one didn't: at real pattern files, and at what a real
typesetter makes of FILE. That found one serious gap, number 9 below, where the program does as the
ticket says.

### What was tried

- The English, German, French and Czech TeX patterns that come with groff, on 19,000 to 39,000 real
  words each. Each list was hyphenated by other patterns, exceptions or margins, to give it mistakes.
  A model written for this review agreed on the mistakes, on deleting by the printed report, on
  keeping a random half of the repairs, and on FILE. A second `--repair` of FILE added nothing.
- groff 1.22.4 as the typesetter, at each of 104,022 gaps in 30,698 English words. It agreed with the
  report for the original patterns, the pruned ones and FILE, except as in 9 and 10. There was no TeX
  to try.
- Forty command lines, with repeated, joined and misspelled options, and FILE names that are very
  long, aren't UTF-8 or lead nowhere.
- Four signals at each of three steps of saving, and a run after each. Disk errors, a quota, a size
  limit, and a file, link, folder or pipe at the temporary file's name. FILE was always whole or absent.
- 469,000 repeated patterns, 200,000 whole-word patterns, 23,000 groups, and 100,000 listings of one
  word that disagree. Time grows in step with the list: with `--repair --add-exceptions`, 375,000
  long compounds took 43 s, and 3 million took 390 s.

### For the owner to decide

These follow on from the last review's eight.

9. **Should `--add-exceptions` put a `\hyphenation` group in a plain list of patterns?** groff reads a
   plain list, but ignores all of it once the file has that group. Take the ticket's own example,
   `b9l` with `pub-lic` and `ta-ble`. groff gives `pub-lic` with the original, and no break with FILE,
   though FILE's audit says "2 of 2 words" and exits with 0. With the English patterns as a plain
   list, groff has 2,619 mistakes before repair, 110 after `--repair`, and **28,665** with
   `--add-exceptions` too, where the report promises none. With `\patterns{…}` put around FILE's
   patterns by hand, it has none. Nothing warns of this, in the report or in README.md.
10. **Should new patterns go outside any group in a TeX file?** With the pattern file
    `\hyphenation{pro-ject}` and the list `pa-per`, FILE gets a bare `.pa1per.` after the group, as
    NOTES.md says. The report promises "1 of 1 word", but groff ignores the repair.
11. **Should a repair come straight after a comment that touches the last pattern?** This is gap 8,
    but here it's `--repair` that makes the join, in a file that had none. With `pub-lic` and
    `pa-per`, it adds the third line of this:

        \patterns{
        b1l% as in public
        .pa1per.
        }

    By NOTES.md's account of TeX, that's the one pattern `b1l.pa1per.`, so both `b1l` and the repair
    are lost, while FILE's audit passes. groff doesn't join them, so only FILE's text was seen.

A measure for gap 2: with the old German patterns and half of a list in the new spelling, deleting
the 2,023 redundant patterns spoiled 281 of the other 19,631 words, and mended 17. The repairs
spoiled 29, and mended 666.
