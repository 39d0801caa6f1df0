# hyphaudit

Runs a language's hyphenation patterns and exceptions over a trusted word list. It reports wrong
and missed breaks with the patterns responsible, needless exceptions, redundant patterns and
untested patterns.

    stet build -o tmp/hyphaudit
    cd example
    ../tmp/hyphaudit patterns.txt words.txt exceptions.txt

That prints:

```
Wrong breaks (1)
  words.txt:2: ta-ble  at tab|le, 1 from b1l (patterns.txt:3)

Missed breaks (1)
  words.txt:4: pa-per  at pa|per, no pattern has a digit there

Patterns responsible (1)
  patterns.txt:3: b1l  1 wrong, 0 missed

Needless exceptions (1)
  exceptions.txt:1: ex-am-ple  the patterns give the same breaks

Redundant patterns (3)
  patterns.txt:2: 1na  always overruled or tied, as at hyphe|nation by 2 from he2n (patterns.txt:2)
  patterns.txt:2: n2at  always overruled or tied, as at hyphen|ation by 5 from hen5at (patterns.txt:2)
  patterns.txt:2: 1tio  always overruled or tied, as at hyphena|tion by 4 from hena4 (patterns.txt:2)

Untested patterns (1)
  patterns.txt:5: z1z  matches no listed word

3 of 5 words hyphenated correctly, with 14 patterns and 2 exceptions.
```

## Usage

    hyphaudit PATTERNS WORDS [EXCEPTIONS] [--left-min N] [--right-min N]

- Files are UTF-8, with entries between whitespace and comments after `%`. TeX's `\patterns{…}`,
  `\hyphenation{…}` and `\endinput` are understood. Other TeX commands and `^^` escapes are refused.
- In a pattern, a dot stands for the word's start or end. In a word, a hyphen marks each break.
- `--left-min` and `--right-min` are the fewest letters before and after a break, 1 by default. Gaps
  nearer the ends are ignored, so every finding, and all that's said below, is about the other gaps.
- The exit code is 0 if every word is hyphenated correctly, 1 if there's a wrong or missed break,
  and 2 for bad input.

The redundant patterns can be deleted together, and the needless exceptions with them. Do that
before you edit other patterns, or audit again. If you delete only some of the needless exceptions,
start with those marked "replaced". Don't delete untested patterns: the list says nothing about them.

## What's proved

For any patterns, words and exceptions, once they've been read:

- The highest matching digit wins at each gap, and only an odd one allows a break.
- Every wrong or missed break is found, and no correct one is.
- The patterns blamed are just those that supply the winning digit at that gap. If an exception
  applies to the word, it's blamed instead.
- Removing any or all of the redundant patterns changes the breaks of no listed or excepted word,
  even if all the needless exceptions go too.
- No redundant pattern is overlooked: each tested pattern that stays beats all the others that stay,
  at some gap of a listed or excepted word.
- An exception is needless just when a later one replaces it, or the patterns give the same breaks.
- A pattern that matches no listed word is untested, and never redundant. The only other untested
  patterns are those with no digit where a listed word could break.

src/meaning.stet defines these terms, and the claims begin in src/audit.stet.

## What's only tested

Reading the files, ignoring case, counting each pattern's mistakes, the report's text (including the
example beside a redundant pattern) and the exit codes. Indexes and sums are checked at run time.
Tests also compare the audit with a slow model, and test/large.py prunes 25,000 patterns by the
printed report. A list of 500,000 words takes under 10 seconds and 1 GB.
