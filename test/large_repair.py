#!/usr/bin/env python3
"""Repairs 40,000 mistakes in 500,000 words with the built program, $PROGRAM, and audits the result."""
import re
import time

from language import hyphenate, make_patterns, make_word, rng, written
from program import has_promised_total, read_lines, run, section, write_lines

WORD_COUNT = 500_000
LOST_PATTERN_COUNT = 200
IRREGULAR_WORD_COUNT = 38_000


def irregular(word):
    """Adds or removes one break."""
    gap = rng.choice([at for at in range(1, len(word)) if word[at] != "-"])
    return word[: gap - 1] + word[gap:] if word[gap - 1] == "-" else f"{word[:gap]}-{word[gap:]}"


def mistakes(report):
    lines = section(report, "Wrong breaks") + section(report, "Missed breaks")
    return sorted(line.split(",")[0] for line in lines)


# Some mistakes are common to many words, as a pattern is missing, and some are a word's own.
table = make_patterns()
words = [hyphenate(make_word(), table) for _ in range(WORD_COUNT)]
for index in rng.sample(range(WORD_COUNT), IRREGULAR_WORD_COUNT):
    words[index] = irregular(words[index])
patterns = written(table)[:-LOST_PATTERN_COUNT]
write_lines("patterns", ["\\patterns{", *patterns, "}", ""])
write_lines("words", words)

start = time.monotonic()
first = run("patterns", "words", "--repair", "repaired", exit_code=1)
seconds = time.monotonic() - start
repairs = [line.split()[0] for line in section(first, "Repairs")]
left = section(first, "Beyond repair")
print(f"{len(mistakes(first))} mistakes, {len(repairs)} repairs, {len(left)} left, {seconds:.0f} s")
assert len(mistakes(first)) >= 40_000 and 0 < len(left) < len(mistakes(first)) / 2
assert seconds < 60

assert read_lines("repaired") == ["\\patterns{", *patterns, *repairs, "}"]
assert len({re.sub(r"\d", "", text) for text in patterns + repairs}) == len(patterns + repairs)

second = run("repaired", "words", exit_code=1)
assert mistakes(second) == sorted(left)
assert has_promised_total(second, first)
idle = section(second, "Redundant patterns") + section(second, "Untested patterns")
assert not {line.split()[1] for line in idle} & set(repairs)
