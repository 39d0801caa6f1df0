#!/usr/bin/env python3
"""Repairs 40,000 mistakes in 500,000 words with the built program, $PROGRAM, and audits the result."""
import os
import re
import subprocess
import time

from language import hyphenate, make_patterns, make_word, rng, written

WORD_COUNT = 500_000
LOST_PATTERN_COUNT = 200
IRREGULAR_WORD_COUNT = 38_000


def irregular(word):
    """Adds or removes one break."""
    gap = rng.choice([at for at in range(1, len(word)) if word[at] != "-"])
    return word[: gap - 1] + word[gap:] if word[gap - 1] == "-" else f"{word[:gap]}-{word[gap:]}"


def run(*args):
    done = subprocess.run([os.environ["PROGRAM"], *args], stdout=subprocess.PIPE, encoding="utf-8")
    assert done.returncode == 1
    return done.stdout


def section(report, title):
    parts = [part.splitlines() for part in report.split("\n\n") if part.startswith(title)]
    return [line.strip() for part in parts for line in part[1:]]


def mistakes(report):
    lines = section(report, "Wrong breaks") + section(report, "Missed breaks")
    return sorted(line.split(",")[0] for line in lines)


# Some mistakes are common to many words, as a pattern is missing, and some are a word's own.
table = make_patterns()
words = [hyphenate(make_word(), table) for _ in range(WORD_COUNT)]
for index in rng.sample(range(WORD_COUNT), IRREGULAR_WORD_COUNT):
    words[index] = irregular(words[index])
patterns = written(table)[:-LOST_PATTERN_COUNT]
with open("patterns", "w", encoding="utf-8") as file:
    file.write("\\patterns{\n" + "\n".join(patterns) + "\n}\n")
with open("words", "w", encoding="utf-8") as file:
    file.write("\n".join(words))

start = time.monotonic()
first = run("patterns", "words", "--repair", "repaired")
seconds = time.monotonic() - start
repairs = [line.split()[0] for line in section(first, "Repairs")]
left = section(first, "Beyond repair")
print(f"{len(mistakes(first))} mistakes, {len(repairs)} repairs, {len(left)} left, {seconds:.0f} s")
assert len(mistakes(first)) >= 40_000 and 0 < len(left) < len(mistakes(first)) / 2
assert seconds < 60

with open("repaired", encoding="utf-8") as file:
    assert file.read().splitlines() == ["\\patterns{", *patterns, *repairs, "}"]
assert len({re.sub(r"\d", "", text) for text in patterns + repairs}) == len(patterns + repairs)

second = run("repaired", "words")
assert mistakes(second) == sorted(left)
assert second.splitlines()[-1].startswith(first.splitlines()[-1].split(": ")[1].rstrip("."))
idle = section(second, "Redundant patterns") + section(second, "Untested patterns")
assert not {line.split()[1] for line in idle} & set(repairs)
