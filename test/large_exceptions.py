#!/usr/bin/env python3
"""Finishes a repair of 500,000 words with the built program, $PROGRAM, and audits the result."""
import os
import subprocess
import time

from language import make_word

WORD_COUNT = 400_000
REPEAT_COUNT = 100_000


def run(*args):
    done = subprocess.run([os.environ["PROGRAM"], *args], stdout=subprocess.PIPE, encoding="utf-8")
    assert done.returncode == 1
    return done.stdout


def section(report, title):
    parts = [part.splitlines() for part in report.split("\n\n") if part.startswith(title)]
    return [line.strip() for part in parts for line in part[1:]]


# No pattern can undo a 9, so each word with an "a" before its last letter needs an exception. So
# would the word that's repeated, but its last listing disagrees with all the others.
words = [make_word() for _ in range(WORD_COUNT)] + ["ax"] * (REPEAT_COUNT - 1) + ["a-x"]
with open("patterns", "w", encoding="utf-8") as file:
    file.write("a9\n")
with open("words", "w", encoding="utf-8") as file:
    file.write("\n".join(words))

start = time.monotonic()
first = run("patterns", "words", "--repair", "repaired", "--add-exceptions")
seconds = time.monotonic() - start
added = [line.split()[0] for line in section(first, "Repairs")]
left = section(first, "Beyond repair")
print(f"{len(added)} exceptions, {len(left)} left, {seconds:.0f} s")
assert added == list(dict.fromkeys(word for word in words[:WORD_COUNT] if "a" in word[:-1]))
assert len(left) == REPEAT_COUNT - 1 and all(line.endswith(": ax  at a|x") for line in left)
assert seconds < 60

with open("repaired", encoding="utf-8") as file:
    assert file.read().splitlines() == ["\\patterns{", "a9", "}", "\\hyphenation{", *added, "}"]

second = run("repaired", "words")
assert [line.split(",")[0] for line in section(second, "Wrong breaks")] == left
assert not section(second, "Missed breaks") and not section(second, "Needless exceptions")
assert second.splitlines()[-1].startswith(first.splitlines()[-1].split(": ")[1].rstrip("."))
