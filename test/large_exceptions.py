#!/usr/bin/env python3
"""Finishes a repair of 500,000 words with the built program, $PROGRAM, and audits the result."""
import time

from language import make_word
from program import has_promised_total, read_lines, run, section, write_lines

WORD_COUNT = 400_000
REPEAT_COUNT = 100_000

# No pattern can undo a 9, so each word with an "a" before its last letter needs an exception. So
# would the word that's repeated, but its last listing disagrees with all the others.
words = [make_word() for _ in range(WORD_COUNT)] + ["ax"] * (REPEAT_COUNT - 1) + ["a-x"]
write_lines("patterns", ["a9", ""])
write_lines("words", words)

start = time.monotonic()
first = run("patterns", "words", "--repair", "repaired", "--add-exceptions", exit_code=1)
seconds = time.monotonic() - start
added = [line.split()[0] for line in section(first, "Repairs")]
left = section(first, "Beyond repair")
print(f"{len(added)} exceptions, {len(left)} left, {seconds:.0f} s")
assert added == list(dict.fromkeys(word for word in words[:WORD_COUNT] if "a" in word[:-1]))
assert len(left) == REPEAT_COUNT - 1 and all(line.endswith(": ax  at a|x") for line in left)
assert seconds < 60

assert read_lines("repaired") == ["\\patterns{", "a9", "}", "\\hyphenation{", *added, "}"]

second = run("repaired", "words", exit_code=1)
assert [line.split(",")[0] for line in section(second, "Wrong breaks")] == left
assert not section(second, "Missed breaks") and not section(second, "Needless exceptions")
assert has_promised_total(second, first)
