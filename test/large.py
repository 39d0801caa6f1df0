#!/usr/bin/env python3
"""Audits a made-up language of a real one's size with the built program, $PROGRAM.

It then deletes what the report says can go, and checks that no word's breaks have changed.
An optional argument sets the number of words.
"""
import sys

from language import hyphenate, make_patterns, make_word, written
from program import run, section, write_lines

WORD_COUNT = int(sys.argv[1]) if len(sys.argv) > 1 else 50_000
EXCEPTION_COUNT = 1_000


def audit(**files):
    """Returns the report, after checking that it found every word to be correct."""
    for name, entries in files.items():
        write_lines(name, entries)
    report = run(*files, exit_code=0)
    assert report.splitlines()[-1].startswith(f"{WORD_COUNT:,} of {WORD_COUNT:,} words")
    return report


def without_section(entries, report, title):
    named = {int(line.split(":")[1]) for line in section(report, title)}
    assert named
    return [entry for line, entry in enumerate(entries, 1) if line not in named]


table = make_patterns()
patterns = written(table)
words = [hyphenate(make_word(), table) for _ in range(WORD_COUNT)]
exceptions = words[:EXCEPTION_COUNT]

first = audit(patterns=patterns, words=words, exceptions=exceptions)
assert without_section(exceptions, first, "Needless exceptions") == []

second = audit(patterns=without_section(patterns, first, "Redundant patterns"), words=words)
assert "Redundant patterns" not in second
