"""A made-up language of a real one's size, for the scripts."""
import random

PATTERN_COUNT = 25_000
LONGEST_FRAGMENT = 6

rng = random.Random(1)


def make_word():
    syllables = rng.randint(2, 7)
    return "".join(rng.choice("bdfgklmnprstß") + rng.choice("aeiouä") for _ in range(syllables))


def make_patterns():
    """Returns a map from each fragment to the position and value of its one digit."""
    patterns = {}
    while len(patterns) < PATTERN_COUNT:
        dotted = f".{make_word()}."
        start = rng.randrange(len(dotted) - 1)
        fragment = dotted[start : start + rng.randint(2, LONGEST_FRAGMENT)]
        patterns[fragment] = (rng.randrange(1, len(fragment)), rng.randint(1, 5))
    return patterns


def hyphenate(word, patterns):
    dotted = f".{word}."
    digits = [0] * len(dotted)
    for start in range(len(dotted)):
        for size in range(2, LONGEST_FRAGMENT + 1):
            at, digit = patterns.get(dotted[start : start + size], (0, 0))
            digits[start + at] = max(digits[start + at], digit)
    return word[0] + "".join("-" * (digit % 2) + c for digit, c in zip(digits[2:], word[1:]))


def written(patterns):
    return [f"{fragment[:at]}{digit}{fragment[at:]}" for fragment, (at, digit) in patterns.items()]
