import ./model { Language }
import ./report
import ./samples { Sample, inputs_of, pruned }

test "the mistakes are the model's, each once and in order" (sample: Sample) {
  language = sample.language()
  findings = run(inputs_of(language, sample.word_list()))
  for index, word in sample.word_list() {
    breaks = language.breaks(word)
    expected = language.gaps(word)
      .filter(gap => breaks.has(gap) != model.has_hyphen(word, gap))
      .map(gap => if breaks.has(gap) { "wrong {gap}" } else { "missed {gap}" })
    expect findings.mistakes[index].map(found => "{found.kind.name} {found.gap}") == expected
  }
}

test "the unmatched patterns are the model's, and none is redundant" (sample: Sample) {
  words = sample.word_list()
  findings = run(inputs_of(sample.language(), words))
  for id, pattern in sample.language().patterns {
    is_unmatched = words.all(word => model.digit(pattern, word, 0) is none)
    expect (findings.coverage[id] is :unmatched) == is_unmatched
    expect not (is_unmatched and findings.is_redundant[id])
  }
}

test "pruning changes the breaks of no listed or excepted word" (sample: Sample) {
  language = sample.language()
  words = sample.word_list()
  kept = pruned(language, run(inputs_of(language, words)))
  for word in words + language.exceptions { expect kept.breaks(word) == language.breaks(word) }
}

test "needless exceptions can go one at a time, but only if the replaced ones go first" {
  language = Language { patterns: ["a1"], exceptions: ["ab", "a-b"], left: 1, right: 1 }
  expect run(inputs_of(language, ["a-b"])).needs == [:replaced(1), :same_as_patterns]
  expect Language { ..language, exceptions: ["a-b"] }.breaks("ab") == [1]
  expect Language { ..language, exceptions: [] }.breaks("ab") == [1]
  expect Language { ..language, exceptions: ["ab"] }.breaks("ab").is_empty()
}

test "after pruning, only a newly tested pattern can be redundant" (sample: Sample) {
  language = sample.language()
  var words = sample.word_list()
  first = run(inputs_of(language, words))

  // Needless exceptions move to the word list, as the report advises.
  for id, exception in language.exceptions {
    if first.needs[id] is :same_as_patterns { words.push(exception) }
  }

  kept = pruned(language, first)
  second = run(inputs_of(kept, words))
  for id, pattern in kept.patterns {
    first_id = language.patterns.find(pattern) else panic("pruning adds no pattern")
    expect not (second.is_redundant[id] and first.coverage[first_id] is :tested(_, _))
  }
}

// The entries that are left after deleting the lines that a section of the report names.
fn without_section(entries: [Text], printed: Str, title: Str) -> List<Text> {
  section = printed.split_text("\n\n").first_where(part => part.starts_with(title)) else ""
  var kept = List<Text>()
  for index, entry in entries {
    if not section.contains(":{index + 1}: {entry}  ") { kept.push(entry) }
  }

  kept
}

test "the report names just the entries that can be pruned" (sample: Sample) {
  language = sample.language()
  inputs = inputs_of(language, sample.word_list())
  findings = run(inputs)
  printed = report.text(inputs, findings, none)
  kept = pruned(language, findings)
  expect without_section(language.patterns, printed, "Redundant patterns") == kept.patterns
  expect without_section(language.exceptions, printed, "Needless exceptions") == kept.exceptions
}
