import ./model { Language, has_hyphen }
import ./model_repairs { Job, Slip }
import ./samples { Sample, inputs_of, pruned }

fn plan_for(language: Language, words: [Text]) -> Plan {
  inputs = inputs_of(language, words)
  plan(inputs, audit.run(inputs))
}

fn language_of(patterns: Str) -> Language {
  Language { patterns: [patterns], exceptions: [], left: 1, right: 1 }
}

fn Plan.texts(self) -> List<Text> { @repairs.map(repair => repair.pattern.text) }

fn slips_of(by_word: [List<Mistake>]) -> List<Slip> {
  var slips = List<Slip>()
  for word, found in by_word {
    slips.append(found.map(mistake => Slip { word, gap: mistake.gap }))
  }

  slips
}

test "a repair is dropped if later ones fix all its mistakes" {
  expect plan_for(language_of(""), ["c-a a-a c-c b-c"]).texts() == ["1a.", "1c."]
}

test "the repairs that fix most come first, and equals in the order chosen" {
  expect plan_for(language_of(""), ["x-y ta-ble ca-ble c-d"]).texts()
    == ["a1ble.", ".x1y.", ".c1d."]
}

test "a repair with a higher digit can take the place of an earlier one" {
  expect plan_for(language_of("ca2"), ["a-b ca-b"]).texts() == ["a3b."]
}

test "the repairs, and the mistakes beyond repair, are the model's" (sample: Sample) {
  job = Job { language: sample.language(), words: sample.word_list() }
  found = plan_for(job.language, job.words)
  expected = job.repairs()
  expect found.texts() == expected.map(repair => repair.text)
  expect slips_of(found.beyond_repair) == job.beyond_repair(expected)
}

test "no choice of the repairs spoils a trusted word, before or after pruning" (
  sample: Sample,
  left_out: List<u8>,
) {
  job = Job { language: sample.language(), words: sample.word_list() }
  var added = plan_for(job.language, job.words).texts()
  for pick in left_out.first_items(3) {
    if not added.is_empty() { _ = added.remove(Int(pick) % added.size) }
  }

  findings = audit.run(inputs_of(job.language, job.words))
  for base in [job.language, pruned(job.language, findings)] {
    repaired = Language { ..base, patterns: base.patterns + added }
    for word in job.trusted() {
      (before, after) = (job.language.breaks(word), repaired.breaks(word))
      for gap in repaired.gaps(word) {
        expect after.has(gap) == before.has(gap) or after.has(gap) == has_hyphen(word, gap)
      }
    }
  }
}

test "a second audit finds just what's beyond repair, and needs every repair" (sample: Sample) {
  (language, words) = (sample.language(), sample.word_list())
  found = plan_for(language, words)
  repaired = Language { ..language, patterns: language.patterns + found.texts() }
  second = audit.run(inputs_of(repaired, words))
  expect slips_of(second.mistakes) == slips_of(found.beyond_repair)
  for id in language.patterns.size..repaired.patterns.size {
    expect not second.is_redundant[id] and second.coverage[id] is :tested(_, _)
  }
}
