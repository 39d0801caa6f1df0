import ./model { Language, has_hyphen }
import ./model_repairs { Job, Slip, spoils }
import ./samples { Sample, Stubborn, inputs_of, pruned }

fn plan_for(language: Language, words: [Text], adds_exceptions: Bool = false) -> Plan {
  inputs = inputs_of(language, words)
  plan(inputs, audit.run(inputs), adds_exceptions)
}

fn language_of(patterns: Str) -> Language {
  Language { patterns: [patterns], exceptions: [], left: 1, right: 1 }
}

fn Plan.pattern_texts(self) -> List<Text> { @patterns.map(choice => choice.pattern.text) }

fn Plan.exception_texts(self) -> List<Text> { @exceptions.map(word => word.text) }

fn slips_of(by_word: [List<Mistake>]) -> List<Slip> {
  var slips = List<Slip>()
  for word, found in by_word {
    slips.append(found.map(mistake => Slip { word, gap: mistake.gap }))
  }

  slips
}

test "a repair is dropped if later ones fix all its mistakes" {
  expect plan_for(language_of(""), ["c-a a-a c-c b-c"]).pattern_texts() == ["1a.", "1c."]
}

test "the repairs that fix most come first, and equals in the order chosen" {
  expect plan_for(language_of(""), ["x-y ta-ble ca-ble c-d"]).pattern_texts()
    == ["a1ble.", ".x1y.", ".c1d."]
}

test "a repair with a higher digit can take the place of an earlier one" {
  expect plan_for(language_of("ca2"), ["a-b ca-b"]).pattern_texts() == ["a3b."]
}

test "the repairs, and the mistakes beyond repair, are the model's" (sample: Sample) {
  job = Job { language: sample.language(), words: sample.word_list() }
  found = plan_for(job.language, job.words)
  expected = job.new_patterns()
  expect found.pattern_texts() == expected.map(choice => choice.text)
  expect slips_of(found.beyond_repair) == job.beyond_repair(expected)
}

fn Plan.exception_names(self) -> List<Text> { @exceptions.map(word => "{word.text} {word.place}") }

fn plan_with_exceptions(patterns: Str, words: [Text]) -> Plan {
  plan_for(language_of(patterns), words, adds_exceptions: true)
}

test "a word gets one exception, spelled as it's first listed, and only on request" {
  words: List<Text> = ["pub-lic", "Ta-ble", "blue", "ta-ble"]
  expect plan_with_exceptions("b9l", words).exception_names() == ["Ta-ble w:2", "blue w:3"]
  expect plan_with_exceptions("b9l", words).correct_word_count() == 4
  expect plan_for(language_of("b9l"), words).exceptions.is_empty()
}

test "a listing gets no exception if that would spoil another listing" {
  words: List<Text> = each(["re-cord", "rec-ord"], ["re-cord", "Record"], ["record", "re-cord"])
  expect plan_with_exceptions("", words) == plan_for(language_of(""), words)
}

test "of listings that disagree, one that spoils no other gets the exception" {
  found = plan_with_exceptions("b9l", ["ta-ble", "table"])
  expect found.exception_names() == ["table w:2"]
  expect slips_of(found.beyond_repair) == [Slip { word: 0, gap: 2 }]
}

test "listings that disagree only outside the margins get the first one's exception" {
  found = plan_for(Language { ..language_of("b9l"), left: 2 }, ["t-able", "table"], true)
  expect found.exception_names() == ["t-able w:1"] and found.correct_word_count() == 2
}

test "a word that has an exception gets none, even if that one is needless" {
  language = Language { ..language_of("b9l"), exceptions: [each("B-lue", "bl-ue")] }
  expect plan_for(language, ["blue"], true) == plan_for(language, ["blue"], false)
}

fn expect_the_models_exceptions(job: Job) {
  found = plan_for(job.language, job.words, adds_exceptions: true)
  expect found.patterns == plan_for(job.language, job.words).patterns

  choices = job.new_patterns()
  excepted = job.new_exceptions(choices)
  expect found.exception_names() == excepted.map(index => "{job.words[index]} w:{index + 1}")
  expect slips_of(found.beyond_repair) == job.left_after(choices, excepted)
}

test "the exceptions and what they leave are the model's, and the patterns don't change" (
  sample: Stubborn,
) {
  expect_the_models_exceptions(Job { language: sample.language(), words: sample.word_list() })
}

// Generated lists seldom have listings that disagree and also share a mistake.
test "however three listings of a word are hyphenated, the exceptions are the model's" {
  ways: List<Text> = ["abcd", "abc-d", "ab-cd", "ab-c-d", "a-bcd", "a-bc-d", "a-b-cd", "a-b-c-d"]
  language = language_of(each("a9", "a9b9c1"))
  expect_the_models_exceptions(Job { language, words: [each(ways), each(ways), each(ways)] })
}

fn expect_nothing_spoiled(job: Job, new_patterns: [Text], new_exceptions: [Text]) {
  findings = audit.run(inputs_of(job.language, job.words))
  for base in [job.language, pruned(job.language, findings)] {
    repaired = Language {
      ..base,
      patterns: base.patterns + new_patterns,
      exceptions: base.exceptions + new_exceptions,
    }

    expect not job.trusted().any(word => spoils(job.language, repaired, word))
  }
}

test "no choice of the new patterns spoils a trusted word, before or after pruning" (
  sample: Sample,
  left_out: List<u8>,
) {
  job = Job { language: sample.language(), words: sample.word_list() }
  var added = plan_for(job.language, job.words).pattern_texts()
  for pick in left_out.first_items(3) {
    if not added.is_empty() { _ = added.remove(Int(pick) % added.size) }
  }

  expect_nothing_spoiled(job, added, [])
}

test "the exceptions spoil no trusted word, with or without the new patterns and pruning" (
  sample: Stubborn,
) {
  job = Job { language: sample.language(), words: sample.word_list() }
  found = plan_for(job.language, job.words, adds_exceptions: true)
  expect_nothing_spoiled(job, [], found.exception_texts())
  expect_nothing_spoiled(job, found.pattern_texts(), found.exception_texts())
}

// A second audit finds just what's beyond repair, and needs every repair.
fn expect_a_second_audit_to_agree(language: Language, words: [Text], adds_exceptions: Bool) {
  found = plan_for(language, words, adds_exceptions)
  repaired = Language {
    ..language,
    patterns: language.patterns + found.pattern_texts(),
    exceptions: found.exception_texts() + language.exceptions,
  }

  second = audit.run(inputs_of(repaired, words))
  expect slips_of(second.mistakes) == slips_of(found.beyond_repair)
  expect second.needs[..found.exceptions.size].all(need => need is :needed)
  for id in language.patterns.size..repaired.patterns.size {
    expect not second.is_redundant[id] and second.coverage[id] is :tested(_, _)
  }
}

test "a second audit agrees with a plan of new patterns" (sample: Sample) {
  expect_a_second_audit_to_agree(sample.language(), sample.word_list(), adds_exceptions: false)
}

test "a second audit agrees with a plan that has new exceptions too" (sample: Stubborn) {
  expect_a_second_audit_to_agree(sample.language(), sample.word_list(), adds_exceptions: true)
}
