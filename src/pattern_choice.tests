import ./model { Language }
import ./model_repairs { Job }
import ./samples { Sample, inputs_of }

fn choose_for(language: Language, words: [Text]) -> List<NewPattern> {
  inputs = inputs_of(language, words)
  choose_patterns(inputs, audit.run(inputs))
}

fn chosen(patterns: Str, words: Str, exceptions: Str = "") -> List<Text> {
  language = Language { patterns: [patterns], exceptions: [exceptions], left: 1, right: 1 }
  choose_for(language, [words]).map(choice => "{choice.pattern.text} {choice.fix_count}")
}

test "the candidate that fixes most is chosen, and a mistake that it fixes is skipped" {
  expect chosen("", "ta-ble ca-ble") == ["a1ble. 2"]
}

test "of equals the longest is chosen, and then the one that begins first" {
  expect chosen("", "under-standing") == [".under1st 1"]
}

test "a mistake counts even if an earlier repair fixes it" {
  expect chosen("", "c-a a-a c-c") == [".c1 2", "1a. 2"]
}

test "a candidate is passed over if a pattern or a repair has its letters and dots" {
  expect chosen(each(".ab.", ".A0B.", "2x .ab2."), "a-b") == [".a1b 1"]
  expect chosen("", "a-b-c") == [".a1bc. 1", ".ab1c 1"]
}

test "an exception is trusted, unless a later one replaces it" {
  expect chosen("", "sing-er ring-er", "fin-ger") == [".sing1er. 1", ".ring1er. 1"]
  expect chosen("", "sing-er ring-er", "fin-ger fing-er") == ["ing1er. 2"]
}

test "nothing is chosen for a winning 9, an exception's mistake or a word that's listed two ways" {
  expect chosen("a9b", "ab").is_empty()
  expect chosen("", "a-b", "ab").is_empty()
  expect chosen("", "a-b ab").is_empty()
}

test "the choices are the model's" (sample: Sample) {
  job = Job { language: sample.language(), words: sample.word_list() }
  found = choose_for(job.language, job.words)
    .map(choice => "{choice.pattern.text} {choice.fix_count} {choice.word} {choice.gap}")
  expect found == job.chosen().map(choice => {
    "{choice.text} {choice.fixes.size} {choice.example.word} {choice.example.gap}"
  })
}
