// The command's whole answer is compared with the slow model's, on generated languages.
import server/scenarios { read_file, run_command }
import ../main { Files, refusal, with_files }
import ../model { Language }
import ../model_repairs { Job }
import ../model_report
import ../samples { Sample, Stubborn }

table Mode       | options: Str {
  audit          | ""
  repair         | "--repair new"
  add_exceptions | "--repair new --add-exceptions"
}

fn ended_lines(entries: [Text]) -> Text { entries.map(entry => "{entry}\n").join("") }

// The repaired file that the model expects, for a plain list of patterns.
fn expected_file(job: Job, mode: Mode) -> Text? {
  if mode is :audit { return none }
  choices = job.new_patterns()
  patterns = ended_lines(job.language.patterns + choices.map(choice => choice.text))
  excepted = if mode is :add_exceptions { job.new_exceptions(choices) } else { [] }
  if excepted.is_empty() { return patterns }
  exceptions = ended_lines(excepted.map(index => job.words[index]))
  "\\patterns\{\n{patterns}}\n\\hyphenation\{\n{exceptions}}\n"
}

fn expect_the_models_answer(language: Language, words: [Text], mode: Mode) {
  model = model_report.Audit { language, words }

  // The last line is left open for an audit, and ended where the repairs will follow it.
  patterns = if mode is :audit {
    language.patterns.join("\n")
  } else {
    ended_lines(language.patterns)
  }

  files: Files = [("p", patterns), ("w", words.join("\n")), ("e", language.exceptions.join("\n"))]

  with_files(files, () => {
    margins = "--left-min {language.left} --right-min {language.right}"
    run = run_command("p w e {margins} {mode.options}")
    if words.is_empty() {
      expect run == refusal("w: the word list has no words") and read_file("new") is none
      return
    }

    expect run.exit_code == if words.all(word => model.is_correct(word)) { 0 } else { 1 }

    expected = if mode is :audit {
      model.lines()
    } else {
      model.lines_with_repairs(adds_exceptions: mode is :add_exceptions)
    }

    expect run.stdout.lines().size == expected.size
    for at, line in run.stdout.lines() { expect expected[at].any(choice => choice == line) }
    expect read_file("new") == expected_file(Job { language, words }, mode)
  })
}

test "the whole report and the exit code are the model's" (sample: Sample) with scenarios {
  expect_the_models_answer(sample.language(), sample.word_list(), :audit)
}

test "the whole report with repairs, and the file, are the model's" (sample: Sample)
    with scenarios {
  expect_the_models_answer(sample.language(), sample.word_list(), :repair)
}

test "the whole report with new exceptions, and the file, are the model's" (sample: Stubborn)
    with scenarios {
  expect_the_models_answer(sample.language(), sample.word_list(), :add_exceptions)
}
