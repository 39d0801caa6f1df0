// These tests run the real main on a simulated machine.
import server/scenarios { CommandResult, read_file, run_command, start_command, write_file }
import ./layouts { Run, Separator }
import ./model { Language }
import ./model_repairs { Job }
import ./model_report
import ./samples { Sample, Stubborn }
import ./typesetter { Typesetter }

// The name and the contents of each file that a test begins with.
type Files = [(Str, [u8])]

// Runs a test's commands. By custom p has the patterns, w the words and e the exceptions.
fn with_files(files: Files, scene: fn()) {
  scenarios.run(main, autostart: false, files: files, scene)
}

test "correct patterns get just the summary, and exit with 0" with scenarios {
  with_files([("p", "a1b"), ("w", "ta-ble")], () => {
    expect run_command("p w") == CommandResult {
      stdout: "1 of 1 word hyphenated correctly, with 1 pattern and 0 exceptions.\n",
    }
  })
}

test "mistakes are blamed, the worst pattern comes first, and the exit code is 1" with scenarios {
  first = each("ta-ble", "Ta-ble")
  stdout = """
    Wrong breaks (2)
      w:1: {first}  at tab|le, 1 from b1l (p:2), 1le (p:3)
      w:2: ap-ple  at app|le, 1 from 1le (p:3)

    Missed breaks (2)
      w:1: {first}  at ta|ble, 2 from a2b (p:1)
      w:2: ap-ple  at ap|ple, no pattern has a digit there

    Patterns responsible (3)
      p:3: 1le  2 wrong, 0 missed
      p:1: a2b  0 wrong, 1 missed
      p:2: b1l  1 wrong, 0 missed

    Redundant patterns (1)
      p:2: b1l  always overruled or tied, as at tab|le by 1 from 1le (p:3)

    Untested patterns (1)
      p:4: 1ta  matches, but has no digit where a listed word could break

    0 of 2 words hyphenated correctly, with 4 patterns and 0 exceptions.

    """
  with_files([("p", "a2b\nb1l\n1le\n1ta\n"), ("w", "{first}\nap-ple\n")], () => {
    expect run_command("p w") == CommandResult { exit_code: 1, stdout }
  })
}

test "the exception file overrides the exceptions in the pattern file" with scenarios {
  with_files([("p", `\patterns{a1} \hyphenation{ab-c}`), ("w", "ab-c"), ("e", "abc")], () => {
    expect run_command("p w").exit_code == 0

    run = run_command("p w e")
    expect run.exit_code == 1
    expect run.stdout.contains("w:1: ab-c  at ab|c, from the exception abc (e:1)\n")
    expect not run.stdout.contains("Patterns responsible")
  })
}

test "needless exceptions are listed with their reasons, and aren't mistakes" with scenarios {
  stdout = """
    Needless exceptions (2)
      e:1: tab-le  replaced by ta-ble (e:2)
      e:2: ta-ble  the patterns give the same breaks

    1 of 1 word hyphenated correctly, with 1 pattern and 3 exceptions.

    """
  with_files([("p", "a1b"), ("w", "ta-ble"), ("e", "tab-le\nta-ble\ncrab")], () => {
    expect run_command("p w e") == CommandResult { stdout }
  })
}

test "each of the three reasons for a needless exception has its own words" with scenarios {
  stdout = """
    Needless exceptions (3)
      e:1: tab-le  replaced by ta-ble (e:2)
      e:2: ta-ble  the patterns give the same breaks
      e:3: pro-ject  the patterns give the same breaks; move it to the word list

    Untested patterns (1)
      p:2: o1j  matches no listed word

    1 of 1 word hyphenated correctly, with 2 patterns and 4 exceptions.

    """
  files: Files = [
    ("p", "a1b\no1j\n"),
    ("w", "ta-ble\n"),
    ("e", "tab-le\nta-ble\npro-ject\npa-per\n"),
  ]

  with_files(files, () => { expect run_command("p w e") == CommandResult { stdout } })
}

test "untested patterns are listed, and an exception's word doesn't test one" with scenarios {
  stdout = """
    Untested patterns (2)
      p:2: x1y  matches no listed word
      p:3: 1ta  matches, but has no digit where a listed word could break

    1 of 1 word hyphenated correctly, with 3 patterns and 1 exception.

    """
  with_files([("p", "a1b\nx1y\n1ta"), ("w", "ta-ble"), ("e", "xy")], () => {
    expect run_command("p w e") == CommandResult { stdout }
  })
}

test "a redundant pattern is shown with one that outdoes it and stays" with scenarios {
  stdout = """
    Redundant patterns (2)
      p:1: a2  always overruled or tied, as at ta|ble by 3 from a3b (p:2)
      p:3: 3bl  always overruled or tied, as at ta|ble by 3 from a3b (p:2)

    1 of 1 word hyphenated correctly, with 3 patterns and 0 exceptions.

    """
  with_files([("p", "a2\na3b\n3bl"), ("w", "ta-ble")], () => {
    expect run_command("p w") == CommandResult { stdout }
  })
}

test "an example is from the first word that tests the pattern, outside the margins"
    with scenarios {
  with_files([("p", "a1\na2b"), ("w", "abc abab cab")], () => {
    line = "p:1: a1  always overruled or tied, as at aba|b by 2 from a2b (p:2)\n"
    expect run_command("p w --left-min 2").stdout.contains(line)
  })
}

test "a pattern isn't redundant if it's what makes an exception needless" with scenarios {
  with_files([("p", "a1 a2b"), ("w", "ab"), ("needless", "a-c"), ("needed", "ac")], () => {
    expect run_command("p w needless").stdout.contains("Needless exceptions (1)")
    expect not run_command("p w needless").stdout.contains("Redundant")
    expect run_command("p w needed").stdout.contains("Redundant patterns (1)")
  })
}

test "a needless exception for an unlisted word is to be moved to the list" with scenarios {
  with_files([("p", ".a1a1a .a1"), ("w", "aaa"), ("e", "a-a")], () => {
    advice = "e:1: a-a  the patterns give the same breaks; move it to the word list\n"
    expect run_command("p w e").stdout.contains(advice)

    write_file("w", "aaa a-a")
    expect not run_command("p w").stdout.contains("Redundant")
  })
}

test "each margin hides the gaps at its own end" with scenarios {
  with_files([("p", "a1"), ("w", "abc")], () => {
    expect run_command("p w --left-min 2").exit_code == 0
    expect run_command("p w --right-min 2").exit_code == 1
    expect run_command("p w --right-min 9223372036854775807").exit_code == 0
    expect run_command("p w --left-min 0").exit_code == 2
  })
}

test "margins that leave no gap make every word correct" with scenarios {
  stdout = """
    Untested patterns (1)
      p:1: b1l  matches, but has no digit where a listed word could break

    1 of 1 word hyphenated correctly, with 1 pattern and 0 exceptions.

    """
  with_files([("p", "b1l\n"), ("w", "ta-ble\n")], () => {
    expect run_command("p w --left-min 23") == CommandResult { stdout }
  })
}

// The two look alike, and Unicode's composed form (NFC) turns the first into the second.
const oxia = "\u{1f71}"
const tonos = "\u{3ac}"

test "a pattern in another encoding is untested, and makes no pattern redundant" with scenarios {
  stdout = """
    Untested patterns (1)
      p:1: {oxia}1  matches no listed word

    1 of 1 word hyphenated correctly, with 2 patterns and 0 exceptions.

    """
  with_files([("p", "{oxia}1\n{tonos}1\n"), ("w", "γ{tonos}-λα\n")], () => {
    expect run_command("p w") == CommandResult { stdout }
  })
}

test "a pattern ties only with one in its own encoding, which the example keeps" with scenarios {
  stdout = """
    Redundant patterns (1)
      p:3: {oxia}1  always overruled or tied, as at γ{oxia}|τα by 1 from {oxia}1 (p:2)

    2 of 2 words hyphenated correctly, with 3 patterns and 0 exceptions.

    """
  with_files([("p", "{tonos}1\n{oxia}1\n{oxia}1\n"), ("w", "γ{tonos}-λα\nγ{oxia}-τα\n")], () => {
    expect run_command("p w") == CommandResult { stdout }
  })
}

test "an exception neither applies to nor replaces a word in another encoding" with scenarios {
  stdout = """
    Wrong breaks (1)
      w:2: γ{oxia}-λα  at γ{oxia}λ|α, from the exception γ{oxia}λ-α (e:2)

    Missed breaks (1)
      w:2: γ{oxia}-λα  at γ{oxia}|λα, from the exception γ{oxia}λ-α (e:2)

    1 of 2 words hyphenated correctly, with 0 patterns and 2 exceptions.

    """
  files: Files = [("p", ""), ("w", "γ{tonos}-λα\nγ{oxia}-λα\n"), ("e", "γ{tonos}-λα\nγ{oxia}λ-α\n")]
  with_files(files, () => {
    expect run_command("p w e") == CommandResult { exit_code: 1, stdout }
  })
}

const acute = "\u{301}"

test "a combining mark has a gap before it, and a pattern can match it" with scenarios {
  stdout = """
    Redundant patterns (1)
      p:1: e1  always overruled or tied, as at e|{acute}te{acute} by 2 from 2{acute} (p:2)

    1 of 1 word hyphenated correctly, with 3 patterns and 0 exceptions.

    """
  with_files([("p", "e1\n2{acute}\n{acute}1\n"), ("w", "e{acute}-te{acute}\n")], () => {
    expect run_command("p w") == CommandResult { stdout }
  })
}

test "a combining mark counts towards a margin" with scenarios {
  with_files([("p", "{acute}1t\n"), ("w", "e{acute}-tat\n\u{e9}tat\n")], () => {
    expect run_command("p w --left-min 2 --right-min 2") == CommandResult {
      stdout: "2 of 2 words hyphenated correctly, with 1 pattern and 0 exceptions.\n",
    }
  })
}

test "a capital matches its small letter, but only in the same encoding" with scenarios {
  stdout = """
    Missed breaks (1)
      w:2: E{acute}-TE{acute}  at e{acute}|te{acute}, no pattern has a digit there

    1 of 2 words hyphenated correctly, with 1 pattern and 0 exceptions.

    """
  with_files([("p", "\u{e9}1t\n"), ("w", "\u{c9}-T\u{c9}\nE{acute}-TE{acute}\n")], () => {
    expect run_command("p w") == CommandResult { exit_code: 1, stdout }
  })
}

table Mode       | options: Str {
  audit          | ""
  repair         | "--repair new"
  add_exceptions | "--repair new --add-exceptions"
}

fn ended_lines(entries: [Text]) -> Text { entries.map(entry => "{entry}\n").join("") }

// The repaired file that the model expects, for a plain list of patterns.
fn expected_file(job: Job, mode: Mode) -> Text? {
  if mode is :audit { return none }
  choices = job.new_patterns()
  patterns = ended_lines(job.language.patterns + choices.map(choice => choice.text))
  excepted = if mode is :add_exceptions { job.new_exceptions(choices) } else { [] }
  if excepted.is_empty() { return patterns }
  exceptions = ended_lines(excepted.map(index => job.words[index]))
  "\\patterns\{\n{patterns}}\n\\hyphenation\{\n{exceptions}}\n"
}

fn expect_the_models_answer(language: Language, words: [Text], mode: Mode) {
  model = model_report.Audit { language, words }

  // The last line is left open for an audit, and ended where the repairs will follow it.
  patterns = if mode is :audit {
    language.patterns.join("\n")
  } else {
    ended_lines(language.patterns)
  }

  files: Files = [("p", patterns), ("w", words.join("\n")), ("e", language.exceptions.join("\n"))]

  with_files(files, () => {
    margins = "--left-min {language.left} --right-min {language.right}"
    run = run_command("p w e {margins} {mode.options}")
    if words.is_empty() {
      expect run == refusal("w: the word list has no words") and read_file("new") is none
      return
    }

    expect run.exit_code == if words.all(word => model.is_correct(word)) { 0 } else { 1 }

    expected = if mode is :audit {
      model.lines()
    } else {
      model.lines_with_repairs(adds_exceptions: mode is :add_exceptions)
    }

    expect run.stdout.lines().size == expected.size
    for at, line in run.stdout.lines() { expect expected[at].any(choice => choice == line) }
    expect read_file("new") == expected_file(Job { language, words }, mode)
  })
}

test "the whole report and the exit code are the model's" (sample: Sample) with scenarios {
  expect_the_models_answer(sample.language(), sample.word_list(), :audit)
}

test "the whole report with repairs, and the file, are the model's" (sample: Sample)
    with scenarios {
  expect_the_models_answer(sample.language(), sample.word_list(), :repair)
}

test "the whole report with new exceptions, and the file, are the model's" (sample: Stubborn)
    with scenarios {
  expect_the_models_answer(sample.language(), sample.word_list(), :add_exceptions)
}

fn refusal(message: Str) -> CommandResult {
  CommandResult { exit_code: 2, stderr: "hyphaudit: {message}\n" }
}

test "bad input gets a message, no report and exit code 2" with scenarios {
  with_files([("p", "a1b"), ("w", "a-b\nc--d"), ("latin1", [u8(0xe9)])], () => {
    expect run_command("p w") == refusal("w:2: c--d: a hyphen has to be between two letters")
    expect run_command("x w") == refusal("x: no such file or folder")
    expect run_command("p latin1") == refusal("latin1: it isn't UTF-8 text")
    expect run_command("p").exit_code == 2
  })
}

test "an empty word list is refused" with scenarios {
  with_files([("p", "a1b\n"), ("w", "")], () => {
    expect run_command("p w") == refusal("w: the word list has no words")
  })
}

test "a word after the end of the list is refused, and not left out of the audit" with scenarios {
  with_files([("p", "b1l\n"), ("w", "pub-lic\n\\endinput\nta-ble\n")], () => {
    expect run_command("p w {each("", "--repair new")}")
      == refusal(`w:3: ta-ble: a word list can't go on after \endinput`)
    expect read_file("new") is none
  })
}

test "comments may follow the end of the list, and anything that of the other files"
    with scenarios {
  patterns = "b1l % rule #1\n\\endinput\n# not read\n"
  files: Files = [
    ("p", patterns),
    ("w", "pub-lic\npro-ject\n\\endinput % the end\n\n% ta-ble\n"),
    ("e", "pro-ject\n\\endinput\npu-blic\n"),
  ]

  with_files(files, () => {
    expect run_command("p w e") == CommandResult {
      stdout: "2 of 2 words hyphenated correctly, with 1 pattern and 1 exception.\n",
    }
  })
}

test "a list that ends before its first word is refused, though there are exceptions"
    with scenarios {
  with_files([("p", "a1b\n"), ("w", "% the list\n\\endinput\nta-ble\n"), ("e", "ta-ble\n")], () => {
    expect run_command("p w e") == refusal(`w:3: ta-ble: a word list can't go on after \endinput`)

    write_file("w", "% the list\n\\endinput\n")
    expect run_command("p w e") == refusal("w: the word list has no words")
  })
}

test "a list is called empty just when it has no words, however it's laid out" with scenarios {
  lead = each("", "\u{feff}", " \r\n\t", "% a-b\n", "% a-b\u{2028}a-b\r", `\hyphenation{}`)
  word = each("", "a-b")
  end = each("", "% a-b", `\endinput % a-b`, `\endinput a-b`)
  with_files([("p", `a1b \hyphenation{a-b}`), ("w", "{lead}{word}{end}")], () => {
    run = run_command("p w")
    if end == `\endinput a-b` {
      line = if lead.has('\n') or lead.has('\r') { 2 } else { 1 }
      expect run == refusal("w:{line}: a-b: a word list can't go on after \\endinput")
    } else if word.is_empty() {
      expect run == refusal("w: the word list has no words")
    } else {
      expect run.exit_code == 0 and run.stdout.contains("1 of 1 word ")
    }
  })
}

test "a malformed entry or a missing file is reported before an empty list" with scenarios {
  with_files([("p", "a1b"), ("w", ""), ("bad", "12-")], () => {
    expect run_command("bad w") == refusal("bad:1: 12-: a gap can have only one digit")
    expect run_command("p w bad")
      == refusal("bad:1: 12-: a word can have only letters, apostrophes and hyphens")
    expect run_command("p w x") == refusal("x: no such file or folder")
  })
}

test "an empty pattern file and an empty exception file are valid" with scenarios {
  with_files([("p", ""), ("w", "ab"), ("e", "")], () => {
    expect run_command("p w e") == CommandResult {
      stdout: "1 of 1 word hyphenated correctly, with 0 patterns and 0 exceptions.\n",
    }
  })
}

test "a pattern applies though a joined file's byte-order mark comes before it" with scenarios {
  with_files([("p", "\u{feff}a1\n\u{feff}a2b\n"), ("w", "ta-ble a-c")], () => {
    run = run_command("p w")
    expect run.exit_code == 1
    expect run.stdout.contains("w:1: ta-ble  at ta|ble, 2 from a2b (p:2)\n")
  })
}

test "findings have the right lines, whatever ends them and with byte-order marks" with scenarios {
  stdout = """
    Wrong breaks (1)
      w:3: ta-ble  at tab|le, 1 from b1l (p:2)

    Patterns responsible (1)
      p:2: b1l  1 wrong, 0 missed

    Untested patterns (1)
      p:5: z1z  matches no listed word

    1 of 2 words hyphenated correctly, with 3 patterns and 0 exceptions.

    """
  patterns = "\u{feff}% first\rb1l\r\n\u{feff}a1b % joined\n\nz1z"
  with_files([("p", patterns), ("w", "pub-lic\r\n% note\rta-ble\r\n")], () => {
    expect run_command("p w") == CommandResult { exit_code: 1, stdout }
  })
}

test "a group that's cut short is refused at the line where it began" with scenarios {
  with_files([("p", "% cut short\n\\patterns\{\na1b\n"), ("w", "ta-ble\n")], () => {
    expect run_command("p w") == refusal(`p:2: \patterns: its closing brace is missing`)
  })
}

test "a pattern with an invisible character is refused, not called untested" with scenarios {
  with_files([("p", "a1\na2b\u{200b}"), ("w", "ta-ble")], () => {
    expect run_command("p w")
      == refusal("p:2: a2b\u{200b}: a pattern can't have invisible characters")
  })
}

test "a # comment is refused, and not applied as patterns" with scenarios {
  reason = "a pattern can't have a #; comments begin with %"
  with_files([("p", "# b1l is for public\nb1l\n"), ("w", "pub-lic\n")], () => {
    expect run_command("p w {each("", "--repair new")}") == refusal("p:1: #: {reason}")
    expect read_file("new") is none

    write_file("p", "a1b\nb1l#12\n")
    expect run_command("p w") == refusal("p:2: b1l#12: {reason}")
  })
}

test "a reader that goes away ends the tool with 141" with scenarios {
  with_files([("p", "a1b"), ("w", "a-b")], () => {
    process = start_command("p w")
    process.close_output()
    expect process.wait_for_exit(1m) == 141
  })
}

test "repairs are reported and saved, and the new file passes and is never replaced"
    with scenarios {
  stdout = """
    Wrong breaks (2)
      w:2: ta-ble  at tab|le, 1 from b1l (p:3)
      w:3: ca-ble  at cab|le, 1 from b1l (p:3)

    Missed breaks (1)
      w:4: Pa-per  at pa|per, no pattern has a digit there

    Patterns responsible (1)
      p:3: b1l  2 wrong, 0 missed

    Repairs (2)
      ab2le.  fixes 2 wrong, as at tab|le (w:2)
      .pa1per.  fixes 1 missed, as at pa|per (w:4)

    2 of 5 words hyphenated correctly, with 2 patterns and 1 exception.
    With 2 repairs: 5 of 5 words.

    """
  patterns = "% Our patterns\n\\patterns\{\nb1l a1b\n}\n\\hyphenation\{pro-ject}\n\\endinput\n"
  with_files([("p", patterns), ("w", "pub-lic\nta-ble\nca-ble\nPa-per\npro-ject\n")], () => {
    expect run_command("p w --repair new.txt") == CommandResult { exit_code: 1, stdout }
    repaired = patterns.replace("a1b\n", "a1b\nab2le.\n.pa1per.\n")
    expect read_file("new.txt") == repaired
    expect run_command("new.txt w") == CommandResult {
      stdout: "5 of 5 words hyphenated correctly, with 4 patterns and 1 exception.\n",
    }

    expect run_command("p w --repair new.txt") == refusal("new.txt: already exists")
    expect run_command("p w --repair p") == refusal("p: already exists")
    expect read_file("new.txt") == repaired and read_file("p") == patterns
  })
}

test "a conflict, a winning 9 and an exception's mistake are beyond repair" with scenarios {
  stdout = """
    Wrong breaks (2)
      w:3: mark  at mar|k, 9 from r9k (p:1)
      w:4: ta-ble  at tab|le, from the exception tab-le (e:1)

    Missed breaks (3)
      w:1: re-cord  at re|cord, no pattern has a digit there
      w:2: rec-ord  at rec|ord, no pattern has a digit there
      w:4: ta-ble  at ta|ble, from the exception tab-le (e:1)

    Patterns responsible (1)
      p:1: r9k  1 wrong, 0 missed

    Beyond repair (5)
      w:1: re-cord  at re|cord
      w:2: rec-ord  at rec|ord
      w:3: mark  at mar|k
      w:4: ta-ble  at ta|ble
      w:4: ta-ble  at tab|le

    1 of 5 words hyphenated correctly, with 1 pattern and 1 exception.
    With 0 repairs: 1 of 5 words.

    """
  files: Files = [
    ("p", "r9k\n"),
    ("w", "re-cord\nrec-ord\nmark\nta-ble\nmar-ket\n"),
    ("e", "tab-le\n"),
  ]

  with_files(files, () => {
    expect run_command("p w e --repair new.txt") == CommandResult { exit_code: 1, stdout }
    expect read_file("new.txt") == "r9k\n"
  })
}

test "a repair doesn't spoil an unlisted exception's word" with scenarios {
  stdout = """
    Missed breaks (2)
      w:1: sing-er  at sing|er, no pattern has a digit there
      w:2: ring-er  at ring|er, no pattern has a digit there

    Repairs (2)
      .sing1er.  fixes 1 missed, as at sing|er (w:1)
      .ring1er.  fixes 1 missed, as at ring|er (w:2)

    0 of 2 words hyphenated correctly, with 0 patterns and 2 exceptions.
    With 2 repairs: 2 of 2 words.

    """
  with_files([("p", ""), ("w", "sing-er\nring-er\n"), ("e", "fin-ger\nbring-er\n")], () => {
    expect run_command("p w e --left-min 2 --right-min 2 --repair new.txt")
      == CommandResult { exit_code: 1, stdout }
  })
}

test "no repair has the letters and dots of another pattern" with scenarios {
  stdout = """
    Missed breaks (3)
      w:1: a-b-c  at a|bc, no pattern has a digit there
      w:2: a-b-c-d  at ab|cd, no pattern has a digit there
      w:2: a-b-c-d  at abc|d, no pattern has a digit there

    Repairs (3)
      .a1bc  fixes 1 missed, as at a|bc (w:1)
      .ab1cd.  fixes 1 missed, as at ab|cd (w:2)
      .abc1d  fixes 1 missed, as at abc|d (w:2)

    0 of 2 words hyphenated correctly, with 2 patterns and 0 exceptions.
    With 3 repairs: 2 of 2 words.

    """
  with_files([("p", ".ab1c.\n1bcd\n"), ("w", "a-b-c\na-b-c-d\n")], () => {
    expect run_command("p w --repair new.txt") == CommandResult { exit_code: 1, stdout }
  })
}

test "a repair that later ones make needless isn't reported" with scenarios {
  stdout = """
    Missed breaks (4)
      w:1: c-a  at c|a, no pattern has a digit there
      w:2: a-a  at a|a, no pattern has a digit there
      w:3: c-c  at c|c, no pattern has a digit there
      w:4: b-c  at b|c, no pattern has a digit there

    Repairs (2)
      1a.  fixes 2 missed, as at a|a (w:2)
      1c.  fixes 2 missed, as at b|c (w:4)

    0 of 4 words hyphenated correctly, with 0 patterns and 0 exceptions.
    With 2 repairs: 4 of 4 words.

    """
  with_files([("p", ""), ("w", "c-a\na-a\nc-c\nb-c\n")], () => {
    expect run_command("p w --repair new.txt") == CommandResult { exit_code: 1, stdout }
  })
}

test "a repair has at most eight characters" with scenarios {
  stdout = """
    Missed breaks (2)
      w:1: under-stand-ing  at under|standing, no pattern has a digit there
      w:1: under-stand-ing  at understand|ing, no pattern has a digit there

    Repairs (2)
      .under1st  fixes 1 missed, as at under|standing (w:1)
      derstand1  fixes 1 missed, as at understand|ing (w:1)

    1 of 2 words hyphenated correctly, with 1 pattern and 0 exceptions.
    With 2 repairs: 2 of 2 words.

    """
  with_files([("p", "n1s\n"), ("w", "under-stand-ing un-sung\n")], () => {
    expect run_command("p w --left-min 2 --right-min 3 --repair new.txt")
      == CommandResult { exit_code: 1, stdout }
  })
}

test "with nothing to repair, the file is an exact copy and the exit code is 0" with scenarios {
  stdout = """
    1 of 1 word hyphenated correctly, with 1 pattern and 0 exceptions.
    With 0 repairs: 1 of 1 word.

    """
  patterns = "\u{feff}a1b\r\n\r% no line end"
  with_files([("p", patterns), ("w", "ta-ble")], () => {
    expect run_command("p w --repair new.txt") == CommandResult { stdout }
    expect read_file("new.txt") == patterns
  })
}

test "bad input writes nothing, and is reported before a file that exists" with scenarios {
  with_files([("p", "a1b"), ("w", "")], () => {
    target = each("new.txt", "p", "missing/new.txt")
    expect run_command("p w --repair {target}") == refusal("w: the word list has no words")
    expect run_command("p x --repair {target}") == refusal("x: no such file or folder")
    expect read_file("new.txt") is none
  })
}

test "a file that can't be written is named, with no report and exit code 3" with scenarios {
  (patterns, words) = each(("", "a-b"), ("b1l\n", "ta-ble\n"))
  with_files([("p", patterns), ("w", words)], () => {
    stderr = "hyphaudit: missing/new.txt: couldn't be written: no such file or folder\n"
    expect run_command("p w --repair missing/new.txt") == CommandResult { exit_code: 3, stderr }
  })
}

test "of two runs that name the same new file, one saves it and the other is refused"
    with scenarios {
  with_files([("p", ""), ("w", "a-b"), ("other", "c-d")], () => {
    scenarios.check_concurrent("p w --repair new", "p other --repair new")
  })
}

test "a kill, a power loss or a failing disk leaves the whole file or none" with scenarios {
  files: Files = [("p", "a1b"), ("w", "ta-ble")]
  with_files(files, () => scenarios.check_all_or_nothing("p w --repair new"))
}

test "an exception finishes what patterns can't repair, and the new file passes" with scenarios {
  stdout = """
    Wrong breaks (1)
      w:2: ta-ble  at tab|le, 9 from b9l (p:1)

    Missed breaks (1)
      w:2: ta-ble  at ta|ble, no pattern has a digit there

    Patterns responsible (1)
      p:1: b9l  1 wrong, 0 missed

    Repairs (2)
      .ta1ble.  fixes 1 missed, as at ta|ble (w:2)
      ta-ble  as an exception (w:2)

    1 of 2 words hyphenated correctly, with 1 pattern and 0 exceptions.
    With 2 repairs: 2 of 2 words.

    """
  with_files([("p", "b9l\n"), ("w", "pub-lic\nta-ble\n")], () => {
    expect run_command("p w --repair new --add-exceptions")
      == CommandResult { exit_code: 1, stdout }
    expect read_file("new") == "\\patterns\{\nb9l\n.ta1ble.\n}\n\\hyphenation\{\nta-ble\n}\n"
    expect run_command("new w") == CommandResult {
      stdout: "2 of 2 words hyphenated correctly, with 2 patterns and 1 exception.\n",
    }
  })
}

test "a word that's listed twice gets one exception, with its capitals and all its hyphens"
    with scenarios {
  stdout = """
    Wrong breaks (6)
      w:2: Cat-a-stroph-ic  at ca|tastrophic, 1 from .ca1t (p:1)
      w:2: Cat-a-stroph-ic  at catas|trophic, 1 from tas1t (p:1)
      w:2: Cat-a-stroph-ic  at catastro|phic, 1 from tro1ph (p:1)
      w:3: cat-a-stroph-ic  at ca|tastrophic, 1 from .ca1t (p:1)
      w:3: cat-a-stroph-ic  at catas|trophic, 1 from tas1t (p:1)
      w:3: cat-a-stroph-ic  at catastro|phic, 1 from tro1ph (p:1)

    Missed breaks (4)
      w:2: Cat-a-stroph-ic  at cat|astrophic, no pattern has a digit there
      w:2: Cat-a-stroph-ic  at cata|strophic, no pattern has a digit there
      w:3: cat-a-stroph-ic  at cat|astrophic, no pattern has a digit there
      w:3: cat-a-stroph-ic  at cata|strophic, no pattern has a digit there

    Patterns responsible (3)
      p:1: .ca1t  2 wrong, 0 missed
      p:1: tas1t  2 wrong, 0 missed
      p:1: tro1ph  2 wrong, 0 missed

    Repairs (5)
      1astrophi  fixes 2 missed, as at cat|astrophic (w:2)
      1strophic  fixes 2 missed, as at cata|strophic (w:2)
      2trophic.  fixes 2 wrong, as at catas|trophic (w:2)
      stro2phi  fixes 2 wrong, as at catastro|phic (w:2)
      Cat-a-stroph-ic  as an exception (w:2)

    1 of 3 words hyphenated correctly, with 3 patterns and 0 exceptions.
    With 5 repairs: 3 of 3 words.

    """
  words = "ca-tas-tro-phe\nCat-a-stroph-ic\ncat-a-stroph-ic\n"
  with_files([("p", ".ca1t tas1t tro1ph % no line end"), ("w", words)], () => {
    expect run_command("p w --left-min 2 --right-min 3 --repair new --add-exceptions")
      == CommandResult { exit_code: 1, stdout }
    expect run_command("new w --left-min 2 --right-min 3") == CommandResult {
      stdout: "3 of 3 words hyphenated correctly, with 7 patterns and 1 exception.\n",
    }
  })
}

test "new exceptions go before the end of the input, and an old one's mistakes stay"
    with scenarios {
  stdout = """
    Wrong breaks (3)
      w:2: blue  at b|lue, 9 from b9l (p:2)
      w:3: rec-ord  at re|cord, from the exception re-cord (e:1)
      w:5: black  at b|lack, 9 from b9l (p:2)

    Missed breaks (1)
      w:3: rec-ord  at rec|ord, from the exception re-cord (e:1)

    Patterns responsible (1)
      p:2: b9l  2 wrong, 0 missed

    Repairs (2)
      blue  as an exception (w:2)
      black  as an exception (w:5)

    Beyond repair (2)
      w:3: rec-ord  at re|cord
      w:3: rec-ord  at rec|ord

    2 of 5 words hyphenated correctly, with 1 pattern and 2 exceptions.
    With 2 repairs: 4 of 5 words.

    """
  second = """
    Wrong breaks (1)
      w:3: rec-ord  at re|cord, from the exception re-cord (e:1)

    Missed breaks (1)
      w:3: rec-ord  at rec|ord, from the exception re-cord (e:1)

    4 of 5 words hyphenated correctly, with 1 pattern and 4 exceptions.

    """
  patterns = "\\patterns\{\nb9l\n}\n\\hyphenation\{pro-ject}\n\\endinput\nnot read\n"
  files: Files = [
    ("p", patterns),
    ("w", "pub-lic\nblue\nrec-ord\npro-ject\nblack\n"),
    ("e", "re-cord\n"),
  ]

  with_files(files, () => {
    expect run_command("p w e --repair new --add-exceptions")
      == CommandResult { exit_code: 1, stdout }
    expect read_file("new") == patterns.replace("\\end", "\\hyphenation\{\nblue\nblack\n}\n\\end")
    expect run_command("new w e") == CommandResult { exit_code: 1, stdout: second }
  })
}

test "if patterns repair everything, there's no new group" with scenarios {
  stdout = """
    Wrong breaks (1)
      w:2: blue  at b|lue, 1 from b1l (p:1)

    Patterns responsible (1)
      p:1: b1l  1 wrong, 0 missed

    Repairs (1)
      .b2lue.  fixes 1 wrong, as at b|lue (w:2)

    1 of 2 words hyphenated correctly, with 1 pattern and 0 exceptions.
    With 1 repair: 2 of 2 words.

    """
  with_files([("p", "b1l\n"), ("w", "pub-lic\nblue\n")], () => {
    expect run_command("p w --repair new --add-exceptions")
      == CommandResult { exit_code: 1, stdout }
    expect read_file("new") == "b1l\n.b2lue.\n"
  })
}

test "an exception in the pattern file, or a listing that would be spoiled, prevents a new one"
    with scenarios {
  (patterns, words) = each((`\hyphenation{re-cord}`, "rec-ord"), ("", "re-cord rec-ord"))
  with_files([("p", patterns), ("w", words)], () => {
    run = run_command("p w --repair new --add-exceptions")
    expect run.stdout.contains("Beyond repair (2)") and run == run_command("p w --repair plain")
    expect read_file("new") == patterns
  })
}

test "of two listings that disagree, the one that spoils nothing becomes the exception"
    with scenarios {
  stdout = """
    Wrong breaks (2)
      w:1: ta-ble  at tab|le, 9 from b9l (p:1)
      w:2: table  at tab|le, 9 from b9l (p:1)

    Missed breaks (1)
      w:1: ta-ble  at ta|ble, no pattern has a digit there

    Patterns responsible (1)
      p:1: b9l  2 wrong, 0 missed

    Repairs (1)
      table  as an exception (w:2)

    Beyond repair (1)
      w:1: ta-ble  at ta|ble

    0 of 2 words hyphenated correctly, with 1 pattern and 0 exceptions.
    With 1 repair: 1 of 2 words.

    """
  second = """
    Missed breaks (1)
      w:1: ta-ble  at ta|ble, from the exception table (new:5)

    1 of 2 words hyphenated correctly, with 1 pattern and 1 exception.

    """
  with_files([("p", "b9l\n"), ("w", "ta-ble\ntable\n")], () => {
    expect run_command("p w --repair new --add-exceptions")
      == CommandResult { exit_code: 1, stdout }
    expect read_file("new") == "\\patterns\{\nb9l\n}\n\\hyphenation\{\ntable\n}\n"
    expect run_command("new w") == CommandResult { exit_code: 1, stdout: second }
  })
}

test "--add-exceptions without --repair is refused, before any file is read" with scenarios {
  with_files([("p", "b9l\n"), ("w", "ta-ble\n")], () => {
    expect run_command("{each("p w", "missing w", "w p")} --add-exceptions")
      == refusal("--add-exceptions needs --repair")
  })
}

test "a plain list that gets exceptions becomes a group of patterns" with scenarios {
  stdout = """
    Wrong breaks (1)
      w:2: ta-ble  at tab|le, 9 from b9l (p:2)

    Missed breaks (1)
      w:2: ta-ble  at ta|ble, no pattern has a digit there

    Patterns responsible (1)
      p:2: b9l  1 wrong, 0 missed

    Repairs (2)
      .ta1ble.  fixes 1 missed, as at ta|ble (w:2)
      ta-ble  as an exception (w:2)

    1 of 2 words hyphenated correctly, with 1 pattern and 0 exceptions.
    With 2 repairs: 2 of 2 words.

    """
  second = """
    Untested patterns (2)
      new:3: b9l  matches no listed word
      new:4: .ta1ble.  matches no listed word

    1 of 1 word hyphenated correctly, with 2 patterns and 1 exception.

    """
  files: Files = [("p", "% Our patterns\nb9l\n"), ("w", "pub-lic\nta-ble\n"), ("other", "cat\n")]
  with_files(files, () => {
    expect run_command("p w --repair new --add-exceptions")
      == CommandResult { exit_code: 1, stdout }
    expect read_file("new")
      == "\\patterns\{\n% Our patterns\nb9l\n.ta1ble.\n}\n\\hyphenation\{\nta-ble\n}\n"

    expect run_command("new other") == CommandResult { stdout: second }
  })
}

test "new patterns get a group of their own in a file that has only exceptions" with scenarios {
  stdout = """
    Missed breaks (1)
      w:1: pa-per  at pa|per, no pattern has a digit there

    Repairs (1)
      .pa1per.  fixes 1 missed, as at pa|per (w:1)

    0 of 1 word hyphenated correctly, with 0 patterns and 1 exception.
    With 1 repair: 1 of 1 word.

    """
  second = """
    Untested patterns (1)
      new:3: .pa1per.  matches no listed word

    1 of 1 word hyphenated correctly, with 1 pattern and 1 exception.

    """
  with_files([("p", "\\hyphenation\{pro-ject}\n"), ("w", "pa-per\n"), ("other", "cat\n")], () => {
    expect run_command("p w --repair new") == CommandResult { exit_code: 1, stdout }
    expect read_file("new") == "\\hyphenation\{pro-ject}\n\\patterns\{\n.pa1per.\n}\n"

    expect run_command("new other") == CommandResult { stdout: second }
  })
}

test "a comment that touches the last pattern is moved off it, so TeX adds nothing to it"
    with scenarios {
  with_files([("p", "\\patterns\{\nb1l% as in public\n}\n"), ("w", "pub-lic\npa-per\n")], () => {
    expect run_command("p w --repair new").exit_code == 1
    expect read_file("new") == "\\patterns\{\nb1l % as in public\n.pa1per.\n}\n"
  })
}

// A longer file would seldom be a plain list, or have just one kind of group.
type FewRuns = List<(Run, List<Separator>)> where it.size <= 3

// Any pattern for this break would match at another gap too, so only an exception repairs it.
const monotonous = "aaaaaaaaaa-aaaaaaaaaa"

fn keeps_in_order(longer: Str, text: Str) -> Bool {
  var kept = 0
  for byte in longer.bytes {
    if text.get(kept) == byte { kept += 1 }
  }

  kept == text.size
}

test "a typesetter reads each repair, and all that it read before, however the file is laid out" (
  lead: Separator?,
  runs: FewRuns,
  is_ended: Bool,
) with scenarios {
  text = (lead?.text else "") + layouts.lay_out(runs, is_ended).text
  words = "{each("pi-per", "piper")} {each(monotonous, "a")}"
  with_files([("p", text), ("w", words)], () => {
    run = run_command("p w --repair new --add-exceptions")
    expect run.exit_code == if words.has('-') { 1 } else { 0 }
    repaired = read_file("new") else panic("nothing was saved")
    expect keeps_in_order(repaired, text)

    for typesetter in Typesetter.all {
      var expected = typesetter.read(text)
      if words.contains("pi-per") { expected.patterns.push(".pi1per.") }
      if words.contains(monotonous) { expected.exceptions.push(monotonous) }
      expect typesetter.read(repaired) == expected
    }
  })
}

const readme: [u8] = embed "../README.md"
const example: [(Str, [u8])] = embed "../example/"

test "the example prints what the README shows" with scenarios {
  with_files(example, () => {
    run = run_command("patterns.txt words.txt exceptions.txt")
    expect run.exit_code == 1 and readme.contains("```\n{run.stdout}```")
  })
}

test "the example's repairs are those that the README shows" with scenarios {
  with_files(example, () => {
    run = run_command("patterns.txt words.txt exceptions.txt --repair new.txt")
    (_, some(end)) = run.stdout.cut_text("Repairs (") else panic("there are no repairs")
    expect run.exit_code == 1 and readme.contains("```\nRepairs ({end}```")
  })
}
