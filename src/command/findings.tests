// The report's findings, and its exit codes.
import server/scenarios { CommandResult, run_command, start_command, write_file }
import ../main { Files, with_files }

test "correct patterns get just the summary, and exit with 0" with scenarios {
  with_files([("p", "a1b"), ("w", "ta-ble")], () => {
    expect run_command("p w") == CommandResult {
      stdout: "1 of 1 word hyphenated correctly, with 1 pattern and 0 exceptions.\n",
    }
  })
}

test "mistakes are blamed, the worst pattern comes first, and the exit code is 1" with scenarios {
  first = each("ta-ble", "Ta-ble")
  stdout = """
    Wrong breaks (2)
      w:1: {first}  at tab|le, 1 from b1l (p:2), 1le (p:3)
      w:2: ap-ple  at app|le, 1 from 1le (p:3)

    Missed breaks (2)
      w:1: {first}  at ta|ble, 2 from a2b (p:1)
      w:2: ap-ple  at ap|ple, no pattern has a digit there

    Patterns responsible (3)
      p:3: 1le  2 wrong, 0 missed
      p:1: a2b  0 wrong, 1 missed
      p:2: b1l  1 wrong, 0 missed

    Redundant patterns (1)
      p:2: b1l  always overruled or tied, as at tab|le by 1 from 1le (p:3)

    Untested patterns (1)
      p:4: 1ta  matches, but has no digit where a listed word could break

    0 of 2 words hyphenated correctly, with 4 patterns and 0 exceptions.

    """
  with_files([("p", "a2b\nb1l\n1le\n1ta\n"), ("w", "{first}\nap-ple\n")], () => {
    expect run_command("p w") == CommandResult { exit_code: 1, stdout }
  })
}

test "needless exceptions are listed with their reasons, and aren't mistakes" with scenarios {
  stdout = """
    Needless exceptions (2)
      e:1: tab-le  replaced by ta-ble (e:2)
      e:2: ta-ble  the patterns give the same breaks

    1 of 1 word hyphenated correctly, with 1 pattern and 3 exceptions.

    """
  with_files([("p", "a1b"), ("w", "ta-ble"), ("e", "tab-le\nta-ble\ncrab")], () => {
    expect run_command("p w e") == CommandResult { stdout }
  })
}

test "each of the three reasons for a needless exception has its own words" with scenarios {
  stdout = """
    Needless exceptions (3)
      e:1: tab-le  replaced by ta-ble (e:2)
      e:2: ta-ble  the patterns give the same breaks
      e:3: pro-ject  the patterns give the same breaks; move it to the word list

    Untested patterns (1)
      p:2: o1j  matches no listed word

    1 of 1 word hyphenated correctly, with 2 patterns and 4 exceptions.

    """
  files: Files = [
    ("p", "a1b\no1j\n"),
    ("w", "ta-ble\n"),
    ("e", "tab-le\nta-ble\npro-ject\npa-per\n"),
  ]

  with_files(files, () => { expect run_command("p w e") == CommandResult { stdout } })
}

test "untested patterns are listed, and an exception's word doesn't test one" with scenarios {
  stdout = """
    Untested patterns (2)
      p:2: x1y  matches no listed word
      p:3: 1ta  matches, but has no digit where a listed word could break

    1 of 1 word hyphenated correctly, with 3 patterns and 1 exception.

    """
  with_files([("p", "a1b\nx1y\n1ta"), ("w", "ta-ble"), ("e", "xy")], () => {
    expect run_command("p w e") == CommandResult { stdout }
  })
}

test "a redundant pattern is shown with one that outdoes it and stays" with scenarios {
  stdout = """
    Redundant patterns (2)
      p:1: a2  always overruled or tied, as at ta|ble by 3 from a3b (p:2)
      p:3: 3bl  always overruled or tied, as at ta|ble by 3 from a3b (p:2)

    1 of 1 word hyphenated correctly, with 3 patterns and 0 exceptions.

    """
  with_files([("p", "a2\na3b\n3bl"), ("w", "ta-ble")], () => {
    expect run_command("p w") == CommandResult { stdout }
  })
}

test "an example is from the first word that tests the pattern, outside the margins"
    with scenarios {
  with_files([("p", "a1\na2b"), ("w", "abc abab cab")], () => {
    line = "p:1: a1  always overruled or tied, as at aba|b by 2 from a2b (p:2)\n"
    expect run_command("p w --left-min 2").stdout.contains(line)
  })
}

test "a pattern isn't redundant if it's what makes an exception needless" with scenarios {
  with_files([("p", "a1 a2b"), ("w", "ab"), ("needless", "a-c"), ("needed", "ac")], () => {
    expect run_command("p w needless").stdout.contains("Needless exceptions (1)")
    expect not run_command("p w needless").stdout.contains("Redundant")
    expect run_command("p w needed").stdout.contains("Redundant patterns (1)")
  })
}

test "a needless exception for an unlisted word is to be moved to the list" with scenarios {
  with_files([("p", ".a1a1a .a1"), ("w", "aaa"), ("e", "a-a")], () => {
    advice = "e:1: a-a  the patterns give the same breaks; move it to the word list\n"
    expect run_command("p w e").stdout.contains(advice)

    write_file("w", "aaa a-a")
    expect not run_command("p w").stdout.contains("Redundant")
  })
}

test "each margin hides the gaps at its own end" with scenarios {
  with_files([("p", "a1"), ("w", "abc")], () => {
    expect run_command("p w --left-min 2").exit_code == 0
    expect run_command("p w --right-min 2").exit_code == 1
    expect run_command("p w --right-min 9223372036854775807").exit_code == 0
    expect run_command("p w --left-min 0").exit_code == 2
  })
}

test "margins that leave no gap make every word correct" with scenarios {
  stdout = """
    Untested patterns (1)
      p:1: b1l  matches, but has no digit where a listed word could break

    1 of 1 word hyphenated correctly, with 1 pattern and 0 exceptions.

    """
  with_files([("p", "b1l\n"), ("w", "ta-ble\n")], () => {
    expect run_command("p w --left-min 23") == CommandResult { stdout }
  })
}

test "a reader that goes away ends the tool with 141" with scenarios {
  with_files([("p", "a1b"), ("w", "a-b")], () => {
    process = start_command("p w")
    process.close_output()
    expect process.wait_for_exit(1m) == 141
  })
}
