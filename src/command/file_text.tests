// The text of the repaired file, and what a typesetter makes of it.
import server/scenarios { CommandResult, read_file, run_command }
import ../layouts { Run, Separator }
import ../main { Files, with_files }
import ../typesetter { Typesetter }

test "with nothing to repair, the file is an exact copy and the exit code is 0" with scenarios {
  stdout = """
    1 of 1 word hyphenated correctly, with 1 pattern and 0 exceptions.
    With 0 repairs: 1 of 1 word.

    """
  patterns = "\u{feff}a1b\r\n\r% no line end"
  with_files([("p", patterns), ("w", "ta-ble")], () => {
    expect run_command("p w --repair new.txt") == CommandResult { stdout }
    expect read_file("new.txt") == patterns
  })
}

test "a plain list that gets exceptions becomes a group of patterns" with scenarios {
  stdout = """
    Wrong breaks (1)
      w:2: ta-ble  at tab|le, 9 from b9l (p:2)

    Missed breaks (1)
      w:2: ta-ble  at ta|ble, no pattern has a digit there

    Patterns responsible (1)
      p:2: b9l  1 wrong, 0 missed

    Repairs (2)
      .ta1ble.  fixes 1 missed, as at ta|ble (w:2)
      ta-ble  as an exception (w:2)

    1 of 2 words hyphenated correctly, with 1 pattern and 0 exceptions.
    With 2 repairs: 2 of 2 words.

    """
  second = """
    Untested patterns (2)
      new:3: b9l  matches no listed word
      new:4: .ta1ble.  matches no listed word

    1 of 1 word hyphenated correctly, with 2 patterns and 1 exception.

    """
  files: Files = [("p", "% Our patterns\nb9l\n"), ("w", "pub-lic\nta-ble\n"), ("other", "cat\n")]
  with_files(files, () => {
    expect run_command("p w --repair new --add-exceptions")
      == CommandResult { exit_code: 1, stdout }
    expect read_file("new")
      == "\\patterns\{\n% Our patterns\nb9l\n.ta1ble.\n}\n\\hyphenation\{\nta-ble\n}\n"

    expect run_command("new other") == CommandResult { stdout: second }
  })
}

test "new patterns get a group of their own in a file that has only exceptions" with scenarios {
  stdout = """
    Missed breaks (1)
      w:1: pa-per  at pa|per, no pattern has a digit there

    Repairs (1)
      .pa1per.  fixes 1 missed, as at pa|per (w:1)

    0 of 1 word hyphenated correctly, with 0 patterns and 1 exception.
    With 1 repair: 1 of 1 word.

    """
  second = """
    Untested patterns (1)
      new:3: .pa1per.  matches no listed word

    1 of 1 word hyphenated correctly, with 1 pattern and 1 exception.

    """
  with_files([("p", "\\hyphenation\{pro-ject}\n"), ("w", "pa-per\n"), ("other", "cat\n")], () => {
    expect run_command("p w --repair new") == CommandResult { exit_code: 1, stdout }
    expect read_file("new") == "\\hyphenation\{pro-ject}\n\\patterns\{\n.pa1per.\n}\n"

    expect run_command("new other") == CommandResult { stdout: second }
  })
}

test "a comment that touches the last pattern is moved off it, so TeX adds nothing to it"
    with scenarios {
  with_files([("p", "\\patterns\{\nb1l% as in public\n}\n"), ("w", "pub-lic\npa-per\n")], () => {
    expect run_command("p w --repair new").exit_code == 1
    expect read_file("new") == "\\patterns\{\nb1l % as in public\n.pa1per.\n}\n"
  })
}

// A longer file would seldom be a plain list, or have just one kind of group.
type FewRuns = List<(Run, List<Separator>)> where it.size <= 3

// Any pattern for this break would match at another gap too, so only an exception repairs it.
const monotonous = "aaaaaaaaaa-aaaaaaaaaa"

fn keeps_in_order(longer: Str, text: Str) -> Bool {
  var kept = 0
  for byte in longer.bytes {
    if text.get(kept) == byte { kept += 1 }
  }

  kept == text.size
}

test "a typesetter reads each repair, and all that it read before, however the file is laid out" (
  lead: Separator?,
  runs: FewRuns,
  is_ended: Bool,
) with scenarios {
  text = (lead?.text else "") + layouts.lay_out(runs, is_ended).text
  words = "{each("pi-per", "piper")} {each(monotonous, "a")}"
  with_files([("p", text), ("w", words)], () => {
    run = run_command("p w --repair new --add-exceptions")
    expect run.exit_code == if words.has('-') { 1 } else { 0 }
    repaired = read_file("new") else panic("nothing was saved")
    expect keeps_in_order(repaired, text)

    for typesetter in Typesetter.all {
      var expected = typesetter.read(text)
      if words.contains("pi-per") { expected.patterns.push(".pi1per.") }
      if words.contains(monotonous) { expected.exceptions.push(monotonous) }
      expect typesetter.read(repaired) == expected
    }
  })
}
