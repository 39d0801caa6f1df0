// The new exceptions that --add-exceptions reports, and the mistakes that they leave.
import server/scenarios { CommandResult, read_file, run_command }
import ../main { Files, with_files }

test "an exception finishes what patterns can't repair, and the new file passes" with scenarios {
  stdout = """
    Wrong breaks (1)
      w:2: ta-ble  at tab|le, 9 from b9l (p:1)

    Missed breaks (1)
      w:2: ta-ble  at ta|ble, no pattern has a digit there

    Patterns responsible (1)
      p:1: b9l  1 wrong, 0 missed

    Repairs (2)
      .ta1ble.  fixes 1 missed, as at ta|ble (w:2)
      ta-ble  as an exception (w:2)

    1 of 2 words hyphenated correctly, with 1 pattern and 0 exceptions.
    With 2 repairs: 2 of 2 words.

    """
  with_files([("p", "b9l\n"), ("w", "pub-lic\nta-ble\n")], () => {
    expect run_command("p w --repair new --add-exceptions")
      == CommandResult { exit_code: 1, stdout }
    expect read_file("new") == "\\patterns\{\nb9l\n.ta1ble.\n}\n\\hyphenation\{\nta-ble\n}\n"
    expect run_command("new w") == CommandResult {
      stdout: "2 of 2 words hyphenated correctly, with 2 patterns and 1 exception.\n",
    }
  })
}

test "a word that's listed twice gets one exception, with its capitals and all its hyphens"
    with scenarios {
  stdout = """
    Wrong breaks (6)
      w:2: Cat-a-stroph-ic  at ca|tastrophic, 1 from .ca1t (p:1)
      w:2: Cat-a-stroph-ic  at catas|trophic, 1 from tas1t (p:1)
      w:2: Cat-a-stroph-ic  at catastro|phic, 1 from tro1ph (p:1)
      w:3: cat-a-stroph-ic  at ca|tastrophic, 1 from .ca1t (p:1)
      w:3: cat-a-stroph-ic  at catas|trophic, 1 from tas1t (p:1)
      w:3: cat-a-stroph-ic  at catastro|phic, 1 from tro1ph (p:1)

    Missed breaks (4)
      w:2: Cat-a-stroph-ic  at cat|astrophic, no pattern has a digit there
      w:2: Cat-a-stroph-ic  at cata|strophic, no pattern has a digit there
      w:3: cat-a-stroph-ic  at cat|astrophic, no pattern has a digit there
      w:3: cat-a-stroph-ic  at cata|strophic, no pattern has a digit there

    Patterns responsible (3)
      p:1: .ca1t  2 wrong, 0 missed
      p:1: tas1t  2 wrong, 0 missed
      p:1: tro1ph  2 wrong, 0 missed

    Repairs (5)
      1astrophi  fixes 2 missed, as at cat|astrophic (w:2)
      1strophic  fixes 2 missed, as at cata|strophic (w:2)
      2trophic.  fixes 2 wrong, as at catas|trophic (w:2)
      stro2phi  fixes 2 wrong, as at catastro|phic (w:2)
      Cat-a-stroph-ic  as an exception (w:2)

    1 of 3 words hyphenated correctly, with 3 patterns and 0 exceptions.
    With 5 repairs: 3 of 3 words.

    """
  words = "ca-tas-tro-phe\nCat-a-stroph-ic\ncat-a-stroph-ic\n"
  with_files([("p", ".ca1t tas1t tro1ph % no line end"), ("w", words)], () => {
    expect run_command("p w --left-min 2 --right-min 3 --repair new --add-exceptions")
      == CommandResult { exit_code: 1, stdout }
    expect run_command("new w --left-min 2 --right-min 3") == CommandResult {
      stdout: "3 of 3 words hyphenated correctly, with 7 patterns and 1 exception.\n",
    }
  })
}

test "new exceptions go before the end of the input, and an old one's mistakes stay"
    with scenarios {
  stdout = """
    Wrong breaks (3)
      w:2: blue  at b|lue, 9 from b9l (p:2)
      w:3: rec-ord  at re|cord, from the exception re-cord (e:1)
      w:5: black  at b|lack, 9 from b9l (p:2)

    Missed breaks (1)
      w:3: rec-ord  at rec|ord, from the exception re-cord (e:1)

    Patterns responsible (1)
      p:2: b9l  2 wrong, 0 missed

    Repairs (2)
      blue  as an exception (w:2)
      black  as an exception (w:5)

    Beyond repair (2)
      w:3: rec-ord  at re|cord
      w:3: rec-ord  at rec|ord

    2 of 5 words hyphenated correctly, with 1 pattern and 2 exceptions.
    With 2 repairs: 4 of 5 words.

    """
  second = """
    Wrong breaks (1)
      w:3: rec-ord  at re|cord, from the exception re-cord (e:1)

    Missed breaks (1)
      w:3: rec-ord  at rec|ord, from the exception re-cord (e:1)

    4 of 5 words hyphenated correctly, with 1 pattern and 4 exceptions.

    """
  patterns = "\\patterns\{\nb9l\n}\n\\hyphenation\{pro-ject}\n\\endinput\nnot read\n"
  files: Files = [
    ("p", patterns),
    ("w", "pub-lic\nblue\nrec-ord\npro-ject\nblack\n"),
    ("e", "re-cord\n"),
  ]

  with_files(files, () => {
    expect run_command("p w e --repair new --add-exceptions")
      == CommandResult { exit_code: 1, stdout }
    expect read_file("new") == patterns.replace("\\end", "\\hyphenation\{\nblue\nblack\n}\n\\end")
    expect run_command("new w e") == CommandResult { exit_code: 1, stdout: second }
  })
}

test "if patterns repair everything, there's no new group" with scenarios {
  stdout = """
    Wrong breaks (1)
      w:2: blue  at b|lue, 1 from b1l (p:1)

    Patterns responsible (1)
      p:1: b1l  1 wrong, 0 missed

    Repairs (1)
      .b2lue.  fixes 1 wrong, as at b|lue (w:2)

    1 of 2 words hyphenated correctly, with 1 pattern and 0 exceptions.
    With 1 repair: 2 of 2 words.

    """
  with_files([("p", "b1l\n"), ("w", "pub-lic\nblue\n")], () => {
    expect run_command("p w --repair new --add-exceptions")
      == CommandResult { exit_code: 1, stdout }
    expect read_file("new") == "b1l\n.b2lue.\n"
  })
}

test "an exception in the pattern file, or a listing that would be spoiled, prevents a new one"
    with scenarios {
  (patterns, words) = each((`\hyphenation{re-cord}`, "rec-ord"), ("", "re-cord rec-ord"))
  with_files([("p", patterns), ("w", words)], () => {
    run = run_command("p w --repair new --add-exceptions")
    expect run.stdout.contains("Beyond repair (2)") and run == run_command("p w --repair plain")
    expect read_file("new") == patterns
  })
}

test "of two listings that disagree, the one that spoils nothing becomes the exception"
    with scenarios {
  stdout = """
    Wrong breaks (2)
      w:1: ta-ble  at tab|le, 9 from b9l (p:1)
      w:2: table  at tab|le, 9 from b9l (p:1)

    Missed breaks (1)
      w:1: ta-ble  at ta|ble, no pattern has a digit there

    Patterns responsible (1)
      p:1: b9l  2 wrong, 0 missed

    Repairs (1)
      table  as an exception (w:2)

    Beyond repair (1)
      w:1: ta-ble  at ta|ble

    0 of 2 words hyphenated correctly, with 1 pattern and 0 exceptions.
    With 1 repair: 1 of 2 words.

    """
  second = """
    Missed breaks (1)
      w:1: ta-ble  at ta|ble, from the exception table (new:5)

    1 of 2 words hyphenated correctly, with 1 pattern and 1 exception.

    """
  with_files([("p", "b9l\n"), ("w", "ta-ble\ntable\n")], () => {
    expect run_command("p w --repair new --add-exceptions")
      == CommandResult { exit_code: 1, stdout }
    expect read_file("new") == "\\patterns\{\nb9l\n}\n\\hyphenation\{\ntable\n}\n"
    expect run_command("new w") == CommandResult { exit_code: 1, stdout: second }
  })
}
