// The new patterns that --repair reports, and the mistakes that they leave.
import server/scenarios { CommandResult, read_file, run_command }
import ../main { Files, refusal, with_files }

test "repairs are reported and saved, and the new file passes and is never replaced"
    with scenarios {
  stdout = """
    Wrong breaks (2)
      w:2: ta-ble  at tab|le, 1 from b1l (p:3)
      w:3: ca-ble  at cab|le, 1 from b1l (p:3)

    Missed breaks (1)
      w:4: Pa-per  at pa|per, no pattern has a digit there

    Patterns responsible (1)
      p:3: b1l  2 wrong, 0 missed

    Repairs (2)
      ab2le.  fixes 2 wrong, as at tab|le (w:2)
      .pa1per.  fixes 1 missed, as at pa|per (w:4)

    2 of 5 words hyphenated correctly, with 2 patterns and 1 exception.
    With 2 repairs: 5 of 5 words.

    """
  patterns = "% Our patterns\n\\patterns\{\nb1l a1b\n}\n\\hyphenation\{pro-ject}\n\\endinput\n"
  with_files([("p", patterns), ("w", "pub-lic\nta-ble\nca-ble\nPa-per\npro-ject\n")], () => {
    expect run_command("p w --repair new.txt") == CommandResult { exit_code: 1, stdout }
    repaired = patterns.replace("a1b\n", "a1b\nab2le.\n.pa1per.\n")
    expect read_file("new.txt") == repaired
    expect run_command("new.txt w") == CommandResult {
      stdout: "5 of 5 words hyphenated correctly, with 4 patterns and 1 exception.\n",
    }

    expect run_command("p w --repair new.txt") == refusal("new.txt: already exists")
    expect run_command("p w --repair p") == refusal("p: already exists")
    expect read_file("new.txt") == repaired and read_file("p") == patterns
  })
}

test "a conflict, a winning 9 and an exception's mistake are beyond repair" with scenarios {
  stdout = """
    Wrong breaks (2)
      w:3: mark  at mar|k, 9 from r9k (p:1)
      w:4: ta-ble  at tab|le, from the exception tab-le (e:1)

    Missed breaks (3)
      w:1: re-cord  at re|cord, no pattern has a digit there
      w:2: rec-ord  at rec|ord, no pattern has a digit there
      w:4: ta-ble  at ta|ble, from the exception tab-le (e:1)

    Patterns responsible (1)
      p:1: r9k  1 wrong, 0 missed

    Beyond repair (5)
      w:1: re-cord  at re|cord
      w:2: rec-ord  at rec|ord
      w:3: mark  at mar|k
      w:4: ta-ble  at ta|ble
      w:4: ta-ble  at tab|le

    1 of 5 words hyphenated correctly, with 1 pattern and 1 exception.
    With 0 repairs: 1 of 5 words.

    """
  files: Files = [
    ("p", "r9k\n"),
    ("w", "re-cord\nrec-ord\nmark\nta-ble\nmar-ket\n"),
    ("e", "tab-le\n"),
  ]

  with_files(files, () => {
    expect run_command("p w e --repair new.txt") == CommandResult { exit_code: 1, stdout }
    expect read_file("new.txt") == "r9k\n"
  })
}

test "a repair doesn't spoil an unlisted exception's word" with scenarios {
  stdout = """
    Missed breaks (2)
      w:1: sing-er  at sing|er, no pattern has a digit there
      w:2: ring-er  at ring|er, no pattern has a digit there

    Repairs (2)
      .sing1er.  fixes 1 missed, as at sing|er (w:1)
      .ring1er.  fixes 1 missed, as at ring|er (w:2)

    0 of 2 words hyphenated correctly, with 0 patterns and 2 exceptions.
    With 2 repairs: 2 of 2 words.

    """
  with_files([("p", ""), ("w", "sing-er\nring-er\n"), ("e", "fin-ger\nbring-er\n")], () => {
    expect run_command("p w e --left-min 2 --right-min 2 --repair new.txt")
      == CommandResult { exit_code: 1, stdout }
  })
}

test "no repair has the letters and dots of another pattern" with scenarios {
  stdout = """
    Missed breaks (3)
      w:1: a-b-c  at a|bc, no pattern has a digit there
      w:2: a-b-c-d  at ab|cd, no pattern has a digit there
      w:2: a-b-c-d  at abc|d, no pattern has a digit there

    Repairs (3)
      .a1bc  fixes 1 missed, as at a|bc (w:1)
      .ab1cd.  fixes 1 missed, as at ab|cd (w:2)
      .abc1d  fixes 1 missed, as at abc|d (w:2)

    0 of 2 words hyphenated correctly, with 2 patterns and 0 exceptions.
    With 3 repairs: 2 of 2 words.

    """
  with_files([("p", ".ab1c.\n1bcd\n"), ("w", "a-b-c\na-b-c-d\n")], () => {
    expect run_command("p w --repair new.txt") == CommandResult { exit_code: 1, stdout }
  })
}

test "a repair that later ones make needless isn't reported" with scenarios {
  stdout = """
    Missed breaks (4)
      w:1: c-a  at c|a, no pattern has a digit there
      w:2: a-a  at a|a, no pattern has a digit there
      w:3: c-c  at c|c, no pattern has a digit there
      w:4: b-c  at b|c, no pattern has a digit there

    Repairs (2)
      1a.  fixes 2 missed, as at a|a (w:2)
      1c.  fixes 2 missed, as at b|c (w:4)

    0 of 4 words hyphenated correctly, with 0 patterns and 0 exceptions.
    With 2 repairs: 4 of 4 words.

    """
  with_files([("p", ""), ("w", "c-a\na-a\nc-c\nb-c\n")], () => {
    expect run_command("p w --repair new.txt") == CommandResult { exit_code: 1, stdout }
  })
}

test "a repair has at most eight characters" with scenarios {
  stdout = """
    Missed breaks (2)
      w:1: under-stand-ing  at under|standing, no pattern has a digit there
      w:1: under-stand-ing  at understand|ing, no pattern has a digit there

    Repairs (2)
      .under1st  fixes 1 missed, as at under|standing (w:1)
      derstand1  fixes 1 missed, as at understand|ing (w:1)

    1 of 2 words hyphenated correctly, with 1 pattern and 0 exceptions.
    With 2 repairs: 2 of 2 words.

    """
  with_files([("p", "n1s\n"), ("w", "under-stand-ing un-sung\n")], () => {
    expect run_command("p w --left-min 2 --right-min 3 --repair new.txt")
      == CommandResult { exit_code: 1, stdout }
  })
}
