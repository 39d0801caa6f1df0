// What the command reads, and what it refuses.
import server/scenarios { CommandResult, read_file, run_command, write_file }
import ../main { Files, refusal, with_files }

test "the exception file overrides the exceptions in the pattern file" with scenarios {
  with_files([("p", `\patterns{a1} \hyphenation{ab-c}`), ("w", "ab-c"), ("e", "abc")], () => {
    expect run_command("p w").exit_code == 0

    run = run_command("p w e")
    expect run.exit_code == 1
    expect run.stdout.contains("w:1: ab-c  at ab|c, from the exception abc (e:1)\n")
    expect not run.stdout.contains("Patterns responsible")
  })
}

test "bad input gets a message, no report and exit code 2" with scenarios {
  with_files([("p", "a1b"), ("w", "a-b\nc--d"), ("latin1", [u8(0xe9)])], () => {
    expect run_command("p w") == refusal("w:2: c--d: a hyphen has to be between two letters")
    expect run_command("x w") == refusal("x: no such file or folder")
    expect run_command("p latin1") == refusal("latin1: it isn't UTF-8 text")
    expect run_command("p").exit_code == 2
  })
}

test "an empty word list is refused" with scenarios {
  with_files([("p", "a1b\n"), ("w", "")], () => {
    expect run_command("p w") == refusal("w: the word list has no words")
  })
}

test "a word after the end of the list is refused, and not left out of the audit" with scenarios {
  with_files([("p", "b1l\n"), ("w", "pub-lic\n\\endinput\nta-ble\n")], () => {
    expect run_command("p w {each("", "--repair new")}")
      == refusal(`w:3: ta-ble: a word list can't go on after \endinput`)
    expect read_file("new") is none
  })
}

test "comments may follow the end of the list, and anything that of the other files"
    with scenarios {
  patterns = "b1l % rule #1\n\\endinput\n# not read\n"
  files: Files = [
    ("p", patterns),
    ("w", "pub-lic\npro-ject\n\\endinput % the end\n\n% ta-ble\n"),
    ("e", "pro-ject\n\\endinput\npu-blic\n"),
  ]

  with_files(files, () => {
    expect run_command("p w e") == CommandResult {
      stdout: "2 of 2 words hyphenated correctly, with 1 pattern and 1 exception.\n",
    }
  })
}

test "a list that ends before its first word is refused, though there are exceptions"
    with scenarios {
  with_files([("p", "a1b\n"), ("w", "% the list\n\\endinput\nta-ble\n"), ("e", "ta-ble\n")], () => {
    expect run_command("p w e") == refusal(`w:3: ta-ble: a word list can't go on after \endinput`)

    write_file("w", "% the list\n\\endinput\n")
    expect run_command("p w e") == refusal("w: the word list has no words")
  })
}

test "a list is called empty just when it has no words, however it's laid out" with scenarios {
  lead = each("", "\u{feff}", " \r\n\t", "% a-b\n", "% a-b\u{2028}a-b\r", `\hyphenation{}`)
  word = each("", "a-b")
  end = each("", "% a-b", `\endinput % a-b`, `\endinput a-b`)
  with_files([("p", `a1b \hyphenation{a-b}`), ("w", "{lead}{word}{end}")], () => {
    run = run_command("p w")
    if end == `\endinput a-b` {
      line = if lead.has('\n') or lead.has('\r') { 2 } else { 1 }
      expect run == refusal("w:{line}: a-b: a word list can't go on after \\endinput")
    } else if word.is_empty() {
      expect run == refusal("w: the word list has no words")
    } else {
      expect run.exit_code == 0 and run.stdout.contains("1 of 1 word ")
    }
  })
}

test "a malformed entry or a missing file is reported before an empty list" with scenarios {
  with_files([("p", "a1b"), ("w", ""), ("bad", "12-")], () => {
    expect run_command("bad w") == refusal("bad:1: 12-: a gap can have only one digit")
    expect run_command("p w bad")
      == refusal("bad:1: 12-: a word can have only letters, apostrophes and hyphens")
    expect run_command("p w x") == refusal("x: no such file or folder")
  })
}

test "an empty pattern file and an empty exception file are valid" with scenarios {
  with_files([("p", ""), ("w", "ab"), ("e", "")], () => {
    expect run_command("p w e") == CommandResult {
      stdout: "1 of 1 word hyphenated correctly, with 0 patterns and 0 exceptions.\n",
    }
  })
}

test "a pattern applies though a joined file's byte-order mark comes before it" with scenarios {
  with_files([("p", "\u{feff}a1\n\u{feff}a2b\n"), ("w", "ta-ble a-c")], () => {
    run = run_command("p w")
    expect run.exit_code == 1
    expect run.stdout.contains("w:1: ta-ble  at ta|ble, 2 from a2b (p:2)\n")
  })
}

test "findings have the right lines, whatever ends them and with byte-order marks" with scenarios {
  stdout = """
    Wrong breaks (1)
      w:3: ta-ble  at tab|le, 1 from b1l (p:2)

    Patterns responsible (1)
      p:2: b1l  1 wrong, 0 missed

    Untested patterns (1)
      p:5: z1z  matches no listed word

    1 of 2 words hyphenated correctly, with 3 patterns and 0 exceptions.

    """
  patterns = "\u{feff}% first\rb1l\r\n\u{feff}a1b % joined\n\nz1z"
  with_files([("p", patterns), ("w", "pub-lic\r\n% note\rta-ble\r\n")], () => {
    expect run_command("p w") == CommandResult { exit_code: 1, stdout }
  })
}

test "a group that's cut short is refused at the line where it began" with scenarios {
  with_files([("p", "% cut short\n\\patterns\{\na1b\n"), ("w", "ta-ble\n")], () => {
    expect run_command("p w") == refusal(`p:2: \patterns: its closing brace is missing`)
  })
}

test "a pattern with an invisible character is refused, not called untested" with scenarios {
  with_files([("p", "a1\na2b\u{200b}"), ("w", "ta-ble")], () => {
    expect run_command("p w")
      == refusal("p:2: a2b\u{200b}: a pattern can't have invisible characters")
  })
}

test "a # comment is refused, and not applied as patterns" with scenarios {
  reason = "a pattern can't have a #; comments begin with %"
  with_files([("p", "# b1l is for public\nb1l\n"), ("w", "pub-lic\n")], () => {
    expect run_command("p w {each("", "--repair new")}") == refusal("p:1: #: {reason}")
    expect read_file("new") is none

    write_file("p", "a1b\nb1l#12\n")
    expect run_command("p w") == refusal("p:2: b1l#12: {reason}")
  })
}

test "--add-exceptions without --repair is refused, before any file is read" with scenarios {
  with_files([("p", "b9l\n"), ("w", "ta-ble\n")], () => {
    expect run_command("{each("p w", "missing w", "w p")} --add-exceptions")
      == refusal("--add-exceptions needs --repair")
  })
}
