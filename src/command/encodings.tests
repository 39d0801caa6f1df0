// Letters are compared as they're written, apart from case.
import server/scenarios { CommandResult, run_command }
import ../main { Files, with_files }

// The two look alike, and Unicode's composed form (NFC) turns the first into the second.
const oxia = "\u{1f71}"
const tonos = "\u{3ac}"

test "a pattern in another encoding is untested, and makes no pattern redundant" with scenarios {
  stdout = """
    Untested patterns (1)
      p:1: {oxia}1  matches no listed word

    1 of 1 word hyphenated correctly, with 2 patterns and 0 exceptions.

    """
  with_files([("p", "{oxia}1\n{tonos}1\n"), ("w", "γ{tonos}-λα\n")], () => {
    expect run_command("p w") == CommandResult { stdout }
  })
}

test "a pattern ties only with one in its own encoding, which the example keeps" with scenarios {
  stdout = """
    Redundant patterns (1)
      p:3: {oxia}1  always overruled or tied, as at γ{oxia}|τα by 1 from {oxia}1 (p:2)

    2 of 2 words hyphenated correctly, with 3 patterns and 0 exceptions.

    """
  with_files([("p", "{tonos}1\n{oxia}1\n{oxia}1\n"), ("w", "γ{tonos}-λα\nγ{oxia}-τα\n")], () => {
    expect run_command("p w") == CommandResult { stdout }
  })
}

test "an exception neither applies to nor replaces a word in another encoding" with scenarios {
  stdout = """
    Wrong breaks (1)
      w:2: γ{oxia}-λα  at γ{oxia}λ|α, from the exception γ{oxia}λ-α (e:2)

    Missed breaks (1)
      w:2: γ{oxia}-λα  at γ{oxia}|λα, from the exception γ{oxia}λ-α (e:2)

    1 of 2 words hyphenated correctly, with 0 patterns and 2 exceptions.

    """
  files: Files = [("p", ""), ("w", "γ{tonos}-λα\nγ{oxia}-λα\n"), ("e", "γ{tonos}-λα\nγ{oxia}λ-α\n")]
  with_files(files, () => {
    expect run_command("p w e") == CommandResult { exit_code: 1, stdout }
  })
}

const acute = "\u{301}"

test "a combining mark has a gap before it, and a pattern can match it" with scenarios {
  stdout = """
    Redundant patterns (1)
      p:1: e1  always overruled or tied, as at e|{acute}te{acute} by 2 from 2{acute} (p:2)

    1 of 1 word hyphenated correctly, with 3 patterns and 0 exceptions.

    """
  with_files([("p", "e1\n2{acute}\n{acute}1\n"), ("w", "e{acute}-te{acute}\n")], () => {
    expect run_command("p w") == CommandResult { stdout }
  })
}

test "a combining mark counts towards a margin" with scenarios {
  with_files([("p", "{acute}1t\n"), ("w", "e{acute}-tat\n\u{e9}tat\n")], () => {
    expect run_command("p w --left-min 2 --right-min 2") == CommandResult {
      stdout: "2 of 2 words hyphenated correctly, with 1 pattern and 0 exceptions.\n",
    }
  })
}

test "a capital matches its small letter, but only in the same encoding" with scenarios {
  stdout = """
    Missed breaks (1)
      w:2: E{acute}-TE{acute}  at e{acute}|te{acute}, no pattern has a digit there

    1 of 2 words hyphenated correctly, with 1 pattern and 0 exceptions.

    """
  with_files([("p", "\u{e9}1t\n"), ("w", "\u{c9}-T\u{c9}\nE{acute}-TE{acute}\n")], () => {
    expect run_command("p w") == CommandResult { exit_code: 1, stdout }
  })
}
