// When the repaired file is saved, and what happens if it can't be.
import server/scenarios { CommandResult, read_file, run_command }
import ../main { Files, refusal, with_files }

test "bad input writes nothing, and is reported before a file that exists" with scenarios {
  with_files([("p", "a1b"), ("w", "")], () => {
    target = each("new.txt", "p", "missing/new.txt")
    expect run_command("p w --repair {target}") == refusal("w: the word list has no words")
    expect run_command("p x --repair {target}") == refusal("x: no such file or folder")
    expect read_file("new.txt") is none
  })
}

test "a file that can't be written is named, with no report and exit code 3" with scenarios {
  (patterns, words) = each(("", "a-b"), ("b1l\n", "ta-ble\n"))
  with_files([("p", patterns), ("w", words)], () => {
    stderr = "hyphaudit: missing/new.txt: couldn't be written: no such file or folder\n"
    expect run_command("p w --repair missing/new.txt") == CommandResult { exit_code: 3, stderr }
  })
}

test "of two runs that name the same new file, one saves it and the other is refused"
    with scenarios {
  with_files([("p", ""), ("w", "a-b"), ("other", "c-d")], () => {
    scenarios.check_concurrent("p w --repair new", "p other --repair new")
  })
}

test "a kill, a power loss or a failing disk leaves the whole file or none" with scenarios {
  files: Files = [("p", "a1b"), ("w", "ta-ble")]
  with_files(files, () => scenarios.check_all_or_nothing("p w --repair new"))
}
