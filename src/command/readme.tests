// README.md shows what the command really prints.
import server/scenarios { run_command }
import ../main { with_files }

const readme: [u8] = embed "../../README.md"
const example: [(Str, [u8])] = embed "../../example/"

test "the example prints what the README shows" with scenarios {
  with_files(example, () => {
    run = run_command("patterns.txt words.txt exceptions.txt")
    expect run.exit_code == 1 and readme.contains("```\n{run.stdout}```")
  })
}

fn expect_the_readmes_repairs(command: Str) {
  run = run_command(command)
  (_, some(end)) = run.stdout.cut_text("Repairs (") else panic("there are no repairs")
  expect run.exit_code == 1 and readme.contains("```\nRepairs ({end}```")
}

test "the example's repairs are those that the README shows, and then it passes" with scenarios {
  with_files(example, () => {
    expect_the_readmes_repairs("patterns.txt words.txt exceptions.txt --repair new.txt")
    expect run_command("new.txt words.txt exceptions.txt").exit_code == 0
  })
}

test "the exception that finishes a repair is the one that the README shows" with scenarios {
  with_files([("nine.txt", "b9l\n"), ("two.txt", "pub-lic\nta-ble\n")], () => {
    expect_the_readmes_repairs("nine.txt two.txt --repair finished.txt --add-exceptions")
  })
}
