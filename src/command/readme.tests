// README.md shows what the command really prints.
import server/scenarios { run_command }
import ../main { with_files }

const readme: [u8] = embed "../../README.md"
const example: [(Str, [u8])] = embed "../../example/"

test "the example prints what the README shows" with scenarios {
  with_files(example, () => {
    run = run_command("patterns.txt words.txt exceptions.txt")
    expect run.exit_code == 1 and readme.contains("```\n{run.stdout}```")
  })
}

test "the example's repairs are those that the README shows" with scenarios {
  with_files(example, () => {
    run = run_command("patterns.txt words.txt exceptions.txt --repair new.txt")
    (_, some(end)) = run.stdout.cut_text("Repairs (") else panic("there are no repairs")
    expect run.exit_code == 1 and readme.contains("```\nRepairs ({end}```")
  })
}
