// The helpers for the tests in command/, which run the real main on a simulated machine.
import server/scenarios { CommandResult }

// The name and the contents of each file that a test begins with.
pub type Files = [(Str, [u8])]

// Runs a test's commands. By custom p has the patterns, w the words and e the exceptions.
pub fn with_files(files: Files, scene: fn()) {
  scenarios.run(main, autostart: false, files: files, scene)
}

pub fn refusal(message: Str) -> CommandResult {
  CommandResult { exit_code: 2, stderr: "hyphaudit: {message}\n" }
}
