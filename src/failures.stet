// The ways that a run can fail, each with its message and its exit code.
import io
import system { FsError }
import ./source { SyntaxError }

const exit_bad_input: u8 = 2
const exit_output_lost: u8 = 3
const exit_closed_pipe: u8 = 141  // what a shell shows for SIGPIPE

pub type Failure =
  | lacks_repair
  | unreadable(io.Error)
  | malformed(SyntaxError)
  | no_words(file: Text)
  | not_saved(file: Text, reason: FsError)
  | report_lost(reason: FsError)

// Prints the failure's message, and returns its exit code.
pub fn stop(failure: Failure) -> u8 {
  (exit_code, message) = match failure {
    :lacks_repair => (exit_bad_input, "--add-exceptions needs --repair")
    :unreadable(e) => (exit_bad_input, e.unquoted())
    :malformed(e) => (exit_bad_input, "{e.place}: {e.token}: {e.reason}")
    :no_words(file) => (exit_bad_input, "{file}: the word list has no words")
    :not_saved(file, :exists) => (exit_bad_input, "{file}: already exists")
    :not_saved(file, reason) => (exit_output_lost, "{file}: couldn't be written: {reason}")
    :report_lost(:closed) => return exit_closed_pipe  // quietly, as after `| head`
    :report_lost(reason) => (exit_output_lost, "the report couldn't be written: {reason}")
  }

  io.report(exit_code, "hyphaudit: {system.unquoted_line(message)}")
}
