// The command: reads the files, runs the audit and prints the report.
import cli
import io
import system
import ./audit { Inputs }
import ./entries { Word }
import ./exceptions { Exceptions }
import ./margins { Margin, Margins }
import ./matcher { Matcher }
import ./report
import ./source

const exit_mistakes_found: u8 = 1
const exit_bad_input: u8 = 2

// Audits hyphenation patterns against a list of correctly hyphenated words.
data Options {
  patterns: cli.File,     // patterns such as .hy3ph
  words: cli.File,        // trusted words such as hy-phen-ation
  exceptions: cli.File?,  // words that override the patterns
  left_min: Margin = 1,   // the fewest letters before a break
  right_min: Margin = 1,  // the fewest letters after a break
}

Options is cli.Cli {
  patterns as "PATTERNS", words as "WORDS", exceptions as "EXCEPTIONS"
}

fn read_words(file: cli.File) -> List<Word> {
  source.parse_words(file.text(), io.read_text(file.path()))
}

fn read_inputs(options: Options) -> Inputs {
  contents = source.parse_patterns(options.patterns.text(), io.read_text(options.patterns.path()))
  words = read_words(options.words)
  var exceptions = take contents.words
  if options.exceptions is some(file) { exceptions.append(read_words(file)) }
  Inputs {
    matcher: Matcher(contents.patterns),
    exceptions: Exceptions(exceptions),
    words,
    margins: Margins { left: options.left_min, right: options.right_min },
  }
}

fn refuse(message: Str) -> u8 {
  io.report(exit_bad_input, "hyphaudit: {system.unquoted_line(message)}")
}

fn main() -> u8 {
  // What's audited has each digit, dot and hyphen where it was written.
  claim before audit.run(audited) { audited.is_as_written() }

  // The exit code says whether every listed word is hyphenated correctly. Bad input gets no report.
  claim read_inputs called or cli.read failed _
  claim every read_inputs(_) returned audited {
    result == if audited.words.all(word => audited.hyphenates_correctly(word)) { 0 } else { 1 }
  }

  // An audit ends with 0 or 1 only if its whole report was written.
  claim after read_inputs(_) returned audited {
    result > 1 or any audit.run(_) returned found {
      io.write_stdout(report.text(audited, found).bytes) returned _
    }
  }

  claim if read_inputs failed _ { result == 2 and Console.print never called }

  options = cli.read<Options>("hyphaudit") catch e { return cli.report(e) }
  inputs = read_inputs(options) catch failure {
    return match failure {
      io.Error(e) => refuse(e.unquoted())
      source.SyntaxError(e) => refuse("{e.place}: {e.token}: {e.reason}")
    }
  }

  findings = audit.run(inputs)
  Console.print(report.text(inputs, findings))
  if findings.faulty_word_count() > 0 { exit_mistakes_found } else { 0 }
}
