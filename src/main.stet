// The command: reads the files, runs the audit, saves any repairs and prints the report.
import cli
import io
import ./audit { Findings, Inputs }
import ./exceptions { Exceptions }
import ./failures { stop }
import ./margins { Margin, Margins }
import ./matcher { Matcher }
import ./repairs { Plan }
import ./report
import ./source

const exit_mistakes_found: u8 = 1

// Audits hyphenation patterns against a list of correctly hyphenated words.
data Options {
  patterns: cli.File,     // patterns such as .hy3ph
  words: cli.File,        // trusted words such as hy-phen-ation
  exceptions: cli.File?,  // words that override the patterns
  left_min: Margin = 1,   // the fewest letters before a break
  right_min: Margin = 1,  // the fewest letters after a break
  repair: cli.File?,      // suggest repairs, and write the patterns with them to this new file
  add_exceptions: Bool,   // with --repair, add exceptions for words that patterns can't repair
}

Options is cli.Cli {
  patterns as "PATTERNS", words as "WORDS", exceptions as "EXCEPTIONS", repair as "--repair FILE"
}

spec fn Options.lacks_repair(self) -> Bool { @add_exceptions and @repair is none }

type NoWords {}

fn read_inputs(options: Options) -> Inputs {
  // The list is called empty only if it was read, and had no words.
  claim if fails NoWords(_) {
    any source.parse_word_list(name, _) returned listed {
      name == options.words.text() and listed.is_empty()
    }
  }

  // The words to audit are all those in the list's text.
  claim if succeeds {
    any source.parse_word_list(_, text) returned listed {
      io.read_text(options.words.path(), _) returned text and result.words == listed
    }
  }

  pattern_text = io.read_text(options.patterns.path())
  contents = source.parse_patterns(options.patterns.text(), pattern_text)
  words = source.parse_word_list(options.words.text(), io.read_text(options.words.path()))
  var exceptions = take contents.words
  if options.exceptions is some(file) {
    exceptions.append(source.parse_exceptions(file.text(), io.read_text(file.path())))
  }

  // This comes last, so that a malformed entry in any file is reported first.
  if words.is_empty() { fail NoWords {} }
  Inputs {
    matcher: Matcher(contents.patterns),
    exceptions: Exceptions(exceptions),
    words,
    margins: Margins { left: options.left_min, right: options.right_min },
    pattern_text,
  }
}

fn repaired_text(inputs: Inputs, plan: Plan) -> Text {
  patterns = plan.patterns.map(choice => choice.pattern.text)
  exceptions = plan.exceptions.map(word => word.text)
  source.with_exceptions(source.with_patterns(inputs.pattern_text, patterns), exceptions)
}

fn save_repairs(path: Path, inputs: Inputs, findings: Findings, adds_exceptions: Bool) -> Plan {
  proved require repairs.can_rely_on(findings, inputs)

  // It succeeds only if the pattern file's text was saved, with the repairs that it returns.
  claim if succeeds {
    repairs.plan(inputs, findings, adds_exceptions) returned result
      and io.save_new(path, repaired_text(inputs, result).bytes, _) returned _
  }

  // Saving checks this too, but only after the search, and it may first find the disk full.
  if io.exists(path) { fail io.error(path, :exists) }

  plan = repairs.plan(inputs, findings, adds_exceptions)
  io.save_new(path, repaired_text(inputs, plan))
  plan
}

fn main() -> u8 {
  // Input

  // The inputs are read unless the command line is refused, as --add-exceptions is
  // without --repair.
  claim read_inputs called
    or cli.read failed _
    or any cli.read<Options>(_) returned given { given.lacks_repair() }
  claim after cli.read<Options>(_) returned given {
    if given.lacks_repair() {
      result == 2
        and read_inputs never called
        and Console.print never called
        and io.write_stdout never called
    }
  }

  // Bad input gets exit code 2, and no report.
  claim if read_inputs failed _ {
    result == 2 and Console.print never called and io.write_stdout never called
  }

  // What's audited has each digit, dot and hyphen where it was written.
  claim before audit.run(audited) { audited.is_as_written() }

  // Saving

  // No existing file is changed, and a new one is saved only for --repair, and for good input.
  claim never uses files except [files.read, io.save_new]
  claim before io.save_new(_, _, _) {
    any read_inputs(given) returned _ { given.repair is not none }
  }

  // What's saved is this audit's repairs, with new exceptions just if they were asked for.
  claim before save_repairs(_, audited, found, _) {
    read_inputs returned audited and audit.run returned found
  }

  claim before save_repairs(_, _, _, adds_exceptions) {
    any read_inputs(given) returned _ { adds_exceptions == given.add_exceptions }
  }

  // The report

  // With --repair, a report is printed only once the repairs are saved.
  claim before io.write_stdout(_) {
    any read_inputs(given) returned _ { given.repair is none or save_repairs returned _ }
  }

  // An audit ends with 0 or 1 only if its whole report was written, with any repairs.
  claim after read_inputs(_) returned audited {
    result > 1 or save_repairs called or any audit.run(_) returned found {
      io.write_stdout(report.text(audited, found, none).bytes) returned _
    }
  }

  claim after save_repairs(_, audited, found, _) returned planned {
    result > 1 or io.write_stdout(report.text(audited, found, planned).bytes) returned _
  }

  // Exit codes, once the input is accepted

  // The code says whether every listed word is hyphenated correctly, unless the repaired file isn't
  // saved or the report is lost.
  claim after read_inputs(_) returned audited {
    is_correct = audited.words.all(word => audited.hyphenates_correctly(word))
    if save_repairs failed _ {
      result is 2 | 3
    } else if io.write_stdout failed _ {
      result is 3 | 141
    } else {
      result == if is_correct { 0 } else { 1 }
    }
  }

  // It's 2 if the repaired file exists, and 3 if it can't be written.
  claim after save_repairs(_, _, _, _) failed io.Error(e) {
    result == (if e.reason is :exists { 2 } else { 3 })
  }

  // Nothing passes unless there was a word to audit, and every word was found to be correct.
  claim result != 0 or cli.read failed _ or any audit.run(audited) returned _ {
    audited.words.size > 0 and audited.words.all(word => audited.hyphenates_correctly(word))
  }

  options = cli.read<Options>("hyphaudit") catch e { return cli.report(e) }
  if options.add_exceptions and options.repair is none { return stop(:lacks_repair) }

  inputs = read_inputs(options) catch failure {
    return match failure {
      io.Error(e) => stop(:unreadable(e))
      source.SyntaxError(e) => stop(:malformed(e))
      NoWords(_) => stop(:no_words(options.words.text()))
    }
  }

  findings = audit.run(inputs)
  prove inputs.words.size > 0

  var plan: Plan? = none
  if options.repair is some(file) {
    plan = save_repairs(file.path(), inputs, findings, options.add_exceptions) catch e {
      return stop(:not_saved(file.text(), e.reason))
    }
  }

  io.write_stdout(report.text(inputs, findings, plan)) catch e {
    return stop(:report_lost(e.reason))
  }

  if findings.faulty_word_count() > 0 { exit_mistakes_found } else { 0 }
}
