// Writes the findings for people to read, with one line for each.
import printf
import ./audit { Findings, Inputs }
import ./entries { Place, Word }
import ./matcher { Verdict }
import ./mistakes { Cause, Kind }
import ./repairs { Plan }

pub fn text(inputs: Inputs, findings: Findings, plan: Plan?) -> Text {
  var out = ""
  add_section(edit out, "Wrong breaks", mistake_lines(inputs, findings, :wrong))
  add_section(edit out, "Missed breaks", mistake_lines(inputs, findings, :missed))
  add_section(edit out, "Patterns responsible", culprit_lines(inputs, findings))
  add_section(edit out, "Needless exceptions", needless_lines(inputs, findings))
  add_section(edit out, "Redundant patterns", redundant_lines(inputs, findings))
  add_section(edit out, "Untested patterns", untested_lines(inputs, findings))
  if plan is some(planned) {
    added = new_pattern_lines(inputs, planned) + new_exception_lines(planned)
    add_section(edit out, "Repairs", added)
    add_section(edit out, "Beyond repair", beyond_repair_lines(inputs, planned))
  }

  out.add("{summary(inputs, findings)}\n")
  if plan is some(planned) { out.add("{repair_summary(inputs, planned)}\n") }
  out
}

fn add_section(edit out: Text, title: Str, lines: [Text]) {
  if lines.is_empty() { return }
  out.add("{title} ({lines.size.with_commas()})\n")
  for line in lines { out.add("  {printf.replace_control_chars(line)}\n") }
  out.add("\n")
}

fn finding(place: Place, entry: Str, remark: Str) -> Text { "{place}: {entry}  {remark}" }

// Shows a gap as in "hy|phen".
fn marked(word: Word, gap: Size) -> Text {
  var out = ""
  for at, letter in word.letters {
    if at == gap { out.push('|') }
    out.push_char(letter)
  }

  out
}

fn explain_verdict(inputs: Inputs, verdict: Verdict) -> Text {
  if verdict.winners.is_empty() { return "no pattern has a digit there" }
  names = verdict.winners.sorted().map(id => {
    pattern = inputs.matcher.patterns[id]
    "{pattern.text} ({pattern.place})"
  })

  "{verdict.digit} from {names.join(", ")}"
}

fn name_exception(inputs: Inputs, id: Size) -> Text {
  exception = inputs.exceptions.words[id]
  "{exception.text} ({exception.place})"
}

fn explain_cause(inputs: Inputs, cause: Cause) -> Text {
  match cause {
    :patterns(verdict) => explain_verdict(inputs, verdict)
    :exception(id) => "from the exception {name_exception(inputs, id)}"
  }
}

fn mistake_lines(inputs: Inputs, findings: Findings, kind: Kind) -> List<Text> {
  var lines = List<Text>()
  for index, word in inputs.words {
    for mistake in findings.mistakes[index] {
      if mistake.kind != kind { continue }
      cause = explain_cause(inputs, mistake.cause)
      lines.push(finding(word.place, word.text, "at {marked(word, mistake.gap)}, {cause}"))
    }
  }

  lines
}

fn culprit_lines(inputs: Inputs, findings: Findings) -> List<Text> {
  findings.culprits.map(culprit => {
    pattern = inputs.matcher.patterns[culprit.id]
    counts = "{culprit.wrong.with_commas()} wrong, {culprit.missed.with_commas()} missed"
    finding(pattern.place, pattern.text, counts)
  })
}

// If an unlisted word's exception were just deleted, the next audit wouldn't know of the word, and
// could call the patterns that it relies on redundant.
fn needless_lines(inputs: Inputs, findings: Findings) -> List<Text> {
  listed = Set.of(inputs.words.filter_map(word => inputs.exceptions.find(word.letters)))
  var lines = List<Text>()
  for id, exception in inputs.exceptions.words {
    reason = match findings.needs[id] {
      :needed => continue
      :same_as_patterns if listed.has(id) => "the patterns give the same breaks"
      :same_as_patterns => "the patterns give the same breaks; move it to the word list"
      :replaced(by) => "replaced by {name_exception(inputs, by)}"
    }

    lines.push(finding(exception.place, exception.text, reason))
  }

  lines
}

// Each line shows one gap where the pattern is outdone, and names only patterns that stay.
fn redundant_lines(inputs: Inputs, findings: Findings) -> List<Text> {
  var lines = List<Text>()
  for id, pattern in inputs.matcher.patterns {
    example = findings.examples[id] else continue
    gap = marked(inputs.words[example.word], example.gap)
    remark = "always overruled or tied, as at {gap} by {explain_verdict(inputs, example.rivals)}"
    lines.push(finding(pattern.place, pattern.text, remark))
  }

  lines
}

fn untested_lines(inputs: Inputs, findings: Findings) -> List<Text> {
  var lines = List<Text>()
  for id, pattern in inputs.matcher.patterns {
    reason = match findings.coverage[id] {
      :tested(_, _) => continue
      :unmatched => "matches no listed word"
      :no_digit => "matches, but has no digit where a listed word could break"
    }

    lines.push(finding(pattern.place, pattern.text, reason))
  }

  lines
}

fn new_pattern_lines(inputs: Inputs, plan: Plan) -> List<Text> {
  plan.patterns.map(choice => {
    word = inputs.words[choice.word]
    fixes = "fixes {choice.fix_count.with_commas()} {choice.kind.name}"
    "{choice.pattern.text}  {fixes}, as at {marked(word, choice.gap)} ({word.place})"
  })
}

fn new_exception_lines(plan: Plan) -> List<Text> {
  plan.exceptions.map(word => "{word.text}  as an exception ({word.place})")
}

fn beyond_repair_lines(inputs: Inputs, plan: Plan) -> List<Text> {
  var lines = List<Text>()
  for index, word in inputs.words {
    for mistake in plan.beyond_repair[index] {
      lines.push(finding(word.place, word.text, "at {marked(word, mistake.gap)}"))
    }
  }

  lines
}

fn summary(inputs: Inputs, findings: Findings) -> Text {
  correct = (inputs.words.size - findings.faulty_word_count()).with_commas()
  words = inputs.words.size.with_noun("word", "words")
  patterns = inputs.matcher.patterns.size.with_noun("pattern", "patterns")
  exceptions = inputs.exceptions.words.size.with_noun("exception", "exceptions")
  "{correct} of {words} hyphenated correctly, with {patterns} and {exceptions}."
}

fn repair_summary(inputs: Inputs, plan: Plan) -> Text {
  added = (plan.patterns.size + plan.exceptions.size).with_noun("repair", "repairs")
  words = inputs.words.size.with_noun("word", "words")
  "With {added}: {plan.correct_word_count().with_commas()} of {words}."
}
