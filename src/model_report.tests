// The report that the model expects, for files p, w and e that have one entry on each line. Like
// the model, it calls none of the program.
import ./model { Language, has_hyphen, spelling }
import ./model_repairs { Job }

pub data Audit { language: Language, words: List<Text> }

// The texts that a line may have. There's just one, unless an example could show several gaps.
pub type Choices = List<Text>

pub fn Audit.lines(self) -> List<Choices> {
  correct = @words.count(word => @is_correct(word))
  patterns = counted(@language.patterns, "pattern")
  exceptions = counted(@language.exceptions, "exception")
  summary = "{correct} of {counted(@words, "word")} hyphenated correctly, with {patterns}"
  section("Wrong breaks", @mistake_lines(is_missed: false))
    + section("Missed breaks", @mistake_lines(is_missed: true))
    + section("Patterns responsible", @culprit_lines())
    + section("Needless exceptions", @needless_lines())
    + section("Redundant patterns", @redundant_lines())
    + section("Untested patterns", @untested_lines())
    + [just("{summary} and {exceptions}.")]
}

// The report with --repair, and perhaps --add-exceptions.
pub fn Audit.lines_with_repairs(self, adds_exceptions: Bool = false) -> List<Choices> {
  job = Job { language: @language, words: @words }
  choices = job.new_patterns()
  pattern_lines = choices.map(choice => {
    (index, gap) = (choice.example.word, choice.example.gap)
    fixes = "{choice.fixes.size} {if has_hyphen(@words[index], gap) { "missed" } else { "wrong" }}"
    just("  {choice.text}  fixes {fixes}, as at {marked(@words[index], gap)} (w:{index + 1})")
  })

  excepted = if adds_exceptions { job.new_exceptions(choices) } else { [] }
  exception_lines =
    excepted.map(index => just("  {@words[index]}  as an exception (w:{index + 1})"))
  left = if adds_exceptions {
    job.left_after(choices, excepted)
  } else {
    job.beyond_repair(choices)
  }

  left_lines = left.map(slip => {
    just("  w:{slip.word + 1}: {@words[slip.word]}  at {marked(@words[slip.word], slip.gap)}")
  })

  added =
    counted(choices.map(choice => choice.text) + excepted.map(index => @words[index]), "repair")
  correct = @words.size - Set.of(left.map(slip => slip.word)).size
  usual = @lines()
  usual[..usual.size - 1]
    + section("Repairs", pattern_lines + exception_lines)
    + section("Beyond repair", left_lines)
    + [usual[usual.size - 1], just("With {added}: {correct} of {counted(@words, "word")}.")]
}

pub fn Audit.is_correct(self, word: Str) -> Bool {
  @faulty_gaps(word, is_missed: false).is_empty() and @faulty_gaps(word, is_missed: true).is_empty()
}

fn just(line: Str) -> Choices { [line] }

fn counted(entries: [Text], noun: Str) -> Text {
  if entries.size == 1 { "1 {noun}" } else { "{entries.size} {noun}s" }
}

fn section(title: Str, lines: List<Choices>) -> List<Choices> {
  if lines.is_empty() { [] } else { [just("{title} ({lines.size})")] + lines + [just("")] }
}

fn marked(word: Str, gap: Int) -> Text {
  letters = spelling(word).map(letter => "{letter}")
  "{letters[..gap].join("")}|{letters[gap..].join("")}"
}

fn Audit.ids(self) -> List<Int> { List.filled_by(@language.patterns.size, id => Int(id)) }

fn Audit.pattern_line(self, id: Int, remark: Str) -> Text {
  "  p:{id + 1}: {@language.patterns[id]}  {remark}"
}

fn Audit.digit(self, id: Int, word: Str, gap: Int) -> Int {
  model.digit(@language.patterns[id], word, gap) else 0
}

fn Audit.winners(self, among: [Int], word: Str, gap: Int) -> List<Int> {
  best = among.map(id => @digit(id, word, gap)).max() else 0
  among.filter(id => best > 0 and @digit(id, word, gap) == best)
}

fn Audit.verdict(self, among: [Int], word: Str, gap: Int) -> Text {
  winners = @winners(among, word, gap)
  if winners.is_empty() { return "no pattern has a digit there" }
  names = winners.map(id => "{@language.patterns[id]} (p:{id + 1})")
  "{@digit(winners[0], word, gap)} from {names.join(", ")}"
}

fn Audit.exception_for(self, word: Str) -> Int? {
  @language.exceptions.find_last_where(entry => spelling(entry) == spelling(word))
}

fn Audit.exception_name(self, id: Int) -> Text { "{@language.exceptions[id]} (e:{id + 1})" }

fn Audit.faulty_gaps(self, word: Str, is_missed: Bool) -> List<Int> {
  breaks = @language.breaks(word)
  @language.gaps(word)
    .filter(gap => has_hyphen(word, gap) == is_missed and breaks.has(gap) != is_missed)
}

fn Audit.mistake_lines(self, is_missed: Bool) -> List<Choices> {
  var lines = List<Choices>()
  for index, word in @words {
    for gap in @faulty_gaps(word, is_missed) {
      cause = if @exception_for(word) is some(id) {
        "from the exception {@exception_name(id)}"
      } else {
        @verdict(@ids(), word, gap)
      }

      lines.push(just("  w:{index + 1}: {word}  at {marked(word, gap)}, {cause}"))
    }
  }

  lines
}

// A pattern's id is here once for each such mistake that it wins.
fn Audit.blamed(self, is_missed: Bool) -> List<Int> {
  @words.filter(word => @exception_for(word) is none).flat_map(word => {
    @faulty_gaps(word, is_missed).flat_map(gap => @winners(@ids(), word, gap))
  })
}

fn Audit.culprit_lines(self) -> List<Choices> {
  for_wrong = @blamed(is_missed: false)
  for_missed = @blamed(is_missed: true)
  var lines = List<Choices>()
  for total in reverse 1..for_wrong.size + for_missed.size + 1 {
    for id in @ids() {
      wrong = for_wrong.count(blamed => blamed == id)
      missed = for_missed.count(blamed => blamed == id)
      if wrong + missed == total {
        lines.push(just(@pattern_line(id, "{wrong} wrong, {missed} missed")))
      }
    }
  }

  lines
}

fn Audit.is_same_as_patterns(self, id: Int) -> Bool {
  word = @language.exceptions[id]
  @exception_for(word) == id
    and Language { ..@language, exceptions: [] }.breaks(word) == @language.breaks(word)
}

fn Audit.needless_lines(self) -> List<Choices> {
  var lines = List<Choices>()
  for id, word in @language.exceptions {
    start = "  e:{id + 1}: {word}  "
    if @exception_for(word) is some(last) and last != id {
      lines.push(just("{start}replaced by {@exception_name(last)}"))
    } else if @is_same_as_patterns(id) {
      is_listed = @words.any(listed => spelling(listed) == spelling(word))
      advice = if is_listed { "" } else { "; move it to the word list" }
      lines.push(just("{start}the patterns give the same breaks{advice}"))
    }
  }

  lines
}

fn Audit.tested_gaps(self, id: Int, word: Str) -> List<Int> {
  @language.gaps(word).filter(gap => @digit(id, word, gap) > 0)
}

fn Audit.testing_words(self, id: Int) -> List<Text> {
  @words.filter(word => not @tested_gaps(id, word).is_empty())
}

// From the last pattern to the first, each tested one goes unless it's a gap's only winner.
fn Audit.staying(self) -> List<Int> {
  var words = copy @words, kept = @ids()
  for id, word in @language.exceptions {
    if @is_same_as_patterns(id) { words.push(word) }
  }

  for id in @ids().reversed() {
    is_needed =
      words.any(word => @language.gaps(word).any(gap => @winners(kept, word, gap) == [id]))
    if not is_needed and not @testing_words(id).is_empty() { kept.retain(other => other != id) }
  }

  kept
}

fn Audit.redundant_lines(self) -> List<Choices> {
  kept = @staying()
  @ids().filter(id => not kept.has(id)).map(id => {
    words = @testing_words(id)
    @tested_gaps(id, words[0]).map(gap => {
      example = "{marked(words[0], gap)} by {@verdict(kept, words[0], gap)}"
      @pattern_line(id, "always overruled or tied, as at {example}")
    })
  })
}

fn Audit.untested_lines(self) -> List<Choices> {
  @ids().filter(id => @testing_words(id).is_empty()).map(id => {
    reason = if @words.all(word => model.digit(@language.patterns[id], word, 0) is none) {
      "matches no listed word"
    } else {
      "matches, but has no digit where a listed word could break"
    }

    just(@pattern_line(id, reason))
  })
}
