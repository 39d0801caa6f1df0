// The repairs that the model expects. It tries each candidate on every gap of every trusted word,
// and calls none of the program.
import ./model { Language, has_hyphen, spelling, winning_digit }

pub data Job { language: Language, words: List<Text> }

// A mistake, by the position of its word in the list.
pub data Slip { word: Int, gap: Int }

pub data Choice { text: Text, example: Slip, fixes: List<Slip> }

pub fn Job.trusted(self) -> List<Text> {
  var trusted = copy @words
  for id, word in @language.exceptions {
    is_replaced = @language.exceptions[id + 1..].any(later => spelling(later) == spelling(word))
    if not is_replaced { trusted.push(word) }
  }

  trusted
}

pub fn Job.slips(self) -> List<Slip> {
  var slips = List<Slip>()
  for index, word in @words {
    breaks = @language.breaks(word)
    for gap in @language.gaps(word) {
      if breaks.has(gap) != has_hyphen(word, gap) { slips.push(Slip { word: index, gap }) }
    }
  }

  slips
}

fn Job.is_excepted(self, slip: Slip) -> Bool {
  @language.exceptions.any(word => spelling(word) == spelling(@words[slip.word]))
}

// They're in the order that they begin.
fn Job.candidates(self, slip: Slip) -> List<Text> {
  word = @words[slip.word]
  digit = winning_digit(@language.patterns, word, slip.gap) + 1
  dotted = spelling(".{word}.").map(char => "{char}")
  at = slip.gap + 1
  var found = List<Text>()
  for start in 0..=at {
    for end in at..=dotted.size {
      if 1 <= end - start <= 8 and digit <= 9 {
        found.push("{dotted[start..at].join("")}{digit}{dotted[at..end].join("")}")
      }
    }
  }

  found
}

fn letters_and_dots(pattern: Str) -> List<Char> {
  spelling(pattern).filter(char => not char.is_digit())
}

fn Job.beats(self, pattern: Str, word: Str, gap: Int) -> Bool {
  digit = model.digit(pattern, word, gap) else 0
  digit > 0 and digit > winning_digit(@language.patterns, word, gap)
}

fn Job.is_safe(self, pattern: Str, trusted: [Text]) -> Bool {
  is_odd = pattern.chars.any(char => char is '1' | '3' | '5' | '7' | '9')
  trusted.all(word => @language.gaps(word).all(gap => {
    has_hyphen(word, gap) == is_odd or not @beats(pattern, word, gap)
  }))
}

pub fn Job.chosen(self) -> List<Choice> {
  slips = @slips().filter(slip => not @is_excepted(slip))
  trusted = @trusted()
  var chosen = List<Choice>()
  for example in slips {
    if chosen.any(choice => choice.fixes.has(example)) { continue }
    taken = (@language.patterns + chosen.map(choice => choice.text)).map(letters_and_dots)
    options = @candidates(example)
      .filter(text => not taken.has(letters_and_dots(text)) and @is_safe(text, trusted))
      .map(text => {
        fixes = slips.filter(slip => @beats(text, @words[slip.word], slip.gap))
        Choice { text, example, fixes }
      })

    ranked = options.sorted_by(option => (-option.fixes.size, -option.text.char_count()))
    if ranked.first() is some(best) { chosen.push(best) }
  }

  chosen
}

// They're in the report's order.
pub fn Job.new_patterns(self) -> List<Choice> {
  var kept = @chosen()
  for at in reverse 0..kept.size {
    others = kept[..at] + kept[at + 1..]
    if kept[at].fixes.all(slip => others.any(other => other.fixes.has(slip))) { kept = others }
  }

  kept.sorted_by(choice => -choice.fixes.size)
}

pub fn Job.beyond_repair(self, choices: [Choice]) -> List<Slip> {
  @slips().filter(slip => not choices.any(choice => choice.fixes.has(slip)))
}

// The positions of the listings that become exceptions, after these new patterns. It tries each
// one on every trusted word.
pub fn Job.new_exceptions(self, choices: [Choice]) -> List<Int> {
  left = @beyond_repair(choices)
  trusted = @trusted()
  var chosen = List<Int>(), excepted = @language.exceptions.map(spelling)
  for index, word in @words {
    if not left.any(slip => slip.word == index) or excepted.has(spelling(word)) { continue }
    tried = Language { ..@language, exceptions: @language.exceptions + [word] }
    if trusted.any(other => spoils(@language, tried, other)) { continue }
    chosen.push(index)
    excepted.push(spelling(word))
  }

  chosen
}

pub fn spoils(before: Language, after: Language, word: Str) -> Bool {
  (had, has) = (before.breaks(word), after.breaks(word))
  before.gaps(word)
    .any(gap => had.has(gap) == has_hyphen(word, gap) and has.has(gap) != had.has(gap))
}

// The mistakes that are left once the new patterns and the listings at these positions are added.
pub fn Job.left_after(self, choices: [Choice], excepted: [Int]) -> List<Slip> {
  language = Language {
    ..@language,
    patterns: @language.patterns + choices.map(choice => choice.text),
    exceptions: excepted.map(index => @words[index]) + @language.exceptions,
  }

  Job { language, words: @words }.slips()
}
