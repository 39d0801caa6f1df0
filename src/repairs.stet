// Settles which of the chosen repairs are needed, and which mistakes they leave.
import ./audit { Findings, Inputs }
import ./choice { Repair }
import ./entries { Pattern, Word }
import ./matcher { Matcher }
import ./mistakes { Mistake }
import ./pruning
import ./safety
import ./ties { Tie }

pub data Plan {
  repairs: List<Repair>,               // those that fix most come first
  beyond_repair: List<List<Mistake>>,  // for each listed word
}

pub spec fn Plan.patterns(self) -> [Pattern] { @repairs.map(repair => repair.pattern) }

pub fn plan(inputs: Inputs, findings: Findings) -> Plan {
  proved require pruning.has_right_needs(inputs, findings), pruning.protects_all(inputs, findings)

  // No repair turns a correct gap of a trusted word into a mistake, even after pruning.
  claim every repair in result.repairs { safety.is_safe(repair.pattern, inputs) }
  claim safety.spoil_nothing(result.patterns(), inputs, findings)

  chosen = choice.choose(inputs, findings)
  matcher = Matcher(chosen.map(repair => repair.pattern))
  beyond_repair = List.filled_by(inputs.words.size, index => {
    findings.mistakes[index].filter(
      mistake => fixers(matcher, inputs.words[index], mistake).is_empty()
    )
  })

  // The repairs that fix one mistake are like patterns that tie: one of them has to stay.
  shared = ties_of(matcher, inputs.words, findings.mistakes)
  is_dropped = ties.choose_removals(shared, List.filled(chosen.size, true))
  var repairs = List<Repair>()
  for id, repair in chosen {
    if not is_dropped[id] { repairs.push(repair) }
  }

  planned = Plan { repairs: repairs.sorted_by(repair => -repair.fix_count), beyond_repair }
  proof safety.harmless_if_safe(planned.patterns(), inputs, findings)
  planned
}

// Returns the ids of the repairs that fix the mistake. They're safe, so beating its digit is
// enough.
fn fixers(repairs: Matcher, word: Word, mistake: Mistake) -> Tie {
  :patterns(verdict) = mistake.cause else return []
  repairs.votes(word.letters)
    .filter(vote => vote.gap == mistake.gap and vote.digit > verdict.digit)
    .map(vote => vote.id)
}

// Returns the fixers of each mistake that has any.
fn ties_of(repairs: Matcher, words: [Word], by_word: [List<Mistake>]) -> List<Tie> {
  var found = List<Tie>()
  for index, word in words {
    for mistake in by_word[index] {
      ids = fixers(repairs, word, mistake)
      if not ids.is_empty() { found.push(ids) }
    }
  }

  found
}

pub fn Plan.correct_word_count(self) -> Int { @beyond_repair.count(left => left.is_empty()) }
