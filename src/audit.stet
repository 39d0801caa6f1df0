// Runs every check over the inputs, and gathers the findings.
import ./coverage { Coverage }
import ./entries { Word }
import ./exceptions { Exceptions, Need }
import ./margins { Margins }
import ./matcher { Matcher }
import ./mistakes { Mistake }

pub data Inputs { matcher: Matcher, exceptions: Exceptions, words: List<Word>, margins: Margins }

pub data Findings {
  mistakes: List<List<Mistake>>,  // for each listed word
  needs: List<Need>,              // for each exception
  coverage: List<Coverage>,       // for each pattern
}

pub fn run(inputs: Inputs) -> Findings {
  Inputs { matcher, exceptions, words, margins } = inputs
  Findings {
    mistakes: words.map(word => mistakes.find(matcher, exceptions, margins, word)),
    needs: List.filled_by(exceptions.words.size, id => exceptions.need(id, matcher, margins)),
    coverage: coverage.measure(matcher, words, margins),
  }
}

pub fn Findings.faulty_word_count(self) -> Int { @mistakes.count(found => not found.is_empty()) }

// How many mistakes a pattern is blamed for.
pub data Culprit { id: Size, wrong: Int = 0, missed: Int = 0 }

// Returns the blamed patterns, worst first.
pub fn Findings.culprits(self) -> List<Culprit> {
  var by_id = Map<Size, Culprit>()
  for found in @mistakes {
    for mistake in found {
      :patterns(verdict) = mistake.cause else continue
      for id in verdict.winners {
        edit culprit = by_id.get_or_insert(id, Culprit { id })
        match mistake.kind {
          :wrong => culprit.wrong += 1
          :missed => culprit.missed += 1
        }
      }
    }
  }

  by_id.values().sorted_by(culprit => (-(culprit.wrong + culprit.missed), culprit.id))
}
