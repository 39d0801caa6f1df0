// Ranks the patterns by how many mistakes they're blamed for.
import ./mistakes { Kind, Mistake }

pub data Culprit { id: Size, wrong: Int = 0, missed: Int = 0 }

pub spec fn blames(mistake: Mistake, id: Int, kind: Kind) -> Bool {
  mistake.kind == kind
    and mistake.cause is :patterns(verdict)
    and verdict.winners.any(winner => winner == id)
}

// How many mistakes of this kind name the pattern, in all the words.
pub spec fn times_blamed(by_word: [List<Mistake>], id: Int, kind: Kind) -> Int {
  by_word.sum(found => found.count(mistake => blames(mistake, id, kind)))
}

pub spec fn names_each_once(mistake: Mistake) -> Bool {
  if mistake.cause is :patterns(verdict) { verdict.winners.all_distinct(id => id) } else { true }
}

pub spec fn Culprit.total(self) -> Int { @wrong + @missed }

// The worse comes first, or of two that are as bad, the earlier in the file.
pub spec fn Culprit.outranks(self, other: Culprit) -> Bool {
  @total() > other.total() or (@total() == other.total() and @id < other.id)
}

pub spec fn is_ranking(culprits: [Culprit], by_word: [List<Mistake>]) -> Bool {
  every id: Size {
    culprits.any(culprit => culprit.id == id)
      == (times_blamed(by_word, id, :wrong) + times_blamed(by_word, id, :missed) > 0)
  }
    and every culprit in culprits {
      culprit.wrong == times_blamed(by_word, culprit.id, :wrong)
        and culprit.missed == times_blamed(by_word, culprit.id, :missed)
    }
    and every later, culprit in culprits {
      every earlier in 0..later { culprits[earlier].outranks(culprit) }
    }
}

pub fn rank(by_word: [List<Mistake>]) -> List<Culprit> {
  proved require every found in by_word { found.all(names_each_once) }

  // Just the blamed patterns are listed, with their true counts, worst first.
  claim is_ranking(result, by_word)
  claim result.all_distinct(culprit => culprit.id)

  var tally = Tally {}
  for index, found in by_word {
    invariant every id: Size {
      every kind: Kind {
        tally.count(id, kind) == times_blamed(by_word[..index], id, kind)
      }
    }

    tally.add_word(found)
  }

  tally.by_id.values().sorted_by(culprit => (-(culprit.wrong + culprit.missed), culprit.id))
}

type Tally { by_id: Map<Size, Culprit> = Map() }
  claim every id, culprit in @by_id { culprit.id == id and culprit.total() > 0 }

spec fn Tally.count(self, id: Size, kind: Kind) -> Int {
  culprit = @by_id.get(id) else return 0
  if kind is :wrong { culprit.wrong } else { culprit.missed }
}

fn Tally.add_word(edit self, found: [Mistake]) {
  proved require found.all(names_each_once)

  claim every id: Size {
    every kind: Kind {
      @count(id, kind) == (old self).count(id, kind) + found.count(each => blames(each, id, kind))
    }
  }

  for mistake in found { @add_mistake(mistake) }
}

fn Tally.add_mistake(edit self, mistake: Mistake) {
  proved require names_each_once(mistake)

  claim every id: Size {
    every kind: Kind {
      @count(id, kind) == (old self).count(id, kind) + Int(blames(mistake, id, kind))
    }
  }

  :patterns(verdict) = mistake.cause else return
  for done, winner in verdict.winners {
    invariant every id, culprit in @by_id { culprit.id == id and culprit.total() > 0 }
    invariant every id: Size {
      every kind: Kind {
        @count(id, kind)
          == (old self).count(id, kind)
            + Int(kind == mistake.kind and verdict.winners[..done].has(id))
      }
    }

    edit culprit = @by_id.get_or_insert(winner, Culprit { id: winner })
    match mistake.kind {
      :wrong => culprit.wrong += 1
      :missed => culprit.missed += 1
    }
  }
}
