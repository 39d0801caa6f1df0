// Chooses which of some tied patterns can go. Two patterns that tie can each be removed alone, but
// not together, so they're removed one at a time, and each is judged against those that are left.

// The ids of the patterns that share the win at some gap. There may be just one.
pub type Tie = List<Size>

// The id is the first in the tie, and all the others are removed.
pub spec fn is_kept_for(tie: [Size], id: Int, is_removed: [Bool]) -> Bool {
  tie.any(member => member == id) and every member in tie {
    member == id or (member > id and is_removed.get(member) == true)
  }
}

// Says which candidates to remove. Where there's a choice, the higher id goes.
pub fn choose_removals(ties: [Tie], is_candidate: [Bool]) -> List<Bool> {
  proved require every tie in ties {
    tie.size > 0 and every id in tie { id < is_candidate.size }
  }

  claim result.size == is_candidate.size
  claim every id, is_removed in result {
    if is_removed { is_candidate[id] }
  }

  // Every tie keeps a member, and a candidate stays only for a tie that has no earlier member.
  claim every tie in ties { tie.any(id => not result[id]) }
  claim every id, is_removed in result {
    if is_candidate[id] and not is_removed { ties.any(tie => is_kept_for(tie, id, result)) }
  }

  positions = positions_by_id(ties, is_candidate.size)
  var is_removed = List.filled(is_candidate.size, false)
  for id in reverse 0..is_candidate.size {
    invariant every other, is_gone in is_removed {
      if is_gone { is_candidate[other] and other >= id }
    }

    // A pattern goes only while each of its ties has another member left.
    invariant every tie in ties { tie.any(other => not is_removed[other]) }

    // One pass is enough, since a pattern that's left alone in a tie stays so as others go.
    invariant every other in id..is_candidate.size {
      if is_candidate[other] and not is_removed[other] {
        ties.any(tie => is_kept_for(tie, other, is_removed))
      }
    }

    is_covered =
      positions[id].all(at => ties[at].any(other => other != id and not is_removed[other]))
    if is_candidate[id] and is_covered { is_removed[id] = true }
  }

  is_removed
}

// For each id, the positions of the ties that it's in.
fn positions_by_id(ties: [Tie], id_count: Size) -> List<List<Size>> {
  proved require every tie in ties {
    every id in tie { id < id_count }
  }

  claim result.size == id_count
  claim every id, found in result {
    every at in found { at < ties.size and ties[at].has(id) }
  }

  claim every at, tie in ties {
    every id in tie { result[id].has(at) }
  }

  var positions = List.filled(id_count, List<Size>())
  for at, tie in ties {
    for member in tie { positions[member].push(at) }
  }

  positions
}
