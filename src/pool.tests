import ./samples { matcher_of, words_of }

// The candidate for the gap between a and b, with no dots.
fn a_b(digit: Digit) -> Candidate {
  marks = Marks { starts_word: false, ends_word: false, gap: 1, digit }
  Candidate { letters: ['a', 'b'], marks }
}

fn is_kept(candidate: Candidate, patterns: Str, word: Str, margins: Margins = Margins {}) -> Bool {
  var pool = Pool()
  pool.add(candidate)
  pool.protect(words_of(word)[0], matcher_of(patterns), margins)
  pool.fix_count(candidate) is not none
}

test "a candidate is struck out if it adds a break that a word lacks, or hides one that it has" {
  expect is_kept(a_b(1), "", "ta-ble") and not is_kept(a_b(1), "", each("crab", "a-bab"))
  expect is_kept(a_b(2), "a1", "crab") and not is_kept(a_b(2), "a1", "ta-ble")
}

test "a candidate is struck out even if the gap was already a mistake" {
  expect not is_kept(a_b(3), "a1", "crab")
}

test "a candidate does no harm where it's overruled or tied, or outside the margins" {
  expect is_kept(a_b(1), each("a1", "a2"), "crab")
  expect is_kept(a_b(1), "", "crab", Margins { right: 2 })
}

test "a dot keeps a candidate from the middle of a word" {
  first = Candidate { ..a_b(1), marks: Marks { ..a_b(1).marks, starts_word: true } }
  last = Candidate { ..a_b(1), marks: Marks { ..a_b(1).marks, ends_word: true } }
  expect is_kept(first, "", "cab") and not is_kept(first, "", "abc")
  expect is_kept(last, "", "abc") and not is_kept(last, "", "cab")
}

test "a candidate also fixes the mistakes that need only a lower digit" {
  var pool = Pool()
  for digit in [1, 3, 1] { pool.add(a_b(Digit(digit))) }
  expect pool.fix_count(a_b(1)) == 2 and pool.fix_count(a_b(3)) == 3
}
