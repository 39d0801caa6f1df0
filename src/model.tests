// A slow, plain model of the spec. It works on ASCII text as written, and calls none of the
// program.

// The highest digit that the pattern puts at the gap, or none if it doesn't match the word.
pub fn digit(pattern: Str, word: Str, gap: Int) -> Int? {
  dotted = ".{word.replace("-", "")}."
  var best: Int? = none
  for start in 0..dotted.size {
    var at = start, fits = true, found = 0
    for byte in pattern.bytes {
      if byte.is_digit() {
        if at == gap + 1 { found = Int(byte - '0') }
      } else {
        if dotted.get(at) != byte { fits = false }
        at += 1
      }
    }

    if fits { best = max(best else 0, found) }
  }

  best
}

pub fn winning_digit(patterns: [Text], word: Str, gap: Int) -> Int {
  patterns.filter_map(pattern => digit(pattern, word, gap)).max() else 0
}
