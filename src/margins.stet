// Which of a word's gaps the audit looks at.

pub type Margin = Int where it >= 1, "has to be at least 1"

// The fewest letters that a break leaves before it and after it.
pub data Margins { left: Margin = 1, right: Margin = 1 }

pub fn Margins.allow(self, word_size: Size, gap: Int) -> Bool {
  claim result == (gap >= @left and word_size - gap >= @right)
  claim if result { 0 < gap < word_size }

  @left <= gap <= word_size - @right
}

test "TeX's usual margins leave one gap in a word of five letters" {
  gap = each(0..=5)
  expect Margins { left: 2, right: 3 }.allow(5, gap) == (gap == 2)
}
