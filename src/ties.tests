test "a sole winner stays, and a pattern that never wins goes" {
  expect choose_removals([[0]], [true, true]) == [false, true]
}

test "of patterns that always tie, only the first stays" {
  expect choose_removals([[2, 0, 1]], [true, true, true]) == [false, true, true]
}

test "an earlier pattern goes if the one that it ties with has to stay" {
  expect choose_removals([[0, 1], [1]], [true, true]) == [true, false]
  expect choose_removals([[0, 1]], [true, false]) == [true, false]
}

test "in a ring of ties, each could go alone, but only one does" {
  expect choose_removals([[0, 1], [1, 2], [2, 0]], [true, true, true]) == [false, false, true]
}

test "the latest pattern goes, even if two earlier ones could have gone in its place" {
  expect choose_removals([[0, 2], [1, 2]], [true, true, true]) == [false, false, true]
}
