const square = Spacing { across: 10, down: 10 }

fn hit(x: Size, y: Size, score: Score) -> Hit { Hit { x, y, score } }

test "the best of some close hits stands for them all" {
  hits = [hit(19, 20, 0.9), hit(20, 20, 1), hit(29, 11, 0.95)]
  expect merge(hits, square) == [hit(20, 20, 1)]
}

test "hits that are just the spacing apart stay separate, and ties go in reading order" {
  hits = [hit(5, 15, 1), hit(15, 5, 1), hit(5, 5, 1)]
  expect merge(hits, square) == [hit(5, 5, 1), hit(15, 5, 1), hit(5, 15, 1)]
}

test "a hit that was dropped doesn't join the places on either side of it" {
  hits = [hit(0, 0, 1), hit(6, 0, 0.95), hit(12, 0, 0.9)]
  expect merge(hits, square) == [hit(0, 0, 1), hit(12, 0, 0.9)]
}
