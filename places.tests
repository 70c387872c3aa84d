// Hits of a square with this side, whose scale is five times that.
fn layer(side: Size, hits: [(Size, Size, Score)]) -> Layer {
  var all = Hits.new(100)
  for (x, y, score) in hits { all.push(Hit { x, y, score }) }
  Layer { scale: 5 * side, box: Rect { x: 0, y: 0, width: side, height: side }, hits: all }
}

// The corner and side of each place.
fn merged(layers: [Layer]) -> List<(Int, Int, Int)> {
  merge(copy layers).map(place => (place.x, place.y, Int(place.bounds.width)))
}

test "the best of some close hits stands for them all" {
  expect merged([layer(20, [(19, 20, 0.9), (20, 20, 1), (29, 11, 0.95)])]) == [(20, 20, 20)]
}

test "hits that are just half their size apart stay separate, and ties go in reading order" {
  expect merged([layer(20, [(5, 15, 1), (15, 5, 1), (5, 5, 1)])])
    == [(5, 5, 20), (15, 5, 20), (5, 15, 20)]
}

test "a hit that was dropped doesn't join the places on either side of it" {
  expect merged([layer(20, [(0, 0, 1), (6, 0, 0.95), (12, 0, 0.9)])]) == [(0, 0, 20), (12, 0, 20)]
}

test "a hit that was dropped for another scale's doesn't drop one of its own" {
  expect merged([layer(20, [(6, 0, 0.95), (12, 0, 0.9)]), layer(22, [(0, 0, 1)])])
    == [(0, 0, 22), (12, 0, 20)]
}

test "of equal scores the larger scale is first, in whatever order the layers come" {
  (small, large) = (layer(20, [(0, 0, 1), (99, 0, 0.9)]), layer(30, [(50, 50, 1)]))
  expect merged(each([small, large], [large, small])) == [(50, 50, 30), (0, 0, 20), (99, 0, 20)]
}

test "it takes half the smaller size between the exact middles to be separate" {
  // The large one's middle is at 30.5, and a small one's is 5 past its corner.
  (at, count) = each((20, 2), (21, 1), (30, 1), (31, 2))
  (x, y) = each((at, 25), (25, at))
  score: Score = each(0.9, 1)
  expect merged([layer(10, [(x, y, score)]), layer(41, [(10, 10, 0.95)])]).size == count
}
