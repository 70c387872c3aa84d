test "the corners of a vast screen come back whole and in order, at each end of the scores" {
  (width, height) = each((1 << 22, 1 << 21), (1 << 42, 2), (2, 1 << 42))
  scores: [Score; 4] = [1, 0, -0.000001, -1]
  corners = [(0, 0), (width - 1, 0), (0, height - 1), (width - 1, height - 1)]
  ranked = scores.flat_map(score => corners.map(((x, y)) => Hit { x, y, score }))

  var hits = Hits.new(width)
  for hit in ranked.reversed() { hits.push(hit) }
  hits.sort()
  for at, hit in ranked { expect hits.get(at) == hit }
  expect hits.get(ranked.size) is none
}
