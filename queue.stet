// The hits at one scale that may still become places. A place marks the positions that are close to
// it, so passing over a hit takes one look, however many scales there are.

import ./picture { Rect }
import ./places { Layer, Match }

internal type Queue {
  // Its hits are best first.
  layer: Layer,
  // By row and column. A row only reaches as far as its last hit, so most rows are empty.
  is_dropped: List<List<Bool>>,
  // The number of the first hit that hasn't been dropped.
  next: Size = 0,
}

internal fn Queue.new(take layer: Layer) -> Queue {
  var lengths = List<Size>()
  for hit in layer.hits {
    lengths.grow_to(hit.y + 1, 0)
    lengths[hit.y] = max(lengths[hit.y], hit.x + 1)
  }

  Queue { layer, is_dropped: lengths.map(length => List.filled(length, false)) }
}

internal fn Queue.first(self) -> Match? { @layer.to_match(try @layer.hits.get(@next)) }

internal fn Queue.drop_close_to(edit self, bounds: Rect) {
  (left, right) = close_range(bounds.x, bounds.width, @layer.box.width)
  (top, bottom) = close_range(bounds.y, bounds.height, @layer.box.height)
  for y in top..min(bottom, @is_dropped.size) {
    edit row = @is_dropped[y]
    for x in left..min(right, row.size) { row[x] = true }
  }

  while @layer.hits.get(@next) is some(hit) and @is_dropped[hit.y][hit.x] { @next += 1 }
}

// Along one side, the starts of the hits that are close to a place: the first, and one past the
// last. Lengths are doubled on the way, since a middle may be half way through a pixel.
fn close_range(place_start: Size, place_length: Size, hit_length: Size) -> (Size, Int) {
  centered = 2 * place_start + place_length - hit_length
  reach = min(place_length, hit_length)
  (max((centered - reach).floor_div(2) + 1, 0), (centered + reach + 1).floor_div(2))
}
