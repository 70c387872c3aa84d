// The hits at one scale that may still become places. A place marks the positions that are close to
// it, so passing over a hit takes one look, however many scales there are.

import bitset { BitSet }
import ./picture { Rect }
import ./places { Hit, Layer, Match }

internal type Queue {
  // Its hits are best first.
  layer: Layer,
  // For each row, as far down as any is marked, the columns that are close to a place.
  marks: List<BitSet> = [],
  // The number of the first hit that hasn't been dropped.
  next: Size = 0,
}

internal fn Queue.new(take layer: Layer) -> Queue { Queue { layer } }

fn is_marked(marks: [BitSet], hit: Hit) -> Bool { hit.y < marks.size and marks[hit.y].has(hit.x) }

internal fn Queue.first(self) -> Match? { @layer.to_match(try @layer.hits.get(@next)) }

internal fn Queue.drop_close_to(edit self, bounds: Rect) {
  (left, right) = close_range(bounds.x, bounds.width, @layer.box.width)
  (top, bottom) = close_range(bounds.y, bounds.height, @layer.box.height)
  @marks.grow_to(bottom, BitSet.new())
  for y in top..bottom { _ = @marks[y].add_range(left, right) }
  while @layer.hits.get(@next) is some(hit) and is_marked(@marks, hit) { @next += 1 }
}

// Along one side, the starts of the hits that are close to a place: the first, and one past the
// last. Lengths are doubled on the way, since a middle may be half way through a pixel.
fn close_range(place_start: Size, place_length: Size, hit_length: Size) -> (Size, Size) {
  centered = 2 * place_start + place_length - hit_length
  reach = min(place_length, hit_length)
  (first, end) = ((centered - reach).floor_div(2) + 1, (centered + reach + 1).floor_div(2))

  // A large hit that was close to a small place might start off the screen.
  (max(first, 0), max(end, 0))
}
