// The hits at one scale that may still become places. A place marks the positions that are close to
// it, so passing over a hit takes one look, however many scales there are.

import bitset { BitSet }
import parallel
import ./hits { Hit, is_best_first }
import ./picture { Rect }
import ./places { Layer, Match, are_separate, better, is_among }

internal type Queue {
  layer: Layer,
  // For each row, as far down as any is marked, the columns that are close to a place.
  marks: List<BitSet> = [],
  // The number of the first hit that hasn't been dropped.
  next: Size = 0,
}
  claim is_best_first(@layer.hits.list())
  claim @next <= @layer.hits.size(),
    every at in 0..@next { is_marked(@marks, @layer.hits.list()[at]) }
  claim if @layer.hits.list().get(@next) is some(hit) { not is_marked(@marks, hit) }

spec fn Queue.holds(self, one: Match) -> Bool {
  @layer.has(one) and not is_marked(@marks, one.hit())
}

internal spec fn is_queued(one: Match, queues: [Queue]) -> Bool {
  any queue in queues { queue.holds(one) }
}

internal fn list_queues(take layers: List<Layer>) -> List<Queue> {
  claim every one: Match { is_queued(one, result) == is_among(one, old layers) }

  parallel.each_index(layers.size, number => layers[number].hits.sort())
  var queues = List<Queue>()
  for layer in take layers { queues.push(Queue { layer }) }
  queues
}

fn is_marked(marks: [BitSet], hit: Hit) -> Bool { hit.y < marks.size and marks[hit.y].has(hit.x) }

// The hit that ranks first, of those that haven't been dropped.
internal fn first_of(queues: [Queue]) -> Match? {
  claim if result is some(first) { is_queued(first, queues) }
  claim every one: Match {
    if is_queued(one, queues) { result is some(first) and first.is_as_good_as(one) }
  }

  var first: Match? = none
  for queue in queues { first = better(first, queue.first() else continue) }
  first
}

fn Queue.first(self) -> Match? {
  claim if result is some(first) { @holds(first) }
  claim every one: Match {
    if @holds(one) { result is some(first) and first.is_as_good_as(one) }
  }

  @layer.to_match(try @layer.hits.get(@next))
}

internal fn drop_close_to(bounds: Rect, edit queues: [Queue]) {
  claim every one: Match {
    is_queued(one, queues) == (is_queued(one, old queues) and are_separate(one.bounds, bounds))
  }

  for edit queue in queues { queue.drop_close_to(bounds) }
}

fn Queue.drop_close_to(edit self, bounds: Rect) {
  claim every one: Match {
    @holds(one) == ((old self).holds(one) and are_separate(one.bounds, bounds))
  }

  columns = close_range(bounds.x, bounds.width, @layer.box.width)
  rows = close_range(bounds.y, bounds.height, @layer.box.height)
  mark(edit @marks, columns, rows)
  while @layer.hits.get(@next) is some(hit) and is_marked(@marks, hit) { @next += 1 }
}

fn mark(edit marks: List<BitSet>, columns: (Size, Size), rows: (Size, Size)) {
  claim every hit: Hit {
    is_marked(marks, hit)
      == (is_marked(old marks, hit)
        or (columns.0 <= hit.x < columns.1 and rows.0 <= hit.y < rows.1))
  }

  marks.grow_to(rows.1, BitSet.new())
  for y in rows.0..rows.1 {
    invariant every hit: Hit {
      is_marked(marks, hit)
        == (is_marked(old marks, hit) or (columns.0 <= hit.x < columns.1 and rows.0 <= hit.y < y))
    }

    _ = marks[y].add_range(columns.0, columns.1)
  }
}

// Along one side, the starts of the hits that are close to a place: the first, and one past the
// last. Lengths are doubled on the way, since a middle may be half way through a pixel.
fn close_range(place_start: Size, place_length: Size, hit_length: Size) -> (Size, Size) {
  centered = 2 * place_start + place_length - hit_length
  reach = min(place_length, hit_length)
  (first, end) = ((centered - reach).floor_div(2) + 1, (centered + reach + 1).floor_div(2))

  // The range may reach past the screen's left or top, where there are no hits.
  (max(first, 0), max(end, 0))
}
