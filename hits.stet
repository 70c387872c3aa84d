// A hit is a position with its score. This has the order that hits rank in, and a compact list of
// them.

import sorted/numbers { sort_ints }
import ./picture { Picture }
import ./reference { Reference }
import ./score { Score }

// A position of the top left corner of the reference's bounds, at one scale.
internal data Hit { x: Size, y: Size, score: Score }

// A plain scan, which scores one position at a time, comes across this hit.
internal spec fn Hit.is_real(self, screen: Picture, reference: Reference) -> Bool {
  opaque
  reference.score_at(screen, @x - reference.bounds.x, @y - reference.bounds.y) == @score
}

// The best score sorts first, and equal scores go in reading order. `pack` puts the same order in
// a key, so the two have to change together.
internal fn Hit.rank(self) -> (Int, Int, Int) { (-@score.units, @y, @x) }

// The opposite of ranking later. Claims use this one, so that they share no mistake with `rank` or
// `pack`.
internal spec fn Hit.is_as_good_as(self, other: Hit) -> Bool {
  @score > other.score
    or (@score == other.score and (@y < other.y or (@y == other.y and @x <= other.x)))
}

// A key has room for this many positions, which would take a screenshot of over 8 terabytes.
const position_count = 1 << 43

// A list of hits that takes eight bytes for each. On a screen that ties all over, nearly every
// position is a hit at every scale, so these lists are most of a search's memory.
internal type Hits {
  // Of the screen.
  internal readonly width: Size,
  keys: List<Int> = [],
} where width >= 1
  claim every key in @keys { is_key(key) }

spec fn is_key(key: Int) -> Bool { -1_000_000 <= key.floor_div(position_count) <= 1_000_000 }

// A key's low bits count positions in reading order, and the rest are its negated score. So sorting
// keys puts their hits in the order of `Hit.rank`.
fn pack(hit: Hit, width: Size) -> Int {
  require hit.x < width, hit.y * width + hit.x < position_count
  claim is_key(result), unpack(result, width) == hit

  -hit.score.units * position_count + hit.y * width + hit.x
}

fn unpack(key: Int, width: Size) -> Hit {
  proved require is_key(key), width >= 1

  position = key.floor_mod(position_count)
  score = Score.units(-key.floor_div(position_count))
  Hit { x: position % width, y: position / width, score }
}

internal spec fn Hits.list(self) -> [Hit] {
  opaque

  claim result.size == @size()

  @keys.map(key => unpack(key, @width))
}

internal fn Hits.new(width: Size) -> Hits {
  require width >= 1
  claim result.list().is_empty()

  Hits { width }
}

internal fn Hits.size(self) -> Size { @keys.size }

internal fn Hits.get(self, at: Size) -> Hit? {
  claim result == @list().get(at)

  unpack(try @keys.get(at), @width)
}

internal fn Hits.push(edit self, hit: Hit) {
  claim @list() == (old self).list() + [hit]

  @keys.push(pack(hit, @width))
}

internal fn Hits.append(edit self, take other: Hits) {
  require other.width == @width
  claim @list() == (old self).list() + (old other).list()

  @keys.append(take other.keys)
}

internal spec fn is_best_first(hits: [Hit]) -> Bool {
  every j in 0..hits.size {
    every i in 0..j { hits[i].is_as_good_as(hits[j]) }
  }
}

// The prelude's sorts would take a second list. In an optimized build, this one doesn't.
internal fn Hits.sort(edit self) {
  claim is_best_first(@list())
  claim every hit: Hit { @list().has(hit) == (old self).list().has(hit) }

  sort_ints(edit @keys)
}
