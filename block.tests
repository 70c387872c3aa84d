import random

// The positions of some blocks' lanes, in reading order.
fn positions(blocks: [Block]) -> List<(Int, Int)> {
  var all = List<(Int, Int)>()
  for block in blocks {
    for lane in 0..lane_count {
      if (block.lanes >> lane) & 1 == 1 {
        all.push((block.y + lane / block_width, block.x + lane % block_width))
      }
    }
  }

  all.sorted()
}

test "a cover has each position of its area once" {
  (width, height) = (each(1, 15, 16, 17, 40), each(1, 4, 5, 11))
  expect positions(cover(Rect { x: 3, y: 7, width, height }))
    == List.filled_by(width * height, at => (7 + at / width, 3 + at % width))
}

test "refining keeps just the positions of the chosen cells that are in the area" (seed: u64) {
  var rng = random.new(seed)
  ratio = [2, 4, 8][rng.below(3)]
  area = Rect {
    x: 8 * rng.below(3),
    y: 8 * rng.below(2),
    width: rng.between(1, 130),
    height: rng.between(1, 34),
  }

  block = Block { x: 0, y: 0, lanes: rng.next() & rng.next() & rng.next() }

  var inside = [block][..].list(), all = [block][..].list(), cell = ratio
  while cell > 1 {
    inside = refine(inside, cell, area)
    all = refine(all, cell, Rect { x: 0, y: 0, width: 128, height: 32 })
    cell /= 2
  }

  expect count_refined([block], ratio) == all.size
  expect positions(inside) == positions(cover(area)).filter(((y, x)) => {
    (column, row) = (x / ratio, y / ratio)
    column < 16 and row < 4 and (block.lanes >> (16 * row + column)) & 1 == 1
  })
}
