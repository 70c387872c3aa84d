// The positions of some blocks' lanes, in reading order.
fn positions(blocks: [Block]) -> List<(Int, Int)> {
  var all = List<(Int, Int)>()
  for block in blocks {
    for lane in 0..lane_count {
      if (block.lanes >> lane) & 1 == 1 {
        all.push((block.y + lane / block_width, block.x + lane % block_width))
      }
    }
  }

  all.sorted()
}

test "a cover has each position of its area once" {
  (width, height) = (each(1, 15, 16, 17, 40), each(1, 4, 5, 11))
  expect positions(cover(Rect { x: 3, y: 7, width, height }))
    == List.filled_by(width * height, at => (7 + at / width, 3 + at % width))
}
