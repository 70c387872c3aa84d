import ./picture { Picture }

fn plan_for(width: Size, height: Size) -> Plan {
  grays = List.filled_by(width * height, at => u8(at % 7 * 30))
  positions = Rect { x: 0, y: 0, width: 1921 - width, height: 1081 - height }
  reference = Reference.new(Picture.new(width, height, grays, :gray))
  Plan.new(reference, positions, Goal { min_kept: 0.88, margin: 0.02 }, :cheapest)
}

test "blocks that are far apart are loaded apart" {
  blocks = [(0, 0), (400, 200), (16, 4)].map(((x, y)) => Block { x, y, lanes: 1 })
  groups = plan_for(16, 16).groups(blocks, 1)
  expect groups.map(group => group.map(block => Int(block.x))) == [[0, 16], [400]]
}

test "a tile's windows fit in its transform, and tiles start at whole blocks and cells" {
  (width, height) = (each(2, 17, 18, 113, 114), each(1, 25, 26, 57, 58))
  plan = plan_for(width, height)
  for tile in plan.tiles(plan.positions) {
    expect tile.x % block_width == 0 and tile.y % max_cell == 0
    expect tile.width.round_up(block_width) + width - 1 <= plan.shape.width
    expect tile.height.round_up(block_height) + height - 1 <= plan.shape.height
  }
}
