// The ratings of a whole region of positions, by one sketch.

import ./block { Block, block_height, block_width, cover, lanes_within }
import ./cells { Cells, Ratings, lanes_reaching }
import ./picture { Picture, Rect }
import ./sketch { Rating, Sketch }

// A cell that's rated highest in its block, where a good score is likely.
internal data Lead { x: Size, y: Size, rating: Rating }

internal data Survey {
  area: Rect,
  cell: Size,
  // For each block of the area's cover.
  ratings: List<Ratings>,
  // The region's best few, best first.
  leads: List<Lead>,
}

const leads_per_region = 8

internal simd fn Survey.new(
  screen: Picture,
  area: Rect,
  sketch: Sketch,
  count: Int,
  edit cells: Cells,
) -> Survey {
  blocks = cover(area, sketch.cell)
  cells.load(screen, area, sketch)
  ratings = cells.rate(blocks, sketch, count)

  var leads = List<Lead>(), least: Rating = 1
  for number, block in blocks {
    if block.lanes & lanes_reaching(ratings[number], least) == 0 { continue }
    lead = best_lane(block, ratings[number], sketch.cell)
    leads.insert(leads.partition_point(other => other.rating >= lead.rating), lead)
    if leads.size > leads_per_region {
      leads.truncate(leads_per_region)
      least = leads[leads_per_region - 1].rating.saturating_add(1)
    }
  }

  Survey { area, cell: sketch.cell, ratings, leads }
}

inline fn best_lane(block: Block, ratings: Ratings, cell: Size) -> Lead {
  var rating: Rating = 0
  for lane in 0..ratings.size {
    rating = max(rating, if (block.lanes >> lane) & 1 == 1 { ratings[lane] } else { 0 })
  }

  lane = Int((block.lanes & lanes_reaching(ratings, rating)).trailing_zeros())
  Lead { x: block.x + lane % block_width * cell, y: block.y + lane / block_width * cell, rating }
}

internal fn Survey.reaches(self, least: Rating) -> Bool {
  @leads.first() is some(best) and best.rating >= least
}

// The cells of a part of the region that are rated at least this.
internal simd fn Survey.select(self, part: Rect, least: Rating) -> List<Block> {
  (width, height) = (block_width * @cell, block_height * @cell)
  (left, top) = (part.x - @area.x, part.y - @area.y)
  columns = @area.width.ceil_div(width)
  var blocks = List<Block>()
  for row in top / height..(top + part.height).ceil_div(height) {
    for column in left / width..(left + part.width).ceil_div(width) {
      reaching = lanes_reaching(@ratings[row * columns + column], least)
      if reaching == 0 { continue }
      (x, y) = (@area.x + column * width, @area.y + row * height)
      lanes = reaching & lanes_within(part, x, y, @cell)
      if lanes != 0 { blocks.push(Block { x, y, lanes }) }
    }
  }

  blocks
}
