// The ratings of a whole zone of positions, by one sketch.

import ./block {
  Block, CellSide, block_height, block_number, block_width, blocks_across, blocks_hold, cover,
  starts_aligned, is_in_its_place, lane_count, lane_number,
}
import ./cells { Cells, Ratings, is_fair, lanes_reaching, ratings_are_right }
import ./hits { Hit }
import ./picture { Picture, Point, Rect }
import ./reference { Reference }
import ./sketch { Rating, Sketch }

// A cell that's rated highest in its block, where a good score is likely.
internal data Lead { x: Size, y: Size, rating: Rating }

internal data Survey {
  area: Rect,
  cell: CellSide,
  // For each block of the area's cover.
  ratings: List<Ratings>,
  // The zone's best few, best first.
  leads: List<Lead>,
}

const leads_per_zone = 8

// The rating of the cell that has a position of the area.
internal spec fn Survey.rating_at(self, x: Int, y: Int) -> Rating {
  opaque
  (@ratings.get(block_number(@area, @cell, x, y)) else [0; lane_count]).get(
    lane_number(@area, @cell, x, y)
  ) else 0
}

// Each real hit in the area is rated fairly, and no higher than the best lead.
internal spec fn Survey.is_fair(
  self,
  sketch: Sketch,
  screen: Picture,
  reference: Reference,
) -> Bool {
  every hit: Hit {
    if hit.is_real(screen, reference) and @area.holds(hit.x, hit.y) {
      is_fair(@rating_at(hit.x, hit.y), hit.score, sketch)
        and @rating_at(hit.x, hit.y) <= top_rating(@leads)
    }
  }
}

internal spec fn top_rating(leads: [Lead]) -> Rating {
  if leads.is_empty() { 0 } else { leads[0].rating }
}

internal fn Survey.new(
  screen: Picture,
  area: Rect,
  reference: Reference,
  sketch: Sketch,
  edit cells: Cells,
) -> Survey {
  proved require reference.sketches.any(other => identical(other, sketch))
  claim result.area == area, result.cell == sketch.cell
  claim if ratings_are_right(screen, reference) { result.is_fair(sketch, screen, reference) }

  blocks = cover(area, sketch.cell)
  ratings = cells.rate_area(screen, area, blocks, reference, sketch)
  leads = list_leads(blocks, ratings, sketch.cell)

  Survey { area, cell: sketch.cell, ratings, leads }
}

simd fn list_leads(blocks: [Block], ratings: [Ratings], cell: CellSide) -> List<Lead> {
  require ratings.size == blocks.size
  claim every number, block in blocks { is_at_most(block, ratings[number], top_rating(result)) }

  var leads = List<Lead>(), least: Rating = 1
  for number, block in blocks {
    invariant least <= top_rating(leads) + 1
    invariant every j in 0..leads.size {
      every i in 0..j { leads[i].rating >= leads[j].rating }
    }

    if block.lanes & lanes_reaching(ratings[number], least) == 0 { continue }
    lead = best_lane(block, ratings[number], cell)
    leads.insert(leads.partition_point(other => other.rating >= lead.rating), lead)
    if leads.size > leads_per_zone {
      leads.truncate(leads_per_zone)
      least = leads[leads_per_zone - 1].rating.saturating_add(1)
    }
  }

  leads
}

spec fn is_at_most(block: Block, ratings: Ratings, most: Rating) -> Bool {
  every lane in 0..lane_count {
    if has_bit(block.lanes, lane) { ratings[lane] <= most }
  }
}

inline fn best_lane(block: Block, ratings: Ratings, cell: CellSide) -> Lead {
  claim is_at_most(block, ratings, result.rating)

  var rating: Rating = 0
  for lane in 0..ratings.size {
    rating = max(rating, if (block.lanes >> lane) & 1 == 1 { ratings[lane] } else { 0 })
  }

  lane = Int((block.lanes & lanes_reaching(ratings, rating)).trailing_zeros())
  Lead { x: block.x + lane % block_width * cell, y: block.y + lane / block_width * cell, rating }
}

internal fn Survey.reaches(self, least: Rating) -> Bool {
  claim if least >= 1 { result == (top_rating(@leads) >= least) }

  @leads.first() is some(best) and best.rating >= least
}

// The cells of a part of the zone that are rated at least this.
internal simd fn Survey.select(self, part: Rect, least: Rating) -> List<Block> {
  proved require starts_aligned(part, @area), part.is_inside(@area)
  claim every block in result {
    block.is_aligned(part, @cell) and block.is_within(part, @cell)
  }

  claim every at: Point {
    if @is_chosen(part, least, at) { blocks_hold(result, @cell, at.x, at.y) }
  }

  (width, height) = (block_width * @cell, block_height * @cell)
  (left, top) = (part.x - @area.x, part.y - @area.y)
  columns = @area.width.ceil_div(width)
  var blocks = List<Block>()
  for row in top / height..(top + part.height).ceil_div(height) {
    invariant every block in blocks {
      block.is_aligned(part, @cell) and block.is_within(part, @cell)
    }

    for column in left / width..(left + part.width).ceil_div(width) {
      invariant every at: Point {
        if @is_chosen(part, least, at)
            and (at.y < @area.y + row * height
              or (at.y < @area.y + (row + 1) * height and at.x < @area.x + column * width)) {
          blocks_hold(blocks, @cell, at.x, at.y)
        }
      }

      block = @select_block(row, column, columns, part, least)
      if block.lanes != 0 { blocks.push(block) }
    }
  }

  blocks
}

internal spec fn Survey.is_chosen(self, part: Rect, least: Rating, at: Point) -> Bool {
  part.holds(at.x, at.y) and @rating_at(at.x, at.y) >= least
}

inline fn Survey.select_block(
  self,
  row: Size,
  column: Size,
  columns: Size,
  part: Rect,
  least: Rating,
) -> Block {
  spec width = block_width * @cell
  spec height = block_height * @cell
  proved require starts_aligned(part, @area), columns == blocks_across(@area, @cell)
  claim result.is_aligned(part, @cell), result.lanes == 0 or result.is_within(part, @cell)
  claim every at: Point {
    if @is_chosen(part, least, at)
        and row * height <= at.y - @area.y < (row + 1) * height
        and column * width <= at.x - @area.x < (column + 1) * width {
      result.lanes != 0 and result.holds(@cell, at.x, at.y)
    }
  }

  (x, y) = (@area.x + column * block_width * @cell, @area.y + row * block_height * @cell)
  block = Block { x, y, lanes: lanes_reaching(@ratings[row * columns + column], least) }
  prove every at: Point {
    if row * height <= at.y - @area.y < (row + 1) * height
        and column * width <= at.x - @area.x < (column + 1) * width {
      block_number(@area, @cell, at.x, at.y) == row * columns + column
        and lane_number(@area, @cell, at.x, at.y) == block.lane_of(@cell, at.x, at.y)
        and block.lane_of(@cell, at.x, at.y) >= 0
    }
  }

  if block.lanes == 0 { block } else { block.clipped(part, @cell) }
}
