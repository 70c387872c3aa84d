// Guesses what each way of searching would cost, in a core's cycles. A wrong guess only costs time.

import ./block {
  CellSide, blocks_hold, starts_aligned, Block, block_height, block_width, bounds_of, count_refined,
  lane_count, max_cell, refine,
}
import ./fourier { Shape }
import ./hits { Hit }
import ./kernel { Kernel }
import ./picture { Point, Rect, are_apart, boxes_hold }
import ./reference { Reference }
import ./sketch { Sketch }
import ./sums { Outline }
import ./tally { Goal }

// How to choose among ways that give the same answers. Tests force each of them, even on small
// screens where it wouldn't pay.
internal type Policy = cheapest | direct | estimated | sketched | sketched_then_estimated

// The positions of a tile that haven't been ruled out.
internal data Remains { area: Rect, cell: CellSide, blocks: List<Block> }

internal spec fn Remains.is_valid(self) -> Bool {
  every one in @blocks { one.is_aligned(@area, @cell) and one.is_within(@area, @cell) }
}

internal spec fn Remains.has(self, hit: Hit) -> Bool {
  @area.holds(hit.x, hit.y) and blocks_hold(@blocks, @cell, hit.x, hit.y)
}

internal fn Remains.refine_to(edit self, cell: CellSide) {
  proved require @is_valid()
  claim @is_valid(), @area == old @area, @cell == min(old @cell, cell)
  claim every hit: Hit {
    if (old self).has(hit) { @has(hit) }
  }

  while @cell > cell {
    @blocks = refine(@blocks, @cell, @area)
    @cell /= 2
  }
}

internal fn Remains.bounds(self) -> Rect { bounds_of(@blocks, @cell) }

internal data Plan {
  policy: Policy,
  positions: Rect,
  // The size of the reference's bounds.
  width: Size,
  height: Size,
  // Of the transform that covers one tile.
  shape: Shape,
  // Which of the reference's sketches rates all the positions.
  first_sketch: Size?,
  // How many more leads to follow, if the best few aren't matches.
  extra_leads: Size,
  // Of scoring one block exactly, and of testing its estimates.
  block_cost: F64,
  test_cost: F64,
}

internal fn Plan.new(reference: Reference, positions: Rect, goal: Goal, policy: Policy) -> Plan {
  claim result.positions == positions,
    result.width == reference.bounds.width,
    result.height == reference.bounds.height

  block_cost = scoring_cost(reference.kernel)
  first_sketch: Size? = match policy {
    :cheapest => choose_first_sketch(reference, positions, goal, block_cost)
    :direct | :estimated => none
    :sketched | :sketched_then_estimated => if reference.sketches.is_empty() { none } else { 0 }
  }

  Plan {
    policy,
    positions,
    width: reference.bounds.width,
    height: reference.bounds.height,
    shape: choose_shape(reference, positions),
    first_sketch,
    extra_leads: count_extra_leads(reference, positions, block_cost),
    block_cost,
    test_cost: testing_cost(reference.kernel),
  }
}

// Extra leads may not raise the bar at all, so they only get this many cycles for each position.
const lead_budget = 0.1
const max_extra_leads = 60

fn count_extra_leads(reference: Reference, positions: Rect, block_cost: F64) -> Size {
  // Following a lead scores about two blocks, and loads a little more than the reference covers.
  lead_cost =
    2.0 * block_cost + load_cost(reference.bounds.width + 32, reference.bounds.height + 8, 1)
  budget = lead_budget * F64(positions.width * positions.height)
  (budget / lead_cost).to_int_clamped(0, max_extra_leads)
}

// Supposes that the reference is on the screen. If it isn't, a coarse sketch wastes little.
fn choose_first_sketch(
  reference: Reference,
  positions: Rect,
  goal: Goal,
  block_cost: F64,
) -> Size? {
  area = F64(positions.width * positions.height)
  ratio = F64(max(goal.min_kept, 1 - goal.margin).units) / 1e6
  unaided = min(block_cost / F64(lane_count), 10.0) + 1.5
  var choice: Size? = none, least = unaided
  for number, sketch in reverse reference.sketches {
    // For each position. The more cells are left, the likelier the leads are to miss the match.
    loading = load_cost(
      positions.width + reference.bounds.width,
      positions.height + reference.bounds.height,
      sketch.cell,
    )
    rating = rating_cost(sketch) / F64(lane_count * sketch.cell * sketch.cell)
    left = share_left(sketch, ratio)
    cost = (loading + 15_000.0) / area + rating + left.sqrt() * 0.5 + left * (least + 0.3 * unaided)
    if cost < least { (choice, least) = (number, cost) }
  }

  choice
}

// Roughly how much of a screen a sketch leaves. This was fitted to the suite's screens.
fn share_left(sketch: Sketch, ratio: F64) -> F64 {
  strength = min(F64(sketch.count - 4).sqrt(), 12.0) * 1.3 / F64(sketch.cell).sqrt()
  (-strength * sketch.least_cosine(ratio)).exp()
}

// Larger tiles overlap less, but they fall out of the cache, and may leave cores without work.
fn choose_shape(reference: Reference, positions: Rect) -> Shape {
  least_width = power_of_two(reference.bounds.width + block_width - 1)
  least_height = power_of_two(max(reference.bounds.height + max_cell - 1, 32))
  choices = List.filled_by(16, at => {
    Shape { width: least_width << (at % 4), height: least_height << (at / 4) }
  })

  choices.min_by(shape => {
    (width, height) = tile_size(shape, reference.bounds.width, reference.bounds.height)
    count = positions.width.ceil_div(width) * positions.height.ceil_div(height)
    F64(count + 16) * (transform_cost(shape) + load_cost(shape.width, shape.height, 1))
  }) else panic("there are 16 choices")
}

fn power_of_two(least: Size) -> Size { 1 << (least - 1).bit_width() }

// The positions that one transform covers, in whole blocks and whole cells.
fn tile_size(shape: Shape, width: Size, height: Size) -> (Size, Size) {
  claim result.0 % block_width == 0, result.1 % max_cell == 0
  claim if result.0 >= 1 and result.1 >= 1 {
    result.0 + width - 1 <= shape.width and result.1 + height - 1 <= shape.height
  }

  columns = (shape.width - width + 1) / block_width * block_width
  (columns, (shape.height - height + 1) / max_cell * max_cell)
}

internal fn Plan.tiles(self, area: Rect) -> List<Rect> {
  claim is_cut_into(area, result), every tile in result { @has_room_for(tile) }

  (width, height) = tile_size(@shape, @width, @height)
  cut_aligned(area, width, height)
}

// The windows of an area's blocks fit in one transform.
internal spec fn Plan.has_room_for(self, area: Rect) -> Bool {
  area.width.round_up(block_width) + @width - 1 <= @shape.width
    and area.height.round_up(block_height) + @height - 1 <= @shape.height
}

// The parts hold each position of the area once, and start at whole blocks from its corner.
internal spec fn is_cut_into(area: Rect, parts: [Rect]) -> Bool {
  (every part in parts { part.is_inside(area) and starts_aligned(part, area) })
    and are_apart(parts)
    and every at: Point {
      if area.holds(at.x, at.y) { boxes_hold(parts, at.x, at.y) }
    }
}

fn cut_aligned(area: Rect, width: Size, height: Size) -> List<Rect> {
  require width % block_width == 0, height % max_cell == 0
  claim is_cut_into(area, result)
  claim every part in result { 1 <= part.width <= width and 1 <= part.height <= height }

  area.cut(width, height)
}

// A zone is some whole tiles. It's large, so that few pixels are read twice, unless its cells
// would fall out of the cache, or it would leave cores without work.
internal fn Plan.zones(self, sketch: Sketch) -> List<Rect> {
  claim is_cut_into(@positions, result)

  (width, height) = tile_size(@shape, @width, @height)
  (across, down) = (@positions.width.ceil_div(width), @positions.height.ceil_div(height))
  var best = Rect { x: 0, y: 0, width, height }, least = F64.infinity()
  for about in zone_sides {
    for tall in zone_sides {
      (columns, rows) = (even_share(across, about), even_share(down, tall))
      box = Rect { x: 0, y: 0, width: columns * width, height: rows * height }
      cells = (box.width + @width) * (box.height + @height) / (sketch.cell * sketch.cell)
      count = across.ceil_div(columns) * down.ceil_div(rows)
      cost = F64(count + 4) * @load_cost(box, sketch.cell)
      if cells <= max_zone_cells and cost < least { (best, least) = (box, cost) }
    }
  }

  cut_aligned(@positions, best.width, best.height)
}

const zone_sides = [1, 2, 3, 4, 6, 8]
const max_zone_cells = 50_000

// The size of the equal parts that a total is cut into, for parts of about a given size.
fn even_share(total: Size, about: Size) -> Size { total.ceil_div(total.ceil_div(about)) }

// Puts blocks that are near each other in groups, so that each group can be loaded by itself.
internal fn Plan.groups(self, take blocks: List<Block>, cell: CellSide) -> List<List<Block>> {
  claim every one in blocks {
    any group in result { group.has(one) }
  }

  claim every group in result {
    every one in group { blocks.has(one) }
  }

  if blocks.size > 64 { return [blocks] }
  var groups = List<List<Block>>(), boxes = List<Rect>()
  for done, block in blocks {
    invariant every one in blocks[..done] {
      any group in groups { group.has(one) }
    }

    box = bounds_of([block], cell)
    alone = @load_cost(box, cell)
    near = boxes.find_where(
      other => @load_cost(other.around(box), cell) < @load_cost(other, cell) + alone
    )
    if near is some(number) {
      boxes[number] = boxes[number].around(box)
      groups[number].push(block)
    } else {
      boxes.push(box)
      groups.push([block])
    }
  }

  is_cheaper = boxes.sum(box => @load_cost(box, cell)) < @load_cost(bounds_of(blocks, cell), cell)
  if is_cheaper { groups } else { [blocks] }
}

internal fn Plan.wants_sketch(self, remains: Remains, sketch: Sketch, ratio: F64) -> Bool {
  if @policy != :cheapest { return true }
  left = share_left(sketch, ratio)
  rating = @visit_cost(remains, sketch.cell, rating_cost(sketch))
  (direct, estimated) = (@visit_cost(remains, 1, @block_cost), @estimated_cost(remains))
  rating + min(left * direct, estimated) < min(direct, estimated)
}

internal fn Plan.wants_estimates(self, remains: Remains) -> Bool {
  match @policy {
    :cheapest => @estimated_cost(remains) < @visit_cost(remains, 1, @block_cost)
    :direct | :sketched => false
    :estimated | :sketched_then_estimated => true
  }
}

// Of loading what remains in cells of some size, and spending `each` on each of their blocks.
fn Plan.visit_cost(self, remains: Remains, cell: Size, each: F64) -> F64 {
  apart = F64(remains.blocks.size) * @load_cost(bounds_of(remains.blocks[..1], remains.cell), cell)
  loading = min(apart, @load_cost(remains.bounds(), cell))
  loading + F64(count_refined(remains.blocks, remains.cell / cell)) * each
}

fn Plan.estimated_cost(self, remains: Remains) -> F64 {
  testing = F64(count_refined(remains.blocks, remains.cell)) * @test_cost
  @load_cost(remains.bounds(), 1) + transform_cost(@shape) + testing + @block_cost
}

// Of loading what a box of positions reads.
fn Plan.load_cost(self, box: Rect, cell: Size) -> F64 {
  load_cost(box.width + @width, box.height + @height, cell)
}

fn load_cost(width: Size, height: Size, cell: Size) -> F64 {
  per_pixel = if cell == 1 { 1.3 } else { 0.5 + 1.2 / F64(cell * cell) }
  F64((width + 48) * height) * per_pixel + 500.0
}

// Of looking up one corner of an outline in the summed-area tables, for a whole block.
const corner_cost = 11

// Of totaling the grays of one block's windows: a cost for each corner, and a fixed one.
fn measuring_cost(outline: Outline) -> F64 { F64(corner_cost * outline.corner_count() + 40) }

// Of scoring one block exactly: a cost for each tap's dot products, a fixed one, and measuring.
fn scoring_cost(kernel: Kernel) -> F64 {
  F64(12 * kernel.taps.size + 130) + measuring_cost(kernel.outline)
}

// Of testing one block's estimates, which is mostly measuring. A core is measured first, and then
// about a fifth of the blocks need the whole outline. With no core, a rough measure saves a little.
fn testing_cost(kernel: Kernel) -> F64 {
  whole = measuring_cost(kernel.outline)
  if kernel.core is some(core) { measuring_cost(core.outline) + 0.2 * whole } else { 0.8 * whole }
}

// Of rating one block.
fn rating_cost(sketch: Sketch) -> F64 {
  taps = 20 * sketch.tall_taps.size + 10 * sketch.short_taps.size
  F64(taps + corner_cost * sketch.outline.corner_count() + 100)
}

fn transform_cost(shape: Shape) -> F64 {
  pixels = F64(shape.width * shape.height)
  halvings = F64((shape.width * shape.height).trailing_zeros())
  pixels * (0.17 * halvings + 0.17 * max(halvings - 14.0, 0.0)) + 2000.0
}
