// Guesses what each way of searching would cost, in a core's cycles. A wrong guess only costs time.

import ./block { Block, block_height, block_width, bounds_of, count_refined, refine }
import ./fourier { Shape }
import ./picture { Rect }
import ./reference { Reference }
import ./sketch { Sketch }

// How to choose among ways that give the same answers. Tests force each of them, even on small
// screens where it wouldn't pay.
internal type Policy = cheapest | direct | estimated | sketched | sketched_then_estimated

// The positions of a tile that haven't been ruled out.
internal data Remains { area: Rect, cell: Size, blocks: List<Block> }

internal fn Remains.refine_to(edit self, cell: Size) {
  while @cell > cell {
    @blocks = refine(@blocks, @cell, @area)
    @cell /= 2
  }
}

internal fn Remains.bounds(self) -> Rect { bounds_of(@blocks, @cell) }

const max_cell = 8

internal data Plan {
  policy: Policy,
  positions: Rect,
  // The reference's size.
  width: Size,
  height: Size,
  // Of the transform that covers one tile.
  shape: Shape,
  // Which of the reference's sketches rates the whole screen.
  first_sketch: Size?,
  // How many more leads to follow, if the best few aren't matches.
  extra_leads: Size,
  // Of scoring one block exactly, and of measuring its windows.
  block_cost: F64,
  measure_cost: F64,
}

internal fn Plan.new(reference: Reference, positions: Rect, policy: Policy) -> Plan {
  measure_cost = F64(8 * reference.kernel.outline.corner_count() + 60)
  block_cost = F64(12 * reference.kernel.taps.size + 40) + measure_cost
  lead_cost = 2.0 * block_cost + patch_cost(reference.width + 32, reference.height + 8)
  extra_leads = (0.1 * F64(positions.width * positions.height) / lead_cost).to_int_clamped(0, 60)
  first_sketch: Size? = match policy {
    :cheapest => choose_first_sketch(reference, positions)
    :direct | :estimated => none
    :sketched | :sketched_then_estimated => if reference.sketches.is_empty() { none } else { 0 }
  }

  Plan {
    policy,
    positions,
    width: reference.width,
    height: reference.height,
    shape: choose_shape(reference, positions),
    first_sketch,
    extra_leads,
    block_cost,
    measure_cost,
  }
}

fn choose_first_sketch(reference: Reference, positions: Rect) -> Size? {
  if positions.width * positions.height < 4096 { return none }
  sketches = reference.sketches
  sketches.find_where(sketch => sketch.count >= 25 and sketch.least_cosine(0.98) > 0.55)
    else Size.of(sketches.size - 1)
}

// Larger tiles overlap less, but they fall out of the cache, and may leave cores without work.
fn choose_shape(reference: Reference, positions: Rect) -> Shape {
  least_width = power_of_two(reference.width + block_width - 1)
  least_height = power_of_two(max(reference.height + max_cell - 1, 32))
  choices = List.filled_by(16, at => {
    Shape { width: least_width << (at % 4), height: least_height << (at / 4) }
  })

  choices.min_by(shape => {
    (width, height) = tile_size(shape, reference.width, reference.height)
    count = positions.width.ceil_div(width) * positions.height.ceil_div(height)
    F64(count + 3) * (transform_cost(shape) + patch_cost(shape.width, shape.height))
  }) else panic("there are 16 choices")
}

fn power_of_two(least: Size) -> Size { 1 << (least - 1).bit_width() }

// The positions that one transform covers, in whole blocks and whole cells.
fn tile_size(shape: Shape, width: Size, height: Size) -> (Size, Size) {
  columns = (shape.width - width + 1) / block_width * block_width
  (columns, (shape.height - height + 1) / max_cell * max_cell)
}

internal fn Plan.tiles(self, area: Rect) -> List<Rect> {
  (width, height) = tile_size(@shape, @width, @height)
  area.cut(width, height)
}

// A region is some whole tiles. It's large, so that few pixels are read twice, unless its cells
// would fall out of the cache, or leave cores without work.
internal fn Plan.regions(self, sketch: Sketch) -> List<Rect> {
  (width, height) = tile_size(@shape, @width, @height)
  pixels = min(40_000 * sketch.cell * sketch.cell, @positions.width * @positions.height / 16)
  side = (2 * pixels * @width / @height).isqrt()
  columns = even_share(@positions.width.ceil_div(width), side / width)
  rows = even_share(@positions.height.ceil_div(height), pixels / (columns * width * height))
  @positions.cut(columns * width, rows * height)
}

// The size of the equal parts that a total is cut into, for parts of about a given size.
fn even_share(total: Size, about: Size) -> Size { total.ceil_div(total.ceil_div(max(about, 1))) }

internal fn Plan.wants_sketch(self, remains: Remains, sketch: Sketch, ratio: F64) -> Bool {
  if @policy != :cheapest { return true }
  cosine = sketch.least_cosine(ratio)
  if cosine == 0.0 { return false }

  box = remains.bounds()
  pixels = F64((box.width + @width) * (box.height + @height))
  blocks = count_refined(remains.blocks, remains.cell / sketch.cell)
  each = F64(
    18 * sketch.tall_taps.size
      + 9 * sketch.short_taps.size
      + 11 * sketch.outline.corner_count()
      + 80
  )
  cost = pixels * (0.4 + 2.0 / F64(sketch.cell * sketch.cell)) + F64(blocks) * each
  ruled_out = (cosine / 0.5).clamp(0.0, 0.95)
  cost < ruled_out * min(@direct_cost(remains), @estimated_cost(remains))
}

internal fn Plan.wants_estimates(self, remains: Remains) -> Bool {
  match @policy {
    :cheapest => @estimated_cost(remains) < @direct_cost(remains)
    :direct | :sketched => false
    :estimated | :sketched_then_estimated => true
  }
}

fn Plan.direct_cost(self, remains: Remains) -> F64 {
  @load_cost(remains) + F64(count_refined(remains.blocks, remains.cell)) * @block_cost
}

fn Plan.estimated_cost(self, remains: Remains) -> F64 {
  measuring = F64(count_refined(remains.blocks, remains.cell)) * @measure_cost
  @load_cost(remains) + transform_cost(@shape) + measuring + @block_cost
}

fn Plan.load_cost(self, remains: Remains) -> F64 {
  box = remains.bounds()
  patch_cost(min(box.width + @width, @shape.width), min(box.height + @height, @shape.height))
}

fn patch_cost(width: Size, height: Size) -> F64 { 1.5 * F64(width * height) }

fn transform_cost(shape: Shape) -> F64 {
  pixels = F64(shape.width * shape.height)
  halvings = F64((shape.width * shape.height).trailing_zeros())
  pixels * (0.2 * halvings + 0.3 * max(halvings - 14.0, 0.0)) + 2000.0
}
