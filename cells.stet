// Describes a part of the screen by its cells, and rates how near a sketch they are.

import masks
import ./block { Block, block_height, block_width, lane_count }
import ./hits { Hit }
import ./picture { Picture, Rect, rows_ahead }
import ./reference { Reference }
import ./score { Score }
import ./shortlist { least_ratio }
import ./sketch { Rating, Sketch, Tap, fineness, rating_for, tall }
import ./sums { Sums, Vector, middle_gray }

// Like a patch, it's loaded again and again.
internal type Cells {
  // The top left corner on the screen.
  x: Size = 0,
  y: Size = 0,
  // The number of cells in a row.
  width: Size = 0,
  // Each cell's mean, counted from the middle gray, and then its deviation, rounded up.
  descriptions: List<i16> = [],
  sums: Sums,
  // The pixels of one row of cells.
  grays: List<u8> = [],
}

internal fn Cells.new() -> Cells { Cells { sums: Sums.new() } }

// Rates blocks that are in an area of positions, by one of the reference's sketches.
internal fn Cells.rate_area(
  edit self,
  screen: Picture,
  area: Rect,
  blocks: [Block],
  reference: Reference,
  sketch: Sketch,
) -> List<Ratings> {
  proved require reference.sketches.any(other => identical(other, sketch))
  proved require every block in blocks { block.fits_in(area, sketch.cell) }
  claim result.size == blocks.size
  claim if ratings_are_right(screen, reference) {
    are_fair(result, blocks, sketch, screen, reference)
  }

  spec used = self
  @load(screen, area, sketch)
  ratings = @rate(blocks, sketch, reference.moments.count)
  prove rated(used, screen, area, blocks, reference, sketch) == ratings
  prove if ratings_are_right(screen, reference) { is_right_sketch(sketch, screen, reference) }
  ratings
}

// The scan's proof takes this for granted: whatever the cells held before, their ratings are fair.
internal spec fn ratings_are_right(screen: Picture, reference: Reference) -> Bool {
  opaque
  every sketch in reference.sketches { is_right_sketch(sketch, screen, reference) }
}

spec fn is_right_sketch(sketch: Sketch, screen: Picture, reference: Reference) -> Bool {
  opaque
  every used: Cells {
    every area: Rect {
      every blocks: List<Block> {
        if (every block in blocks { block.fits_in(area, sketch.cell) })
            and rated(used, screen, area, blocks, reference, sketch) returns ratings {
          are_fair(ratings, blocks, sketch, screen, reference)
        }
      }
    }
  }
}

// For claims, which can't edit the cells.
fn rated(
  take cells: Cells,
  screen: Picture,
  area: Rect,
  blocks: [Block],
  reference: Reference,
  sketch: Sketch,
) -> List<Ratings> {
  cells.load(screen, area, sketch)
  cells.rate(blocks, sketch, reference.moments.count)
}

internal spec fn are_fair(
  ratings: [Ratings],
  blocks: [Block],
  sketch: Sketch,
  screen: Picture,
  reference: Reference,
) -> Bool {
  ratings.size == blocks.size and every number, block in blocks {
    every hit: Hit {
      if hit.is_real(screen, reference) and block.holds(sketch.cell, hit.x, hit.y) {
        is_fair(ratings[number][block.lane_of(sketch.cell, hit.x, hit.y)], hit.score, sketch)
      }
    }
  }
}

// The rating doesn't rule the score out at any bar that it reaches.
internal spec fn is_fair(rating: Rating, score: Score, sketch: Sketch) -> Bool {
  opaque
  every bar: Score {
    if bar <= score { rating >= sketch.least_rating(least_ratio(bar)) }
  }
}

// Loads the cells that the blocks of an area of positions read.
internal simd fn Cells.load(edit self, screen: Picture, area: Rect, sketch: Sketch) {
  columns = area.width.ceil_div(sketch.cell).round_up(block_width)
  height = area.height.ceil_div(sketch.cell).round_up(block_height) + sketch.height - 1
  (@x, @y, @width) = (area.x, area.y, (columns + sketch.width - 1).round_up(block_width))

  // A tap at the sketch's edge reads a little further, and gives those cells no weight.
  @descriptions.grow_to(2 * @width * (height + tall), 0)
  @grays.grow_to(@width * sketch.cell * sketch.cell, 0)
  @sums.start(@width, height, sketch.cell)
  match sketch.cell {
    2 => @describe(screen, height, 2, totals_of_2)
    4 => @describe(screen, height, 4, totals_of_4)
    else => @describe(screen, height, 8, totals_of_8)
  }
}

inline fn Cells.describe(
  edit self,
  screen: Picture,
  height: Size,
  cell: Size,
  totals_of: fn([u8], Size) -> (Vector, Vector),
) {
  (width, stride, pixels) = (@width, @width * cell, i32(cell * cell))
  for y in 0..height {
    for row in 0..cell {
      screen.gray_row(@x, @y + y * cell + row, edit @grays.chunk(row, stride))
    }

    grays = @grays[..]
    edit descriptions = @descriptions.chunk(y, 2 * width)

    // Memory has time to spare while the descriptions are worked out.
    next = @y + (y + 1) * cell + rows_ahead
    (upper, lower) = (screen.bytes_from(@x, next), screen.bytes_from(@x, next + 1))
    @sums.add_row(y, width / block_width, number => {
      for line in 0..cell {
        upper.prefetch(64 * (number * cell + line))
        lower.prefetch(64 * (number * cell + line))
      }

      var (sums, squares) = totals_of(grays[number * block_width * cell..], stride)
      for k in 0..block_width { sums[k] = sums[k] - middle_gray * pixels }
      for k in 0..block_width { squares[k] = squares[k] - sums[k] * middle_gray }
      write_descriptions(sums, squares, pixels, edit descriptions.chunk(number, 2 * block_width))
      (sums, squares)
    })
  }
}

inline fn write_descriptions(sums: Vector, squares: Vector, pixels: i32, edit out: [i16]) {
  require out.size == 2 * block_width

  factor = fineness / pixels
  var means = [i32(0); block_width], deviations = [i32(0); block_width]
  for k in 0..block_width { means[k] = sums[k] * factor }
  for k in 0..block_width {
    variation = F32(pixels * squares[k] - sums[k] * sums[k])
    deviations[k] = i32((variation.sqrt() * F32(factor)).ceil().to_int_clamped(0, i16.max_value()))
  }

  for k in 0..2 * block_width {
    out[k] = i16(if k % 2 == 0 { means[k / 2] } else { deviations[k / 2] })
  }
}

// Adds each lane's four grays to its sum, and each times its distance from the middle gray to its
// products. Those are what a dot product instruction can multiply.
inline fn add_quads(quads: [u8], edit sums: Vector, edit products: Vector) {
  require quads.size == 4 * block_width

  var distances = [i8(0); 4 * block_width]
  for k in 0..4 * block_width { distances[k] = i8.wrap(quads[k] ^ 0x80) }
  for k in 0..block_width {
    sums[k] = sums[k]
      + (i32(quads[4 * k]) + i32(quads[4 * k + 1]) + i32(quads[4 * k + 2]) + i32(quads[4 * k + 3]))
  }

  for k in 0..block_width {
    products[k] = products[k] + (
      i32(quads[4 * k]) * i32(distances[4 * k]) + i32(quads[4 * k + 1]) * i32(distances[4 * k + 1])
        + i32(quads[4 * k + 2]) * i32(distances[4 * k + 2])
        + i32(quads[4 * k + 3]) * i32(distances[4 * k + 3])
    )
  }
}

inline fn totals_of_2(grays: [u8], stride: Size) -> (Vector, Vector) {
  (upper, lower) = (grays[..2 * block_width], grays[stride..][..2 * block_width])
  var quads = [u8(0); 4 * block_width]
  for k in 0..4 * block_width {
    quads[k] = if k % 4 < 2 { upper[k / 4 * 2 + k % 2] } else { lower[k / 4 * 2 + k % 2] }
  }

  var sums = [i32(0); block_width], products = [i32(0); block_width]
  add_quads(quads, edit sums, edit products)
  (sums, products)
}

inline fn totals_of_4(grays: [u8], stride: Size) -> (Vector, Vector) {
  var sums = [i32(0); block_width], products = [i32(0); block_width]
  for row in 0..4 {
    add_quads(grays[row * stride..][..4 * block_width], edit sums, edit products)
  }

  (sums, products)
}

inline fn totals_of_8(grays: [u8], stride: Size) -> (Vector, Vector) {
  var sums = [[i32(0); block_width]; 2], products = [[i32(0); block_width]; 2]
  for row in 0..8 {
    both = grays[row * stride..][..8 * block_width]
    for half in 0..2 {
      add_quads(both.chunk(half, 4 * block_width), edit sums[half], edit products[half])
    }
  }

  (add_pairs(sums), add_pairs(products))
}

inline fn add_pairs(halves: [Vector; 2]) -> Vector {
  var evens = [i32(0); block_width], odds = [i32(0); block_width]
  for k in 0..block_width { evens[k] = halves[k / 8][2 * k % block_width] }
  for k in 0..block_width { odds[k] = halves[k / 8][2 * k % block_width + 1] }
  for k in 0..block_width { evens[k] = evens[k] + odds[k] }
  evens
}

internal type Ratings = [Rating; lane_count]

// Rates blocks whose lanes are cells. `count` is the number of the reference's visible pixels.
internal simd fn Cells.rate(self, blocks: [Block], sketch: Sketch, count: Int) -> List<Ratings> {
  claim result.size == blocks.size

  (width, height) = (sketch.width + block_width - 1, sketch.height + block_height - 1)
  shift = sketch.cell.trailing_zeros()
  pixels = sketch.count * sketch.cell * sketch.cell
  multipliers = Multipliers.new(sketch)
  padding = F32(sketch.padding() * F64(pixels))
  var all = List.filled(blocks.size, [u8(0); lane_count])
  for number, block in blocks {
    (x, y) = ((block.x - @x) >> shift, (block.y - @y) >> shift)
    if @sums.is_flat_within(Rect { x, y, width, height }, count) { continue }

    (sums, deviations) = @sums.measure_roughly(sketch.outline, pixels, x, y)
    products = @multiply(sketch, x, y)
    for row in 0..block_height {
      for k in 0..block_width {
        product = multipliers.highest(products[row][k], sums[row][k])
        square = product * product.abs() / (deviations[row][k] + padding)
        all[number][row * block_width + k] = rating_for(square)
      }
    }
  }

  all
}

// A product is scaled so that its square, over the squared deviations, is a cosine's square.
data Multipliers { per_product: F32, per_sum: F32, error: F32 }

inline fn Multipliers.new(sketch: Sketch) -> Multipliers {
  factor = F64(sketch.cell) / sketch.length
  Multipliers {
    per_product: F32(factor / F64(fineness)),
    per_sum: F32(-factor * sketch.weight_sum / F64(sketch.count * sketch.cell * sketch.cell)),
    error: F32(factor * sketch.product_error),
  }
}

// Takes the window's mean off a product and scales it, erring upward.
inline fn Multipliers.highest(self, product: i32, sum: F32) -> F32 {
  F32(product).mul_add(@per_product, sum.mul_add(@per_sum, @error))
}

// Totals each weight times its part of a description, for the block that starts at a cell. The
// dot product instruction wraps, but a sketch's weights are scaled so that each total fits.
inline fn Cells.multiply(self, sketch: Sketch, x: Size, y: Size) -> [Vector; block_height] {
  stride = 2 * @width
  descriptions = @descriptions[y * stride + 2 * x..]

  // With four sets of totals, an instruction needn't wait for the one before it.
  var totals = [[i32(0); block_width]; 4 * block_height]
  add_taps(sketch.tall_taps, descriptions, stride, edit totals)
  add_taps(sketch.short_taps, descriptions, stride, edit totals)

  var products = [[i32(0); block_width]; block_height]
  for row in 0..block_height {
    for k in 0..block_width {
      products[row][k] = totals[4 * row][k]
        +% totals[4 * row + 1][k]
        +% totals[4 * row + 2][k]
        +% totals[4 * row + 3][k]
    }
  }

  products
}

inline fn add_taps<height>(
  taps: [Tap<height>],
  descriptions: [i16],
  stride: Size,
  edit totals: [Vector; 4 * block_height],
) {
  lines = block_height + height - 1
  for tap in taps {
    start = tap.y * stride + 2 * tap.x
    seen = descriptions[start..start + (lines - 1) * stride + 2 * block_width]
    for line in 0..block_height + height - 1 {
      var pairs = [i16(0); 2 * block_width]
      for k in 0..2 * block_width { pairs[k] = seen[line * stride + k] }
      for row in 0..block_height {
        if 0 <= line - row < height {
          (total, weights) = (4 * row + line % 4, tap.weights[line - row])
          for k in 0..block_width {
            product = i32(pairs[2 * k]) * i32(weights[0]) +% i32(pairs[2 * k + 1]) * i32(weights[1])
            totals[total][k] = totals[total][k] +% product
          }
        }
      }
    }
  }
}

// Has a bit for each lane that's rated at least this.
internal inline fn lanes_reaching(ratings: Ratings, least: Rating) -> u64 {
  claim every lane in 0..lane_count { has_bit(result, lane) == (ratings[lane] >= least) }

  masks.bitmask_x64(lane => ratings[lane] >= least)
}
