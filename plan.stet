// Guesses what each way of searching would cost, in a core's cycles. A wrong guess only costs time.

import ./block { block_height, block_width }
import ./fourier { Shape }
import ./picture { Rect }
import ./reference { Reference }

// How to choose among ways that give the same answers. Tests force each of them, even on small
// screens where it wouldn't pay.
internal type Policy = cheapest | direct | estimated

// How a screen's positions are cut into tiles, each of which takes one transform of this shape.
internal data Tiling { shape: Shape, width: Size, height: Size }

fn Tiling.of(shape: Shape, reference: Reference) -> Tiling {
  width = (shape.width - reference.width + 1) / block_width * block_width
  height = (shape.height - reference.height + 1) / block_height * block_height
  Tiling { shape, width, height }
}

// Larger tiles overlap less, but they fall out of the cache, and may leave cores without work.
internal fn Tiling.new(reference: Reference, positions: Rect) -> Tiling {
  least_width = power_of_two(reference.width + block_width - 1)
  least_height = power_of_two(max(reference.height + block_height - 1, 32))
  choices = List.filled_by(16, at => {
    Tiling.of(Shape { width: least_width << (at % 4), height: least_height << (at / 4) }, reference)
  })

  choices.min_by(tiling => {
    count = positions.width.ceil_div(tiling.width) * positions.height.ceil_div(tiling.height)
    F64(count + 3) * transform_cost(tiling.shape)
  }) else panic("there are 16 choices")
}

fn power_of_two(least: Size) -> Size { 1 << (least - 1).bit_width() }

internal fn transform_cost(shape: Shape) -> F64 {
  pixels = F64(shape.width * shape.height)
  pixels * (0.25 * pixels.log2() + max(pixels.log2() - 15.0, 0.0) * 0.3) + 2000.0
}

// Of scoring one block exactly.
internal fn block_cost(reference: Reference) -> F64 {
  F64(12 * reference.kernel.taps.size + 8 * reference.kernel.outline.corner_count() + 100)
}
