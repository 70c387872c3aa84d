// Correlates a grid of numbers with a pattern by fast Fourier transforms, in a time that doesn't
// depend on the pattern's size.
//
// Each lane of a vector has a transform of its own. So the columns are transformed 16 at a time,
// and then squares of 16 by 16 are transposed to do the same for the rows.
//
// The grid is real, so its lower half is stored as the imaginary part of its upper half. A column
// is then a polynomial modulo x^n - i, and a row is one modulo x^n - 1. A transform splits that
// modulus into factors again and again, and no step needs the results to be in order.

import math { pi }
import parallel

internal const side = 16

internal type Reals = [F32; side]
data Complexes { re: Reals = [0.0; side], im: Reals = [0.0; side] }

data Root { re: F32, im: F32 }

// The factors are numbered so that factor f splits into 2f and 2f + 1, by its root. Splitting it
// in four also takes the root of factor 2f, and undoing that takes the product of the two.
data Roots { first: Root, second: Root, product: Root }

const row_factor = 0
const column_factor = 2

// The root of factor f is e^(i pi r), where r is f's bits in reverse, after a binary point.
fn list_roots(count: Size) -> List<Roots> {
  var exact: List<(F64, F64)> = [(1.0, 0.0)]
  while exact.size < 2 * count {
    angle = pi / F64(2 * exact.size)
    turn = (angle.cos(), angle.sin())
    exact.append(exact.map(root => times(root, turn)))
  }

  List.filled_by(count, factor => Roots {
    first: rounded(exact[factor]),
    second: rounded(exact[2 * factor]),
    product: rounded(times(exact[factor], exact[2 * factor])),
  })
}

fn times(a: (F64, F64), b: (F64, F64)) -> (F64, F64) {
  (a.0 * b.0 - a.1 * b.1, a.0 * b.1 + a.1 * b.0)
}

fn rounded(root: (F64, F64)) -> Root { Root { re: F32(root.0), im: F32(root.1) } }

internal inline fn lanes(value: fn(Size) -> F32) -> Reals {
  var all = [F32(0); side]
  for k in 0..side { all[k] = value(k) }
  all
}

inline fn Complexes.plus(self, other: Complexes) -> Complexes {
  Complexes { re: lanes(k => @re[k] + other.re[k]), im: lanes(k => @im[k] + other.im[k]) }
}

inline fn Complexes.minus(self, other: Complexes) -> Complexes {
  Complexes { re: lanes(k => @re[k] - other.re[k]), im: lanes(k => @im[k] - other.im[k]) }
}

inline fn Complexes.times_conjugate(self, other: Complexes) -> Complexes {
  Complexes {
    re: lanes(k => @re[k].mul_add(other.re[k], @im[k] * other.im[k])),
    im: lanes(k => (-@re[k]).mul_add(other.im[k], @im[k] * other.re[k])),
  }
}

inline fn Complexes.over(self, root: Root) -> Complexes {
  @times_conjugate(Complexes { re: [root.re; side], im: [root.im; side] })
}

// Returns a + root * b and a - root * b, in six instructions.
inline fn split(a: Complexes, b: Complexes, root: Root) -> (Complexes, Complexes) {
  re = lanes(k => (-b.im[k]).mul_add(root.im, b.re[k].mul_add(root.re, a.re[k])))
  im = lanes(k => b.re[k].mul_add(root.im, b.im[k].mul_add(root.re, a.im[k])))
  other_re = lanes(k => a.re[k].mul_add(2.0, -re[k]))
  other_im = lanes(k => a.im[k].mul_add(2.0, -im[k]))
  (Complexes { re, im }, Complexes { re: other_re, im: other_im })
}

inline fn split_in_two(edit line: [Complexes], root: Root) {
  half = line.size / 2
  for at in 0..half {
    (line[at], line[half + at]) = split(line[at], line[half + at], root)
  }
}

inline fn join_two(edit line: [Complexes], root: Root) {
  half = line.size / 2
  for at in 0..half {
    (a, b) = (line[at], line[half + at])
    (line[at], line[half + at]) = (a.plus(b), a.minus(b).over(root))
  }
}

inline fn split_in_four(edit line: [Complexes], roots: Roots) {
  quarter = line.size / 4
  turned = Root { re: -roots.second.im, im: roots.second.re }
  for at in 0..quarter {
    (a, c) = split(line[at], line[2 * quarter + at], roots.first)
    (b, d) = split(line[quarter + at], line[3 * quarter + at], roots.first)
    (line[at], line[quarter + at]) = split(a, b, roots.second)
    (line[2 * quarter + at], line[3 * quarter + at]) = split(c, d, turned)
  }
}

inline fn join_four(edit line: [Complexes], roots: Roots) {
  quarter = line.size / 4
  for at in 0..quarter {
    (a, b, c, d) = (line[at], line[quarter + at], line[2 * quarter + at], line[3 * quarter + at])
    (low, high, left, right) = (a.plus(b), c.plus(d), a.minus(b), c.minus(d))
    line[at] = low.plus(high)
    line[2 * quarter + at] = low.minus(high).over(roots.first)

    // These are left - i * right and left + i * right.
    line[quarter + at] = Complexes {
      re: lanes(k => left.re[k] + right.im[k]),
      im: lanes(k => left.im[k] - right.re[k]),
    }.over(roots.second)

    line[3 * quarter + at] = Complexes {
      re: lanes(k => left.re[k] - right.im[k]),
      im: lanes(k => left.im[k] + right.re[k]),
    }.over(roots.product)
  }
}

// A line's size is a power of two, and at least 16. Going depth first keeps the work in the cache.
simd fn transform(edit line: [Complexes], factor: Size, roots: [Roots]) {
  require line.size >= 16
  claim terminates

  if line.size == 16 { return split_in_sixteen(edit line, factor, roots) }
  parts = split_once(edit line, roots[factor])

  // allow(deep-input): each call is for at most half of the line
  for k in 0..parts {
    transform(edit line.chunk(k, line.size / parts), parts * factor + k, roots)
  }
}

// Undoes `transform`, but leaves each number multiplied by the line's size.
simd fn transform_back(edit line: [Complexes], factor: Size, roots: [Roots]) {
  require line.size >= 16
  claim terminates

  if line.size == 16 { return join_sixteen(edit line, factor, roots) }
  parts = parts_of(line)

  // allow(deep-input): each call is for at most half of the line
  for k in 0..parts {
    transform_back(edit line.chunk(k, line.size / parts), parts * factor + k, roots)
  }

  join_once(edit line, roots[factor])
}

// Transforms a line, multiplies it by the conjugate of another's transform, and transforms it back.
// Doing all three to each part in turn saves two trips through a line that's larger than the cache.
simd fn filter(edit line: [Complexes], by: [Complexes], factor: Size, roots: [Roots]) {
  require line.size >= 16, by.size == line.size
  claim terminates

  if line.size == 16 {
    split_in_four(edit line, roots[factor])
    for k in 0..4 {
      var four = [line[4 * k], line[4 * k + 1], line[4 * k + 2], line[4 * k + 3]]
      split_in_four(edit four, roots[4 * factor + k])
      for at in 0..4 { four[at] = four[at].times_conjugate(by[4 * k + at]) }
      join_four(edit four, roots[4 * factor + k])
      for at in 0..4 { line[4 * k + at] = four[at] }
    }

    return join_four(edit line, roots[factor])
  }

  parts = split_once(edit line, roots[factor])
  size = line.size / parts

  // allow(deep-input): each call is for at most half of the line
  for k in 0..parts {
    filter(edit line.chunk(k, size), by.chunk(k, size), parts * factor + k, roots)
  }

  join_once(edit line, roots[factor])
}

inline fn parts_of(line: [Complexes]) -> Size {
  if line.size.trailing_zeros() % 2 == 1 { 2 } else { 4 }
}

// Returns the number of parts.
inline fn split_once(edit line: [Complexes], roots: Roots) -> Size {
  parts = parts_of(line)
  if parts == 2 { split_in_two(edit line, roots.first) } else { split_in_four(edit line, roots) }
  parts
}

inline fn join_once(edit line: [Complexes], roots: Roots) {
  if parts_of(line) == 2 { join_two(edit line, roots.first) } else { join_four(edit line, roots) }
}

inline fn split_in_sixteen(edit line: [Complexes], factor: Size, roots: [Roots]) {
  split_in_four(edit line, roots[factor])
  for k in 0..4 { split_in_four(edit line.chunk(k, 4), roots[4 * factor + k]) }
}

inline fn join_sixteen(edit line: [Complexes], factor: Size, roots: [Roots]) {
  for k in 0..4 { join_four(edit line.chunk(k, 4), roots[4 * factor + k]) }
  join_four(edit line, roots[factor])
}

simd fn transpose(from: [Complexes], edit to: [Complexes]) {
  require from.size == side, to.size == side

  var square = [[F32(0); side]; side]
  for k in 0..side { square[k] = from[k].re }
  for k in 0..side { to[k].re = lanes(lane => square[lane][k]) }
  for k in 0..side { square[k] = from[k].im }
  for k in 0..side { to[k].im = lanes(lane => square[lane][k]) }
}

internal data Shape { width: Size, height: Size }
  where width >= 16, height >= 32, width.count_ones() == 1, height.count_ones() == 1

// Reads 16 columns from `x`, and transforms them.
inline fn fill_strip(
  edit strip: [Complexes],
  x: Size,
  roots: [Roots],
  read: fn(Size, Size) -> Reals,
) {
  for y in 0..strip.size {
    strip[y] = Complexes { re: read(x, y), im: read(x, strip.size + y) }
  }

  transform(edit strip, column_factor, roots)
}

// Copies 16 rows of some strips into a line, and fills the rest of it with zeros.
inline fn gather_rows(strips: [Complexes], strip_size: Size, top: Size, edit line: [Complexes]) {
  count = strips.size / strip_size
  for number in 0..count {
    transpose(strips[number * strip_size + top..][..side], edit line.chunk(number, side))
  }

  line[count * side..].fill(Complexes {})
}

// A pattern's transform, with a line for each 16 rows.
internal type Spectrum {
  internal readonly shape: Shape,
  roots: List<Roots>,
  lines: List<List<Complexes>>,
}

// The pattern's rows are `width` long.
internal fn Spectrum.new(shape: Shape, pattern: [F32], width: Size) -> Spectrum {
  roots = list_roots(max(shape.width / 4, 3 * shape.height / 8))
  half = shape.height / 2

  // This makes up for `transform_back`. It's a power of two, so it adds no error.
  factor = 1.0 / F32(shape.width * half)
  var strips = List.filled(width.ceil_div(side) * half, Complexes {})
  strips.parallel_chunks(half, (start, edit strip) => {
    fill_strip(edit strip, start / half * side, roots, (x, y) => {
      var values = [F32(0); side]
      if y * width < pattern.size {
        for k, value in pattern.chunk(y, width)[x..].first_items(side) {
          values[k] = value * factor
        }
      }

      values
    })
  })

  lines = parallel.filled_by(half / side, number => {
    var line = List.filled(shape.width, Complexes {})
    gather_rows(strips, half, number * side, edit line)
    transform(edit line, row_factor, roots)
    line
  })

  Spectrum { shape, roots, lines }
}

// The numbers that are being transformed, in strips of 16 columns. It's used again and again.
internal type Grid {
  strip_size: Size = 0,
  strips: List<Complexes> = [],
  line: List<Complexes> = [],
}

internal fn Grid.new() -> Grid { Grid {} }

// Reads `width` columns, and works out the pattern's correlation at the first `columns` of them.
internal inline fn Grid.correlate(
  edit self,
  spectrum: Spectrum,
  width: Size,
  columns: Size,
  read: fn(Size, Size) -> Reals,
) {
  (half, roots) = (spectrum.shape.height / 2, spectrum.roots[..])
  (given, wanted) = (width.ceil_div(side), columns.ceil_div(side))
  @strip_size = half
  @strips.grow_to(given * half, Complexes {})
  @line.grow_to(spectrum.shape.width, Complexes {})
  edit line = @line[..spectrum.shape.width]

  for number in 0..given {
    fill_strip(edit @strips.chunk(number, half), number * side, roots, read)
  }

  for top in 0..half by side {
    gather_rows(@strips[..given * half], half, top, edit line)
    filter(edit line, spectrum.lines[top / side], row_factor, roots)
    for number in 0..wanted {
      transpose(line.chunk(number, side), edit @strips[number * half + top..][..side])
    }
  }

  for number in 0..wanted {
    transform_back(edit @strips.chunk(number, half), column_factor, roots)
  }
}

// The correlations for 16 positions from (x, y), where x is a multiple of 16. They're only right if
// the pattern fits in the grid there.
internal inline fn Grid.results(self, x: Size, y: Size) -> Reals {
  half = @strip_size
  if y < half { @strips[x / side * half + y].re } else { @strips[x / side * half + y - half].im }
}

// No result is off by more than this times the Euclidean lengths of the grid and the pattern.
//
// Each halving in each of the three transforms adds a relative error of at most five roundings, and
// the bound adds those up (Percival, "Rapid multiplication modulo the sum and difference of highly
// composite numbers", theorem 5.1). One more halving's worth covers the inputs and the product.
internal fn Shape.error(self) -> F64 {
  halvings = (@width * @height).trailing_zeros()
  F64(3 * 5 * halvings) * F64(F32.epsilon()) / 2.0
}
