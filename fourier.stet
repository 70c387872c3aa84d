// Correlates a grid of numbers with a pattern by fast Fourier transforms, in a time that doesn't
// depend on the pattern's size.
//
// Each lane of a vector has a transform of its own. So the columns are transformed 16 at a time,
// and then squares of 16 by 16 are transposed to do the same for the rows.
//
// The grid is real, so its lower half is stored as the imaginary part of its upper half. A column
// is then a polynomial modulo x^n - i, and a row is one modulo x^n - 1. A transform splits that
// modulus into factors again and again, and no step needs the results to be in order.

import math { pi }

internal const side = 16

internal type Reals = [F32; side]
data Complexes { re: Reals = [0.0; side], im: Reals = [0.0; side] }

data Root { re: F32, im: F32 }

// The factors are numbered so that factor f splits into 2f and 2f + 1, by its root. Splitting it
// in four also takes the root of factor 2f, and undoing that takes the product of the two.
data Roots { first: Root, second: Root, product: Root }

const row_factor = 0
const column_factor = 2

// The root of factor f is e^(i pi r), where r is f's bits in reverse, after a binary point.
fn list_roots(count: Size) -> List<Roots> {
  var exact: List<(F64, F64)> = [(1.0, 0.0)]
  while exact.size < 2 * count {
    angle = pi / F64(2 * exact.size)
    turn = (angle.cos(), angle.sin())
    exact.append(exact.map(root => times(root, turn)))
  }

  List.filled_by(count, factor => Roots {
    first: rounded(exact[factor]),
    second: rounded(exact[2 * factor]),
    product: rounded(times(exact[factor], exact[2 * factor])),
  })
}

fn times(a: (F64, F64), b: (F64, F64)) -> (F64, F64) {
  (a.0 * b.0 - a.1 * b.1, a.0 * b.1 + a.1 * b.0)
}

fn rounded(root: (F64, F64)) -> Root { Root { re: F32(root.0), im: F32(root.1) } }

internal inline fn lanes(value: fn(Size) -> F32) -> Reals {
  var all = [F32(0); side]
  for k in 0..side { all[k] = value(k) }
  all
}

inline fn Complexes.plus(self, other: Complexes) -> Complexes {
  Complexes { re: lanes(k => @re[k] + other.re[k]), im: lanes(k => @im[k] + other.im[k]) }
}

inline fn Complexes.minus(self, other: Complexes) -> Complexes {
  Complexes { re: lanes(k => @re[k] - other.re[k]), im: lanes(k => @im[k] - other.im[k]) }
}

inline fn Complexes.times_conjugate(self, other: Complexes) -> Complexes {
  Complexes {
    re: lanes(k => @re[k].mul_add(other.re[k], @im[k] * other.im[k])),
    im: lanes(k => (-@re[k]).mul_add(other.im[k], @im[k] * other.re[k])),
  }
}

inline fn Complexes.over(self, root: Root) -> Complexes {
  @times_conjugate(Complexes { re: [root.re; side], im: [root.im; side] })
}

// Returns a + root * b and a - root * b, in six instructions.
inline fn split(a: Complexes, b: Complexes, root: Root) -> (Complexes, Complexes) {
  re = lanes(k => (-b.im[k]).mul_add(root.im, b.re[k].mul_add(root.re, a.re[k])))
  im = lanes(k => b.re[k].mul_add(root.im, b.im[k].mul_add(root.re, a.im[k])))
  other_re = lanes(k => a.re[k].mul_add(2.0, -re[k]))
  other_im = lanes(k => a.im[k].mul_add(2.0, -im[k]))
  (Complexes { re, im }, Complexes { re: other_re, im: other_im })
}

inline fn split_in_two(edit line: [Complexes], root: Root) {
  half = line.size / 2
  for at in 0..half {
    (line[at], line[half + at]) = split(line[at], line[half + at], root)
  }
}

inline fn join_two(edit line: [Complexes], root: Root) {
  half = line.size / 2
  for at in 0..half {
    (a, b) = (line[at], line[half + at])
    (line[at], line[half + at]) = (a.plus(b), a.minus(b).over(root))
  }
}

inline fn split_in_four(edit line: [Complexes], roots: Roots) {
  quarter = line.size / 4
  turned = Root { re: -roots.second.im, im: roots.second.re }
  for at in 0..quarter {
    (a, c) = split(line[at], line[2 * quarter + at], roots.first)
    (b, d) = split(line[quarter + at], line[3 * quarter + at], roots.first)
    (line[at], line[quarter + at]) = split(a, b, roots.second)
    (line[2 * quarter + at], line[3 * quarter + at]) = split(c, d, turned)
  }
}

inline fn join_four(edit line: [Complexes], roots: Roots) {
  quarter = line.size / 4
  for at in 0..quarter {
    (a, b, c, d) = (line[at], line[quarter + at], line[2 * quarter + at], line[3 * quarter + at])
    (low, high, left, right) = (a.plus(b), c.plus(d), a.minus(b), c.minus(d))
    line[at] = low.plus(high)
    line[2 * quarter + at] = low.minus(high).over(roots.first)

    // These are left - i * right and left + i * right.
    line[quarter + at] = Complexes {
      re: lanes(k => left.re[k] + right.im[k]),
      im: lanes(k => left.im[k] - right.re[k]),
    }.over(roots.second)

    line[3 * quarter + at] = Complexes {
      re: lanes(k => left.re[k] - right.im[k]),
      im: lanes(k => left.im[k] + right.re[k]),
    }.over(roots.product)
  }
}

// A line's size is a power of two, and at least 16. Going depth first keeps the work in the cache.
simd fn transform(edit line: [Complexes], factor: Size, roots: [Roots]) {
  require line.size >= 16
  claim terminates

  // allow(deep-input): each call is for at most half of the line
  if line.size == 16 {
    split_in_four(edit line, roots[factor])
    for k in 0..4 { split_in_four(edit line.chunk(k, 4), roots[4 * factor + k]) }
  } else if line.size.trailing_zeros() % 2 == 1 {
    split_in_two(edit line, roots[factor].first)
    for k in 0..2 {
      transform(edit line.chunk(k, line.size / 2), 2 * factor + k, roots)
    }
  } else {
    split_in_four(edit line, roots[factor])
    for k in 0..4 {
      transform(edit line.chunk(k, line.size / 4), 4 * factor + k, roots)
    }
  }
}

// Undoes `transform`, but leaves each number multiplied by the line's size.
simd fn transform_back(edit line: [Complexes], factor: Size, roots: [Roots]) {
  require line.size >= 16
  claim terminates

  // allow(deep-input): each call is for at most half of the line
  if line.size == 16 {
    for k in 0..4 { join_four(edit line.chunk(k, 4), roots[4 * factor + k]) }
    join_four(edit line, roots[factor])
  } else if line.size.trailing_zeros() % 2 == 1 {
    for k in 0..2 {
      transform_back(edit line.chunk(k, line.size / 2), 2 * factor + k, roots)
    }

    join_two(edit line, roots[factor].first)
  } else {
    for k in 0..4 {
      transform_back(edit line.chunk(k, line.size / 4), 4 * factor + k, roots)
    }

    join_four(edit line, roots[factor])
  }
}

simd fn transpose(from: [Complexes], edit to: [Complexes]) {
  require from.size == side, to.size == side

  var square = [[F32(0); side]; side]
  for k in 0..side { square[k] = from[k].re }
  for k in 0..side { to[k].re = lanes(lane => square[lane][k]) }
  for k in 0..side { square[k] = from[k].im }
  for k in 0..side { to[k].im = lanes(lane => square[lane][k]) }
}

// Both are powers of two. The width is at least 16, and the height is at least 32.
internal data Shape { width: Size, height: Size }

// The numbers that are being transformed, in strips of 16 columns.
internal type Grid { shape: Shape, strips: List<Complexes>, line: List<Complexes> }

internal fn Grid.new() -> Grid {
  Grid { shape: Shape { width: 0, height: 0 }, strips: [], line: [] }
}

// Fills the first `count` strips, and transforms their columns. The rest count as zeros.
inline fn Grid.fill(
  edit self,
  shape: Shape,
  count: Size,
  roots: [Roots],
  read: fn(Size, Size) -> Reals,
) {
  half = shape.height / 2
  @shape = shape
  @strips.grow_to(count * half, Complexes {})
  @line.grow_to(shape.width, Complexes {})
  @line.truncate(shape.width)
  for number in 0..count {
    edit strip = @strips.chunk(number, half)
    for y in 0..half {
      strip[y] = Complexes { re: read(number * side, y), im: read(number * side, half + y) }
    }

    transform(edit strip, column_factor, roots)
  }
}

// Transforms 16 rows of the first `count` strips into the line.
inline fn Grid.transform_rows(edit self, top: Size, count: Size, roots: [Roots]) {
  half = @shape.height / 2
  for number in 0..count {
    transpose(@strips[number * half + top..][..side], edit @line.chunk(number, side))
  }

  @line[count * side..].fill(Complexes {})
  transform(edit @line, row_factor, roots)
}

// A pattern's transform.
internal type Spectrum {
  internal readonly shape: Shape,
  roots: List<Roots>,
  lines: List<Complexes>,
}

// `read` gives 16 numbers of a row of the pattern, which is `width` wide. It's asked for each row
// of the shape.
internal inline fn Spectrum.new(
  shape: Shape,
  width: Size,
  read: fn(Size, Size) -> Reals,
) -> Spectrum {
  roots = list_roots(max(shape.width / 4, 3 * shape.height / 8))
  count = width.ceil_div(side)
  scale = F32(2) / F32(shape.width * shape.height)
  var grid = Grid.new(), lines = List<Complexes>()
  grid.fill(shape, count, roots, (x, y) => {
    values = read(x, y)
    lanes(k => values[k] * scale)
  })

  lines.reserve_exact(shape.height / 2 / side * shape.width)
  for top in 0..shape.height / 2 by side {
    grid.transform_rows(top, count, roots)
    lines.extend(grid.line)
  }

  Spectrum { shape, roots, lines }
}

// Reads `width` columns, and works out the pattern's correlation at the first `columns` of them.
internal inline fn Grid.correlate(
  edit self,
  spectrum: Spectrum,
  width: Size,
  columns: Size,
  read: fn(Size, Size) -> Reals,
) {
  (half, given, wanted) = (spectrum.shape.height / 2, width.ceil_div(side), columns.ceil_div(side))
  @fill(spectrum.shape, given, spectrum.roots, read)
  for top in 0..half by side {
    @transform_rows(top, given, spectrum.roots)
    multiply(edit @line, spectrum.lines.chunk(top / side, @shape.width))
    transform_back(edit @line, row_factor, spectrum.roots)
    for number in 0..wanted {
      transpose(@line.chunk(number, side), edit @strips[number * half + top..][..side])
    }
  }

  for number in 0..wanted {
    transform_back(edit @strips.chunk(number, half), column_factor, spectrum.roots)
  }
}

inline fn multiply(edit line: [Complexes], by: [Complexes]) {
  require line.size == by.size

  for at in 0..line.size { line[at] = line[at].times_conjugate(by[at]) }
}

// The correlations for 16 positions from (x, y), where x is a multiple of 16. They're only right if
// the pattern fits in the grid there.
internal inline fn Grid.results(self, x: Size, y: Size) -> Reals {
  half = @shape.height / 2
  if y < half { @strips[x / side * half + y].re } else { @strips[x / side * half + y - half].im }
}

// No result is off by more than this times the Euclidean lengths of the grid and the pattern.
//
// Each halving in each of the three transforms adds a relative error of at most five roundings, and
// the bound adds those up (Percival, "Rapid multiplication modulo the sum and difference of highly
// composite numbers", theorem 5.1). One more halving's worth covers the inputs and the product.
internal fn Shape.error(self) -> F64 {
  halvings = (@width * @height).trailing_zeros()
  F64(3 * 5 * halvings) * F64(F32.epsilon()) / 2.0
}
