part of reference

// Repainting the transparent pixels gives the very same reference, so no score can depend on them.
pub proof fn transparent_pixels_are_ignored(a: Picture, b: Picture, min_alpha: MinAlpha) {
  require a.width == b.width, a.height == b.height
  require every y in 0..a.height {
    every x in 0..a.width {
      a.alpha(x, y) == b.alpha(x, y) and (a.alpha(x, y) < min_alpha or a.gray(x, y) == b.gray(x, y))
    }
  }

  claim identical(accepted(a, min_alpha), accepted(b, min_alpha))

  prove identical(visible_grays(a, min_alpha), visible_grays(b, min_alpha))
}

// Two screens that differ only behind transparent pixels, or outside the reference, score the same.
pub proof fn what_is_behind_is_ignored(
  reference: Reference,
  a: Picture,
  b: Picture,
  x: Int,
  y: Int,
) {
  require reference.fits(a, x, y), reference.fits(b, x, y)
  require reference.sees_lifted(a, b, x, y, 0)

  spec box = reference.bounds
  claim if reference.score_at(a, x - box.x, y - box.y) returns first
      and reference.score_at(b, x - box.x, y - box.y) returns second {
    first == second
  }

  brightness_is_ignored(reference, a, b, x, y, 0)
}

fn accepted(picture: Picture, min_alpha: MinAlpha) -> Reference? {
  Reference.new(picture, min_alpha) catch _ { none }
}
