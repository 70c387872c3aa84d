// Prepares a reference for a list of scales.

part of reference

// A reference that's shrunk to fewer visible pixels than this matches things that aren't it, such
// as a full stop.
const min_shrunk_pixels = 81

// Why a list of scales is refused. If several of them are at fault, it has the smallest.
pub type BadScales =
  | empty
  | out_of_range(Int)
  // The reference is flat at this scale, or has been shrunk to fewer than 81 visible pixels.
  | featureless(Scale)

BadScales is Shown {
  fn text(self) -> Text {
    match self {
      :empty => "the list of scales is empty"
      :out_of_range(scale) => "the scale {scale} isn't from {min_scale} to {max_scale}"
      :featureless(scale) => "the reference is featureless at scale {scale}"
    }
  }
}

// Returns a reference that the searches look for at each of these percentages of its size, and at
// no other. Their order and repeats don't matter.
pub fn Reference.with_scales(self, scales: [Int]) -> Reference fails BadScales {
  // It has the resized reference at each scale that's listed, and nothing at any other.
  claim if succeeds {
    every scale: Int { (result.at_scale(scale) is not none) == scales.has(scale) }
  }

  claim if succeeds {
    every scale: Scale {
      if result.at_scale(scale) is some(sized) {
        @resized(scale) is some(wanted) and identical(sized, wanted)
      }
    }
  }

  // A list is only refused if it's empty, or for the smallest scale that's at fault.
  claim (fails :empty) == scales.is_empty()
  claim if fails :out_of_range(scale) {
    scales.has(scale)
      and not (25 <= scale <= 400)
      and every other in scales { other >= scale or 25 <= other <= 400 }
  }

  claim if fails :featureless(scale) {
    scales.has(scale) and not is_usable(@resized(scale), scale) and every other in scales {
      25 <= other <= 400 and (other >= scale or is_usable(@resized(other), other))
    }
  }

  if scales.is_empty() { fail :empty }
  if scales.filter(scale => Scale.of(scale) is none).min() is some(scale) {
    fail :out_of_range(scale)
  }

  var scaled = Map<Scale, Reference>()
  for scale in min_scale..max_scale + 1 {
    invariant every other: Scale { scaled.has(other) == (other < scale and scales.has(other)) }
    invariant every other, sized in scaled {
      @resized(other) is some(wanted) and identical(sized, wanted) and sized.is_large_enough(other)
    }

    if scales.has(scale) {
      sized = @resized(scale) else fail :featureless(scale)
      if scale < full_size and sized.moments.count < min_shrunk_pixels { fail :featureless(scale) }
      scaled[scale] = sized
    }
  }

  Reference { ..self, scaled }
}

spec fn is_usable(resized: Reference?, scale: Scale) -> Bool {
  resized is some(sized) and sized.is_large_enough(scale)
}

// The reference at one of its scales, which is a reference like any other. Returns none if that
// isn't one of them.
pub fn Reference.at_scale(self, scale: Int) -> read Reference? {
  if @scaled.is_empty() and scale == full_size { return self }
  @scaled.get(try Scale.of(scale))
}

internal fn Reference.scales(self) -> List<Scale> {
  claim every scale: Scale { result.has(scale) == (@at_scale(scale) is not none) }

  if @scaled.is_empty() { [full_size] } else { @scaled.keys() }
}

// Returns none if it's flat at this scale, or has no visible pixels left. The border is resized
// apart from what's inside it, so it can't change a gray.
fn Reference.resized(self, scale: Scale) -> Reference? {
  (width, height) = (resized_length(@bounds.width, scale), resized_length(@bounds.height, scale))
  if width == 0 or height == 0 { return none }
  grays = resize(@grays, @bounds.width, @bounds.height, scale)
  inside = Reference.of_grays(width, height, grays) catch _ { return none }

  (left, top) = (resized_length(@bounds.x, scale), resized_length(@bounds.y, scale))
  right = resized_length(@width - @bounds.x - @bounds.width, scale)
  bottom = resized_length(@height - @bounds.y - @bounds.height, scale)
  bounds = Rect { ..inside.bounds, x: left + inside.bounds.x, y: top + inside.bounds.y }
  Reference { ..inside, width: left + width + right, height: top + height + bottom, bounds }
}
