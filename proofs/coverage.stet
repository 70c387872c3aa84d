// The terms in which each step of the scan says that it loses no hit.

part of scan

spec fn Search.is_right(self) -> Bool { arithmetic_is_right(@screen, @reference) }

// A real hit at one of the plan's positions, on a screen where the arithmetic is right.
spec fn Search.must_find(self, hit: Hit) -> Bool {
  @is_right() and hit.is_real(@screen, @reference) and @plan.positions.holds(hit.x, hit.y)
}

spec fn Search.is_sound(self, found: Tally) -> Bool {
  @is_right() and found.is_sound(@screen, @reference) and @keeps_to(found.goal)
}

// Each of the plan's positions puts the bounds in the goal's region.
spec fn Search.keeps_to(self, goal: Goal) -> Bool {
  all = @plan.positions
  if goal.region is some(box) {
    box.x <= all.x
      and all.x + all.width + @reference.bounds.width - 1 <= box.x + box.width
      and box.y <= all.y
      and all.y + all.height + @reference.bounds.height - 1 <= box.y + box.height
  }
}

// Its lanes are on the screen, and in the region.
spec fn Search.can_score(self, one: Block) -> Bool {
  is_on_screen(one, @screen, @reference) and every goal: Goal {
    if @keeps_to(goal) { goal.covers(one, @reference) }
  }
}

// The tally has lost nothing, and has gained nothing false.
spec fn Search.advances(self, before: Tally, after: Tally) -> Bool {
  after.continues(before) and (@is_sound(after) or not @is_sound(before))
}

// It's the sketch that rates all the positions.
spec fn Search.is_first(self, sketch: Sketch) -> Bool {
  @plan.first_sketch is some(number)
    and number < @reference.sketches.size
    and identical(@reference.sketches[number], sketch)
}

spec fn Search.is_good_survey(self, survey: Survey, sketch: Sketch) -> Bool {
  opaque
  survey.area.is_inside(@plan.positions)
    and survey.cell == sketch.cell
    and (survey.is_fair(sketch, @screen, @reference) or not @is_right())
}

spec fn Search.is_tile(self, area: Rect) -> Bool {
  area.is_inside(@plan.positions) and @plan.has_room_for(area)
}

// The tile is inside its survey, if the plan has surveys.
spec fn Search.can_start(self, tile: Tile, surveys: [Survey]) -> Bool {
  opaque
  @is_tile(tile.area)
    and if @plan.first_sketch is some(number) {
      number < @reference.sketches.size
        and tile.survey < surveys.size
        and tile.area.is_inside(surveys[tile.survey].area)
        and starts_aligned(tile.area, surveys[tile.survey].area)
        and @is_good_survey(surveys[tile.survey], @reference.sketches[number])
    }
}

spec fn Search.can_search(self, remains: Remains) -> Bool {
  opaque
  @is_tile(remains.area) and remains.is_valid()
}

// A job that began from this tally could have given it.
spec fn Search.is_good_part(self, part: Part, found: Tally) -> Bool {
  part.tally.goal == found.goal
    and (@is_sound(part.tally) or not @is_sound(found))
    and every left in part.crowded { @can_search(left) }
}

// Each hit of the first blocks that reaches the bar is in the second.
spec fn Search.keeps(self, before: [Block], after: [Block], cell: CellSide, bar: Score) -> Bool {
  every hit: Hit {
    if @must_find(hit) and hit.score >= bar and blocks_hold(before, cell, hit.x, hit.y) {
      blocks_hold(after, cell, hit.x, hit.y)
    }
  }
}

spec fn Part.accounts_for(self, hit: Hit) -> Bool {
  @tally.has_settled(hit) or is_left(@crowded, hit)
}

// The hit is in a tile that's left for step 4.
spec fn is_left(crowded: [Remains], hit: Hit) -> Bool {
  any left in crowded { left.has(hit) }
}

spec fn is_in_a_tile(tiles: [Tile], hit: Hit) -> Bool {
  any tile in tiles { tile.area.holds(hit.x, hit.y) }
}

spec fn point_of(hit: Hit) -> Point { Point { x: hit.x, y: hit.y } }

proof fn stays_in_bounds(search: Search, one: Block, area: Rect) {
  require one.is_within(area, 1), area.is_inside(search.plan.positions)
  claim search.can_score(one)
}

// A block that has a lane in a tile is one of the tile's own.
proof fn fits_its_tile(one: Block, area: Rect) {
  require one.is_within(area, 1), one.is_aligned(area, 1)
  claim one.fits_in(area, 1)
}

proof fn is_ready_to_estimate(
  search: Search,
  remains: Remains,
  area: Rect,
  patch: Patch,
  spectrum: Spectrum,
  goal: Goal,
) {
  spec screen = search.screen
  spec reference = search.reference

  require search.can_search(remains), remains.cell == 1, is_bounds(area, remains.blocks, 1)
  require patch.is_loaded(screen, area, reference)
  require if search.is_right() {
    is_right_spectrum(spectrum, search.plan.shape, screen, reference)
  }

  claim if search.is_right() {
    can_estimate(remains.blocks, patch, spectrum, screen, reference)
  }

  claim if search.keeps_to(goal) {
    every one in remains.blocks { goal.covers(one, reference) }
  }

  prove every one in remains.blocks { one.fits_in(remains.area, 1) } by {
    fits_its_tile(one, remains.area)
  }

  prove every one in remains.blocks { search.can_score(one) } by {
    stays_in_bounds(search, one, remains.area)
  }

  prove search.plan.has_room_for(area)
  prove every one in remains.blocks { one.fits_in(area, 1) and (one.x - area.x) % block_width == 0 }
  prove if search.is_right() {
    lists_all(remains.blocks, patch, spectrum, screen, reference)
  }

  prove every one in remains.blocks {
    every part: Block {
      if part.is_part_of(one) {
        part.fits_in(area, 1) and is_on_screen(part, screen, reference)
      }
    }
  }
}
