// Finds the positions that a plain scan would, while scoring few of them.
//
// 1. The whole screen is rated by a coarse sketch of the reference.
// 2. The best rated places are scored, which sets a bar that the rest have to reach.
// 3. In each tile, finer sketches rule out more, and what's left is scored.
// 4. If too much is left of a tile, its scores are first estimated by Fourier transforms.
//
// Each step only drops positions that can't reach the bar, so the choice of steps never changes an
// answer.

import parallel
import ./block { Block, block_width, bounds_of, cover }
import ./cells { Cells, lanes_reaching }
import ./estimate { score_by_estimates, spectrum_of }
import ./fourier { Grid }
import ./patch { Patch }
import ./picture { Picture, Rect }
import ./plan { Plan, Policy, Remains }
import ./reference { Reference }
import ./shortlist { least_ratio }
import ./sketch { Sketch }
import ./survey { Lead, Survey }
import ./tally { Goal, Tally }

internal fn scan(
  screen: Picture,
  reference: Reference,
  goal: Goal,
  policy: Policy = :cheapest,
) -> Tally {
  var found = Tally { goal }
  if not reference.fits(screen, 0, 0) { return found }
  (columns, rows) = (screen.width - reference.width + 1, screen.height - reference.height + 1)
  positions = Rect { x: 0, y: 0, width: columns, height: rows }
  search = Search { screen, reference, plan: Plan.new(reference, positions, goal, policy) }

  crowded = if search.plan.first_sketch is some(number) {
    search.sift(reference.sketches[number], edit found)
  } else {
    search.settle_all(search.plan.tiles(positions), edit found, (tile, _) => {
      Remains { area: tile, cell: 1, blocks: cover(tile) }
    })
  }

  search.estimate(crowded, edit found)
  found
}

type Search { screen: read Picture, reference: read Reference, plan: Plan }

// What one core works with.
type Job { tally: Tally, cells: Cells, patch: Patch }

fn Job.new(found: Tally) -> Job {
  Job { tally: Tally { goal: found.goal, bar: found.bar }, cells: Cells.new(), patch: Patch.new() }
}

// Shares items evenly among at most `count` jobs.
fn batches<T: Copy>(items: [T], count: Size) -> List<[T]> {
  jobs = min(count, items.size)
  List.filled_by(jobs, job => items[job * items.size / jobs..(job + 1) * items.size / jobs])
}

// Does steps 1 to 3, and returns the tiles that are left for step 4.
fn Search.sift(self, sketch: Sketch, edit found: Tally) -> List<Remains> {
  surveys = parallel
    .map(batches(@plan.regions(sketch), 16), regions => {
      var cells = Cells.new()
      regions.map(region => Survey.new(@screen, region, @reference, sketch, edit cells))
    })
    .flatten()

  leads = surveys.flat_map(survey => survey.leads).sorted_by(lead => -Int(lead.rating))
  @follow(leads.first_items(4), sketch.cell, edit found)
  if found.bar < found.goal.floor and leads.size > 4 {
    @follow(leads[4..].first_items(@plan.extra_leads), sketch.cell, edit found)
  }

  var tiles = List<(Size, Rect)>()
  least = sketch.least_rating(least_ratio(found.bar))
  for number, survey in surveys {
    if survey.reaches(least) {
      for tile in @plan.tiles(survey.area) { tiles.push((number, tile)) }
    }
  }

  @settle_all(tiles, edit found, ((number, tile), ratio) => {
    blocks = surveys[number].select(tile, sketch.least_rating(ratio))
    Remains { area: tile, cell: sketch.cell, blocks }
  })
}

// Raises the bar by the scores around some leads. Those that matter will be found again.
fn Search.follow(self, leads: [Lead], cell: Size, edit found: Tally) {
  bars = parallel.map(batches(leads, 8), batch => {
    var job = Job.new(found)
    for lead in batch {
      (x, y) = (max(lead.x + cell / 2 - block_width / 2, 0), max(lead.y - cell / 2, 0))
      width = min(block_width, @plan.positions.width - x)
      area = Rect { x, y, width, height: min(2 * cell, @plan.positions.height - y) }
      job.patch.load(@screen, area, @reference)
      job.tally.score(cover(area), job.patch, @screen, @reference)
    }

    job.tally.bar
  })

  for bar in bars { found.bar = max(found.bar, bar) }
}

// Does step 3 for each tile. `remains_of` says what's left of one, given the ratio to reach.
inline fn Search.settle_all<T: Plain>(
  self,
  tiles: [T],
  edit found: Tally,
  remains_of: pure fn(T, F64) -> Remains,
) -> List<Remains> {
  parts = parallel.map(batches(tiles, 24), batch => {
    var job = Job.new(found), crowded = List<Remains>()
    for tile in batch {
      if @settle(remains_of(tile, least_ratio(job.tally.bar)), edit job) is some(left) {
        crowded.push(left)
      }
    }

    (take job.tally, crowded)
  })

  var crowded = List<Remains>()
  for (tally, left) in take parts {
    found.join(tally)
    crowded.append(left)
  }

  crowded
}

// Scores what's left of a tile, or returns it if estimates would be quicker.
fn Search.settle(self, take remains: Remains, edit job: Job) -> Remains? {
  for sketch in @reference.sketches {
    ratio = least_ratio(job.tally.bar)
    if remains.blocks.is_empty() { return none }
    if sketch.cell >= remains.cell or not @plan.wants_sketch(remains, sketch, ratio) { continue }

    remains.refine_to(sketch.cell)
    least = sketch.least_rating(ratio)
    for group in @plan.groups(replace(edit remains.blocks, []), sketch.cell) {
      job.cells.load(@screen, bounds_of(group, sketch.cell), sketch)
      for number, ratings in job.cells.rate(group, sketch, @reference.moments.count) {
        lanes = group[number].lanes & lanes_reaching(ratings, least)
        if lanes != 0 { remains.blocks.push(Block { ..group[number], lanes }) }
      }
    }
  }

  if remains.blocks.is_empty() { return none }
  if @plan.wants_estimates(remains) { return remains }
  remains.refine_to(1)
  for group in @plan.groups(take remains.blocks, 1) {
    job.patch.load(@screen, bounds_of(group, 1), @reference)
    job.tally.score(group, job.patch, @screen, @reference)
  }

  none
}

// Does step 4.
fn Search.estimate(self, crowded: [Remains], edit found: Tally) {
  if crowded.is_empty() { return }
  spectrum = spectrum_of(@reference, @plan.shape)

  // A job's scratch space costs about as much to clear as a tile does to search.
  parts = parallel.map(batches(crowded, (crowded.size / 32 + 1) * 4), batch => {
    var job = Job.new(found), grid = Grid.new()
    for tile in batch {
      var remains = copy tile
      remains.refine_to(1)
      job.patch.load(@screen, remains.bounds(), @reference)
      score_by_estimates(
        edit job.tally,
        remains.blocks,
        job.patch,
        @screen,
        @reference,
        spectrum,
        edit grid,
      )
    }

    take job.tally
  })

  for part in take parts { found.join(part) }
}
