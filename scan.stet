// Finds the positions that a plain scan would, while scoring few of them.
//
// 1. The whole searched area is rated by a coarse sketch of the reference.
// 2. The best rated places are scored, which sets a bar that the rest have to reach.
// 3. In each tile, finer sketches rule out more, and what's left is scored.
// 4. If too much is left of a tile, its scores are first estimated by Fourier transforms.
//
// Each step only drops positions that can't reach the bar, so the choice of steps never changes an
// answer. Each function claims that for its step, in the terms that proofs/coverage.stet defines.

part proofs/coverage

import parallel
import ./block {
  Block, CellSide, block_height, block_width, blocks_hold, bounds_of, cover, is_bounds,
  starts_aligned,
}
import ./cells { Cells, is_fair, lanes_reaching, ratings_are_right }
import ./estimate {
  can_estimate, estimates_are_right, is_right_spectrum, lists_all, score_by_estimates, spectrum_of,
}
import ./fourier { Grid, Spectrum }
import ./hits { Hit, Hits }
import ./patch { Patch }
import ./picture { Picture, Point, Rect, boxes_hold }
import ./plan { Plan, Policy, Remains, is_cut_into }
import ./reference { Reference }
import ./score { Score }
import ./shortlist { is_on_screen, is_right_at, least_ratio, shortlists_are_right }
import ./sketch { Sketch }
import ./survey { Lead, Survey }
import ./tally { Goal, Tally }

// Step 2 starts with this many leads, since a reference that's on the screen is usually among the
// best few. It only follows more if those fall short.
const first_lead_count = 4

// The most jobs that each of steps 1 to 3 is shared among. More jobs even out the cores' work, but
// each has to set up its own scratch space. Leads are few and small, and tiles are the most uneven.
const max_survey_jobs = 16
const max_lead_jobs = 8
const max_tile_jobs = 24

// In step 4, a job's scratch space costs about as much to clear as a tile does to search. So it has
// about one job for every eight tiles, in multiples of four, to share evenly among four cores.
fn estimate_job_count(tile_count: Size) -> Size { (tile_count / 32 + 1) * 4 }

// What the proofs take for granted, and only tests check: that the three kinds of vector arithmetic
// give right answers when they're called as they should be.
internal spec fn arithmetic_is_right(screen: Picture, reference: Reference) -> Bool {
  shortlists_are_right(screen, reference)
    and ratings_are_right(screen, reference)
    and estimates_are_right(screen, reference)
}

internal fn scan(
  screen: Picture,
  reference: Reference,
  goal: Goal,
  policy: Policy = :cheapest,
) -> Tally {
  claim result.goal == goal
  claim if arithmetic_is_right(screen, reference) {
    result.is_sound(screen, reference) and every hit: Hit {
      if goal.counts(hit, screen, reference) { result.has_settled(hit) }
    }
  }

  var found = Tally { goal, bar: goal.starting_bar, hits: Hits.new(screen.width) }
  positions = reference.positions(screen, goal.region) else return found
  search = Search { screen, reference, plan: Plan.new(reference, positions, goal, policy) }

  crowded = if search.plan.first_sketch is some(number) {
    search.sift(reference.sketches[number], edit found)
  } else {
    search.settle_all(search.tiles_of(positions, 0), [], edit found)
  }

  search.estimate(crowded, edit found)
  found
}

type Search { screen: read Picture, reference: read Reference, plan: Plan }
  claim @plan.positions.x + @plan.positions.width <= @screen.width - @reference.bounds.width + 1
  claim @plan.positions.y + @plan.positions.height <= @screen.height - @reference.bounds.height + 1
  claim @plan.width == @reference.bounds.width, @plan.height == @reference.bounds.height

// `survey` is the number of the one that rated it, if the plan has a first sketch.
data Tile { area: Rect, survey: Size = 0 }

// What one core works with.
type Job { tally: Tally, cells: Cells, patch: Patch }

fn Job.new(found: Tally) -> Job {
  tally = Tally { goal: found.goal, bar: found.bar, hits: Hits.new(found.hits.width) }
  Job { tally, cells: Cells.new(), patch: Patch.new() }
}

// Shares items evenly among at most `count` jobs.
fn batches<T: Copy + Equal>(items: [T], count: Size) -> List<[T]> {
  require count >= 1
  claim every item in items {
    any batch in result { batch.has(item) }
  }

  claim every batch in result {
    every item in batch { items.has(item) }
  }

  jobs = min(count, items.size)
  var all = List<[T]>(), start = 0
  for job in 0..jobs {
    invariant every item in items[..start] {
      any batch in all { batch.has(item) }
    }

    end = (job + 1) * items.size / jobs
    all.push(items[start..end])
    start = end
  }

  all
}

// Does steps 1 to 3, and returns the tiles that are left for step 4.
fn Search.sift(self, sketch: Sketch, edit found: Tally) -> List<Remains> {
  proved require @is_first(sketch)
  claim @advances(old found, found), every left in result { @can_search(left) }
  claim every hit: Hit {
    if @must_find(hit) and @is_sound(old found) { found.has_settled(hit) or is_left(result, hit) }
  }

  surveys = @survey_all(sketch)
  leads = surveys.flat_map(survey => survey.leads).sorted_by(lead => -Int(lead.rating))
  @follow(leads.first_items(first_lead_count), sketch.cell, edit found)
  if found.bar < found.goal.min_kept and leads.size > first_lead_count {
    @follow(leads[first_lead_count..].first_items(@plan.extra_leads), sketch.cell, edit found)
  }

  @settle_all(@list_tiles(surveys, sketch, found.bar), surveys, edit found)
}

// Does step 1.
fn Search.survey_all(self, sketch: Sketch) -> List<Survey> {
  proved require @is_first(sketch)
  claim every one in result { @is_good_survey(one, sketch) }
  claim every hit: Hit {
    if @must_find(hit) {
      any one in result { one.area.holds(hit.x, hit.y) }
    }
  }

  zones = @plan.zones(sketch)
  prove every hit: Hit {
    if @must_find(hit) { boxes_hold(zones, hit.x, hit.y) }
  }

  parts = parallel.map(batches(zones, max_survey_jobs), batch => @survey_batch(batch, sketch))
  prove every zone in zones {
    any part in parts {
      any one in part { one.area == zone }
    }
  }

  parts.flatten()
}

fn Search.survey_batch(self, zones: [Rect], sketch: Sketch) -> List<Survey> {
  proved require @is_first(sketch)
  proved require every zone in zones { zone.is_inside(@plan.positions) }

  claim every one in result { @is_good_survey(one, sketch) }
  claim every zone in zones {
    any one in result { one.area == zone }
  }

  var cells = Cells.new(), surveys = List<Survey>()
  for zone in zones {
    surveys.push(Survey.new(@screen, zone, @reference, sketch, edit cells))
  }

  surveys
}

// Raises the bar by the scores around some leads. Those that matter will be found again.
fn Search.follow(self, leads: [Lead], cell: Size, edit found: Tally) {
  claim @advances(old found, found)

  bars = parallel.map(batches(leads, max_lead_jobs), batch => @bar_around(batch, cell, found))
  for bar in bars { found.bar = max(found.bar, bar) }
}

fn Search.bar_around(self, leads: [Lead], cell: Size, found: Tally) -> Score {
  claim if @is_sound(found) { found.goal.allows(result, @screen, @reference) }

  var job = Job.new(found)
  for lead in leads {
    invariant job.tally.goal == found.goal, if @is_sound(found) { @is_sound(job.tally) }

    all = @plan.positions
    (x, y) = (max(lead.x + cell / 2 - block_width / 2, all.x), max(lead.y - cell / 2, all.y))
    width = min(block_width, all.x + all.width - x)
    area = Rect { x, y, width, height: min(2 * cell, all.y + all.height - y) }
    blocks = cover(area)
    prove every one in blocks { @can_score(one) } by { stays_in_bounds(self, one, area) }

    @score(area, blocks, edit job)
  }

  job.tally.bar
}

fn Search.score(self, area: Rect, blocks: [Block], edit job: Job) {
  proved require every one in blocks { one.fits_in(area, 1) and @can_score(one) }

  claim @advances(old job.tally, job.tally)
  claim if @is_sound(old job.tally) { job.tally.has_settled_all(blocks, @screen, @reference) }

  job.patch.load(@screen, area, @reference)

  // This is where the proof takes the shortlists for granted.
  prove if @is_right() {
    every one in blocks { is_right_at(job.patch, one, @screen, @reference) }
  }

  job.tally.score(blocks, job.patch, @screen, @reference)
}

// The tiles of the zones where something may reach the bar.
fn Search.list_tiles(self, surveys: [Survey], sketch: Sketch, bar: Score) -> List<Tile> {
  proved require @is_first(sketch), every one in surveys { @is_good_survey(one, sketch) }
  claim every tile in result { @can_start(tile, surveys) }
  claim every hit: Hit {
    if @must_find(hit)
        and hit.score >= bar
        and (any one in surveys { one.area.holds(hit.x, hit.y) }) {
      is_in_a_tile(result, hit)
    }
  }

  var tiles = List<Tile>()
  least = sketch.least_rating(least_ratio(bar))
  for number, survey in surveys {
    invariant every tile in tiles { @can_start(tile, surveys) }

    prove every hit: Hit {
      if @must_find(hit) and hit.score >= bar and survey.area.holds(hit.x, hit.y) {
        survey.rating_at(hit.x, hit.y) >= least
      }
    }

    if survey.reaches(least) { tiles.append(@tiles_of(survey.area, number)) }
  }

  tiles
}

fn Search.tiles_of(self, zone: Rect, survey: Size) -> List<Tile> {
  claim every tile in result {
    tile.survey == survey
      and starts_aligned(tile.area, zone)
      and tile.area.is_inside(zone)
      and @plan.has_room_for(tile.area)
  }

  claim every hit: Hit {
    if zone.holds(hit.x, hit.y) { is_in_a_tile(result, hit) }
  }

  @plan.tiles(zone).map(area => Tile { area, survey })
}

// Does step 3 for each tile.
fn Search.settle_all(self, tiles: [Tile], surveys: [Survey], edit found: Tally) -> List<Remains> {
  proved require every tile in tiles { @can_start(tile, surveys) }
  claim @advances(old found, found), every left in result { @can_search(left) }
  claim every hit: Hit {
    if @must_find(hit) and @is_sound(old found) and is_in_a_tile(tiles, hit) {
      found.has_settled(hit) or is_left(result, hit)
    }
  }

  jobs = batches(tiles, max_tile_jobs)
  parts = parallel.map(jobs, batch => @settle_batch(batch, surveys, found))
  prove every hit: Hit {
    if @must_find(hit) and @is_sound(found) and is_in_a_tile(tiles, hit) {
      any part in parts { part.accounts_for(hit) }
    }
  }

  @gather(parts, edit found)
}

// What one job found, and the tiles that it left for step 4.
type Part { tally: Tally, crowded: List<Remains> = [] }

// Joins the jobs' tallies, and returns all the tiles that they left.
fn Search.gather(self, take parts: List<Part>, edit found: Tally) -> List<Remains> {
  proved require every part in parts { @is_good_part(part, found) }
  claim @advances(old found, found), every left in result { @can_search(left) }
  claim every hit: Hit {
    if (any part in parts { part.accounts_for(hit) }) {
      found.has_settled(hit) or is_left(result, hit)
    }
  }

  var crowded = List<Remains>()
  for part in take parts {
    found.join(take part.tally)
    crowded.append(take part.crowded)
  }

  crowded
}

fn Search.settle_batch(self, tiles: [Tile], surveys: [Survey], found: Tally) -> Part {
  proved require every tile in tiles { @can_start(tile, surveys) }
  claim @is_good_part(result, found)
  claim every hit: Hit {
    if @must_find(hit) and @is_sound(found) and is_in_a_tile(tiles, hit) {
      result.accounts_for(hit)
    }
  }

  var job = Job.new(found), crowded = List<Remains>()
  for tile in tiles {
    if @settle(@start(tile, surveys, job.tally.bar), edit job) is some(left) { crowded.push(left) }
  }

  Part { tally: take job.tally, crowded }
}

// What's left of a tile after its survey, if it had one.
fn Search.start(self, tile: Tile, surveys: [Survey], bar: Score) -> Remains {
  proved require @can_start(tile, surveys)
  claim @can_search(result)
  claim every hit: Hit {
    if @must_find(hit) and hit.score >= bar and tile.area.holds(hit.x, hit.y) { result.has(hit) }
  }

  number = @plan.first_sketch
    else return Remains { area: tile.area, cell: 1, blocks: cover(tile.area) }
  sketch = @reference.sketches[number]
  least = sketch.least_rating(least_ratio(bar))
  prove every hit: Hit {
    if @must_find(hit) and hit.score >= bar and tile.area.holds(hit.x, hit.y) {
      surveys[tile.survey].is_chosen(tile.area, least, point_of(hit))
    }
  }

  Remains {
    area: tile.area,
    cell: sketch.cell,
    blocks: surveys[tile.survey].select(tile.area, least),
  }
}

// Scores what's left of a tile, or returns it if estimates would be quicker.
fn Search.settle(self, take remains: Remains, edit job: Job) -> Remains? {
  proved require @can_search(remains)
  claim @advances(old job.tally, job.tally), if result is some(left) { @can_search(left) }
  claim every hit: Hit {
    if @must_find(hit) and @is_sound(old job.tally) and (old remains).has(hit) {
      job.tally.has_settled(hit) or (result is some(left) and left.has(hit))
    }
  }

  bar = job.tally.bar
  for sketch in @reference.sketches {
    invariant every hit: Hit {
      if @must_find(hit) and hit.score >= bar and (old remains).has(hit) { remains.has(hit) }
    }

    if remains.blocks.is_empty() { return none }
    if sketch.cell >= remains.cell or not @plan.wants_sketch(remains, sketch, least_ratio(bar)) {
      continue
    }

    remains.refine_to(sketch.cell)
    remains.blocks = @rule_out(remains, sketch, bar, edit job.cells)
  }

  if remains.blocks.is_empty() { return none }
  if @plan.wants_estimates(remains) { return remains }
  remains.refine_to(1)
  @score_all(remains, edit job)
  none
}

// Returns the blocks that remain, without the lanes that a sketch rules out.
fn Search.rule_out(
  self,
  remains: Remains,
  sketch: Sketch,
  bar: Score,
  edit cells: Cells,
) -> List<Block> {
  proved require remains.is_valid(), remains.cell == sketch.cell
  proved require @reference.sketches.any(other => identical(other, sketch))
  claim every one in result {
    one.is_aligned(remains.area, sketch.cell) and one.is_within(remains.area, sketch.cell)
  }

  claim @keeps(remains.blocks, result, sketch.cell, bar)

  var kept = List<Block>()
  groups = @plan.groups(remains.blocks, sketch.cell)
  for done, group in groups {
    invariant every earlier in groups[..done] { @keeps(earlier, kept, sketch.cell, bar) }

    @rule_out_in(group, remains.area, sketch, bar, edit cells, edit kept)
  }

  kept
}

// Adds what's left of one group to `kept`. Only the claims read the tile.
fn Search.rule_out_in(
  self,
  group: [Block],
  _tile: Rect,
  sketch: Sketch,
  bar: Score,
  edit cells: Cells,
  edit kept: List<Block>,
) {
  proved require every one in group {
    one.is_aligned(_tile, sketch.cell) and one.is_within(_tile, sketch.cell)
  }

  proved require every one in kept {
    one.is_aligned(_tile, sketch.cell) and one.is_within(_tile, sketch.cell)
  }

  proved require @reference.sketches.any(other => identical(other, sketch))
  claim every one in kept {
    one.is_aligned(_tile, sketch.cell) and one.is_within(_tile, sketch.cell)
  }

  claim every one in old kept { kept.has(one) }
  claim @keeps(group, kept, sketch.cell, bar)

  least = sketch.least_rating(least_ratio(bar))
  area = bounds_of(group, sketch.cell)
  ratings = cells.rate_area(@screen, area, group, @reference, sketch)
  for number, whole in group {
    invariant every one in kept {
      one.is_aligned(_tile, sketch.cell) and one.is_within(_tile, sketch.cell)
    }

    part = whole.only(lanes_reaching(ratings[number], least))
    prove every hit: Hit {
      if @must_find(hit) and hit.score >= bar and whole.holds(sketch.cell, hit.x, hit.y) {
        part.lanes != 0 and part.holds(sketch.cell, hit.x, hit.y)
      }
    }

    if part.lanes != 0 { kept.push(part) }
  }
}

fn Search.score_all(self, remains: Remains, edit job: Job) {
  proved require @can_search(remains), remains.cell == 1
  claim @advances(old job.tally, job.tally)
  claim if @is_sound(old job.tally) {
    job.tally.has_settled_all(remains.blocks, @screen, @reference)
  }

  prove every one in remains.blocks { @can_score(one) } by {
    stays_in_bounds(self, one, remains.area)
  }

  groups = @plan.groups(remains.blocks, 1)
  for done, group in groups {
    invariant @advances(old job.tally, job.tally)
    invariant if @is_sound(old job.tally) {
      every earlier in groups[..done] { job.tally.has_settled_all(earlier, @screen, @reference) }
    }

    @score(bounds_of(group, 1), group, edit job)
  }
}

// Does step 4.
fn Search.estimate(self, crowded: [Remains], edit found: Tally) {
  proved require every left in crowded { @can_search(left) }
  claim @advances(old found, found)
  claim every hit: Hit {
    if @must_find(hit) and @is_sound(old found) and is_left(crowded, hit) { found.has_settled(hit) }
  }

  if crowded.is_empty() { return }
  spectrum = spectrum_of(@reference, @plan.shape)
  prove if @is_right() {
    is_right_spectrum(spectrum, @plan.shape, @screen, @reference)
  }

  jobs = batches(crowded, estimate_job_count(crowded.size))
  parts = parallel.map(jobs, batch => @estimate_batch(batch, spectrum, found))
  prove every hit: Hit {
    if @must_find(hit) and @is_sound(found) and is_left(crowded, hit) {
      any part in parts { part.has_settled(hit) }
    }
  }

  spec all = parts
  for done, part in take parts {
    invariant @advances(old found, found)
    invariant every earlier in all[..done] { found.continues(earlier) }

    found.join(part)
  }
}

fn Search.estimate_batch(self, tiles: [Remains], spectrum: Spectrum, found: Tally) -> Tally {
  proved require every left in tiles { @can_search(left) }
  proved require if @is_right() {
    is_right_spectrum(spectrum, @plan.shape, @screen, @reference)
  }

  claim result.goal == found.goal, if @is_sound(found) { @is_sound(result) }
  claim every hit: Hit {
    if @must_find(hit) and @is_sound(found) and is_left(tiles, hit) { result.has_settled(hit) }
  }

  var job = Job.new(found), grid = Grid.new()
  for tile in tiles {
    var remains = copy tile
    remains.refine_to(1)
    area = remains.bounds()
    job.patch.load(@screen, area, @reference)
    proof is_ready_to_estimate(self, remains, area, job.patch, spectrum, found.goal)
    score_by_estimates(
      edit job.tally,
      remains.blocks,
      job.patch,
      @screen,
      @reference,
      spectrum,
      edit grid,
    )
  }

  take job.tally
}
