// Tests `shortlists_are_right`, which the scan's proof takes for granted.
import random
import ./tests/scenes { Scene, bar_under, noise }

test "a shortlist has each lane that reaches the bar, with a plain scan's score" (seed: u64) {
  set_time_limit(120s)
  var rng = random.new(seed)
  scene = Scene.new(edit rng, (2, 20), (40, 10))
  Scene { screen, reference, area, .. } = scene
  var patch = Patch.new()
  patch.load(noise(edit rng), Rect { x: 0, y: 0, width: 50, height: 14 }, reference)
  patch.load(screen, area, reference)

  // A block may start anywhere in the area, as long as it stays in the patch.
  for (x, y, score) in scene.sample(edit rng, 3) {
    left = (x - rng.below(16)).clamp(area.x, area.x + area.width.round_up(16) - 16)
    top = (y - rng.below(4)).clamp(area.y, area.y + area.height.round_up(4) - 4)
    var lanes = (rng.next() & rng.next()) | (u64(1) << ((y - top) * 16 + x - left))
    for lane in 0..64 {
      if not reference.fits(screen, left + lane % 16, top + lane / 16) {
        lanes &= ~(u64(1) << lane)
      }
    }

    bar = bar_under(edit rng, score)
    list = Shortlist.new(Block { x: left, y: top, lanes }, patch, reference, bar)
      else panic("it has a score")
    expect list.lanes & ~lanes == 0
    for lane in 0..64 {
      if (lanes >> lane) & 1 == 0 { continue }
      plain = scene.score(left + lane % 16, top + lane / 16)
      if (list.lanes >> lane) & 1 == 1 {
        expect list.score(lane, reference) == plain
      } else {
        expect (plain else continue) < bar
      }
    }
  }
}
