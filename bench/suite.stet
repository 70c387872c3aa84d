// Times a run of an interface test suite. Only the package's calls are timed. The digests cover
// every answer, so two builds that agree print the same ones.
//
//     suite [SEARCHES] [SEED]
import iconfind { Match, Miss, Picture, Reference, find_all, find_one }
import random { Rng }
import ./desktop { application, button, dialog, icon }
import ./measure { timed }
import ./paint { Canvas, to_level }

type Kind = icon | button | dialog

// A button's `style` makes its siblings.
type Target { kind: Kind, style: Int, canvas: Canvas }

fn Target.new(edit rng: Rng, number: Size) -> Target {
  style = rng.below(1000)
  match number % 10 {
    0..=5 => {
      side = [16, 20, 24, 32, 32, 40, 48, 64][rng.below(8)]
      Target { kind: :icon, style, canvas: icon(edit rng, side, number % 2 == 0) }
    }
    6..=8 => Target { kind: :button, style, canvas: button(edit rng, style) }
    else => Target { kind: :dialog, style, canvas: dialog(edit rng) }
  }
}

fn place_anywhere(edit rng: Rng, edit screen: Canvas, part: Canvas) {
  screen.place(part, rng.below(screen.width - part.width), rng.below(screen.height - part.height))
}

fn screenshot(edit rng: Rng, take screen: Canvas, target: Target, copies: Size) -> Picture {
  if rng.chance(0.3) { place_anywhere(edit rng, edit screen, dialog(edit rng)) }
  if target.kind == :button and rng.chance(0.6) {
    for _ in 0..3 {
      place_anywhere(edit rng, edit screen, button(edit rng, target.style))
    }
  }

  for _ in 0..copies { place_anywhere(edit rng, edit screen, target.canvas) }
  if rng.chance(0.2) {
    (gain, lift) = [(0.5, 0.0), (0.75, 0.0), (0.7, 70.0), (1.0, 15.0)][rng.below(4)]
    levels = List.filled_by(256, level => to_level(gain * F64(level) + lift))
    for edit byte in screen.bytes { byte = levels[byte] }
  }

  screen.picture(is_bgra: rng.chance(0.5))
}

// A plain scan settles the places and their scores, but not how a difference is drawn.
type Digest { places: u64 = 0, differences: u64 = 0 }

fn mix(edit hash: u64, bytes: [u8]) {
  for byte in bytes { hash = (hash ^ byte) *% 0x100_0000_01b3 }
}

fn Digest.add_matches(edit self, matches: [Match]) {
  for found in matches { mix(edit @places, "{found}") }
}

fn Digest.add_miss(edit self, miss: Miss) {
  mix(edit @places, "{miss}")
  if miss is :closest(near) { mix(edit @differences, near.difference.bytes) }
}

// Returns how long the search took.
fn search(screen: Picture, reference: Reference, wants_all: Bool, edit digest: Digest) -> Duration {
  if wants_all {
    (answer, time) = timed(() => find_all(screen, reference))
    match answer {
      :found(all) => digest.add_matches(all)
      :missing(miss) => digest.add_miss(miss)
    }

    return time
  }

  (answer, time) = timed(() => find_one(screen, reference))
  match answer {
    :found(only) => digest.add_matches([only])
    :ambiguous(all) => digest.add_matches(all)
    :missing(miss) => digest.add_miss(miss)
  }

  time
}

fn report(title: Str, times: [Duration]) {
  total = times.sum(time => time.float_seconds()) * 1e3
  figures = [total, total / F64(times.size), (times.max() else 0s).float_seconds() * 1e3]
  columns = figures.map(figure => figure.to_fixed(2).pad_start(10)).join("")
  Console.print("{title.pad_end(26)}{"{times.size}".pad_start(6)}{columns}")
}

fn main() {
  numbers = Env.args().filter_map(argument => argument.to_int())
  var rng = random.new(numbers.get(1) else 1)
  targets = List.filled_by(40, number => Target.new(edit rng, number))
  scenes = List.filled_by(8, number => {
    factor = if number < 6 { 1 } else { 2 }
    application(edit rng, 1920 * factor, 1080 * factor, is_photo: number % 2 == 0)
  })

  var times = Map<Text, List<Duration>>(), digest = Digest {}
  references = targets.map(target => {
    picture = (copy target.canvas).picture()
    (reference, time) = timed(() => Reference.new(picture))
    times.get_or_insert("preparing", []).push(time)
    reference
  })

  for _ in 0..(numbers.first() else 600) {
    number = rng.below(targets.size)
    copies = [0, 0, 1, 1, 1, rng.between(2, 6)][rng.below(6)]
    screen = screenshot(edit rng, scenes[rng.below(8)], targets[number], copies)
    wants_all = rng.chance(0.2)
    time = search(screen, references[number], wants_all, edit digest)
    how = if copies == 0 { "absent" } else if wants_all { "there, all" } else { "there, one" }
    times.get_or_insert("{targets[number].kind.name}, {how}", []).push(time)
  }

  Console.print("{"".pad_end(26)} calls  total ms   mean ms  worst ms")
  for title in times.keys().sorted() { report(title, times.get(title) else []) }
  report("everything", times.values().flatten())
  Console.print("digest of places {digest.places.hex(16)}")
  Console.print("digest of differences {digest.differences.hex(16)}")
}
