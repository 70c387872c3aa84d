// Searches a 4K screen where nearly every position is a hit, and checks the peak memory. That's the
// whole process's, so each run makes one search.
//
//     ties one|all 1|5|21     a shaded button on a gradient, at that many scales
//     ties drawn SEED         a generated screen, with settings that make every position a hit
import iconfind { Match, Picture, Reference, find_all, find_one }
import random
import unix { Process }
import ./measure { WrongAnswer, timed }
import ./paint { gray_picture }

data TooMuchMemory { search: Text, megabytes: Int, limit: Int }

const width = 3840
const height = 2160

// Prints the figures of a search that has just ended.
fn check_memory(search: Str, time: Duration, limit: Int) {
  seconds = time.float_seconds()
  :ok(_, _, bytes) = Process.resource_usage() else panic("a process can see its own usage")
  megabytes = bytes.ceil_div(1_000_000)
  Console.print("{search.pad_end(44)}{"{megabytes}".pad_start(6)} MB {seconds.to_fixed(1)} s")
  if megabytes > limit { fail TooMuchMemory { search, megabytes, limit } }
}

table expected(wants_all: Bool, scale_count: Int) -> Str {
  _     | 1  => "5544 from (0, 10) with score 0.941008"
  _     | 5  => "4283 from (0, 3) at scale 175 with score 0.959044"
  false | 21 => "1513 from (0, 11) at scale 190 with score 0.960161"
  true  | 21 => "1597 from (0, 11) at scale 190 with score 0.960161"
  _     | _  => "an answer that nobody has recorded"
}

// All the matches, or the rivals for one. It's empty for any other answer.
fn list_places(screen: Picture, reference: Reference, wants_all: Bool) -> List<Match> {
  if wants_all {
    if find_all(screen, reference) is :found(all) { all } else { [] }
  } else {
    if find_one(screen, reference) is :ambiguous(all) { all } else { [] }
  }
}

fn search_gradient(wants_all: Bool, scale_count: Size) {
  screen = gray_picture(width, height, (_, y) => 220 - y * 180 / height)
  button = gray_picture(120, 48, (x, y) => {
    if 56 <= x < 64 and 22 <= y < 26 { 255 } else { 200 - 2 * y }
  })

  scales = List.filled_by(scale_count, number => 100 + number * 100 / max(scale_count - 1, 1))
  reference = Reference.new(button).with_scales(scales)
  search = "shaded button, {if wants_all { "all" } else { "one" }}, {scale_count.with_noun("scale", "scales")}"
  (places, time) = timed(() => list_places(screen, reference, wants_all))
  answer = if places.first() is some(best) { "{places.size} from {best}" } else { "no list" }
  if answer != expected(wants_all, scale_count) { fail WrongAnswer { search, answer } }
  check_memory(search, time, if scale_count <= 5 { 800 } else { 2200 })
}

// Whichever way the hits lie, and whether or not their scores tie, a search needs eight bytes for
// each position at each scale. It's allowed one scale more for moving them, and 100 MB for the
// rest.
fn search_drawn(seed: Size) {
  var rng = random.new(seed)
  (across, down) = [(1, 0), (0, 1), (rng.between(1, 5), rng.between(1, 5))][seed % 3]
  noise = [1, 100][seed / 3 % 2]
  screen = gray_picture(width, height, (x, y) => (across * x + down * y) % 150 + rng.below(noise))
  icon = gray_picture(rng.between(16, 48), rng.between(16, 48), (_, _) => rng.below(256))
  scales = List.filled_by(rng.between(1, 5), number => 100 + 10 * number)
  reference = Reference.new(icon).with_scales(scales)
  search = "drawn screen {seed}, {scales.size.with_noun("scale", "scales")}"
  (has_list, time) = timed(() => if seed % 2 == 0 {
    find_all(screen, reference, -1) is :found(_)
  } else {
    find_one(screen, reference, -1, 2) is :ambiguous(_)
  })

  if not has_list { fail WrongAnswer { search, answer: "no list" } }
  check_memory(search, time, 8 * width * height * (scales.size + 1) / 1_000_000 + 100)
}

fn main() {
  [kind, digits] = Env.args() else panic("it takes two arguments")
  number = digits.to_int() else panic("the second argument is a number")
  if kind == "drawn" { search_drawn(number) } else { search_gradient(kind == "all", number) }
}
