// What the benchmarks share for timing searches, checking their answers and printing times.
import iconfind { Match, Miss }

pub data WrongAnswer { search: Text, answer: Text }
pub data TooSlow { search: Text, time: Duration, limit: Duration }

pub fn check_time(search: Str, time: Duration, limit: Duration) {
  if time > limit { fail TooSlow { search, time, limit } }
}

// Returns a call's answer, and how long it took.
pub fn timed<T: Owned, E>(call: fn() -> T fails E) -> (T, Duration) {
  start = Clock.monotonic()
  answer = call()
  (answer, Clock.monotonic() - start)
}

// Returns the best time of each of two searches. They take turns, so that a busy machine slows
// both. `check` is given each pair of answers, and isn't timed.
pub fn time_by_turns<A: Owned, B: Owned>(
  runs: Size,
  first: fn() -> A,
  second: fn() -> B,
  check: fn(A, B) fails WrongAnswer,
) -> (Duration, Duration) {
  var best = (1h, 1h)
  for _ in 0..runs {
    (first_answer, first_time) = timed(first)
    (second_answer, second_time) = timed(second)
    check(first_answer, second_answer)
    best = (min(best.0, first_time), min(best.1, second_time))
  }

  best
}

// A column of a report, with a time in milliseconds.
pub fn ms_column(time: Duration, places: Size, width: Size) -> Text {
  (time.float_seconds() * 1e3).to_fixed(places).pad_start(width)
}

pub fn closest(miss: Miss) -> Match? {
  if miss is :closest(near) { near.place } else { none }
}
