// Checks of answers and of times, for the programs in this folder that scripts build and run.

import fortunes { Converter, Fortune }

pub const time_limit = 3s

// A busy machine can hold up any one try.
const max_tries = 7

pub fn check(what: Str, holds: Bool) {
  if not holds { panic("wrong: {what}") }
}

// Returns the work's answer and its best time, or the limit if that's less. It stops trying once a
// time is under `goal`.
fn timed<T, E>(try_count: Int, goal: Duration, work: fn() -> T fails E) -> (T, Duration) fails E {
  var best = time_limit, tried = 0
  loop {
    start = Clock.monotonic()
    answer = work()
    best = min(best, Clock.monotonic() - start)
    tried += 1
    if best < goal or tried == try_count { return (answer, best) }
  }
}

// The best time of several tries. The work returns a count, so that it can't be left out.
pub fn best_time(work: fn() -> Int) -> Duration {
  timed(max_tries, 0s, () => check("a count", work() > 0)).1
}

// Returns the work's answer, and checks that one of the tries was within the limit.
fn within_limit<T, E>(what: Str, try_count: Int, work: fn() -> T fails E) -> T fails E {
  (answer, time) = timed(try_count, time_limit, work)
  check("the time to {what}", time < time_limit)
  answer
}

// Which calls print and parse: a converter's, or those that cache nothing.
pub type Saver = cached(Converter) | uncached

pub fn Saver.print(edit self, fortune: Fortune) -> Text {
  if edit self is :cached(converter) { converter.print(fortune) } else { fortune.text() }
}

fn Saver.parse(edit self, text: Str) -> Fortune {
  if edit self is :cached(converter) { converter.parse(text) } else { Fortune.parse(text) }
}

// Prints the fortune and loads it again, each within the limit, and returns the text.
pub fn Saver.round_trip(edit self, what: Str, fortune: Fortune) -> Text {
  // A converter gets one try, since a second would find its cache filled.
  try_count = if self is :uncached { max_tries } else { 1 }
  text = within_limit("print {what}", try_count, () => @print(fortune))
  loaded = within_limit("parse {what}", try_count, () => @parse(text))
  check("{what}, parsed again", loaded == fortune)
  text
}
