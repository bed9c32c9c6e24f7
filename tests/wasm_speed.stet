// Holds a million digits to the time limit, each way. test/wasm_speed.sh releases this as Wasm.

import fortunes { Fortune }

const time_limit = 3s

fn check(what: Str, holds: Bool) {
  if not holds { panic("wrong: {what}") }
}

// It gets several tries, since a busy machine can hold up any one.
fn within_limit<T, E>(what: Str, work: fn() -> T fails E) -> T fails E {
  for _ in 0..7 {
    start = Clock.monotonic()
    result = work()
    if Clock.monotonic() - start < time_limit { return result }
  }

  panic("too slow: {what}")
}

// These calls cache nothing, so each try is as slow as a converter's first call.
fn round_trip(what: Str, fortune: Fortune) -> Text {
  saved = within_limit("printing {what}", () => fortune.text())
  check("{what}, loaded", within_limit("loading {what}", () => Fortune.parse(saved)) == fortune)
  saved
}

fn main() {
  saved = round_trip("3^n + 25", Fortune(3).pow(2_095_903).add(Fortune(25)))
  check("its length", saved.size == 1_000_000)
  check("its ends", saved.starts_with("7398278991") and saved.ends_with("5495146052"))

  power = Fortune(10).pow(1_000_000)
  check("zeros", round_trip("10^n", power) == "1" + "0".repeat(1_000_000))
  check("nines", round_trip("1 - 10^n", Fortune(1).sub(power)) == "-" + "9".repeat(1_000_000))
}
