// Holds a million digits to the time limit, each way. test/wasm_speed.sh releases this as Wasm.

import fortunes { Fortune }
import ./checks { Saver, check }

fn main() {
  // Each call is as slow as a converter's first.
  var saver = Saver.uncached
  saved = saver.round_trip("3^n + 25", Fortune(3).pow(2_095_903).add(Fortune(25)))
  check("its length", saved.size == 1_000_000)
  check("its ends", saved.starts_with("7398278991") and saved.ends_with("5495146052"))

  power = Fortune(10).pow(1_000_000)
  check("zeros", saver.round_trip("10^n", power) == "1" + "0".repeat(1_000_000))
  check("nines", saver.round_trip("1 - 10^n", Fortune(1).sub(power)) == "-" + "9".repeat(1_000_000))
}
