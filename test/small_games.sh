#!/bin/sh
set -e
. test/helpers/games.sh

# Makes a game whose main is on stdin.
small_game() {
  new_game tool empty < /dev/null
  printf 'import idle/fortunes { Fortune }\n\nfn main() {\n%s\n}\n' "$(cat)" > src/main.stet
}

small_game <<'END'
  Console.print("{Fortune(5)}")
END
stet release
echo 5 | expect_output out/main
stet release --fresh
echo 5 | expect_output out/main
stet release src/main.stet --js out/js
echo 5 | expect_output node out/js/main.js

small_game <<'END'
  Console.print("{Fortune(1000).digit_count()}")
END
stet release
echo 4 | expect_output out/main

small_game <<'END'
  split = Fortune(100).div_rem(Fortune(7))
  for part in [split.quotient, split.remainder] {
    Console.print("{part.to_int() else panic("it fits")}")
  }
END
stet release
printf '14\n2\n' | expect_output out/main
