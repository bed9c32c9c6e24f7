#!/bin/sh
set -e
. test/helpers/games.sh

# A game with any claim of its own has to prove the package's again, without proofs/found/. This one
# relies on those of every call that does real work, and starts as on a machine that has never built
# the package. Run it from the package's top after changing any code or proof.
export STET_CACHE="$folder/cache"
game_from tests/every_call.stet
cat >> src/main.stet <<'END'

pub fn after_a_day(edit converter: Converter, saved: Str, price: Str, names: Names) -> Text {
  claim never panics except ["deep recursion"]
  claim terminates

  gold = converter.parse(saved).pow(2).mul(Fortune(3)).add(Fortune.parse(saved).abs())
  left = gold.sub(Fortune.parse_amount(price, gold.digit_count(), names))
  if left.compare(Fortune(0)) < 0 { return left.neg().short_form(:named, :up, 3, names) }
  converter.print(left.div_rem(Fortune(7)).quotient)
}

pub fn reloaded(gold: Fortune) -> Fortune {
  claim succeeds and result.worth() == gold.worth()

  Fortune.parse(gold.text())
}

pub fn loaded(saved: Str) -> Fortune fails fortunes.ParseError {
  claim succeeds == fortunes.is_whole_number(saved)
  claim if fails problem { fortunes.is_first_problem(problem, saved) }

  Fortune.parse(saved)
}
END

stet release
echo "Every answer is right." | expect_output out/main
stet release src/main.stet --js out/js
echo "Every answer is right." | expect_output node out/js/main.js
stet release src/main.stet --target wasm32-wasip1 -o out/main.wasm
echo "Every answer is right." | expect_output run_wasm out/main.wasm
