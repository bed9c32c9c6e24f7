#!/bin/sh
set -e
. test/helpers/games.sh

# A new public function has to join the game.
names=$(sed -n 's/^pub fn [A-Za-z]*\.\([a-z_]*\)[(<].*/\1/p' fortunes.stet notation/names.stet)
for name in $names; do
  grep -q "\.$name(" tests/every_call.stet || { echo "the game never calls $name"; exit 1; }
done

# A proof can pass in one project and be lost in the next. So it isn't enough that this game is
# released. It has no claims of its own, and has to be released with none of the package's proved.
release_with_no_proofs() {
  stet release src/main.stet -v "$@" > "$folder/log" 2>&1 || { cat "$folder/log"; exit 1; }
  grep '^claims: [0-9]*, not proved here' "$folder/log" && return
  echo 'The release needed proofs. See "Keeping games releasable" in README.md.'
  exit 1
}

game_from tests/every_call.stet
release_with_no_proofs
echo "Every answer is right." | expect_output out/main
release_with_no_proofs --js out/js
echo "Every answer is right." | expect_output node out/js/main.js
release_with_no_proofs --target wasm32-wasip1 -o out/main.wasm
echo "Every answer is right." | expect_output run_wasm out/main.wasm
