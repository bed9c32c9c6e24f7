#!/bin/sh
set -e
. test/helpers/games.sh

# The rule on speed holds as Wasm, which has one core and narrow vectors.
game_from tests/wasm_speed.stet
stet release src/main.stet --target wasm32-wasip1 -o out/main.wasm
run_wasm out/main.wasm
