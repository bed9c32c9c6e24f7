#!/bin/sh
set -e
. test/helpers/builds.sh

build_and_run tests/million_digits.stet
build_and_run tests/million_digits.stet --no-avx512
