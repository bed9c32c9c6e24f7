#!/bin/sh
set -e
. test/helpers/builds.sh

build_and_run tests/many_lengths.stet
export STET_CORES=1
build_and_run tests/many_lengths.stet --no-avx512
