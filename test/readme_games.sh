#!/bin/sh
set -e
. test/helpers/games.sh

# The README's programs are made and released as they're shown.
cd "$folder"
run_readme_commands 1

# `expect_program N` releases the Nth one, which has to print just what's on stdin.
expect_program() {
  readme_block stet "$1" > src/main.stet
  stet release < /dev/null
  expect_output out/main
}

echo "1000000 digits, same again: true" | expect_program 1
stet build
echo "1000000 digits, same again: true" | expect_output tmp/main

echo "-142857142857142857142 and -6" | expect_program 2

expect_program 3 <<END
You have 7.39e999999
It costs 4.57Qa
END

expect_program 4 <<END
2.50 million
2.50 млн
2.50M
END
