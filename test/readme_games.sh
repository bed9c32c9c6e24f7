#!/bin/sh
set -e
. test/helpers/games.sh

# The README's two programs are released as they're shown.
new_game tool empty
readme_block stet 1 > src/main.stet
stet release
expect_output out/main <<END
1000000 digits, same again: true
-142857142857142857142 and -6
You have 7.39e999999
It costs 4.57Qa
END

new_game tool empty
readme_block stet 2 > src/main.stet
stet release
expect_output out/main <<END
2.50 million
2.50 млн
2.50M
END
