#!/bin/sh
set -eu
# Runs the built program, $PROGRAM, on the sample game.
project=$(dirname "$0")/..

"$PROGRAM" compare "$project/games/scrimmage.csv" > report
diff "$project/games/scrimmage.compare.txt" report
