#!/bin/sh
# Lists the example town's beams with the built program, $PROGRAM, on all of its heights and on some.
set -eu
. "$(dirname "$0")/helpers.sh"

make_example town
"$PROGRAM" beams town/scene.json town/heights.csv > beams
[ "$(wc -l < beams)" -eq 17 ] || fail "expected a line for each of 16 antennas"
expect_line beams '^Quarry E .* 934 m$'

# README.md gives this limit: the last row is taken as the southern edge, and only plan can tell that
# the heights are cut short.
head -n 280 town/heights.csv > short.csv
"$PROGRAM" beams town/scene.json short.csv > beams
expect_line beams '^Beacon .* 2,043 m '
expect_exit 2 "$PROGRAM" plan town/scene.json short.csv town/people.csv --out short 2> message
expect_line message 'the heights are 400 by 280'
