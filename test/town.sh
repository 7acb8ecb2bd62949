#!/bin/sh
# Plans the example town with the built program, $PROGRAM, and checks its files against each other.
set -eu
. "$(dirname "$0")/helpers.sh"

make_example town
"$PROGRAM" beams town/scene.json town/heights.csv > beams
[ "$(wc -l < beams)" -eq 17 ] || fail "expected a line for each of 16 antennas"
grep -q '^Quarry E .* 934 m$' beams || fail "expected Quarry E to be 934 m wide"

"$PROGRAM" plan town/scene.json town/heights.csv town/people.csv --out maps > report
grep -q 'Required locations covered  *3 of 3  *3 of 3' report || fail "a required place was lost"

# Adds up the people whose location has an antenna in the grid $1.
count_served() {
  paste -d, town/people.csv "$1" | awk -F, '
    NF != 800 { exit 1 }
    { for (i = 1; i <= 400; i++) if ($(i + 400) != 0) served += $i }
    END { print served }'
}

before=$(count_served maps/before.csv)
after=$(count_served maps/after.csv)
[ "$after" -gt $((before * 3 / 2)) ] || fail "expected a large gain, but went from $before to $after"
tr -d , < report | grep -q "^People served  *$before  *$after\$" || fail "the report differs from the grids"
[ "$(awk -F, 'NR > 1 { n += $6 } END { print n }' maps/tilts.csv)" -eq "$after" ] ||
  fail "tilts.csv differs from the grids"

# No tilts cover the foot of the Market mast, and the plan has to be just as it was without it.
add_to required '{"name": "Kiosk", "east_m": 1950, "north_m": 1500}' < town/scene.json > town/kiosk.json
expect_exit 1 plan town kiosk 2> message
echo "tilt: these required places aren't covered: Kiosk" | diff - message
sed 's/3 of 3/3 of 4/g' report | diff - town/kiosk.txt
grep -q '^People served  *9,374  *16,276$' town/kiosk.txt || fail "expected 16,276 people"
[ "$(changes town/kiosk.txt | grep -c °)" -eq 32 ] || fail "expected 32 changes"

# README.md gives this limit: only plan can tell that the heights are cut short.
head -n 280 town/heights.csv > short.csv
"$PROGRAM" beams town/scene.json short.csv | grep -q '^Beacon .* 2,043 m ' ||
  fail "expected the last row to be the southern edge"
code=0
"$PROGRAM" plan town/scene.json short.csv town/people.csv --out short 2> message || code=$?
[ $code -eq 2 ] && grep -q 'the heights are 400 by 280' message || fail "plan took the short heights"
