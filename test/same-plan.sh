#!/bin/sh
# Plans the city of 147 antennas and 1,440,000 locations with the built program, $PROGRAM. The
# checksums are from the program as it was before it was tuned, when it worked out every antenna at
# every location, apart from the report's widths. The first three are of the inputs, in case an awk
# writes them differently.
set -eu
. "$(dirname "$0")/helpers.sh"

make_example city
cd city
"$PROGRAM" plan scene.json heights.csv people.csv --out . > report

cksum scene.json heights.csv people.csv report before.csv after.csv tilts.csv > sums
diff - sums <<END
1152876870 17405 scene.json
2863257818 7200000 heights.csv
1791030863 2880000 people.csv
3730587497 26732 report
1555394302 3630994 before.csv
24648893 3991838 after.csv
3738425664 4711 tilts.csv
END

# The foot of the middle mast stays uncovered, which mustn't alter the plan.
add_to required '{"name": "Kiosk", "east_m": 5923, "north_m": 6033}' < scene.json > kiosk.json
expect_exit 1 plan . kiosk
sed 's/12 of 12/12 of 13/g' report | diff - kiosk.txt
cmp after.csv kiosk/after.csv
