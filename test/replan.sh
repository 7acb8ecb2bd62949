#!/bin/sh
# Plans a network of its own, of 96 antennas and 125,000 inhabited locations, with the built program,
# $PROGRAM. Then it starts again from the chosen tilts, which have to serve the same locations and need
# no change.
set -eu
. "$(dirname "$0")/helpers.sh"

awk 'BEGIN {
  for (row = 0; row < 250; row++) for (column = 0; column < 500; column++) {
    end = column < 499 ? "," : "\n"
    printf "%.1f%s", 30 + 15 * sin(column / 45) * cos(row / 35), end > "heights.csv"
    printf "%d%s", 1 + (column * 7 + row * 13) % 5, end > "people.csv"
  }
}'

# Prints a scene of 32 masts with three antennas each, whose tilts come from standard input.
scene() {
  awk '
    BEGIN {
      print "{\"cell_m\": 20, \"models\": {\"sector\": {\"horizontal_width\": 65,"
      print "\"vertical_width\": 7, \"gain_dbi\": 17, \"min_tilt\": 0, \"max_tilt\": 14}}, \"masts\": ["
    }
    {
      mast = int((NR - 1) / 3)
      printf "%s{\"east_m\": %d, \"north_m\": %d, \"height_m\": 30, \"antennas\": [", (NR > 1 ? "," : ""),
        400 + mast % 8 * 1250 + mast * 97 % 400, 400 + int(mast / 8) * 1250 + mast * 61 % 400
      printf "{\"name\": \"A%d\", \"model\": \"sector\", \"azimuth\": %d, \"power_dbm\": 43, \"tilt\": %s}]}\n",
        NR, NR % 3 * 120, $1
    }
    END { print "]}" }'
}

awk 'BEGIN { for (i = 0; i < 96; i++) print 1 }' | scene > first.json
plan . first
grep -q '^Change ' first.txt || fail "the first run changed nothing"

tail -n +2 first/tilts.csv | cut -d, -f4 | scene > second.json
plan . second
grep -q '^No change' second.txt || fail "the first run stopped too soon"
cmp first/after.csv second/before.csv
