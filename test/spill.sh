#!/bin/sh
# Plans the example town and the whole city with the built program, $PROGRAM, with and without a
# limit on spill. The spill is worked out again here, from the scene and the grids.
set -eu

fail() { echo "$1"; exit 1; }

examples=$(dirname "$0")/../examples
"$examples/make-town.sh" town
"$examples/make-city.sh" city

# plan PLACE NAME FIELDS adds FIELDS to a place's scene, and plans it into the folder PLACE/NAME.
plan() {
  sed "s/\"cell_m\"/$3 &/" $1/scene.json > $1/$2.json
  "$PROGRAM" plan $1/$2.json $1/heights.csv $1/people.csv --out $1/$2 > $1/$2.txt
}

# count_spill PLACE GRID prints each antenna's spill with an overlap of 200 m. Both places' cells are
# 10 m, and their scenes have a line for each mast and then one for each of its antennas.
count_spill() {
  paste -d, $1/people.csv $2 | awk -F, -v rows="$(wc -l < $2)" '
    function distance(i) { return sqrt((east[i] - x) ^ 2 + (north[i] - y) ^ 2) }
    FILENAME != "-" {
      split($0, words, /[:,]/)
      if (/height_m/) { east[++masts] = words[2]; north[masts] = words[4] }
      if (/azimuth/) mast[++antennas] = masts
      next
    }
    {
      y = 10 * (rows - FNR) + 5
      for (column = 1; column <= NF / 2; column++) {
        antenna = $(column + NF / 2)
        if ($column == 0 || antenna == 0) continue
        x = 10 * column - 5
        own = distance(mast[antenna])
        for (i = 1; i <= masts; i++) if (own > distance(i) + 200) { spill[antenna] += $column; break }
      }
    }
    END { for (i = 1; i <= antennas; i++) print spill[i] + 0 }' $1/scene.json -
}

for place in town city; do
  plan $place plain ""
  plan $place free '"spill": {"overlap_m": 200},'
  plan $place limited '"spill": {"overlap_m": 200, "max_spill": 200},'

  [ "$(sed '/^$/,$d' $place/free.txt)" = "$(sed '/^$/,$d' $place/plain.txt)" ] ||
    fail "with no limit, the $place's changes differ from those without spill"

  count_spill $place $place/limited/before.csv > before
  count_spill $place $place/limited/after.csv > after
  paste -d, before after > expected
  tail -n +2 $place/limited/tilts.csv | cut -d, -f8,9 | diff expected -
  awk '$1 > 200 { exit 1 }' after || fail "an antenna in the $place spills over its limit"
done

grep -q '^Served by spill  *0  *1,802$' town/free.txt || fail "expected a spill of 1,802"
grep -q '^Station W  *none  *0  *1,631$' town/free.txt || fail "expected 1,631 from Station W"

# README.md shows these.
grep -q '^People served  *9,374  *16,683$' town/limited.txt || fail "expected 16,683 people"
grep -q '^Served by spill  *0  *274$' town/limited.txt || fail "expected a spill of 274"

plan town exact '"spill": {},'
grep -q '^Served by spill  *43  *3,192$' town/exact.txt || fail "expected a spill of 3,192"

# These maps are from the program as it was before it knew of spill, except that before.png's
# number 12 is moved off a mast.
cksum town/plain/before.png town/plain/after.png > sums
diff - sums <<END
2761190916 380692 town/plain/before.png
2927074195 350510 town/plain/after.png
END
