#!/bin/sh
# Plans the example town and the whole city with the built program, $PROGRAM, with and without a
# limit on spill. The spill is worked out again here, from the scene and the grids.
set -eu
. "$(dirname "$0")/helpers.sh"

make_example town
make_example city

# count_spill PLACE GRID prints each antenna's spill with an overlap of 200 m. Both places' cells are
# 10 m, and their scenes have a line for each mast and then one for each of its antennas.
count_spill() {
  paste -d, $1/people.csv $2 | awk -F, -v rows="$(wc -l < $2)" '
    function distance(i) { return sqrt((east[i] - x) ^ 2 + (north[i] - y) ^ 2) }
    FILENAME != "-" {
      split($0, words, /[:,]/)
      if (/height_m/) { east[++masts] = words[2]; north[masts] = words[4] }
      if (/azimuth/) mast[++antennas] = masts
      next
    }
    {
      y = 10 * (rows - FNR) + 5
      for (column = 1; column <= NF / 2; column++) {
        antenna = $(column + NF / 2)
        if ($column == 0 || antenna == 0) continue
        x = 10 * column - 5
        own = distance(mast[antenna])
        for (i = 1; i <= masts; i++) if (own > distance(i) + 200) { spill[antenna] += $column; break }
      }
    }
    END { for (i = 1; i <= antennas; i++) print spill[i] + 0 }' $1/scene.json -
}

for place in town city; do
  add_field '"spill": {"overlap_m": 200}' < $place/scene.json > $place/free.json
  add_field '"spill": {"overlap_m": 200, "max_spill": 200}' < $place/scene.json > $place/limited.json
  for name in scene free limited; do plan $place $name; done

  [ "$(changes_table $place/free.txt)" = "$(changes_table $place/scene.txt)" ] ||
    fail "with no limit, the $place's changes differ from those without spill"

  count_spill $place $place/limited/before.csv > before
  count_spill $place $place/limited/after.csv > after
  paste -d, before after > expected
  tail -n +2 $place/limited/tilts.csv | cut -d, -f8,9 | diff expected -
  awk '$1 > 200 { exit 1 }' after || fail "an antenna in the $place spills over its limit"
done

# README.md shows some of these.
expect_line town/free.txt '^Served by spill  *0  *1,802$'
expect_line town/free.txt '^Station W  *none  *0  *1,631$'
expect_line town/limited.txt '^People served  *9,374  *16,683$'
expect_line town/limited.txt '^Served by spill  *0  *274$'

add_field '"spill": {}' < town/scene.json > town/exact.json
plan town exact
expect_line town/exact.txt '^Served by spill  *43  *3,192$'
