#!/bin/sh
# Plans the example town and the whole city with the built program, $PROGRAM, with --fold and without
# it. Then it carries out the town's folded rows, and has the program survey the town after each.
set -eu
. "$(dirname "$0")/helpers.sh"

make_example town
make_example city

# rows REPORT prints each change as NAME:FROM:TO:PEOPLE.
rows() { changes "$1" | sed 's/°//g; s/,//g; s/   */:/g'; }

# compare PLACE NAME ROWS FOLDED_ROWS plans a scene both ways.
compare() {
  at=$1/$2
  cp $at.json $at-folded.json
  plan $1 $2
  plan $1 $2-folded --fold

  diff -r $at $at-folded
  [ "$(rest_of_report $at.txt)" = "$(rest_of_report $at-folded.txt)" ] ||
    fail "$at: the rest of the report differs"
  [ "$(rows $at.txt | wc -l)" -eq $3 ] || fail "$at: expected $3 rows"
  [ "$(rows $at-folded.txt | wc -l)" -eq $4 ] || fail "$at: expected $4 folded rows"

  rows $at-folded.txt | awk '
    FILENAME != "-" { if (FNR > 1) { tilt[$2] = $3; final[$2] = $4; served += $5 }; next }
    tilt[$1] != $2 + 0 || $4 <= served { exit 1 }
    { tilt[$1] = $3; served = $4 }
    END { for (name in tilt) if (tilt[name] != final[name] + 0) exit 1 }' FS=, $at/tilts.csv FS=: - ||
    fail "$at: the folded rows don't lead to the final tilts, with more people at each"
}

for place in town city; do
  add_field '"spill": {"overlap_m": 200, "max_spill": 200}' < $place/scene.json > $place/limited.json
done

# README.md shows the numbers of rows with no limit.
compare town scene 32 17
compare town limited 36 19
compare city scene 384 158
compare city limited 213 116

# A plan that starts from a row's tilts has that row's numbers in its "Before" column. The town starts
# with every place covered and no spill over the limit.
for name in scene limited; do
  cp town/$name.json now.json
  rows town/$name-folded.txt > rows
  while IFS=: read -r antenna from to people; do
    sed "/\"name\": \"$antenna\"/s/\"tilt\": [0-9.]*/\"tilt\": $to/" now.json > next.json
    mv next.json now.json
    "$PROGRAM" plan now.json town/heights.csv town/people.csv --out now | tr -d , > now.txt

    row="in town/$name.json, $antenna from $from to $to"
    grep -q "^People served  *$people " now.txt || fail "$row doesn't serve $people people"
    grep -q '^Required locations covered  *3 of 3 ' now.txt || fail "$row loses a required place"
    awk -F, 'NR > 1 && $8 > 200 { exit 1 }' now/tilts.csv || fail "$row spills too much"
  done < rows
done
