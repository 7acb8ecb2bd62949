# Shell functions for the scripts that fold variants of the example city, which is in the folder city.
# They need those of helpers.sh.

# write_variant NAME STEP OVERLAP MAX_SPILL PLACES writes NAME.json, with a - for no spill. The places
# are the first of test/data/places.csv, which are scattered at random, and follow the city's own.
write_variant() {
  sed "s/\"tilt_step\": 0.5/\"tilt_step\": $2/; \$d" city/scene.json | if [ $3 = - ]; then
    cat
  else
    add_field "\"spill\": {\"overlap_m\": $3, \"max_spill\": $4}"
  fi > $1.json

  awk -F, -v count=$5 '
    NR <= count { printf ", {\"name\": \"P%d\", \"east_m\": %d, \"north_m\": %d}\n", NR - 1, $1, $2 }
    END { print "]}" }' "$project/test/data/places.csv" >> $1.json
}

# fold_variant NAME ROWS [COMMAND...] folds it, under COMMAND if there is one. ROWS is how many there
# were when every possible fold was made, and the table may be a quarter longer than that.
fold_variant() {
  name=$1 most=$(($2 * 5 / 4)) code=0
  shift 2
  "$@" "$PROGRAM" plan $name.json city/heights.csv city/people.csv --out $name --fold \
    > $name.txt 2> $name.log || code=$?
  [ $code -le 1 ] || { echo "$name: stopped with $code, as it does if it takes too long"; return 1; }

  rows=$(changes $name.txt | wc -l)
  [ $rows -le $most ] || { echo "$name: expected at most $most rows, but got $rows"; return 1; }
}
