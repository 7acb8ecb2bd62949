#!/bin/sh
# Gives the example town and city a required place at the foot of a mast, which no tilts cover. The
# built program, $PROGRAM, has to name it, and otherwise plan just as it does without it.
set -eu
. "$(dirname "$0")/helpers.sh"

# check PLACE EAST NORTH COUNT adds the kiosk to a place that has COUNT required places of its own.
check() {
  make_example $1
  add_to required "{\"name\": \"Kiosk\", \"east_m\": $2, \"north_m\": $3}" < $1/scene.json > $1/kiosk.json
  plan $1 scene
  expect_exit 1 plan $1 kiosk 2> message

  echo "tilt: these required places aren't covered: Kiosk" | diff - message
  sed "s/$4 of $4/$4 of $(($4 + 1))/g" $1/scene.txt | diff - $1/kiosk.txt
  cmp $1/scene/after.csv $1/kiosk/after.csv
}

check town 1950 1500 3
check city 5923 6033 12
