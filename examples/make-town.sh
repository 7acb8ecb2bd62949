#!/bin/sh
# make-town.sh FOLDER [COLUMNS]
#
# Writes an invented river town of 4 km by 3 km: scene.json, heights.csv and people.csv.
# COLUMNS is a multiple of 4, and is 400 if it's left out.
set -eu

folder=$1
columns=${2:-400}
cell_m=$(awk "BEGIN { print 4000 / $columns }")
mkdir -p "$folder"
sed "s/\"cell_m\": 10,/\"cell_m\": $cell_m,/" "$(dirname "$0")/town.json" > "$folder/scene.json"

awk -v columns="$columns" -v cell="$cell_m" -v folder="$folder" '
  function bump(east, north, radius) { return exp(-((x - east) ^ 2 + (y - north) ^ 2) / radius ^ 2) }

  # The same numbers in every awk, which rand() would not give.
  function random() { seed = seed * 16807 % 2147483647; return seed / 2147483647 }

  BEGIN {
    seed = 1
    heights = folder "/heights.csv"
    people = folder "/people.csv"
    for (row = columns * 3 / 4 - 1; row >= 0; row--) {
      for (column = 0; column < columns; column++) {
        x = (column + 0.5) * cell
        y = (row + 0.5) * cell
        from_river = y - (500 + 0.3 * x + 160 * sin(x / 420))
        hills = 85 * bump(1800, 2950, 560) + 55 * bump(300, 2700, 650) + 45 * bump(3300, 150, 700) \
          + 35 * bump(3800, 2800, 500)
        height = 20 + hills * (1 + 0.1 * sin(x / 130 + 2 * sin(y / 210)) * cos(y / 170)) \
          - 7 * exp(-(from_river / 90) ^ 2)

        per_hectare = 150 * bump(2000, 1550, 520) + 90 * bump(1100, 1750, 350) \
          + 90 * bump(2900, 1950, 330) + 60 * bump(1100, 600, 260) + 60 * bump(2750, 750, 260) \
          + 50 * bump(2000, 2350, 220) + 25 * bump(3550, 2450, 130) + 25 * bump(450, 1250, 150)
        if (per_hectare < 4 || from_river ^ 2 < 50 ^ 2) per_hectare = 0

        end = column < columns - 1 ? "," : "\n"
        printf "%.1f%s", height, end > heights
        printf "%d%s", per_hectare * cell * cell / 10000 + random(), end > people
      }
    }
  }'
