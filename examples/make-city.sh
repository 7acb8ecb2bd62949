#!/bin/sh
# make-city.sh FOLDER [SIDE] [SEED]
#
# Writes an invented city 12 km square, with a center, six suburbs and 49 masts: scene.json,
# heights.csv and people.csv. The grids have SIDE by SIDE cells, and SIDE is 1200 if it's left out.
set -eu

folder=$1
mkdir -p "$folder"

awk -v side="${2:-1200}" -v seed="${3:-1}" -v folder="$folder" '
  function bump(east, north, radius) { return exp(-((x - east) ^ 2 + (y - north) ^ 2) / radius ^ 2) }

  # The same numbers in every awk, which rand() would not give.
  function random() { seed = seed * 16807 % 2147483647; return seed / 2147483647 }

  function write_scene(file) {
    printf "{\"cell_m\": %s, \"radio\": {\"loss_exponent\": 3.4},\n", cell > file
    print "\"models\": {\"sector\": {\"horizontal_width\": 65, \"vertical_width\": 7, \"gain_dbi\": 17," > file
    print "  \"min_tilt\": 0, \"max_tilt\": 14, \"tilt_step\": 0.5}},\n\"masts\": [" > file
    for (mast = 0; mast < 49; mast++) {
      # A shaken lattice, which is closer together in the middle.
      across = (mast % 7 - 3 + 0.7 * (random() - 0.5)) / 3.5
      along = (int(mast / 7) - 3 + 0.7 * (random() - 0.5)) / 3.5
      mast_east[mast] = 6000 + 6000 * across * (0.75 + 0.25 * across ^ 2)
      mast_north[mast] = 6000 + 6000 * along * (0.75 + 0.25 * along ^ 2)
      azimuth[mast] = int(120 * random())
      printf "  {\"east_m\": %d, \"north_m\": %d, \"height_m\": %d, \"antennas\": [\n",
        mast_east[mast], mast_north[mast], 25 + 16 * random() > file
      for (sector = 0; sector < 3; sector++) {
        printf "    {\"name\": \"Mast %d%c\", \"model\": \"sector\", \"azimuth\": %d, \"power_dbm\": 43, \"tilt\": 2}%s\n",
          mast + 1, 65 + sector, azimuth[mast] + 120 * sector, sector < 2 ? "," : "" > file
      }
      printf "  ]}%s\n", mast < 48 ? "," : "" > file
    }

    # Each is in front of an antenna, so that it starts covered.
    print "],\n\"required\": [" > file
    for (place = 0; place < 12; place++) {
      mast = 1 + 4 * place
      printf "  {\"name\": \"Clinic %d\", \"east_m\": %d, \"north_m\": %d}%s\n", place + 1,
        mast_east[mast] + 330 * sin(azimuth[mast] / 57.3), mast_north[mast] + 330 * cos(azimuth[mast] / 57.3),
        place < 11 ? "," : "" > file
    }
    print "]}" > file
  }

  BEGIN {
    cell = 12000 / side
    for (i = 0; i < 3; i++) random()
    write_scene(folder "/scene.json")

    heights = folder "/heights.csv"
    people = folder "/people.csv"
    for (row = side - 1; row >= 0; row--) {
      for (column = 0; column < side; column++) {
        x = (column + 0.5) * cell
        y = (row + 0.5) * cell
        height = 60 + 10 * sin(x / 610 + sin(y / 1300)) * cos(y / 740) + 5 * sin((x + 2 * y) / 1450) \
          + 2 * sin(x / 170) * sin(y / 210 + x / 900)

        per_hectare = 11 + 120 * bump(6000, 6100, 1750) + 85 * bump(2600, 8900, 950) \
          + 80 * bump(9300, 9200, 900) + 75 * bump(10000, 4900, 850) + 85 * bump(7600, 2000, 900) \
          + 75 * bump(3200, 2800, 950) + 60 * bump(1500, 5800, 700) + 40 * bump(6000, 6100, 3400)

        end = column < side - 1 ? "," : "\n"
        printf "%.1f%s", height, end > heights
        printf "%d%s", per_hectare * cell * cell / 10000 * 0.945 + random(), end > people
      }
    }
  }'
