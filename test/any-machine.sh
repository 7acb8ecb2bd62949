#!/bin/sh
# Everything that the program prints and writes has to be the same, byte for byte, on any number of
# cores and with any kind of vector instructions. This compares the built program, $PROGRAM, with
# itself, with a build that stops at AVX2, and with a development build, which has no vector code.
set -eu
. "$(dirname "$0")/helpers.sh"

here=$(pwd)
(cd "$project" && stet build --no-avx512 -o "$here/narrow" && stet build --dev -o "$here/scalar")

make_example town
make_example city 250 7

# The same city with limits on spill, where antennas can hand people straight to each other.
cp -R city limited
add_field '"spill": {"overlap_m": 200, "max_spill": 500}' < city/scene.json |
  add_to radio '"min_sinr_db": -1' > limited/scene.json

# run NAME CORES PROGRAM puts all that a program makes of each place in the folder NAME.
run() {
  for place in town city limited; do
    mkdir -p "$1/$place"
    STET_CORES=$2 "$3" plan $place/scene.json $place/heights.csv $place/people.csv \
      --out "$1/$place" > "$1/$place/report"
  done
  STET_CORES=$2 "$3" plan city/scene.json city/heights.csv city/people.csv \
    --out "$1/folded" --fold > "$1/folded.txt"
  STET_CORES=$2 "$3" draw town/scene.json town/heights.csv "Market SE" --tilt 6 --out "$1/beam.png"
}

run expected 1 "$PROGRAM"
for place in town city limited; do
  expect_line expected/$place/report '^Change '
done

for cores in 2 3 4 7 64; do
  run cores-$cores $cores "$PROGRAM"
  diff -r expected cores-$cores
done

for build in narrow scalar; do
  run by-$build 3 ./$build
  diff -r expected by-$build
done
