#!/bin/sh
# Holds what the built program, $PROGRAM, makes of the examples to known checksums. The other tests
# check the rules, and this notices any change at all. Update a sum only for a change that's meant.
set -eu
. "$(dirname "$0")/helpers.sh"

for place in town city; do
  make_example $place
  plan $place scene
done

# expect_sums takes lines of a checksum, a size and a file on standard input.
expect_sums() {
  cat > expected
  cksum $(cut -d ' ' -f 3 expected) | diff expected -
}

# If these differ, this machine's awk wrote another city, and the program isn't at fault.
expect_sums <<END
1152876870 17405 city/scene.json
2863257818 7200000 city/heights.csv
1791030863 2880000 city/people.csv
END

# The city's plan is the one that working out every antenna at every location gives. That's too slow
# for a test, so these guard the shortcuts at full size.
expect_sums <<END
3730587497 26732 city/scene.txt
1555394302 3630994 city/scene/before.csv
24648893 3991838 city/scene/after.csv
3738425664 4711 city/scene/tilts.csv
END

# These guard every pixel of the maps of a scene without spill, which have no trace of it.
expect_sums <<END
2761190916 380692 town/scene/before.png
2927074195 350510 town/scene/after.png
END
