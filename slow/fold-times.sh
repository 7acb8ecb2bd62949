#!/bin/sh
# Folds the city with all kinds of steps, limits and places, one variant at a time. Each has to be done
# in 12 s, so this needs four cores to itself:
#
#     stet build && PROGRAM=$PWD/tmp/main slow/fold-times.sh
set -eu
. "$(dirname "$0")/../test/helpers.sh"
. "$project/test/variant.sh"

folder=$(mktemp -d)
trap 'rm -r "$folder"' EXIT
cd "$folder"
make_example city

failed=0
while read -r step overlap limit places rows; do
  name=step${step}_overlap${overlap}_limit${limit}_places$places
  write_variant $name $step $overlap $limit $places
  fold_variant $name $rows timeout 12 || failed=1
done <<END
0.5  200 700  0    145
0.5  200 800  0    170
0.5  100 1000 0    171
0.5  100 1200 0    168
0.5  -   -    1000 260
0.2  0   1200 0    169
0.2  400 800  0    179
0.2  400 1200 0    220
0.1  -   -    0    169
0.1  200 200  0    135
0.1  200 1000 0    189
0.1  200 1000 200  198
0.1  -   -    200  220
0.1  -   -    1000 426
0.01 -   -    0    224
END
exit $failed
