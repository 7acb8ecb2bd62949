#!/bin/sh
# Folds four variants of the city with the built program, $PROGRAM. Other scripts run beside this one,
# so each variant gets one core and a limit on its processor time, which is four times what it needs.
set -eu
. "$(dirname "$0")/helpers.sh"
. "$project/test/variant.sh"

make_example city
write_variant fine-spill 0.1 200 1000 0
write_variant fine-places 0.1 - - 200
write_variant spill-800 0.5 200 800 0
write_variant spill-1000 0.5 100 1000 0

export STET_CORES=1
ulimit -t 100
jobs=
for variant in "fine-spill 189" "fine-places 220" "spill-800 170" "spill-1000 171"; do
  fold_variant $variant &
  jobs="$jobs $!"
done

failed=0
for job in $jobs; do wait $job || failed=1; done
[ $failed -eq 0 ]

# This one reaches the limit on work, which mustn't depend on the cores.
cp spill-1000.json again.json
STET_CORES=3
fold_variant again 171
cmp spill-1000.txt again.txt
