#!/bin/sh
# Plans the example town with the built program, $PROGRAM, and checks its files against each other.
set -eu
. "$(dirname "$0")/helpers.sh"

make_example town
plan town scene

# README.md shows these.
expect_line town/scene.txt '^People served  *9,374  *16,276$'
expect_line town/scene.txt '^Required locations covered  *3 of 3  *3 of 3'
[ "$(changes town/scene.txt | grep -c °)" -eq 32 ] || fail "expected 32 changes"

# Adds up the people whose location has an antenna in the grid $1.
count_served() {
  paste -d, town/people.csv "$1" | awk -F, '
    NF != 800 { exit 1 }
    { for (i = 1; i <= 400; i++) if ($(i + 400) != 0) served += $i }
    END { print served }'
}

before=$(count_served town/scene/before.csv)
after=$(count_served town/scene/after.csv)
[ "$after" -gt $((before * 3 / 2)) ] || fail "expected a large gain, but went from $before to $after"
tr -d , < town/scene.txt | grep -q "^People served  *$before  *$after\$" ||
  fail "the report differs from the grids"
[ "$(awk -F, 'NR > 1 { n += $6 } END { print n }' town/scene/tilts.csv)" -eq "$after" ] ||
  fail "tilts.csv differs from the grids"
