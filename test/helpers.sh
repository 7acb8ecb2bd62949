# Shell functions for the scripts in test/ and slow/, which run the built program, $PROGRAM. A PLACE is
# a folder with heights.csv, people.csv and one or more scenes.

project=$(cd "$(dirname "$0")/.." && pwd)

fail() { echo "$1"; exit 1; }

# make_example PLACE [ARGUMENTS...] writes the example town or city, in a folder of that name.
make_example() { "$project/examples/make-$1.sh" "$@"; }

# add_field FIELD copies a scene from standard input, with one more field at its top level.
add_field() { sed "s/\"cell_m\"/$1, &/"; }

# add_to NAME ITEM does the same, with ITEM first in the object or the list that has that name.
add_to() { sed "s/\"$1\": [[{]/&$2, /"; }

# plan PLACE NAME [OPTIONS...] plans the scene PLACE/NAME.json. The files go in the folder PLACE/NAME,
# and the report in PLACE/NAME.txt.
plan() (
  place=$1 at=$1/$2
  shift 2
  "$PROGRAM" plan $at.json $place/heights.csv $place/people.csv --out $at "$@" > $at.txt
)

# expect_exit CODE COMMAND... runs a command that has to exit with CODE.
expect_exit() (
  expected=$1 code=0
  shift
  "$@" || code=$?
  [ $code -eq $expected ] || fail "$*: expected the exit code $expected, but got $code"
)

# expect_line FILE PATTERN looks for a line that matches.
expect_line() { grep -q "$2" "$1" || fail "$1 has no line like $2"; }

# A report begins with its table of changes, which has a header and ends at an empty line. Each of
# these takes a report's file.
changes_table() { sed '/^$/,$d' "$1"; }
changes() { changes_table "$1" | tail -n +2; }
rest_of_report() { sed '1,/^$/d' "$1"; }
