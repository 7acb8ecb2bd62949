# tilt

Shows where an antenna's beam meets the ground, and chooses tilts that cover a town without spilling
into neighboring cells.

    stet build -o tmp/tilt
    examples/make-town.sh tmp/town
    cd tmp/town

    ../tilt beams scene.json heights.csv
    ../tilt draw scene.json heights.csv "Market SE" --tilt 6 --out beam.png
    ../tilt plan scene.json heights.csv people.csv --out maps

- **beams** prints how far from its mast each beam's near edge, center and far edge land, and how
  wide the beam is there, at right angles to its azimuth. The edges are where it has half of its peak
  power.
- **draw** makes a picture of one beam, from above and from the side.
- **plan** adjusts the tilts one at a time, until no antenna can serve more people by itself. That
  may not be the best of all combinations. In the example it goes from 9,374 people to 16,276. It
  prints each change, or fewer with [`--fold`](#fewer-climbs), and writes:

| File | Contents |
|-|-|
| before.png, after.png | Maps of who is served by which antenna, with the number of people |
| before.csv, after.csv | Grids with the number of each location's antenna, or 0 for none |
| tilts.csv | Each antenna's number and name, and its tilt and people before and after. With `spill`, also its limit and its spill before and after |

On the maps, a required place has a green marker if it's covered. Otherwise it has a red one, which
nothing green and no text can hide, and `(not covered)` after its name. A covered place whose marker
overlaps a red one gets `(covered)`. Names and numbers move aside to be read, but stay beside what they
label. No name overlaps another, a number, a mast or a marker. Uncovered places' names get room first,
and a name with no room is left out. A line under the map then says how many were.

tilts.csv is UTF-8. If it holds a character outside ASCII, it begins with a byte order mark,
which Excel needs to read it.

No change loses a required place that's covered. Places that start uncovered don't stop the plan: of
the tilts that serve more people and lose none, an antenna takes the one that covers the most places.
The exit code is 1 if any is still uncovered at the end, or if an antenna is left over its limit on
spill, and the messages name them. It's 2 for bad input, and 3 if a file can't be written.

On four cores the example takes 0.02 s. The city that `examples/make-city.sh` writes, with 147
antennas over 1,440,000 locations, takes about 0.18 s and 40 MB, or 0.26 s without AVX-512. With
the `spill` below it takes about twice as long.

## Fewer climbs
The search often comes back to an antenna, and each row of its table is a climb for a crew. With
`--fold`, `plan` lists a shorter way to the same tilts:

    ../tilt plan scene.json heights.csv people.csv --out maps --fold

An antenna's later changes are folded into its first, which keeps its place and goes straight to the
final tilt. An antenna that ends where it began then has no row. `People served` is the town's number
once that row and those above it have been carried out. The rest of the report, the files, the
messages and the exit code are the same as without `--fold`.

Every row still serves more people than the one above it, loses no required place and raises no
excess, so crews can stop after any of them. Where a fold would break that, a later change keeps its
row. In the example, Station NE is turned twice, since going straight to 7° would lose a required
place. No fold is left out that could be made by itself, unless a large scene reaches the
[limit on work](#limits), but the table may not be the shortest of all.

| | Rows | With `--fold` | Antennas that end at a new tilt |
|-|-:|-:|-:|
| The town | 32 | 17 | 16 |
| The town, with the limit below | 36 | 19 | 16 |
| The city | 384 | 158 | 140 |
| The city, with that limit | 213 | 116 | 112 |

With `--fold` the city takes about twice as long.

## Spill
A location is in a mast's cell if that mast is at most `overlap_m` farther from it than the nearest
mast is, so it can be in several. An antenna's *spill* is the people it serves outside its mast's
cell. They still count as served. Its *excess* is how far that's over its limit.

`plan` shows spill only if the scene has `spill`, and holds it back only if there's a limit. Here is
the example town without a limit and with one:

    sed 's/"cell_m"/"spill": {"overlap_m": 200}, &/' scene.json > free.json
    sed 's/"cell_m"/"spill": {"overlap_m": 200, "max_spill": 200}, &/' scene.json > limited.json
    ../tilt plan free.json heights.csv people.csv --out free
    ../tilt plan limited.json heights.csv people.csv --out limited

| | Before | After, with no limit | After, with a limit of 200 |
|-|-:|-:|-:|
| People served | 9,374 | 16,276 | 16,683 |
| Served by spill | 0 | 1,802 | 274 |
| Station W's spill | 0 | 1,631 | 0 |
| Station W's tilt | 1° | 2° | 11° |

Here the limit happens to lead to more people. It can also cost many: in the city, the same limit
ends at 248,358 people in place of 297,695.

No change raises any antenna's excess, whichever antenna it turns. Of the tilts that are left, an
antenna takes the one that covers the most required places, then leaves the least excess in all, and
then serves the most people. An antenna may start over its limit, and may end there too, since every
change still has to serve more people.

The report lists each antenna's limit and its spill before and after. The maps have thin borders
where the nearest mast changes, and hatching on ground that's served from outside its cell. Their
headings give the people served by spill, and their legends mark each antenna that's over its limit.

## Inputs
The heights (meters above sea level) and the people (whole numbers) are CSV grids of the same size,
with no header. The first row is the northern edge, and a location is the center of a cell.

The scene is JSON, like [examples/town.json](examples/town.json). Angles are in degrees, and
positions are in meters from the grid's south-west corner.

| Field | Meaning |
|-|-|
| `cell_m` | The side of a grid cell |
| `models` | Kinds of antenna, by name: `horizontal_width`, `vertical_width`, `gain_dbi`, `min_tilt`, `max_tilt` and `tilt_step` (1 if left out). A positive tilt is downward. To keep an antenna still, make its two limits equal. |
| `masts` | Each has `east_m`, `north_m`, `height_m` above the ground, and `antennas` |
| `antennas` | Each has a `name`, a `model`, an `azimuth` clockwise from north, `power_dbm` and a starting `tilt`. If the scene has `spill`, an antenna may have a `max_spill` of its own, in place of the scene's |
| `required` | Optional. Places to cover, and to keep covered: `name`, `east_m` and `north_m` |
| `spill` | Optional. `overlap_m`, from 0 to 100,000 (0), and `max_spill`, each antenna's limit as a whole number of people (no limit) |
| `radio` | Optional. `frequency_mhz` (1800), `loss_exponent` (3), `noise_dbm` (-104), `min_signal_dbm` (-95) and `min_sinr_db` (3) |

## The radio model
A location is rotated into the antenna's frame, by its azimuth and then its tilt. In each plane the
beam loses 12 × (angle / width)² dB, up to 20 dB vertically and 25 dB in all. Distance costs the
free-space loss for the first meter, and then 10 × `loss_exponent` dB for each tenfold. A location is
served by its strongest antenna, if that signal reaches `min_signal_dbm` and is `min_sinr_db` above
the noise and all the other antennas together.

## Limits
- Hills cast no shadows, even where `draw` shows a hill stopping the beam. The ground behind it is
  still outlined and colored, and `plan` serves it.
- The scene doesn't give the grid's size, and the heights' last row is taken as the southern edge. So a
  file that has lost rows at its end moves the ground south, with no warning if the masts and places
  are still on the map. Only `plan` compares its size with the people's grid.
- Limits on spill slow the search most where there are very many tilts or antennas. With steps of
  0.01° the city takes about 18 s, against 2 s without a limit, and with 3,000 antennas about 35 s,
  against 4 s.
- `--fold` saves less and takes longer where changes depend closely on each other, as with limits on
  spill, many required places or very fine steps. So its work is limited, and its table may then be
  up to a quarter longer than with every possible fold. That quarter is measured and not proved.
  - It stops looking for more folds once it has tried turning antennas 5,000,000,000 ÷ *n* times, or
    half as many with limits on spill. *n* is the inhabited locations, plus the required places, plus
    20,000. That's about 10,000 times in the city and 120,000 in the town, on any machine.
  - Making every row harmless isn't limited. 65 variants of the city took at most 7 s in all, but
    with 3,000 antennas it can take 40 s, or 2 minutes with a limit on spill.
- `plan` replaces its files one by one, so after exit code 3 or an interruption the folder may mix
  two runs.
- The maps have seven colors, and antennas whose ground comes within 10 pixels get different ones. But
  if an antenna's neighbors that come before it in the scene have all seven, it shares a color with
  one of them. The numbers and the CSV files tell them apart.
- Every name and number can be read on the example town's and city's maps. On more crowded ones, numbers
  may be overlapped by each other, by masts and by markers. Red markers may overlap each other too.
- Pictures are lettered in ASCII. Accents are left off, ‘ ’ “ ” – — become plain quotes and hyphens,
  and ø æ œ ß ł đ ð þ ı become o ae oe ss l d d th i, as their capitals do in capitals. Other
  scripts are drawn as boxes, and so are other letters, such as ħ and ŋ. The report, the messages and
  tilts.csv keep names as given.

## How it's fast
The shortcuts skip only work that can't change an answer. Powers are whole numbers that add up
exactly, in any order, and every estimate comes with a bound.
- **A survey** works out a tile's near antennas at each location, and only bounds the rest. It adds
  more antennas where a service is still in doubt.
- **The search** keeps each inhabited location's total signal, its two strongest signals and how far
  it is from gaining or losing service. A turn updates the locations in front of the antenna.
- **An antenna's tilts** are tried only at the locations whose service they could change. A quick
  ceiling on each tilt's score rules most of them out, and the rest are scored exactly.
- **Spill** is counted once, and then only where a tilt could hand a location over. The search leaves
  it out altogether if no antenna has a limit.

## How sure it is
The proofs cover the decisions and the adding up. They leave out three things:
- **The radio arithmetic.** Whether a location is served, and whether it's in a mast's cell, is only
  tested or checked. So are the search's *counts*, of the people, required places and spill that a
  tilt would give. A *survey* doesn't use those counts, but works out the whole map afresh.
- **Input and output.** Reading the files, which limit an antenna gets, the exit code, and all that's
  printed, written and drawn are only tested.
- **Finishing.** Nothing proves that the search or `--fold` ends, or that the checks below pass.

**Proved**
- Every tilt is a whole step within the range of the model that its antenna names, and the search can
  choose any such step.
- The listed changes lead from the starting tilts to the final ones. With `--fold` the final tilts are
  the same, and there are never more rows.
- By the search's counts, each change that it makes serves more people and loses no required place.
- The totals before and after come from surveys at the starting and the final tilts. Everyone is
  counted once, under the service that their location gets, and for its antenna if it has one.
- In those surveys, an antenna's spill is the people it serves outside its cell, and just that ground
  is marked for hatching. An antenna is listed as over its limit just when its spill is.
- Storing the people's grid alters no number, and however many cores share the search, each part of
  the map goes to exactly one.

A location can't have two antennas, since its assignment is a single value.

**Proved if the search's shortcuts are right.** It's only tested that a tilt's quick ceiling is never
below its count of people, and that tilts get the same counts together as alone. A tilt is
*acceptable* if, by the counts, it serves more people, loses no required place and raises no excess.
- The tilt that's picked for an antenna is its best acceptable one: by required places, then by excess
  and then by people.
- The search stops only when no antenna has an acceptable tilt.
- If at the start one acceptable change could cover every required place, all are covered at the end.

**Checked on every run.** If one of these fails, the program stops and writes no file.
- No change takes an antenna's spill over its limit, or raises one that's over already. This goes by
  the search's counts, and so can't catch a mistake in them.
- With `--fold`, each row is an acceptable change. That a fold is made wherever it can be, and the
  rows' order, are only tested.
- No row of the table loses a required place. The places are worked out again after each row, with
  the search's radio model but none of its shortcuts.
- Each row's numbers of people and of required places come out the same when they're counted in a
  second way, though from the same running totals.
- The surveys before and after agree with the search on the people served and the required places
  covered, and if there are limits, on each antenna's final spill. Between the two, no place is lost
  and no excess rises. So the table's last row is compared with a survey, with or without `--fold`,
  and the rows above it aren't. A survey shares the radio model, its bounds and the cells with the
  search, and can't tell whether a better tilt was passed over.

**Only tested**
- In ordinary towns the SIMD loops agree with plain formulas to 0.01 dB, and assign the same antennas
  wherever the answer doesn't hang on less than 0.02 dB. A location that's exactly on an antenna's
  upright axis, as under a level one, has no bearing, so rounding can move its signal by several dB.
- Surveys, counts and whole plans are exactly what the same arithmetic gives with no shortcut, for
  every antenna at every location. The bounds and estimates hold, and no ceiling is below its score.
  The tests draw small towns, towns with extreme numbers, regions of up to 150 antennas with 15 to
  30 tilts each, and locations that are within a hair of gaining or losing service. Those have up to
  about 6,000 locations. The whole city is compared with what the program wrote before it was tuned.
- The same goes for cells, for every antenna's spill at each tilt, and for plans under limits, with
  signals that tie or nearly do. The example town's and the whole city's spill is worked out again by
  a script, from the grids that were written. With no limit, the changes are those without `spill`.
- Folded rows are carried out by the arithmetic with no shortcut. Each serves the people that it says,
  and does no harm. There's one for each antenna if that does none, and otherwise folding any more of
  an antenna's rows together would. The example town is surveyed after each of its folded rows, and
  its and the city's other output is compared with that without `--fold`. The rows are just as
  harmless however soon the limit on work is reached, and hard variants of the city are timed and have
  their rows counted.
- Where one change can cover every place, the plan is that of a plain search that needs them all
  covered after each change.
- A plan's report and files are the same, byte for byte, on 1 to 64 cores, and with AVX-512, with
  AVX2 and with no vector code. That's as far as the test's machine has them, and arm64 isn't tried.
- Beams land within a millimeter of where solving for each cell's ground says, on any terrain.
  A width is measured straight across between those landings, and hills never add to it.
- `draw`'s outline is within two pixels of where the plain formulas put the beam's edge, and its gray
  ground is what the antenna couldn't serve by itself.
- The built program's pictures of a flat town are read back: each cell's color, the numbers of
  people, the tilts and the beams' dots agree with the report and the CSV files.
- Borders and hatching are read back from drawn maps, pixel by pixel, and so are the heading's spill
  and the legend's marks.
- Markers and labels are read back from maps with bunches of places. Only red hides a red marker, and
  each name is whole, clear and has its own state, or is counted as left out. Every name and number is
  read back from the town's and the city's maps.
- The antennas' colors, read back from drawn maps and their legends, are those that comparing every
  two pixels gives. Every printable ASCII character has a shape, and the letters under Limits are
  drawn as it says.
- How the search breaks ties.
