# tilt

A telecom's product staff use `tilt` to show customers what an antenna's beam widths mean on the
ground. They give it invented antennas and masts, and grids of a town's heights and people. It shows
where each beam lands, and chooses how far to tilt each antenna so that more people are served.

## Planning a town
    stet build -o tmp/tilt
    examples/make-town.sh tmp/town
    cd tmp/town
    ../tilt plan scene.json heights.csv people.csv --out maps

It prints 32 changes, then where the beams land, and then the totals:

    Change      From   To  People served
    Market N      2°  10°         10,407
    Market SE     2°   7°         11,098
    ...
                                Before   After
    People served                9,374  16,276
    Lost to interference        12,496   5,594
    Signal too weak                  0       0
    Required locations covered  3 of 3  3 of 3

A *location* is one square of the grids, and its signal is worked out at its center. A *required
place*, such as a hospital, is a location that should be covered. A *change* turns one antenna.

`plan` makes changes until no antenna can serve more people by itself, which may not be the best of
all combinations. A change is *acceptable* if it serves more people, loses no required place that's
covered, and keeps to any [limits on spill](#spill). An antenna takes the acceptable tilt that covers
the most required places, and then serves the most people. A place that stays uncovered doesn't stop
the plan.

| File | Contents |
|-|-|
| before.png, after.png | Maps of who is served by which antenna, with the number of people |
| before.csv, after.csv | Grids with the number of each location's antenna, or 0 for none |
| tilts.csv | Each antenna's number and name, and its tilt and people before and after. It's UTF-8, with a byte order mark for Excel if it isn't all ASCII |

On the maps, a covered place has a green marker. An uncovered one has a red marker, which nothing green
and no text can hide, and `(not covered)` after its name. A covered place whose marker overlaps a red
one gets `(covered)`. Names and numbers move aside, but stay beside what they label. No name overlaps
another, a number, a mast or a marker. One with no room is left out, and a line under the map says how
many were.

The exit code is 1 if a required place is uncovered at the end, or an antenna is over its limit on
spill. It's 2 for bad input, and 3 if a file can't be written.

On four cores the town takes 0.02 s. The city that `examples/make-city.sh` writes has 147 antennas and
1,440,000 locations, and takes about 0.2 s and 40 MB. Spill or `--fold` about doubles that time.

## Showing beams
    ../tilt beams scene.json heights.csv
    ../tilt draw scene.json heights.csv "Market SE" --tilt 6 --out beam.png

`beams` prints how far from its mast each beam's near edge, center and far edge land, and its width at
right angles to the way it faces. The edges are where it has half of its peak power. `draw` makes a
picture of one beam, from above and from the side.

## Inputs
The heights (meters above sea level) and the people (whole numbers) are CSV grids of the same size,
with no header. The first row is the northern edge.

The *scene* is JSON, like [examples/town.json](examples/town.json). Angles are in degrees, and
positions are in meters from the grids' south-west corner. Defaults are in brackets.

| Field | Meaning |
|-|-|
| `cell_m` | The side of a location's square |
| `models` | Kinds of antenna, by name: `horizontal_width`, `vertical_width`, `gain_dbi`, `min_tilt`, `max_tilt` and `tilt_step` (1). A positive tilt is downward. To keep an antenna still, make its two limits equal |
| `masts` | Each has `east_m`, `north_m`, `height_m` above the ground, and `antennas` |
| `antennas` | Each has a `name`, a `model`, an `azimuth` clockwise from north, `power_dbm` and a starting `tilt`. If the scene has `spill`, it may have a `max_spill` in place of the scene's |
| `required` | Optional. Each place has a `name`, `east_m` and `north_m` |
| `spill` | Optional. `overlap_m`, from 0 to 100,000 (0), and `max_spill`, each antenna's limit as a whole number of people (no limit) |
| `radio` | Optional. `frequency_mhz` (1800), `loss_exponent` (3), `noise_dbm` (-104), `min_signal_dbm` (-95) and `min_sinr_db` (3) |

A location is served by its strongest antenna, if that signal reaches `min_signal_dbm` and is
`min_sinr_db` above the noise and all the other antennas together. Away from its center, a beam loses
12 × (angle / width)² dB in each of the antenna's two planes, up to 20 dB vertically and 25 dB in all.
Distance costs the free-space loss for the first meter, and then 10 × `loss_exponent` dB for each
tenfold.

## Spill
A mast's *cell* is the area that it's meant to serve. A location is in it if that mast is at most
`overlap_m` farther away than the nearest mast is, so cells can overlap. An antenna's *spill* is the
people it serves outside its mast's cell, who still count as served. Its *excess* is how far that's
over its limit.

    sed 's/"cell_m"/"spill": {"overlap_m": 200, "max_spill": 200}, &/' scene.json > limited.json
    ../tilt plan limited.json heights.csv people.csv --out limited

This limit cuts the town's final spill from 1,802 people to 274, and happens to serve more, 16,683. A
limit can also cost many: the city ends at 248,358 people in place of 297,695.

An acceptable change raises no antenna's excess, whichever antenna it turns. In choosing a tilt, the
least excess in all comes after the required places and before the people. An antenna may start over
its limit, and may end there too, since every change has to serve more people.

If the scene has `spill`, the report and tilts.csv give each antenna's limit and its spill before and
after. The maps have borders where the nearest mast changes, and hatching on ground that's served from
outside its cell. Their headings give the total spill, and their legends mark each antenna that's over
its limit.

## Fewer climbs
The search often comes back to an antenna, and each row of its table is a climb for a crew. `--fold`
lists a shorter way to the same tilts, with 17 rows in place of the town's 32, or 158 for the city's
384.

    ../tilt plan scene.json heights.csv people.csv --out maps --fold

An antenna's later changes are *folded* into its first, which keeps its place and goes straight to the
final tilt. An antenna that ends where it began then has no row. `People served` is the town's number
once that row and those above it have been carried out.

Every row is still an acceptable change, so crews can stop after any of them. Where a fold would break
that, a later change keeps its row. No fold is left out that could be made by itself, unless the limit
on work below is reached, but the table may not be the shortest of all.

## Limits
- Hills cast no shadows, even where `draw` shows a hill stopping the beam. The ground behind it is
  still outlined and colored, and `plan` serves it.
- The heights' last row is taken as the southern edge. So a file that has lost rows at its end moves
  the ground south, with no warning if the masts and places are still on the map. Only `plan` compares
  its size with the people's grid.
- A location that's exactly on an antenna's upright axis, as under a level one, has no bearing, so
  rounding can move its signal by several dB.
- Limits on spill slow the search most where there are very many tilts or antennas. With steps of
  0.01° the city takes about 18 s, against 2 s without a limit, and with 3,000 antennas about 35 s,
  against 4 s.
- `--fold` saves less and takes longer with limits on spill, many required places or very fine steps.
  So its work is limited, and its table may then be up to a quarter longer than with every possible
  fold. That quarter is measured and not proved.
  - It stops looking for more folds once it has tried turning antennas 5,000,000,000 ÷ *n* times, or
    half as many with limits on spill. *n* is the inhabited locations, plus the required places, plus
    20,000. That's about 10,000 times in the city and 120,000 in the town, on any machine.
  - Making every row acceptable isn't limited. 65 variants of the city took at most 7 s in all, but
    with 3,000 antennas it can take 40 s, or 2 minutes with a limit on spill.
- `plan` replaces its files one by one, so after exit code 3 or an interruption the folder may mix
  two runs.
- The maps have seven colors, and antennas whose ground comes within 10 pixels get different ones. But
  if an antenna's neighbors that come before it in the scene have all seven, it shares a color with
  one of them. The numbers and the CSV files tell them apart.
- On maps that are more crowded than the examples', numbers may be overlapped by each other, by masts
  and by markers. Red markers may overlap each other too.
- Pictures are lettered in ASCII. Accents are left off, ‘ ’ “ ” – — become plain quotes and hyphens,
  and ø æ œ ß ł đ ð þ ı become o ae oe ss l d d th i, as their capitals do in capitals. Other
  scripts are drawn as boxes, and so are other letters, such as ħ and ŋ. The report, the messages and
  tilts.csv keep names as given.

## How sure it is
The search takes shortcuts to *count* the people, required places and spill that a tilt would give. A
*survey* doesn't use those counts, but works out the whole map afresh.

**These are proved** for every input, if the program finishes. Nothing proves that it does, or that the
checks further down pass.
- Every tilt is a whole step within its antenna's range, and the search can choose any such step.
- The listed changes lead from the starting tilts to the final ones. With `--fold` the final tilts are
  the same, and there are never more rows.
- By the search's counts, each change serves more people and loses no required place.
- The totals come from surveys at the starting and the final tilts. Those count everyone once, and for
  at most one antenna.
- In those surveys, an antenna's spill is the people it serves outside its cell, and it's found to be
  over its limit just when that spill is.

**These are proved if the shortcuts are right,** which is only tested.
- Each antenna gets its best acceptable tilt, and the search stops only when none has one.
- If at the start one acceptable change could cover every required place, all are covered at the end.

**These are checked on every run.** If one fails, the program stops and writes no file.
- By the search's counts, every row of the table is acceptable, and so raises no excess.
- No row loses a required place, when the places are worked out again with no shortcut.
- The two surveys agree with the search on the people served and the places covered, and under limits
  on each antenna's final spill. Between them, no place is lost and no excess rises. The rows in
  between aren't surveyed. A survey can't tell whether a better tilt was passed over, or catch a
  mistake in the radio arithmetic, its bounds or the cells, which it shares with the search.

**The rest is only tested.**
- Whether a location is served, and whether it's in a cell, is compared with plain formulas. In
  ordinary towns the signals agree to 0.01 dB.
- Surveys, counts, whole plans and folded rows are compared with the same arithmetic with no shortcut,
  on random towns of up to about 6,000 locations. The city's plan is held to checksums. That `--fold`
  makes every fold that it can, and how ties are broken, are tested too.
- Beams land within a millimeter of a slow calculation's, on random terrain.
- Reading the files, which limit an antenna gets, the exit code, and all that's printed, written and
  drawn are only tested. The pictures are read back from their pixels.
- The output is the same, byte for byte, on 1 to 64 cores and with AVX-512, AVX2 or no vector code, as
  far as the test's machine has them. arm64 isn't tried.
