# Reviews

## 2027-01-09, at 1bc0645
One bug: `--fold` can take minutes. I found no wrong answer, panic or lost file.

### Bug: `--fold` takes minutes on a city that's planned in a second
Give the example city steps of 0.1°, as remotely tilted antennas have, and a limit on spill:

    examples/make-city.sh tmp/city && cd tmp/city
    sed 's/"tilt_step": 0.5/"tilt_step": 0.1/
         s/"cell_m"/"spill": {"overlap_m": 200, "max_spill": 1000}, &/' scene.json > fine.json
    ../main plan fine.json heights.csv people.csv --out maps --fold

**Right:** the table within seconds. The ticket says that the city "should take no more than a few
seconds", and choosing these tilts takes 1.3 s. README.md warns that `--fold` can be slower, but gives
8 s for "other cities and limits", and minutes only for steps of 0.01°.

**Seen:** 5 min 35 s, with four cores busy and nothing printed. It then gave 189 rows in place of 605,
and the same report below them. A user can't tell which scenes will do this:

| The example city, with an overlap of 200 wherever there's a limit | Without `--fold` | With it |
|-|-:|-:|
| As it's written, with steps of 0.5° | 0.3 s | 0.7 s |
| Steps of 0.5°, `max_spill` 700 | 1.0 s | 2.1 s |
| Steps of 0.5°, `max_spill` 800 | 0.9 s | 15 s |
| Steps of 0.5°, 1,000 more required places | 1.2 s | 29 s |
| Steps of 0.1°, `max_spill` 200 | 2.4 s | 8.4 s |
| Steps of 0.1°, `max_spill` 1000 | 1.3 s | **335 s** |
| Steps of 0.1°, 200 more required places | 0.7 s | **127 s** |
| Steps of 0.1°, 1,000 more required places | 2.2 s | **173 s** |

These are from `stet build`, on a machine that's about half as fast as README.md's. The places are
P0, P1 and so on. Each takes its `east_m` and then its `north_m` from `randint(0, 12000)` of Python's
`random.Random(1)`, and those scenes have no `spill`.

### For the owner to decide
README.md or NOTES.md gives each of these, so they aren't counted as bugs.
- **Folding may save few climbs.** With those 1,000 places the city goes from 357 rows to 260, or with
  steps of 0.1° from 519 to 426, for 147 antennas. That bears on NOTES.md's open question: must every
  folded row serve more people and do no harm?
- **Hills cast no shadows.** `plan` serves 100 people behind a 300 m ridge, from a 30 m mast whose
  beam the same report shows stopping at the ridge. A customer would be promised that coverage.
- **A failed write mixes two runs.** With after.png unwritable, `plan` exits with 3 and names that
  file, but leaves the last run's before.png beside the new CSV files.

### What I tried
- 4,000 random small scenes, a third with extreme numbers, against a separate double-precision model
  of the rules: the changes, the final grid, spill, the exit code, each folded row, and that no fold
  is left. Two differed, each at a location within 0.001 dB of its threshold. In all of them `--fold`
  altered only the table. In 38 that kept an extra row, no other choice of folds was shorter.
- 1,500 scenes of up to 110 masts, half with masts stacked or on a lattice to make ties. None panicked.
  An eighth were compared with the model, and differed in more than two locations only at ties.
- The beams of 600 scenes against stepping along each ray, and pictures of a limited plan, a beam
  that's tilted up and one that's nearly straight down. A location right under a level antenna.
- Byte order marks, line endings, quotes, files cut short or swapped, odd numbers and names, repeated
  JSON keys, pipes, links to inputs, an output given as an input, and a full standard output.
- 36 million locations with a limit on spill (8 s), and about 30 variants of the city for time.

## 2027-01-09, second review, at cf94849
One bug: a map can call the wrong place uncovered. I found no wrong number, panic or lost file. The
code hasn't changed since the review above, so its bug is still open.

### Bug: a map hides an uncovered place, and puts "not covered" after its covered neighbor's name
Give the example city two required places that are next door to each other:

    examples/make-city.sh tmp/city && cd tmp/city
    sed 's/"required": \[/&{"name": "Bank", "east_m": 7225, "north_m": 1995},\
         {"name": "Depot", "east_m": 7235, "north_m": 1995},/' scene.json > near.json
    ../main plan near.json heights.csv people.csv --out maps

**Right:** after.png shows that Bank isn't covered and that Depot is. The message names Bank alone,
and after.csv has 0 for Bank and 35 for Depot. The maps are what a customer is shown.

**Seen:** near pixel (722, 850) there's one green marker, labeled `Depot(not covered)`. Bank's red
marker is hidden, and only specks of its name are left. So the map names the wrong place, and has no
red marker at all, while `plan` exits with 1. The town's before.png does the same with those places
at 1485 and 1495 east, 1495 north. Neither README.md nor NOTES.md warns that labels can overlap.

Milder cases of the same:
- Two places in one cell get one marker, and their names on top of each other. With cells of 1 km,
  Hospital and School were 900 m apart and neither name could be read.
- On the unchanged city's after.png, the clinics' markers and names cover all or much of the numbers
  of ten antennas: 4, 9, 16, 28, 52, 64, 76, 88, 100 and 112. README.md relies on those numbers to
  tell apart antennas of one color.

### For the owner to decide
- **On uneven ground, `Width` can be mostly length.** NOTES.md makes it the distance between the two
  edges' landings. A 10° by 2° beam from a 30 m mast, tilted 1.25°, is 241 m wide on a plain. Put a
  25 m bank under its left edge alone, 200 m out, and it's given as 1,154 m, above a picture whose
  outline is nowhere over 350 m across. README.md calls this "how wide the beam is there".
- **A heights file that's cut short at a line's end shifts the ground south**, if the masts
  are still on the map. With the town's last 20 rows gone, `beams` puts Beacon's center at 2,043 m in
  place of 1,856 m, with no warning. The scene doesn't give the grid's size, so only `plan` can
  notice, by comparing it with the people's.
- **tilts.csv has no byte order mark.** `stet doc csv.Writer.for_people` says that Excel then garbles
  names such as Zürich. I had no Excel to try.

### What I tried
The first review dwelt on `--fold` and on small scenes, so I looked at pictures and larger scenes.
- 1,600 plans of up to 48,000 locations and 300 antennas, against a separate double-precision model:
  the final grid, each antenna's spill, and for up to 24 antennas that no acceptable tilt is left. They
  had 31 to 33 and 253 to 257 antennas, strips one cell wide, clustered people, up to 2^32 - 1 in a
  cell, and negative `min_sinr_db`. None differed, apart from what hangs on less than 0.02 dB, which
  I didn't compare. The model did catch starting tilts given as final, and an error of 0.2 dB.
- `draw` on 4,000 random scenes, a third with extreme numbers. None panicked or took 3 s. I looked at
  a 360° beam, a level one, a narrow one, a coarse grid and a long name.
- 28 variants of the city for time, without `--fold`: buildings, mountains, dense and sparse people,
  100,000 required places, 9,000 antennas, and tilts from -90° to 90°. The slowest took 22 s.
- Planning again from a plan's own tilts, killing `plan` at 60 moments, and three runs into one folder
  at once. No output was left half written.
- 9,649 uncovered places in one message, negative tilts in tilts.csv, odd forms of `--tilt`, and
  reaching an input by `..`, a trailing slash or standard input.
