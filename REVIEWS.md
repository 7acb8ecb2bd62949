# Reviews

## 2027-01-09, at 1bc0645
One bug: `--fold` can take minutes. I found no wrong answer, panic or lost file.

### Bug: `--fold` takes minutes on a city that's planned in a second
Give the example city steps of 0.1°, as remotely tilted antennas have, and a limit on spill:

    examples/make-city.sh tmp/city && cd tmp/city
    sed 's/"tilt_step": 0.5/"tilt_step": 0.1/
         s/"cell_m"/"spill": {"overlap_m": 200, "max_spill": 1000}, &/' scene.json > fine.json
    ../main plan fine.json heights.csv people.csv --out maps --fold

**Right:** the table within seconds. The ticket says that the city "should take no more than a few
seconds", and choosing these tilts takes 1.3 s. README.md warns that `--fold` can be slower, but gives
8 s for "other cities and limits", and minutes only for steps of 0.01°.

**Seen:** 5 min 35 s, with four cores busy and nothing printed. It then gave 189 rows in place of 605,
and the same report below them. A user can't tell which scenes will do this:

| The example city, with an overlap of 200 wherever there's a limit | Without `--fold` | With it |
|-|-:|-:|
| As it's written, with steps of 0.5° | 0.3 s | 0.7 s |
| Steps of 0.5°, `max_spill` 700 | 1.0 s | 2.1 s |
| Steps of 0.5°, `max_spill` 800 | 0.9 s | 15 s |
| Steps of 0.5°, 1,000 more required places | 1.2 s | 29 s |
| Steps of 0.1°, `max_spill` 200 | 2.4 s | 8.4 s |
| Steps of 0.1°, `max_spill` 1000 | 1.3 s | **335 s** |
| Steps of 0.1°, 200 more required places | 0.7 s | **127 s** |
| Steps of 0.1°, 1,000 more required places | 2.2 s | **173 s** |

These are from `stet build`, on a machine that's about half as fast as README.md's. The places are
P0, P1 and so on. Each takes its `east_m` and then its `north_m` from `randint(0, 12000)` of Python's
`random.Random(1)`, and those scenes have no `spill`.

### For the owner to decide
README.md or NOTES.md gives each of these, so they aren't counted as bugs.
- **Folding may save few climbs.** With those 1,000 places the city goes from 357 rows to 260, or with
  steps of 0.1° from 519 to 426, for 147 antennas. That bears on NOTES.md's open question: must every
  folded row serve more people and do no harm?
- **Hills cast no shadows.** `plan` serves 100 people behind a 300 m ridge, from a 30 m mast whose
  beam the same report shows stopping at the ridge. A customer would be promised that coverage.
- **A failed write mixes two runs.** With after.png unwritable, `plan` exits with 3 and names that
  file, but leaves the last run's before.png beside the new CSV files.

### What I tried
- 4,000 random small scenes, a third with extreme numbers, against a separate double-precision model
  of the rules: the changes, the final grid, spill, the exit code, each folded row, and that no fold
  is left. Two differed, each at a location within 0.001 dB of its threshold. In all of them `--fold`
  altered only the table. In 38 that kept an extra row, no other choice of folds was shorter.
- 1,500 scenes of up to 110 masts, half with masts stacked or on a lattice to make ties. None panicked.
  An eighth were compared with the model, and differed in more than two locations only at ties.
- The beams of 600 scenes against stepping along each ray, and pictures of a limited plan, a beam
  that's tilted up and one that's nearly straight down. A location right under a level antenna.
- Byte order marks, line endings, quotes, files cut short or swapped, odd numbers and names, repeated
  JSON keys, pipes, links to inputs, an output given as an input, and a full standard output.
- 36 million locations with a limit on spill (8 s), and about 30 variants of the city for time.
