# Notes

## Open questions about the spec
None.

## Rules that must always hold
1. Every tilt is a whole step within its antenna's range.
2. A change turns one antenna, and is accepted only if it serves more people.
3. No change loses a required place that was covered just before it.
4. Each location is assigned to exactly one antenna or to none.
5. The number of people that's reported is the number that those tilts really serve.
6. No answer depends on a shortcut, on the processor or on the number of cores.
7. A beam is shown where it really meets the ground.
8. No change takes any antenna's spill over its limit, or raises one that's over already.
9. The spill that's reported and drawn is what those tilts really give.
10. A scene without `spill` gets a report and files with no trace of spill, and pays no time for it.
11. With `--fold`, the rows lead from the starting tilts to the same final ones, and there are never
    more of them. Each is a change, so all the rules above hold for it, and 2, 3 and 8 outrank a
    shorter table. No table depends on the clock.
12. `--fold` alters nothing but the table of changes, and a plan without it pays no time for it.
13. No map hides an uncovered place's marker under a covered one's, or labels a place with another's
    state.

## Other rules that a user would notice
- Steps are counted from `min_tilt`, and have at most two decimal places. A starting tilt or a
  `--tilt` that's between steps is refused, and not rounded.
- A tilt is acceptable if it keeps rules 2, 3 and 8. So one place isn't traded for another, nor one
  antenna's excess for another's, and a place that an earlier change gained is kept. A tilt that
  gains a place or cuts the excess, but gains no people, is passed over.
- Antennas take turns in the scene's order, until none has an acceptable tilt. If at the starting
  tilts some have one that leaves every required place covered, the first of those begins.
  Otherwise the scene's first antenna does.
- Each goes straight to the acceptable tilt that covers the most required places, then leaves the
  least excess in all, and then serves the most people. A tie goes to the smallest turn, and then to
  the lower tilt.
- `--fold` folds every antenna's later changes into its first, if each row then keeps rules 2, 3 and
  8. Otherwise some later changes keep a row, in their own place, and those after them are folded
  into that. Unless the limit on work in README.md is reached, no antenna is left with rows that could
  be folded together while the others' stay as they are, but a shorter table may exist. A row that
  would end at the tilt it began with is left out.
- `plan` exits with 1 just when a required place is uncovered or some excess is left at the end. It
  names those places on one line and then those antennas on another, each in the scene's order.
- A location is in a mast's cell if that mast is at most `overlap_m` farther from it than the nearest
  mast that has antennas. Distances are level, and a tie counts, even if rounding would hide it.
- An antenna's spill is the people it serves outside its mast's cell, who still count as served. Its
  excess is how far that's over its limit, or else 0.
- `spill` and its fields may be left out, but can't be null. A `max_spill` is written with no point or
  exponent, and is below 2^63. An antenna's is refused in a scene without `spill`. `beams` and `draw`
  check these fields and otherwise ignore them.
- The borders on the maps run where the nearest mast changes, between locations too, whatever
  `overlap_m` is. Hatching covers a location's whole square, whether or not anyone lives there. Each map's
  legend marks the antennas that are over their limits at that map's tilts.
- If two signals are equally strong, the antenna that's listed first gets the location.
- All antennas share one channel, so those on the same mast interfere too.
- Signals are worked out at ground level. The earth is flat, and nothing is nearer than 1 m.
- People are "lost to interference" if their strongest signal would serve them by itself. Otherwise
  their signal is "too weak". `draw` shows ground as too weak by the same rule.
- A required place stands for the cell that it's in. On a border, that's the one to the north or east.
  Two places in one cell count as two.
- Masts and required places have to be on the map, antennas' names have to differ, and an unknown
  field in the scene is refused.
- Heights outside -500 to 9,000 m are refused, since they're usually marks for missing data. The
  scene's other numbers have wide ranges too, which a refusal states.
- The ground slopes evenly between locations. A beam's edge lands where it first meets the ground,
  however thin the crest, or is "off the map".
- A beam's width is how far apart its left and right edges land, measured on the map at right angles
  to the azimuth. It's "off the map" if either is. A beam that's wider than 180° is measured straight
  to each side.
- In `draw`'s picture each cell has its location's color, but the outline follows the beam between
  locations too, however coarse the grid.
- `plan` still writes its files when it exits with 1. No command overwrites an input.
- Empty lines in a grid are skipped.
- In tilts.csv, a name that a spreadsheet would take for a formula, such as `=A`, gets a `'` in front.
- Two antennas are neighbors if, on either map, a pixel of one's ground is at most 10 pixels from one
  of the other's, both across and down. Ground under a label counts, and a location that a map
  doesn't sample doesn't.
- An antenna's own color goes by its number, round the seven. In the scene's order, each takes the
  first from its own on that no earlier neighbor has, and has it on both maps and in both legends.
- Two places' markers overlap if their white rims do, which is within 20 pixels.
- Names get room in the scene's order, the uncovered ones first, and then numbers do. A name goes to the
  right of its marker if it can, and is at most 40 pixels from it. It avoids beams' dots and being
  nearer to another marker, and one with no state after it is never nearer to a red one.
- No number is left out. If names leave one no room at all, those in its way move or are left out,
  covered ones first.
- A map is at most 1,200 by 900 pixels, so on a larger grid it shows a sample of the locations. The
  numbers and the CSV files count them all.
