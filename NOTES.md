# Notes

## Open questions about the spec
None.

## Rules that must always hold
1. Every tilt is a whole step within its antenna's range.
2. A change turns one antenna, and is accepted only if it serves more people.
3. No change loses a required place that was covered just before it.
4. No change takes any antenna's spill over its limit, or raises one that's over already.
5. Each location is assigned to exactly one antenna or to none.
6. The people and the spill that are reported and drawn are what those tilts really give.
7. No answer depends on a shortcut, the processor, the number of cores or the clock.
8. A beam is shown where it really meets the ground.
9. A scene without `spill` gets a report and files with no trace of spill.
10. `--fold` alters only the table of changes. Its rows lead from the starting tilts to the same final
    ones, and there are never more of them. Each row is a change, so all the rules above hold for it,
    and 2, 3 and 4 outrank a shorter table.
11. No map hides an uncovered place's marker under a covered one's, or labels a place with another's
    state.

## Other rules that a user would notice
These are the ones that neither SPEC.md nor README.md gives.

### Inputs
- Steps are counted from `min_tilt`, and have at most two decimal places. A starting tilt or a
  `--tilt` that's between steps is refused, and not rounded.
- Masts and required places have to be on the map, antennas' names have to differ, and an unknown
  field in the scene is refused.
- `spill` and its fields can't be null. A `max_spill` is written with no point or exponent, and is
  below 2^63. An antenna's is refused in a scene without `spill`. `beams` and `draw` check these fields
  and otherwise ignore them.
- Heights outside -500 to 9,000 m are refused, since they're usually marks for missing data. The
  scene's other numbers have wide ranges too, which a refusal states.
- Empty lines in a grid are skipped.
- A required place stands for the location that it's in. On a border, that's the one to the north or
  east. Two places in one location count as two.

### Signals and beams
- All antennas share one channel, so those on the same mast interfere too. If two signals are equally
  strong, the antenna that's listed first gets the location.
- Signals are worked out at ground level. The earth is flat, and nothing is nearer than 1 m.
- People are "lost to interference" if their strongest signal would serve them by itself. Otherwise
  their signal is "too weak". `draw` shows ground as too weak by the same rule.
- A mast with no antennas has no cell, and is never the nearest. Distances to masts are level, and a
  location right on a cell's edge is inside it, even if rounding would hide that.
- The ground slopes evenly between locations. A beam's edge lands where it first meets the ground,
  however thin the crest, or is "off the map".
- A beam's width is how far apart its left and right edges land on the map, and is "off the map" if
  either is. A beam that's wider than 180° is measured straight to each side.

### The search
- Antennas take turns in the scene's order. If at the starting tilts some have an acceptable tilt that
  leaves every required place covered, the first of those begins. Otherwise the scene's first does.
- Of tilts that rank the same, an antenna takes the smallest turn, and then the lower tilt.
- `--fold` gives every antenna at most one row if all those rows are acceptable. A later change that
  keeps a row stays in its own place, and its antenna's next changes are folded into it. Any row that
  would end at the tilt it began with is left out.

### Messages and files
- When `plan` exits with 1, it still writes its files. It names the uncovered places on one line and
  then the antennas that are over their limits on another, each in the scene's order.
- No command overwrites an input.
- In tilts.csv, a name that a spreadsheet would take for a formula, such as `=A`, gets a `'` in front.

### Pictures
- A map is at most 1,200 by 900 pixels, so on a larger grid it shows a sample of the locations. The
  numbers and the CSV files count them all.
- In `draw`'s picture each location has one color, but the outline follows the beam between locations
  too, however coarse the grid.
- The masts' borders run between locations too, and don't depend on `overlap_m`. Hatching covers a
  whole location, whether or not anyone lives there. Each map's legend marks the antennas that are
  over their limits at that map's tilts.
- Two antennas are neighbors if, on either map, a pixel of one's ground is at most 10 pixels from one
  of the other's, both across and down. Ground under a label counts, and a location that a map
  doesn't sample doesn't.
- An antenna's own color goes by its number, round the seven. In the scene's order, each takes the
  first from its own on that no earlier neighbor has, and has it on both maps and in both legends.
- Two places' markers overlap if their white rims do, which is within 20 pixels.
- Names get room in the scene's order, the uncovered ones first, and then numbers do. A name goes to the
  right of its marker if it can, and is at most 40 pixels from it. It avoids beams' dots and being
  nearer to another marker, and one with no state after it is never nearer to a red one.
- No number is left out. If names leave one no room at all, those in its way move or are left out,
  covered ones first.
