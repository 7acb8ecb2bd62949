# Notes

## Open questions about the spec
- **What if a required location isn't covered at the starting tilts?** The spec says that a change
  "keeps all required locations covered". We take the strict reading: all of them have to be covered
  after each change. So the first change has to cover the missing ones and serve more people too. If
  none does, the tilts stay as they are, and the command says why. The looser reading, that a change
  may not lose one that's covered, would let the search go on. It matters: one more required place at
  the foot of the example's Market mast leaves it at 9,374 people, and not 16,276.
- **Should hills cast shadows?** The spec lists beam shape and distance loss, so those are all that
  weaken a signal. Heights set the angle and the distance to each location. So where a hill stops a
  beam's far edge, `draw` still outlines and colors the ground behind it, and `plan` serves it.
- **What is spilling into a neighboring cell?** We count it as interference: a person whom it cuts
  off isn't served, whichever mast is theirs. There are no cell borders apart from that.
- **Should `plan` replace its five files all together, or not at all?** It replaces each one whole, in
  no fixed order. A run that's stopped, or that exits with 3, may leave an earlier run's maps beside
  its own CSV files.
- **Do neighbors need different colors?** The maps use seven in turn, so two antennas that meet can
  have the same one, as 9 and 16 do in the example. The numbers and the CSV files tell them apart.
- **Do pictures need names in other letters?** Accents are left off. Only A to Z, digits and common
  ASCII punctuation can be drawn, and any other character is a box, even ø, ß, ł, – and ’.

## Rules that must always hold
1. Every tilt is a whole step within its antenna's range.
2. A change turns one antenna, and is accepted only if it serves more people.
3. No accepted change leaves a required location uncovered.
4. Each location is assigned to exactly one antenna or to none.
5. The number of people that's reported is the number that those tilts really serve.
6. No answer depends on a shortcut, on the processor or on the number of cores.
7. A beam is shown where it really meets the ground.

## Other rules that a user would notice
- Steps are counted from `min_tilt`, and have at most two decimal places. A starting tilt or a
  `--tilt` that's between steps is refused, and not rounded.
- Antennas take turns in the scene's order. Each goes straight to its best acceptable tilt. A tie
  goes to the smallest turn, and then to the lower tilt.
- If two signals are equally strong, the antenna that's listed first gets the location.
- All antennas share one channel, so those on the same mast interfere too.
- Signals are worked out at ground level. The earth is flat, and nothing is nearer than 1 m.
- People are "lost to interference" if their strongest signal would serve them by itself. Otherwise
  their signal is "too weak". `draw` shows ground as too weak by the same rule.
- A required place stands for the cell that it's in. On a border, that's the one to the north or east.
- Masts and required places have to be on the map, antennas' names have to differ, and an unknown
  field in the scene is refused.
- Heights outside -500 to 9,000 m are refused, since they're usually marks for missing data. The
  scene's other numbers have wide ranges too, which a refusal states.
- The ground slopes evenly between locations. A beam's edge lands where it first meets the ground,
  however thin the crest, or is "off the map".
- A beam's width is the distance between the points where its left and right edges land, and is
  "off the map" if either is. A beam that's wider than 180° is measured straight to each side.
- In `draw`'s picture each cell has its location's color, but the outline follows the beam between
  locations too, however coarse the grid.
- `plan` still writes its files when it exits with 1. No command overwrites an input.
- Empty lines in a grid are skipped.
- In tilts.csv, a name that a spreadsheet would take for a formula, such as `=A`, gets a `'` in front.
- A map is at most 1,200 by 900 pixels, so on a larger grid it shows a sample of the locations. The
  numbers and the CSV files count them all.
