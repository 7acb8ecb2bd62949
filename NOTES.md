# Notes

## Open questions about the spec
- **What if a required location isn't covered at the starting tilts?** The spec says that a change
  "keeps all required locations covered". We take the strict reading: all of them have to be covered
  after each change. So the first change has to cover the missing ones and serve more people too. If
  none does, the tilts stay as they are, and the command says why. The looser reading, that a change
  may not lose one that's covered, would let the search go on.
- **Should hills cast shadows?** The spec lists beam shape and distance loss, so those are all that
  weaken a signal. Heights set the angle and the distance to each location.
- **What is spilling into a neighboring cell?** We count it as interference: a person whom it cuts
  off isn't served, whichever mast is theirs. There are no cell borders apart from that.

## Rules that must always hold
1. Every tilt is a whole step within its antenna's range.
2. A change turns one antenna, and is accepted only if it serves more people.
3. No accepted change leaves a required location uncovered.
4. Each location is assigned to exactly one antenna or to none.
5. The number of people that's reported is the number that those tilts really serve.
6. No answer depends on a shortcut, on the processor or on the number of cores.
7. A beam is shown where it really meets the ground.

## Other rules that a user would notice
- Steps are counted from `min_tilt`, and have at most two decimal places. A starting tilt or a
  `--tilt` that's between steps is refused, and not rounded.
- Antennas take turns in the scene's order. Each goes straight to its best acceptable tilt. A tie
  goes to the smallest turn, and then to the lower tilt.
- If two signals are equally strong, the antenna that's listed first gets the location.
- All antennas share one channel, so those on the same mast interfere too.
- Signals are worked out at ground level. The earth is flat, and nothing is nearer than 1 m.
- People are "lost to interference" if their strongest signal would serve them by itself. Otherwise
  their signal is "too weak". `draw` shows ground as "too weak" by the same rule, for its one antenna.
- A required place stands for the cell that it's in. On a border, that's the one to the north or east.
- Masts and required places have to be on the map, antennas' names have to differ, and an unknown
  field in the scene is refused.
- Heights outside -500 to 9,000 m are refused, since they're usually marks for missing data. The
  scene's other numbers have wide ranges too, which a refusal states.
- The ground slopes evenly between locations. A beam's edge lands where it first meets the ground,
  however thin the crest, or is "off the map".
- A beam's width is the distance between the points where its left and right edges land, and is
  "off the map" if either is. A beam that's wider than 180° is measured straight to each side.
- In `draw`'s picture each cell has its location's color, but the outline follows the beam between
  locations too, however coarse the grid.
- `plan` still writes its files when it exits with 1. It replaces each of an earlier run's files
  whole, in no fixed order, so a run that's stopped or can't write one may leave some of each. No
  command overwrites an input.
- A map is at most 1,200 pixels wide, so on a larger grid it shows a sample of the locations. The
  numbers and the CSV files count them all.
- In pictures, accents are left off names. Only A to Z, digits and common punctuation can be drawn,
  and any other character is a box.
