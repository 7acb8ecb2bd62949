# Notes

## Open questions about the spec
- **What if a required location isn't covered at the starting tilts?** The spec says that a change
  "keeps all required locations covered". We take the strict reading: all of them have to be covered
  after each change. So the first change has to cover the missing ones and serve more people too. If
  none does, the tilts stay as they are, and the command says why. The looser reading, that a change
  may not lose one that's covered, would let the search go on.
- **Should hills cast shadows?** The spec lists beam shape and distance loss, so those are all that
  weaken a signal. Heights set the angle and the distance to each location.
- **What is spilling into a neighboring cell?** We count it as interference: a person whom it cuts
  off isn't served, whichever mast is theirs. There are no cell borders apart from that.

## Rules that must always hold
1. Every tilt is a whole step within its antenna's range.
2. A change turns one antenna, and is accepted only if it serves more people.
3. No accepted change leaves a required location uncovered.
4. Each location is assigned to exactly one antenna or to none.
5. The number of people that's reported is the number that those tilts really serve.
6. A beam is shown where it really meets the ground.
