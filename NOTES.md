# Notes

## Open questions about the spec
None.

## Rules that must always hold
They hold whether an inlet or a vent is one cell or a line.

1. No inlet opens before the vacuum leak test has passed. Until the first one opens, a pass is the latest test's verdict on the bag as it is now.
2. Automatic control never opens a later inlet, or leaves it open, until resin has reached every cell under it, and its sensor too if it has a cue.
3. Resin drawn always equals the resin in the cloth, hoses and traps, in whole units.
4. Resin is drawn only through an open inlet, and leaves only through an open vent that has no dry cell under it. None moves once it has set.
5. Wet cloth stays wet.
6. Once an infusion has begun, each second under automatic control leaves an inlet open, until all of the cloth is wet or the resin sets.
7. Air gets into the bag no faster than its leaks' rates, and into a cut-off region at just those rates, whatever resin does elsewhere. Such a region loses only the air that stays in cloth as it's wetted, or escapes above the atmosphere's pressure.
8. Every dry region that's cut off from every open vent is reported, and no other is.
9. A wet sensor never reads lower than the air in a dry cell beside it.
10. A command that's refused changes nothing. The one exception is a `step` that's cut short, by a shutdown (`err stopping`) or the mold's removal (`err no_mold`), which keeps the seconds that it had run.

## Other rules

### Requests
- Blank lines are ignored. A request's line is at most 2,048 bytes, not counting its LF or CRLF, and a layout at most 1,024 lines and 128 KiB.
- Replies to requests that are sent together may come together, so one can wait for a long `step` that was sent after it.
- `route`, `open` and `close` answer a word that can't be a name, such as `a!`, with `err bad_name`. A well-formed name that isn't an inlet's or a vent's, such as a sensor's, is `err no_valve`.
- Where two refusals apply to `open` or `close`, `set` comes before `automatic`, and both before `no_valve`. For `leak` and `patch`, `no_cloth` comes before `set`.
- When memory is short, `create` gets `err full`. Changing a very large mold may then end the connection, and leaves the mold as it was.

### Layouts
- A mold's inlets, vents and sensors all have different names, but may share a cell.
- A fault in one fitting, such as `no_cloth`, comes before `too_big`, whether a layout has too many inlets or its lines cover too many cells.
- What a layout's cues name is checked last, a cue at a time. A second cue for an inlet is `bad_cue` if it names no sensor. So is a cue with a word that can't be a name.

### Time
- A long `step` isn't one change. Other clients see it progress and may act partway, and steps that overlap add up. One whose client disconnects runs to its end.
- A paced mold advances once in each real second. If the server can't keep up, it runs slowly and doesn't catch up later. When it's slowed, it drops what was left of that real second. A higher pace begins with the next.

### The leak test
- A bag that's already under vacuum may be tested with its vents closed, and is held to the same 100 Pa a minute. So a test can fail with a `loss` under 1,000, and then `leaks` shows why.
- A piece of cloth with no vent fails the test.
- After a failed test, automatic control waits. It tests again when the bag is punctured or patched, or an operator sends `test`.
- Once an inlet has opened, `test` gets `err mixed`, even after the resin has set.

### Air and leaks
- Cells that touch only at a corner pass no air, even under one line, and a vent draws no air at a cell that's wet.
- A leak's rate is the same in a region of any size.
- A second `leak` in the same cell replaces its rate, and voids a test only if the rate is different.
- `leaks` lists them in the order that they were made, and a new rate keeps a leak's place.
- The pump holds a leaking region short of a full vacuum by five minutes' worth of its leaks. After a puncture, the pressure rises to that at the leaks' own rate.
- The air that resin displaced at a sensor is measured after that second's leaks, pumping and squeezing. A sensor that's wetted in the last second before the resin sets keeps that reading.

### Resin
- If the vents are closed after a pass and a small leak fills the bag, an inlet may still open. The resin then ages without flowing until a vent opens.
- In the second that a feed line's hose fills, only the cells from there on in its path get resin.
- The pot never runs out, and a trap never fills.
- Once the resin has set, valves and leaks can't be changed, and only the clock moves.
