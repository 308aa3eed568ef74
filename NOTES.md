# Notes

## Open questions about the spec
None.

## Rules that must always hold
1. No inlet opens before the vacuum leak test has passed.
2. Automatic control opens a later inlet only after resin has reached it, and never while any cell under it is dry.
3. Resin drawn always equals the resin in the cloth, hoses and traps, in whole units.
4. Resin is drawn only through an open inlet, leaves only through an open vent, and none moves once it has set.
5. Every dry region that's cut off from every vent is reported, and no other is.
6. A command that's refused changes nothing.
7. Until the first inlet opens, a pass is the latest test's verdict on the bag as it is now.
8. Wet cloth stays wet.
9. Air gets into the bag no faster than its leaks' rates.
10. A vacuum line's hose and trap stay empty while any cell under it is dry.
11. Automatic control never opens a cued inlet, or leaves it open, while its sensor is dry.
12. A cut-off region keeps its air, and its leaks add to it at their full rate, whatever resin does elsewhere. It loses only what stays in cloth as it's wetted, or escapes above the atmosphere's pressure.
13. Once an infusion has begun, each second under automatic control leaves an inlet open, until all of the cloth is wet or the resin sets.
14. A wet sensor never reads lower than the air in a dry cell beside it.

They hold whether an inlet or a vent is one cell or a line.

## Other rules
The owner has settled these:
- A mold's clock stands still until a caller steps it or gives it a pace, so that a run can be repeated exactly.
- If the bag is punctured or patched before the first inlet opens, the mold needs a new leak test. After that it can't be tested again, so the pass stands.
- A pass doesn't lapse when the vacuum is lost. If the vents are closed after the test and a small leak fills the bag, an inlet may still open, and the resin then ages without flowing until a vent opens.
- A bag that's already under vacuum may be tested with its vents closed, and is held to the same 100 Pa a minute. So a test can fail with a `loss` under 1,000, and then `leaks` shows why.
- An operator may open an inlet too soon, even a line. Only automatic control is held to the front.
- A region whose only vents are closed is cut off, until one of them opens again.
- Molds are kept in memory, and anyone who can connect may operate any of them.
- Replies to requests that are sent together may come together, so one can wait for a long `step` that was sent after it.
- A fault in one fitting, such as `no_cloth`, comes before `too_big`, whether a layout has too many inlets or its lines cover too many cells.
- `route` answers a word that can't be a name, such as `a!`, with `err bad_name`, as `open` does. A well-formed name that isn't an inlet's or a vent's, such as a sensor's, is `err no_valve`.
- A cued inlet waits for its own cloth to be wet, as well as its sensor (rule 2). So a cue can delay an inlet, but never bring it forward.
- What a layout's cues name is checked last, a cue at a time. A second cue for an inlet is `bad_cue` if it names no sensor. So is a cue with a word that can't be a name, such as `a!`.
- `auto` moves no valve until a second passes.
- A whole layout must arrive within a minute, and every line needs its newline, even the last.

The rest:
- A long `step` isn't one change. Other clients see it progress and may act partway, and steps that overlap add up.
- A `step` that's cut short, by a shutdown (`err stopping`) or the mold's removal (`err no_mold`), is the exception to rule 6: the seconds that it had run aren't undone. One whose client disconnects runs to its end.
- A paced mold advances once in each real second. If the server can't keep up, it runs slowly and doesn't catch up later. When it's slowed, it drops what was left of that real second. A higher pace begins with the next.
- After a failed test, automatic control waits. It tests again when the bag is punctured or patched, or an operator sends `test`.
- When automatic control takes over, it closes any later inlet that has a dry cell or is cued to a dry sensor, and reopens any vent whose trap is empty. If some cloth is already wet, the first inlet is closed until resin has reached one of its cells. If that would leave every inlet closed, `auto` is refused.
- Automatic control never opens a later inlet that has a cell, or its cue's sensor, on a piece of cloth that resin can't reach. A piece with no vent fails the leak test.
- Cells that touch only at a corner pass neither resin nor air, even under one line, and a vent draws no air at a cell that's wet.
- The air that resin displaced is measured after that second's leaks, pumping and squeezing. A sensor that's wetted in the last second before the resin sets keeps that reading.
- A leak's rate is the same in a region of any size. A second `leak` in the same cell replaces its rate, and voids a test only if the rate is different.
- The pump holds a leaking region short of a full vacuum by five minutes' worth of its leaks. After a puncture, the pressure rises to that at the leaks' own rate.
- Once the resin has set, valves and leaks can't be changed, and only the clock moves.
- In the second that a feed line's hose fills, only the cells from there on in its path get resin.
- A vacuum line that crosses to a piece of cloth that stays dry never takes any resin, so automatic control leaves it open.
- The pot never runs out, and a trap never fills.
- A mold's inlets, vents and sensors all have different names, but may share a cell.
- When memory is short, `create` gets `err full`. Changing a very large mold may then end the connection, and leaves the mold as it was.
- Blank lines are ignored. A request's line is at most 2,048 bytes, and a layout at most 1,024 lines and 128 KiB.
