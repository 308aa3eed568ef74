# Notes

## Open questions about the spec
- **Does time pass by itself?** The spec doesn't say. A mold's clock stands still until a caller steps it or gives it a pace, so that a run can be repeated exactly.
- **Does a passed leak test stay good?** Not if the bag is punctured or patched before the first inlet opens: the mold then needs a new test. After that it can't be tested again, so the pass stands.
- **Should a pass lapse if the vacuum is lost?** It doesn't. If the vents are closed after the test and a small leak fills the bag, an inlet may still open, and the resin then ages without flowing until a vent opens. The alternative is to refuse the first opening while the bag is over 11,000 Pa.
- **Must the vents be open for the leak test?** No. A bag that's already under vacuum may be tested with them closed, and is held to the same 100 Pa a minute. So a test can fail with a `loss` under 1,000, and then `leaks` shows why.
- **May an operator open an inlet too soon?** Yes. The spec only holds automatic control to the front, and the dry island is what there is to learn from.
- **Is a region whose only vents are closed cut off?** Yes, until one of them opens again.
- **Must molds outlive the server, or belong to someone?** The spec asks for neither. They're kept in memory, and anyone who can connect may operate any of them.

## Rules that must always hold
1. No inlet opens before the vacuum leak test has passed.
2. Automatic control opens a later inlet only after resin has reached it.
3. Resin drawn always equals the resin in the cloth, hoses and traps, in whole units.
4. Resin is drawn only through an open inlet, leaves only through an open vent, and none moves once it has set.
5. Every dry region that's cut off from every vent is reported, and no other is.
6. A command that's refused changes nothing.
7. Until the first inlet opens, a pass is the latest test's verdict on the bag as it is now.
8. Wet cloth stays wet.
9. Air gets into the bag no faster than its leaks' rates.

## Other rules
- A long `step` isn't one change. Other clients see it progress and may act partway, and steps that overlap add up.
- A `step` that's cut short, by a shutdown (`err stopping`) or the mold's removal (`err no_mold`), is the exception to rule 6: the seconds that it had run aren't undone. One whose client disconnects runs to its end.
- Replies to requests that are sent together may come together, so one can wait for a long `step` that was sent after it.
- A paced mold advances once in each real second. If the server can't keep up, it runs slowly and doesn't catch up later.
- After a failed test, automatic control waits. It tests again when the bag is punctured or patched, or an operator sends `test`.
- When automatic control takes over, it closes any inlet that resin hasn't reached, and reopens any vent whose trap is empty. If some cloth is already wet, the first inlet waits for resin like the others.
- Automatic control never opens an inlet on a piece of cloth that resin can't reach. A piece with no vent fails the leak test.
- Cells that touch only at a corner pass neither resin nor air, and a vent whose cell is wet draws no air.
- A leak's rate is the same in a region of any size. A second `leak` in the same cell replaces its rate, and voids a test only if the rate is different.
- The pump holds a leaking region short of a full vacuum by five minutes' worth of its leaks. After a puncture, the pressure rises to that at the leaks' own rate.
- Once the resin has set, valves and leaks can't be changed, and only the clock moves.
- The pot never runs out, a trap never fills, and every hose holds half a liter.
- A mold's inlets, vents and sensors all have different names, but may share a cell.
- When memory is short, `create` gets `err full`. Changing a very large mold may then end the connection, and leaves the mold as it was.
- Blank lines are ignored. A request's line is at most 2,048 bytes, and a layout at most 1,024 lines and 128 KiB.
