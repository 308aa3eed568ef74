# Notes

## Open questions about the spec
- **Does time pass by itself?** The spec doesn't say. A mold's clock stands still until a caller steps it or gives it a pace, so that a run can be repeated exactly.
- **Does a passed leak test stay good?** Not if the bag is punctured or patched before the first inlet opens: the mold then needs a new test. After that it can't be tested again, so the pass stands.
- **May an operator open an inlet too soon?** Yes. The spec only holds automatic control to the front, and the dry island is what there is to learn from.
- **Is a region whose only vents are closed cut off?** Yes, until one of them opens again.
- **Must molds outlive the server, or belong to someone?** The spec asks for neither. They're kept in memory, and anyone who can connect may operate any of them.

## Rules that must always hold
1. No inlet opens before the vacuum leak test has passed.
2. Automatic control opens a later inlet only after resin has reached it.
3. Resin drawn always equals the resin in the cloth, hoses and traps, in whole units.
4. Resin is drawn only through an open inlet, and none moves once it has set.
5. Every dry region that's cut off from every vent is reported, and no other is.
6. A command that's refused changes nothing.
