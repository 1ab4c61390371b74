# Notes

## Open questions about the spec
- **Is a well's minimum injection itself allowed?** The spec says "above", so it isn't: a well with a minimum of 20,000 Sm3/d and steps of 5,000 gets 25,000 or more. A well with no gas is therefore always shut, even one that could flow by itself.
- **May a cutback open a valve?** Here it may not, though opening one could sometimes save more oil. To plan afresh for a long outage, take the compressor out of the file.
- **Are there production chokes?** The spec names none, so water is held down only by giving wells less gas or shutting them.

## Rules that must always hold
1. Gas is allotted in whole valve steps, and never totals more than the compressors can give.
2. A well is either shut, with no gas and no flow, or gets more than its minimum injection and no more than its maximum.
3. Every open well is at a stable flowing point: its reservoir supplies what its tubing lifts against the back pressure of all the other wells, and it comes back if its rate is disturbed.
4. No plan exceeds the water handling limit, and nor does any stage of a cutback.
5. A cutback only turns valves down, and ends within what the remaining compressors can give.
6. The plan gives the most oil that the search can find under those rules.
