# Notes

## Open questions about the spec
- **What makes a guess harmful?** SPEC.md doesn't say. Here, a guess is harmful if it's still unused and taking up room in a cache set when the program misses a line of that set that it would have hit with no guessing. A wrong guess that only delays a real request on the bus is unused, and the delay is reported in cycles.
- **What if a guess does harm, and is used afterwards?** It may have only one outcome, so the first one stands.
- **When is a guess issued?** When it starts on the bus. One that never gets that far is reported as dropped, and has no outcome.

## Rules that must always hold
1. A guess never faults or touches a device.
2. Guessing never changes a program's result.
3. A waiting real request always goes ahead of a waiting guess.
4. Every issued guess is counted in exactly one outcome, for the load that made it.
5. A line that's already on its way isn't requested again.
6. A load whose guesses crowd out useful data backs off.
7. The cycles reported for "without guesses" are what the program really takes with guessing off.
