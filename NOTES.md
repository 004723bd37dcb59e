# Notes

## Open questions
None yet.

## Rules that must always hold
1. The dish never passes its travel limits, even with the slack in its gears and the bend in its frame.
2. No motor goes faster, or changes speed faster, than the mount allows, even to stop at a limit.
3. If a starting turn lets the whole pass fit without unwinding, one such turn is chosen.
4. Each second of a pass is counted once, as tracked or as lost for a named reason.
5. A second is called tracked only if the satellite stayed in the beam for all of it.
6. The dish never tracks in a storm wind. It heads for its storm position.
