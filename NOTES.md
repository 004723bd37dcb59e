# Notes

## Open questions
- **Should two unwinds share one spell out of reach?** Each has the spell's seconds taken off in full, as the owner's rule says. So a plan that has to go back two turns may do it as two unwinds a second apart, and expect to lose less than it will. With 760 degrees of travel and a spell of 63 seconds, one plan expected both to be free, and was still unwinding about 40 seconds after the spell.

## Rules that must always hold
1. The dish never passes its travel limits, even with the slack in its gears and the bend in its frame.
2. No motor goes faster, or changes speed faster, than the mount allows, even to stop at a limit.
3. If a starting turn lets the whole pass fit without unwinding, one such turn is chosen.
4. Each second of a pass is counted once, as tracked or as lost for a named reason.
5. A second is called tracked only if the satellite was in the beam at each of its 100 steps.
6. The dish never tracks in a storm wind. It heads for its storm position.
7. The plan expects to lose no more seconds than any other route that it may take, by the estimate below.
8. However time with no pass is split into calls, the dish ends up in just the same state, and the next pass gets just the same report.

## Other rules
- The travel limits bind the dish itself. So each motor stops short of its limits by half of its slack plus `max_bend`, and a pass that fits can still lose seconds that close to a limit.
- A pass that fits is never unwound, however much it loses near a limit, and even if an unwind would be free.
- The dish doesn't tip over the zenith, even if its elevation goes past 90 degrees. It swings round in azimuth, and may be outrun.
- A pass fits if each of its azimuths is inside the limits, and the dish can take the short way from each to the next. A step of exactly 180 degrees may go either way. Elevation plays no part in this.
- Among turns that fit, the plan takes the one with the fewest seconds in which the satellite is within the elevation's reach and past the azimuth's. Of those that tie, it takes the one that starts nearest to the dish. It doesn't consider the wind, how long the lead-in is, or the room that a motor needs to brake.
- If no turn fits, the plan unwinds or waits at a limit, whichever it expects to lose fewer seconds. Waiting loses each second in which the satellite is within the elevation's reach and past the azimuth's.
- The satellite is out of reach in a second if its elevation is beyond where the motor may go, or its azimuth is beyond that on every turn.
- An unwind begins in the first second whose planned azimuth is on the new turn. It takes the time to turn at top speed and the time to start and stop, each rounded up. It's charged that time, less the seconds in a row that the satellite is out of reach from the one in which it begins. Only seconds of the pass are taken off, and the charge is never below zero.
- Of routes that expect to lose the same, the plan takes the one with the fewest unwinds, and of those the one that starts nearest to the dish, or on the lower turn if two are as near. If it's then all the same to unwind now or later, it unwinds now. Of unwinds that it could begin now, it takes the one that's charged most, and then the quickest.
- A direction is for the start of its second. The satellite flies straight to the next one, and in the last second it carries on at the rate of the one before.
- A lost second is blamed on the largest of three errors at its worst step: the motors' lag, the slack and the bend.
- Unless a limit is to blame, the motors' lag is called `slewing` at the start and after a storm, `unwinding` after an unwind, and `outrun` once they've reached the satellite. They've reached it once they start a second on the planned turn, pointing within the half beamwidth of it, and gain nothing on it in that second.
- The motors don't correct for slack or bend. A gear stays still until its motor has taken up the slack, even in wind.
- Wind bends the frame by the square of its speed, and by the cosine of the elevation. The azimuth feels the part that's across the dish, and the elevation the part that's along it.
- A frame above 32 Hz rings too fast for the steps to show. It's shown ringing more slowly, and settling about as soon as it really would.
- Cable twist is measured from the middle of the azimuth's travel. It puts no load on the motor.
- A retreat starts in the first second whose wind is at least `retreat_wind`. It ends at the first calm second that follows `calm_seconds` calm ones in a row, even if the dish isn't stowed yet.
- A retreat that's under way when a call ends is in that call's report, and in the next one's too if it lasts into that call's first second.
- A start or a storm position that's on a travel limit is accepted, and the dish stands as near to it as its motors go.
- With no pass, the dish heads for its resting place and stays there. That's where its motors stood when the last pass ended, to a whole millidegree toward zero, or where they started if there has been none. So a dish that's moving as a pass ends brakes and comes back.
- The resting place becomes the storm position if the dish is sheltering when that pass ends, or shelters at any time afterwards. It stays so when the retreat ends, until the next call that has a pass.
- A call with no seconds at all changes nothing.
