# Notes

## Open questions
None.

## Rules that must always hold
1. The dish never passes its travel limits, whether it's upright, tipped or crossing, even with the slack in its gears and the bend in its frame.
2. No motor goes faster, or changes speed faster, than the mount allows, even to stop at a limit.
3. If any start lets the whole pass fit without unwinding, the plan fits. For a mount that may tip, that includes tipped starts and routes that cross.
4. Each second of a pass is counted once, as tracked or as lost for a named reason.
5. A second is called tracked only if the satellite was in the beam at each of its 100 steps, in a crossing too.
6. The dish never tracks in a storm wind. It heads for its storm position.
7. The plan expects to lose no more seconds than any other route that it may take, by the estimate below.
8. However time with no pass is split into calls, the dish ends up in just the same state, and the next pass gets just the same report.
9. The dish tips only if its mount may, and only to gain a fit or to expect fewer lost seconds. Otherwise its plan and report are just those of a dish that may not tip.
10. With a park delay of zero, the dish never parks.
11. Parking never takes the dish off a pass or its lead-in.
12. Parking is never reported as a retreat, and never loses a second to `storm`.

## Other rules
- The travel limits bind the dish itself. So each motor stops short of its limits by half of its slack plus `max_bend`, and a pass that fits can still lose seconds that close to a limit.
- A pass that fits is never unwound, however much it loses near a limit, and even if an unwind would be free.
- A dish whose mount may not tip follows every pass upright, even if its elevation goes past 90 degrees. It swings round in azimuth, and may be outrun.
- An upright route fits if each of its azimuths is inside the limits, and the dish can take the short way from each to the next. A step of exactly 180 degrees may go either way. Elevation plays no part in this.
- Among turns that fit, the plan takes the one with the fewest seconds in which the satellite is within the elevation's reach and past the azimuth's. Of those that tie, it takes the one that starts nearest to the dish. It doesn't consider the wind, how long the lead-in is, or the room that a motor needs to brake.
- If no turn fits, the plan unwinds or waits at a limit, whichever it expects to lose fewer seconds. Waiting loses each second in which the satellite is within the elevation's reach, and the planned azimuth is more than the half beamwidth past where the motor may go.
- For an unwind, the satellite is out of reach in a second if its elevation is beyond where the motor may go, or its azimuth is more than the half beamwidth beyond that on every turn.
- An unwind begins in the first second whose planned azimuth is on the new turn. It takes the time to turn at top speed and the time to start and stop, each rounded up. It's charged that time, less the seconds in a row that the satellite is out of reach from the one in which it begins. Only seconds of the pass are taken off, and the charge is never below zero. Two unwinds in one spell out of reach each have it taken off, so a plan may expect to lose less than it will.
- Of routes that expect to lose the same, the plan takes the one with the fewest unwinds, and of those the one that starts nearest to the dish, or on the lower turn if two are as near. If it's then all the same to unwind now or later, it unwinds now. Of unwinds that it could begin now, it takes the one that's charged most, and then the quickest.
- A direction is for the start of its second. The satellite flies straight to the next one, and in the last second it carries on at the rate of the one before.
- A lost second is blamed on the largest of three errors at its worst step: the motors' lag, the slack and the bend.
- A limit is to blame for the motors' lag if an aim is past it, or a motor has to brake for it. But until they've reached the satellite, it isn't at a step where they're more than the half beamwidth off it, and wouldn't be if each stood as near to its aim as it may go.
- Unless a limit is to blame, the motors' lag is called `slewing` at the start and after a storm, `unwinding` after an unwind, `crossing` during and after a crossing, and `outrun` once they've reached the satellite. They've reached it once they start a second on the planned turn, pointing within the half beamwidth of it, and gain nothing on it in that second.
- An unwind or a crossing can throw a motor past the satellite. So after one, the motors have reached it only if each also ends that second within the half beamwidth of its own aim.
- The motors don't correct for slack or bend. A gear stays still until its motor has taken up the slack, even in wind.
- Wind bends the frame by the square of its speed, and by the cosine of the elevation. The azimuth feels the part that's across the dish, and the elevation the part that's along it. Past 90 degrees, up or down, it pushes any dish the same way across the sky as it would upright.
- A frame above 32 Hz rings too fast for the steps to show. It's shown ringing more slowly, and settling about as soon as it really would.
- Cable twist is measured from the middle of the azimuth's travel. It puts no load on the motor.
- A retreat starts in the first second whose wind is at least `retreat_wind`. It ends at the first calm second that follows `calm_seconds` calm ones in a row, even if the dish isn't stowed yet.
- A retreat that's under way when a call ends is in that call's report, and in the next one's too if it lasts into that call's first second.
- A start or a storm position that's on a travel limit is accepted, and the dish stands as near to it as its motors go.
- With no pass, the dish heads for its resting place and stays there. That's where its motors stood when the last pass ended, to a whole millidegree toward zero, or where they started if there has been none. So a dish that's moving as a pass ends brakes and comes back.
- The resting place becomes the storm position if the dish is sheltering when that pass ends, or shelters at any time afterwards. It stays so when the retreat ends, until the next call that has a pass.
- A call with no seconds at all changes nothing.

### Parking
- The dish is idle in each second of a call with no pass. Those seconds add up from call to call, since the last call that had a pass or since the dish was made. A lead-in isn't idle time, however long it is.
- Once the dish has been idle for its mount's park delay, its resting place is the storm position, from the next idle second until the next call that has a pass. That call takes the dish from wherever it has got to.
- Parking isn't sheltering, so there's no calm to wait for. A storm starts and ends a retreat in the same seconds whether or not the dish has parked.

### Tipping
- A mount that may tip is refused unless its elevation motor can go to both sides of 90 degrees. That's checked last.
- A tipped dish's azimuth is 180 degrees further round than the satellite's, on any turn, and its elevation is 180 less the satellite's. A tipped start's turn is counted after adding the 180. A route tips if it starts tipped, or crosses from either pose to the other, which it may do once.
- The fast second is the first in which the satellite's azimuth moves further than the top speed allows, the short way. A crossing can begin only there.
- A crossing lasts the fewest whole seconds in which both motors can get from their aim to where the satellite will then be, in the other pose. Each needs the time to turn at top speed and the time to start and stop, each rounded up, even if it has no way to go. If the pass has no direction that late, there's no crossing.
- In a crossing the azimuth goes the short way, or either way if that's exactly 180 degrees. Both aims move evenly, rounded toward where they began.
- A route that tips fits if it never unwinds, its azimuths are inside the limits, and the elevation motor can reach its aim in every second in which it could upright.
- One that fits is charged for seconds near an azimuth limit as an upright route is, going by the satellite's own elevation, and in a crossing too. A crossing is also charged twice its length.
- If there's a fast second, a route that fits and doesn't cross is charged its swing. That's the length that a crossing would have if it kept its pose. If there's no such length, it's the rest of the pass, counting the fast second.
- If any route fits, the plan is one that does. The upright plan, which is chosen by the rules above, stands unless a route that tips fits where it doesn't, or expects to lose fewer seconds.
- The choice to tip doesn't count the time that it takes to get there. So the dish tips to gain a fit, however little the upright plan would lose and however short the lead-in is.
- Of routes that tip and fit, the plan takes the one that expects to lose least. Ties go to one that doesn't cross, then to an upright start, then to the start that's nearest in azimuth, and then to the lower turn.
- If no route fits, the dish also weighs staying tipped for the whole pass, with no crossing. That route waits at limits and unwinds by the rules for an upright one that doesn't fit, going by its own aims for what's in reach. That's so even if only its elevation keeps it from fitting.
- To compare those two, each is also charged every second in which its elevation's aim is out of reach. The dish tips if that expects to lose fewer seconds, and stays upright on a tie. Either way, the plan says that it doesn't fit.
- The lead-in heads for the plan's first aim, in its pose.
- If the plan tips, motors that point at the satellite from the wrong pose haven't reached it.
- A storm that ends during a crossing is followed by `crossing`, and one that outlasts it by `slewing`.
- If the crossing ends as the last second begins, the aim carries on at the satellite's rate, and not the crossing's.
