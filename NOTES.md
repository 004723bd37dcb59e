# Notes

## Rules that must always hold
1. The dish never passes its travel limits, whether it's upright, tipped or crossing, even with the slack in its gears and the bend in its frame.
2. No motor goes faster, or changes speed faster, than the mount allows, even to stop at a limit.
3. If any start lets the whole pass fit without unwinding, the plan fits. For a mount that may tip, that includes tipped starts and routes that cross.
4. Each second of a pass is counted once, as tracked or as lost for a named reason.
5. A second is called tracked only if the satellite was in the beam at each of its 100 steps, in a crossing too.
6. The dish never tracks in a storm wind. It heads for its storm position.
7. The plan expects to lose no more seconds than any other route that it may take, by the estimate below.
8. However time with no pass is split into calls, the dish ends up in just the same state, and the next pass gets just the same report.
9. The dish tips only if its mount may, and only to gain a fit or to expect fewer lost seconds. Otherwise its plan and report are just those of a dish that may not tip.
10. The dish never parks if its park delay is zero. Parking never takes it off a pass or its lead-in, is never reported as a retreat, and never loses a second to `storm`.

## Other rules

### The mount
- A mount with several faults is refused for the first in this order: the azimuth's travel, the elevation's travel, the start, the storm position, the calm wind, and room to tip.
- Each motor stops short of its travel limits by half of its slack plus `max_bend`. Where it may go is its *reach*.
- A start or a storm position that's on a travel limit is accepted, and the dish stands as near to it as its motors go.
- The motors don't correct for slack or bend. A gear stays still until its motor has taken up the slack, even in wind.
- Wind bends the frame by the square of its speed, and by the cosine of the elevation. The azimuth feels the part that's across the dish, and the elevation the part that's along it. Past 90 degrees, up or down, it pushes any dish the same way across the sky as it would upright.
- A frame above 32 Hz rings too fast for the steps to show. It's shown ringing more slowly, and settling about as soon as it really would.
- Cable twist is measured from the middle of the azimuth's travel. It puts no load on the motor.

### Routes
- A direction is for the start of its second, and the satellite flies straight to the next one. In the last second it carries on at the rate of the one before. So does the aim, even if a crossing has just ended.
- A route unwinds wherever it doesn't take the short way from one azimuth to the next. A step of exactly 180 degrees may go either way. An unwind begins in the first second whose planned azimuth is on the new turn.
- A route tips if it starts tipped, or crosses from either pose to the other. A tipped start's turn is counted after adding the 180 degrees.
- A motor's *turning time* is the time to cover its distance at top speed and the time to start and stop, each rounded up, even if it has no way to go.
- The *fast second* is the first in which the satellite's azimuth moves further than the top speed allows, the short way. A crossing from there lasts the fewest whole seconds that cover each motor's turning time, from its aim to where the satellite will then be in the other pose. If the pass has no direction that late, there's no crossing.
- In a crossing the azimuth goes the short way, or either way if that's exactly 180 degrees. Both aims are rounded toward where they began.

### The estimate
The estimate doesn't count the room that a motor needs to brake. A route that fits expects to lose the sum of these:
- It loses each second in which the satellite's own elevation is in reach and the planned azimuth isn't, in either pose and in a crossing too.
- If it crosses, it loses twice the crossing's length.
- If there's a fast second and it doesn't cross, it loses its swing. That's the length that a crossing would have if it kept its pose. If there's no such length, it's the rest of the pass, counting the fast second.

If no route fits, each pose goes by its own aims for what's in reach. That's so even for a tipped route that only its elevation keeps from fitting. A route then expects to lose the sum of these:
- It loses each second in which its elevation's aim is out of reach, or its azimuth is more than the half beamwidth out of reach.
- Each unwind loses its turning time, less the seconds in a row, from the one in which it begins, that would be lost in that way on every turn. Only seconds of the pass are taken off, and an unwind never loses less than zero.

### Ties between routes
Of routes that expect to lose the same, the plan takes the one that wins the first of these that tells them apart:
1. It doesn't cross.
2. It starts upright.
3. It has fewer unwinds.
4. It starts nearer to the dish's azimuth.
5. It starts on the lower turn.
6. It unwinds now, and not later.
7. Of unwinds that could begin now, it takes the one that expects to lose most, and then the quickest.

### Blame
- A lost second outside a retreat is blamed on the largest of three errors at its worst step: the motors' lag, the slack and the bend.
- A limit is to blame for the motors' lag if an aim is past it, or a motor has to brake for it. But until they've reached the satellite, it isn't at a step where they're more than the half beamwidth off it, and wouldn't be if each stood as near to its aim as it may go.
- Otherwise the lag is `outrun` if they've reached the satellite. Until then it's named for what last took them off it. So a storm in an unwind is followed by `slewing`. A storm that ends during a crossing is followed by `crossing`, and one that outlasts it by `slewing`.
- The motors have reached the satellite once they start a second on the planned turn, pointing within the half beamwidth of it, and gain nothing on it in that second. If the plan tips, they also have to be in its pose. After an unwind or a crossing, each also has to end that second within the half beamwidth of its own aim.

### Storms and rest
- A retreat starts in the first second whose wind is at least `retreat_wind`. It ends at the first calm second that follows `calm_seconds` calm ones in a row, even if the dish isn't stowed yet.
- A retreat that's under way when a call ends is in that call's report, and in the next one's too if it lasts into that call's first second.
- The resting place that a pass leaves is where the motors then stood, to a whole millidegree toward zero. So a dish that's moving as a pass ends brakes and comes back. Once sheltering or parking has made it the storm position, it stays so until the next call that has a pass.
