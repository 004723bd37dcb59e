# A dish chasing satellites
This is a library for C that simulates a ground antenna as it follows satellite passes. A dish can turn only so far before its cables bind, an overhead pass can outrun its motors, and wind can bend it or send it to shelter. A ground station's scheduler can use the library to learn how much of a pass it will really get.

You give it the mount's limits, the satellite's predicted directions and the wind. It plans which way to turn, and then steps both axes 100 times a second, with acceleration limits, slack in the gears and a frame that bends. It returns the pointing error, the intervals in which the signal was lost and why, and the retreats to the storm position. It doesn't work out orbits or drive real hardware.

## Try it
You need Stet and a C compiler. From the top of the project, build the library and a small scheduler, and run that:

    stet release dish.stet --lib c -o out
    cc -O2 -iquote out examples/station.c out/dish_rt.c out/dish_try.c out/libdish.a -pthread -lm -o out/station
    out/station

The scheduler books five passes. It then tries two of them again on a dish that may *tip*, which means that it can lean back past the zenith. It prints:

    Low in the east: tracked 531 of 531 s
      starts on turn 0 and fits, with up to 155 degrees of cable twist
      at most 0.029 degrees off while tracking
    Across the north: tracked 565 of 565 s
      starts on turn -1 and fits, with up to 74 degrees of cable twist
      at most 0.019 degrees off while tracking
    Nearly overhead: tracked 563 of 589 s
      starts on turn -1 and fits, with up to 180 degrees of cable twist
      at most 0.033 degrees off while tracking
      lost from 291 to 317 s: outrun
    Across the south: tracked 508 of 565 s
      starts on turn 0 and can't fit, with up to 171 degrees of cable twist
      at most 0.035 degrees off while tracking
      lost from 268 to 325 s: unwinding the cables
    Through a squall: tracked 377 of 531 s
      starts on turn -1 and fits, with up to 85 degrees of cable twist
      at most 0.146 degrees off while tracking
      lost from 164 to 179 s: flexing
      lost from 179 to 295 s: sheltering from a storm
      lost from 295 to 318 s: slewing to the satellite
      retreated from 179 to 295 s, and was stowed at 202 s
    Nearly overhead, if it may tip: tracked 577 of 589 s
      starts tipped on turn -1 and fits, with up to 31 degrees of cable twist
      crosses the zenith from 291 to 300 s
      at most 0.082 degrees off while tracking
      lost from 291 to 303 s: crossing the zenith
    Across the south, if it may tip: tracked 565 of 565 s
      starts tipped on turn -1 and fits, with up to 74 degrees of cable twist
      at most 0.033 degrees off while tracking

## Call it
Start from [examples/station.c](examples/station.c). The build writes out/dish.h, which describes every field and its range. Angles are in millidegrees, wind is in millimeters a second, and each list has one item for each second.

| Function | What it does |
|-|-|
| `dish_Dish_new(&mount, &start)` | Makes a dish, or says what's wrong with the mount. |
| `dish_Dish_follow(&dish, lead_in, pass, winds)` | Turns toward the pass during the lead-in, follows it, and returns a report. Free that with `dish_drop_Report`. |
| `dish_Dish_plan(&dish, pass)` | Returns the plan, without moving the dish. Free that with `dish_drop_Plan`. |
| `dish_Dish_position`, `dish_Dish_cable_twist`, `dish_Dish_is_sheltering` | Say how the dish stands now. |

The dish carries on from where the last call left it, so `lead_in` is the wind from then until the pass begins, and `winds` is the wind during the pass. A day-long pass takes one or two seconds to simulate.

The ranges of your numbers are checked on every call. A number that's out of its range, or a `winds` that isn't as long as `pass`, ends the program. To get a status instead, with the dish unmoved, call the `dish_try_` form, as the example does.

### Two warnings
**A `max_bend` that's set too low hides what the wind would cost.** The frame bends no further than that, however hard it blows, so seconds that a real dish would lose are reported as tracked.

**A refused call that was given a heap frees everything in that heap.** Every report and plan that was made with it then points into freed memory, so don't read or drop them. Every later call with that heap is refused too, with `dish_HEAP_LOST`. The dish itself is unharmed, and carries on with a new heap or none. Pass `NULL` for the heap, as the example does, and a refused call leaves your earlier reports and plans safe.

## Why a second is lost
Each second is tracked, or lost for one of these reasons:

| Reason | Meaning |
|-|-|
| `storm` | The dish was in its storm position, or on the way there. |
| `travel_limit` | The satellite was past a limit on this turn, or a motor had to brake for one. While the dish is still on its way, a limit is blamed only if it would keep the beam off the satellite anyway. |
| `unwinding` | The dish was going the long way round to free its cables, or hadn't reached the satellite since. |
| `slewing` | The dish hadn't reached the satellite yet, at the start or after a storm. |
| `outrun` | The motors couldn't keep up, as in an overhead pass. |
| `gear_slack` | The slack in the gears left the beam off the satellite. |
| `flexing` | Wind or a jolt bent the beam off the satellite. |
| `crossing` | The dish was crossing between upright and tipped, or hadn't reached the satellite since. |

## Between passes
To hand over idle time, call `dish_Dish_follow` with its wind as the `lead_in`, and leave `pass` and `winds` empty. You can split that time into any pieces that you like. The dish rests where the last pass left it, or in its storm position if it has sheltered or parked since.

Set the mount's `park_delay` to have an idle dish park in its storm position. From straight up, it can reach a pass at short notice sooner than from the far horizon. The dish rests for that many seconds, counted over all the calls since its last pass or since it was made, and sets off in the next. Zero means that it never parks.

A call that has a pass takes the dish from wherever it has got to, and doesn't park it, however long its lead-in is. Parking isn't a retreat, so there's no calm to wait for.

## How a pass is planned
The plan has each second's aim in `azimuths` and `elevations`. Its azimuths aren't wrapped, so 370 degrees points the same way as 10, on the next *turn* of the cables. To *unwind* is to go the long way round to another turn during the pass.

The dish has two *poses*, upright and tipped. A tipped dish's azimuth is 180 degrees further round than the satellite's, and its elevation is 180 less the satellite's. Set the mount's `may_tip` to allow that. Its elevation's motor then has to be able to go to both sides of 90 degrees. In an overhead pass, the dish may *cross* from one pose to the other instead of swinging round. The plan says whether it `starts_tipped`, and when any `crossing` comes.

A route *fits* if its azimuth stays inside the limits without unwinding, and, if it tips, its elevation can reach the satellite in every second in which it could upright. It can still lose seconds, or even the whole pass, next to a limit or beyond the elevation's reach.

Of the routes that fit, the plan takes the one that *expects to lose* the fewest seconds. That goes by the estimate in [NOTES.md](NOTES.md), and the simulation may lose more. If no route fits, `fits` is false. The dish then keeps one pose, and waits at a limit or unwinds, whichever it expects to lose fewer seconds.

## Known limits
- **The plan ignores the wind.** The dish may unwind to save seconds that a storm then takes anyway.
- **The plan ignores the length of the lead-in.** It may choose a turn or a pose that's far from where the dish stands, so allow time to get there. It tips to gain a fit, however little staying upright would lose. If you split a pass into two calls, the dish may leave the satellite to change its pose.
- **If nothing fits, the plan ignores being outrun.** The dish may wait at a limit that's far from where the satellite comes back, and a mount with more travel can lose more.
- **A pass that only just fits is never unwound.** Each motor stops a little short of its limits, so the dish can lose every second that the satellite spends that close to one.
- **The dish doesn't tip just to reach an elevation.** A pass that fits upright can be lost below the elevation's limit, though a tipped dish could have reached it.
- **A pass has one chance to cross.** That's the first second in which its azimuth outruns the motor, so a bad prediction can use it up. A slower pass gets none, and two passes in one call have only one between them.
- **The plan makes only a rough allowance for the beam.** If nothing fits, it counts an azimuth as in reach up to the half beamwidth past where the motor may go. The beam covers more azimuth higher up, so the dish may unwind where waiting would have kept the signal. An elevation that's past where the motor may go counts as out of reach, even if the beam would cover it. Slack can also leave the beam short, in seconds that the plan expected to track.
- **A higher top speed can lose more.** The estimate allows each turn the time to reach top speed, needed or not, so the plan may pass up a crossing or an unwind that would have paid.
- **Two unwinds while the satellite is out of reach can both be thought free,** even if there's only time for one.
- **Parking can cost a pass at short notice,** if that begins near where the last one ended.

## What's proved
### The mount
- **The dish never passes its travel limits,** at any step, upright, tipped or crossing, counting its slack and its bend. The model takes the mount's `max_bend` on trust, and bends the frame no further.
- **No step of a motor exceeds the mount's speed or acceleration,** even to stop at a limit. Each second is exactly 100 steps, in the lead-in too. So two positions that are reported a second apart differ by no more than the top speed, the slack and the bend allow.
- **Every mount is accepted** if it has room for its slack and bend, its start and storm position are inside its limits, its calm wind is below its retreat wind, and, if it may tip, its elevation's motor can go to both sides of 90 degrees. No other is.

### The plan
- **If any start lets the whole pass fit, the plan fits,** and its `fits` is true just then. For a mount that may tip, that includes tipped starts, and the crossings that are allowed below.
- **Outside a crossing, the plan points at the satellite.** One that doesn't fit keeps one pose throughout.
- **A plan crosses at most once,** starting in the first second in which the satellite's azimuth moves faster than the motor can. So a slower pass never crosses, even if that would make it fit. A crossing moves both aims evenly, and lasts the fewest seconds that the motors need by the rule in NOTES.md.
- **The dish tips only if its mount may, and only to gain a fit or to expect fewer lost seconds.** Otherwise its plan is that of a dish that may not tip. That their reports match is only tested.
- **The plan expects to lose no more seconds than any other route that fits.** Of routes that tip and tie, it takes one that doesn't cross, and then an upright start.
- **If none fits, the plan expects to lose no more seconds than any route that keeps one pose,** upright or, if the mount may tip, tipped. That's of routes that stay within three turns of north. Of those that tie, it takes an upright one, and then one with the fewest unwinds.

### The report
- **Each second is counted once,** as tracked or in one lost interval that has its reason. That the reason is the right one is only tested, except for `storm`.
- **A second is tracked only if none of its 100 steps leaves the satellite outside the beam.** Its pointing error is that of its worst step, and outside a retreat it's tracked exactly if that's within the half beamwidth. Each second's path runs from its predicted direction to the next, even across an unwind or a crossing. The trigonometry that measures a step's error is only tested, and so is the fact that it never gives a NaN.
- **A second with a storm wind is always lost to the storm.** None is if the dish wasn't already sheltering and no storm wind blows.
- **The retreats in a report are just the seconds that were spent sheltering,** in the lead-in and the pass. `stowed_at` is the first of a retreat's seconds to end with the motors at rest in the storm position. That a retreat ends once the calm has lasted is only tested.

### Where the dish goes
These rules say where the motors are aimed. That they get there is proved only for a retreat. That they keep up with a pass, reach its start, come to rest or finish parking is only tested.

- **At every step of a retreat, the motors are aimed at the storm position.** Otherwise they're aimed at the plan's start in a lead-in, and along the plan in a pass. So parking never takes the dish off either. How the aim moves in the second before an unwind, and in the last second of a pass, is only tested.
- **If a retreat lasts long enough, the motors come to rest in the storm position, and stay there until it ends.** If it's next to a limit, they stop as near to it as they can go. The dish can still be off by its slack and bend. However an axis was moving, it needs at most the time to cover the distance at top speed, plus 3.5 times the time to reach that speed, plus one second, with each rounded up.
- **With no pass, the motors are aimed at one resting place,** unless the dish is sheltering. That's where they stood when the last pass ended, or the storm position if the dish was sheltering then, or has sheltered or parked since. That a new dish rests where it started is only tested.
- **The dish sets off to park in the first idle second after its park delay,** counted since its last pass or since it was made, and no sooner. With a delay of zero it never does.
- **Parking is never reported as a retreat, and never loses a second to `storm`.** When the dish shelters depends only on the wind and the mount's storm settings.
- **It makes no difference how time with no pass is split into calls.** The dish ends up in just the same state, and the next pass gets just the same report. A call with no seconds changes nothing.

The proofs about each step go by [src/replay.stet](src/replay.stet), which says what drives the motors in each second. It uses the library's own gears, frame and wind, so they don't show that those are right.

## What's only tested
The physics is tested against formulas, and not against a real antenna.

These are tested on mounts, passes and weather that are drawn at random:
- The pointing error agrees with the reported position, by other formulas.
- The motors keep up with a gentle pass.
- A dish gives up no signal if it has time to unwind while a slow satellite is out of reach, or could keep the signal by waiting at a limit.
- A dish that may tip tracks a slow pass that doesn't fit as well as it would in either pose, give or take 2 seconds.
- A loss is put down to a limit, to slewing or to being outrun when it should be, after an unwind too.
- A dish at rest stows in the second that the ideal slew ends in, give or take 0.05 seconds. A retreat ends once the calm has lasted.
- A dish with no pass comes to rest in its resting place. One that parks gives the same report of a pass as one that was sent there by hand.
- A frame of any stiffness settles as a damped spring does, and wind bends a tipped dish as it does an upright one.

These are tested against a search of every route for a short pass:
- A tie between upright plans goes to the nearest start, and then to unwinding now.
- A tie between plans that tip goes to the nearest start. If they fit, it then goes to the lower turn.

These are tested by examples:
- The slack, the bend and the twist have the right sizes.
- A loss is put down to unwinding, a crossing, the slack or the bend when it should be.
- The aim carries on at the satellite's rate in the last second of a pass.
- The plan's estimate of a single unwind matches what the dish loses, and the quicker of two free unwinds is taken.
- An upright dish that's as near to either of two turns takes the lower.
- A mount is refused for the right reason.
- The calls work from C.

## Work on it
Run `stet prove --thorough` and then `stet test --thorough --scripts` to check a change. [NOTES.md](NOTES.md) has the rules that must always hold, and the model's finer rules.

| Where | What's there |
|-|-|
| dish.stet | The calls, and what's claimed of them. |
| dish_stages.stet | The idle time, the lead-in and the pass, a second at a time. |
| src/tipping.stet, src/crossing.stet | The choice of pose. |
| src/route.stet | The choice of turns. |
| src/estimate.stet | What a route expects to lose. |
| src/plan.stet, src/course.stet | What a plan holds, and how one is put together. |
| src/pedestal.stet, src/drive.stet, src/motor.stet | The physics. |
| src/blame.stet, src/storm.stet, src/rest.stet | Why a second was lost, when the dish shelters, and where it rests. |
| tests/ | Tests of the whole dish, by subject. tests/support/ has the mounts, passes and weather that all tests share. |
| test/ | The tests that call the library from C. |
