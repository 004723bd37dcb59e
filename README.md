# A dish chasing satellites
A library for C that simulates a ground antenna as it follows satellite passes. You give it the mount's limits, the predicted directions and the wind. It chooses which turn of the cables to start on and whether to tip over the zenith, and steps both axes 100 times a second, with acceleration limits, slack in the gears and a frame that bends. It returns the pointing error, the intervals in which the signal was lost and why, and the retreats to the storm position.

## Try it
This builds the library, and a small scheduler that books five passes, and tries two of them again on a dish that may tip:

    stet release dish.stet --lib c -o out
    cc -O2 -iquote out examples/station.c out/dish_rt.c out/dish_try.c out/libdish.a -pthread -lm -o out/station
    out/station

Among them is one that the cables won't allow:

    Across the south: tracked 508 of 565 s
      starts on turn 0 and can't fit, with up to 171 degrees of cable twist
      at most 0.035 degrees off while tracking
      lost from 268 to 325 s: unwinding the cables

A dish that may tip follows all of that one, with its elevation past 90 degrees. In an overhead pass it crosses from one pose to the other, and loses 12 seconds where swinging round loses 26:

    Nearly overhead, if it may tip: tracked 577 of 589 s
      starts tipped on turn -1 and fits, with up to 31 degrees of cable twist
      crosses the zenith from 291 to 300 s
      at most 0.082 degrees off while tracking
      lost from 291 to 303 s: crossing the zenith
    Across the south, if it may tip: tracked 565 of 565 s
      starts tipped on turn -1 and fits, with up to 74 degrees of cable twist
      at most 0.033 degrees off while tracking

## Call it
Start from [examples/station.c](examples/station.c). out/dish.h describes every field and its range. Angles are in millidegrees, wind is in millimeters a second, and each list has one item for each second.

| Function | What it does |
|-|-|
| `dish_Dish_new(&mount, &start)` | Makes a dish, or says what's wrong with the mount. |
| `dish_Dish_follow(&dish, lead_in, pass, winds)` | Turns toward the pass during the lead-in, follows it, and returns a report. Free that with `dish_drop_Report`. |
| `dish_Dish_plan(&dish, pass)` | Only chooses the turns and the poses. Free the result with `dish_drop_Plan`. |
| `dish_Dish_position`, `dish_Dish_cable_twist`, `dish_Dish_is_sheltering` | Say how the dish stands now. |

The dish carries on from where the last call left it, so `lead_in` is the wind from then until the pass begins. To hand over idle time, in any pieces that you like, leave `pass` and `winds` empty. The dish then rests where the last pass left it, or in its storm position if it has sheltered or parked since.

If no route fits, the dish waits at a limit or unwinds, whichever it expects to lose fewer seconds. It then counts an azimuth as in reach if that's no more than the half beamwidth past where the motor may go. It makes no allowance for the elevation or the slack. The beam covers more azimuth higher up, so the dish may still unwind where waiting would have kept the signal. An elevation that's past where the motor may go counts as out of reach, even if the beam would cover it. And slack can leave the beam short, in seconds that the plan expected to track.

Set the mount's `park_delay` to have an idle dish park in its storm position. From straight up, it can reach a pass at short notice sooner than from the far horizon. The dish rests for that many seconds, counted over all the calls since its last pass or since it was made, and sets off in the next. Zero means that it never parks. A call that has a pass takes the dish from wherever it has got to, and doesn't park it, however long its lead-in is. Parking isn't a retreat, so there's no calm to wait for.

Set the mount's `may_tip` to let the dish tip. Its elevation's motor then has to be able to go to both sides of 90 degrees. A tipped dish's azimuth is 180 degrees further round than the satellite's, and its elevation is 180 less the satellite's. The plan has each second's aim in `azimuths` and `elevations`, and says whether it `starts_tipped` and when any `crossing` comes. The dish tips only to make a pass fit, or where it expects to lose fewer seconds. If no route fits, it stays in whichever pose expects to lose fewer, and `fits` is false. It may have further to go to its first aim, so allow for that in the lead-in.

A day-long pass takes about 1.5 seconds to simulate, or twice that if the dish is behind for most of it.

**A `max_bend` that's set too low hides what the wind would cost.** The frame bends no further than that, however hard it blows, so seconds that a real dish would lose are reported as tracked.

A number that's out of its range, or a `winds` that isn't as long as `pass`, ends the program. To get a status instead, with the dish unmoved, call the `dish_try_` form, as the example does.

**A refused call that was given a heap frees everything in that heap.** Every report and plan that was made with it then points into freed memory, so don't read or drop them. Every later call with that heap is refused too, with `dish_HEAP_LOST`. The dish itself is unharmed, and carries on with a new heap or none. Pass `NULL` for the heap, as the example does, and a refused call leaves your earlier reports and plans safe.

Each second is tracked, or lost for one of these reasons:

| Reason | Meaning |
|-|-|
| `storm` | The dish was in its storm position, or on the way there. |
| `travel_limit` | The satellite was past a limit on this turn, or a motor had to brake for one. While the dish is still on its way, a limit is blamed only if it would keep the beam off the satellite anyway. |
| `unwinding` | The dish was going the long way round to free its cables, or hadn't reached the satellite since. |
| `slewing` | The dish hadn't reached the satellite yet, at the start or after a storm. |
| `outrun` | The motors couldn't keep up, as in an overhead pass. |
| `gear_slack` | The slack in the gears left the beam off the satellite. |
| `flexing` | Wind or a jolt bent the beam off the satellite. |
| `crossing` | The dish was crossing between upright and tipped, or hadn't reached the satellite since. |

## What's proved
### The mount
- **The dish never passes its travel limits,** at any step, upright, tipped or crossing, counting its slack and its bend. The model takes the mount's `max_bend` on trust, and bends the frame no further.
- **No step of a motor exceeds the mount's speed or acceleration,** even to stop at a limit. Each second is exactly 100 steps, in the lead-in too. So two positions that are reported a second apart differ by no more than the top speed, the slack and the bend allow.
- **Every mount is accepted** if it has room for its slack and bend, its start and storm position are inside its limits, its calm wind is below its retreat wind, and, if it may tip, its elevation's motor can go to both sides of 90 degrees. No other is.

### The plan
A route *fits* if its azimuth stays inside the limits without unwinding, and, if it tips, its elevation can reach the satellite in every second in which it could upright. It can still lose seconds, or even the whole pass, next to a limit or beyond the elevation's reach. What a route *expects to lose* is the estimate in NOTES.md, and the simulation may lose more.

- **If any start lets the whole pass fit, the plan fits,** and its `fits` is true just then. For a mount that may tip, that includes tipped starts, and the crossings that are allowed below.
- **Outside a crossing, the plan points at the satellite.** One that doesn't fit keeps one pose throughout.
- **A plan crosses at most once,** starting in the first second in which the satellite's azimuth moves faster than the motor can. So a slower pass never crosses, even if that would make it fit. A crossing moves both aims evenly, and lasts the fewest seconds that the motors need by the rule in NOTES.md.
- **The dish tips only if its mount may, and only to gain a fit or to expect fewer lost seconds.** Otherwise its plan is that of a dish that may not tip. That their reports match is only tested.
- **The plan expects to lose no more seconds than any other route that fits.** Of routes that tip and tie, it takes one that doesn't cross, and then an upright start.
- **If none fits, the plan expects to lose no more seconds than any route that keeps one pose,** upright or, if the mount may tip, tipped. That's of routes that stay within three turns of north. Of those that tie, it takes an upright one, and then one with the fewest unwinds.

### The report
- **Each second is counted once,** as tracked or in one lost interval that has its reason. That the reason is the right one is only tested, except for `storm`.
- **A second is tracked only if none of its 100 steps leaves the satellite outside the beam.** Its pointing error is that of its worst step, and outside a retreat it's tracked exactly if that's within the half beamwidth. Each second's path runs from its predicted direction to the next, even across an unwind or a crossing. The trigonometry that measures a step's error is only tested, and so is the fact that it never gives a NaN.
- **A second with a storm wind is always lost to the storm.** None is if the dish wasn't already sheltering and no storm wind blows.
- **The retreats in a report are just the seconds that were spent sheltering,** in the lead-in and the pass. `stowed_at` is the first of a retreat's seconds to end with the motors at rest in the storm position. That a retreat ends once the calm has lasted is only tested.

### Where the dish goes
These rules say where the motors are aimed. That they get there is proved only for a retreat. That they keep up with a pass, reach its start, come to rest or finish parking is only tested.

- **At every step of a retreat, the motors are aimed at the storm position.** Otherwise they're aimed at the plan's start in a lead-in, and along the plan in a pass. So parking never takes the dish off either. How the aim moves in the second before an unwind, and in the last second of a pass, is only tested.
- **If a retreat lasts long enough, the motors come to rest in the storm position, and stay there until it ends.** If it's next to a limit, they stop as near to it as they can go. The dish can still be off by its slack and bend. However an axis was moving, it needs at most the time to cover the distance at top speed, plus 3.5 times the time to reach that speed, plus one second, with each rounded up.
- **With no pass, the motors are aimed at one resting place,** unless the dish is sheltering. That's where they stood when the last pass ended, or the storm position if the dish was sheltering then, or has sheltered or parked since. That a new dish rests where it started is only tested.
- **The dish sets off to park in the first idle second after its park delay,** counted since its last pass or since it was made, and no sooner. With a delay of zero it never does.
- **Parking is never reported as a retreat, and never loses a second to `storm`.** When the dish shelters depends only on the wind and the mount's storm settings.
- **It makes no difference how time with no pass is split into calls.** The dish ends up in just the same state, and the next pass gets just the same report. A call with no seconds changes nothing.

The proofs about each step go by [src/replay.stet](src/replay.stet), which says what drives the motors in each second. It uses the library's own gears, frame and wind, so they don't show that those are right.

## What's only tested
- **On drawn mounts, passes and weather:** that the pointing error agrees with the reported position, by other formulas; that the motors keep up with a gentle pass; that a dish with time to unwind while a slow satellite is out of reach gives up no signal, and nor does one that could keep it by waiting at a limit; that a dish that may tip tracks a slow pass that doesn't fit as well as it would in either pose, give or take 2 s; that a dish at rest stows in the second that the ideal slew ends in, give or take 0.05 s; when a retreat ends; where a dish with no pass comes to rest; that a dish that parks gives the same report of a pass as one that was sent there by hand; that a frame of any stiffness settles as a damped spring does; and when a loss is put down to a limit, to slewing or to being outrun, after an unwind too; and that wind bends a tipped dish as it does an upright one.
- **Against a search of every route for a short pass:** that a tie between plans goes to the nearest start, and then to unwinding now; that a tie between plans that tip goes to the nearest start; and, if they fit, that it then goes to the lower turn.
- **By examples:** the sizes of the slack, bend and twist; when a loss is put down to unwinding, a crossing, the slack or the bend; how the aim carries on in the last second of a pass; that the plan's estimate of a single unwind matches what the dish loses; that the quicker of two free unwinds is taken; and the calls from C.

The ranges of your numbers are checked on every call.

The physics is tested against formulas, and not against a real antenna. [NOTES.md](NOTES.md) has the model's rules and its open questions.
