# Reviews

## 2027-01-07, of aa444db
**No bug found.** Angles here are in degrees.

### What was tried
All of it went through the released C library.

- The ticket's six cases, and the example in README.md.
- 58,000 mounts made of edge values, with five calls each. None panicked, gave a NaN, passed a limit or miscounted a second. The retreats matched a separate model, and idle time left the dish in the same place when it came a second at a time.
- 5,000 low-orbit passes on drawn mounts, looking for a wrong error or reason, or for tipping that loses more than staying upright. At worst it lost 2 s more. Another 2,000 gave the same losses when mirrored, or with the travel a whole turn lower.
- Passes through and near the zenith, a start in the wrong pose, and the bend from wind and from acceleration against formulas. Writing north as 0 or as 360 changed the route or a reason on a few odd passes, but never how many seconds were tracked.
- Numbers out of range (refused, with the dish unmoved), dishes on four threads, and 120,000 calls with no growth in memory. A day-long pass took 1.1 to 1.6 s, and ten days took ten times that.

### Gaps, for the owner to decide
Each follows the rules in README.md and NOTES.md, but could hurt a user. Unless it says otherwise, the mount is rigid, may tip, and has a half beamwidth of 0.15. Its azimuth goes from 0 to 360 at 6 a second, and its elevation from 0 to 180 at 3, and both gain 3 a second per second. An *orbit (b, d)* is a pass as in examples/station.c, with a nearest bearing of b and an offset of d km.

1. **A route that tips has to fit in every second, so a whole pass can be lost.** With an azimuth of -90 to 90, orbit (180, 600) from horizon to horizon is tracked tipped for all 713 s. If the elevation ends at 179, the dish stays upright and tracks none, though only the lowest degree is out of its reach. With the elevation to 180, orbit (160, 600) gets 53 of 565 s. Leave out its first 52 s, and the other 513 are all tracked.
2. **A crossing needs a fast second, so a slow satellite gets none.** With an azimuth of -90 to 90, take a satellite that goes from 10 north of the zenith to 10 south, passing 0.2 to its east. At 0.05 a second, the dish crosses and tracks 391 of 400 s. At 0.01, the plan says that it can't fit, and tracks 1,014 of 2,000.
3. **The dish never tips to reach an elevation.** With an elevation of 15 to 180, a satellite that stays at (100, 10) is lost for all 100 s, in a plan that `fits`. Tipped, it's at (280, 170), inside both limits.
4. **Waiting at a limit ignores where the satellite will come back.** With an azimuth of -135 to 135 and no tipping, orbit (292, 3) has the dish wait at -135 for 293 s, and then lose 28 s swinging round. It tracks 268 s, where a mount with only 0 to 135 tracks 290.
5. **Parking can cost a pass at short notice.** A dish ends a pass at (100, 10), is idle for 60 s, and has 10 s of notice of another there. It loses 18 s with a park delay of 20, and none with zero.

The owner has already settled these. This is what they cost today:

6. **A pass that only just fits is never moved to another turn.** On the example's mount, a satellite at elevation 30 goes from 160 at 0.4 a second, and stops at 189.9. It's tracked for 74 of 600 s. If it stops at 190.1, past the limit, it's tracked for 574.
7. **The choice of pose ignores the time to get there.** On the example's tipping mount, orbit (180, 600) loses nothing. Split into two calls at 400 s, it loses 48 s, as the dish leaves the satellite to come upright.
8. **Two unwinds in one spell out of reach are both thought free.** With an azimuth of -380 to 380 and no tipping, a satellite circles twice at 1 a second, sets for 63 s, and circles twice more. The dish is still unwinding 52 s after it rises.
9. **A low `max_bend` hides the wind.** With a `wind_bend` of 0.06 and a side wind of 21 m/s, a satellite at (100, 10) is tracked throughout if `max_bend` is 0.1, and never if it's 0.5.

## 2027-01-07, of 5ab95f4
**No bug found.** This review looked where the one above didn't.

### What was tried
All of it went through the released C library.

- 200,000 short passes full of ties and half turns, against a separate planner written from NOTES.md. The fit, pose, crossing, expected loss, count of unwinds and start all matched.
- 3,000 low-orbit passes, each run again with one of 11 settings improved. The worst cases of a better mount losing more are in gaps 10 to 12.
- 2,500 storms in or next to an unwind or a crossing. Each lost the right seconds, was followed by the right reason, and had left no trace in what was tracked 90 s later.
- Rounded predictions, one wrong prediction, passes that start or end at the zenith or go under the Earth, and a satellite that hovers at north. Thirty idle days took 9 s.
- Gusts that make the frame resonate, against a finer integration. Up to 3 Hz, the largest bends agreed to 0.2%. From 10 to 30 Hz they were up to 12% too high, or 39% with no damping at all.
- Hosts that change the rounding mode, trap on floats, have the least stack allowed, or run out of memory (refused, with the dish unmoved). Valgrind and the sanitizers found nothing, and the example printed the same with five sets of compiler flags.

### More gaps, for the owner to decide
Each follows the written rules. The mount and the orbits are as above.

10. **The plan ignores the beam's width, so it can unwind when waiting would lose nothing.** With no tipping and a half beamwidth of 5, a satellite at elevation 30 goes from 350 at 0.02 a second for 700 s. The dish unwinds and loses 59 s. With an azimuth of 10 to 360, it waits at the limit and loses none. With the usual beam and no tipping, a satellite that wanders 0.05 either side of north costs 62 s each time that it changes sides.
11. **A higher top speed can lose more,** as each turn is charged the time to reach that speed, needed or not. With an azimuth that gains 0.5, orbit (150, 0) crosses and loses nothing at 6 a second, but swings and loses 36 s at 12. With no tipping and a gain of 1, orbit (0, 600) unwinds and loses 38 s at 20 a second, but waits and loses 283 s at 360.
12. **A plan that can't fit doesn't count being outrun, so more travel can lose more.** With no tipping and an azimuth that turns at 2 a second, orbit (13, 50) is tracked for 460 of 589 s if the travel is 0 to 450, and for 367 if it's 0 to 460.
13. **A refused call frees earlier reports, if it's given a heap.** Call `dish_try_Dish_follow` with a `dish_Heap`, keep the report, and call it again with one wind too few. The heap is emptied, so the first report dangles, and later calls give `dish_HEAP_LOST`. dish_rt.h says so, but README.md says only that the dish is unmoved. NULL, which the example passes, is safe.
14. **Overshooting after an unwind can be called `outrun`.** Take no tipping, and an azimuth of -189.5 to 189.5 that gains 0.5. In orbit (242, 150), the dish unwinds and swings 9 past the satellite. Seconds 290 to 302 are `outrun`, though the satellite's azimuth never moves at half of the motor's top speed. Only a crossing has the stricter test for reaching the satellite.
15. **Any earlier fast second uses up the crossing.** With an azimuth of -90 to 90, orbit (90, 5) is tracked for 580 of 589 s. If the azimuth in second 20 is 7 too high, it's tracked for 288. Two such passes in one call, with the satellite under the horizon between them, get 581 s in all.
16. **The dish unwinds for seconds that a storm will take anyway.** With no tipping and an azimuth of 0 to 450, a satellite at elevation 30 goes from 300 at 0.3 a second for 600 s, and the last 300 have a storm wind. The dish unwinds at 200 s, and loses 59 of the 300 that it could have tracked.
17. **A limit that costs nothing can take the blame for slewing.** A dish at (300, 0) with no lead-in loses 36 s getting to a satellite at (100, 0), and then tracks it. That's `slewing`. At (100, -0.001) it loses the same 36 s, but to `travel_limit`.
