# Reviews

## 2027-01-07, of aa444db
**No bug found.** Angles here are in degrees.

### What was tried
All of it went through the released C library.

- The ticket's six cases, and the example in README.md.
- 58,000 mounts made of edge values, with five calls each. None panicked, gave a NaN, passed a limit or miscounted a second. The retreats matched a separate model, and idle time left the dish in the same place when it came a second at a time.
- 5,000 low-orbit passes on drawn mounts, looking for a wrong error or reason, or for tipping that loses more than staying upright. At worst it lost 2 s more. Another 2,000 gave the same losses when mirrored, or with the travel a whole turn lower.
- Passes through and near the zenith, a start in the wrong pose, and the bend from wind and from acceleration against formulas. Writing north as 0 or as 360 changed the route or a reason on a few odd passes, but never how many seconds were tracked.
- Numbers out of range (refused, with the dish unmoved), dishes on four threads, and 120,000 calls with no growth in memory. A day-long pass took 1.1 to 1.6 s, and ten days took ten times that.

### Gaps, for the owner to decide
Each follows the rules in README.md and NOTES.md, but could hurt a user. Unless it says otherwise, the mount is rigid, may tip, and has a half beamwidth of 0.15. Its azimuth goes from 0 to 360 at 6 a second, and its elevation from 0 to 180 at 3, and both gain 3 a second per second. An *orbit (b, d)* is a pass as in examples/station.c, with a nearest bearing of b and an offset of d km.

1. **A route that tips has to fit in every second, so a whole pass can be lost.** With an azimuth of -90 to 90, orbit (180, 600) from horizon to horizon is tracked tipped for all 713 s. If the elevation ends at 179, the dish stays upright and tracks none, though only the lowest degree is out of its reach. With the elevation to 180, orbit (160, 600) gets 53 of 565 s. Leave out its first 52 s, and the other 513 are all tracked.
2. **A crossing needs a fast second, so a slow satellite gets none.** With an azimuth of -90 to 90, take a satellite that goes from 10 north of the zenith to 10 south, passing 0.2 to its east. At 0.05 a second, the dish crosses and tracks 391 of 400 s. At 0.01, the plan says that it can't fit, and tracks 1,014 of 2,000.
3. **The dish never tips to reach an elevation.** With an elevation of 15 to 180, a satellite that stays at (100, 10) is lost for all 100 s, in a plan that `fits`. Tipped, it's at (280, 170), inside both limits.
4. **Waiting at a limit ignores where the satellite will come back.** With an azimuth of -135 to 135 and no tipping, orbit (292, 3) has the dish wait at -135 for 293 s, and then lose 28 s swinging round. It tracks 268 s, where a mount with only 0 to 135 tracks 290.
5. **Parking can cost a pass at short notice.** A dish ends a pass at (100, 10), is idle for 60 s, and has 10 s of notice of another there. It loses 18 s with a park delay of 20, and none with zero.

The owner has already settled these. This is what they cost today:

6. **A pass that only just fits is never moved to another turn.** On the example's mount, a satellite at elevation 30 goes from 160 at 0.4 a second, and stops at 189.9. It's tracked for 74 of 600 s. If it stops at 190.1, past the limit, it's tracked for 574.
7. **The choice of pose ignores the time to get there.** On the example's tipping mount, orbit (180, 600) loses nothing. Split into two calls at 400 s, it loses 48 s, as the dish leaves the satellite to come upright.
8. **Two unwinds in one spell out of reach are both thought free.** With an azimuth of -380 to 380 and no tipping, a satellite circles twice at 1 a second, sets for 63 s, and circles twice more. The dish is still unwinding 52 s after it rises.
9. **A low `max_bend` hides the wind.** With a `wind_bend` of 0.06 and a side wind of 21 m/s, a satellite at (100, 10) is tracked throughout if `max_bend` is 0.1, and never if it's 0.5.
