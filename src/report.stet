// What the caller is told about a pass.

import ./mount { Position }
import ./plan { Plan }
import ./storm { Retreat }

// Why the signal was lost.
pub type Reason =
  // The dish was in its storm position, or on the way there.
  | storm
  // The satellite was past a limit on this turn, or a motor had to brake for one. While the dish
  // is still on its way, a limit is blamed only if it would keep the beam off the satellite anyway.
  | travel_limit
  // The dish was going the long way round to free its cables, or hadn't reached the satellite
  // since.
  | unwinding
  // The dish hadn't reached the satellite yet.
  | slewing
  // The dish had reached the satellite, but its motors couldn't keep up.
  | outrun
  // The motors were on the satellite, but the slack in the gears left the beam off it.
  | gear_slack
  // The motors were on the satellite, but wind or a jolt bent the beam off it.
  | flexing
  // The dish was crossing between upright and tipped, or hadn't reached the satellite since.
  | crossing

// One second of a pass. Its angles are in millidegrees.
pub data Second {
  // Where the dish points at the end of the second.
  position: Position,
  // How far the cables are then wound clockwise from hanging straight.
  cable_twist: Int,
  // The largest angle between the beam and the satellite during the second.
  pointing_error: F64,
  // It's none if the second was tracked.
  lost: Reason?,
}

// Seconds in a row that were lost for one reason. They count from 0 at the start of the pass, and
// `end` is the first one that's left out.
pub data Loss { start: Int, end: Int, reason: Reason }

pub data Report {
  plan: Plan,
  // One for each direction in the pass.
  seconds: List<Second>,
  tracked_seconds: Int,
  // All of the other seconds, in order.
  losses: List<Loss>,
  // Those of the lead-in and the pass, in order.
  retreats: List<Retreat>,
}

// Whether each second is counted once, as tracked or in a loss that has its reason.
pub spec fn Report.counts_each_second_once(self) -> Bool {
  @tracked_seconds == @seconds.count(second => second.lost is none)
    and @tracked_seconds + @losses.sum(loss => loss.end - loss.start) == @seconds.size
    and lists_each_loss_once(@losses, @seconds)
}

// Whether the losses are in order, don't overlap, and hold just the seconds that were lost.
pub spec fn lists_each_loss_once(losses: [Loss], seconds: [Second]) -> Bool {
  (every i in 1..losses.size { losses[i - 1].end <= losses[i].start })
    and (every loss in losses {
      0 <= loss.start < loss.end <= seconds.size
        and every at in loss.start..loss.end { seconds[at].lost == loss.reason }
    })
    and every at in 0..seconds.size {
      seconds[at].lost is none or any loss in losses { loss.start <= at < loss.end }
    }
}

pub fn Report.of(
  take plan: Plan,
  take seconds: List<Second>,
  take retreats: List<Retreat>,
) -> Report {
  claim result.plan == plan and identical(result.seconds, seconds)
  claim result.counts_each_second_once()

  losses = find_losses(seconds)
  tracked_seconds = seconds.count(second => second.lost is none)
  Report { plan, seconds, tracked_seconds, losses, retreats }
}

fn find_losses(seconds: [Second]) -> List<Loss> {
  claim lists_each_loss_once(result, seconds)
  claim result.sum(loss => loss.end - loss.start) + seconds.count(second => second.lost is none)
    == seconds.size

  var losses = List<Loss>()
  for at, second in seconds {
    invariant losses.sum(loss => loss.end - loss.start)
        + seconds[..at].count(each => each.lost is none)
      == at

    reason = second.lost else continue
    if losses.last() is some(last) and last.end == at and last.reason == reason {
      losses[losses.size - 1].end = at + 1
    } else {
      losses.push(Loss { start: at, end: at + 1, reason })
    }
  }

  losses
}
