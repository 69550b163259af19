// How far a change to a route reaches. Later times stay the same from a visit where the car waits
// anyway, and earlier slack from one whose `latest` is its own promise. Costs for the times of day
// beyond those two visits needn't be worked out again.
import ./route { Visit }
import ./travel { minutes_in_day }
import ./variants { Lane, Stage }

// The gaps that have changed are between these two visits of the new route.
pub data Ripple { first: Size, last: Size }

// Both ends are included.
pub data Period { from: Int, until: Int }

pub const all_day = Period { from: 0, until: minutes_in_day }

pub inline fn Period.overlaps(self, from: Int, until: Int) -> Bool {
  (from <= @until) & (until >= @from)
}

pub fn Ripple.between(before: [Visit], after: [Visit]) -> Ripple {
  shorter = min(before.size, after.size)
  var ripple = Ripple { first: 0, last: after.size - 1 }, same_start = 1
  while same_start + 1 < shorter and is_same_stop(before[same_start], after[same_start]) {
    if is_held(before[same_start]) & is_held(after[same_start]) { ripple.first = same_start }
    same_start += 1
  }

  for from_end in 2..=shorter - same_start {
    (was, is_now) = (before[before.size - from_end], after[after.size - from_end])
    if not is_same_stop(was, is_now) { break }
    if waits(was) & waits(is_now) { ripple.last = after.size - from_end }
  }

  ripple
}

// Returns the times of day that have changed in one variant. Leaving a job out only makes the car
// earlier and gives it more time, so the same two visits stop the change, unless they're that
// job's.
pub inline fn Ripple.period(self, stages: [Stage], lane: Lane) -> Period {
  first = if stages[@first].is_left_out(lane) { 0 } else { @first }
  last = if stages[@last].is_left_out(lane) { stages.size - 1 } else { @last }
  Period { from: stages[first].leaves[lane], until: stages[last].latest[lane] }
}

inline fn is_same_stop(a: Visit, b: Visit) -> Bool { a.ride == b.ride and a.action == b.action }

inline fn is_held(visit: Visit) -> Bool { visit.latest == visit.closes }

inline fn waits(visit: Visit) -> Bool { visit.leaves == visit.opens + visit.boarding }
