// How far a change to a route reaches. Later times stay the same from a visit where the car waits
// anyway, and earlier slack from one whose `latest` is its own promise. Costs for the times of day
// beyond those two visits needn't be worked out again.
part proofs/ripple

import ./route { Visit, are_timed, has_same_room, is_same_call }
import ./travel { TravelTimes, minutes_in_day }
import ./variants { Lane, Stage }

// The gaps that have changed are between these two visits of the new route.
pub data Ripple { first: Size, last: Size }

// Both ends are included.
pub data Period { from: Int, until: Int }

pub const all_day = Period { from: 0, until: minutes_in_day }

pub inline fn Period.overlaps(self, from: Int, until: Int) -> Bool {
  (from <= @until) & (until >= @from)
}

// These are two routes for one shift, and a ride has the same promises in both.
spec fn are_versions(before: [Visit], after: [Visit], travel: TravelTimes) -> Bool {
  before.size >= 2
    and after.size >= 2
    and are_timed(before, travel)
    and are_timed(after, travel)
    and are_alike(before, after)
}

spec fn are_alike(before: [Visit], after: [Visit]) -> Bool {
  before.first() is some(start)
    and after.first() is some(new_start)
    and is_same_call(start, new_start)
    and has_same_room(start, new_start)
    and before.last() is some(end)
    and after.last() is some(new_end)
    and is_same_call(end, new_end)
    and has_same_room(end, new_end)
    and every a in before {
      every b in after {
        if a.ride == b.ride and a.action == b.action { is_same_call(a, b) }
      }
    }
}

spec fn is_unchanged(was: Visit, now: Visit) -> Bool {
  is_same_call(was, now)
    and has_same_room(was, now)
    and was.leaves == now.leaves
    and was.latest == now.latest
}

// Both ends of each gap before `first`, or after `last`, have the times and room that they had.
spec fn Ripple.holds_every_change(self, before: [Visit], after: [Visit]) -> Bool {
  count = after.size - @last
  @first < min(before.size, after.size)
    and 1 <= count <= before.size
    and (@first == 0 or every i in 0..@first + 1 { is_unchanged(before[i], after[i]) })
    and (count == 1
      or every i in 1..count + 1 { is_unchanged(before[before.size - i], after[after.size - i]) })
}

pub fn Ripple.between(before: [Visit], after: [Visit]) -> Ripple {
  claim every travel: TravelTimes {
    if are_versions(before, after, travel) { result.holds_every_change(before, after) }
  }

  shorter = min(before.size, after.size)
  var ripple = Ripple { first: 0, last: after.size - 1 }, same_start = 1
  while same_start + 1 < shorter and is_same_stop(before[same_start], after[same_start]) {
    invariant if are_alike(before, after) {
      start_alike(before, after, same_start) and can_start(before, after, ripple.first)
    }

    if is_held(before[same_start]) & is_held(after[same_start]) { ripple.first = same_start }
    same_start += 1
  }

  for from_end in 2..=shorter - same_start {
    invariant if are_alike(before, after) {
      end_alike(before, after, from_end - 1) and can_end(before, after, ripple.last)
    }

    (was, is_now) = (before[before.size - from_end], after[after.size - from_end])
    if not is_same_stop(was, is_now) { break }
    if waits(was) & waits(is_now) { ripple.last = after.size - from_end }
  }

  prove every travel: TravelTimes {
    if are_versions(before, after, travel) { ripple.holds_every_change(before, after) }
  } by {
    ripple_is_right(before, after, travel, ripple)
  }

  ripple
}

// Returns the times of day that have changed in one variant. Leaving a job out only makes the car
// earlier and gives it more time, so the same two visits stop the change, unless they're that
// job's.
pub inline fn Ripple.period(self, stages: [Stage], lane: Lane) -> Period {
  first = if stages[@first].is_left_out(lane) { 0 } else { @first }
  last = if stages[@last].is_left_out(lane) { stages.size - 1 } else { @last }
  Period { from: stages[first].leaves[lane], until: stages[last].latest[lane] }
}

inline fn is_same_stop(a: Visit, b: Visit) -> Bool { a.ride == b.ride and a.action == b.action }

inline fn is_held(visit: Visit) -> Bool { visit.latest == visit.closes }

inline fn waits(visit: Visit) -> Bool { visit.leaves == visit.opens + visit.boarding }
