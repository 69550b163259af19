// Why a change goes no further than a visit that's held, or one where the car waits.
part of ripple

// The first `count` visits are the same calls in both.
spec fn start_alike(before: [Visit], after: [Visit], count: Int) -> Bool {
  count <= min(before.size, after.size)
    and every i in 0..count { is_same_call(before[i], after[i]) }
}

spec fn end_alike(before: [Visit], after: [Visit], count: Int) -> Bool {
  count <= min(before.size, after.size)
    and every i in 1..count + 1 { is_same_call(before[before.size - i], after[after.size - i]) }
}

proof fn leaves_alike(before: [Visit], after: [Visit], travel: TravelTimes, i: Int) {
  require are_versions(before, after, travel) and 0 <= i and start_alike(before, after, i + 1)
  decreases i
  claim before[i].leaves == after[i].leaves and has_same_room(before[i], after[i])

  route.visit_is_in_time(before, travel, i)
  route.visit_is_in_time(after, travel, i)
  if i > 0 { leaves_alike(before, after, travel, i - 1) }
}

proof fn start_is_unchanged(
  before: [Visit],
  after: [Visit],
  travel: TravelTimes,
  held: Int,
  i: Int,
) {
  require are_versions(before, after, travel)
    and 0 <= i <= held
    and start_alike(before, after, held + 1)
  require is_held(before[held]) and is_held(after[held])
  decreases held - i
  claim is_unchanged(before[i], after[i])

  leaves_alike(before, after, travel, i)
  route.visit_is_in_time(before, travel, i)
  route.visit_is_in_time(after, travel, i)
  if i < held { start_is_unchanged(before, after, travel, held, i + 1) }
}

// Here and below, visits are counted from the end, starting at 1.
proof fn is_due_alike(before: [Visit], after: [Visit], travel: TravelTimes, i: Int) {
  require are_versions(before, after, travel) and 1 <= i and end_alike(before, after, i)
  decreases i

  spec (was, now) = (before[before.size - i], after[after.size - i])
  claim was.latest == now.latest and has_same_room(was, now)

  route.visit_is_in_time(before, travel, before.size - i)
  route.visit_is_in_time(after, travel, after.size - i)
  if i > 1 { is_due_alike(before, after, travel, i - 1) }
}

proof fn end_is_unchanged(
  before: [Visit],
  after: [Visit],
  travel: TravelTimes,
  waiting: Int,
  i: Int,
) {
  require are_versions(before, after, travel)
    and 1 <= i <= waiting
    and end_alike(before, after, waiting)
  require waits(before[before.size - waiting]) and waits(after[after.size - waiting])
  decreases waiting - i
  claim is_unchanged(before[before.size - i], after[after.size - i])

  is_due_alike(before, after, travel, i)
  route.visit_is_in_time(after, travel, after.size - i)
  if i < waiting { end_is_unchanged(before, after, travel, waiting, i + 1) }
}

spec fn can_start(before: [Visit], after: [Visit], first: Int) -> Bool {
  first == 0
    or (first > 0
      and start_alike(before, after, first + 1)
      and is_held(before[first])
      and is_held(after[first]))
}

spec fn can_end(before: [Visit], after: [Visit], last: Int) -> Bool {
  count = after.size - last
  count == 1
    or (count > 1
      and end_alike(before, after, count)
      and waits(before[before.size - count])
      and waits(after[last]))
}

proof fn ripple_is_right(before: [Visit], after: [Visit], travel: TravelTimes, ripple: Ripple) {
  require are_versions(before, after, travel)
    and can_start(before, after, ripple.first)
    and can_end(before, after, ripple.last)
  claim ripple.holds_every_change(before, after)

  spec count = after.size - ripple.last
  if ripple.first > 0 {
    prove every i in 0..ripple.first + 1 { is_unchanged(before[i], after[i]) } by {
      start_is_unchanged(before, after, travel, ripple.first, i)
    }
  }

  if count > 1 {
    prove every i in 1..count + 1 {
      is_unchanged(before[before.size - i], after[after.size - i])
    } by {
      end_is_unchanged(before, after, travel, count, i)
    }
  }
}
