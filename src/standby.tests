import ./plan { Outing }
import ./samples { Call }
import ./search

fn calls_in(plan: Plan) -> List<List<Call>> {
  plan.outings.map(outing => outing.stops.map(stop => (stop.ride, stop.action)))
}

fn driving_in(week: Week, plan: Plan) -> Int {
  var total = 0
  for i, calls in calls_in(plan) {
    total += samples.plain_driving(week, week.shifts[i], calls) else panic("it keeps the rules")
  }

  total
}

// Has rides and trips, with some of each on standby among the others.
fn mixed_week(seed: u32, share: F64 = 0.5) -> Week {
  week = match seed % 3 {
    0 => samples.random_week(seed, 1 + seed % 5, 12, day_count: 1 + seed % 2)
    1 => samples.awkward_day(seed, 1 + seed % 4, 10)
    else => samples.long_day(seed, 1 + seed % 2, 16)
  }

  samples.with_standby(samples.with_trips(week, seed), seed, share)
}

// Plans the week as if the standby lines from ride `end` on weren't in the file. The plan still
// gives each ride its number in the whole week.
fn plan_before(week: Week, end: Size, rounds: Size) -> Plan {
  kept = List<Size>
    .filled_by(week.rides.size, i => i)
    .filter(i => i < end or not week.rides[i].is_standby)
  var plan = search.plan_week(Week { ..week, rides: kept.map(i => week.rides[i]) }, rounds)
  for edit outing in plan.outings {
    for edit stop in outing.stops { stop.ride = kept[stop.ride] }
  }

  for edit ride in plan.left_over { ride = kept[ride] }
  plan
}

// Only the booking's own stops are new, and they add the least driving that they could.
fn expect_only_added(week: Week, booking: Size, before: Plan, after: Plan) {
  own = rides_of(week, booking)
  expect calls_in(after).map(calls => calls.filter(call => not own.has(call.0))) == calls_in(before)
  expect after.left_over.filter(ride => not own.has(ride)) == before.left_over

  least = samples.plain_least_added(week, calls_in(before), booking)
  expect after.left_over.has(booking) == (least is none)
  expect driving_in(week, after) - driving_in(week, before) == (least else 0)
}

test "each standby line adds the least driving to the plan without it, and moves nobody" (
  seed: u32,
) {
  (week, rounds) = (mixed_week(seed), each(0, 20))
  var before = plan_before(week, 0, rounds)
  for booking, ride in week.rides {
    if not ride.is_standby or ride.half == :home { continue }
    after = plan_before(week, booking + rides_of(week, booking).size, rounds)
    expect_only_added(week, booking, before, after)
    before = after
  }
}

test "no standby booking is left over that would fit, however few the rounds" (seed: u32) {
  week = mixed_week(seed)
  plan = search.plan_week(week, each(0, 1, 30), threads: 2)
  for booking in plan.left_over {
    if not week.rides[booking].is_standby or week.rides[booking].half == :home { continue }
    expect samples.plain_least_added(week, calls_in(plan), booking) is none
  }
}
