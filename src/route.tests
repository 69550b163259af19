import random
import ./input
import ./plan { Plan }
import ./samples { calls_of }
import ./week { Window }

// Tries the ride's two stops at every pair of positions.
fn compare_every_fit(week: Week, route: Route, ride: Size) {
  var costs = List<Int?>()
  for i in 0..route.visits.size - 1 {
    for j in i..route.visits.size - 1 {
      fit = route.fit_at(Job.new(week, ride), i, j, week.travel)
      costs.push(fit.map(found => route.driving + found.added))
    }
  }

  ways = samples.every_insertion(calls_of(route.outing()), ride)
  expect costs == ways.map(way => samples.plain_driving(week, week.shifts[0], way))
}

// Offers every ride to the first shift, checking each answer, and returns the route.
fn fill_and_compare(week: Week) -> Route {
  shift = week.shifts[0]
  var route = Route.new(week, 0), left_over = List<Size>()
  for ride in 0..week.rides.size {
    job = Job.new(week, ride)
    compare_every_fit(week, route, ride)
    found = route.best_fit(job, week.travel)
    expect found.map(fit => route.driving + fit.added)
      == samples.plain_best_insertion(week, shift, calls_of(route.outing()), ride)
    if found is some(fit) { route.insert(job, fit, week.travel) } else { left_over.push(ride) }

    // Now and then, take out the ride that's picked up first.
    if ride % 5 == 4 and calls_of(route.outing()).first() is some((first, _)) {
      var shorter = copy route
      shorter.remove(Job.new(week, first), week.travel)
      expect calls_of(shorter.outing()) == calls_of(route.outing()).filter(call => call.0 != first)
      route = shorter
      left_over.push(first)
    }

    expect samples.plain_driving(week, shift, calls_of(route.outing())) == route.driving
  }

  expect plan.is_valid(week, Plan { outings: [route.outing()], left_over })
  route
}

test "slack times give the same answers as driving the whole route again" (seed: u32) {
  _ = fill_and_compare(samples.random_week(seed, 1, 14))
}

test "slack times match driving the route again on awkward days" (seed: u32) {
  _ = fill_and_compare(samples.awkward_day(seed, 1, 14))
}

test "slack times match driving a long route again, from midnight to midnight" {
  var week = samples.random_week(each(1, 2, 3), 1, 41)
  week.shifts[0].hours = Window { opens: 0, closes: 1440 }
  week.volunteers[0].seats = 3
  for i, edit ride in week.rides {
    opens = i * 17 % 41 * 36
    ride.pickup = Window { opens, closes: min(opens + 30, 1440) }
    ride.arrive_by = min(opens + 70, 1440)
  }

  expect fill_and_compare(week).visits.size > 36
}

test "a ride with no minute to spare fits, and the volunteer leaves just in time" {
  week = input.read_week("""
    road, Home, A, 5
    road, A, B, 10
    volunteer, Ann, Home, seats 1
    hours, Ann, mon, 08:00-09:29
    ride, Cy, mon, A, 09:00, B, by 09:12
    """)
  var route = Route.new(week, 0)
  job = Job.new(week, 0)
  route.insert(job, try route.best_fit(job, week.travel), week.travel)
  expect route.driving == 30
  expect route.outing() == Outing {
    leaves: 535,
    stops: [
      Stop { ride: 0, action: :pick_up, at: 540 },
      Stop { ride: 0, action: :drop_off, at: 552 },
    ],
    returns: 569,
  }
}

test "after any change, a route is the same as one that's made from its stops" (seed: u32) {
  week = samples.long_day(seed, 1, 30)
  var route = Route.new(week, 0), rng = random.new(seed)
  for _ in 0..100 {
    job = Job.new(week, rng.below(30))
    if route.visits.any(visit => visit.ride == job.ride) {
      route.remove(job, week.travel)
    } else if route.best_fit(job, week.travel) is some(fit) {
      route.insert(job, fit, week.travel)
    }

    expect route == Route.through(week, 0, route.outing().stops)
  }
}
