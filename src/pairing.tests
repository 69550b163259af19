import ./input
import ./samples { calls_of }
import ./week { Week }

// Has each of the rides before `count` in the first route where it fits.
fn filled_routes(week: Week, count: Size) -> List<Route> {
  var routes = List.filled_by(week.shifts.size, shift => Route.new(week, shift))
  for ride in 0..count {
    job = Job.new(week, ride)
    for edit route in routes {
      fit = route.best_fit(job, week.travel) else continue
      route.insert(job, fit, week.travel)
      break
    }
  }

  routes
}

test "a trip is paired with routes just when its four stops can be added" (seed: u32) {
  (shift_count, kind) = (each(1, 3), each(0, 1))
  day = [samples.random_week(seed, shift_count, 14), samples.awkward_day(seed, shift_count, 14)]
  week = samples.with_trips(day[kind], seed)
  (routes, effort) = (filled_routes(week, 5), each(Effort.all))
  outings = routes.map(route => calls_of(route.outing()))
  for i in 5..week.rides.size {
    if week.rides[i].half != :out { continue }
    (out, home) = (Job.new(week, i), Job.new(week, i + 1))
    found = best_pairing(routes, out, home, week.travel, effort)
    expect (found is not none) == samples.plain_would_fit(week, outings, i)
    if effort is :exact {
      expect found?.added == samples.plain_least_added(week, outings, i)
    }

    pairing = found else continue
    if pairing.out != pairing.home { continue }
    fits = try fit_both(routes[pairing.out], out, home, week.travel, effort)
    var both = copy routes[pairing.out]
    both.insert(out, fits.out, week.travel)
    both.insert(home, fits.home, week.travel)
    expect samples.plain_driving(week, week.shifts[pairing.out], calls_of(both.outing()))
      == routes[pairing.out].driving + pairing.added
  }
}

test "the ride out goes a longer way if the cheapest leaves no time for the ride home" {
  week = input.read_week("""
    road, A, B, 10
    road, B, C, 10
    volunteer, Ann, A, seats 2
    hours, Ann, mon, 08:00-12:00
    ride, Cy, mon, B, 09:20, A, by 09:50, boarding 0
    trip, Di, mon, A, 09:10-09:30, C, by 09:50, back 09:55, by 10:15, boarding 0
    """)
  route = filled_routes(week, 1)[0]
  (out, home) = (Job.new(week, 1), Job.new(week, 2))
  cheapest = try route.best_fit(out, week.travel)
  expect cheapest.added == 20 and fit_after(route, out, cheapest, home, week.travel) is none
  expect best_pairing([route], out, home, week.travel) == Pairing { added: 40, out: 0, home: 0 }
}

test "an exact look is sometimes cheaper than a quick one, and then nothing is cheaper still" {
  var cheaper = 0
  for seed in 0..u32(2000) {
    week = samples.with_trips(samples.random_week(seed, 1, 14), seed)
    routes = filled_routes(week, 5)
    for i in 5..week.rides.size {
      if week.rides[i].half != :out { continue }
      (out, home) = (Job.new(week, i), Job.new(week, i + 1))
      exact = fit_both(routes[0], out, home, week.travel, :exact)?.added()
      if exact == fit_both(routes[0], out, home, week.travel, :quick)?.added() { continue }
      outings = routes.map(route => calls_of(route.outing()))
      expect exact == samples.plain_least_added(week, outings, i)
      cheaper += 1
    }
  }

  expect cheaper > 0
}
