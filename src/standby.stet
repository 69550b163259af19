// Adds the standby bookings to a plan of the others, one at a time, without planning those again.
part standby_room, standby_vans

import ./pairing
import ./placing
import ./plan { Action, Bump, Plan }
import ./route { Fit, Job, Route, are_timed, fitting_of }
import ./week { Booking, Day, Week }

// One day of a plan. There's a route for each of the shifts, and `left_over` lists rides.
type DayPlan { shifts: List<Size>, routes: List<Route>, left_over: List<Size> }

spec fn DayPlan.is_timed(self, week: Week) -> Bool {
  every route in @routes { are_timed(route.visits, week.travel) }
}

// The plan has to have each of the day's other rides, in an outing or left over.
pub fn add_bookings(week: Week, day: Day, has_settled: Bool, edit plan: Plan) {
  // Nobody is taken off for a booking with no wheelchair, or for one that fits as things stand.
  claim before DayPlan.try_make_room(today, _, booking, _) {
    has_settled
      and week.rides.get(booking.first)?.uses_wheelchair == true
      and not today.has_room(week, booking)
  }

  var on_standby = List<Size>()
  for i, ride in week.rides {
    if ride.is_standby and ride.day == day { on_standby.push(i) }
  }

  if on_standby.is_empty() { return }

  var today = DayPlan.new(week, day, plan)
  for booking in week.bookings_among(on_standby) {
    if today.try_add(week, booking) { continue }
    comes_first = has_settled and week.rides[booking.first].uses_wheelchair
    if comes_first and today.try_make_room(week, booking, edit plan.bumps) { continue }
    today.left_over.append(week.rides_of(booking))
  }

  for i, route in today.routes { plan.outings[today.shifts[i]] = route.outing() }
  plan.left_over.retain(ride => week.rides[ride].day != day)
  plan.left_over.extend(today.left_over)
  plan.left_over.sort_by(ride => (Int(week.rides[ride].day), ride))
}

fn DayPlan.new(week: Week, day: Day, plan: Plan) -> DayPlan {
  claim result.is_timed(week)

  var shifts = List<Size>()
  for i, shift in week.shifts {
    if shift.day == day { shifts.push(i) }
  }

  DayPlan {
    routes: shifts.map(shift => Route.through(week, shift, plan.outings[shift].stops)),
    left_over: plan.left_over.filter(ride => week.rides[ride].day == day),
    shifts,
  }
}

spec fn DayPlan.has_room(self, week: Week, booking: Booking) -> Bool {
  ride = week.rides.get(booking.first) else return false
  if ride.half == :out {
    @has_room_for_trip(week, booking.first)
  } else {
    @has_room_for_ride(week, booking.first)
  }
}

spec fn DayPlan.has_room_for_ride(self, week: Week, ride: Size) -> Bool {
  ride < week.rides.size
    and any route in @routes { placing.fits_in(route, Job.new(week, ride), week.travel) }
}

spec fn DayPlan.has_room_for_trip(self, week: Week, out: Size) -> Bool {
  out + 1 < week.rides.size and any a in 0..@routes.size {
    any b in 0..@routes.size {
      pairing.would_fit(
        Job.new(week, out),
        @routes[a],
        Job.new(week, out + 1),
        @routes[b],
        a == b,
        week.travel,
      )
    }
  }
}

// The route's stops in order, apart from those of the rides from `first` to `last`.
spec fn other_calls(route: Route, first: Int, last: Int) -> [(u32, Action)] {
  calls_of(route).filter(call => call.0 < first or call.0 > last)
}

spec fn calls_of(route: Route) -> [(u32, Action)] {
  route.visits.map(visit => (visit.ride, visit.action))
}

// Everyone but those rides has the same driver, and the same order of stops.
spec fn DayPlan.keeps_others(self, before: DayPlan, first: Int, last: Int) -> Bool {
  @shifts == before.shifts
    and @left_over == before.left_over
    and @routes.size == before.routes.size
    and every i, route in @routes {
      other_calls(route, first, last) == other_calls(before.routes[i], first, last)
    }
}

// Puts the booking where it adds the least driving. Returns false if it fits nowhere.
fn DayPlan.try_add(edit self, week: Week, booking: Booking) -> Bool {
  proved require @is_timed(week)
  claim @is_timed(week)
  claim result == (old self).has_room(week, booking)
  claim result or self == old self
  claim @keeps_others(
    old self,
    booking.first,
    if week.rides.get(booking.first)?.half == :out { booking.first + 1 } else { booking.first },
  )

  if week.ride_home(booking.first) is some(home) {
    @try_add_trip(week, booking.first, home)
  } else {
    @try_add_ride(week, booking.first)
  }
}

fn DayPlan.try_add_ride(edit self, week: Week, ride: Size) -> Bool {
  proved require @is_timed(week)
  claim @is_timed(week)
  claim result == (old self).has_room_for_ride(week, ride)
  claim result or self == old self
  claim @keeps_others(old self, ride, ride)

  job = Job.new(week, ride)
  to = placing.cheapest_route(@routes, job, week.travel) else return false
  @put_in(week, job, to)
  true
}

fn DayPlan.try_add_trip(edit self, week: Week, ride_out: Size, ride_home: Size) -> Bool {
  proved require @is_timed(week) and ride_home == ride_out + 1
  claim @is_timed(week)
  claim result == (old self).has_room_for_trip(week, ride_out)
  claim result or self == old self
  claim @keeps_others(old self, ride_out, ride_home)

  (out, home) = (Job.new(week, ride_out), Job.new(week, ride_home))
  to = pairing.best_pairing(@routes, out, home, week.travel, :exact) else return false
  if to.out == to.home {
    fits = pairing.fit_both(@routes[to.out], out, home, week.travel, :exact) else panic("they fit")
    @put_at(week, out, to.out, fits.out)
  } else {
    @put_in(week, out, to.out)
  }

  @put_in(week, home, to.home)
  true
}

fn DayPlan.put_in(edit self, week: Week, job: Job, to: Size) {
  proved require @is_timed(week) and job.is_sound(week.travel)
  claim @is_timed(week) and @only_gained(old self, job)

  fit = @routes[to].best_fit(job, week.travel) else panic("the route was chosen because it fits")
  @put_at(week, job, to, fit)
}

// The others are kept, whether the job counts by itself or as either half of a trip.
spec fn DayPlan.only_gained(self, before: DayPlan, job: Job) -> Bool {
  @keeps_others(before, job.ride, job.ride)
    and @keeps_others(before, job.ride - 1, job.ride)
    and @keeps_others(before, job.ride, job.ride + 1)
}

fn DayPlan.put_at(edit self, week: Week, job: Job, to: Size, fit: Fit) {
  proved require @is_timed(week) and job.is_sound(week.travel) and to < @routes.size
  proved require fitting_of(@routes[to].visits, job, week.travel)
    .fits(fit.pickup_after, fit.drop_after)
  claim @is_timed(week) and @only_gained(old self, job)

  spec calls = calls_of(@routes[to])
  spec (i, j) = (fit.pickup_after + 1, fit.drop_after + 1)
  @routes[to].insert(job, fit, week.travel)
  prove calls_of(@routes[to])
    == calls[..i]
      + [(job.ride, Action.pick_up)]
      + calls[i..j]
      + [(job.ride, Action.drop_off)]
      + calls[j..]
  prove calls == calls[..i] + calls[i..j] + calls[j..]
}
