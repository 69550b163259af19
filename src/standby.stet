// Adds the standby bookings to a plan of the others, one at a time, without planning those again.
//
// A booking is known here by its first ride: a trip by its ride out.
part standby_room

import ./pairing
import ./plan { Plan }
import ./route { Job, Route }
import ./week { Day, Week }

// One day of a plan. There's a route for each of the shifts.
type DayPlan { shifts: List<Size>, routes: List<Route>, left_over: List<Size> }

// The plan has to have each of the day's other rides, in an outing or left over.
pub fn add_bookings(week: Week, day: Day, has_settled: Bool, edit plan: Plan) {
  var bookings = List<Size>()
  for i, ride in week.rides {
    if ride.is_standby and ride.day == day and ride.half != :home { bookings.push(i) }
  }

  if bookings.is_empty() { return }

  var today = DayPlan.new(week, day, plan)
  for booking in bookings {
    if today.try_add(week, booking) { continue }
    comes_first = has_settled and week.rides[booking].uses_wheelchair
    if comes_first and today.try_make_room(week, booking) { continue }
    today.left_over.push(booking)
  }

  for i, route in today.routes { plan.outings[today.shifts[i]] = route.outing() }
  plan.left_over.retain(ride => week.rides[ride].day != day)
  for booking in today.left_over { plan.left_over.extend(rides_of(week, booking)) }
  plan.left_over.sort_by(ride => (Int(week.rides[ride].day), ride))
}

fn rides_of(week: Week, booking: Size) -> List<Size> {
  if week.rides[booking].half == :out { [booking, booking + 1] } else { [booking] }
}

fn DayPlan.new(week: Week, day: Day, plan: Plan) -> DayPlan {
  var shifts = List<Size>()
  for i, shift in week.shifts {
    if shift.day == day { shifts.push(i) }
  }

  DayPlan {
    routes: shifts.map(shift => Route.through(week, shift, plan.outings[shift].stops)),
    left_over: plan.left_over.filter(
      ride => week.rides[ride].day == day and week.rides[ride].half != :home
    ),
    shifts,
  }
}

// Puts the booking where it adds the least driving. Returns false if it fits nowhere.
fn DayPlan.try_add(edit self, week: Week, booking: Size) -> Bool {
  if week.rides[booking].half == :out {
    @try_add_trip(week, booking)
  } else {
    @try_add_ride(week, booking)
  }
}

fn DayPlan.try_add_ride(edit self, week: Week, ride: Size) -> Bool {
  job = Job.new(week, ride)
  (to, _) =
    pairing.costs_in(@routes, job, week.travel).min_by(((_, added)) => added) else return false
  @put_in(week, job, to)
  true
}

fn DayPlan.try_add_trip(edit self, week: Week, booking: Size) -> Bool {
  (out, home) = (Job.new(week, booking), Job.new(week, booking + 1))
  to = pairing.best_pairing(@routes, out, home, week.travel, :exact) else return false
  if to.out == to.home {
    fits = pairing.fit_both(@routes[to.out], out, home, week.travel, :exact) else panic("they fit")
    @routes[to.out].insert(out, fits.out, week.travel)
  } else {
    @put_in(week, out, to.out)
  }

  @put_in(week, home, to.home)
  true
}

fn DayPlan.put_in(edit self, week: Week, job: Job, to: Size) {
  fit = @routes[to].best_fit(job, week.travel) else panic("the route was chosen because it fits")
  @routes[to].insert(job, fit, week.travel)
}
