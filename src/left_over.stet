// Says why each ride is left over, so that the coordinator knows what to change.
import ./names
import ./pairing
import ./plan { Bump, Outing, Plan, Stop }
import ./route { Job, Route, are_timed, fitting_of }
import ./travel { minutes_in_day, too_far }
import ./week { Day, Week }

// A ride gets the first of these that applies.
pub table Reason | message: Str {
  no_road        | "The roads that were entered don't make that journey in a day."
  too_tight      | "The promised times are too close for boarding and the journey."
  no_volunteer   | "No volunteer has hours that day."
  no_vehicle     | "No vehicle that day has the seats or wheelchair space."
  out_of_hours   | "No volunteer with a suitable vehicle could do it within their hours."
  all_busy       | "Every volunteer who could do it is busy with other rides."
  other_half     | "It would fit, but not with the other half of the trip."
  out_of_rounds  | "It would fit, but the search ran out of rounds. Try more."
}

// If the passenger has another ride that day, leaving this one over may strand them.
pub data Explanation { ride: Size, reason: Reason, bump: Bump? = none, has_other_ride: Bool }

// Lists the rides by day, and then by pickup time.
pub fn explain(week: Week, plan: Plan) -> List<Explanation> {
  claim is_permutation(result.map(explanation => explanation.ride), plan.left_over)

  // A ride that the search wrongly refused can't be passed off as one that there's no room for.
  claim every entry in result {
    if entry.reason is :all_busy | :other_half | :out_of_rounds {
      (entry.reason is not :all_busy) == any i in 0..week.shifts.size {
        could_take(week, i, entry.ride)
          and fits(week, entry.ride, Route.through(week, i, plan.outings[i].stops))
      }
    }
  }

  // Half a trip that fits by itself is blamed on the other half just when the two wouldn't fit.
  spec sheets = List.filled_by(week.shifts.size, i => Route.through(week, i, plan.outings[i].stops))
  claim every entry in result {
    if entry.reason is :other_half | :out_of_rounds {
      (entry.reason is :other_half) == trip_would_not_fit(week, entry.ride, sheets)
    }
  }

  // Nor can it be blamed on the roads, the promises, or the volunteers' vehicles and hours.
  claim every entry in result { is_so(week, entry.ride, entry.reason) }
  claim every entry in result {
    if entry.reason is :out_of_hours {
      every i in 0..week.shifts.size {
        not (could_take(week, i, entry.ride) and fits(week, entry.ride, Route.new(week, i)))
      }
    }
  }

  claim every entry in result { entry.bump == plan.bumps.get(entry.ride) }

  // Everyone who could be stranded is pointed out, and nobody else is.
  claim every entry in result {
    week.rides.get(entry.ride) is some(ride)
      and entry.has_other_ride == travels(week, plan.outings, (names.key(ride.passenger), ride.day))
  }

  traveling = who_travels(week, plan.outings)
  idle = List.filled_by(week.shifts.size, shift => Route.new(week, shift))
  planned =
    List.filled_by(week.shifts.size, shift => Route.through(week, shift, plan.outings[shift].stops))
  in_order = plan.left_over.sorted_by(i => (Int(week.rides[i].day), week.rides[i].pickup.opens))
  in_order.map(ride => Explanation {
    ride,
    reason: reason_for(week, ride, idle, planned),
    bump: plan.bumps.get(ride),
    has_other_ride: traveling.has(passenger_and_day(week, ride)),
  })
}

// What the reason says of the week is true. The last four are about routes instead.
spec fn is_so(week: Week, index: Size, reason: Reason) -> Bool {
  ride = week.rides.get(index) else return false
  journey = week.travel.minutes(ride.from, ride.to)
  match reason {
    :no_road => journey > minutes_in_day
    :too_tight => ride.pickup.opens + ride.boarding + journey > ride.arrive_by
    :no_volunteer => every shift in week.shifts { shift.day != ride.day }
    :no_vehicle => every i in 0..week.shifts.size { not could_take(week, i, index) }
    :out_of_hours | :all_busy | :other_half | :out_of_rounds => true
  }
}

// The shift is on the ride's day, and its vehicle is large enough.
spec fn could_take(week: Week, shift: Int, index: Size) -> Bool {
  ride = week.rides.get(index) else return false
  hours = week.shifts.get(shift) else return false
  volunteer = week.volunteers.get(hours.volunteer) else return false
  hours.day == ride.day
    and ride.seats() <= volunteer.seats
    and ride.wheelchairs() <= volunteer.wheelchair_spaces
}

spec fn fits(week: Week, ride: Size, route: Route) -> Bool {
  opaque
  ride < week.rides.size
    and not fitting_of(route.visits, Job.new(week, ride), week.travel).is_least(none)
}

// The ride is half a trip, and no one or two of the shifts' routes can take both halves.
spec fn trip_would_not_fit(week: Week, index: Size, routes: [Route]) -> Bool {
  opaque
  half = week.rides.get(index)?.half else return false
  out = if half is :out { index } else { index - 1 }
  0 <= out and out + 1 < week.rides.size and every a in 0..routes.size {
    every b in 0..routes.size {
      if could_take(week, a, index) and could_take(week, b, index) {
        not pairing.would_fit(
          Job.new(week, out),
          routes[a],
          Job.new(week, out + 1),
          routes[b],
          a == b,
          week.travel,
        )
      }
    }
  }
}

// Some outing has a ride for the passenger with that name's key, on that day.
spec fn travels(week: Week, outings: [Outing], who: (Text, Day)) -> Bool {
  any outing in outings { calls_for(week, outing.stops, who) }
}

spec fn calls_for(week: Week, stops: [Stop], who: (Text, Day)) -> Bool {
  any stop in stops {
    week.rides.get(stop.ride) is some(ride)
      and names.key(ride.passenger) == who.0
      and ride.day == who.1
  }
}

fn who_travels(week: Week, outings: [Outing]) -> Set<(Text, Day)> {
  claim every who: (Text, Day) { result.has(who) == travels(week, outings, who) }

  var traveling = Set<(Text, Day)>()
  for i, outing in outings {
    invariant every who: (Text, Day) { traveling.has(who) == travels(week, outings[..i], who) }

    for j, stop in outing.stops {
      invariant every who: (Text, Day) {
        traveling.has(who)
          == (travels(week, outings[..i], who) or calls_for(week, outing.stops[..j], who))
      }

      traveling.add(passenger_and_day(week, stop.ride))
    }
  }

  traveling
}

fn passenger_and_day(week: Week, ride: Size) -> (Text, Day) {
  (names.key(week.rides[ride].passenger), week.rides[ride].day)
}

// `idle` and `planned` have a route for each shift: an empty one, and the one on its sheet.
fn reason_for(week: Week, index: Size, idle: [Route], planned: [Route]) -> Reason {
  proved require planned.size == week.shifts.size
    and every route in planned { are_timed(route.visits, week.travel) }
  proved require idle.size == week.shifts.size
    and every route in idle { are_timed(route.visits, week.travel) }
  claim is_so(week, index, result)
  claim if result is :out_of_hours {
    every i in 0..week.shifts.size {
      not (could_take(week, i, index) and fits(week, index, idle[i]))
    }
  }

  claim if result is :all_busy | :other_half | :out_of_rounds {
    (result is not :all_busy) == any i in 0..week.shifts.size {
      could_take(week, i, index) and fits(week, index, planned[i])
    }
  }

  claim if result is :other_half | :out_of_rounds {
    (result is :other_half) == trip_would_not_fit(week, index, planned)
  }

  ride = week.rides[index]
  job = Job.new(week, index)
  if week.travel.between(ride.from, ride.to) == too_far { return :no_road }
  if job.closes < job.opens { return :too_tight }

  if week.shifts.all(shift => shift.day != ride.day) { return :no_volunteer }

  shifts = suitable_shifts(week, index)
  if shifts.is_empty() { return :no_vehicle }
  if shifts.all(i => idle[i].best_fit(job, week.travel) is none) { return :out_of_hours }
  if shifts.all(i => planned[i].best_fit(job, week.travel) is none) { return :all_busy }
  if is_kept_out_by_other_half(week, index, shifts, planned) { :other_half } else { :out_of_rounds }
}

// Lists the shifts on the ride's day whose vehicles are large enough.
fn suitable_shifts(week: Week, index: Size) -> List<Size> {
  claim lists_those_that_could_take(week, result, index)

  ride = week.rides[index]
  var shifts = List<Size>()
  for i, shift in week.shifts {
    volunteer = week.volunteers[shift.volunteer]
    has_room = volunteer.seats >= ride.seats() and volunteer.wheelchair_spaces >= ride.wheelchairs()
    if shift.day == ride.day and has_room { shifts.push(i) }
  }

  shifts
}

fn is_kept_out_by_other_half(week: Week, index: Size, shifts: [Size], planned: [Route]) -> Bool {
  proved require planned.size == week.shifts.size
    and every route in planned { are_timed(route.visits, week.travel) }
  proved require lists_those_that_could_take(week, shifts, index)
  claim result == trip_would_not_fit(week, index, planned)

  other = week.other_half(index) else return false
  (out, home) = (Job.new(week, min(index, other)), Job.new(week, max(index, other)))
  routes = shifts.map(i => planned[i])
  found = pairing.best_pairing(routes, out, home, week.travel)

  prove if found is none {
    every a in shifts {
      every b in shifts {
        not pairing.would_fit(out, planned[a], home, planned[b], a == b, week.travel)
      }
    }
  }

  found is none
}

spec fn lists_those_that_could_take(week: Week, shifts: [Size], index: Size) -> Bool {
  (every i in 0..week.shifts.size {
    if could_take(week, i, index) { shifts.has(i) }
  })
    and every m, shift in shifts {
      could_take(week, shift, index) and every earlier in shifts[..m] { earlier < shift }
    }
}
