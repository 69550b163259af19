// Says why each ride is left over, so that the coordinator knows what to change.
import unicode
import ./plan { Plan }
import ./route { Job, Route }
import ./travel { too_far }
import ./week { Day, Week }

// A ride gets the first of these that applies.
pub table Reason | message: Str {
  no_road        | "The roads that were entered don't make that journey in a day."
  too_tight      | "The promised times are too close for boarding and the journey."
  no_volunteer   | "No volunteer has hours that day."
  no_vehicle     | "No vehicle that day has the seats or wheelchair space."
  out_of_hours   | "No volunteer with a suitable vehicle could do it within their hours."
  all_busy       | "Every volunteer who could do it is busy with other rides."
  out_of_rounds  | "It would fit, but the search ran out of rounds. Try more."
}

// If the passenger has another ride that day, leaving this one over may strand them.
pub data Explanation { ride: Size, reason: Reason, has_other_ride: Bool }

// Lists the rides by day, and then by pickup time.
pub fn explain(week: Week, plan: Plan) -> List<Explanation> {
  claim is_permutation(result.map(explanation => explanation.ride), plan.left_over)

  var traveling = Set<(Text, Day)>()
  for outing in plan.outings {
    for stop in outing.stops { traveling.add(passenger_and_day(week, stop.ride)) }
  }

  idle = List.filled_by(week.shifts.size, shift => Route.new(week, shift))
  planned =
    List.filled_by(week.shifts.size, shift => Route.through(week, shift, plan.outings[shift].stops))
  in_order = plan.left_over.sorted_by(i => (Int(week.rides[i].day), week.rides[i].pickup.opens))
  in_order.map(ride => Explanation {
    ride,
    reason: reason_for(week, ride, idle, planned),
    has_other_ride: traveling.has(passenger_and_day(week, ride)),
  })
}

fn passenger_and_day(week: Week, ride: Size) -> (Text, Day) {
  (unicode.name_key(week.rides[ride].passenger), week.rides[ride].day)
}

// `idle` and `planned` have a route for each shift: an empty one, and the one on its sheet.
fn reason_for(week: Week, index: Size, idle: [Route], planned: [Route]) -> Reason {
  ride = week.rides[index]
  job = Job.new(week, index)
  if week.travel.between(ride.from, ride.to) == too_far { return :no_road }
  if job.closes < job.opens { return :too_tight }

  var shifts = List<Size>()
  for i, shift in week.shifts {
    if shift.day == ride.day { shifts.push(i) }
  }

  if shifts.is_empty() { return :no_volunteer }

  shifts.retain(i => {
    volunteer = week.volunteers[week.shifts[i].volunteer]
    volunteer.seats >= ride.seats() and volunteer.wheelchair_spaces >= ride.wheelchairs()
  })

  if shifts.is_empty() { return :no_vehicle }
  if shifts.all(i => idle[i].best_fit(job, week.travel) is none) { return :out_of_hours }
  if shifts.all(i => planned[i].best_fit(job, week.travel) is none) { return :all_busy }
  :out_of_rounds
}
