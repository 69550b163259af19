// Other passengers never keep a wheelchair user out of a settled day, even one who's on standby.
// That's the only time that a standby booking takes anyone's place.
//
// NOTES.md gives the rules under "Making room", and each has a function:
//   1. Who stays in a van         `who_must_come_off`, in standby_vans.stet
//   2. Which vans                 `choose_vans`, in standby_vans.stet
//   3. Where the others go        `move_in`
//   4. A lost trip holds no seat  `move_in_with_fewest_off`
//   5. Gaps are filled            `fill_gaps`
//
// A booking is "lost" if it had a place, and making room leaves it over.
part of standby

// The day once a booking has moved in. Its left-over list doesn't have the `lost` bookings yet.
data Outcome { day: DayPlan, lost: List<Booking> }

// Returns false, and changes nothing, if the booking wouldn't fit even with only wheelchair rides.
fn DayPlan.try_make_room(
  edit self,
  week: Week,
  booking: Booking,
  edit bumps: Map<Size, Bump>,
) -> Bool {
  proved require @is_timed(week)
  claim @is_timed(week)
  claim result or self == old self

  clearing = @choose_vans(week, booking) else return false
  Outcome { day, lost } = @move_in_with_fewest_off(week, booking, clearing.off)
  bumped = rides_of_all(week, lost)
  for ride in bumped {
    bumps[ride] = Bump { driver: @driver_of(week, ride), booking }
  }

  self = day
  @left_over.append(bumped)
  @fill_gaps(week)
  true
}

// Which trips are lost is only known by trying. Their other seats are then free, and if that lets
// someone stay after all, it's tried again with fewer off.
fn DayPlan.move_in_with_fewest_off(
  self,
  week: Week,
  booking: Booking,
  in_the_way: [Occupant],
) -> Outcome {
  proved require @is_timed(week)
  claim result.day.is_timed(week)

  var off = who_must_come_off(week, in_the_way, rides => @fits_without(week, booking, rides))
  loop {
    outcome = @move_in(week, booking, rides_taken_off(week, off))
    fewer = who_must_come_off(
      week,
      with_whole_bookings(week, off, outcome.lost),
      rides => @fits_without(week, booking, rides),
    )
    if fewer.size == off.size { return outcome }
    off = fewer
  }
}

fn DayPlan.fits_without(self, week: Week, booking: Booking, rides: [Size]) -> Bool {
  proved require @is_timed(week)

  var trial = copy self
  trial.take_off(week, rides)
  trial.try_add(week, booking)
}

// Adds the booking to a copy of the day, ahead of the rides that come `off`.
fn DayPlan.move_in(self, week: Week, booking: Booking, off: [Size]) -> Outcome {
  proved require @is_timed(week)
  claim result.day.is_timed(week)

  var day = copy self
  day.take_off(week, off)
  if not day.try_add(week, booking) { panic("room was made for it") }

  // A trip that found no place gets a second try, in those that the other such trips have freed.
  var lost = List<Booking>()
  for other in day.put_back(week, off, self) {
    is_trip = week.ride_home(other.first) is not none
    if is_trip and day.put_back(week, week.rides_of(other), self).is_empty() { continue }
    lost.push(other)
  }

  Outcome { day, lost }
}

fn DayPlan.take_off(edit self, week: Week, rides: [Size]) {
  proved require @is_timed(week)
  claim @is_timed(week)

  for route in 0..@routes.size {
    if rides.any(ride => carries(@routes[route], ride)) {
      @routes[route] = @without(week, route, rides)
    }
  }
}

fn DayPlan.without(self, week: Week, route: Size, rides: [Size]) -> Route {
  claim are_timed(result.visits, week.travel)

  @routes[route].with_only(week, @shifts[route], ride => not rides.has(ride))
}

// Each ride goes back in the route that it had `before` if it can, or else in the cheapest other.
// Returns the bookings that found no place.
fn DayPlan.put_back(edit self, week: Week, off: [Size], before: DayPlan) -> List<Booking> {
  proved require @is_timed(week)
  claim @is_timed(week)

  var unplaced = List<Booking>()
  for ride in off.sorted_by(ride => turn_of(week, ride)) {
    (job, own) = (Job.new(week, ride), before.route_of(ride))
    if @routes[own].best_fit(job, week.travel) is not none {
      @put_in(week, job, own)
    } else if not @try_add_ride(week, ride) {
      unplaced.push_unique(week.booking_of(ride))
    }
  }

  // A trip is left over whole.
  @take_off(week, rides_of_all(week, unplaced))
  unplaced
}

// Taking rides off can leave a gap for a booking that didn't fit before.
fn DayPlan.fill_gaps(edit self, week: Week) {
  proved require @is_timed(week)
  claim @is_timed(week)

  waiting = replace(edit @left_over, []).sorted_by(ride => turn_of(week, ride))
  for booking in week.bookings_among(waiting) {
    if not @try_add(week, booking) { @left_over.append(week.rides_of(booking)) }
  }
}

// It goes by line, with the standby bookings last.
fn turn_of(week: Week, ride: Size) -> (Bool, Size) { (week.rides[ride].is_standby, ride) }

fn rides_of_all(week: Week, bookings: [Booking]) -> List<Size> {
  bookings.flat_map(booking => week.rides_of(booking))
}

fn DayPlan.driver_of(self, week: Week, ride: Size) -> Size {
  week.shifts[@shifts[@route_of(ride)]].volunteer
}

fn DayPlan.route_of(self, ride: Size) -> Size {
  @routes.find_where(route => carries(route, ride)) else panic("the ride has a place")
}

fn carries(route: Route, ride: Size) -> Bool { route.visits.any(visit => visit.ride == ride) }
