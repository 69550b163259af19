// Other passengers never keep a wheelchair user out of a settled day, even one who's on standby.
// That's the only time that a standby booking takes anyone's place, and it upsets few if it can.
part of standby

// A ride with no wheelchair. It's stuck if it fits in no outing but its own.
data Rider { ride: Size, is_stuck: Bool }

// The riders who come off a route to make room, and the driving that it then has more than now.
data Clearing { route: Size, off: List<Rider>, added: Int }

// Returns false, and changes nothing, if the booking wouldn't fit even with only wheelchair rides.
fn DayPlan.try_make_room(edit self, week: Week, booking: Size) -> Bool {
  proved require @is_timed(week)
  claim @is_timed(week)
  claim result or self == old self

  choices = @ways_to_clear(week, booking)
  chosen = choices.min_by(clearings => upset(week, clearings)) else return false

  var off = List<(Size, Size)>()
  for clearing in chosen {
    rides = clearing.off.map(rider => rider.ride)
    @routes[clearing.route] = @without(week, clearing.route, rides)
    for ride in rides { off.push((ride, clearing.route)) }
  }

  if not @try_add(week, booking) { panic("room was made for it") }
  off.sort_by(((ride, _)) => turn_of(week, ride))
  @put_back(week, off)
  @retry_left_over(week)
  true
}

// Each way clears one route, or one for each ride of a trip.
fn DayPlan.ways_to_clear(self, week: Week, booking: Size) -> List<List<Clearing>> {
  var ways = List<List<Clearing>>()
  for whole in @clearings(week, rides_of(week, booking)) { ways.push([whole]) }
  if week.rides[booking].half != :out { return ways }

  ways_home = @clearings(week, [booking + 1])
  for out in @clearings(week, [booking]) {
    for home in ways_home {
      if out.route != home.route { ways.push([out, home]) }
    }
  }

  ways
}

// Less is better, in this order: the rides that may be lost, the rides that come off, those of them
// that aren't on standby, and the driving.
fn upset(week: Week, clearings: [Clearing]) -> (Int, Int, Int, Int) {
  off = clearings.flat_map(clearing => clearing.off)
  var lost = List<Size>()
  for rider in off.filter(rider => rider.is_stuck) {
    for ride in rides_of(week, booking_of(week, rider.ride)) { lost.push_unique(ride) }
  }

  planned = off.count(rider => not week.rides[rider.ride].is_standby)
  (lost.size, off.size, planned, clearings.sum(clearing => clearing.added))
}

// Lists each route that could take one ride, or both of a trip's.
fn DayPlan.clearings(self, week: Week, rides: [Size]) -> List<Clearing> {
  var found = List<Clearing>()
  for route, shift in @shifts {
    if week.volunteers[week.shifts[shift].volunteer].wheelchair_spaces == 0 { continue }
    if @clearing(week, route, rides) is some(clearing) { found.push(clearing) }
  }

  found
}

// Starts with every rider off, and lets each in turn keep their place if that still leaves room.
fn DayPlan.clearing(self, week: Week, route: Size, rides: [Size]) -> Clearing? {
  var off = @routes[route].outing().stops
    .filter(stop => stop.action is :pick_up and not week.rides[stop.ride].uses_wheelchair)
    .map(stop => stop.ride)
  var driving = try driving_with(week, @without(week, route, off), rides)

  var riders = off.map(ride => Rider { ride, is_stuck: not @fits_elsewhere(week, ride, route) })
  riders.sort_by(rider => (not rider.is_stuck, turn_of(week, rider.ride)))
  for rider in riders {
    fewer = off.filter(ride => ride != rider.ride)
    driving = driving_with(week, @without(week, route, fewer), rides) else continue
    off = fewer
  }

  riders.retain(rider => off.has(rider.ride))
  Clearing { route, off: riders, added: driving - @routes[route].driving }
}

// Returns the route's least driving with one ride or both of a trip's, or none if they don't fit.
fn driving_with(week: Week, route: Route, rides: [Size]) -> Int? {
  first = Job.new(week, rides[0])
  added = match rides {
    [_, home] => pairing.fit_both(route, first, Job.new(week, home), week.travel, :exact)?.added()
    else => route.best_fit(first, week.travel)?.added
  }

  route.driving + try added
}

fn DayPlan.fits_elsewhere(self, week: Week, ride: Size, own: Size) -> Bool {
  job = Job.new(week, ride)
  for i, route in @routes {
    if i != own and route.best_fit(job, week.travel) is not none { return true }
  }

  false
}

// The other stops keep their order.
fn DayPlan.without(self, week: Week, route: Size, rides: [Size]) -> Route {
  claim are_timed(result.visits, week.travel)

  stops = @routes[route].outing().stops.filter(stop => not rides.has(stop.ride))
  Route.through(week, @shifts[route], stops)
}

// Each ride goes back in the route that it came off if it can, or else in any other.
fn DayPlan.put_back(edit self, week: Week, off: [(Size, Size)]) {
  proved require @is_timed(week)
  claim @is_timed(week)

  var lost = List<Size>()
  for (ride, own) in off {
    job = Job.new(week, ride)
    if @routes[own].best_fit(job, week.travel) is not none {
      @put_in(week, job, own)
    } else if not @try_add_ride(week, ride) {
      lost.push_unique(booking_of(week, ride))
    }
  }

  // A trip is left over whole.
  for booking in lost {
    rides = rides_of(week, booking)
    for route in 0..@routes.size {
      if @routes[route].visits.any(visit => rides.has(visit.ride)) {
        @routes[route] = @without(week, route, rides)
      }
    }
  }

  @left_over.append(lost)
}

// Taking rides off can leave a gap for one that didn't fit before.
fn DayPlan.retry_left_over(edit self, week: Week) {
  proved require @is_timed(week)
  claim @is_timed(week)

  waiting = replace(edit @left_over, []).sorted_by(booking => turn_of(week, booking))
  for booking in waiting {
    if not @try_add(week, booking) { @left_over.push(booking) }
  }
}

// It goes by line, with the standby bookings last.
fn turn_of(week: Week, ride: Size) -> (Bool, Size) { (week.rides[ride].is_standby, ride) }

fn booking_of(week: Week, ride: Size) -> Size {
  if week.rides[ride].half == :home { ride - 1 } else { ride }
}
