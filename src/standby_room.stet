// Other passengers never keep a wheelchair user out of a settled day, even one who's on standby.
// That's the only time that a standby booking takes anyone's place, and it upsets few if it can.
part of standby

// A ride with no wheelchair. It's stuck if it fits in no outing but its own.
data Rider { ride: Size, is_stuck: Bool }

// The riders who come off a route to make room for some of a booking's `rides`, and the driving
// that it then has more than now.
data Clearing { route: Size, rides: List<Size>, off: List<Rider>, added: Int }

// The riders who are in a booking's way. The `lost` trips come off whole, so they hold no place
// even where they aren't in the way.
data Room { off: List<Rider>, lost: List<Booking> = [] }

fn Room.rides(self, week: Week) -> List<Size> {
  var rides = @lost.flat_map(trip => week.rides_of(trip))
  for rider in @off { rides.push_unique(rider.ride) }
  rides
}

// Lets each rider in turn keep their place, if it's enough to take off the rest. A lost trip keeps
// both its places, or neither.
fn Room.let_stay(edit self, week: Week, is_enough: fn([Size]) -> Bool) {
  for rider in @off.sorted_by(rider => (not rider.is_stuck, turn_of(week, rider.ride))) {
    booking = week.booking_of(rider.ride)
    staying: List<Size> = if @lost.has(booking) { week.rides_of(booking) } else { [rider.ride] }
    if not is_enough(@rides(week).filter(ride => not staying.has(ride))) { continue }
    @off.retain(other => not staying.has(other.ride))
    @lost.retain(trip => trip != booking)
  }
}

// Returns false, and changes nothing, if the booking wouldn't fit even with only wheelchair rides.
fn DayPlan.try_make_room(
  edit self,
  week: Week,
  booking: Booking,
  edit bumps: Map<Size, Bump>,
) -> Bool {
  proved require @is_timed(week)
  claim @is_timed(week)
  claim result or self == old self

  choices = @ways_to_clear(week, booking)
  chosen = choices.min_by(clearings => @upset(week, clearings)) else return false

  var room = Room { off: chosen.flat_map(clearing => clearing.off) }
  room.let_stay(week, rides => @fits_without(week, booking, rides))

  // Which trips are lost is only known by trying. If someone can then stay after all, it's tried
  // again with fewer off.
  loop {
    var after = copy self
    lost = after.move_in(week, booking, room.rides(week))
    for trip in lost.filter(other => week.ride_home(other.first) is not none) {
      room.lost.push_unique(trip)
    }

    count = room.off.size
    room.let_stay(week, rides => @fits_without(week, booking, rides))
    if room.off.size < count { continue }

    for ride in lost.flat_map(other => week.rides_of(other)) {
      route = @route_of(ride) else panic("it came off one")
      bumps[ride] = Bump { driver: week.shifts[@shifts[route]].volunteer, booking }
    }

    self = after
    @left_over.append(lost.flat_map(other => week.rides_of(other)))
    @retry_left_over(week)
    return true
  }
}

// Adds the booking ahead of the rides that come `off`. Returns the bookings that are left over.
fn DayPlan.move_in(edit self, week: Week, booking: Booking, off: [Size]) -> List<Booking> {
  proved require @is_timed(week)
  claim @is_timed(week)

  before = copy self
  @take_off(week, off)
  if not @try_add(week, booking) { panic("room was made for it") }

  // One lost trip may fit in the places that another has freed.
  var lost = List<Booking>()
  for other in @put_back(week, off, before) {
    is_trip = week.ride_home(other.first) is not none
    if is_trip and @put_back(week, week.rides_of(other), before).is_empty() { continue }
    lost.push(other)
  }

  lost
}

fn DayPlan.fits_without(self, week: Week, booking: Booking, rides: [Size]) -> Bool {
  proved require @is_timed(week)

  var trial = copy self
  trial.take_off(week, rides)
  trial.try_add(week, booking)
}

// Each way clears one route, or one for each ride of a trip.
fn DayPlan.ways_to_clear(self, week: Week, booking: Booking) -> List<List<Clearing>> {
  var ways = List<List<Clearing>>()
  for whole in @clearings(week, week.rides_of(booking)) { ways.push([whole]) }
  ride_home = week.ride_home(booking.first) else return ways

  ways_home = @clearings(week, [ride_home])
  for out in @clearings(week, [booking.first]) {
    for home in ways_home {
      if out.route != home.route { ways.push([out, home]) }
    }
  }

  ways
}

// Less is better, in this order: the rides that may be lost, the rides that come off, those of them
// that aren't on standby, and the driving.
fn DayPlan.upset(self, week: Week, clearings: [Clearing]) -> (Int, Int, Int, Int) {
  var room = Room { off: clearings.flat_map(clearing => clearing.off) }
  var added = clearings.sum(clearing => clearing.added)

  // Nobody has to come off for the other half of a stuck ride.
  for rider in room.off.filter(rider => rider.is_stuck) {
    other = week.other_half(rider.ride) else continue
    if clearings.any(clearing => carries(@routes[clearing.route], other)) {
      room.lost.push_unique(week.booking_of(other))
    }
  }

  if not room.lost.is_empty() {
    room.let_stay(week, off => {
      costs = clearings.filter_map(clearing => @added_by(week, clearing.route, clearing.rides, off))
      if costs.size == clearings.size { added = costs.sum() }
      costs.size == clearings.size
    })
  }

  var lost = List<Size>()
  for rider in room.off.filter(rider => rider.is_stuck) {
    for ride in week.rides_of(week.booking_of(rider.ride)) { lost.push_unique(ride) }
  }

  planned = room.off.count(rider => not week.rides[rider.ride].is_standby)
  (lost.size, room.off.size, planned, added)
}

// Lists each route that could take one ride, or both of a trip's.
fn DayPlan.clearings(self, week: Week, rides: [Size]) -> List<Clearing> {
  var found = List<Clearing>()
  for route, shift in @shifts {
    if week.volunteers[week.shifts[shift].volunteer].wheelchair_spaces == 0 { continue }
    if @clearing(week, route, rides) is some(clearing) { found.push(clearing) }
  }

  found
}

// Starts with every rider off.
fn DayPlan.clearing(self, week: Week, route: Size, rides: [Size]) -> Clearing? {
  all = @routes[route].outing().stops
    .filter(stop => stop.action is :pick_up and not week.rides[stop.ride].uses_wheelchair)
    .map(stop => stop.ride)
  if @added_by(week, route, rides, all) is none { return none }

  var room = Room {
    off: all.map(ride => Rider {
      ride,
      is_stuck: not placing.fits_elsewhere(@routes, route, Job.new(week, ride), week.travel),
    }),
  }

  room.let_stay(week, off => @added_by(week, route, rides, off) is not none)
  added = @added_by(week, route, rides, room.rides(week)) else panic("they only stay if it fits")
  Clearing { route, rides, off: room.off, added }
}

// Returns the least driving that the route gains with one ride or both of a trip's, once those
// `off` are gone, or none if they don't fit.
fn DayPlan.added_by(self, week: Week, route: Size, rides: [Size], off: [Size]) -> Int? {
  (shorter, first) = (@without(week, route, off), Job.new(week, rides[0]))
  added = match rides {
    [_, home] => pairing.fit_both(shorter, first, Job.new(week, home), week.travel, :exact)?.added()
    else => shorter.best_fit(first, week.travel)?.added
  }

  shorter.driving - @routes[route].driving + try added
}

fn DayPlan.route_of(self, ride: Size) -> Size? { @routes.find_where(route => carries(route, ride)) }

fn carries(route: Route, ride: Size) -> Bool { route.visits.any(visit => visit.ride == ride) }

fn DayPlan.without(self, week: Week, route: Size, rides: [Size]) -> Route {
  claim are_timed(result.visits, week.travel)

  @routes[route].with_only(week, @shifts[route], ride => not rides.has(ride))
}

fn DayPlan.take_off(edit self, week: Week, rides: [Size]) {
  proved require @is_timed(week)
  claim @is_timed(week)

  for route in 0..@routes.size {
    if rides.any(ride => carries(@routes[route], ride)) {
      @routes[route] = @without(week, route, rides)
    }
  }
}

// Each ride goes back in the route that it had `before` if it can, or else in any other. Returns
// the bookings that are left over.
fn DayPlan.put_back(edit self, week: Week, off: [Size], before: DayPlan) -> List<Booking> {
  proved require @is_timed(week)
  claim @is_timed(week)

  var lost = List<Booking>()
  for ride in off.sorted_by(ride => turn_of(week, ride)) {
    job = Job.new(week, ride)
    own = before.route_of(ride) else panic("it came off one")
    if @routes[own].best_fit(job, week.travel) is not none {
      @put_in(week, job, own)
    } else if not @try_add_ride(week, ride) {
      lost.push_unique(week.booking_of(ride))
    }
  }

  // A trip is left over whole.
  @take_off(week, lost.flat_map(booking => week.rides_of(booking)))
  lost
}

// Taking rides off can leave a gap for one that didn't fit before.
fn DayPlan.retry_left_over(edit self, week: Week) {
  proved require @is_timed(week)
  claim @is_timed(week)

  waiting = replace(edit @left_over, []).sorted_by(ride => turn_of(week, ride))
  for booking in week.bookings_among(waiting) {
    if not @try_add(week, booking) { @left_over.append(week.rides_of(booking)) }
  }
}

// It goes by line, with the standby bookings last.
fn turn_of(week: Week, ride: Size) -> (Bool, Size) { (week.rides[ride].is_standby, ride) }
