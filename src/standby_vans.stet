// Chooses the vans in which to make room for a standby wheelchair booking, and who has to come off
// them. Nothing here changes the day: standby_room.stet carries out the choice.
part of standby

// A ride with no wheelchair, in a van that the booking might take.
data Occupant {
  ride: Size,
  is_stuck: Bool,                 // It fits in no outing but its own.
  comes_off_whole: Bool = false,  // Any other half comes off too, even if it's not in the way.
}

// A van's route, and which of the booking's rides would go in it.
data Placement { route: Size, rides: List<Size> }

// One way to make room, in one van or in one for each ride of a trip. `added` is the driving that
// those routes would have more than now.
data Clearing { placements: List<Placement>, off: List<Occupant>, added: Int }

// How much a clearing upsets the day. Less is better, in the order of these fields.
data Upset {
  stuck_rides: Int,  // counting both halves of a trip if either is stuck
  rides_off: Int,
  planned_rides_off: Int,  // those that aren't on standby
  added_driving: Int,
}

Upset is Ordered

// Lets each occupant in turn keep their place, if it's enough to take off the rest. Returns those
// who can't.
fn who_must_come_off(
  week: Week,
  occupants: [Occupant],
  is_enough: fn([Size]) -> Bool,
) -> List<Occupant> {
  in_turn = occupants.sorted_by(occupant => (not occupant.is_stuck, turn_of(week, occupant.ride)))
  var off = copy occupants
  for next in in_turn {
    staying = rides_taken_off(week, [next])
    rest = off.filter(other => not staying.has(other.ride))
    if is_enough(rides_taken_off(week, rest)) { off = rest }
  }

  off
}

fn rides_taken_off(week: Week, off: [Occupant]) -> List<Size> {
  var rides = off.map(occupant => occupant.ride)
  for occupant in off {
    if occupant.comes_off_whole and week.other_half(occupant.ride) is some(half) {
      rides.push_unique(half)
    }
  }

  rides
}

// Marks those who belong to these bookings as coming off whole.
fn with_whole_bookings(week: Week, off: [Occupant], bookings: [Booking]) -> List<Occupant> {
  off.map(occupant => Occupant {
    ..occupant,
    comes_off_whole: occupant.comes_off_whole or bookings.has(week.booking_of(occupant.ride)),
  })
}

// Of equals, this returns the first.
fn DayPlan.choose_vans(self, week: Week, booking: Booking) -> Clearing? {
  @ways_to_clear(week, booking).min_by(way => {
    @with_stuck_trips_off(week, way)?.upset(week) else way.upset(week)
  })
}

fn Clearing.upset(self, week: Week) -> Upset {
  var stuck = List<Booking>()
  for occupant in @off {
    if occupant.is_stuck { stuck.push_unique(week.booking_of(occupant.ride)) }
  }

  Upset {
    stuck_rides: rides_of_all(week, stuck).size,
    rides_off: @off.size,
    planned_rides_off: @off.count(occupant => not week.rides[occupant.ride].is_standby),
    added_driving: @added,
  }
}

// A stuck ride's trip will probably be lost, so this supposes that its other half holds no seat in
// these vans. Returns none unless someone can then stay. It's a guess, for comparing vans.
fn DayPlan.with_stuck_trips_off(self, week: Week, clearing: Clearing) -> Clearing? {
  placements = clearing.placements
  trips = clearing.off
    .filter(occupant => {
      occupant.is_stuck
        and week.other_half(occupant.ride) is some(half)
        and placements.any(placement => carries(@routes[placement.route], half))
    })
    .map(occupant => week.booking_of(occupant.ride))
  if trips.is_empty() { return none }

  off = who_must_come_off(
    week,
    with_whole_bookings(week, clearing.off, trips),
    rides => @added_by(week, placements, rides) is not none,
  )
  if off.size == clearing.off.size { none } else { @clearing_of(week, placements, off) }
}

// Lists the ways that use one van, and then those that use one for each ride of a trip.
fn DayPlan.ways_to_clear(self, week: Week, booking: Booking) -> List<Clearing> {
  var ways = @ways_in_one_van(week, week.rides_of(booking))
  ride_home = week.ride_home(booking.first) else return ways

  ways_home = @ways_in_one_van(week, [ride_home])
  for out in @ways_in_one_van(week, [booking.first]) {
    for home in ways_home {
      if out.placements[0].route == home.placements[0].route { continue }
      ways.push(Clearing {
        placements: out.placements + home.placements,
        off: out.off + home.off,
        added: out.added + home.added,
      })
    }
  }

  ways
}

// Lists a way for each van that could take one ride, or both of a trip's.
fn DayPlan.ways_in_one_van(self, week: Week, rides: [Size]) -> List<Clearing> {
  var ways = List<Clearing>()
  for route, shift in @shifts {
    if week.volunteers[week.shifts[shift].volunteer].wheelchair_spaces == 0 { continue }
    if @way_to_clear(week, route, rides) is some(way) { ways.push(way) }
  }

  ways
}

// Returns none if the rides wouldn't fit even with every occupant off.
fn DayPlan.way_to_clear(self, week: Week, route: Size, rides: [Size]) -> Clearing? {
  placements = [Placement { route, rides }]
  all = @routes[route].outing().stops
    .filter(stop => stop.action is :pick_up and not week.rides[stop.ride].uses_wheelchair)
    .map(stop => stop.ride)
  if @added_by(week, placements, all) is none { return none }

  occupants = all.map(ride => Occupant {
    ride,
    is_stuck: not placing.fits_elsewhere(@routes, route, Job.new(week, ride), week.travel),
  })

  off = who_must_come_off(week, occupants, gone => @added_by(week, placements, gone) is not none)
  @clearing_of(week, placements, off)
}

fn DayPlan.clearing_of(
  self,
  week: Week,
  placements: [Placement],
  take off: List<Occupant>,
) -> Clearing {
  added = @added_by(week, placements, rides_taken_off(week, off))
    else panic("the others only stay if it fits")
  Clearing { placements, off, added }
}

// Returns the least driving that the routes gain with their new rides, once those `off` are gone,
// or none if any doesn't fit.
fn DayPlan.added_by(self, week: Week, placements: [Placement], off: [Size]) -> Int? {
  var total = 0
  for Placement { route, rides } in placements {
    (shorter, first) = (@without(week, route, off), Job.new(week, rides[0]))
    added = match rides {
      [_, home] =>
        pairing.fit_both(shorter, first, Job.new(week, home), week.travel, :exact)?.added()
      else => shorter.best_fit(first, week.travel)?.added
    }

    total += shorter.driving - @routes[route].driving + try added
  }

  total
}
