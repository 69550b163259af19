// One shift's stops in order, with the slack times that make it quick to test another ride.
//
// Each visit stores the soonest that the car can leave it, and the latest that it can start without
// breaking any later promise. So testing a ride only looks at the visits during that ride, and
// never at the rest of the day.
part proofs/route

import ./fitting { Fitting, Leg }
import ./plan { Action, Outing, Stop }
import ./travel { Place, TravelTimes, detours_save_no_time, minutes_in_day }
import ./week { Ride, Week }

// What the search needs to know of a ride. `ride` is its index in the week.
pub data Job {
  ride: u32,
  from: Place,
  to: Place,
  opens: i32,
  closes: i32,  // the last pickup that can still arrive in time
  arrive_by: i32,
  boarding: i32,
  seats: i32,
  wheelchairs: i8,
}

pub inline fn Job.uses_wheelchair(self) -> Bool { @wheelchairs > 0 }

pub spec fn Job.is_sound(self, travel: TravelTimes) -> Bool {
  0 <= @opens <= minutes_in_day
    and 0 <= @boarding <= minutes_in_day
    and @seats >= 0
    and @closes + @boarding + travel.minutes(@from, @to) <= @arrive_by
}

spec fn Job.is_for(self, ride: Ride, travel: TravelTimes) -> Bool {
  @from == ride.from
    and @to == ride.to
    and @opens == ride.pickup.opens
    and @arrive_by == ride.arrive_by
    and @closes == min(
      ride.pickup.closes,
      ride.arrive_by - ride.boarding - travel.minutes(ride.from, ride.to),
    )
    and @boarding == ride.boarding
    and @wheelchairs == Int(ride.uses_wheelchair)
    and @seats + @wheelchairs == 1 + ride.companions
}

pub fn Job.new(week: Week, index: Size) -> Job {
  claim result.is_sound(week.travel) and result.ride == index
  claim week.rides.get(index) is some(ride) and result.is_for(ride, week.travel)

  ride = week.rides[index]
  direct = ride.boarding + week.travel.between(ride.from, ride.to)
  closes = min(ride.pickup.closes, ride.arrive_by - direct)
  Job {
    ride: u32(index),
    from: ride.from,
    to: ride.to,
    opens: i32(ride.pickup.opens),
    closes: i32(closes),
    arrive_by: i32(ride.arrive_by),
    boarding: i32(ride.boarding),
    seats: i32(ride.seats()),
    wheelchairs: i8(ride.wheelchairs()),
  }
}

// Where a job can go: its pickup follows visit `pickup_after`, and its drop-off follows that
// pickup or visit `drop_after`, whichever is later. `added` is the extra minutes of driving.
pub data Fit { added: Int, pickup_after: Int, drop_after: Int }

pub const no_ride = u32.max_value()

// Every time in a route that keeps the rules fits in a day.
pub type Time = i16 where 0 <= it <= minutes_in_day

pub data Visit {
  place: Place,
  opens: Time,
  closes: Time,
  boarding: Time = 0,
  seats: i32 = 0,  // These two are negative for a drop-off.
  wheelchairs: i8 = 0,
  ride: u32 = no_ride,
  action: Action = :pick_up,

  // `refresh` works out the rest.
  leaves: Time = 0,
  latest: Time = 0,
  leg: Time = 0,        // the drive to the next visit
  free_seats: u16 = 0,  // as the car leaves
  free_spaces: u16 = 0,
}

// The first and last visits are to the volunteer's home.
pub type Route { pub readonly visits: List<Visit>, pub readonly driving: Int = 0 }

pub fn Route.new(week: Week, shift_index: Size) -> Route { Route.through(week, shift_index, []) }

// The stops have to keep the rules. Their times are worked out again.
pub fn Route.through(week: Week, shift_index: Size, stops: [Stop]) -> Route {
  claim are_timed(result.visits, week.travel) and result.visits.size == stops.size + 2
  claim is_home(result.visits[0], week, shift_index)
    and is_home(result.visits[stops.size + 1], week, shift_index)
  claim every i, stop in stops {
    is_stop(result.visits[i + 1], Job.new(week, stop.ride), stop.action)
  }

  claim week.volunteers.get(week.shifts[shift_index].volunteer) is some(volunteer)
    and result.visits[0].free_seats == volunteer.seats
    and result.visits[0].free_spaces == volunteer.wheelchair_spaces

  shift = week.shifts[shift_index]
  volunteer = week.volunteers[shift.volunteer]
  home = Visit {
    place: volunteer.home,
    opens: Time(shift.hours.opens),
    closes: Time(shift.hours.closes),
    leaves: Time(shift.hours.opens),
    latest: Time(shift.hours.closes),
    free_seats: volunteer.seats,
    free_spaces: volunteer.wheelchair_spaces,
  }

  var route = Route { visits: [home] }
  for stop in stops {
    route.visits.push(Visit.of(Job.new(week, stop.ride), stop.action))
  }

  route.visits.push(home)
  route.refresh(1, route.visits.size - 1, week.travel)
  if route.visits.any(visit => visit.starts() > visit.latest) { panic("the stops keep the rules") }
  route
}

// Returns the shift's route with only the rides that it `keeps`. Their stops keep their order.
pub inline fn Route.with_only(
  self,
  week: Week,
  shift_index: Size,
  keeps: fn(Size) -> Bool,
) -> Route {
  Route.through(week, shift_index, @outing().stops.filter(stop => keeps(stop.ride)))
}

spec fn is_home(visit: Visit, week: Week, shift_index: Size) -> Bool {
  shift = week.shifts.get(shift_index) else return false
  week.volunteers.get(shift.volunteer)?.home == visit.place
    and visit.opens == shift.hours.opens
    and visit.closes == shift.hours.closes
}

spec fn is_stop(visit: Visit, job: Job, action: Action) -> Bool {
  visit.ride == job.ride and visit.action == action and match action {
    :pick_up => is_call_of(visit, job, job.from, job.closes, 1)
    :drop_off => is_call_of(visit, job, job.to, job.arrive_by, -1)
  }
}

// The slack times and free seats are right, and no visit is too late.
pub spec fn are_timed(visits: [Visit], travel: TravelTimes) -> Bool {
  opaque
  has_home_ends(visits)
    and every i in 0..visits.size - 1 { is_timed(visits[i], visits[i + 1], travel) }
}

pub spec fn has_home_ends(visits: [Visit]) -> Bool {
  if visits.size < 2 { return false }
  (first, last) = (visits[0], visits[visits.size - 1])
  first.leaves == first.opens
    and first.boarding == 0
    and last.latest == last.closes
    and last.boarding == 0
    and last.leg == 0
}

pub spec fn is_timed(visit: Visit, next: Visit, travel: TravelTimes) -> Bool {
  follows(visit, next, travel)
    and visit.leaves <= visit.latest + visit.boarding
    and next.leaves <= next.latest + next.boarding
}

pub spec fn follows(visit: Visit, next: Visit, travel: TravelTimes) -> Bool {
  has_leg(visit, next, travel)
    and has_load(visit, next)
    and has_leaves(visit, next)
    and has_latest(visit, next)
}

pub spec fn has_leg(visit: Visit, next: Visit, travel: TravelTimes) -> Bool {
  visit.leg == travel.minutes(visit.place, next.place)
}

pub spec fn has_load(visit: Visit, next: Visit) -> Bool {
  next.free_seats == visit.free_seats - next.seats
    and next.free_spaces == visit.free_spaces - next.wheelchairs
}

pub spec fn has_leaves(visit: Visit, next: Visit) -> Bool {
  next.leaves == max(visit.leaves + visit.leg, next.opens) + next.boarding
}

pub spec fn has_latest(visit: Visit, next: Visit) -> Bool {
  visit.latest == min(visit.closes, next.latest - visit.leg - visit.boarding)
}

// The two differ at most in what `refresh` works out.
pub spec fn is_same_call(a: Visit, b: Visit) -> Bool {
  a.place == b.place
    and a.opens == b.opens
    and a.closes == b.closes
    and a.boarding == b.boarding
    and a.seats == b.seats
    and a.wheelchairs == b.wheelchairs
    and a.ride == b.ride
    and a.action == b.action
}

// These two visits are one ride's, and no others are.
pub spec fn is_rider(visits: [Visit], pickup: Int, drop: Int) -> Bool {
  0 < pickup < drop < visits.size - 1
    and visits[pickup].seats >= 0
    and visits[drop].seats == -visits[pickup].seats
    and visits[pickup].wheelchairs >= 0
    and visits[drop].wheelchairs == -visits[pickup].wheelchairs
    and every i, visit in visits {
      (visit.ride == visits[pickup].ride) == (i == pickup or i == drop)
    }
}

// `shorter` has all the other calls, and room for that ride's party while it would have been
// aboard.
pub spec fn is_without(visits: [Visit], pickup: Int, drop: Int, shorter: [Visit]) -> Bool {
  0 <= pickup < drop < visits.size
    and shorter.size == visits.size - 2
    and every m, visit in shorter {
      was = visits[if m < pickup { m } else if m + 1 < drop { m + 1 } else { m + 2 }]
      is_freed = pickup <= m < drop - 1
      is_same_call(visit, was)
        and visit.free_seats == was.free_seats + (if is_freed { visits[pickup].seats } else { 0 })
        and visit.free_spaces
          == was.free_spaces + (if is_freed { visits[pickup].wheelchairs } else { 0 })
    }
}

// `longer` has the job's pickup and drop-off where the fit says, among the calls that were there.
spec fn is_with(visits: [Visit], job: Job, fit: Fit, longer: [Visit]) -> Bool {
  (pickup, drop) = (fit.pickup_after + 1, fit.drop_after + 2)
  0 < pickup < drop < longer.size
    and longer.size == visits.size + 2
    and is_stop(longer[pickup], job, :pick_up)
    and is_stop(longer[drop], job, :drop_off)
    and every m, visit in visits {
      is_same_call(visit, longer[if m < pickup { m } else if m + 1 < drop { m + 1 } else { m + 2 }])
    }
}

pub spec fn fitting_of(visits: [Visit], job: Job, travel: TravelTimes) -> Fitting {
  opaque

  claim result.legs.size == max(visits.size - 1, 0)

  Fitting {
    legs: range_list(0, visits.size - 1).map(i => leg_of(visits[i], visits[i + 1], job, travel)),
    opens: job.opens,
    closes: job.closes,
    arrive_by: job.arrive_by,
    boarding: job.boarding,
    direct: travel.minutes(job.from, job.to),
  }
}

pub spec fn leg_of(visit: Visit, next: Visit, job: Job, travel: TravelTimes) -> Leg {
  Leg {
    sets_off: visit.leaves,
    minutes: visit.leg,
    has_room: job.seats <= visit.free_seats and job.wheelchairs <= visit.free_spaces,
    to_pickup: travel.minutes(visit.place, job.from),
    to_drop: travel.minutes(visit.place, job.to),
    from_pickup: travel.minutes(job.from, next.place),
    from_drop: travel.minutes(job.to, next.place),
    latest: next.latest,
    boarding: next.boarding,
    leaves: next.leaves,
  }
}

// Returns the way to add the job that adds the least driving. Of equals, it returns the first.
pub fn Route.best_fit(self, job: Job, travel: TravelTimes) -> Fit? {
  spec f = fitting_of(@visits, job, travel)
  spec is_sound = are_timed(@visits, travel) and job.boarding >= 0
  claim if is_sound {
    f.is_least(if result is some(fit) { fit.added } else { none })
  }

  claim if is_sound and result is some(fit) {
    f.fits(fit.pickup_after, fit.drop_after)
      and f.cost(fit.pickup_after, fit.drop_after) == fit.added
  }

  proof timed_is_orderly(@visits, job, travel)
  visits = @visits[..]
  var best = Fit { added: Int.max_value(), pickup_after: 0, drop_after: 0 }
  for i in 0..visits.size - 1 {
    invariant if is_sound { is_best_so_far(f, best, i, i) }

    proof leg_is_read(visits, job, travel, i)
    proof when_to_pass_over(f, best, i, i)
    if visits[i + 1].latest < job.opens + job.boarding { continue }
    if not visits[i].has_room_for(job) { continue }

    // A detour never saves time, so if the car is too late from here, it is from later visits too.
    to_pickup = travel.between(visits[i].place, job.from)
    pickup_at = max(visits[i].leaves + to_pickup, job.opens)
    if pickup_at > job.closes { break }

    // Carry the passenger past one more visit each time around. `added` is the driving so far, less
    // that of the legs that it replaces.
    var place = job.from, leaves = pickup_at + job.boarding, added = to_pickup
    for j in i..visits.size - 1 {
      invariant if is_sound { is_best_so_far(f, best, i, j) }
      invariant if is_sound and j < visits.size - 1 { f.is_aboard(i, j) }
      invariant if j == i {
        place == job.from and leaves == pickup_at + job.boarding and added == to_pickup
      }

      invariant if is_sound and j > i {
        place == visits[j].place and leaves == f.goes_on(i, j - 1) and added == f.detour(i)
      }

      proof leg_is_read(visits, job, travel, j)
      proof leg_is_read(visits, job, travel, j - 1)
      proof leg_is_read(visits, job, travel, j + 1)
      proof fitting.orderly_at(f, j)
      proof when_to_pass_over(f, best, i, j)
      next = visits[j + 1]
      added -= visits[j].leg
      to_drop = travel.between(place, job.to)
      if leaves + to_drop > job.arrive_by { break }

      onward = travel.between(job.to, next.place)
      if leaves + to_drop + job.boarding + onward <= next.latest
          and added + to_drop + onward < best.added {
        best = Fit { added: added + to_drop + onward, pickup_after: i, drop_after: j }
      }

      prove if is_sound { is_best_so_far(f, best, i, j + 1) }
      proof when_to_stop_carrying(f, best, i, j)
      to_next = if j == i { travel.between(place, next.place) } else { Int(visits[j].leg) }
      starts = max(leaves + to_next, next.opens)
      if starts > next.latest or not next.has_room_for(job) { break }
      place = next.place
      leaves = starts + next.boarding
      added += to_next

      // This is now the cost of the pickup alone, and a drop-off can only add to it.
      if added >= best.added { break }
    }
  }

  if best.added == Int.max_value() { none } else { best }
}

// Returns the fit that picks up after visit `i` and drops off after visit `j`, if there is one.
pub fn Route.fit_at(self, job: Job, i: Size, j: Size, travel: TravelTimes) -> Fit? {
  require i <= j < @visits.size - 1
  spec f = fitting_of(@visits, job, travel)
  spec is_sound = are_timed(@visits, travel) and job.boarding >= 0
  claim if is_sound { (result is not none) == f.fits(i, j) }
  claim if result is some(fit) { fit.pickup_after == i and fit.drop_after == j }

  proof timed_is_orderly(@visits, job, travel)
  proof leg_is_read(@visits, job, travel, i)
  proof when_it_cannot_fit(f, i, i, j)
  visits = @visits[..]
  to_pickup = travel.between(visits[i].place, job.from)
  pickup_at = max(visits[i].leaves + to_pickup, job.opens)
  if pickup_at > job.closes or not visits[i].has_room_for(job) { return none }

  var place = job.from, leaves = pickup_at + job.boarding, added = to_pickup - visits[i].leg
  for m in i..j {
    invariant if is_sound { f.is_aboard(i, m) }
    invariant if m == i { place == job.from and leaves == pickup_at + job.boarding }
    invariant if is_sound and m > i { place == visits[m].place and leaves == f.goes_on(i, m - 1) }

    proof leg_is_read(visits, job, travel, m)
    proof leg_is_read(visits, job, travel, m - 1)
    proof leg_is_read(visits, job, travel, m + 1)
    proof fitting.orderly_at(f, m)
    proof when_it_cannot_fit(f, i, m + 1, j)
    next = visits[m + 1]
    to_next = travel.between(place, next.place)
    starts = max(leaves + to_next, next.opens)
    if starts > next.latest or not next.has_room_for(job) { return none }
    (place, leaves) = (next.place, starts + next.boarding)
    added += to_next - next.leg
  }

  proof leg_is_read(visits, job, travel, j)
  to_drop = travel.between(place, job.to)
  onward = travel.between(job.to, visits[j + 1].place)
  if leaves + to_drop > job.arrive_by { return none }
  if leaves + to_drop + job.boarding + onward > visits[j + 1].latest { return none }
  Fit { added: added + to_drop + onward, pickup_after: i, drop_after: j }
}

// `fit` has to come from `best_fit` or `fit_at`, on the route as it is now.
pub fn Route.insert(edit self, job: Job, fit: Fit, travel: TravelTimes) {
  claim if 0 <= fit.pickup_after <= fit.drop_after { is_with(old @visits, job, fit, @visits) }

  // A ride that fits makes nobody late.
  claim if are_timed(old @visits, travel)
      and job.is_sound(travel)
      and fitting_of(old @visits, job, travel).fits(fit.pickup_after, fit.drop_after) {
    are_timed(@visits, travel)
  }

  @visits.insert(fit.drop_after + 1, Visit.of(job, :drop_off))
  @visits.insert(fit.pickup_after + 1, Visit.of(job, :pick_up))
  spec stale = @visits
  @refresh(fit.pickup_after + 1, fit.drop_after + 3, travel)
  proof insert_is_in_time(
    old @visits,
    stale,
    @visits,
    job,
    fit.pickup_after,
    fit.drop_after,
    travel,
  )
}

// The job has to be in the route.
pub fn Route.remove(edit self, job: Job, travel: TravelTimes) {
  // Taking a ride out makes nobody late either.
  claim every i in 0..old @visits.size {
    every j in 0..old @visits.size {
      if are_timed(old @visits, travel)
          and is_rider(old @visits, i, j)
          and (old @visits)[i].ride == job.ride {
        are_timed(@visits, travel) and is_without(old @visits, i, j, @visits)
      }
    }
  }

  pickup = @visits.find_where(visit => visit.ride == job.ride) else panic("the job is in the route")
  var drop = pickup + 1
  while @visits[drop].ride != job.ride { drop += 1 }

  @driving -= @visits.remove(drop).leg
  @driving -= @visits.remove(pickup).leg
  spec stale = @visits
  @refresh(pickup, drop - 1, travel)
  proof removal_is_in_time(old @visits, stale, @visits, pickup, drop, travel)
}

// Everything happens as soon as it can, except that the volunteer stays at home until it's time to
// set off for the first pickup.
pub fn Route.outing(self) -> Outing {
  last = @visits.size - 1
  Outing {
    leaves: @visits[1].starts() - @visits[0].leg,
    stops: @visits[1..last].map(visit => Stop {
      ride: visit.ride,
      action: visit.action,
      at: visit.starts(),
    }),
    returns: @visits[last].starts(),
  }
}

// Only the visits from `first` to `last` can be new, or follow a different one from before. Beyond
// those, this stops at the first time that hasn't changed.
fn Route.refresh(edit self, first: Size, last: Size, travel: TravelTimes) {
  claim is_refreshed(@visits, old @visits, first, last)
  claim if is_stale_only_within(old @visits, first, last, travel) {
    every i in 0..@visits.size - 1 { follows_in_time(@visits[i], @visits[i + 1], travel) }
  }

  edit visits = @visits[..]
  spec stale = visits
  spec is_local = is_stale_only_within(stale, first, last, travel)
  for i in first..=last {
    invariant are_loaded_to(visits, stale, first, i, travel)

    leg = Time(travel.between(visits[i - 1].place, visits[i].place))
    @driving += leg - visits[i - 1].leg
    visits[i - 1].leg = leg
    visits[i].free_seats = u16(visits[i - 1].free_seats - visits[i].seats)
    visits[i].free_spaces = u16(Int(visits[i - 1].free_spaces) - visits[i].wheelchairs)
  }

  spec loaded = visits
  for i in first..visits.size {
    invariant are_driven_to(visits, loaded, first, i)

    leaves = max(visits[i - 1].leaves + visits[i - 1].leg, visits[i].opens) + visits[i].boarding
    if i >= last and leaves == visits[i].leaves { break }
    visits[i].leaves = leaves
  }

  prove if is_local {
    every j in 0..visits.size - 1 {
      has_leg(visits[j], visits[j + 1], travel) and has_leaves(visits[j], visits[j + 1])
    }
  }

  spec driven = visits
  for i in reverse 0..last {
    invariant are_worked_back_to(visits, driven, last, i)

    latest = min(visits[i].closes, visits[i + 1].latest - visits[i].leg - visits[i].boarding)
    if i < first and latest == visits[i].latest { break }
    visits[i].latest = latest
  }
}

fn Visit.of(job: Job, action: Action) -> Visit {
  pickup = Visit {
    place: job.from,
    opens: Time(job.opens),
    closes: Time(job.closes),
    boarding: Time(job.boarding),
    seats: job.seats,
    wheelchairs: job.wheelchairs,
    ride: job.ride,
  }

  match action {
    :pick_up => pickup
    :drop_off => Visit {
      ..pickup,
      place: job.to,
      closes: Time(job.arrive_by),
      seats: -job.seats,
      wheelchairs: -job.wheelchairs,
      action,
    }
  }
}

inline fn Visit.has_room_for(self, job: Job) -> Bool {
  @free_seats >= job.seats and Int(@free_spaces) >= job.wheelchairs
}

fn Visit.starts(self) -> Int { @leaves - @boarding }
