// One shift's stops in order, with the slack times that make it quick to test another ride.
//
// Each visit stores the soonest that the car can leave it, and the latest that it can start without
// breaking any later promise. So testing a ride only looks at the visits during that ride, and
// never at the rest of the day.
import ./plan { Action, Outing, Stop }
import ./travel { Place, TravelTimes, minutes_in_day }
import ./week { Week }

// A set of times of day, with a bit for each stretch of `slot_minutes`.
type Slots = u64
const slot_minutes = 23

// The times between this many of a route's first visits can be searched all at once.
const indexed_gaps = 32

// What the search needs to know of a ride. `ride` is its index in the week.
pub data Job {
  ride: u32,
  from: Place,
  to: Place,
  opens: i32,
  closes: i32,  // the last pickup that can still arrive in time
  arrive_by: i32,
  boarding: i32,
  seats: i32,
  wheelchairs: i32,
  pickup_slots: Slots,
}

pub fn Job.new(week: Week, index: Size) -> Job {
  ride = week.rides[index]
  direct = ride.boarding + week.travel.between(ride.from, ride.to)
  closes = min(ride.pickup.closes, ride.arrive_by - direct)
  Job {
    ride: u32(index),
    from: ride.from,
    to: ride.to,
    opens: i32(ride.pickup.opens),
    closes: i32(closes),
    arrive_by: i32(ride.arrive_by),
    boarding: i32(ride.boarding),
    seats: i32(ride.seats()),
    wheelchairs: i32(ride.wheelchairs()),
    pickup_slots: slots_from(ride.pickup.opens, closes),
  }
}

// Where a job can go: its pickup follows visit `pickup_after`, and its drop-off follows that
// pickup or visit `drop_after`, whichever is later. `added` is the extra minutes of driving.
pub data Fit { added: Int, pickup_after: Int, drop_after: Int }

pub const no_ride = u32.max_value()

// Every time in a route that keeps the rules fits in a day.
pub type Time = i16 where 0 <= it <= minutes_in_day

pub data Visit {
  place: Place,
  opens: Time,
  closes: Time,
  boarding: Time = 0,
  seats: i32 = 0,  // These two are negative for a drop-off.
  wheelchairs: i32 = 0,
  ride: u32 = no_ride,
  action: Action = :pick_up,

  // `refresh` works out the rest.
  leaves: Time = 0,
  latest: Time = 0,
  leg: Time = 0,        // the drive to the next visit
  free_seats: u16 = 0,  // as the car leaves
  free_spaces: u16 = 0,
}

// The first and last visits are to the volunteer's home.
pub type Route {
  pub readonly visits: List<Visit>,
  pub readonly driving: Int = 0,

  // When a pickup might start that needs a seat, and one that needs a wheelchair space.
  seat_slots: Slots = 0,
  space_slots: Slots = 0,

  // Item i is the latest start of visit i + 1. Any spare items are later than any time.
  gap_ends: [i16; indexed_gaps] = [0; indexed_gaps],
}

pub fn Route.new(week: Week, shift_index: Size) -> Route { Route.through(week, shift_index, []) }

// The stops have to keep the rules.
pub fn Route.through(week: Week, shift_index: Size, stops: [Stop]) -> Route {
  shift = week.shifts[shift_index]
  volunteer = week.volunteers[shift.volunteer]
  home = Visit {
    place: volunteer.home,
    opens: Time(shift.hours.opens),
    closes: Time(shift.hours.closes),
    leaves: Time(shift.hours.opens),
    latest: Time(shift.hours.closes),
    free_seats: volunteer.seats,
    free_spaces: volunteer.wheelchair_spaces,
  }

  var route = Route { visits: [home] }
  for stop in stops {
    route.visits.push(Visit.of(Job.new(week, stop.ride), stop.action))
  }

  route.visits.push(home)
  route.refresh(week.travel)
  route
}

// Returns the way to add the job that adds the least driving. Of equals, it returns the first.
pub inline fn Route.best_fit(self, job: Job, travel: TravelTimes) -> Fit? {
  open_slots = if job.wheelchairs > 0 { @space_slots } else { @seat_slots }
  if open_slots & job.pickup_slots == 0 { none } else { @try_positions(job, travel) }
}

simd fn Route.try_positions(self, job: Job, travel: TravelTimes) -> Fit? {
  visits = @visits[..]
  var best = Fit { added: Int.max_value(), pickup_after: 0, drop_after: 0 }
  for i in @gaps_before(i16(job.opens + job.boarding))..visits.size - 1 {
    if not visits[i].has_room_for(job) { continue }

    // A detour never saves time, so if the car is too late from here, it is from later visits too.
    to_pickup = travel.between(visits[i].place, job.from)
    pickup_at = max(visits[i].leaves + to_pickup, job.opens)
    if pickup_at > job.closes { break }

    // Carry the passenger past one more visit each time around. `added` is the driving so far, less
    // that of the legs that it replaces.
    var place = job.from, leaves = pickup_at + job.boarding, added = to_pickup
    for j in i..visits.size - 1 {
      next = visits[j + 1]
      added -= visits[j].leg
      to_drop = travel.between(place, job.to)
      if leaves + to_drop > job.arrive_by { break }

      onward = travel.between(job.to, next.place)
      if leaves + to_drop + job.boarding + onward <= next.latest
          and added + to_drop + onward < best.added {
        best = Fit { added: added + to_drop + onward, pickup_after: i, drop_after: j }
      }

      to_next = if j == i { travel.between(place, next.place) } else { Int(visits[j].leg) }
      starts = max(leaves + to_next, next.opens)
      if starts > next.latest or not next.has_room_for(job) { break }
      place = next.place
      leaves = starts + next.boarding
      added += to_next

      // This is now the cost of the pickup alone, and a drop-off can only add to it.
      if added >= best.added { break }
    }
  }

  if best.added == Int.max_value() { none } else { best }
}

// `fit` has to come from `best_fit`, on the route as it is now.
pub fn Route.insert(edit self, job: Job, fit: Fit, travel: TravelTimes) {
  @visits.insert(fit.drop_after + 1, Visit.of(job, :drop_off))
  @visits.insert(fit.pickup_after + 1, Visit.of(job, :pick_up))
  @refresh(travel)
}

pub fn Route.remove(edit self, job: Job, travel: TravelTimes) {
  @visits.retain(visit => visit.ride != job.ride)
  @refresh(travel)
}

// Everything happens as soon as it can, except that the volunteer stays at home until it's time to
// set off for the first pickup.
pub fn Route.outing(self) -> Outing {
  last = @visits.size - 1
  Outing {
    leaves: @visits[1].starts() - @visits[0].leg,
    stops: @visits[1..last].map(visit => Stop {
      ride: visit.ride,
      action: visit.action,
      at: visit.starts(),
    }),
    returns: @visits[last].starts(),
  }
}

fn Route.refresh(edit self, travel: TravelTimes) {
  edit visits = @visits[..]
  var driving = 0
  for i in 1..visits.size {
    before = visits[i - 1]
    leg = Time(travel.between(before.place, visits[i].place))
    driving += leg
    visits[i - 1].leg = leg

    edit visit = visits[i]
    visit.leaves = max(before.leaves + leg, visit.opens) + visit.boarding
    visit.free_seats = u16(before.free_seats - visit.seats)
    visit.free_spaces = u16(before.free_spaces - visit.wheelchairs)
  }

  @gap_ends = [i16.max_value(); indexed_gaps]
  var seat_slots: Slots = 0, space_slots: Slots = 0
  for i in reverse 0..visits.size - 1 {
    gap = slots_from(visits[i].leaves, visits[i + 1].latest)
    if visits[i].free_seats > 0 { seat_slots |= gap }
    if visits[i].free_spaces > 0 { space_slots |= gap }

    if i < indexed_gaps { @gap_ends[i] = visits[i + 1].latest }
    in_time_for_next = visits[i + 1].latest - visits[i].leg - visits[i].boarding
    visits[i].latest = min(visits[i].closes, in_time_for_next)
  }

  @driving = driving
  @seat_slots = seat_slots
  @space_slots = space_slots
}

// Both ends are included.
inline fn slots_from(first: Int, last: Int) -> Slots {
  if last < first { return 0 }
  (Slots.max_value() <<% (first / slot_minutes)) & (Slots.max_value() >> (63 - last / slot_minutes))
}

// Counts the gaps between visits that have to be over before `time`, up to `indexed_gaps`.
inline fn Route.gaps_before(self, time: i16) -> Int {
  var count: u16 = 0
  for k in 0..indexed_gaps { count += u16(@gap_ends[k] < time) }
  count
}

fn Visit.of(job: Job, action: Action) -> Visit {
  pickup = Visit {
    place: job.from,
    opens: Time(job.opens),
    closes: Time(job.closes),
    boarding: Time(job.boarding),
    seats: job.seats,
    wheelchairs: job.wheelchairs,
    ride: job.ride,
  }

  match action {
    :pick_up => pickup
    :drop_off => Visit {
      ..pickup,
      place: job.to,
      closes: Time(job.arrive_by),
      seats: -job.seats,
      wheelchairs: -job.wheelchairs,
      action,
    }
  }
}

inline fn Visit.has_room_for(self, job: Job) -> Bool {
  @free_seats >= job.seats and @free_spaces >= job.wheelchairs
}

fn Visit.starts(self) -> Int { @leaves - @boarding }
