// A finished plan, and the rules that it has to keep. The search isn't trusted: whatever it finds
// has to pass `is_valid`, which is proved to agree with the rules as they're stated here.
import ./travel { Chain, Place }
import ./week { Booking, Ride, Shift, Volunteer, Week, are_in_pairs, never_overlap }

pub type Action = pick_up | drop_off

// `ride` is an index into the week's rides, and `at` is when the party starts to get in or out.
pub data Stop { ride: Size, action: Action, at: Int }

// One shift's driving, from home and back. It has no stops if the volunteer isn't needed.
pub data Outing { leaves: Int, stops: List<Stop>, returns: Int }

// A ride lost its place with the volunteer `driver` when room was made for the standby `booking`.
pub data Bump { driver: Size, booking: Booking }

// There's one outing for each of the week's shifts, in the same order. `bumps` has the last one of
// each ride that has had any, even if it has since found another place.
pub data Plan { outings: List<Outing>, left_over: List<Size>, bumps: Map<Size, Bump> = Map() }

pub spec fn keeps_the_rules(week: Week, plan: Plan) -> Bool {
  plan.outings.size == week.shifts.size
    and (every i in 0..week.shifts.size {
      outing_keeps_the_rules(week, week.shifts[i], plan.outings[i])
    })
    and (every ride in plan.left_over { ride < week.rides.size })
    and (every ride in 0..week.rides.size { times_listed(plan.outings, plan.left_over, ride) == 1 })
    and trips_are_whole(week.rides, plan.left_over)
}

// A ride home is left over just when the ride out before it is.
spec fn trips_are_whole(rides: [Ride], left_over: [Size]) -> Bool {
  every i, ride in rides {
    if ride.half == :out { left_over.has(i) == left_over.has(i + 1) }
  }
}

pub spec fn outing_keeps_the_rules(week: Week, shift: Shift, outing: Outing) -> Bool {
  shift.volunteer < week.volunteers.size
    and (every stop in outing.stops { stop.ride < week.rides.size })
    and everyone_gets_out(outing.stops)
    and (every stop in outing.stops { is_as_promised(week.rides[stop.ride], shift, stop) })
    and everyone_has_room(week.rides, week.volunteers[shift.volunteer], outing.stops)
    and (every stop in outing.stops {
      if week.rides[stop.ride].uses_wheelchair {
        week.volunteers[shift.volunteer].wheelchair_spaces > 0
      }
    })
    and can_be_driven(week, shift, outing)
}

// Each pickup has a later drop-off, each drop-off has an earlier pickup, and neither happens twice.
spec fn everyone_gets_out(stops: [Stop]) -> Bool {
  every i in 0..stops.size { is_paired(stops, i) }
}

spec fn is_paired(stops: [Stop], i: Int) -> Bool {
  0 <= i < stops.size
    and (any j in 0..stops.size { j != i and stops[j].ride == stops[i].ride })
    and every j in 0..i {
      if stops[j].ride == stops[i].ride {
        stops[j].action is :pick_up and stops[i].action is :drop_off
      }
    }
}

spec fn is_as_promised(ride: Ride, shift: Shift, stop: Stop) -> Bool {
  ride.day == shift.day and match stop.action {
    :pick_up => ride.pickup.opens <= stop.at <= ride.pickup.closes
    :drop_off => 0 <= stop.at <= ride.arrive_by
  }
}

spec fn everyone_has_room(rides: [Ride], volunteer: Volunteer, stops: [Stop]) -> Bool {
  every n in 0..stops.size + 1 {
    stops[..n].sum(stop => seats_filled(rides, stop)) <= volunteer.seats
      and stops[..n].sum(stop => spaces_filled(rides, stop)) <= volunteer.wheelchair_spaces
  }
}

spec fn seats_filled(rides: [Ride], stop: Stop) -> Int {
  ride = rides.get(stop.ride) else return 0
  seated = if ride.uses_wheelchair { Int(ride.companions) } else { Int(ride.companions) + 1 }
  if stop.action is :pick_up { seated } else { -seated }
}

spec fn spaces_filled(rides: [Ride], stop: Stop) -> Int {
  ride = rides.get(stop.ride) else return 0
  if not ride.uses_wheelchair { 0 } else if stop.action is :pick_up { 1 } else { -1 }
}

spec fn can_be_driven(week: Week, shift: Shift, outing: Outing) -> Bool {
  stops = outing.stops
  if stops.size == 0 { return true }

  home = week.volunteers[shift.volunteer].home
  first = stops[0]
  last = stops[stops.size - 1]
  shift.hours.opens <= outing.leaves
    and outing.leaves + week.travel.minutes(home, place_of(week.rides, first)) <= first.at
    and (every i in 1..stops.size {
      soonest_at(week, stops[i - 1], place_of(week.rides, stops[i])) <= stops[i].at
    })
    and soonest_at(week, last, home) <= outing.returns
    and outing.returns <= shift.hours.closes
}

spec fn place_of(rides: [Ride], stop: Stop) -> Place {
  if stop.action is :pick_up { rides[stop.ride].from } else { rides[stop.ride].to }
}

spec fn soonest_at(week: Week, stop: Stop, next: Place) -> Int {
  stop.at + week.rides[stop.ride].boarding + week.travel.minutes(place_of(week.rides, stop), next)
}

spec fn times_listed(outings: [Outing], left_over: [Size], ride: Int) -> Int {
  outings.sum(outing => pickups_of(outing.stops, ride)) + left_over.count(other => other == ride)
}

spec fn pickups_of(stops: [Stop], ride: Int) -> Int {
  stops.count(stop => stop.ride == ride and stop.action is :pick_up)
}

// No driver is asked to do the impossible: for each leg of an outing, some chain of the week's
// roads gets there in the time that's allowed. This doesn't mention the table of travel times.
pub proof fn roads_allow_every_leg(week: Week, plan: Plan, shift: Size) {
  require keeps_the_rules(week, plan) and shift < week.shifts.size

  spec outing = plan.outings[shift]
  spec stops = outing.stops
  spec home = week.volunteers[week.shifts[shift].volunteer].home
  claim if stops.first() is some(first) {
    roads_allow(week, home, place_of(week.rides, first), first.at - outing.leaves)
  }

  claim every i in 1..stops.size {
    roads_allow_after(week, stops[i - 1], place_of(week.rides, stops[i]), stops[i].at)
  }

  claim if stops.last() is some(last) { roads_allow_after(week, last, home, outing.returns) }
}

spec fn roads_allow(week: Week, from: Place, to: Place, minutes: Int) -> Bool {
  any chain: Chain {
    travel.leads(week.travel.roads, chain.roads, from, to)
      and travel.duration(chain.roads) <= minutes
  }
}

spec fn roads_allow_after(week: Week, stop: Stop, next: Place, due: Int) -> Bool {
  boarded = stop.at + week.rides[stop.ride].boarding
  roads_allow(week, place_of(week.rides, stop), next, due - boarded)
}

proof fn roads_allow_a_leg(week: Week, from: Place, to: Place, minutes: Int) {
  about roads_allow(week, from, to, minutes)
  claim if week.travel.minutes(from, to) <= minutes < travel.too_far {
    roads_allow(week, from, to, minutes)
  }

  // This is where the table is tied to the roads.
  travel.times_are_quickest(week.travel, from, to)
}

// No volunteer is sent on one outing before they're home from another.
pub proof fn outings_never_clash(week: Week, plan: Plan, i: Size, j: Size) {
  require keeps_the_rules(week, plan) and never_overlap(week.shifts) and j < i < week.shifts.size

  spec (a, b) = (plan.outings[i], plan.outings[j])
  claim if week.shifts[i].volunteer == week.shifts[j].volunteer
      and week.shifts[i].day == week.shifts[j].day {
    a.stops.size == 0 or b.stops.size == 0 or a.returns <= b.leaves or b.returns <= a.leaves
  }
}

// Nobody is picked up to go home before they've arrived and got out, whoever drives each way.
pub proof fn ride_home_starts_later(week: Week, plan: Plan, i: Size, j: Size) {
  require keeps_the_rules(week, plan) and are_in_pairs(week.rides)
  require i < week.shifts.size and j < week.shifts.size

  claim every drop in plan.outings[i].stops {
    every pickup in plan.outings[j].stops {
      if week.rides[drop.ride].half == :out
          and drop.action is :drop_off
          and pickup.ride == drop.ride + 1
          and pickup.action is :pick_up {
        pickup.at > drop.at and pickup.at >= drop.at + week.rides[drop.ride].boarding
      }
    }
  }
}

pub fn Stop.place(self, rides: [Ride]) -> Place {
  match @action {
    :pick_up => rides[@ride].from
    :drop_off => rides[@ride].to
  }
}

pub fn is_valid(week: Week, plan: Plan) -> Bool {
  claim result == keeps_the_rules(week, plan)

  if plan.outings.size != week.shifts.size { return false }
  for i, shift in week.shifts {
    if not check_outing(week, shift, plan.outings[i]) { return false }
  }

  plan.left_over.all(ride => ride < week.rides.size)
    and check_each_ride_once(plan, week.rides.size)
    and check_trips(week.rides, plan.left_over)
}

fn check_trips(rides: [Ride], left_over: [Size]) -> Bool {
  claim result == trips_are_whole(rides, left_over)

  left = Set.of(left_over)
  for i, ride in rides {
    if ride.half == :out and left.has(i) != left.has(i + 1) { return false }
  }

  true
}

fn check_outing(week: Week, shift: Shift, outing: Outing) -> Bool {
  claim result == outing_keeps_the_rules(week, shift, outing)

  shift.volunteer < week.volunteers.size
    and outing.stops.all(stop => stop.ride < week.rides.size)
    and check_pairs(outing.stops)
    and outing.stops.all(stop => check_promise(week.rides[stop.ride], shift, stop))
    and check_room(week.rides, week.volunteers[shift.volunteer], outing.stops)
    and (week.volunteers[shift.volunteer].wheelchair_spaces > 0
      or not outing.stops.any(stop => week.rides[stop.ride].uses_wheelchair))
    and check_driving(week, shift, outing)
}

fn check_pairs(stops: [Stop]) -> Bool {
  claim result == everyone_gets_out(stops)

  for i in 0..stops.size {
    if not check_pair(stops, i) { return false }
  }

  true
}

fn check_pair(stops: [Stop], i: Size) -> Bool {
  require i < stops.size
  claim result == is_paired(stops, i)

  var has_partner = false
  for j, other in stops {
    if j == i or other.ride != stops[i].ride { continue }
    if j < i and not (other.action is :pick_up and stops[i].action is :drop_off) { return false }
    has_partner = true
  }

  has_partner
}

fn check_promise(ride: Ride, shift: Shift, stop: Stop) -> Bool {
  claim result == is_as_promised(ride, shift, stop)

  if ride.day != shift.day { return false }
  if stop.action is :drop_off { return 0 <= stop.at <= ride.arrive_by }
  ride.pickup.opens <= stop.at <= ride.pickup.closes
}

fn check_room(rides: [Ride], volunteer: Volunteer, stops: [Stop]) -> Bool {
  claim result == everyone_has_room(rides, volunteer, stops)

  var seats = 0, spaces = 0
  for i, stop in stops {
    invariant seats == stops[..i].sum(done => seats_filled(rides, done))
    invariant spaces == stops[..i].sum(done => spaces_filled(rides, done))

    ride = rides[stop.ride]
    if stop.action is :pick_up {
      seats += ride.seats()
      spaces += ride.wheelchairs()
    } else {
      seats -= ride.seats()
      spaces -= ride.wheelchairs()
    }

    if seats > volunteer.seats or spaces > volunteer.wheelchair_spaces { return false }
  }

  true
}

fn check_driving(week: Week, shift: Shift, outing: Outing) -> Bool {
  proved require shift.volunteer < week.volunteers.size
  proved require every stop in outing.stops { stop.ride < week.rides.size }
  claim result == can_be_driven(week, shift, outing)

  stops = outing.stops
  if stops.is_empty() { return true }

  for i in 1..stops.size {
    if arrival_from(week, stops[i - 1], stops[i].place(week.rides)) > stops[i].at { return false }
  }

  home = week.volunteers[shift.volunteer].home
  shift.hours.opens <= outing.leaves
    and outing.leaves + week.travel.between(home, stops[0].place(week.rides)) <= stops[0].at
    and arrival_from(week, stops[stops.size - 1], home) <= outing.returns <= shift.hours.closes
}

fn arrival_from(week: Week, stop: Stop, next: Place) -> Int {
  stop.at + week.rides[stop.ride].boarding + week.travel.between(stop.place(week.rides), next)
}

fn check_each_ride_once(plan: Plan, ride_count: Size) -> Bool {
  claim result
    == every ride in 0..ride_count { times_listed(plan.outings, plan.left_over, ride) == 1 }

  var listings = List.filled(ride_count, 0)
  for outing in plan.outings { tally_pickups(outing.stops, edit listings) }

  for i, left in plan.left_over {
    invariant every ride in 0..ride_count {
      listings[ride] == times_listed(plan.outings, plan.left_over[..i], ride)
    }

    listings[left] += 1
  }

  listings.all(count => count == 1)
}

fn tally_pickups(stops: [Stop], edit listings: [Int]) {
  claim every ride in 0..listings.size {
    listings[ride] == (old listings)[ride] + pickups_of(stops, ride)
  }

  for stop in stops {
    if stop.action is :pick_up { listings[stop.ride] += 1 }
  }
}
