// Generated weeks, and a plain model of one shift's driving, for the tests of several modules.
import random
import ./plan { Action, Outing, Plan }
import ./travel { Place, Road, TravelTimes }
import ./week { Day, Ride, Shift, Volunteer, Week, Window }

// Makes a busy morning among a few places, so that rides compete for seats and minutes. It has
// journeys and boardings that take no time, roads that differ each way, a volunteer with two shifts
// in a day, and sometimes a place that's cut off.
pub fn random_week(seed: u32, shift_count: Size, ride_count: Size, day_count: Int = 1) -> Week {
  var rng = random.new(seed), roads = List<Road>()
  place_count = 5
  for from in 0..place_count {
    for to in 0..place_count {
      if rng.chance(0.7) {
        roads.push(Road { from: Place(from), to: Place(to), minutes: rng.below(20) })
      }
    }
  }

  var volunteers = List<Volunteer>(), shifts = List<Shift>()
  for i in 0..shift_count {
    if i == 3 {
      hours = Window { opens: shifts[2].hours.closes, closes: 780 }
      shifts.push(Shift { ..shifts[2], hours })
      continue
    }

    hours = Window { opens: rng.between(510, 570), closes: rng.between(630, 750) }
    shifts.push(Shift { volunteer: volunteers.size, day: Day.all[rng.below(day_count)], hours })
    volunteers.push(Volunteer {
      name: "V{i}",
      home: Place(rng.below(place_count)),
      seats: u16(rng.below(5)),
      wheelchair_spaces: u16(rng.below(3)),
    })
  }

  var rides = List<Ride>()
  for i in 0..ride_count {
    opens = rng.between(540, 660)
    rides.push(Ride {
      passenger: "P{i}",
      day: Day.all[rng.below(day_count)],
      from: Place(rng.below(place_count)),
      pickup: Window { opens, closes: opens + rng.below(40) },
      to: Place(rng.below(place_count)),
      arrive_by: opens + rng.between(10, 70),
      uses_wheelchair: rng.chance(0.25),
      companions: u16(rng.below(4) / 3),
      boarding: rng.below(6),
    })
  }

  Week {
    place_names: List.filled_by(place_count, i => "Place{i}"),
    travel: TravelTimes.new(place_count, roads),
    volunteers,
    shifts,
    rides,
  }
}

// Spreads the rides and shifts over a whole day, so that routes are long and a change to one is
// far from most of its stops. A few rides have hours to spare, and a few have the largest party.
// With an even seed, every road takes as long each way.
pub fn long_day(seed: u32, shift_count: Size, ride_count: Size) -> Week {
  var week = random_week(seed, shift_count, ride_count), rng = random.new(seed)
  if seed % 2 == 0 {
    var roads = List<Road>()
    for from in 1..Place(5) {
      (to, minutes) = (Place(rng.below(from)), rng.below(15))
      roads.extend([Road { from, to, minutes }, Road { from: to, to: from, minutes }])
    }

    week.travel = TravelTimes.new(5, roads)
  }

  for i, edit shift in week.shifts {
    shift.hours = match i {
      2 => Window { opens: 0, closes: 700 }
      3 => Window { opens: 700, closes: 1440 }
      else => Window { opens: rng.below(300), closes: rng.between(1100, 1440) }
    }
  }

  for edit volunteer in week.volunteers {
    if rng.chance(0.1) {
      (volunteer.seats, volunteer.wheelchair_spaces) = (65_535, 65_535)
    }
  }

  for edit ride in week.rides {
    opens = rng.below(1400)
    closes = min(opens + rng.below(if rng.chance(0.05) { 600 } else { 40 }), 1440)
    ride.pickup = Window { opens, closes }
    ride.arrive_by = min(closes + rng.below(60), 1440)
    if rng.chance(0.03) { ride.companions = u16(65_535 - rng.below(2)) }
  }

  week
}

// The scales of an `awkward_day`. Every time is a multiple of `grain`, and the rest count grains.
data Scales { grain: Int, length: Int, road: Int, window: Int, boarding: Int }

// Makes a day on which times often tie, where a `<` in place of a `<=` would show. The seed picks
// its scales, so it may have no driving or boarding at all, drives of many hours, windows that last
// all day, or rides that crowd around midnight.
pub fn awkward_day(seed: u32, shift_count: Size, ride_count: Size) -> Week {
  var week = random_week(seed, shift_count, ride_count), rng = random.new(Int(seed) + 1)
  scales = Scales {
    grain: [1, 1, 5, 15, 85][rng.below(5)],
    length: [3, 16, 60, 1440][rng.below(4)],
    road: [0, 1, 2, 4][rng.below(4)],
    window: [0, 1, 4, 30][rng.below(4)],
    boarding: [0, 0, 1, 2][rng.below(4)],
  }

  week.travel = awkward_roads(scales, edit rng)
  length = min(scales.length, 1440 / scales.grain)
  start = if rng.chance(0.5) { 0 } else { 1440 - length * scales.grain }
  for i, edit shift in week.shifts {
    (first, last) = match i {
      2 => (0, length / 2)
      3 => (length / 2, length)
      else => (rng.below(2), length - rng.below(2))
    }

    shift.hours = Window {
      opens: start + first * scales.grain,
      closes: start + last * scales.grain,
    }
  }

  for edit ride in week.rides {
    opens = start + rng.between(0, length) * scales.grain
    closes = min(opens + rng.between(0, scales.window) * scales.grain, 1440)
    ride.pickup = Window { opens, closes }
    ride.boarding = rng.between(0, scales.boarding) * scales.grain
    direct = ride.boarding + week.travel.between(ride.from, ride.to)
    ride.arrive_by = min(opens + direct + rng.between(0, 2 * scales.window) * scales.grain, 1440)
  }

  week
}

fn awkward_roads(scales: Scales, edit rng: random.Rng) -> TravelTimes {
  var roads = List<Road>()
  is_two_way = rng.chance(0.5)
  for from in 0..Place(5) {
    for to in 0..from {
      if rng.chance(0.3) { continue }
      there = rng.between(0, scales.road) * scales.grain
      back = if is_two_way { there } else { rng.between(0, scales.road) * scales.grain }
      roads.extend([Road { from, to, minutes: there }, Road { from: to, to: from, minutes: back }])
    }
  }

  TravelTimes.new(5, roads)
}

// Gives most of the rides a ride home, where the day has time for one. It often starts as soon as
// it may, so that the two halves get in each other's way.
pub fn with_trips(week: Week, seed: u32) -> Week {
  var rng = random.new(Int(seed) + 2), rides = List<Ride>()
  for out in week.rides {
    opens = out.arrive_by + max(out.boarding, 1) + rng.below([1, 5, 40][rng.below(3)])
    if opens > 1440 or rng.chance(0.3) {
      rides.push(out)
      continue
    }

    closes = min(opens + out.pickup.closes - out.pickup.opens, 1440)
    arrive_by = min(opens + out.arrive_by - out.pickup.opens, 1440)
    pickup = Window { opens, closes }
    rides.push(Ride { ..out, half: :out })
    rides.push(Ride { ..out, from: out.to, pickup, to: out.from, arrive_by, half: :home })
  }

  Week { ..week, rides }
}

// Puts about that share of the bookings on standby, wherever they stand among the others.
pub fn with_standby(take week: Week, seed: u32, share: F64 = 0.5) -> Week {
  var rng = random.new(Int(seed) + 3), is_standby = false
  for edit ride in week.rides {
    if ride.half != :home { is_standby = rng.chance(share) }
    ride.is_standby = is_standby
  }

  week
}

// A ride's index, and which end of it.
pub type Call = (Size, Action)

pub fn calls_of(outing: Outing) -> List<Call> { outing.stops.map(stop => (stop.ride, stop.action)) }

pub fn calls_by_shift(plan: Plan) -> List<List<Call>> { plan.outings.map(calls_of) }

// Drives through the calls from the start of the shift, waiting only where it must. Returns the
// minutes of driving, or none if that breaks a rule.
pub fn plain_driving(week: Week, shift: Shift, calls: [Call]) -> Int? {
  volunteer = week.volunteers[shift.volunteer]
  var place = volunteer.home, now: Int = shift.hours.opens, driving = 0, aboard = List<Size>()
  for (index, action) in calls {
    ride = week.rides[index]
    next = if action is :pick_up { ride.from } else { ride.to }
    driving += week.travel.between(place, next)
    now += week.travel.between(place, next)
    place = next
    if action is :pick_up {
      now = max(now, ride.pickup.opens)
      if ride.day != shift.day or now > ride.pickup.closes { return none }
      aboard.push(index)
    } else {
      if now > ride.arrive_by { return none }
      _ = aboard.remove(try aboard.find(index))
    }

    in_wheelchairs = aboard.count(other => week.rides[other].uses_wheelchair)
    people = aboard.sum(other => 1 + Int(week.rides[other].companions))
    if in_wheelchairs > volunteer.wheelchair_spaces { return none }
    if people - in_wheelchairs > volunteer.seats { return none }
    now += ride.boarding
  }

  way_home = week.travel.between(place, volunteer.home)
  if now + way_home > shift.hours.closes { none } else { driving + way_home }
}

// Lists every way to add a ride to the calls, whether or not it keeps the rules.
pub fn every_insertion(calls: [Call], ride: Size) -> List<List<Call>> {
  var ways = List<List<Call>>()
  for first in 0..=calls.size {
    for second in first..=calls.size {
      var way = copy calls
      way.insert(second, (ride, :drop_off))
      way.insert(first, (ride, :pick_up))
      ways.push(way)
    }
  }

  ways
}

// Returns the least driving of any way to add the ride that keeps the rules.
pub fn plain_best_insertion(week: Week, shift: Shift, calls: [Call], ride: Size) -> Int? {
  every_insertion(calls, ride).filter_map(way => plain_driving(week, shift, way)).min()
}

// Returns the least driving that a ride, or the trip that begins with it, can add to the shifts'
// calls, by trying its stops everywhere.
pub fn plain_least_added(week: Week, outings: [List<Call>], ride: Size) -> Int? {
  var costs = List<Int>()
  for a, calls in outings {
    before = plain_driving(week, week.shifts[a], calls) else panic("the outings keep the rules")
    for way in every_insertion(calls, ride) {
      after = plain_driving(week, week.shifts[a], way) else continue
      if week.rides[ride].half != :out {
        costs.push(after - before)
        continue
      }

      var longer = copy outings
      longer[a] = way
      if plain_least_added(week, longer, ride + 1) is some(home) {
        costs.push(after - before + home)
      }
    }
  }

  costs.min()
}

pub fn plain_would_fit(week: Week, outings: [List<Call>], ride: Size) -> Bool {
  plain_least_added(week, outings, ride) is not none
}
