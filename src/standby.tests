import random
import ./input
import ./left_over
import ./samples { Call, calls_by_shift, plain_would_fit }
import ./search
import ./sheets

// Lists the rides of this ride's line, without the help of the code that's being tested. A booking
// is known here by the first of them.
fn booked_with(week: Week, ride: Size) -> List<Size> {
  match week.rides[ride].half {
    some(:out) => [ride, ride + 1]
    some(:home) => [ride - 1, ride]
    none => [ride]
  }
}

fn driving_in(week: Week, plan: Plan) -> Int {
  var total = 0
  for i, calls in calls_by_shift(plan) {
    total += samples.plain_driving(week, week.shifts[i], calls) else panic("it keeps the rules")
  }

  total
}

// Has rides and trips, with some of each on standby among the others.
fn mixed_week(seed: u32, share: F64 = 0.5) -> Week {
  week = match seed % 3 {
    0 => samples.random_week(seed, 1 + seed % 5, 12, day_count: 1 + seed % 2)
    1 => samples.awkward_day(seed, 1 + seed % 4, 10)
    else => samples.long_day(seed, 1 + seed % 2, 16)
  }

  samples.with_standby(samples.with_trips(week, seed), seed, share)
}

// Plans the week as if the standby lines from ride `end` on weren't in the file. The plan still
// gives each ride its number in the whole week.
fn plan_before(week: Week, end: Size, rounds: Size) -> Plan {
  kept = List<Size>
    .filled_by(week.rides.size, i => i)
    .filter(i => i < end or not week.rides[i].is_standby)
  var plan = search.plan_week(Week { ..week, rides: kept.map(i => week.rides[i]) }, rounds)
  for edit outing in plan.outings {
    for edit stop in outing.stops { stop.ride = kept[stop.ride] }
  }

  for edit ride in plan.left_over { ride = kept[ride] }
  plan
}

// Calls `check` with each standby booking, and the plans from just before and after it's added.
fn each_addition(week: Week, rounds: Size, check: fn(Size, Plan, Plan)) {
  var before = plan_before(week, 0, rounds)
  for booking, ride in week.rides {
    if not ride.is_standby or ride.half == :home { continue }
    after = plan_before(week, booking + booked_with(week, booking).size, rounds)
    check(booking, before, after)
    before = after
  }
}

// Only the booking's own stops are new, and they add the least driving that they could.
fn expect_only_added(week: Week, booking: Size, before: Plan, after: Plan) {
  own = booked_with(week, booking)
  expect calls_by_shift(after).map(calls => calls.filter(call => not own.has(call.0)))
    == calls_by_shift(before)
  expect after.left_over.filter(ride => not own.has(ride)) == before.left_over

  least = samples.plain_least_added(week, calls_by_shift(before), booking)
  expect after.left_over.has(booking) == (least is none)
  expect driving_in(week, after) - driving_in(week, before) == (least else 0)
}

fn wheelchair_calls(week: Week, plan: Plan) -> List<List<Call>> {
  calls_by_shift(plan).map(calls => calls.filter(call => week.rides[call.0].uses_wheelchair))
}

// It's a wheelchair booking that doesn't fit, but would without the passengers who use none.
fn is_shut_out(week: Week, plan: Plan, booking: Size) -> Bool {
  week.rides[booking].uses_wheelchair
    and not plain_would_fit(week, calls_by_shift(plan), booking)
    and plain_would_fit(week, wheelchair_calls(week, plan), booking)
}

// The booking is placed, and no other wheelchair ride has changed its driver or its order.
fn expect_room_made(week: Week, booking: Size, before: Plan, after: Plan) {
  own = booked_with(week, booking)
  expect not after.left_over.has(booking)
  expect wheelchair_calls(week, after).map(calls => calls.filter(call => not own.has(call.0)))
    == wheelchair_calls(week, before)
}

// These weeks are small enough to settle in the last tenth of this many.
const ample_rounds = 100

test "a standby line adds the least driving, and only moves those who shut out a wheelchair" (
  seed: u32,
) {
  (week, rounds) = (mixed_week(seed), each(0, ample_rounds))
  each_addition(week, rounds, (booking, before, after) => {
    if rounds > 0 and is_shut_out(week, before, booking) {
      expect_room_made(week, booking, before, after)
    } else {
      expect_only_added(week, booking, before, after)
    }
  })
}

test "no standby booking is left over that would fit, however few the rounds" (seed: u32) {
  week = mixed_week(seed)
  plan = search.plan_week(week, each(0, 1, 30), threads: 2)
  for booking in plan.left_over {
    if not week.rides[booking].is_standby or week.rides[booking].half == :home { continue }
    expect not plain_would_fit(week, calls_by_shift(plan), booking)
  }
}

// One or two vans, and the last bookings are for wheelchairs, so that room often has to be made.
fn crowded_week(seed: u32) -> Week {
  var week = samples.random_week(seed, 1 + seed % 3, 16)
  for i, edit ride in week.rides { ride.uses_wheelchair = i >= 11 }
  week.volunteers[0].wheelchair_spaces = 1
  week = samples.with_standby(samples.with_trips(week, seed), seed)
  for edit ride in week.rides { ride.is_standby = ride.is_standby or ride.uses_wheelchair }
  week
}

test "once settled, nothing is left over that would fit, and no wheelchair is shut out" (
  seed: u32,
) {
  week = if each(false, true) { crowded_week(seed) } else { mixed_week(seed) }
  plan = search.plan_week(week, ample_rounds)
  for booking in plan.left_over.filter(ride => week.rides[ride].half != :home) {
    expect not plain_would_fit(week, calls_by_shift(plan), booking)
    expect not is_shut_out(week, plan, booking)
  }
}

// A few small vehicles, and passengers who all go out at about 09:00 and come back at about 12:00.
// So they compete for the seats that the wheelchair users' companions leave.
fn shared_seats_week(seed: u32) -> Week {
  var rng = random.new(seed)
  var text = "road, L0, L1, 10\nroad, L0, L2, 3\nroad, L1, L3, 2\n"
  for i in 0..rng.between(1, 4) {
    spaces = Int(i == 0 or rng.chance(0.3))
    text.add("volunteer, V{i}, L{rng.below(4)}, seats {rng.between(1, 3)}, wheelchairs {spaces}\n")
    shifts = [(8, 16), (8, 16), (8, 11), (11, 16)][rng.below(4)]
    text.add("hours, V{i}, mon, {shifts.0}:00-{shifts.1}:00\n")
    if shifts.1 == 11 and rng.chance(0.5) { text.add("hours, V{i}, mon, 11:00-16:00\n") }
  }

  walkers = rng.between(3, 8)
  for i in 0..walkers + 2 {
    (from, to, is_trip) = (2 * rng.below(2), 1 + 2 * rng.below(2), rng.chance(0.7))
    hour = if is_trip or rng.chance(0.7) { 9 } else { 12 }
    out = "P{i}, mon, L{from}, {hour}:0{rng.below(10)}-{hour}:15, L{to}, by {hour}:{rng.between(25, 50)}"
    back = rng.between(10, 30)
    text.add(if is_trip { "trip, {out}, back 12:{back}, by 12:{back + 25}" } else { "ride, {out}" })
    if i >= walkers {
      text.add(", wheelchair, standby, companions {rng.below(3)}\n")
    } else {
      text.add(", boarding {rng.below(3)}{if rng.chance(0.2) { ", standby" } else { "" }}\n")
    }
  }

  input.read_week(text) catch _ { panic("the sample is well formed") }
}

fn outing_of(plan: Plan, ride: Size) -> Size? {
  plan.outings.find_where(outing => outing.stops.any(stop => stop.ride == ride))
}

// Says whether a ride that has lost its place could have kept it, along with all who kept their
// drivers, and still have left room for the booking. A left-over trip has to keep both its places.
fn could_have_stayed(week: Week, ride: Size, booking: Size, before: Plan, after: Plan) -> Bool {
  own: List<Size> = if after.left_over.has(ride) { booked_with(week, ride) } else { [ride] }

  kept = calls_by_shift(before).map(
    calls => calls.filter(
      call => own.has(call.0) or outing_of(after, call.0) == outing_of(before, call.0)
    )
  )

  other = booked_with(week, ride).first_where(half => half != ride) else ride
  if kept.any(calls => calls.has((other, :pick_up))) { return plain_would_fit(week, kept, booking) }

  // Both halves have new drivers. One could only have stayed if nobody else who was taken off
  // needed its outing, and there was somewhere for the other.
  was = outing_of(before, ride) else panic("it had a place")
  if after.outings[was].stops.any(
    stop => outing_of(before, stop.ride) is some(from) and from != was
  ) {
    return false
  }

  for i, calls in kept {
    for way in samples.every_insertion(calls, other) {
      if samples.plain_driving(week, week.shifts[i], way) is none { continue }
      var longer = copy kept
      longer[i] = way
      if plain_would_fit(week, longer, booking) { return true }
    }
  }

  false
}

fn expect_nobody_could_have_stayed(week: Week) {
  each_addition(week, ample_rounds, (booking, before, after) => {
    for ride in 0..week.rides.size {
      if outing_of(before, ride) is some(was) and outing_of(after, ride) != was {
        expect not could_have_stayed(week, ride, booking, before, after)
      }
    }
  })
}

// Few weeks have a seat that's freed by a lost trip, so it takes many to find one.
test "making room takes nobody from their driver who could have stayed in their place" {
  set_time_limit(120s)
  seed = u32(each(0..500))
  expect_nobody_could_have_stayed(
    if seed % 5 == 0 { crowded_week(seed) } else { shared_seats_week(seed) }
  )
}

test "nobody is taken off needlessly where a lost trip leaves room for the booking in another van" {
  expect_nobody_could_have_stayed(shared_seats_week(each(654, 787, 988)))
}

test "nobody is taken off needlessly where a trip only fits once another has been lost" {
  expect_nobody_could_have_stayed(shared_seats_week(each(10_836, 11_182, 102_221)))
}

// Returns the line of each left-over entry that says who it was with, or "" if it has none.
fn printed_losses(week: Week, plan: Plan) -> List<Text> {
  var found = List<Text>()
  for line in sheets.report(week, plan).lines() {
    if line.starts_with("  ") and line.contains(" to ") and line.contains(" by ") { found.push("") }
    if line.contains("Was with") { found[found.size - 1].add(line) }
  }

  found
}

test "just those who lose their place to a standby booking say so, and give the last time" {
  set_time_limit(120s)
  var lost_twice = 0
  for seed in 0..u32(500) {
    week = if seed % 5 == 0 { crowded_week(seed) } else { shared_seats_week(seed) }
    var expected = List<Text>.filled(week.rides.size, "")
    each_addition(week, ample_rounds, (booking, before, after) => {
      for ride in after.left_over {
        was = outing_of(before, ride) else continue
        (driver, late) = (week.volunteers[week.shifts[was].volunteer], week.rides[booking])
        lost_twice += Int(expected[ride] != "")
        expected[ride] = "    Was with {driver.name}, until room was made for {late.passenger}."
      }
    })

    plan = search.plan_week(week, ample_rounds)
    expect printed_losses(week, plan)
      == left_over.explain(week, plan).map(entry => expected[entry.ride])
  }

  expect lost_twice > 0
}

// Returns the passengers' initials at each outing's stops, and then those left over.
fn initials(text: Str, rounds: Size = ample_rounds) -> Text {
  week = input.read_week(text) catch _ { panic("the sample is well formed") }
  plan = search.plan_week(week, rounds)
  rows = plan.outings.map(outing => outing.stops.map(stop => stop.ride)) + [plan.left_over]
  rows.map(rides => rides.map(ride => week.rides[ride].passenger.first_bytes(1)).join("")).join("|")
}

// Plans the lines and then Eve's standby ride, which keeps a van far from A and B around 09:00.
fn with_eve(lines: Str, rounds: Size = ample_rounds) -> Text {
  text = """
    road, A, B, 10
    road, A, Far, 30
    volunteer, Van, A, seats 2, wheelchairs 1
    hours, Van, mon, 08:00-16:00
    {lines}
    ride, Eve, mon, Far, 09:00, Far, by 09:05, wheelchair, standby
    """
  initials(text, rounds)
}

const al = "ride, Al, mon, A, 09:00, B, by 09:12"

test "a standby wheelchair user only takes the place of those in the way" {
  later = """
    ride, Bo, mon, A, 11:00, B, by 11:30
    ride, Cy, mon, A, 11:02, B, by 11:14
    """
  expect with_eve("{al}{each("", ", standby")}\n{later}") == "EEBCCB|A"
}

test "a standby booking takes no wheelchair user's place, or anyone's on an unsettled day" {
  expect with_eve("ride, Al, mon, A, 09:00, B, by 09:15, wheelchair") == "AA|E"
  expect with_eve(al, rounds: 1) == "AA|E"
  expect with_eve("{al}, standby", rounds: 0) == "AA|E"
  expect with_eve("{al}, standby", rounds: 1) == "EE|A"
}

test "whoever is taken off keeps their driver if they can, or else goes by another" {
  car = "volunteer, Car, Far, seats 1\nhours, Car, mon, 08:00-12:00"
  expect with_eve("{al}\n{car}") == "EE|AA|"

  // Al is first put ahead of Bo, which makes the van a minute late for Eve.
  expect with_eve("""
    ride, Bo, mon, A, 08:28-08:29, A, by 08:30, boarding 1, standby
    ride, Al, mon, A, 08:27-11:00, A, by 11:10, boarding 1, companions 1, standby
    """)
    == "BBEEAA|"
}

test "half a trip that can't be put back takes the other half off, which leaves a gap" {
  expect with_eve("""
    trip, Al, mon, A, 09:00, B, by 09:12, back 14:00, by 14:12
    ride, Bo, mon, A, 14:00, A, by 14:02{each("", ", standby")}
    """)
    == "EEBB|AA"
}

test "of two riders who can't both stay, the one on standby comes off" {
  week = input.read_week("""
    road, A, B, 10
    volunteer, Van, A, seats 2, wheelchairs 1
    hours, Van, mon, 08:00-12:00
    ride, Al, mon, A, 09:00, B, by 09:10, boarding 0, standby
    ride, Bo, mon, A, 09:00, B, by 09:10, boarding 0
    ride, Eve, mon, A, 09:00, B, by 09:10, boarding 0, wheelchair, companions 1, standby
    """)
  expect search.plan_week(week, ample_rounds).left_over == [0]
}

test "room is made in a van whose rider can go by car, before one whose rider can't" {
  expect with_eve("""
    volunteer, Bus, B, seats 1, wheelchairs 1
    hours, Bus, mon, 08:00-16:00
    volunteer, Car, A, seats 1
    hours, Car, mon, 08:00-10:00
    {al}, companions 1, standby
    ride, Bo, mon, B, 09:00, B, by 09:02, standby
    """)
    == "AA|EE|BB|"
}

// Eve's companion needs Al's seat or Bo's, and her ride home clashes with Al's.
fn with_al_and_bo(lines: Str, hours: Str = "08:00-16:00") -> Text {
  initials("""
    road, A, B, 10
    road, A, C, 3
    volunteer, Van, A, seats 2, wheelchairs 1
    hours, Van, mon, {hours}
    trip, Al, mon, A, 08:58, B, by 09:17, back 12:00, by 12:15
    {lines}
    ride, Bo, mon, A, 09:00, B, by 09:17
    trip, Eve, mon, A, 09:02-09:15, B, by 09:45, back 12:10, by 12:30, wheelchair, companions 1, standby
    """)
}

test "nobody gives up their seat for the sake of a trip that's then left over" {
  expect with_al_and_bo("ride, Cy, mon, C, 08:55-09:00, B, by 09:17") == "BEBEEE|AAC"

  car = "volunteer, Car, C, seats 1\nhours, Car, mon, 08:00-11:00"
  expect with_al_and_bo(car) == "BEBEEE||AA"
  expect with_al_and_bo("hours, Van, mon, 11:00-16:00\n{car}", hours: "08:00-11:00")
    == "BEBE|EE||AA"
}

test "no van is passed over for the sake of a seat that a lost trip would free" {
  // If Eve came home by the bus, Bo and Flo would lose three rides. In the van, Al loses two.
  expect with_al_and_bo("""
    volunteer, Bus, B, seats 3, wheelchairs 1
    hours, Bus, mon, 11:00-13:00
    hours, Bus, mon, 13:00-16:00
    trip, Flo, mon, B, 12:10, C, by 12:25, back 14:00, by 14:15, companions 2
    """)
    == "BEBEEE|FF|FF|AA"
}
