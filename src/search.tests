import random
import ./input
import ./plain_search
import ./samples { Call, calls_by_shift, calls_of, plain_would_fit }
import ./week { Shift }

test "every plan keeps the rules, however soon the search stops" (seed: u32, rounds: u8) {
  week = samples.random_week(seed, 5, 16, day_count: 2)
  found = plan_week(week, rounds % 32)
  for i, shift in week.shifts {
    expect samples.plain_driving(week, shift, calls_of(found.outings[i])) is not none
  }

  expect found.outings.sum(outing => outing.stops.size) == 2 * (16 - found.left_over.size)
}

test "the search finds the same plan as the plain one" (seed: u32, rounds: u8) {
  week = samples.random_week(seed, 5, 16, day_count: each(2, 3))
  expect plan_week(week, rounds % 32, threads: each(1, 2))
    == plain_search.plan_week(week, rounds % 32)
}

test "the search matches the plain one on long days with many rides" {
  set_time_limit(120s)
  for seed in 0..12 {
    week = samples.long_day(u32(seed), 2 + seed % 5, 40 + 10 * seed)
    expect plan_week(week, 60, threads: 2) == plain_search.plan_week(week, 60)
  }
}

// Has 140 rides on each busy day, and 4 on each of the others.
fn lopsided_week(busy_days: Size) -> Week {
  var week = samples.long_day(u32(busy_days), 6, 140 * busy_days + 4 * (7 - busy_days))
  for i, edit ride in week.rides {
    ride.day =
      Day.all[if i < 140 * busy_days { i % busy_days } else { busy_days + i % (7 - busy_days) }]
  }

  week.shifts = Day.all.flat_map(day => week.shifts.map(shift => Shift { ..shift, day }))
  week
}

// A test runs on one thread, so this tries how the work is divided. test/threads.py has real ones.
test "the search matches the plain one when days take turns and threads also share their rounds" {
  set_time_limit(120s)
  week = lopsided_week(each(2, 3))
  expected = plain_search.plan_week(week, 35)
  for threads in [4, 6] {
    expect turns.rounds_per_turn(7, 35, threads) == 2
    expect Search.new(week, :mon, threads).workers.count() == 2
    expect plan_week(week, 35, threads) == expected
  }
}

test "the search matches the plain one on days with trips" (seed: u32, rounds: u8) {
  week = samples.with_trips(scarce_day(seed, each(6, 20)), seed)
  expect plan_week(week, rounds % 32) == plain_search.plan_week(week, rounds % 32)
}

test "the search matches the plain one on awkward days" (seed: u32) {
  week = samples.awkward_day(seed, 1 + seed % 5, 40)
  expect plan_week(week, 20) == plain_search.plan_week(week, 20)
}

test "the search matches the plain one whether or not the longest drive just fits in a byte" {
  week = input.read_week("""
    road, Far, A, {each(245, 246, 400)}, {each(245, 300)}
    road, A, B, 10
    volunteer, Ann, Far, seats 2
    volunteer, Bo, A, seats 1
    hours, Ann, mon, 00:00-24:00
    hours, Bo, mon, 04:00-24:00
    ride, P0, mon, B, 04:00-09:00, A, by 12:00
    ride, P1, mon, Far, 02:00-12:00, B, by 20:00
    ride, P2, mon, B, 09:00-15:00, Far, by 22:00
    """)
  found = plan_week(week, 20)
  expect found.left_over.is_empty() and found == plain_search.plan_week(week, 20)
}

test "however many workers share a round, they leave the same scores" (seed: u32) {
  set_time_limit(120s)
  week = samples.awkward_day(seed, 7, 70)
  var alone = Search.new(week, :mon), shared = Search.new(week, :mon)
  for round in 0..20 {
    // Workers are given room for far more jobs than there are, or only one would be made.
    count = 2 + (Int(seed) + round / 5) % 7
    if round % 5 == 0 { shared.workers = Workers.new(1000, count) }
    expect shared.workers.count() == count
    alone.run(week, round, 20)
    shared.run(week, round, 20)
    (ours, theirs) = (shared.scores, alone.scores)
    expect ours.rows == theirs.rows and ours.horizons == theirs.horizons
    expect ours.standings == theirs.standings and ours.scored == theirs.scored
    expect shared.schedule == alone.schedule
  }
}

test "no ride is left over that would fit on a sheet" (seed: u32) {
  week = if each(false, true) {
    samples.awkward_day(seed, 4, 12)
  } else {
    samples.random_week(seed, 4, 12)
  }

  found = plan_week(week, 60)
  for ride in found.left_over {
    for i, shift in week.shifts {
      expect samples.plain_best_insertion(week, shift, calls_of(found.outings[i]), ride) is none
    }
  }
}

// Few drivers and many rides, so that vans are fought over.
fn scarce_day(seed: u32, ride_count: Size = 20) -> Week {
  match seed % 3 {
    0 => samples.random_week(seed, 1 + seed % 4, ride_count)
    1 => samples.awkward_day(seed, 1 + seed % 4, ride_count)
    else => samples.long_day(seed, 1 + seed % 2, ride_count * 5 / 2)
  }
}

test "once settled, no wheelchair user is left over for the sake of other passengers" (seed: u32) {
  week = if each(false, true) {
    samples.with_trips(scarce_day(seed), seed)
  } else {
    scarce_day(seed)
  }

  found = settled_plan(week, each(0, 5, 30))
  kept =
    found.outings.map(outing => calls_of(outing).filter(call => week.rides[call.0].uses_wheelchair))
  for ride in found.left_over.filter(ride => week.rides[ride].uses_wheelchair) {
    expect week.rides[ride].half == :home or not plain_would_fit(week, kept, ride)
  }
}

// Returns when the ride's party starts to get in or out, if it's on a sheet.
fn time_of(found: Plan, call: Call) -> Int? {
  stops = found.outings.flat_map(outing => outing.stops)
  stops.first_where(stop => (stop.ride, stop.action) == call)?.at
}

test "whoever is taken out is brought home afterward, however soon the search stops" (
  seed: u32,
  rounds: u8,
) {
  week = samples.with_trips(scarce_day(seed), seed)
  found = plan_week(week, rounds % 16)
  for i, ride in week.rides {
    if ride.half != :out { continue }
    match (time_of(found, (i, :drop_off)), time_of(found, (i + 1, :pick_up))) {
      (some(arrives), some(leaves)) => expect leaves >= arrives + max(ride.boarding, 1)
      (arrives, leaves) => expect arrives is none and leaves is none
    }
  }
}

fn settled_plan(week: Week, rounds: Size) -> Plan {
  var search = Search.new(week, :mon)
  for round in 0..rounds { search.run(week, round, rounds) }
  while not search.schedule.changed.is_empty() { search.settle(week) }
  combine(week, [search.schedule])
}

test "once settled, no trip or ride is left over that would fit" (seed: u32) {
  week = samples.with_trips(scarce_day(seed, 10), seed)
  found = settled_plan(week, each(0, 5, 30))
  expect plan.is_valid(week, found)
  for ride in found.left_over.filter(ride => week.rides[ride].half != :home) {
    expect not plain_would_fit(week, calls_by_shift(found), ride)
  }
}

fn wheelchair_rides_left(week: Week, rounds: Size) -> Size {
  plan_week(week, rounds).left_over.count(ride => week.rides[ride].uses_wheelchair)
}

test "no fewer wheelchair rides are placed than if nobody else had booked" (seed: u32, rounds: u8) {
  week = match each(0..3) {
    0 => scarce_day(seed)
    1 => samples.random_week(seed, 6, 80)
    else => samples.with_trips(scarce_day(seed), seed)
  }

  alone = Week { ..week, rides: week.rides.filter(ride => ride.uses_wheelchair) }
  expect wheelchair_rides_left(week, rounds % 64) <= wheelchair_rides_left(alone, rounds % 64)
}

test "every cost stays right as the rounds go by, and after going back to the best plan" (
  seed: u32,
) {
  set_time_limit(120s)
  week = if seed % 4 == 0 {
    samples.long_day(seed / 4, 1 + seed / 4 % 4, 70)
  } else {
    samples.awkward_day(seed, 1 + seed / 4 % 4, 70)
  }

  var search = Search.new(week, :mon)
  for round in 0..40 {
    before = copy search.schedule
    search.explore(week, round, 40)
    if round % 4 == 3 { scoring.expect_right_costs(week, before, search.scores) }
    if round == 34 { search.go_back_to_best(week) }
  }
}

test "one round gives each driver one ride, even if they all want the same driver" {
  week = input.read_week("""
    road, A, B, 10
    volunteer, Ann, A, seats 3
    volunteer, Bo, B, seats 3
    hours, Ann, mon, 08:00-12:00
    hours, Ann, mon, 13:00-17:00
    hours, Bo, mon, 08:00-12:00
    ride, P0, mon, A, 09:00-09:30, A, by 10:00
    ride, P1, mon, A, 09:00-09:30, A, by 10:00
    ride, P2, mon, A, 14:00-14:30, A, by 15:00
    """)
  found = plan_week(week, 1)
  expect found.outings.map(outing => outing.stops.map(stop => stop.ride)) == [[0, 0], [], [1, 1]]
  expect found.left_over == [2]
}

// What the search tries to raise, worked out by the plain model. A wheelchair ride is worth 2^40
// minutes, and any other 2^20.
fn plain_worth(week: Week, day: Schedule, routes: [List<Call>]) -> Int? {
  var worth = 0
  for i, calls in routes {
    driving = try samples.plain_driving(week, week.shifts[day.shift_of[i]], calls)
    pickups = calls.filter(call => call.1 is :pick_up)
    worth += pickups.sum(call => if week.rides[call.0].uses_wheelchair { 1 << 40 } else { 1 << 20 })
    worth -= driving
  }

  worth
}

fn all_calls(day: Schedule) -> List<List<Call>> {
  day.routes.map(route => calls_of(route.outing()))
}

// Lifts the rides out, puts each in its given route if it has one, and returns the worth then.
fn plain_move(week: Week, day: Schedule, changes: [(Size, Size?)]) -> Int? {
  var routes =
    all_calls(day).map(calls => calls.filter(call => not changes.any(change => change.0 == call.0)))
  for (ride, target) in changes {
    to = target else continue
    shift = week.shifts[day.shift_of[to]]
    ways = samples.every_insertion(routes[to], ride)
    routes[to] =
      try ways.min_by(way => samples.plain_driving(week, shift, way) else Int.max_value())
  }

  plain_worth(week, day, routes)
}

test "no insert or swap beats the move that's offered, and it gains what it scored" (seed: u32) {
  week = samples.random_week(seed, 4, 8)
  var search = Search.new(week, :mon)
  if each(false, true) {
    for round in 0..10 { search.explore(week, round, 10) }
    search.go_back_to_best(week)
  }

  for _ in 0..8 {
    before = copy search.schedule
    worth = try plain_worth(week, before, all_calls(before))
    search.settle(week)
    for job in 0..before.jobs.size {
      ride: Size = before.jobs[job].ride
      var offered = worth
      if search.offers.move(before, search.scores, Nudges.new(8), job, week.travel) is some(move) {
        var after = copy before
        after.apply([move], week.travel)
        offered += move.score
        expect plain_worth(week, after, all_calls(after)) == offered
      }

      for to in 0..before.routes.size {
        expect (plain_move(week, before, [(ride, to)]) else 0) <= offered
      }

      for other, to in before.route_of {
        if to is none or to == before.route_of[job] { continue }
        rival: Size = before.jobs[other].ride
        expect (plain_move(week, before, [(ride, to), (rival, before.route_of[job])]) else 0)
          <= offered
      }
    }
  }
}

// If one didn't, settling could undo its own moves for ever.
test "with trips, every settling move gains at least what it scored" (seed: u32) {
  week = samples.with_trips(scarce_day(seed, 12), seed)
  var search = Search.new(week, :mon)
  for round in 0..each(0, 10) { search.explore(week, round, 10) }
  search.nudges = Nudges.new(week.rides.size)
  for _ in 0..8 {
    before = copy search.schedule
    worth = try plain_worth(week, before, all_calls(before))
    search.settle(week)
    for job in 0..before.jobs.size {
      move =
        search.offers.move(before, search.scores, search.nudges, job, week.travel) else continue
      var after = copy before
      after.apply([move], week.travel)
      after.keep_trips_whole(week.travel)
      expect (try plain_worth(week, after, all_calls(after))) >= worth + move.score
    }

    if search.schedule.changed.is_empty() { return }
    expect search.schedule.shortfall() < before.shortfall()
  }
}

test "a ride gives up the only van to a wheelchair user, and goes by car" {
  week = input.read_week("""
    road, A, B, 10
    road, A, Far, 20
    volunteer, Van, A, seats 1, wheelchairs 1
    volunteer, Car, Far, seats 1
    hours, Van, mon, 08:00-12:00
    hours, Car, mon, 08:00-12:00
    ride, Walker, mon, A, 09:00, B, by 09:12
    ride, Wheeler, mon, A, 09:00, B, by 09:15, wheelchair
    """)
  var search = Search.new(week, :mon)

  // A round would give the van to the wheelchair user at once, so this one is made by hand.
  search.workers.update(edit search.scores, search.schedule, week.travel)
  search.schedule.apply([Move { score: 0, job: 0, to: 0 }], week.travel)
  expect combine(week, [search.schedule]).left_over == [1]
  search.run_round(week, makes_room: false)
  expect combine(week, [search.schedule]).outings.map(outing => outing.stops.map(stop => stop.ride))
    == [[1, 1], [0, 0]]
}

test "two rides make room for a wheelchair user, and one that isn't in the way stays" {
  week = input.read_week("""
    road, A, B, 10
    volunteer, Van, A, seats 2, wheelchairs 1
    hours, Van, mon, 08:00-12:00
    ride, P0, mon, B, 09:00-09:05, B, by 09:10
    ride, P1, mon, B, 09:00-09:05, B, by 09:10
    ride, P2, mon, B, 11:00, A, by 11:15
    ride, Wheeler, mon, A, 09:00, B, by 09:15, wheelchair
    """)
  var search = Search.new(week, :mon)
  for ride in 0..3 {
    job = search.schedule.job_of[ride]
    search.schedule.apply([Move { score: 0, job, to: 0 }], week.travel)
  }

  search.settle(week)
  found = combine(week, [search.schedule])
  expect found.outings[0].stops.map(stop => stop.ride) == [3, 3, 2, 2] and found.left_over == [0, 1]
}

test "half a trip that makes room for a wheelchair trip goes by car, or else both halves come off" {
  car_closes = each("10:00", "09:00")
  week = input.read_week("""
    road, A, B, 10
    volunteer, Van, A, seats 1, wheelchairs 1
    volunteer, Car, A, seats 1
    hours, Van, mon, 08:00-16:00
    hours, Car, mon, 08:00-{car_closes}
    trip, Walker, mon, B, 09:00, A, by 09:15, back 14:00, by 14:15
    trip, Wheeler, mon, A, 09:00, B, by 09:15, back 11:00, by 11:15, wheelchair
    """)
  var search = Search.new(week, :mon)
  (out, home) = (search.schedule.job_of[0], search.schedule.job_of[1])
  trip = Move { score: 0, job: out, to: 0, home: schedule.RideHome { job: home, to: 0 } }
  search.schedule.apply([trip], week.travel)
  search.settle(week)
  found = combine(week, [search.schedule])
  rides = found.outings.map(outing => outing.stops.map(stop => stop.ride))
  if car_closes == "10:00" {
    expect rides == [[2, 2, 3, 3, 1, 1], [0, 0]] and found.left_over.is_empty()
  } else {
    expect rides == [[2, 2, 3, 3], []] and found.left_over == [0, 1]
  }
}

test "a trip counts as two rides, so it comes before one, and after three" {
  rides = [
    "ride, Al, mon, B, 09:00, B, by 09:02",
    "ride, Bo, mon, B, 09:05, B, by 09:07",
    "ride, Cy, mon, A, 10:00, A, by 10:02",
  ]
  count = each(1, 3)
  week = input.read_week("""
    road, A, B, 10
    volunteer, Ann, A, seats 1
    hours, Ann, mon, 08:00-12:00
    trip, Di, mon, A, 09:00, B, by 09:12, back 10:00, by 10:12
    {rides[..count].join("\n")}
    """)
  left_over: List<Size> = if count == 1 { [2] } else { [0, 1] }
  expect plan_week(week, 2000).left_over == left_over
}

// Tries every way to place the rides from `next` on, and returns the greatest worth.
fn plain_optimum(week: Week, day: Schedule, routes: [List<Call>], next: Size) -> Int {
  var best = plain_worth(week, day, routes) else return 0
  if next == week.rides.size { return best }

  // A ride home is placed just when its ride out is.
  is_home = week.rides[next].half == :home
  is_due = is_home and routes.any(calls => calls.has((next - 1, :pick_up)))
  best = if is_due { 0 } else { plain_optimum(week, day, routes, next + 1) }
  if is_home and not is_due { return best }

  for i, calls in routes {
    for way in samples.every_insertion(calls, next) {
      var longer = copy routes
      longer[i] = way
      best = max(best, plain_optimum(week, day, longer, next + 1))
    }
  }

  best
}

// The search can miss the best plan, so this counts how often it does on a fixed set of weeks.
test "exploring finds the best possible plan more often than settling alone" {
  set_time_limit(120s)
  var explored = 0, settled = 0
  for seed in 0..100 {
    week = samples.random_week(u32(seed), 3, 7)
    var plain = Search.new(week, :mon)
    optimum = plain_optimum(week, plain.schedule, all_calls(plain.schedule), 0)
    for _ in 0..200 { plain.settle(week) }
    if plain_worth(week, plain.schedule, all_calls(plain.schedule)) == optimum { settled += 1 }
    var search = Search.new(week, :mon, head_start: 200)
    for round in 0..200 { search.run(week, round, 200) }
    day = search.schedule
    if plain_worth(week, day, all_calls(day)) == optimum { explored += 1 }
  }

  expect explored >= 95 and explored > settled
}

test "the search nearly always finds the best possible plan for a tiny week with trips" {
  set_time_limit(120s)
  var found_best = 0
  for seed in 0..100 {
    week = samples.with_trips(samples.random_week(u32(seed), 1 + seed % 3, 5), u32(seed))
    empty = Schedule.new(week, :mon)
    optimum = plain_optimum(week, empty, all_calls(empty), 0)
    found = calls_by_shift(plan_week(week, 200))
    if plain_worth(week, empty, found) == optimum { found_best += 1 }
  }

  expect found_best >= 95
}

// A club in six villages, an hour from the bus's home, and a few shoppers who each clash with it
// and need less driving. Returns the file, and how many rides the bus could give the club alone.
fn club_day(seed: u32) -> (Text, Int) {
  var rng = random.new(seed)
  needs = if rng.chance(0.3) { ", wheelchair, boarding 1" } else { ", boarding 1" }
  (places, is_one_way) = (rng.between(8, 16), rng.chance(0.3))
  var lines: List<Text> = [
    "road, Ashby, Shop, 5",
    "road, Ashby, Hall, 60",
    "volunteer, Bus, Ashby, seats {places}, wheelchairs {places}",
  ]

  for hours in if rng.chance(0.5) {
    ["08:00-18:00"][..]
  } else {
    ["08:00-13:00", "13:00-18:00"][..]
  } {
    lines.push("hours, Bus, mon, {hours}")
  }

  for village in 0..6 { lines.push("road, Hall, V{village}, {rng.between(1, 2)}") }
  for _ in 0..rng.between(1, 3) {
    hour = [10, 15][rng.below(2)]
    out = "Shopper, mon, Ashby, {hour}:20-{hour}:25, Shop, by {hour}:35"
    back = "back {hour}:40-{hour}:45, by {hour}:55"
    lines.push(if rng.chance(0.5) { "ride, {out}{needs}" } else { "trip, {out}, {back}{needs}" })
  }

  for i in 0..rng.between(places, 100) {
    out = "M{i}, mon, V{rng.below(6)}, 10:0{rng.below(10)}-10:50, Hall, by 11:30"
    back = "back 15:0{rng.below(10)}-15:50, by 16:30"
    lines.push(if is_one_way { "ride, {out}{needs}" } else { "trip, {out}, {back}{needs}" })
  }

  rng.shuffle(edit lines)
  (lines.join("\n"), if is_one_way { places } else { 2 * places })
}

test "a few other bookings never cost a busload of rides, whatever the size of the club" (
  seed: u32,
) {
  set_time_limit(120s)
  (text, busload) = club_day(seed)
  week = input.read_week(text)
  expect week.rides.size - plan_week(week, 100).left_over.size >= busload
}

test "a wheelchair user goes by a distant van, if that frees the bus for a club" {
  member = "ride, Member, mon, Hall, 10:00-10:30, Hall, by 11:30, boarding 0\n"
  week = input.read_week("""
    road, Ashby, Hall, 60
    road, Ashby, Far, 120
    volunteer, Bus, Ashby, seats 40, wheelchairs 1
    volunteer, Van, Far, seats 0, wheelchairs 1
    hours, Bus, mon, 08:00-17:00
    hours, Van, mon, 08:00-17:00
    ride, Al, mon, Ashby, 10:10-10:20, Ashby, by 10:45, wheelchair
    {member.repeat(each(32, 33))}
    """)
  expect plan_week(week, 100).left_over.is_empty()
}
