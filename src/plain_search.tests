// The search written plainly, for tests to compare the real one with. It remembers no cost from one
// round to the next, and works each one out by itself.
import random
import ./pairing
import ./plan { Outing, Plan }
import ./route { Job, Route }
import ./travel { TravelTimes }
import ./week { Day, Week }

fn placing_score(job: Job) -> Int {
  if job.wheelchairs == 1 { 1 << 40 } else { 1 << 20 }
}

// `job` goes to the route `to`. If it takes a rival's place, the rival goes on to `onward`.
// A trip's move has a second one, for the ride `home`.
data Move {
  score: Int,
  job: Size,
  to: Size,
  rival: Size? = none,
  onward: Size? = none,
  makes_room: Bool = false,
  home: List<Move> = [],
}

data State { routes: List<Route>, route_of: List<Size?> }

data Problem {
  travel: TravelTimes,
  jobs: List<Job>,
  rivals: List<List<Size>>,
  drivers: List<Size>,
  halves: List<Size?>,
  empty: List<Route>,
}

data Bonuses { round: Int, heat: Int, urgency: List<Int> }

// What follows from lifting a job out of its route. `costs` has an item for each route.
data Lifted { without: Route?, gain: Int, costs: List<Int?> }

pub fn plan_week(week: Week, rounds: Size) -> Plan {
  var outings = List.filled(week.shifts.size, Outing { leaves: 0, stops: [], returns: 0 })
  var left_over = List<Size>()
  for day in Day.all {
    rides = numbers(week.rides.size).filter(i => week.rides[i].day == day)
    shifts = numbers(week.shifts.size).filter(i => week.shifts[i].day == day)
    var routes = shifts.map(shift => Route.new(week, shift))
    in_wheelchairs = rides.filter(ride => week.rides[ride].uses_wheelchair)
    if 0 < in_wheelchairs.size < rides.size {
      routes = Problem.new(week, in_wheelchairs, shifts).search(routes, rounds).routes
    }

    found = Problem.new(week, rides, shifts).search(routes, rounds)
    for i, route in found.routes { outings[shifts[i]] = route.outing() }
    for job, route in found.route_of {
      if route is none { left_over.push(rides[job]) }
    }
  }

  Plan { outings, left_over }
}

fn Problem.new(week: Week, rides: [Size], shifts: [Size]) -> Problem {
  jobs = rides.map(ride => Job.new(week, ride))
  Problem {
    travel: week.travel,
    rivals: List.filled_by(jobs.size, job => rivals_of(week.travel, jobs, job)),
    drivers: shifts.map(shift => week.shifts[shift].volunteer),
    halves: List<Size?>.filled_by(rides.size, job => match week.rides[rides[job]].half {
      some(:out) => rides.find(rides[job] + 1)
      some(:home) => rides.find(rides[job] - 1)
      none => none
    }),
    empty: shifts.map(shift => Route.new(week, shift)),
    jobs,
  }
}

fn numbers(count: Size) -> List<Size> { List<Size>.filled_by(count, i => i) }

fn rivals_of(travel: TravelTimes, jobs: [Job], job: Size) -> List<Size> {
  others = numbers(jobs.size).filter(other => other != job)
  copy others.sorted_by(other => unlikeness(travel, jobs[job], jobs[other])).first_items(32)
}

fn unlikeness(travel: TravelTimes, a: Job, b: Job) -> Int {
  apart = travel.between(a.from, b.from) + travel.between(a.to, b.to)
  apart + Int(a.opens - b.opens).abs() + Int(a.arrive_by - b.arrive_by).abs()
}

fn Problem.search(self, routes: [Route], rounds: Size) -> State {
  exploring = rounds - rounds.ceil_div(10)
  no_bonuses = Bonuses { round: 0, heat: 0, urgency: List.filled(@jobs.size, 0) }
  route_of: List<Size?> =
    @jobs.map(job => routes.find_where(route => route.visits.any(visit => visit.ride == job.ride)))
  var state = State { routes, route_of }
  var best = copy state, bonuses = copy no_bonuses
  for round in 0..exploring {
    (bonuses.round, bonuses.heat) = (round, 120 * (exploring - round) / exploring)
    for job, route in state.route_of { bonuses.urgency[job] += Int(route is none) }
    @run_round(edit state, bonuses, makes_room: round % 4 == 3)
    if round >= exploring / 4 and round % 2 == 0 and @refilled(state, round / 2) is some(other) {
      (ours, theirs) = (@shortfall(state), @shortfall(other))
      if (theirs.0, theirs.1) < (ours.0, ours.1) { state = other }
    }

    if @shortfall(state) < @shortfall(best) { best = copy state }
  }

  for _ in exploring..rounds { @run_round(edit best, no_bonuses, makes_room: true) }
  best
}

fn Problem.shortfall(self, state: State) -> (Int, Int, Int) {
  (
    @jobs_in(state, none, wheelchairs: 1).size,
    state.route_of.count(route => route is none),
    state.routes.sum(route => route.driving),
  )
}

fn Problem.jobs_in(self, state: State, route: Size?, wheelchairs: Int) -> List<Size> {
  numbers(@jobs.size)
    .filter(job => state.route_of[job] == route and @jobs[job].wheelchairs == wheelchairs)
}

// Tries each left-over wheelchair ride and trip in the routes, with the other passengers taken off.
fn Problem.room_moves(self, state: State) -> List<Move> {
  var moves = List<Move>(), cleared = copy state.routes
  waiting = @jobs_in(state, none, wheelchairs: 1)
  for to, edit route in cleared {
    for other in @jobs_in(state, to, wheelchairs: 0) { route.remove(@jobs[other], @travel) }
    for job in waiting.filter(job => @halves[job] is none) {
      cost = @cost(route, job) else continue
      moves.push(Move { score: -cost, job, to, makes_room: true })
    }
  }

  for job in waiting {
    home = @halves[job] else continue
    if home < job { continue }
    found = pairing.best_pairing(cleared, @jobs[job], @jobs[home], @travel) else continue
    back = Move { score: 0, job: home, to: found.home }
    moves.push(Move { score: -found.added, job, to: found.out, makes_room: true, home: [back] })
  }

  moves.sorted_by(move => -move.score)
}

fn Problem.run_round(self, edit state: State, bonuses: Bonuses, makes_room: Bool) {
  lifted = List.filled_by(@jobs.size, job => @lift(state, job))
  offers = numbers(@jobs.size).filter_map(job => @best_move(state, lifted, bonuses, job))
  var busy = Set<Size>(), batch = List<Move>()
  urgent = if makes_room { @room_moves(state) } else { List<Move>() }
  for offer in urgent + offers.sorted_by(move => -move.score) {
    if batch.any(move => move.job == offer.job) { continue }
    var move = offer
    if busy.has_any(@drivers_of(state, move)) {
      if move.makes_room or state.route_of[move.job] is not none { continue }
      move = @second_choice(state, lifted, bonuses, busy, move.job) else continue
    }

    busy.add_all(@drivers_of(state, move))
    batch.push(move)
  }

  for move in batch {
    @send(edit state, move.job, none)
    for half in [copy move] + move.home {
      if half.rival is some(rival) { @send(edit state, rival, half.onward) }
    }

    targets = [move.to, move.home.first()?.to else move.to]
    was_in = copy state.route_of
    others = numbers(@jobs.size).filter(job => {
      move.makes_room and @jobs[job].wheelchairs == 0 and targets.any(to => was_in[job] == to)
    })

    for other in others { @send(edit state, other, none) }
    @place(edit state, move)
    for other in others {
      to = was_in[other] else continue
      if @cost(state.routes[to], other) is not none { @send(edit state, other, to) }
    }
  }

  // Half a trip that has lost its place finds another, or else the other half comes off too.
  for job, half in @halves {
    other = half else continue
    if state.route_of[job] is not none or state.route_of[other] is none { continue }
    match cheapest(@lift(state, job), _ => true) {
      some((_, to)) => @send(edit state, job, to)
      none => @send(edit state, other, none)
    }
  }
}

// Empties one route, and fills it again around a left-over job.
fn Problem.refilled(self, take state: State, turn: Size) -> State? {
  if @empty.is_empty() { return none }
  var rng = random.new(turn)
  (route, jobs) = (turn % @empty.size, numbers(@jobs.size))
  first = try rng.choice(
    jobs.filter(job => state.route_of[job] is none and @cost(@empty[route], job) is not none)
  )

  var off = @clear(edit state, route, first)
  if @halves[first] is some(other) and cheapest(@lift(state, other), _ => true) is none {
    able = numbers(@empty.size).filter(to => @cost(@empty[to], other) is not none)
    off.append(@clear(edit state, try rng.choice(able), other))
  }

  @try_send(edit state, first, route)
  if state.route_of[first] is none { return none }
  for job in jobs.sorted_by(job => {
    (-@jobs[job].wheelchairs, unlikeness(@travel, @jobs[first], @jobs[job]))
  }) {
    @try_send(edit state, job, route)
  }

  for job in off {
    if cheapest(@lift(state, job), _ => true) is some((_, to)) { @try_send(edit state, job, to) }
  }

  state
}

// Takes off those who make way for the job, and their other halves.
fn Problem.clear(self, edit state: State, route: Size, job: Size) -> List<Size> {
  off = numbers(@jobs.size).filter(other => {
    state.route_of[other] == route
      and (@jobs[job].wheelchairs == 1
        or @jobs[other].wheelchairs == 0
        or cheapest(@lift(state, other), to => to != route) is not none)
  })

  for other in off {
    @send(edit state, other, none)
    @send(edit state, @halves[other] else other, none)
  }

  off
}

fn Problem.try_send(self, edit state: State, job: Size, to: Size) {
  if state.route_of[job] is not none or @cost(state.routes[to], job) is none { return }
  @send(edit state, job, to)
  other = @halves[job] else return
  match cheapest(@lift(state, other), _ => true) {
    some((_, route)) => @send(edit state, other, route)
    none => @send(edit state, job, none)
  }
}

fn Problem.second_choice(
  self,
  state: State,
  lifted: [Lifted],
  bonuses: Bonuses,
  busy: Set<Size>,
  job: Size,
) -> Move? {
  (cost, to) = try cheapest(lifted[job], route => not busy.has(@drivers[route]))
  out = Move { score: -cost, job, to }
  home = @halves[job] else return out
  (home_cost, home_to) = try cheapest(lifted[home], route => not busy.has(@drivers[route]))
  @join(state, bonuses, out, Move { score: -home_cost, job: home, to: home_to })
}

fn Problem.place(self, edit state: State, move: Move) {
  if move.home is [home] and home.to == move.to {
    fits = pairing.fit_both(state.routes[move.to], @jobs[move.job], @jobs[home.job], @travel)
      else panic("it was scored as fitting")
    state.routes[move.to].insert(@jobs[move.job], fits.out, @travel)
    state.route_of[move.job] = move.to
  } else {
    @send(edit state, move.job, move.to)
  }

  for home in move.home { @send(edit state, home.job, home.to) }
}

fn Problem.drivers_of(self, state: State, move: Move) -> Set<Size> {
  routes = [state.route_of[move.job] else move.to, move.to, move.onward else move.to]
  var drivers = Set.of(routes.map(route => @drivers[route]))
  for home in move.home { drivers.add_all(@drivers_of(state, home)) }
  drivers
}

fn Problem.send(self, edit state: State, job: Size, target: Size?) {
  if state.route_of[job] is some(from) { state.routes[from].remove(@jobs[job], @travel) }
  state.route_of[job] = target
  to = target else return
  fit = state.routes[to].best_fit(@jobs[job], @travel) else panic("it was scored as fitting")
  state.routes[to].insert(@jobs[job], fit, @travel)
}

fn Problem.lift(self, state: State, job: Size) -> Lifted {
  var costs = state.routes.map(route => @cost(route, job))
  own = state.route_of[job]
    else return Lifted { without: none, gain: placing_score(@jobs[job]), costs }
  var without = copy state.routes[own]
  without.remove(@jobs[job], @travel)
  costs[own] = @cost(without, job)
  Lifted { gain: state.routes[own].driving - without.driving, without, costs }
}

fn Problem.cost(self, route: Route, job: Size) -> Int? {
  route.best_fit(@jobs[job], @travel).map(fit => fit.added)
}

// Returns the cost and the route.
fn cheapest(job: Lifted, is_allowed: fn(Size) -> Bool) -> (Int, Size)? {
  var allowed = List<(Int, Size)>()
  for route, cost in job.costs {
    if cost is some(added) and is_allowed(route) { allowed.push((added, route)) }
  }

  allowed.min()
}

fn Problem.best_move(self, state: State, lifted: [Lifted], bonuses: Bonuses, job: Size) -> Move? {
  own = state.route_of[job]
  if own is none and @halves[job] is some(other) {
    return if job < other { @best_trip(state, lifted, bonuses, job, other) } else { none }
  }

  ours = lifted[job]
  var target = cheapest(ours, route => own != route)
  if own is some(route) and ours.costs[route] is some(cost) {
    if cost < min(ours.gain, target?.0 else ours.gain) { target = (cost, route) }
  }

  var best = Move { score: 0, job, to: 0 }
  if target is some((cost, to)) {
    best = Move { score: max(ours.gain - cost + bonuses.luck(job, job), 0), job, to }
  }

  for rival in @rivals[job] {
    to = state.route_of[rival] else continue
    theirs = lifted[rival]
    if own == to { continue }
    some(vacated) = theirs.without else continue
    taking = @cost(vacated, job) else continue
    exchange = theirs.gain - taking + bonuses.luck(job, rival)

    var score = 0, onward = own
    if ours.without is some(without) {
      if @cost(without, rival) is some(giving) { score = ours.gain + exchange - giving }
    } else {
      score = @worth(bonuses, job) - @worth(bonuses, rival) + exchange
      if @halves[rival] is some(half) {
        score -= if bonuses.heat > 90 { bonuses.urgency[half] } else { @worth(bonuses, half) }
      }
    }

    if cheapest(theirs, route => route != to) is some((cost, route)) and own != route {
      if ours.gain + exchange - cost > score {
        (score, onward) = (ours.gain + exchange - cost, route)
      }
    }

    if score > best.score { best = Move { score, job, to, rival, onward } }
  }

  if best.score > 0 { best } else { none }
}

// Tries every way to place the ride out with every way to place the ride home.
fn Problem.best_trip(
  self,
  state: State,
  lifted: [Lifted],
  bonuses: Bonuses,
  out: Size,
  home: Size,
) -> Move? {
  ways_home = @ways(state, lifted, home)
  moves = @ways(state, lifted, out)
    .flat_map(way => ways_home.filter_map(back => @join(state, bonuses, way, back)))
  moves.filter(move => move.score > 0).min_by(move => -move.score)
}

// Each of these is scored by the driving that it saves.
fn Problem.ways(self, state: State, lifted: [Lifted], job: Size) -> List<Move> {
  var inserts = List<Move>()
  for to, cost in lifted[job].costs {
    if cost is some(added) { inserts.push(Move { score: -added, job, to }) }
  }

  var moves = copy inserts.sorted_by(move => -move.score).first_items(2)
  for rival in @rivals[job] {
    to = state.route_of[rival] else continue
    some(vacated) = lifted[rival].without else continue
    taking = @cost(vacated, job) else continue
    score = lifted[rival].gain - taking
    if cheapest(lifted[rival], route => route != to) is some((cost, onward)) {
      moves.push(Move { score: score - cost, job, to, rival, onward })
    }

    moves.push(Move { score, job, to, rival })
  }

  moves
}

fn Problem.join(self, state: State, bonuses: Bonuses, out: Move, home: Move) -> Move? {
  if out.rival is not none and out.rival == home.rival { return none }

  var score = @worth(bonuses, out.job) + @worth(bonuses, home.job)
  var used = Set.of([out.to, home.to]), lost = Set<Size>()
  for half in [out, home] {
    rival = half.rival else continue
    score += bonuses.luck(half.job, rival)
    if half.onward is some(onward) {
      if used.has(onward) { return none }
      used.add(onward)
    } else {
      lost.extend([rival, @halves[rival] else rival])
    }
  }

  for job in lost { score -= @worth(bonuses, job) }
  var saved = out.score + home.score
  if out.to == home.to {
    saved = min(saved, try @saved_in_one_route(state, out, home))
  }

  Move { ..out, score: score + saved, home: [home] }
}

fn Problem.saved_in_one_route(self, state: State, out: Move, home: Move) -> Int? {
  var after = copy state
  for half in [out, home] {
    if half.rival is some(rival) { @send(edit after, rival, half.onward) }
  }

  fits = try pairing.fit_both(after.routes[out.to], @jobs[out.job], @jobs[home.job], @travel)
  @shortfall(state).2 - @shortfall(after).2 - fits.added()
}

fn Problem.worth(self, bonuses: Bonuses, job: Size) -> Int {
  placing_score(@jobs[job]) + bonuses.urgency[job]
}

fn Bonuses.luck(self, job: Size, other: Size) -> Int {
  factor = u64(0x9e37_79b9_7f4a_7c15)
  key = ((u64(@round) *% factor) ^ (u64(job) <<% 32) ^ u64(other)) *% factor
  Int(((key *% factor) ^ key.mul_high(factor)).mul_high(u64(@heat)))
}
