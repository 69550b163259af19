// One day's routes while the search works on them, and the moves that change them. Jobs and routes
// are numbered from 0 within the day, and the jobs are in order of time.
part refill, proofs/schedule

import random
import ./pairing
import ./placing
import ./plan { Action, Stop }
import ./rivals { difference }
import ./route { Fit, Job, Route }
import ./travel { TravelTimes }
import ./week { Day, Week }

// Takes a job from wherever it is, and puts it in the route `to`. It may take the place of a job
// that's there. One that `makes_room` goes ahead of all those there that have no wheelchair. A move
// with a higher score is a better one. For a left-over trip, the job is the ride out, and the same
// move places the ride `home`.
pub data Move {
  score: Int,
  job: Size,
  to: Size,
  displaced: Displaced? = none,
  makes_room: Bool = false,
  home: RideHome? = none,
} where home?.job != job

pub data RideHome { job: Size, to: Size, displaced: Displaced? = none }

// The move is for that job, and doesn't merely displace it.
pub spec fn Move.is_for(self, job: Int) -> Bool {
  @job == job or (@home is some(home) and home.job == job)
}

// The route is one that the move's own jobs go to.
spec fn Move.is_to(self, route: Int) -> Bool {
  @to == route or (@home is some(home) and home.to == route)
}

pub spec fn share_a_job(a: Move, b: Move) -> Bool {
  a.is_for(b.job) or (b.home is some(home) and a.is_for(home.job))
}

// The drivers whose routes a move changes. One may be listed more than once.
pub type Drivers = [Size; 5]

// A job that gives up its place, and the route that it goes to, or none if it becomes left over.
pub data Displaced { job: Size, to: Size? }

pub type Schedule {
  pub readonly jobs: List<Job>,
  pub readonly line_order_of: List<u32>,  // for each job, its index in `in_line_order`
  pub readonly in_line_order: List<u32>,  // the jobs, in the order of the file
  pub readonly job_of: List<u32>,  // for each ride of the week that's on this day
  pub readonly half_of: List<Size?>,  // for each job of a trip, the other. The ride out is first.
  pub readonly route_of: List<Size?>,  // for each job, and none if it's left over
  pub readonly left_over: List<u32>,  // in no particular order
  pub readonly routes: List<Route>,
  pub readonly shift_of: List<Size>,   // for each route, its index in the week's shifts
  pub readonly driver_of: List<Size>,  // for each route, its index in the week's volunteers

  // The routes that have to be scored again: those that the last batch touched, and any that have
  // changed since, to make a trip whole, in a refill or by `restore`.
  pub readonly changed: List<Size>,
  pub readonly has_changed: List<Bool>,  // the same, for each route
}
  claim @driver_of.size == @routes.size
  claim every job in @jobs { job.boarding >= 0 }

// Standby rides are left out. Every other starts as left over, and every route counts as changed.
pub fn Schedule.new(week: Week, day: Day, only_wheelchairs: Bool = false) -> Schedule {
  // A route's driver is the volunteer whose shift it is, so a batch keeps real drivers apart.
  claim result.shift_of.size == result.routes.size and every route, i in result.shift_of {
    week.shifts.get(i) is some(shift)
      and shift.day == day
      and result.driver_of[route] == shift.volunteer
      and result.routes[route] == Route.new(week, i)
  }

  var booked = List<Job>(), shift_of = List<Size>()
  for i, ride in week.rides {
    if ride.is_standby or (only_wheelchairs and not ride.uses_wheelchair) { continue }
    if ride.day == day { booked.push(Job.new(week, i)) }
  }

  for i, shift in week.shifts {
    if shift.day == day { shift_of.push(i) }
  }

  var line_order_of = List.filled_by(booked.size, i => u32(i))
  line_order_of.sort_by_int(i => Int(booked[i].opens))
  jobs = line_order_of.map(i => booked[i])
  var job_of = List.filled(week.rides.size, u32(0))
  for i, job in jobs { job_of[job.ride] = u32(i) }
  Schedule {
    line_order_of,
    in_line_order: booked.map(job => job_of[job.ride]),
    half_of: jobs.map(job => week.other_half(job.ride).map(ride => Size(job_of[ride]))),
    job_of,
    route_of: List<Size?>.filled(jobs.size, none),
    left_over: List.filled_by(jobs.size, job => u32(job)),
    routes: shift_of.map(shift => Route.new(week, shift)),
    driver_of: shift_of.map(shift => week.shifts[shift].volunteer),
    changed: List<Size>.filled_by(shift_of.size, i => i),
    has_changed: List.filled(shift_of.size, true),
    jobs,
    shift_of,
  }
}

// If the job is the ride out of a left-over trip, this returns the ride home.
pub inline fn Schedule.waiting_home(self, job: Size) -> Size? {
  other = try @half_of[job]
  if job < other and @route_of[other] is none { other } else { none }
}

// The route is one that the move takes a job out of, or puts one in.
pub spec fn Schedule.involves(self, move: Move, route: Int) -> Bool {
  move.is_to(route)
    or @is_in(move.job, route)
    or (move.home is some(home) and @is_in(home.job, route))
    or @passes_through(move.displaced, route)
    or @passes_through(move.home?.displaced, route)
}

spec fn Schedule.passes_through(self, displaced: Displaced?, route: Int) -> Bool {
  displaced is some(other) and (@is_in(other.job, route) or other.to == route)
}

pub spec fn Schedule.is_in(self, job: Size, route: Int) -> Bool {
  job < @route_of.size and @route_of[job] is some(own) and own == route
}

// The job is in a route that the move puts a ride in.
spec fn Schedule.is_in_the_way(self, job: Size, move: Move) -> Bool {
  @is_in(job, move.to) or (move.home is some(home) and @is_in(job, home.to))
}

// A job can only be displaced from the route that it's in, and a ride home has to be left over.
pub spec fn Schedule.is_well_formed(self, move: Move) -> Bool {
  (if move.displaced is some(other) { @is_in(other.job, move.to) })
    and if move.home is some(home) {
      @route_of.get(home.job) is some(none)
        and if home.displaced is some(other) { @is_in(other.job, home.to) }
    }
}

pub spec fn Schedule.lists_its_drivers(self, move: Move, drivers: Drivers) -> Bool {
  every route in 0..@driver_of.size {
    if @involves(move, route) { drivers.has(@driver_of[route]) }
  }
}

pub spec fn Schedule.are_apart(self, a: Move, b: Move) -> Bool {
  not share_a_job(a, b) and every ours in 0..@driver_of.size {
    every theirs in 0..@driver_of.size {
      if @involves(a, ours) and @involves(b, theirs) { @driver_of[ours] != @driver_of[theirs] }
    }
  }
}

// No two of the moves are for the same job, or involve routes of the same driver.
pub spec fn Schedule.are_independent(self, moves: [Move]) -> Bool {
  every i in 0..moves.size {
    @is_well_formed(moves[i]) and every j in 0..i { @are_apart(moves[i], moves[j]) }
  }
}

pub fn Schedule.drivers_touched(self, move: Move) -> Drivers {
  proved require @is_well_formed(move)
  claim @lists_its_drivers(move, result)

  from = @route_of[move.job] else move.to
  onward = move.displaced?.to else move.to
  home = move.home?.to else move.to
  home_onward = move.home?.displaced?.to else move.to
  [
    @driver_of[from],
    @driver_of[move.to],
    @driver_of[onward],
    @driver_of[home],
    @driver_of[home_onward],
  ]
}

// The moves have to be scored on the schedule as it is now.
pub fn Schedule.apply(edit self, moves: [Move], travel: TravelTimes) {
  proved require @are_independent(moves)

  // When a move's turn comes, it involves the routes that it was scored on, and no other move has
  // changed them.
  claim before Schedule.apply_move(now, move, _) {
    every route in 0..old @routes.size {
      now.involves(move, route) == (old self).involves(move, route)
        and if now.involves(move, route) { now.routes.get(route) == (old @routes).get(route) }
    }
  }

  claim if succeeds { Schedule.apply_move.calls.size == moves.size }

  // Every route that changes is listed, so that it's scored again.
  claim every route in 0..@routes.size {
    @changed.has(route) or @routes.get(route) == (old @routes).get(route)
  }

  claim @marks_are_listed()

  // So a round that lists none had no move to make.
  claim @changed.is_empty() == moves.is_empty()
  claim if moves.is_empty() { @routes == old @routes and @route_of == old @route_of }

  @changed.clear()
  @has_changed.fill(false)
  for i, move in moves {
    // No move so far has touched what a later one involves, and each change has been listed.
    invariant @lists_changes(old @routes)
    invariant @changed.is_empty() == (i == 0)
    invariant if i == 0 { @routes == old @routes and @route_of == old @route_of }
    invariant every later in moves[i..] { @is_as_scored(old self, later) }

    spec before = self
    @apply_move(move, travel)
    prove every later in moves[i + 1..] { @is_as_scored(old self, later) } by {
      stays_as_scored(old self, before, self, move, later)
    }
  }
}

fn Schedule.apply_move(edit self, move: Move, travel: TravelTimes) {
  claim @has_placed(move) and (old self).is_in_a_known_route(move.job)

  // It changes no route that it doesn't involve.
  claim every route in 0..@routes.size {
    (old self).involves(move, route) or @routes.get(route) == (old @routes).get(route)
  }

  claim every job in 0..@route_of.size {
    move.is_for(job)
      or move.displaced?.job == job
      or move.home?.displaced?.job == job
      or (move.makes_room and (old self).is_in_the_way(job, move))
      or @route_of.get(job) == (old @route_of).get(job)
  }

  claim every before: List<Route> {
    if (old self).lists_changes(before) { @lists_changes(before) }
  }

  @lift(move.job, travel)
  if move.home is some(home) { @lift(home.job, travel) }
  if move.displaced is some(other) { @displace(other, travel) }
  if move.home?.displaced is some(other) { @displace(other, travel) }
  if move.makes_room { @place_first(move, travel) } else { @place(move, travel) }
}

// A batch can leave over half a trip. That half then goes to its cheapest route, or if it fits in
// none, the other half comes off too. This has to be called after every batch.
pub fn Schedule.keep_trips_whole(edit self, travel: TravelTimes) {
  proved require @marks_are_listed()
  claim @lists_more_changes(old self)

  var parted =
    @left_over.filter(job => @half_of[job] is some(other) and @route_of[other] is not none)
  parted.sort_by_int(job => Int(@line_order_of[job]))
  for job in parted {
    invariant @lists_more_changes(old self)

    @make_whole(job, travel)
  }
}

// The job has to be left over, and its other half in a route.
fn Schedule.make_whole(edit self, job: Size, travel: TravelTimes) {
  proved require @marks_are_listed()
  claim @lists_more_changes(old self)

  if @cheapest_route(job, travel) is some(route) {
    @lift(job, travel)
    @put_in(job, route, travel)
  } else {
    other = @half_of[job] else panic("it's half a trip")
    @displace(Displaced { job: other, to: none }, travel)
  }
}

fn Schedule.cheapest_route(self, job: Size, travel: TravelTimes) -> Size? {
  placing.cheapest_route(@routes, @jobs[job], travel)
}

// Enough of a schedule to go back to it: every route's stops, one route after another.
pub type Saved {
  pub readonly shortfall: (Int, Int, Int),
  stops: List<(u32, Action)>,
  ends: List<Size>,
}

pub fn Schedule.save(self) -> Saved {
  var saved = Saved { shortfall: @shortfall(), stops: [], ends: [] }
  @save_over(edit saved)
  saved
}

// This reuses the memory of an earlier save.
pub fn Schedule.save_over(self, edit saved: Saved) {
  saved.shortfall = @shortfall()
  saved.stops.clear()
  saved.ends.clear()
  for route in @routes {
    for visit in route.visits[1..route.visits.size - 1] {
      saved.stops.push((visit.ride, visit.action))
    }

    saved.ends.push(saved.stops.size)
  }
}

// Every route then counts as changed.
pub fn Schedule.restore(edit self, saved: Saved, week: Week) {
  @route_of.fill(none)
  var start: Size = 0
  for route, end in saved.ends {
    stops = saved.stops[start..end].map(((ride, action)) => Stop { ride, action, at: 0 })
    for stop in stops { @route_of[@job_of[stop.ride]] = route }
    @routes[route] = Route.through(week, @shift_of[route], stops)
    @mark_changed(route)
    start = end
  }

  @left_over = @in_line_order.filter(job => @route_of[job] is none)
}

// Returns the wheelchair rides left over, all the rides left over, and the minutes of driving. Less
// is better, in that order.
pub fn Schedule.shortfall(self) -> (Int, Int, Int) {
  in_wheelchairs = @left_over.count(job => @jobs[job].uses_wheelchair())
  (in_wheelchairs, @left_over.size, @routes.sum(route => route.driving))
}

// Takes the job out of its route, or off the list of those left over.
fn Schedule.lift(edit self, job: Size, travel: TravelTimes) {
  claim @differs_only_by_job(job, none, old self) and @route_of.get(job) is some(none)
  claim (old self).is_in_a_known_route(job)

  if @route_of[job] is none {
    _ = @left_over.swap_remove(@left_over.find(u32(job)) else panic("it's listed"))
  }

  @take_out(job, travel)
}

fn Schedule.displace(edit self, other: Displaced, travel: TravelTimes) {
  claim @differs_only_by_job(other.job, other.to, old self)
    and @route_of.get(other.job) is some(own)
    and own == other.to

  @take_out(other.job, travel)
  if other.to is some(route) {
    @put_in(other.job, route, travel)
  } else {
    @left_over.push(u32(other.job))
  }
}

// Puts in the move's job, and any ride home.
fn Schedule.place(edit self, move: Move, travel: TravelTimes) {
  claim @has_placed(move) and @differs_only_by(move, old self)
  claim every job in 0..@route_of.size {
    move.is_for(job) or @route_of.get(job) == (old @route_of).get(job)
  }

  if move.home is some(home) and home.to == move.to {
    fits = pairing.fit_both(@routes[move.to], @jobs[move.job], @jobs[home.job], travel)
      else panic("a trip is only offered if it fits")
    @put_at(move.job, move.to, fits.out, travel)
    @put_at(home.job, move.to, fits.home, travel)
    return
  }

  @put_in(move.job, move.to, travel)
  if move.home is some(home) { @put_in(home.job, home.to, travel) }
}

fn Schedule.take_out(edit self, job: Size, travel: TravelTimes) {
  route = @route_of[job] else return
  @routes[route].remove(@jobs[job], travel)
  @route_of[job] = none
  @mark_changed(route)
}

fn Schedule.put_in(edit self, job: Size, route: Size, travel: TravelTimes) {
  fit = @routes[route].best_fit(@jobs[job], travel) else panic("a move is only offered if it fits")
  @put_at(job, route, fit, travel)
}

fn Schedule.put_at(edit self, job: Size, route: Size, fit: Fit, travel: TravelTimes) {
  @routes[route].insert(@jobs[job], fit, travel)
  @route_of[job] = route
  @mark_changed(route)
}

// The passengers who use no wheelchair make way, in the one or two routes that the move is to. Then
// they get back in if they still fit, in the order that they were booked.
fn Schedule.place_first(edit self, move: Move, travel: TravelTimes) {
  require @route_of[move.job] is none
  claim @has_placed(move) and @differs_only_by(move, old self)

  others = @in_line_order.filter_map(other => {
    route = try @route_of[other]
    is_in_the_way = route == move.to or route == move.home?.to
    if is_in_the_way and not @jobs[other].uses_wheelchair() { (other, route) } else { none }
  })

  for (other, _) in others {
    invariant @differs_only_by(move, old self)
    invariant every later in others {
      @route_of.get(later.0) is some(own) and (own else later.1) == later.1
    }

    @take_out(other, travel)
  }

  @place(move, travel)
  for (other, route) in others {
    invariant @has_placed(move) and @differs_only_by(move, old self)

    if @routes[route].best_fit(@jobs[other], travel) is none {
      @left_over.push(other)
    } else {
      @put_in(other, route, travel)
    }
  }
}

fn Schedule.mark_changed(edit self, route: Size) {
  if not @has_changed[route] { @changed.push(route) }
  @has_changed[route] = true
}
