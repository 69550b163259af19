// Finds room for left-over wheelchair users, in vans that other passengers have filled. A swap only
// takes the place of one similar ride, and it can take several to make room.
import ./pairing
import ./route { Job, Route, are_timed, fitting_of }
import ./schedule { Move, RideHome, Schedule }
import ./week { Half, Week }

// No left-over wheelchair ride or trip fits in the vans, even without their other passengers.
pub spec fn nobody_is_shut_out(week: Week, schedule: Schedule) -> Bool {
  (every to in 0..schedule.routes.size { shuts_nobody_out(week, schedule, to) })
    and every i, job in schedule.jobs {
      if is_waiting(week, schedule, i, :out) { has_no_room_for_trip(week, schedule, job.ride) }
    }
}

// The job is a left-over wheelchair ride, and is that half of a trip, or of none.
spec fn is_waiting(week: Week, schedule: Schedule, i: Int, half: Half?) -> Bool {
  job = schedule.jobs.get(i) else return false
  job.wheelchairs > 0
    and schedule.route_of.get(i) is some(none)
    and week.rides.get(job.ride) is some(ride)
    and ride.half == half
}

spec fn shuts_nobody_out(week: Week, schedule: Schedule, to: Int) -> Bool {
  every i, job in schedule.jobs {
    if is_waiting(week, schedule, i, none) { has_no_room(week, schedule, to, job) }
  }
}

spec fn has_no_room_for_trip(week: Week, schedule: Schedule, out: Size) -> Bool {
  opaque
  out + 1 < week.rides.size and every a in 0..schedule.routes.size {
    every b in 0..schedule.routes.size {
      if is_van(week, schedule, a) and is_van(week, schedule, b) {
        a < schedule.shift_of.size
          and b < schedule.shift_of.size
          and not pairing.would_fit(
            Job.new(week, out),
            with_only_wheelchairs(week, schedule.shift_of[a], schedule.routes[a]),
            Job.new(week, out + 1),
            with_only_wheelchairs(week, schedule.shift_of[b], schedule.routes[b]),
            a == b,
            week.travel,
          )
      }
    }
  }
}

spec fn is_van(week: Week, schedule: Schedule, route: Int) -> Bool {
  schedule.driver_of.get(route) is some(driver)
    and week.volunteers.get(driver)?.wheelchair_spaces != 0
}

spec fn has_no_room(week: Week, schedule: Schedule, to: Int, job: Job) -> Bool {
  route = schedule.routes.get(to) else return false
  driver = week.volunteers.get(schedule.driver_of[to]) else return false
  if driver.wheelchair_spaces == 0 { return true }
  shift = schedule.shift_of.get(to) else return false
  fitting_of(with_only_wheelchairs(week, shift, route).visits, job, week.travel).is_least(none)
}

// Returns a move for each left-over wheelchair ride and each route that could take it without its
// other passengers, and one move for each such trip. Those that add the least driving come first.
// Then it goes by route and by booking, with trips last.
pub fn offers(week: Week, schedule: Schedule) -> List<Move> {
  claim every move in result { schedule.is_well_formed(move) }
  claim if result.is_empty() { nobody_is_shut_out(week, schedule) }

  waiting = waiting_in_wheelchairs(schedule)
  if waiting.is_empty() { return [] }

  vans = vans_of(week, schedule)
  cleared = vans.map(to => with_only_wheelchairs(week, schedule.shift_of[to], schedule.routes[to]))
  rides = waiting.filter(job => week.rides[schedule.jobs[job].ride].half is none)
  var moves = List<Move>()
  for i, to in vans {
    invariant every move in moves { schedule.is_well_formed(move) }
    invariant if moves.is_empty() {
      every done in vans[..i] { shuts_nobody_out(week, schedule, done) }
    }

    moves.append(offers_into(week, schedule, to, cleared[i], rides))
  }

  for i, job in waiting {
    invariant if moves.is_empty() {
      (every to in 0..schedule.routes.size { shuts_nobody_out(week, schedule, to) })
        and every done in waiting[..i] {
          if is_waiting(week, schedule, done, :out) {
            has_no_room_for_trip(week, schedule, schedule.jobs[done].ride)
          }
        }
    }

    if trip_offer(week, schedule, vans, cleared, job) is some(move) { moves.push(move) }
  }

  moves.sort_by_int(move => -move.score)
  moves
}

fn waiting_in_wheelchairs(schedule: Schedule) -> List<Size> {
  claim every i, job in schedule.jobs {
    if job.wheelchairs > 0 and schedule.route_of.get(i) is some(none) { result.has(i) }
  }

  var waiting = List<Size>()
  for job, own in schedule.route_of {
    if own is none and schedule.jobs[job].uses_wheelchair() { waiting.push(job) }
  }

  waiting.sort_by_int(job => Int(schedule.line_order_of[job]))
  waiting
}

// Lists the routes of vehicles that have a wheelchair space.
fn vans_of(week: Week, schedule: Schedule) -> List<Size> {
  claim every route, driver in schedule.driver_of {
    week.volunteers.get(driver) is some(volunteer)
      and (volunteer.wheelchair_spaces == 0 or result.has(route))
  }

  var vans = List<Size>()
  for route, driver in schedule.driver_of {
    if week.volunteers[driver].wheelchair_spaces > 0 { vans.push(route) }
  }

  vans
}

fn offers_into(
  week: Week,
  schedule: Schedule,
  to: Size,
  cleared: Route,
  waiting: [Size],
) -> List<Move> {
  claim every move in result { schedule.is_well_formed(move) }
  claim if result.is_empty() and are_timed(cleared.visits, week.travel) {
    every i in waiting {
      if schedule.jobs.get(i) is some(job) {
        fitting_of(cleared.visits, job, week.travel).is_least(none)
      }
    }
  }

  waiting.filter_map(job => {
    fit = try cleared.best_fit(schedule.jobs[job], week.travel)
    Move { score: -fit.added, job, to, makes_room: true }
  })
}

spec fn are_cleared(week: Week, schedule: Schedule, vans: [Size], cleared: [Route]) -> Bool {
  cleared.size == vans.size
    and (every route in 0..schedule.routes.size {
      if is_van(week, schedule, route) { vans.has(route) }
    })
    and every i, to in vans {
      to < schedule.routes.size
        and to < schedule.shift_of.size
        and cleared[i] == with_only_wheelchairs(week, schedule.shift_of[to], schedule.routes[to])
        and are_timed(cleared[i].visits, week.travel)
    }
}

// Returns none unless the job is a trip's ride out. `cleared` has a route for each of the vans.
fn trip_offer(week: Week, schedule: Schedule, vans: [Size], cleared: [Route], job: Size) -> Move? {
  proved require are_cleared(week, schedule, vans, cleared)
  claim if result is some(move) { schedule.is_well_formed(move) }
  claim if result is none and is_waiting(week, schedule, job, :out) {
    has_no_room_for_trip(week, schedule, schedule.jobs[job].ride)
  }

  out: Size = schedule.jobs[job].ride
  back = try week.ride_home(out)
  home = schedule.waiting_home(job) else panic("both halves of a trip are left over, or neither is")
  found = try pairing.best_pairing(cleared, Job.new(week, out), Job.new(week, back), week.travel)
  Move {
    score: -found.added,
    job,
    to: vans[found.out],
    makes_room: true,
    home: RideHome { job: home, to: vans[found.home] },
  }
}

fn with_only_wheelchairs(week: Week, shift: Size, route: Route) -> Route {
  claim are_timed(result.visits, week.travel)

  // It has the stops of the outing's wheelchair rides, in their order, and no others.
  spec kept =
    route.outing().stops.filter(stop => week.rides.get(stop.ride)?.uses_wheelchair == true)
  claim result.visits.size == kept.size + 2 and every i, stop in kept {
    result.visits[i + 1].ride == stop.ride and result.visits[i + 1].action == stop.action
  }

  route.with_only(week, shift, ride => week.rides[ride].uses_wheelchair)
}
