// What it would cost to put each job in another route, or in a neighbor's place. The costs are kept
// from round to round. Threads share out the routes that have changed, and each cost depends only
// on its route, so which thread works it out makes no difference.
import cpu/simd512
import ./blocks { Blocks, Cost, Costs, Group, no_fit }
import ./ripple { Ripple, all_day }
import ./rivals { Rivals }
import ./route { Visit, no_ride }
import ./schedule { Schedule }
import ./travel { TravelTimes }
import ./variants { Lane, Variants, first_gap, lanes }

// Each worker has about this many jobs, so that its share of a round is worth a thread's while.
const jobs_per_worker = 128

// A job's cheapest route but its own. Of equals, it's the first.
pub data Cheapest { cost: Cost, route: Size }

const no_route = u32.max_value()

// All that's needed of one job to score a move. A left-over job saves `-no_fit`.
pub data Standing {
  booking: u32,
  shift: i32,  // as in its `Span`
  route: u32 = no_route,
  saving: Cost = -no_fit,  // the driving that's saved by taking it out of its route
  elsewhere_cost: Cost = no_fit,
  elsewhere: u32 = 0,
}

pub inline fn Standing.is_left_over(self) -> Bool { @route == no_route }

pub inline fn Standing.cheapest(self) -> Cheapest {
  Cheapest { cost: @elsewhere_cost, route: @elsewhere }
}

pub type Scores {
  blocks: Blocks,
  pub readonly rivals: Rivals,

  // The rows that `rivals` lays out, and then a row for each block of each route.
  pub readonly rows: List<Costs>,
  pub readonly standings: List<Standing>,
  scored: List<List<Visit>>,  // each route as it was last scored
  workers: List<Worker>,
}

pub fn Scores.new(schedule: Schedule, travel: TravelTimes) -> Scores {
  blocks = Blocks.new(schedule.jobs, schedule.routes.map(route => route.visits[0].place), travel)
  rivals = Rivals.new(schedule, blocks, travel)
  row_count = rivals.groups.size + schedule.routes.size * blocks.count()
  Scores {
    rows: List<Costs>.filled(row_count, [no_fit; lanes]),
    standings: List.filled_by(schedule.jobs.size, job => Standing {
      booking: schedule.booking_of[job],
      shift: rivals.spans[job].shift,
    }),
    scored: schedule.routes.map(_ => List<Visit>()),
    workers: List.filled_by(schedule.jobs.size.ceil_div(jobs_per_worker), _ => Worker {}),
    blocks,
    rivals,
  }
}

// This has to be called after every batch.
pub fn Scores.update(edit self, schedule: Schedule, travel: TravelTimes) {
  worker_count = @workers.size
  @workers.parallel_each((number, edit worker) => {
    worker.clear()
    var i = number
    while i < schedule.changed.size {
      route = schedule.changed[i]
      worker.score(schedule, route, @scored[route], @standings, @blocks, @rivals, travel)
      i += worker_count
    }
  })

  for worker in @workers {
    for i, row in worker.row_numbers { @rows[row] = worker.rows[i] }
    for placed in worker.placed {
      edit standing = @standings[placed.job]
      (standing.route, standing.saving) = (placed.route, placed.saving)
    }
  }

  for route in schedule.changed {
    @scored[route].clear()
    @scored[route].extend(schedule.routes[route].visits)
  }

  for job in schedule.left_over {
    edit standing = @standings[job]
    (standing.route, standing.saving) = (no_route, -no_fit)
  }

  inserts = @rows[@rivals.groups.size..]
  count = @blocks.count()
  @standings.parallel_chunks(lanes, (first, edit standings) => {
    find_cheapest(inserts, first / lanes, count, edit standings)
  })
}

// The cost of putting `job` in the route of `holder`, once `holder` is out of it. They have to be
// neighbors. Two different jobs of one route get `no_fit`.
pub inline fn Scores.in_place_of(self, holder: Size, job: Size) -> Cost {
  @rows[@standings[holder].shift + job / lanes][job % lanes]
}

pub fn Scores.cheapest_among(self, job: Size, is_allowed: fn(Size) -> Bool) -> Cheapest {
  inserts = @rows[@rivals.groups.size..]
  var found = Cheapest { cost: no_fit, route: 0 }
  for route in 0..inserts.size / @blocks.count() {
    cost = inserts[route * @blocks.count() + job / lanes][job % lanes]
    if cost < found.cost and is_allowed(route) { found = Cheapest { cost, route } }
  }

  found
}

simd fn find_cheapest(
  inserts: [Costs],
  block: Size,
  block_count: Size,
  edit standings: [Standing],
) {
  simd512.enable()
  var least: Costs = [no_fit; lanes], routes = [u32(0); lanes]
  for route in 0..u32(inserts.size / block_count) {
    row = inserts[Int(route) * block_count + block]
    for k in 0..lanes {
      routes[k] = if row[k] < least[k] { route } else { routes[k] }
      least[k] = min(least[k], row[k])
    }
  }

  for k, edit standing in standings {
    (standing.elsewhere_cost, standing.elsewhere) = (least[k], routes[k])
  }
}

data Placed { job: u32, route: u32, saving: Cost }

// Scores some routes, and holds what it found until that's copied to `Scores`.
type Worker {
  row_numbers: List<u32> = [],
  rows: List<Costs> = [],
  placed: List<Placed> = [],

  // These are about the route that's being scored.
  variants: Variants = Variants.new(),
  pickups: List<u32> = [],  // where each of its jobs is picked up
  members: List<u32> = [],  // for each block, a bit for each of its jobs
}

fn Worker.clear(edit self) {
  @row_numbers.clear()
  @rows.clear()
  @placed.clear()
}

fn Worker.score(
  edit self,
  schedule: Schedule,
  route: Size,
  before: [Visit],
  standings: [Standing],
  blocks: Blocks,
  rivals: Rivals,
  travel: TravelTimes,
) {
  visits = schedule.routes[route].visits[..]
  @pickups.clear()
  @members.clear()
  @members.grow_to(blocks.count(), 0)
  for i in 1..visits.size - 1 {
    job = schedule.job_of[visits[i].ride]
    @members[job / lanes] |= u32(1) << (job % lanes)
    if visits[i].action is :pick_up { @pickups.push(u32(i)) }
  }

  ripple = Ripple.between(before, visits)

  // The last lane is always the whole route.
  for first in 0..max(@pickups.size, 1) by lanes - 1 {
    pickups = @pickups[first..min(first + lanes - 1, @pickups.size)]
    var left_out = [no_ride; lanes]
    for lane, at in pickups { left_out[lane] = visits[at].ride }
    @variants.fill(visits, left_out, blocks.site_of, travel)
    stages = @variants.route()

    if first == 0 {
      var gap: Size = 0
      changed = ripple.period(stages, lanes - 1)
      for block, whole in blocks.wholes {
        if not whole.overlaps(changed) { continue }
        group = Group { ..whole, members: whole.members & ~@members[block] }
        gap = first_gap(stages, lanes - 1, group.first_boarded, gap)
        @row_numbers.push(u32(rivals.groups.size + route * blocks.count() + block))
        @rows.push(blocks.costs(group, stages, lanes - 1, gap))
      }
    }

    for lane, at in pickups {
      job = schedule.job_of[visits[at].ride]
      saving = @variants.driving[lanes - 1] - @variants.driving[lane]
      @placed.push(Placed { job, route: u32(route), saving })
      changed = if standings[job].route == route { ripple.period(stages, lane) } else { all_day }
      var gap: Size = at
      for row in rivals.spans[job].first_row..rivals.spans[job].end_row {
        var group = copy rivals.groups[row]
        if not group.overlaps(changed) { continue }
        itself = u32(group.block == job / lanes) << (job % lanes)
        group.members &= ~@members[group.block] | itself
        gap = first_gap(stages, lane, group.first_boarded, gap)
        @row_numbers.push(row)
        @rows.push(blocks.costs(group, stages, lane, gap))
      }
    }
  }
}
