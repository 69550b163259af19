// What it would cost to put each job in another route, or in a neighbor's place. The costs are kept
// from round to round, in rows with a lane for each job of a block.
import cpu/simd512
import ./blocks { Blocks, Cost, Costs, no_fit }
import ./rivals { Rivals }
import ./route { Visit }
import ./schedule { Schedule }
import ./travel { TravelTimes }
import ./trials { Outcome }
import ./variants { lanes }

// A job's cheapest route but its own. Of equals, it's the first.
pub data Cheapest { cost: Cost, route: Size }

const no_route = u32.max_value()

// All that's needed of one job to score a move. A left-over job saves `-no_fit`.
pub data Standing {
  line_order: u32,  // as in the schedule's `line_order_of`
  row_offset: i32,  // as in its `Span`
  route: u32 = no_route,
  saving: Cost = -no_fit,  // the driving that's saved by taking it out of its route
  elsewhere_cost: Cost = no_fit,
  elsewhere: u32 = 0,
}

pub inline fn Standing.is_left_over(self) -> Bool { @route == no_route }

pub inline fn Standing.cheapest(self) -> Cheapest {
  Cheapest { cost: @elsewhere_cost, route: @elsewhere }
}

pub data Placed { job: u32, route: u32, saving: Cost }

pub type Scores {
  pub readonly blocks: Blocks,
  pub readonly rivals: Rivals,

  // The rows that `rivals` lays out, and then a row for each block of each route.
  pub readonly rows: List<Costs>,
  pub readonly horizons: List<i16>,        // for each row, as in an `Outcome`
  pub readonly standings: List<Standing>,  // for each job
  pub readonly scored: List<List<Visit>>,  // each route as it was last scored
}

pub fn Scores.new(schedule: Schedule, travel: TravelTimes) -> Scores {
  blocks = Blocks.new(schedule.jobs, schedule.routes.map(route => route.visits[0].place), travel)
  rivals = Rivals.new(schedule, blocks, travel)
  row_count = rivals.groups.size + schedule.routes.size * blocks.count()
  Scores {
    rows: List<Costs>.filled(row_count, [no_fit; lanes]),
    standings: List.filled_by(schedule.jobs.size, job => Standing {
      line_order: schedule.line_order_of[job],
      row_offset: rivals.spans[job].row_offset,
    }),
    horizons: List.filled(row_count, i16.max_value()),
    scored: schedule.routes.map(_ => List<Visit>()),
    blocks,
    rivals,
  }
}

pub fn Scores.record(edit self, outcomes: [Outcome], rows: [Costs], placed: [Placed]) {
  for i, outcome in outcomes {
    @rows[outcome.row] = rows[i]
    @horizons[outcome.row] = outcome.horizon
  }

  for found in placed {
    edit standing = @standings[found.job]
    (standing.route, standing.saving) = (found.route, found.saving)
  }
}

// This has to be called once every route that has changed is recorded.
pub fn Scores.finish_round(edit self, schedule: Schedule) {
  for route in schedule.changed {
    @scored[route].clear()
    @scored[route].extend(schedule.routes[route].visits)
  }

  for job in schedule.left_over {
    edit standing = @standings[job]
    (standing.route, standing.saving) = (no_route, -no_fit)
  }

  inserts = @rows[@rivals.groups.size..]
  count = @blocks.count()
  @standings.parallel_chunks(lanes, (first, edit standings) => {
    find_cheapest(inserts, first / lanes, count, edit standings)
  })
}

pub inline fn Scores.row_of(self, route: Size, block: Size) -> Int {
  @rivals.groups.size + route * @blocks.count() + block
}

// The cost of putting `job` in the route of `holder`, once `holder` is out of it. They have to be
// neighbors. Two different jobs of one route get `no_fit`.
pub inline fn Scores.in_place_of(self, holder: Size, job: Size) -> Cost {
  @rows[@standings[holder].row_offset + job / lanes][job % lanes]
}

pub fn Scores.cheapest_among(self, job: Size, is_allowed: fn(Size) -> Bool) -> Cheapest {
  var found = Cheapest { cost: no_fit, route: 0 }
  for route in 0..@scored.size {
    cost = @rows[@row_of(route, job / lanes)][job % lanes]
    if cost < found.cost and is_allowed(route) { found = Cheapest { cost, route } }
  }

  found
}

simd fn find_cheapest(
  inserts: [Costs],
  block: Size,
  block_count: Size,
  edit standings: [Standing],
) {
  simd512.enable()
  var least: Costs = [no_fit; lanes], routes = [u32(0); lanes]
  for route in 0..u32(inserts.size / block_count) {
    row = inserts[Int(route) * block_count + block]
    for k in 0..lanes {
      routes[k] = if row[k] < least[k] { route } else { routes[k] }
      least[k] = min(least[k], row[k])
    }
  }

  for k, edit standing in standings {
    (standing.elsewhere_cost, standing.elsewhere) = (least[k], routes[k])
  }
}
