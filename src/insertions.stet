// What it would cost to put each job in each route but its own. The costs are kept from round to
// round, and only those of a route that has changed are worked out again.
import parallel
import cpu/simd512
import ./blocks { Blocks, Cost, Costs, lanes, no_fit }
import ./schedule { Schedule }

// A job's cheapest route. Of equals, it's the first.
pub data Cheapest { cost: Cost, route: Size }

type CheapestOfBlock { costs: Costs = [no_fit; lanes], routes: [u32; lanes] = [0; lanes] }

pub type Insertions {
  costs: List<Costs>,  // for each route, and then each block
  cheapest: List<CheapestOfBlock>,
}

pub fn Insertions.new(route_count: Size, block_count: Size) -> Insertions {
  Insertions {
    costs: List<Costs>.filled(route_count * block_count, [no_fit; lanes]),
    cheapest: List.filled(block_count, CheapestOfBlock {}),
  }
}

// This has to be called after every batch.
pub fn Insertions.update(edit self, schedule: Schedule, blocks: Blocks) {
  count = blocks.count()
  edit costs = @costs[..]
  parallel.each_index(schedule.routes.size, route => {
    edit of_route = costs.chunk(route, count)
    if schedule.has_changed[route] {
      for block in 0..count {
        of_route[block] = blocks.costs(block, schedule.routes[route].visits)
      }

      for job, own in schedule.route_of {
        if own == route { of_route[job / lanes][job % lanes] = no_fit }
      }
    }
  })

  @cheapest.parallel_each((block, edit found) => { found = find_cheapest(costs, block, count) })
}

pub inline fn Insertions.cheapest_for(self, job: Size) -> Cheapest {
  found = @cheapest[job / lanes]
  Cheapest { cost: found.costs[job % lanes], route: found.routes[job % lanes] }
}

pub fn Insertions.cheapest_among(self, job: Size, is_allowed: fn(Size) -> Bool) -> Cheapest {
  var found = Cheapest { cost: no_fit, route: 0 }
  for route in 0..@costs.size / @cheapest.size {
    cost = @costs[route * @cheapest.size + job / lanes][job % lanes]
    if cost < found.cost and is_allowed(route) { found = Cheapest { cost, route } }
  }

  found
}

simd fn find_cheapest(costs: [Costs], block: Size, block_count: Size) -> CheapestOfBlock {
  simd512.enable()
  var least: Costs = [no_fit; lanes], routes = [u32(0); lanes]
  for route in 0..u32(costs.size / block_count) {
    row = costs[Int(route) * block_count + block]
    for k in 0..lanes {
      routes[k] = if row[k] < least[k] { route } else { routes[k] }
      least[k] = min(least[k], row[k])
    }
  }

  CheapestOfBlock { costs: least, routes }
}
