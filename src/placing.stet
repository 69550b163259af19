// Finds where one ride can be added among a day's routes, for both the search and standby.
import ./route { Job, Route, are_timed, fitting_of }
import ./travel { TravelTimes }

pub spec fn fits_in(route: Route, job: Job, travel: TravelTimes) -> Bool {
  not fitting_of(route.visits, job, travel).is_least(none)
}

spec fn are_sound(routes: [Route], job: Job, travel: TravelTimes) -> Bool {
  job.is_sound(travel) and every route in routes { are_timed(route.visits, travel) }
}

// Lists the routes that the job fits in by itself, each with the driving that it adds.
pub fn costs_in(routes: [Route], job: Job, travel: TravelTimes) -> List<(Size, Int)> {
  claim if are_sound(routes, job, travel) {
    every way in result { way.0 < routes.size and fits_in(routes[way.0], job, travel) }
  }

  claim if are_sound(routes, job, travel) {
    every i, route in routes {
      if fits_in(route, job, travel) {
        any way in result { way.0 == i }
      }
    }
  }

  var costs = List<(Size, Int)>()
  for i, route in routes {
    if route.best_fit(job, travel) is some(fit) { costs.push((i, fit.added)) }
  }

  costs
}

// Returns the route where the job adds the least driving. Of equals, it returns the first.
pub fn cheapest_route(routes: [Route], job: Job, travel: TravelTimes) -> Size? {
  costs_in(routes, job, travel).min_by(((_, added)) => added)?.0
}

pub fn fits_elsewhere(routes: [Route], own: Size, job: Job, travel: TravelTimes) -> Bool {
  for i, route in routes {
    if i != own and route.best_fit(job, travel) is not none { return true }
  }

  false
}
