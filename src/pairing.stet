// Finds where both rides of a trip can be added at once: in two routes, or both in one.
import ./route { Fit, Job, Route }
import ./travel { TravelTimes }

// `home` is a fit in the route as it is once the ride out has been added.
pub data Fits { out: Fit, home: Fit }

pub fn Fits.added(self) -> Int { @out.added + @home.added }

// The route for each ride, and the extra minutes of driving.
pub data Pairing { added: Int, out: Size, home: Size }

// The ride out goes in its cheapest way, unless that leaves no time for the ride home and another
// way does.
pub fn fit_both(route: Route, out: Job, home: Job, travel: TravelTimes) -> Fits? {
  cheapest = try route.best_fit(out, travel)
  if fit_after(route, out, cheapest, home, travel) is some(fits) { return fits }

  for i in 0..route.visits.size - 1 {
    for j in i..route.visits.size - 1 {
      fit = route.fit_at(out, i, j, travel) else continue
      if fit_after(route, out, fit, home, travel) is some(fits) { return fits }
    }
  }

  none
}

fn fit_after(route: Route, out: Job, fit: Fit, home: Job, travel: TravelTimes) -> Fits? {
  Fits { out: fit, home: try with_job(route, out, fit, travel).best_fit(home, travel) }
}

fn with_job(route: Route, job: Job, fit: Fit, travel: TravelTimes) -> Route {
  var longer = copy route
  longer.insert(job, fit, travel)
  longer
}

// Returns the pair of routes that adds the least driving. Of equals, it returns the first.
pub fn best_pairing(routes: [Route], out: Job, home: Job, travel: TravelTimes) -> Pairing? {
  ways_out = costs_in(routes, out, travel)
  if ways_out.is_empty() { return none }
  ways_home = costs_in(routes, home, travel)

  var best: Pairing? = none
  for (a, out_cost) in ways_out {
    for (b, home_cost) in ways_home {
      var added = out_cost + home_cost
      if a == b {
        added = fit_both(routes[a], out, home, travel)?.added() else continue
      }

      if best is some(known) and known.added <= added { continue }
      best = Pairing { added, out: a, home: b }
    }
  }

  best
}

// Lists the routes that the job fits in by itself, each with the driving that it adds.
fn costs_in(routes: [Route], job: Job, travel: TravelTimes) -> List<(Size, Int)> {
  var costs = List<(Size, Int)>()
  for i, route in routes {
    if route.best_fit(job, travel) is some(fit) { costs.push((i, fit.added)) }
  }

  costs
}
