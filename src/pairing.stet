// Finds where both rides of a trip can be added at once: in two routes, or both in one.
import ./placing { costs_in, fits_in }
import ./route { Fit, Job, Route, are_timed, fitting_of }
import ./travel { TravelTimes }

// `home` is a fit in the route as it is once the ride out has been added.
pub data Fits { out: Fit, home: Fit }

pub fn Fits.added(self) -> Int { @out.added + @home.added }

// How hard to look when both rides go in one route. A `quick` look puts the ride out in its
// cheapest way, unless that leaves no time for the ride home and another way does. An `exact` one
// finds the least driving for the two together.
pub type Effort = quick | exact

// The route for each ride, and the extra minutes of driving.
pub data Pairing { added: Int, out: Size, home: Size }

// Each ride fits in its route. If that's one and the same, the ride home also has to fit once the
// ride out has been added, in any of the ways that it can be.
pub spec fn would_fit(
  out: Job,
  out_route: Route,
  home: Job,
  home_route: Route,
  is_one_route: Bool,
  travel: TravelTimes,
) -> Bool {
  opaque
  fits_in(out_route, out, travel)
    and fits_in(home_route, home, travel)
    and if is_one_route { fit_together(out_route, out, home, travel) }
}

spec fn fit_together(route: Route, out: Job, home: Job, travel: TravelTimes) -> Bool {
  any i in 0..route.visits.size - 1 {
    any j in i..route.visits.size - 1 { leaves_room(route, out, i, j, home, travel) }
  }
}

spec fn leaves_room(
  route: Route,
  out: Job,
  i: Int,
  j: Int,
  home: Job,
  travel: TravelTimes,
) -> Bool {
  opaque
  0 <= i <= j < route.visits.size
    and fitting_of(route.visits, out, travel).fits(i, j)
    and fits_in(with_job(route, out, i, j, travel), home, travel)
}

pub fn fit_both(
  route: Route,
  out: Job,
  home: Job,
  travel: TravelTimes,
  effort: Effort = :quick,
) -> Fits? {
  spec is_sound = are_timed(route.visits, travel) and out.is_sound(travel) and home.is_sound(travel)
  claim if is_sound {
    (result is not none) == fit_together(route, out, home, travel)
  }

  claim if is_sound and result is some(fits) {
    fitting_of(route.visits, out, travel).fits(fits.out.pickup_after, fits.out.drop_after)
  }

  cheapest = try route.best_fit(out, travel)
  var best = fit_after(route, out, cheapest, home, travel)
  if best is not none and effort is :quick { return best }

  for i in 0..route.visits.size - 1 {
    invariant if is_sound and best is none {
      every a in 0..i {
        every b in a..route.visits.size - 1 { not leaves_room(route, out, a, b, home, travel) }
      }
    }

    for j in i..route.visits.size - 1 {
      invariant if is_sound and best is none {
        (every a in 0..i {
          every b in a..route.visits.size - 1 { not leaves_room(route, out, a, b, home, travel) }
        }) and every b in i..j { not leaves_room(route, out, i, b, home, travel) }
      }

      invariant if is_sound and best is some(fits) {
        leaves_room(route, out, fits.out.pickup_after, fits.out.drop_after, home, travel)
      }

      fit = route.fit_at(out, i, j, travel) else continue
      if best is some(known) and known.added() <= fit.added { continue }
      fits = fit_after(route, out, fit, home, travel) else continue
      if effort is :quick { return fits }
      if best is some(known) and known.added() <= fits.added() { continue }
      best = fits
    }
  }

  best
}

fn fit_after(route: Route, out: Job, fit: Fit, home: Job, travel: TravelTimes) -> Fits? {
  spec i = fit.pickup_after
  spec j = fit.drop_after
  claim if are_timed(route.visits, travel)
      and out.is_sound(travel)
      and home.is_sound(travel)
      and fitting_of(route.visits, out, travel).fits(i, j) {
    (result is not none) == leaves_room(route, out, i, j, home, travel)
  }

  claim if result is some(fits) { fits.out == fit }

  longer = with_job(route, out, fit.pickup_after, fit.drop_after, travel)
  Fits { out: fit, home: try longer.best_fit(home, travel) }
}

fn with_job(
  route: Route,
  job: Job,
  pickup_after: Int,
  drop_after: Int,
  travel: TravelTimes,
) -> Route {
  var longer = copy route
  longer.insert(job, Fit { added: 0, pickup_after, drop_after }, travel)
  longer
}

// Returns the pair of routes that adds the least driving. Of equals, it returns the first.
pub fn best_pairing(
  routes: [Route],
  out: Job,
  home: Job,
  travel: TravelTimes,
  effort: Effort = :quick,
) -> Pairing? {
  proved require out.is_sound(travel) and home.is_sound(travel)
  proved require every route in routes { are_timed(route.visits, travel) }
  claim if result is some(found) {
    found.out < routes.size
      and found.home < routes.size
      and would_fit(
        out,
        routes[found.out],
        home,
        routes[found.home],
        found.out == found.home,
        travel,
      )
  }

  claim if result is none {
    every a in 0..routes.size {
      every b in 0..routes.size {
        not would_fit(out, routes[a], home, routes[b], a == b, travel)
      }
    }
  }

  ways_out = costs_in(routes, out, travel)
  if ways_out.is_empty() { return none }
  ways_home = costs_in(routes, home, travel)

  var best: Pairing? = none
  for m, (a, out_cost) in ways_out {
    invariant if best is none {
      every x in ways_out[..m] {
        every y in ways_home { not is_pairing(routes, out, home, x.0, y.0, travel) }
      }
    }

    for n, (b, home_cost) in ways_home {
      invariant if best is some(found) {
        is_pairing(routes, out, home, found.out, found.home, travel)
      }

      invariant if best is none {
        (every x in ways_out[..m] {
          every y in ways_home { not is_pairing(routes, out, home, x.0, y.0, travel) }
        }) and every y in ways_home[..n] { not is_pairing(routes, out, home, a, y.0, travel) }
      }

      var added = out_cost + home_cost
      if a == b {
        added = fit_both(routes[a], out, home, travel, effort)?.added() else continue
      }

      if best is some(known) and known.added <= added { continue }
      best = Pairing { added, out: a, home: b }
    }
  }

  best
}

spec fn is_pairing(
  routes: [Route],
  out: Job,
  home: Job,
  a: Size,
  b: Size,
  travel: TravelTimes,
) -> Bool {
  a < routes.size and b < routes.size and would_fit(out, routes[a], home, routes[b], a == b, travel)
}
