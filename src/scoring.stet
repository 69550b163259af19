// Scores the moves that insert one job in a route. A job's Scorer only changes itself, so all of
// them can work at once, and which thread runs one makes no difference to its answer.
import ./route { Fit, Route }
import ./schedule { Move, Schedule }
import ./travel { TravelTimes }

// Extra minutes of driving. A route lasts a day at most, so a real cost is far below `no_fit`.
pub type Cost = u16
pub const no_fit: Cost = 0xffff

// Placing one more ride is worth more than any saving in driving.
const placing_score = 1 << 20

// It keeps its costs from round to round, and works out again only those whose route has changed.
pub type Scorer {
  job: Size,
  costs: List<Cost>,  // for each route, the cost of adding this job if it weren't there
  pub readonly without: Route = Route.blank(),  // the job's route, less the job
  pub readonly lifting: Int = placing_score,  // what's gained by taking the job from where it is
  pub readonly elsewhere: Size = 0,  // the cheapest route but its own
  pub readonly elsewhere_cost: Cost = no_fit,
}

pub fn Scorer.new(schedule: Schedule, job: Size) -> Scorer {
  Scorer { job, costs: List.filled(schedule.routes.size, no_fit) }
}

// This has to be called after every batch.
pub fn Scorer.update(edit self, schedule: Schedule, travel: TravelTimes) {
  job = schedule.jobs[@job]
  own = schedule.route_of[@job]
  if own is none { @lifting = placing_score }
  for route in schedule.changed {
    if own == route {
      @without.copy_without(schedule.routes[route], job, travel)
      @lifting = schedule.routes[route].driving - @without.driving
      @costs[route] = cost_of(@without.best_fit(job, travel))
    } else {
      @costs[route] = cost_of(schedule.routes[route].best_fit(job, travel))
    }
  }

  (@elsewhere_cost, @elsewhere) = @cheapest(route => own != route)
}

// Returns the best way to move the job by itself, to another route or within its own.
pub fn Scorer.best_move(self, schedule: Schedule) -> Move? {
  if schedule.route_of[@job] is some(own) and @costs[own] < min(@lifting, @elsewhere_cost) {
    return @insertion(@costs[own], own)
  }

  @insertion(@elsewhere_cost, @elsewhere)
}

// Returns the best way to put the job in one of the routes that are allowed.
pub fn Scorer.best_move_among(self, is_allowed: fn(Size) -> Bool) -> Move? {
  (cost, route) = @cheapest(is_allowed)
  @insertion(cost, route)
}

fn Scorer.insertion(self, cost: Cost, route: Size) -> Move? {
  if cost == no_fit { none } else { Move { score: @lifting - cost, job: @job, to: route } }
}

inline fn Scorer.cheapest(self, is_allowed: fn(Size) -> Bool) -> (Cost, Size) {
  var least = no_fit, found: Size = 0
  for route, cost in @costs {
    if cost < least and is_allowed(route) { (least, found) = (cost, route) }
  }

  (least, found)
}

pub inline fn cost_of(fit: Fit?) -> Cost {
  if fit is some(found) { Cost(found.added) } else { no_fit }
}
