// Scores the moves that each job could make. A job's Scorer only changes itself, so all of them can
// work at once, and which thread runs one makes no difference to its answer.
import ./route { Fit }
import ./schedule { Move, Schedule }
import ./travel { TravelTimes }

// Extra minutes of driving. A route lasts a day at most, so a real cost is far below `no_fit`.
type Cost = u16
const no_fit: Cost = 0xffff

// Placing one more ride is worth more than any saving in driving.
const placing_score = 1 << 40

// It keeps its costs from round to round, and works out again only those whose route has changed.
pub type Scorer {
  job: Size,
  costs: List<Cost>,  // for each route, the cost of adding this job
}

pub fn Scorer.new(schedule: Schedule, job: Size) -> Scorer {
  Scorer { job, costs: List.filled(schedule.routes.size, no_fit) }
}

// This has to be called after every batch.
pub fn Scorer.update(edit self, schedule: Schedule, travel: TravelTimes) {
  job = schedule.jobs[@job]
  for route in schedule.changed {
    @costs[route] = cost_of(schedule.routes[route].best_fit(job, travel))
  }
}

// Returns none if the job has no move that's worth making.
pub fn Scorer.best_move(self, schedule: Schedule) -> Move? { @best_insertion(schedule, _ => true) }

// Returns the cheapest way to place a left-over job in one of the routes that are allowed.
pub fn Scorer.best_insertion(self, schedule: Schedule, is_allowed: fn(Size) -> Bool) -> Move? {
  if schedule.route_of[@job] is not none { return none }

  var cheapest = no_fit, to: Size = 0
  for route, cost in @costs {
    if cost < cheapest and is_allowed(route) { (cheapest, to) = (cost, route) }
  }

  if cheapest == no_fit { none } else { Move { score: placing_score - cheapest, job: @job, to } }
}

inline fn cost_of(fit: Fit?) -> Cost {
  if fit is some(found) { Cost(found.added) } else { no_fit }
}
