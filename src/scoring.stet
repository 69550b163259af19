// Scores the moves that insert one job in a route. A job's Scorer only changes itself, so all of
// them can work at once, and which thread runs one makes no difference to its answer.
import ./blocks { Cost, no_fit }
import ./insertions { Cheapest, Insertions }
import ./route { Fit, Route }
import ./schedule { Move, Schedule }
import ./travel { TravelTimes }

// Placing one more ride is worth more than any saving in driving.
const placing_score = 1 << 20

pub type Scorer {
  job: Size,
  pub readonly without: Route = Route.blank(),  // the job's route, less the job
  pub readonly lifting: Int = placing_score,    // what's gained by taking the job from where it is
  returning: Cost = no_fit,                     // to put it back in its own route
  pub readonly elsewhere: Cheapest = Cheapest { cost: no_fit, route: 0 },
}

pub fn Scorer.new(job: Size) -> Scorer { Scorer { job } }

// This has to be called after every batch, once the insertions are up to date.
pub fn Scorer.update(edit self, schedule: Schedule, insertions: Insertions, travel: TravelTimes) {
  job = schedule.jobs[@job]
  @elsewhere = insertions.cheapest_for(@job)
  route = schedule.route_of[@job] else {
    @lifting = placing_score
    return
  }

  if schedule.has_changed[route] {
    @without.copy_without(schedule.routes[route], job, travel)
    @lifting = schedule.routes[route].driving - @without.driving
    @returning = cost_of(@without.best_fit(job, travel))
  }
}

// Returns the best way to move the job by itself, to another route or within its own.
pub fn Scorer.best_move(self, schedule: Schedule) -> Move? {
  if schedule.route_of[@job] is some(own) and @returning < min(@lifting, @elsewhere.cost) {
    return @insertion(Cheapest { cost: @returning, route: own })
  }

  @insertion(@elsewhere)
}

pub fn Scorer.insertion(self, place: Cheapest) -> Move? {
  if place.cost == no_fit { return none }
  Move { score: @lifting - place.cost, job: @job, to: place.route }
}

pub inline fn cost_of(fit: Fit?) -> Cost {
  if fit is some(found) { Cost(found.added) } else { no_fit }
}
