// Finds each job's best move: into a route, or into a rival's place. This only reads the scores, so
// all the jobs' moves can be found at once.
import ./blocks { no_fit }
import ./nudges { Nudges }
import ./schedule { Displaced, Move, Schedule }
import ./scoring { Cheapest, Scores }

// Placing one more ride is worth more than any saving in driving.
const placing_score = 1 << 20

// Returns none if no move scores above 0.
pub fn best_move(schedule: Schedule, scores: Scores, nudges: Nudges, job: Size) -> Move? {
  var best = Move { score: 0, job, to: 0 }
  if best_insertion(schedule, scores, job) is some(move) {
    score = move.score + nudges.luck(schedule.booking_of[job], schedule.booking_of[job])
    if score > 0 { best = Move { ..move, score } }
  }

  for rival in scores.rivals.of(job) {
    if swap_above(schedule, scores, nudges, job, rival, best.score) is some(move) { best = move }
  }

  if best.score > 0 { best } else { none }
}

pub fn insertion(schedule: Schedule, scores: Scores, job: Size, place: Cheapest) -> Move? {
  if place.cost == no_fit { return none }
  Move { score: lifting(schedule, scores, job) - place.cost, job, to: place.route }
}

// What's gained by taking the job from where it is.
inline fn lifting(schedule: Schedule, scores: Scores, job: Size) -> Int {
  if schedule.route_of[job] is none { placing_score } else { scores.saving(job) }
}

// Returns the best way to move the job by itself, to another route or within its own.
fn best_insertion(schedule: Schedule, scores: Scores, job: Size) -> Move? {
  elsewhere = scores.cheapest_for(job)
  if schedule.route_of[job] is some(own) {
    returning = scores.in_place_of(job, job)
    if returning < min(scores.saving(job), elsewhere.cost) {
      return insertion(schedule, scores, job, Cheapest { cost: returning, route: own })
    }
  }

  insertion(schedule, scores, job, elsewhere)
}

// Returns the best way for the job to take the rival's place, if that scores above `floor`.
inline fn swap_above(
  schedule: Schedule,
  scores: Scores,
  nudges: Nudges,
  job: Size,
  rival: Size,
  floor: Int,
) -> Move? {
  taking = scores.in_place_of(rival, job)
  if taking == no_fit { return none }
  own = schedule.route_of[job]
  to = try schedule.route_of[rival]
  if own == to { return none }

  // No new place for the rival can cost less than nothing.
  luck = nudges.luck(schedule.booking_of[job], schedule.booking_of[rival])
  exchange = luck + scores.saving(rival) - taking
  gain = lifting(schedule, scores, job) + exchange
  if gain <= floor { return none }

  // The rival can have the place that our job gives up, even if that's to be left over. Or it can
  // go on to its own cheapest route.
  var score = 0, onward: Size? = none
  if own is some(route) {
    giving = scores.in_place_of(job, rival)
    if giving != no_fit { (score, onward) = (gain - giving, route) }
  } else {
    score = exchange + nudges.priority(job, rival)
  }

  elsewhere = scores.cheapest_for(rival)
  if elsewhere.cost != no_fit and own != elsewhere.route and gain - elsewhere.cost > score {
    (score, onward) = (gain - elsewhere.cost, elsewhere.route)
  }

  if score <= floor { return none }
  Move { score, job, to, displaced: Displaced { job: rival, to: onward } }
}
