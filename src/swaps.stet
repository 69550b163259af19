// Scores the moves in which a job takes another's place. A job's Swapper reads every Scorer but
// only changes itself, so all of them can work at once.
import ./blocks { Cost, no_fit }
import ./nudges { Nudges }
import ./route { Job }
import ./schedule { Displaced, Move, Schedule }
import ./scoring { Scorer, cost_of }
import ./travel { TravelTimes }

// A job only tries the places of the jobs that are most like it. That keeps a round's work in
// proportion to the number of jobs, and a swap of two unlike jobs is seldom more than two inserts.
const rival_count = 32

const not_yet_known: Cost = no_fit - 1

// As in a Scorer, each cost is kept until its route changes.
type Rival {
  job: u32,
  taking: Cost = no_fit,         // to put our job in this one's place
  giving: Cost = not_yet_known,  // to put this job in ours
}

pub type Swapper { job: Size, rivals: List<Rival>, pub readonly best: Move? = none }

pub fn Swapper.new(schedule: Schedule, job: Size, travel: TravelTimes) -> Swapper {
  var others = List<u32>()
  for other in 0..schedule.jobs.size {
    if other != job { others.push(u32(other)) }
  }

  others.sort_by_int(other => {
    (difference(schedule.jobs[job], schedule.jobs[other], travel) << 32)
      + schedule.booking_of[other]
  })

  Swapper { job, rivals: others.first_items(rival_count).map(other => Rival { job: other }) }
}

fn difference(a: Job, b: Job, travel: TravelTimes) -> Int {
  travel.between(a.from, b.from)
    + travel.between(a.to, b.to)
    + Int(a.opens - b.opens).abs()
    + Int(a.arrive_by - b.arrive_by).abs()
}

// Sets `best` to the job's best move of any kind, or to none if none scores above 0. This has to
// be called after every batch, once the scorers are up to date.
pub fn Swapper.update(
  edit self,
  schedule: Schedule,
  scorers: [Scorer],
  nudges: Nudges,
  travel: TravelTimes,
) {
  job = schedule.jobs[@job]
  ours = scorers[@job]
  booking = schedule.booking_of[@job]
  own = schedule.route_of[@job]
  if own is some(route) and schedule.has_changed[route] {
    for edit rival in @rivals { rival.giving = not_yet_known }
  }

  var best = Move { score: 0, job: @job, to: 0 }
  if ours.best_move(schedule) is some(move) {
    score = move.score + nudges.luck(booking, booking)
    if score > 0 { best = Move { ..move, score } }
  }

  for edit rival in @rivals {
    to = schedule.route_of[rival.job] else continue
    if own == to { continue }
    theirs = scorers[rival.job]
    if schedule.has_changed[to] { rival.taking = cost_of(theirs.without.best_fit(job, travel)) }
    if rival.taking == no_fit { continue }

    // No new place for the rival can cost less than nothing.
    exchange = theirs.lifting - rival.taking + nudges.luck(booking, schedule.booking_of[rival.job])
    gain = ours.lifting + exchange
    if gain <= best.score { continue }

    // The rival can have the place that our job gives up, even if that's to be left over. Or it can
    // go on to its own cheapest route.
    var score = 0, onward: Size? = none
    if own is some(route) {
      if rival.giving == not_yet_known {
        rival.giving = cost_of(ours.without.best_fit(schedule.jobs[rival.job], travel))
      }

      if rival.giving != no_fit { (score, onward) = (gain - rival.giving, route) }
    } else {
      score = exchange + nudges.priority(@job, rival.job)
    }

    if theirs.elsewhere.cost != no_fit
        and own != theirs.elsewhere.route
        and gain - theirs.elsewhere.cost > score {
      (score, onward) = (gain - theirs.elsewhere.cost, theirs.elsewhere.route)
    }

    if score > best.score {
      best = Move { score, job: @job, to, displaced: Displaced { job: rival.job, to: onward } }
    }
  }

  @best = if best.score > 0 { best } else { none }
}
