import random
import ./route { Job, Route }
import ./samples
import ./schedule { Schedule }
import ./variants { Variants, whole_route }
import ./week { Week }

// Each gap has all that a cost can depend on: its two stops, their times and the free seats.
fn gaps_of(route: Route) -> List<(Visit, Visit)> {
  List.filled_by(route.visits.size - 1, i => {
    (Visit { ..route.visits[i], latest: 0 }, Visit { ..route.visits[i + 1], leg: 0 })
  })
}

fn expect_changes_within(period: Period, before: Route, after: Route) {
  (earlier, later) = (gaps_of(before), gaps_of(after))
  for (here, next) in later.filter(gap => not earlier.has(gap)) {
    expect period.from <= here.leaves and next.latest <= period.until
  }
}

fn without(route: Route, job: Job, week: Week) -> Route {
  var shorter = copy route
  shorter.remove(job, week.travel)
  shorter
}

// The ripple is proved for the whole route. Its period in each variant isn't.
test "every gap that changes is within the period, in each variant" (seed: u32) {
  set_time_limit(120s)
  week = if each(false, true) {
    samples.long_day(seed, 1, 30)
  } else {
    samples.awkward_day(seed, 1, 30)
  }

  day = Schedule.new(week, :mon)
  site_of = List.filled(week.travel.place_count, u32(0))
  var route = Route.new(week, 0), variants = Variants.new(30), rng = random.new(seed)
  for _ in 0..60 {
    before = copy route
    job = day.jobs[rng.below(30)]
    if route.visits.any(visit => visit.ride == job.ride) {
      route.remove(job, week.travel)
    } else {
      route.insert(job, route.best_fit(job, week.travel) else continue, week.travel)
    }

    ripple = Ripple.between(before.visits, route.visits)
    variants.start(route.visits, day.job_of, site_of, week.travel)
    variants.fill(route.visits, 0)
    stages = variants.stages_of(route.visits)
    expect_changes_within(ripple.period(stages, whole_route), before, route)
    for lane, rider in variants.riders {
      other = day.jobs[rider.job]
      if other.ride == job.ride { continue }
      expect_changes_within(
        ripple.period(stages, lane),
        without(before, other, week),
        without(route, other, week),
      )
    }
  }
}
