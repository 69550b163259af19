import random
import ./route { Route }
import ./samples
import ./schedule { Displaced, Move }
import ./workers { Workers }

fn plain_cost(route: Route, schedule: Schedule, job: Size, travel: TravelTimes) -> Int {
  route.best_fit(schedule.jobs[job], travel)?.added else no_fit
}

fn expect_up_to_date(scores: Scores, schedule: Schedule, travel: TravelTimes) {
  for job, own in schedule.route_of {
    for i, route in schedule.routes {
      expected = if own == i { no_fit } else { plain_cost(route, schedule, job, travel) }
      expect scores.cheapest_among(job, other => other == i).cost == expected
    }

    for holder in scores.rivals.of(job) {
      route = schedule.route_of[holder] else continue
      var without = copy schedule.routes[route]
      without.remove(schedule.jobs[holder], travel)
      expected = if own == route { no_fit } else { plain_cost(without, schedule, job, travel) }
      expect scores.in_place_of(holder, job) == expected
      expect scores.standings[holder].saving == schedule.routes[route].driving - without.driving
    }
  }
}

test "the costs that are kept after a move are still right, even on a route of over 31 jobs" {
  set_time_limit(120s)
  var longest = 0
  for seed in 0..6 {
    week = samples.long_day(u32(seed), 2, 100)
    var rng = random.new(seed), schedule = Schedule.new(week, :mon)
    var scores = Scores.new(schedule, week.travel), workers = Workers.new(schedule.jobs.size)
    workers.update(edit scores, schedule, week.travel)
    for _ in 0..300 {
      job = rng.below(schedule.jobs.size)
      rival: Size = try rng.choice(scores.rivals.of(job))
      var move = Move { score: 0, job, to: scores.standings[job].elsewhere }
      if schedule.route_of[rival] is some(to) and scores.in_place_of(rival, job) != no_fit {
        move = Move { ..move, to, displaced: Displaced { job: rival, to: none } }
      } else if scores.standings[job].elsewhere_cost == no_fit {
        continue
      }

      schedule.apply([move], week.travel)
      workers.update(edit scores, schedule, week.travel)
      if rng.chance(0.2) { expect_up_to_date(scores, schedule, week.travel) }
      longest = max(longest, schedule.routes[move.to].visits.size / 2 - 1)
    }
  }

  expect longest > 31
}
