import random
import ./route { Job, Route }
import ./samples
import ./schedule { Displaced, Move }
import ./week { Week }
import ./workers { Workers }

// What it costs to add the job to the route, by the route's own search.
fn plain_cost(week: Week, route: Route, job: Job) -> Int {
  route.best_fit(job, week.travel)?.added else no_fit
}

// A wrong cost only changes the plan if its move is, or should have been, the best. This looks at
// every cost that a move could read.
pub fn expect_right_costs(week: Week, day: Schedule, scores: Scores) {
  var without = List<Route?>.filled(day.jobs.size, none)
  for job, own in day.route_of {
    costs = List.filled_by(day.routes.size, i => {
      (if own == i { no_fit } else { plain_cost(week, day.routes[i], day.jobs[job]) }, i)
    })

    for (cost, i) in costs {
      expect scores.cheapest_among(job, other => other == i).cost == cost
    }

    standing = scores.standings[job]
    expect (Int(standing.elsewhere_cost), Int(standing.elsewhere)) == costs.min()
    expect standing.is_left_over() == (own is none)

    route = own else continue
    var shorter = copy day.routes[route]
    shorter.remove(day.jobs[job], week.travel)
    expect standing.route == route
      and standing.saving == day.routes[route].driving - shorter.driving
    expect scores.in_place_of(job, job) == plain_cost(week, shorter, day.jobs[job])
    without[job] = shorter
  }

  for job in 0..day.jobs.size {
    for rival in scores.rivals.of(job) {
      for (holder, other) in [(job, Size(rival)), (Size(rival), job)] {
        some(route) = without[holder] else continue
        is_together = day.route_of[holder] == day.route_of[other]
        expect scores.in_place_of(holder, other)
          == if is_together { no_fit } else { plain_cost(week, route, day.jobs[other]) }
      }
    }
  }
}

test "the costs that are kept after a move are still right, even on a route of over 31 jobs" {
  set_time_limit(120s)
  var longest = 0
  for seed in 0..6 {
    week = samples.long_day(u32(seed), 2, 100)
    var rng = random.new(seed), schedule = Schedule.new(week, :mon)
    var scores = Scores.new(schedule, week.travel), workers = Workers.new(schedule.jobs.size)
    workers.update(edit scores, schedule, week.travel)
    for _ in 0..300 {
      job = rng.below(schedule.jobs.size)
      rival: Size = try rng.choice(scores.rivals.of(job))
      var move = Move { score: 0, job, to: scores.standings[job].elsewhere }
      if schedule.route_of[rival] is some(to) and scores.in_place_of(rival, job) != no_fit {
        move = Move { ..move, to, displaced: Displaced { job: rival, to: none } }
      } else if scores.standings[job].elsewhere_cost == no_fit {
        continue
      }

      schedule.apply([move], week.travel)
      workers.update(edit scores, schedule, week.travel)
      if rng.chance(0.2) { expect_right_costs(week, schedule, scores) }
      longest = max(longest, schedule.routes[move.to].visits.size / 2 - 1)
    }
  }

  expect longest > 31
}
