import ./route { Route }
import ./samples

test "each lane's cost is what the route finds for that job alone" (seed: u32) {
  week = if each(false, true) {
    samples.long_day(seed, 1, 70)
  } else {
    samples.random_week(seed, 1, 70)
  }

  booked = List.filled_by(week.rides.size, ride => Job.new(week, ride))
  jobs = booked.sorted_by(job => job.opens)
  blocks = Blocks.new(jobs, week.travel)
  var route = Route.new(week, 0)
  for added in booked {
    fit = route.best_fit(added, week.travel) else continue
    route.insert(added, fit, week.travel)
    found = List.filled_by(blocks.count(), block => blocks.costs(block, route.visits))
    for i, job in jobs {
      expect found[i / lanes][i % lanes] == (route.best_fit(job, week.travel)?.added else no_fit)
    }
  }
}
