import ./route { Route }
import ./samples
import ./schedule { Schedule }
import ./variants { Variants, whole_route }

test "each lane's cost is what the route finds for that job alone" (seed: u32) {
  week = if each(false, true) {
    samples.long_day(seed, 1, 70)
  } else {
    samples.random_week(seed, 1, 70)
  }

  day = Schedule.new(week, :mon)
  jobs = day.jobs
  blocks = Blocks.new(jobs, [week.volunteers[0].home], week.travel)
  var route = Route.new(week, 0), variants = Variants.new(jobs.size), trials = Trials.new()
  var costs = List<Costs>.filled(blocks.count(), [0; lanes])
  var outcomes = List.filled(blocks.count(), Outcome {})
  for added in day.in_line_order {
    fit = route.best_fit(jobs[added], week.travel) else continue
    route.insert(jobs[added], fit, week.travel)
    variants.start(route.visits, day.job_of, blocks.site_of, week.travel)
    variants.fill(route.visits, 0)

    left_out = Int(seed) % min(variants.riders.size, whole_route)
    var shorter = copy route
    shorter.remove(jobs[variants.riders[left_out].job], week.travel)
    expect variants.riders[left_out].saving == route.driving - shorter.driving

    for (lane, plain) in [(whole_route, route), (left_out, shorter)] {
      for group in blocks.wholes { trials.add_if(true, 0, group, lane) }
      trials.run(blocks, variants.stages_of(route.visits), edit costs, edit outcomes)
      for i, job in jobs {
        expect costs[i / lanes][i % lanes] == (plain.best_fit(job, week.travel)?.added else no_fit)
      }
    }
  }
}
