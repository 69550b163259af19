import ./samples
import ./schedule { Move, Schedule }

// The proof supposes that the route is sound, and says nothing of a call that panics.
test "the costs agree on routes that the search could make" (seed: u32) {
  week = samples.awkward_day(seed, 1, 40)
  var day = Schedule.new(week, :mon)
  for job in 0..40 by 3 {
    if day.routes[0].best_fit(day.jobs[job], week.travel) is not none {
      day.apply([Move { score: 1, job, to: 0 }], week.travel)
    }
  }

  rider_count = day.routes[0].visits.size / 2 - 1
  for job in 0..40 {
    variant = if job % 2 == 0 or rider_count == 0 { whole_route } else { job % rider_count }
    question = Question { block: job / lanes, k: job % lanes, first: 0, variant }
    expect costs_agree(day.routes[0], day.jobs, day.job_of, question, week.travel)
  }
}
