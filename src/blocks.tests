import ./route { Route, no_ride }
import ./samples
import ./variants { Variants, first_gap }

test "each lane's cost is what the route finds for that job alone" (seed: u32) {
  week = if each(false, true) {
    samples.long_day(seed, 1, 70)
  } else {
    samples.random_week(seed, 1, 70)
  }

  booked = List.filled_by(week.rides.size, ride => Job.new(week, ride))
  jobs = booked.sorted_by(job => job.opens)
  blocks = Blocks.new(jobs, [week.volunteers[0].home], week.travel)
  var route = Route.new(week, 0), placed = List<Job>(), variants = Variants.new()
  for added in booked {
    fit = route.best_fit(added, week.travel) else continue
    route.insert(added, fit, week.travel)
    placed.push(added)

    // Lane 0 has the whole route, and lane 1 leaves out a job.
    left_out = placed[Int(seed) % placed.size]
    var rides = [no_ride; lanes], shorter = copy route
    rides[1] = left_out.ride
    shorter.remove(left_out, week.travel)
    variants.fill(route.visits, rides, blocks.site_of, week.travel)
    for lane, plain in [route, shorter] {
      expect variants.driving[lane] == plain.driving
      found = blocks.wholes.map(group => {
        gap = first_gap(variants.route(), lane, group.first_boarded, 1)
        blocks.costs(group, variants.route(), lane, gap)
      })

      for i, job in jobs {
        expect found[i / lanes][i % lanes] == (plain.best_fit(job, week.travel)?.added else no_fit)
      }
    }
  }
}
