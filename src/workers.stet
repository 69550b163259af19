// Brings the scores up to date after a batch. Threads share out the routes that have changed. Each
// cost depends only on its route, so which thread works it out makes no difference.
import ./blocks { Blocks, Costs, Group, no_fit }
import ./ripple { Ripple, all_day }
import ./route { Visit }
import ./schedule { Schedule }
import ./scoring { Placed, Scores }
import ./travel { TravelTimes }
import ./trials { Outcome, Trials }
import ./variants { Variants, lanes, whole_route }

// With fewer jobs than this, a share of a round isn't worth a thread's while.
const jobs_per_worker = 128

pub type Workers { all: List<Worker> }

pub fn Workers.new(job_count: Size, threads: Size = 1) -> Workers {
  Workers {
    all: List.filled_by(min(threads, job_count.ceil_div(jobs_per_worker)), _ => Worker {
      variants: Variants.new(job_count),
      members: List.filled(job_count.ceil_div(lanes), 0),
    }),
  }
}

// This has to be called after every batch.
pub fn Workers.update(edit self, edit scores: Scores, schedule: Schedule, travel: TravelTimes) {
  count = @all.size
  @all.parallel_each((number, edit worker) => {
    worker.outcomes.clear()
    worker.placed.clear()
    var i = number
    while i < schedule.changed.size {
      worker.score(schedule, schedule.changed[i], scores, travel)
      i += count
    }
  })

  for worker in @all { scores.record(worker.outcomes, worker.rows, worker.placed) }
  scores.finish_round(schedule)
}

// Scores some routes, and holds what it found until that's recorded.
type Worker {
  outcomes: List<Outcome> = [],
  rows: List<Costs> = [],  // for each outcome, and then perhaps some spare ones
  placed: List<Placed> = [],

  // These are about the route that's being scored.
  variants: Variants,
  trials: Trials = Trials.new(),
  members: List<u32>,  // for each block, a bit for each of the route's jobs
}

fn Worker.score(edit self, schedule: Schedule, route: Size, scores: Scores, travel: TravelTimes) {
  visits = schedule.routes[route].visits[..]
  ripple = Ripple.between(scores.scored[route], visits)
  @variants.start(visits, schedule.job_of, scores.blocks.site_of, travel)
  @members.fill(0)
  for rider in @variants.riders {
    @members[rider.job / lanes] |= u32(1) << (rider.job % lanes)
    @placed.push(Placed { job: rider.job, route: u32(route), saving: rider.saving })
  }

  for first in 0..max(@variants.riders.size, 1) by whole_route {
    @variants.fill(visits, first)
    if first == 0 {
      changed = ripple.period(@variants.stages_of(visits), whole_route)
      for block, whole in scores.blocks.wholes {
        row = u32(scores.row_of(route, block))
        group = Group { ..whole, members: whole.members & ~@members[block] }
        @trials.add_if(
          changed.overlaps(group.first_boarded, scores.horizons[row]),
          row,
          group,
          whole_route,
        )
        if @trials.count == lanes { @run_trials(scores.blocks, visits) }
      }
    }

    for lane in 0..min(whole_route, @variants.riders.size - first) {
      job = @variants.riders[first + lane].job
      is_new = scores.standings[job].route != route
      changed = if is_new { all_day } else { ripple.period(@variants.stages_of(visits), lane) }

      // The job itself is one of its neighbors, though the route's other jobs aren't tried.
      @members[job / lanes] ^= u32(1) << (job % lanes)
      for row in scores.rivals.spans[job].first_row..scores.rivals.spans[job].end_row {
        neighbors = scores.rivals.groups[row]
        group = Group { ..neighbors, members: neighbors.members & ~@members[neighbors.block] }
        @trials.add_if(
          changed.overlaps(group.first_boarded, scores.horizons[row]),
          row,
          group,
          lane,
        )
        if @trials.count == lanes { @run_trials(scores.blocks, visits) }
      }

      @members[job / lanes] ^= u32(1) << (job % lanes)
    }

    @run_trials(scores.blocks, visits)
  }
}

fn Worker.run_trials(edit self, blocks: Blocks, visits: [Visit]) {
  (start, end) = (@outcomes.size, @outcomes.size + @trials.count)
  @outcomes.grow_to(end, Outcome {})
  if @rows.size < end { @rows.grow_to(end, [no_fit; lanes]) }
  @trials.run(
    blocks,
    @variants.stages_of(visits),
    edit @rows[start..end],
    edit @outcomes[start..end],
  )
}
