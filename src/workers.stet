// Brings the scores up to date after a batch. Threads share out the routes that have changed. Each
// cost depends only on its route, so which thread works it out makes no difference.
import ./blocks { Blocks, Costs, Group, no_fit }
import ./ripple { Period, Ripple, all_day }
import ./route { Visit }
import ./schedule { Schedule }
import ./scoring { Placed, Scores }
import ./travel { TravelTimes }
import ./trials { Outcome, Trials }
import ./variants { Lane, Variants, lanes, whole_route }

// With fewer jobs than this, a share of a round isn't worth a thread's while.
const jobs_per_worker = 128

pub type Workers { all: List<Worker> }

pub fn Workers.new(job_count: Size, threads: Size = 1) -> Workers {
  Workers {
    all: List.filled_by(min(threads, job_count.ceil_div(jobs_per_worker)), _ => Worker {
      variants: Variants.new(job_count),
      members: List.filled(job_count.ceil_div(lanes), 0),
    }),
  }
}

pub fn Workers.count(self) -> Size { @all.size }

// This has to be called after every batch.
pub fn Workers.update(edit self, edit scores: Scores, schedule: Schedule, travel: TravelTimes) {
  count = @count()
  @all.parallel_each((number, edit worker) => {
    worker.outcomes.clear()
    worker.placed.clear()
    var i = number
    while i < schedule.changed.size {
      worker.score(schedule, schedule.changed[i], scores, travel)
      i += count
    }
  })

  for worker in @all { scores.record(worker.outcomes, worker.rows, worker.placed) }
  scores.finish_round(schedule)
}

// Scores some routes, and holds what it found until that's recorded.
type Worker {
  outcomes: List<Outcome> = [],
  rows: List<Costs> = [],  // for each outcome, and then perhaps some spare ones
  placed: List<Placed> = [],

  // These are about the route that's being scored.
  variants: Variants,
  trials: Trials = Trials.new(),
  members: List<u32>,  // for each block, a bit for each of the route's jobs
}

fn Worker.score(edit self, schedule: Schedule, route: Size, scores: Scores, travel: TravelTimes) {
  visits = schedule.routes[route].visits[..]
  ripple = Ripple.between(scores.scored[route], visits)
  @variants.start(visits, schedule.job_of, scores.blocks.site_of, travel)
  @members.fill(0)
  for rider in @variants.riders {
    @members[rider.job / lanes] |= u32(1) << (rider.job % lanes)
    @placed.push(Placed { job: rider.job, route: u32(route), saving: rider.saving })
  }

  // A route with more riders than there are lanes takes several turns.
  for first in 0..max(@variants.riders.size, 1) by whole_route {
    @variants.fill(visits, first)
    if first == 0 { @try_inserts(scores, route, visits, ripple) }
    for lane in 0..min(whole_route, @variants.riders.size - first) {
      job = @variants.riders[first + lane].job
      is_new = scores.standings[job].route != route
      changed = if is_new { all_day } else { ripple.period(@variants.stages_of(visits), lane) }
      @try_swaps(scores, job, lane, visits, changed)
    }

    @run_trials(scores.blocks, visits)
  }
}

inline fn Worker.try_inserts(
  edit self,
  scores: Scores,
  route: Size,
  visits: [Visit],
  ripple: Ripple,
) {
  changed = ripple.period(@variants.stages_of(visits), whole_route)
  for block, group in scores.blocks.wholes {
    @add_trial(scores, u32(scores.row_of(route, block)), group, whole_route, visits, changed)
  }
}

// The job is tried in its own place too, though the route's other jobs aren't.
inline fn Worker.try_swaps(
  edit self,
  scores: Scores,
  job: u32,
  lane: Lane,
  visits: [Visit],
  changed: Period,
) {
  @members[job / lanes] ^= u32(1) << (job % lanes)
  for row in scores.rivals.spans[job].first_row..scores.rivals.spans[job].end_row {
    @add_trial(scores, row, scores.rivals.groups[row], lane, visits, changed)
  }

  @members[job / lanes] ^= u32(1) << (job % lanes)
}

// The row keeps its costs unless they depend on a time of day that has changed.
inline fn Worker.add_trial(
  edit self,
  scores: Scores,
  row: u32,
  group: Group,
  lane: Lane,
  visits: [Visit],
  changed: Period,
) {
  outsiders = Group { ..group, members: group.members & ~@members[group.block] }
  @trials.add_if(changed.overlaps(group.first_boarded, scores.horizons[row]), row, outsiders, lane)
  if @trials.count == lanes { @run_trials(scores.blocks, visits) }
}

fn Worker.run_trials(edit self, blocks: Blocks, visits: [Visit]) {
  (start, end) = (@outcomes.size, @outcomes.size + @trials.count)
  @outcomes.grow_to(end, Outcome {})
  if @rows.size < end { @rows.grow_to(end, [no_fit; lanes]) }
  @trials.run(
    blocks,
    @variants.stages_of(visits),
    edit @rows[start..end],
    edit @outcomes[start..end],
  )
}
