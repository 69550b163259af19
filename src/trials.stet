// Finds what it costs to fit groups of jobs into the variants of a route. The answers are those of
// `Route.best_fit`, but a whole group takes one pass along the route, with a job in each lane.
part proofs/trials

import masks
import cpu/simd512
import ./blocks { Block, Blocks, Costs, Group, Time, no_fit }
import ./drives { Stored, Table, blocks_of }
import ./fitting { Fitting, Leg }
import ./gaps {
  Aboard, Gap, Losses, Progress, is_answer, is_capped, is_fair, is_on_course, is_past_pickups,
  progress_in,
}
import ./route { Job, Visit, are_timed, fitting_of }
import ./travel { Place, TravelTimes }
import ./variants { Lane, Skipped, Stage, is_linked, lanes, show, skipped_in }

type SmallLane = u16 where it < lanes

// Groups that are waiting to be tried, each in one variant. They're collected so that one vector
// search can find where all of them start.
pub type Trials {
  pub readonly count: Int where 0 <= it <= lanes = 0,
  rows: [u32; lanes] = [0; lanes],
  blocks: [u32; lanes] = [0; lanes],
  members: [u32; lanes] = [0; lanes],
  first_boarded: [i16; lanes] = [0; lanes],
  last_pickup: [Time; lanes] = [0; lanes],
  variants: [SmallLane; lanes] = [0; lanes],
}

// The costs don't depend on any gap that the car sets off on after `horizon`.
pub data Outcome { row: u32 = 0, horizon: i16 = 0 }

pub fn Trials.new() -> Trials { Trials {} }

// This takes no branch, since whether a trial is needed is hard to predict.
pub inline fn Trials.add_if(edit self, is_needed: Bool, row: u32, group: Group, variant: Lane) {
  require @count < lanes
  claim @count == old @count + Int(is_needed)
  claim @group(old @count) == group and @variant(old @count) == variant
  claim every i in 0..old @count {
    @group(i) == (old self).group(i) and @variant(i) == (old self).variant(i)
  }

  at = @count
  (@rows[at], @blocks[at], @members[at]) = (row, group.block, group.members)
  (@first_boarded[at], @last_pickup[at]) = (group.first_boarded, group.last_pickup)
  @variants[at] = u16(variant)
  @count += Int(is_needed)
}

pub spec fn Trials.group(self, i: Lane) -> Group {
  Group {
    block: @blocks[i],
    members: @members[i],
    first_boarded: @first_boarded[i],
    last_pickup: @last_pickup[i],
  }
}

pub spec fn Trials.variant(self, i: Lane) -> Lane { Int(@variants[i]) }

// What a lane of a trial stands for: job `k` of its block, and a route with these visits.
pub spec data Meaning { jobs: List<Job>, k: Int, visits: List<Visit>, travel: TravelTimes }

pub spec fn Meaning.job(self, group: Group) -> Job? {
  (try blocks_of(@jobs).get(group.block)).get(@k)
}

pub spec fn Meaning.applies(
  self,
  group: Group,
  variant: Lane,
  blocks: Blocks,
  stages: [Stage],
) -> Bool {
  blocks.are_for(@jobs, @travel)
    and blocks.is_within(group)
    and show(stages, variant, @visits, blocks.sites)
    and are_timed(@visits, @travel)
    and 0 <= @k < lanes
    and (group.members >> @k) & 1 != 0
    and @job(group) is some(job)
    and job.is_sound(@travel)
}

// Each member of the group has the cost of its cheapest fit, or `no_fit` if it has none.
pub spec fn are_right(
  costs: Costs,
  group: Group,
  variant: Lane,
  blocks: Blocks,
  stages: [Stage],
) -> Bool {
  opaque
  every lane: Meaning {
    if lane.applies(group, variant, blocks, stages) and lane.job(group) is some(job) {
      is_answer(fitting_of(lane.visits, job, lane.travel), costs[lane.k])
    }
  }
}

// Sets each trial's costs and outcome, and forgets the trials. A lane outside its group gets
// `no_fit`.
pub fn Trials.run(
  edit self,
  blocks: Blocks,
  stages: [Stage],
  edit costs: [Costs],
  edit outcomes: [Outcome],
) {
  claim costs.size == old @count and every i in 0..costs.size {
    are_right(costs[i], (old self).group(i), (old self).variant(i), blocks, stages)
  }

  match blocks.drives {
    :short(tables) => fit_all(self, blocks.all, tables, stages, edit costs, edit outcomes)
    :long(tables) => fit_all(self, blocks.all, tables, stages, edit costs, edit outcomes)
  }

  prove every i in 0..@count { are_right(costs[i], @group(i), @variant(i), blocks, stages) } by {
    fitted_is_right(costs[i], @group(i), @variant(i), blocks, stages)
  }

  @count = 0
}

simd fn fit_all<T: Stored>(
  trials: Trials,
  blocks: [Block],
  tables: [Table<T>],
  stages: [Stage],
  edit costs: [Costs],
  edit outcomes: [Outcome],
) {
  require costs.size == trials.count, outcomes.size == trials.count, tables.size == blocks.size
  claim every i in 0..trials.count {
    is_fitted(costs[i], trials.group(i), trials.variant(i), blocks, tables, stages)
  }

  simd512.enable()
  starts = trials.first_gaps(stages)
  for i in 0..trials.count {
    invariant every done in 0..i {
      is_fitted(costs[done], trials.group(done), trials.variant(done), blocks, tables, stages)
    }

    table = tables[trials.blocks[i]]
    course = Course {
      stages,
      variant: trials.variants[i],
      leaving: table.leaving,
      arriving: table.arriving(),
    }

    block = blocks[trials.blocks[i]]
    horizon = course.fit(block, trials.members[i], starts[i], trials.last_pickup[i], edit costs[i])
    outcomes[i] = Outcome { row: trials.rows[i], horizon }
  }
}

// Returns the last visit of each trial that has to start before any of its jobs could be aboard.
inline fn Trials.first_gaps(self, stages: [Stage]) -> [u32; lanes] {
  claim every k in 0..lanes {
    can_start_at(stages, result[k], @variants[k], @first_boarded[k])
  }

  var found = [u32(0); lanes]
  for i in 0..u32(stages.size) {
    latest = stages[i].latest
    for k in 0..lanes {
      found[k] = if latest[@variants[k]] < @first_boarded[k] { i } else { found[k] }
    }
  }

  found
}

// One variant of a route, with the drives between its sites and one block's jobs.
data Course<T: Stored> { stages: [Stage], variant: Lane, leaving: [T], arriving: [T] }

// Goes along the route from the stage `first`, and returns the horizon.
//
// A job can have several ways to be aboard, one for each gap that it could be picked up in. Only
// the way that leaves soonest is kept. That's usually the cheapest too. If a cheaper one was lost
// that might have won, the pass is made again without the ways that pushed it out.
inline fn Course.fit(
  self,
  block: Block,
  members: u32,
  first: Size,
  last_pickup: Time,
  edit costs: Costs,
) -> i16 {
  claim every k in 0..lanes {
    if @is_ready(block, members, first, last_pickup, k) { is_answer(@fitting(block, k), costs[k]) }
  }

  claim every k in 0..lanes {
    if block.opens[k] >= 0 and not is_tried(block, members, k) { costs[k] == no_fit }
  }

  var closes = block.closes
  for k in 0..lanes {
    closes[k] = if (members >> k) & 1 != 0 { closes[k] } else { -1 }
  }

  var best: Costs = [no_fit; lanes], ceiling: Costs = [no_fit; lanes], horizon: i16 = last_pickup
  spec pass = Pass { course: self, block, members, first, last_pickup, closes }
  proof pass.begins()
  while @has_gap(first) {
    invariant pass.is_between(ceiling, best)

    var at = first, losses = Losses {}
    spec before = best
    var aboard = @next_gap(edit at).pick_up(block, closes, ceiling, edit best)
    proof pass.sets_off(ceiling, before, State { at, best, aboard, losses })
    while @has_gap(at) and @stages[at].leaves[@variant] <= last_pickup {
      invariant pass.is_under_way(ceiling, State { at, best, aboard, losses })

      spec was = State { at, best, aboard, losses }
      gap = @next_gap(edit at)
      gap.drop_off(block, edit aboard, edit best)
      aboard.keep_soonest(gap.pick_up(block, closes, ceiling, edit best), edit losses)
      proof pass.goes_on(ceiling, gap, was, State { at, best, aboard, losses })
    }

    proof pass.stops_picking_up(ceiling, State { at, best, aboard, losses })
    while @has_gap(at) and aboard.might_beat(block, best) {
      invariant pass.is_under_way(ceiling, State { at, best, aboard, losses }) and pass.is_late(at)

      spec was = State { at, best, aboard, losses }
      gap = @next_gap(edit at)
      horizon = max(horizon, gap.sets_off)
      gap.drop_off(block, edit aboard, edit best)
      proof pass.goes_on_late(ceiling, gap, was, State { at, best, aboard, losses })
    }

    proof pass.ends(ceiling, State { at, best, aboard, losses })
    if masks.bitmask_x32(k => losses.least_lost[k] < best[k]) == 0 { break }
    for k in 0..lanes { ceiling[k] = min(losses.most_kept[k], best[k]) }
  }

  costs = best
  horizon
}

inline fn Course.has_gap(self, at: Size) -> Bool { at + 1 < @stages.size }

// Returns the gap after the stage `at`, and moves `at` past it.
inline fn Course.next_gap(self, edit at: Size) -> Gap {
  claim @gap(old at) == result
    and @stages.get(old at) is some(stage)
    and at == old at + stage.hop[@variant]

  here = @stages[at]
  at += here.hop[@variant]
  next = @stages[at]
  Gap {
    from_here: @leaving[here.site].widened(),
    to_next: @arriving[next.site].widened(),
    sets_off: here.leaves[@variant],
    free_seats: here.free_seats[@variant],
    free_spaces: here.free_spaces[@variant],
    leg: next.leg[@variant],
    latest: next.latest[@variant],
    boarding: next.boarding,
    leaves: next.leaves[@variant],
  }
}
