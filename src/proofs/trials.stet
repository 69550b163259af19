// Ties a pass along the stages to the legs that its lanes see.
part of trials

spec fn Course.gap(self, at: Int) -> Gap? {
  opaque
  here = try @stages.get(at)
  next = try @stages.get(at + here.hop[@variant])
  Gap {
    from_here: (try @leaving.get(here.site)).widened(),
    to_next: (try @arriving.get(next.site)).widened(),
    sets_off: here.leaves[@variant],
    free_seats: here.free_seats[@variant],
    free_spaces: here.free_spaces[@variant],
    leg: next.leg[@variant],
    latest: next.latest[@variant],
    boarding: next.boarding,
    leaves: next.leaves[@variant],
  }
}

spec fn Course.skipped(self) -> Skipped { skipped_in(@stages, @variant) }

spec fn Course.leg(self, block: Block, k: Lane, m: Int) -> Leg {
  if @gap(@skipped().stage(m)) is some(gap) { gap.leg_in(block, k) } else { Leg {} }
}

// What lane `k` of the block is fitted into.
spec fn Course.fitting(self, block: Block, k: Lane) -> Fitting {
  opaque

  claim result.opens == block.opens[k] and result.closes == block.closes[k]
  claim result.arrive_by == block.arrive_by[k] and result.boarding == block.boarding[k]
  claim result.direct == block.direct[k]
  claim result.legs.size == max(@skipped().leg_count(@stages.size), 0)

  Fitting {
    legs: range_list(0, @skipped().leg_count(@stages.size)).map(m => @leg(block, k, m)),
    opens: block.opens[k],
    closes: block.closes[k],
    arrive_by: block.arrive_by[k],
    boarding: block.boarding[k],
    direct: block.direct[k],
  }
}

// The hops lead through the variant's visits, and each of those has its drives.
spec fn Course.is_linked(self) -> Bool {
  is_linked(@stages, @variant)
    and every stage in @stages { stage.site < @leaving.size and stage.site < @arriving.size }
}

spec fn is_tried(block: Block, members: u32, k: Lane) -> Bool {
  (members >> k) & 1 != 0 and block.closes[k] >= 0
}

// The pass can start at the stage `first`, and stop picking up after `last_pickup`.
spec fn Course.is_ready(
  self,
  block: Block,
  members: u32,
  first: Int,
  last_pickup: Int,
  k: Lane,
) -> Bool {
  opaque
  is_tried(block, members, k)
    and @is_linked()
    and is_fair(@fitting(block, k))
    and block.closes[k] <= last_pickup
    and (first == 0
      or (@stages.get(first) is some(stage)
        and not stage.is_left_out(@variant)
        and stage.latest[@variant] < block.opens[k] + block.boarding[k]))
}

// What one call of `Course.fit` was given, and the variables of its loops.
spec data Pass<T: Stored> {
  course: Course<T>,
  block: Block,
  members: u32,
  first: Size,
  last_pickup: Time,
  closes: [Time; lanes],
}

spec data State { at: Size, best: Costs, aboard: Aboard, losses: Losses }

spec fn State.lane(self, k: Lane) -> Progress { progress_in(@best, @aboard, @losses, k) }

spec fn Pass.fitting(self, k: Lane) -> Fitting { @course.fitting(@block, k) }

spec fn Pass.is_ready(self, k: Lane) -> Bool {
  @course.is_ready(@block, @members, @first, @last_pickup, k)
}

spec fn Pass.is_idle(self, k: Lane) -> Bool {
  @block.opens[k] >= 0 and not is_tried(@block, @members, k)
}

spec fn Pass.leg_at(self, at: Int) -> Int { @course.skipped().visit(at) }

spec fn Pass.is_visited(self, at: Int) -> Bool {
  0 <= at < @course.stages.size and at != @course.skipped().pickup and at != @course.skipped().drop
}

spec fn Pass.has_masked_closes(self) -> Bool {
  every k in 0..lanes {
    @closes[k] == if (@members >> k) & 1 != 0 { @block.closes[k] } else { -1 }
  }
}

spec fn Pass.is_between(self, ceiling: Costs, best: Costs) -> Bool {
  every k in 0..lanes {
    (if @is_ready(k) {
      is_capped(@fitting(k), ceiling[k], best[k])
        and (@first + 1 < @course.stages.size or is_answer(@fitting(k), best[k]))
    }) and if @is_idle(k) { best[k] == no_fit }
  }
}

spec fn Pass.lane_is_under_way(self, ceiling: Costs, now: State, k: Lane) -> Bool {
  (if @is_ready(k) {
    @is_visited(now.at) and is_on_course(@fitting(k), @leg_at(now.at), ceiling[k], now.lane(k))
  })
    and if @is_idle(k) {
      now.best[k] == no_fit and now.aboard.leaves[k] == Progress { best: no_fit }.leaves
    }
}

spec fn Pass.is_under_way(self, ceiling: Costs, now: State) -> Bool {
  opaque
  every k in 0..lanes { @lane_is_under_way(ceiling, now, k) }
}

spec fn Pass.is_late(self, at: Int) -> Bool {
  every k in 0..lanes {
    if @is_ready(k) { is_past_pickups(@fitting(k), @leg_at(at)) }
  }
}

// `gap` is the one after the stage `at`, and leads to the stage `next`.
spec fn Pass.crosses(self, at: Int, gap: Gap, next: Int) -> Bool {
  @course.gap(at) == gap
    and 0 <= at < @course.stages.size - 1
    and next == at + @course.stages[at].hop[@course.variant]
}

proof fn Pass.reads_leg(self, k: Lane, at: Int) {
  require @is_ready(k) and @is_visited(at)

  spec (f, m) = (@fitting(k), @leg_at(at))
  claim is_fair(f) and is_tried(@block, @members, k) and f.closes <= @last_pickup
  claim 0 <= m <= f.legs.size and (at + 1 < @course.stages.size) == (m < f.legs.size)
  claim if m < f.legs.size {
    next = at + @course.stages[at].hop[@course.variant]
    @is_visited(next)
      and @leg_at(next) == m + 1
      and f.leg(m) == @course.leg(@block, k, m)
      and @course.skipped().stage(m) == at
  }
}

proof fn Pass.starts_early_enough(self, k: Lane) {
  require @is_ready(k)
  claim @is_visited(@first) and gaps.is_early_enough(@fitting(k), @leg_at(@first))
}

proof fn Pass.begins(self) {
  claim @is_between([no_fit; lanes], [no_fit; lanes])

  prove every k in 0..lanes {
    if @is_ready(k) {
      is_capped(@fitting(k), no_fit, no_fit)
        and (@first + 1 < @course.stages.size or is_answer(@fitting(k), no_fit))
    }
  } by {
    gaps.trip_starts(@fitting(k), @leg_at(@first), no_fit, no_fit)
    if @first + 1 >= @course.stages.size {
      gaps.trip_ends(@fitting(k), @leg_at(@first), no_fit, Progress { best: no_fit })
    }
  }
}

proof fn Pass.sets_off(self, ceiling: Costs, best: Costs, now: State) {
  require @has_masked_closes() and @is_between(ceiling, best)
  require @course.gap(@first) is some(gap)
    and @crosses(@first, gap, now.at)
    and every k in 0..lanes {
      now.lane(k) == gaps.picked_up(
        gaps.party_in(@block, @closes, k),
        gap.leg_in(@block, k),
        ceiling[k],
        best[k],
      )
    }

  claim @is_under_way(ceiling, now)

  prove every k in 0..lanes { @lane_is_under_way(ceiling, now, k) } by {
    if @is_ready(k) {
      @starts_early_enough(k)
      @reads_leg(k, @first)
      spec (f, m, p) = (@fitting(k), @leg_at(@first), Progress { best: best[k] })
      gaps.trip_starts(f, m, ceiling[k], best[k])
      gaps.leg_is_done(f, m, ceiling[k], p)
    }
  }
}

proof fn Pass.goes_on(self, ceiling: Costs, gap: Gap, was: State, now: State) {
  require @has_masked_closes() and @is_under_way(ceiling, was) and @crosses(was.at, gap, now.at)
  require every k in 0..lanes {
    now.lane(k) == gaps.after_leg(
      gaps.party_in(@block, @closes, k),
      gap.leg_in(@block, k),
      ceiling[k],
      was.lane(k),
    )
  }

  claim @is_under_way(ceiling, now)

  prove every k in 0..lanes { @lane_is_under_way(ceiling, now, k) } by {
    if @is_ready(k) {
      @reads_leg(k, was.at)
      gaps.leg_is_done(@fitting(k), @leg_at(was.at), ceiling[k], was.lane(k))
    }
  }
}

proof fn Pass.stops_picking_up(self, ceiling: Costs, now: State) {
  require @is_under_way(ceiling, now)
  require now.at + 1 >= @course.stages.size
    or @course.stages[now.at].leaves[@course.variant] > @last_pickup
  claim @is_late(now.at)

  prove every k in 0..lanes {
    if @is_ready(k) { is_past_pickups(@fitting(k), @leg_at(now.at)) }
  }
}

proof fn Pass.goes_on_late(self, ceiling: Costs, gap: Gap, was: State, now: State) {
  require @is_under_way(ceiling, was) and @is_late(was.at) and @crosses(was.at, gap, now.at)
  require every k in 0..lanes {
    now.lane(k) == gaps.dropped_off(
      @block.arrive_by[k],
      @block.boarding[k],
      gap.leg_in(@block, k),
      was.lane(k),
    )
  }

  claim @is_under_way(ceiling, now) and @is_late(now.at)

  prove every k in 0..lanes {
    @lane_is_under_way(ceiling, now, k)
      and if @is_ready(k) { is_past_pickups(@fitting(k), @leg_at(now.at)) }
  } by {
    if @is_ready(k) {
      @reads_leg(k, was.at)
      gaps.late_leg_is_done(@fitting(k), @leg_at(was.at), ceiling[k], was.lane(k))
    }
  }
}

spec fn Pass.lane_has_ended(self, p: Progress, k: Lane) -> Bool {
  (if @is_ready(k) {
    is_capped(@fitting(k), min(p.most_kept, p.best), p.best)
      and (p.least_lost < p.best or is_answer(@fitting(k), p.best))
  }) and if @is_idle(k) { p.best == no_fit }
}

proof fn Pass.ends(self, ceiling: Costs, now: State) {
  require @is_under_way(ceiling, now) and @is_late(now.at)
  require now.at + 1 >= @course.stages.size or every k in 0..lanes {
    now.aboard.leaves[k] > @block.arrive_by[k] or now.aboard.detour[k] >= now.best[k]
  }

  claim every k in 0..lanes { @lane_has_ended(now.lane(k), k) }

  prove every k in 0..lanes { @lane_has_ended(now.lane(k), k) } by {
    if @is_ready(k) {
      gaps.trip_ends(@fitting(k), @leg_at(now.at), ceiling[k], now.lane(k))
    }
  }
}

spec fn can_start_at(stages: [Stage], first: Int, variant: Lane, first_boarded: Int) -> Bool {
  first == 0 or (stages.get(first) is some(stage) and stage.latest[variant] < first_boarded)
}

spec fn course_of<T: Stored>(table: Table<T>, stages: [Stage], variant: Lane) -> Course<T> {
  Course { stages, variant, leaving: table.leaving, arriving: table.arriving() }
}

// What `fit_all` finds, in terms of the stages and tables that it reads.
spec fn is_fitted<T: Stored>(
  costs: Costs,
  group: Group,
  variant: Lane,
  blocks: [Block],
  tables: [Table<T>],
  stages: [Stage],
) -> Bool {
  block = blocks.get(group.block) else return false
  table = tables.get(group.block) else return false
  course = course_of(table, stages, variant)
  every k in 0..lanes {
    if not is_tried(block, group.members, k) {
      block.opens[k] < 0 or costs[k] == no_fit
    } else if course.is_linked()
        and is_fair(course.fitting(block, k))
        and block.is_within(group.members, group.first_boarded, group.last_pickup)
        and block.opens[k] + block.boarding[k] <= 2 * travel.minutes_in_day {
      is_answer(course.fitting(block, k), costs[k])
    } else {
      true
    }
  }
}

proof fn fitted_is_right(
  costs: Costs,
  group: Group,
  variant: Lane,
  blocks: Blocks,
  stages: [Stage],
) {
  require match blocks.drives {
    :short(tables) => is_fitted(costs, group, variant, blocks.all, tables, stages)
    :long(tables) => is_fitted(costs, group, variant, blocks.all, tables, stages)
  }

  claim are_right(costs, group, variant, blocks, stages)

  prove every lane: Meaning {
    if lane.applies(group, variant, blocks, stages) and lane.job(group) is some(job) {
      is_answer(fitting_of(lane.visits, job, lane.travel), costs[lane.k])
    }
  } by {
    spec (block, jobs) = (blocks.all[group.block], blocks_of(lane.jobs)[group.block])
    if block.closes[lane.k] < 0 {
      dead_job_never_fits(lane.visits, jobs[lane.k], lane.travel)
    } else {
      match blocks.drives {
        :short(tables) => same_fitting(
          tables[group.block],
          stages,
          variant,
          block,
          lane.k,
          jobs,
          lane.visits,
          blocks.sites,
          lane.travel,
        )
        :long(tables) => same_fitting(
          tables[group.block],
          stages,
          variant,
          block,
          lane.k,
          jobs,
          lane.visits,
          blocks.sites,
          lane.travel,
        )
      }
    }
  }
}

proof fn dead_job_never_fits(visits: [Visit], job: Job, travel: TravelTimes) {
  require are_timed(visits, travel)
    and job.is_sound(travel)
    and (job.closes < job.opens or job.seats > 65_535)

  spec f = fitting_of(visits, job, travel)
  claim is_answer(f, no_fit)

  route.timed_is_orderly(visits, job, travel)
  prove every i in 0..f.legs.size {
    every j in i..f.legs.size { not f.fits(i, j) }
  } by {
    if f.fits(i, j) { fitting.fit_boards_in_time(f, i, j) }
  }
}

// A lane sees the same legs as the route's own search does.
proof fn same_fitting<T: Stored>(
  table: Table<T>,
  stages: [Stage],
  variant: Lane,
  block: Block,
  k: Lane,
  jobs: [Job],
  visits: [Visit],
  sites: [Place],
  travel: TravelTimes,
) {
  require k < jobs.size
    and jobs[k].is_sound(travel)
    and block.holds(k, jobs[k], travel)
    and block.closes[k] >= 0
  require drives.is_table_of(table, sites, jobs, travel)
    and show(stages, variant, visits, sites)
    and are_timed(visits, travel)

  spec (course, f) = (course_of(table, stages, variant), fitting_of(visits, jobs[k], travel))
  claim course.is_linked() and course.fitting(block, k) == f and is_fair(f)

  route.timed_is_orderly(visits, jobs[k], travel)
  prove every m in 0..f.legs.size {
    course.leg(block, k, m) == f.leg(m) and f.leg(m).latest + f.leg(m).boarding <= 2880
  } by {
    prove variants.shows_visit(stages, variant, course.skipped().stage(m), visits, m, sites)
    prove variants.shows_visit(stages, variant, course.skipped().stage(m + 1), visits, m + 1, sites)
  }
}
