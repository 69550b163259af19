// Which stages a variant goes through, and why they have the times of the route without its rider.
part of variants

// The two visits that a variant leaves out. For the whole route, they're past its end.
pub spec data Skipped { pickup: Int, drop: Int }

pub spec fn skipped_in(stages: [Stage], lane: Lane) -> Skipped {
  opaque
  Skipped {
    pickup: stages.find_where(stage => stage.latest[lane] == left_out) else stages.size,
    drop: stages.find_last_where(stage => stage.latest[lane] == left_out) else stages.size + 1,
  }
}

// The stage of the variant's visit `m`.
pub spec fn Skipped.stage(self, m: Int) -> Int {
  if m < @pickup { m } else if m + 1 < @drop { m + 1 } else { m + 2 }
}

pub spec fn Skipped.visit(self, stage: Int) -> Int {
  if stage < @pickup { stage } else if stage < @drop { stage - 1 } else { stage - 2 }
}

pub spec fn Skipped.leg_count(self, stage_count: Int) -> Int {
  if @pickup < stage_count { stage_count - 3 } else { stage_count - 1 }
}

pub spec fn Skipped.fits_in(self, stage_count: Int) -> Bool {
  stage_count >= 2
    and (0 < @pickup < @drop < stage_count - 1
      or (@pickup == stage_count and @drop == stage_count + 1))
}

// The hops lead through every stage but the two that are left out.
pub spec fn is_linked(stages: [Stage], lane: Lane) -> Bool {
  opaque
  skipped = skipped_in(stages, lane)
  skipped.fits_in(stages.size)
    and (every i, stage in stages {
      (stage.latest[lane] == left_out) == (i == skipped.pickup or i == skipped.drop)
    })
    and every m in 0..skipped.leg_count(stages.size) {
      skipped.stage(m + 1) == skipped.stage(m) + stages[skipped.stage(m)].hop[lane]
    }
}

spec fn is_shortcut(shortcut: Shortcut, visits: [Visit], i: Int, travel: TravelTimes) -> Bool {
  if i < 1 or i >= visits.size - 1 { return false }
  first = if visits[i - 1].ride == visits[i].ride { i - 1 } else { i }
  last = if visits[i + 1].ride == visits[i].ride { i + 1 } else { i }
  before = visits.get(first - 1) else return false
  after = visits.get(last + 1) else return false
  shortcut.leg == travel.minutes(before.place, after.place)
    and shortcut.sooner == visits[last].leaves + visits[last].leg - before.leaves - shortcut.leg
    and shortcut.slack == after.latest - shortcut.leg - before.boarding - before.latest
    and shortcut.hop == if first == last { 2 } else { 3 }
}

pub spec fn Variants.is_started(
  self,
  visits: [Visit],
  site_of: [u32],
  travel: TravelTimes,
) -> Bool {
  0 < visits.size <= @stages.size
    and visits.size <= @shortcuts.size
    and @shortcuts[0].rider == u32.max_value()
    and @shortcuts[visits.size - 1].rider == u32.max_value()
    and (every i in 1..visits.size - 1 { is_shortcut(@shortcuts[i], visits, i, travel) })
    and every i, visit in visits { site_of.get(visit.place) == @stages[i].site }
}

spec fn job_at(visits: [Visit], job_of: [u32], i: Int) -> u32? {
  job_of.get((try visits.get(i)).ride)
}

// Each job is picked up once, before it's dropped off.
pub spec fn are_paired(visits: [Visit], job_of: [u32]) -> Bool {
  every i in 1..visits.size - 1 {
    (visits[i].action is :drop_off)
      == any j in 1..i { job_at(visits, job_of, j) == job_at(visits, job_of, i) }
  }
}

// Each job of the visits before `end` is listed once, and its visits' shortcuts say where.
spec fn lists_riders(
  riders: [Rider],
  rider_of: [u32],
  shortcuts: [Shortcut],
  visits: [Visit],
  job_of: [u32],
  end: Int,
) -> Bool {
  end <= shortcuts.size
    and (every i in 1..end {
      riders.get(shortcuts[i].rider) is some(rider) and job_at(visits, job_of, i) == rider.job
    })
    and every r, rider in riders {
      rider_of.get(rider.job) is some(listed)
        and listed == r
        and any i in 1..end { job_at(visits, job_of, i) == rider.job }
    }
}

pub spec fn Variants.has_riders_of(self, visits: [Visit], job_of: [u32]) -> Bool {
  lists_riders(@riders, @rider_of, @shortcuts, visits, job_of, visits.size - 1)
}

// These say what the two vector loops work out for lane `k`.
spec fn lane_at(shortcuts: [Shortcut], first: Int, i: Int) -> Int {
  shortcut = shortcuts.get(i) else return lanes
  if first <= shortcut.rider < first + whole_route { shortcut.rider - first } else { lanes }
}

spec fn ahead_at(visits: [Visit], shortcuts: [Shortcut], first: Int, k: Lane, i: Int) -> Int {
  decreases i + 1

  visit = visits.get(i) else return 0
  ahead = ahead_at(visits, shortcuts, first, k, i - 1)
  if lane_at(shortcuts, first, i) == k { return ahead }
  gained = if lane_at(shortcuts, first, i - 1) == k { Int(shortcuts[i - 1].sooner) } else { 0 }
  min(ahead + gained, visit.leaves - visit.boarding - visit.opens)
}

spec fn freed_at(
  visits: [Visit],
  shortcuts: [Shortcut],
  first: Int,
  k: Lane,
  i: Int,
) -> (Int, Int) {
  decreases i + 1

  visit = visits.get(i) else return (0, 0)
  if lane_at(shortcuts, first, i) != k { return freed_at(visits, shortcuts, first, k, i - 1) }
  (max(Int(visit.seats), 0), max(Int(visit.wheelchairs), 0))
}

spec fn in_hand_at(visits: [Visit], shortcuts: [Shortcut], first: Int, k: Lane, i: Int) -> Int {
  decreases visits.size - i

  visit = visits.get(i) else return 0
  in_hand = in_hand_at(visits, shortcuts, first, k, i + 1)
  if lane_at(shortcuts, first, i) == k { return in_hand }
  slack = visits[min(i + 1, visits.size - 1)].latest - visit.leg - visit.boarding - visit.latest
  gained = if lane_at(shortcuts, first, i + 1) == k { Int(shortcuts[i + 1].slack) } else { slack }
  min(in_hand + gained, visit.closes - visit.latest)
}

spec fn is_driven(
  stage: Stage,
  visits: [Visit],
  shortcuts: [Shortcut],
  first: Int,
  i: Int,
) -> Bool {
  visit = visits.get(i) else return false
  stage.boarding == visit.boarding and every k in 0..lanes {
    stage.leaves[k] == visit.leaves - ahead_at(visits, shortcuts, first, k, i)
      and (stage.free_seats[k] - visit.free_seats, stage.free_spaces[k] - visit.free_spaces)
        == freed_at(visits, shortcuts, first, k, i)
      and (i == 0
        or stage.leg[k]
          == if lane_at(shortcuts, first, i - 1) == k {
            shortcuts[i - 1].leg
          } else {
            visits[i - 1].leg
          })
  }
}

spec fn is_worked_back(
  stage: Stage,
  visits: [Visit],
  shortcuts: [Shortcut],
  first: Int,
  i: Int,
) -> Bool {
  visit = visits.get(i) else return false
  every k in 0..lanes {
    stage.latest[k]
        == (if lane_at(shortcuts, first, i) == k {
          left_out
        } else {
          visit.latest + in_hand_at(visits, shortcuts, first, k, i)
        })
      and stage.hop[k]
        == if lane_at(shortcuts, first, i + 1) == k { shortcuts[i + 1].hop } else { 1 }
  }
}

spec fn keeps_forward(stage: Stage, was: Stage) -> Bool {
  stage == Stage { ..was, latest: stage.latest, hop: stage.hop }
}

pub spec fn Variants.is_filled(self, visits: [Visit], first: Int) -> Bool {
  visits.size <= @stages.size and visits.size <= @shortcuts.size and every i in 0..visits.size {
    is_driven(@stages[i], visits, @shortcuts[..visits.size], first, i)
      and is_worked_back(@stages[i], visits, @shortcuts[..visits.size], first, i)
  }
}
