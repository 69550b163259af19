// Which stages a variant goes through, and why they have the times of the route without its rider.
part of variants

// The two visits that a variant leaves out. For the whole route, they're past its end.
pub spec data Skipped { pickup: Int, drop: Int }

pub spec fn skipped_in(stages: [Stage], lane: Lane) -> Skipped {
  opaque
  Skipped {
    pickup: stages.find_where(stage => stage.latest[lane] == left_out) else stages.size,
    drop: stages.find_last_where(stage => stage.latest[lane] == left_out) else stages.size + 1,
  }
}

// The stage of the variant's visit `m`.
pub spec fn Skipped.stage(self, m: Int) -> Int {
  if m < @pickup { m } else if m + 1 < @drop { m + 1 } else { m + 2 }
}

pub spec fn Skipped.visit(self, stage: Int) -> Int {
  if stage < @pickup { stage } else if stage < @drop { stage - 1 } else { stage - 2 }
}

pub spec fn Skipped.leg_count(self, stage_count: Int) -> Int {
  if @pickup < stage_count { stage_count - 3 } else { stage_count - 1 }
}

pub spec fn Skipped.fits_in(self, stage_count: Int) -> Bool {
  stage_count >= 2
    and (0 < @pickup < @drop < stage_count - 1
      or (@pickup == stage_count and @drop == stage_count + 1))
}

// The hops lead through every stage but the two that are left out.
pub spec fn is_linked(stages: [Stage], lane: Lane) -> Bool {
  opaque
  skipped = skipped_in(stages, lane)
  skipped.fits_in(stages.size)
    and (every i, stage in stages {
      (stage.latest[lane] == left_out) == (i == skipped.pickup or i == skipped.drop)
    })
    and every m in 0..skipped.leg_count(stages.size) {
      skipped.stage(m + 1) == skipped.stage(m) + stages[skipped.stage(m)].hop[lane]
    }
}

spec fn is_shortcut(shortcut: Shortcut, visits: [Visit], i: Int, travel: TravelTimes) -> Bool {
  if i < 1 or i >= visits.size - 1 { return false }
  first = if visits[i - 1].ride == visits[i].ride { i - 1 } else { i }
  last = if visits[i + 1].ride == visits[i].ride { i + 1 } else { i }
  before = visits.get(first - 1) else return false
  after = visits.get(last + 1) else return false
  shortcut.leg == travel.minutes(before.place, after.place)
    and shortcut.sooner == visits[last].leaves + visits[last].leg - before.leaves - shortcut.leg
    and shortcut.slack == after.latest - shortcut.leg - before.boarding - before.latest
    and shortcut.hop == if first == last { 2 } else { 3 }
}

pub spec fn Variants.is_started(
  self,
  visits: [Visit],
  site_of: [u32],
  travel: TravelTimes,
) -> Bool {
  0 < visits.size <= @stages.size
    and visits.size <= @shortcuts.size
    and @shortcuts[0].rider == u32.max_value()
    and @shortcuts[visits.size - 1].rider == u32.max_value()
    and (every i in 1..visits.size - 1 { is_shortcut(@shortcuts[i], visits, i, travel) })
    and every i, visit in visits { site_of.get(visit.place) == @stages[i].site }
}

spec fn job_at(visits: [Visit], job_of: [u32], i: Int) -> u32? {
  job_of.get((try visits.get(i)).ride)
}

// Each job is picked up once, before it's dropped off.
pub spec fn are_paired(visits: [Visit], job_of: [u32]) -> Bool {
  every i in 1..visits.size - 1 {
    (visits[i].action is :drop_off)
      == any j in 1..i { job_at(visits, job_of, j) == job_at(visits, job_of, i) }
  }
}

// Each job of the visits before `end` is listed once, and its visits' shortcuts say where.
spec fn lists_riders(
  riders: [Rider],
  rider_of: [u32],
  shortcuts: [Shortcut],
  visits: [Visit],
  job_of: [u32],
  end: Int,
) -> Bool {
  end <= shortcuts.size
    and (every i in 1..end {
      riders.get(shortcuts[i].rider) is some(rider) and job_at(visits, job_of, i) == rider.job
    })
    and every r, rider in riders {
      rider_of.get(rider.job) is some(listed)
        and listed == r
        and any i in 1..end { job_at(visits, job_of, i) == rider.job }
    }
}

pub spec fn Variants.has_riders_of(self, visits: [Visit], job_of: [u32]) -> Bool {
  lists_riders(@riders, @rider_of, @shortcuts, visits, job_of, visits.size - 1)
}

// These say what the two vector loops work out for lane `k`.
spec fn lane_at(shortcuts: [Shortcut], first: Int, i: Int) -> Int {
  shortcut = shortcuts.get(i) else return lanes
  if first <= shortcut.rider < first + whole_route { shortcut.rider - first } else { lanes }
}

spec fn ahead_at(visits: [Visit], shortcuts: [Shortcut], first: Int, k: Lane, i: Int) -> Int {
  decreases i + 1

  visit = visits.get(i) else return 0
  ahead = ahead_at(visits, shortcuts, first, k, i - 1)
  if lane_at(shortcuts, first, i) == k { return ahead }
  gained = if lane_at(shortcuts, first, i - 1) == k { Int(shortcuts[i - 1].sooner) } else { 0 }
  min(ahead + gained, visit.leaves - visit.boarding - visit.opens)
}

spec fn freed_at(
  visits: [Visit],
  shortcuts: [Shortcut],
  first: Int,
  k: Lane,
  i: Int,
) -> (Int, Int) {
  decreases i + 1

  visit = visits.get(i) else return (0, 0)
  if lane_at(shortcuts, first, i) != k { return freed_at(visits, shortcuts, first, k, i - 1) }
  (max(Int(visit.seats), 0), max(Int(visit.wheelchairs), 0))
}

spec fn in_hand_at(visits: [Visit], shortcuts: [Shortcut], first: Int, k: Lane, i: Int) -> Int {
  decreases visits.size - i

  visit = visits.get(i) else return 0
  in_hand = in_hand_at(visits, shortcuts, first, k, i + 1)
  if lane_at(shortcuts, first, i) == k { return in_hand }
  slack = visits[min(i + 1, visits.size - 1)].latest - visit.leg - visit.boarding - visit.latest
  gained = if lane_at(shortcuts, first, i + 1) == k { Int(shortcuts[i + 1].slack) } else { slack }
  min(in_hand + gained, visit.closes - visit.latest)
}

spec fn is_driven(
  stage: Stage,
  visits: [Visit],
  shortcuts: [Shortcut],
  first: Int,
  i: Int,
) -> Bool {
  visit = visits.get(i) else return false
  stage.boarding == visit.boarding and every k in 0..lanes {
    stage.leaves[k] == visit.leaves - ahead_at(visits, shortcuts, first, k, i)
      and (stage.free_seats[k] - visit.free_seats, stage.free_spaces[k] - visit.free_spaces)
        == freed_at(visits, shortcuts, first, k, i)
      and (i == 0
        or stage.leg[k]
          == if lane_at(shortcuts, first, i - 1) == k {
            shortcuts[i - 1].leg
          } else {
            visits[i - 1].leg
          })
  }
}

spec fn is_worked_back(
  stage: Stage,
  visits: [Visit],
  shortcuts: [Shortcut],
  first: Int,
  i: Int,
) -> Bool {
  visit = visits.get(i) else return false
  every k in 0..lanes {
    stage.latest[k]
        == (if lane_at(shortcuts, first, i) == k {
          left_out
        } else {
          visit.latest + in_hand_at(visits, shortcuts, first, k, i)
        })
      and stage.hop[k]
        == if lane_at(shortcuts, first, i + 1) == k { shortcuts[i + 1].hop } else { 1 }
  }
}

spec fn keeps_forward(stage: Stage, was: Stage) -> Bool {
  stage == Stage { ..was, latest: stage.latest, hop: stage.hop }
}

pub spec fn Variants.is_filled(self, visits: [Visit], first: Int) -> Bool {
  visits.size <= @stages.size and visits.size <= @shortcuts.size and every i in 0..visits.size {
    is_driven(@stages[i], visits, @shortcuts[..visits.size], first, i)
      and is_worked_back(@stages[i], visits, @shortcuts[..visits.size], first, i)
  }
}

spec fn are_worked_out(
  stages: [Stage],
  visits: [Visit],
  shortcuts: [Shortcut],
  first: Int,
  sites: [Place],
) -> Bool {
  stages.size == visits.size and shortcuts.size == visits.size and every i, stage in stages {
    is_driven(stage, visits, shortcuts, first, i)
      and is_worked_back(stage, visits, shortcuts, first, i)
      and sites.get(stage.site) == visits[i].place
  }
}

proof fn whole_is_never_ahead(
  visits: [Visit],
  shortcuts: [Shortcut],
  first: Int,
  travel: TravelTimes,
  i: Int,
) {
  require are_timed(visits, travel) and 0 <= i < visits.size
  decreases i
  claim ahead_at(visits, shortcuts, first, whole_route, i) == 0
    and freed_at(visits, shortcuts, first, whole_route, i) == (0, 0)

  if i > 0 {
    whole_is_never_ahead(visits, shortcuts, first, travel, i - 1)
  }
}

proof fn whole_has_none_in_hand(
  visits: [Visit],
  shortcuts: [Shortcut],
  first: Int,
  travel: TravelTimes,
  i: Int,
) {
  require are_timed(visits, travel) and 0 <= i < visits.size
  decreases visits.size - i
  claim in_hand_at(visits, shortcuts, first, whole_route, i) == 0

  if i + 1 < visits.size {
    whole_has_none_in_hand(visits, shortcuts, first, travel, i + 1)
  }
}

proof fn whole_is_shown(
  stages: [Stage],
  visits: [Visit],
  shortcuts: [Shortcut],
  first: Int,
  sites: [Place],
  travel: TravelTimes,
) {
  require are_timed(visits, travel) and are_worked_out(stages, visits, shortcuts, first, sites)
  claim show(stages, whole_route, visits, sites)

  prove every i in 0..visits.size {
    shows_visit(stages, whole_route, i, visits, i, sites) and stages[i].hop[whole_route] == 1
  } by {
    whole_is_never_ahead(visits, shortcuts, first, travel, i)
    whole_has_none_in_hand(visits, shortcuts, first, travel, i)
  }
}

// One lane that leaves out a rider.
spec data Variant {
  stages: List<Stage>,
  visits: List<Visit>,
  shortcuts: List<Shortcut>,
  first: Int,
  lane: Lane,
  skipped: Skipped,
}

spec fn Variant.is_for(self, shorter: [Visit], travel: TravelTimes) -> Bool {
  (pickup, drop) = (@skipped.pickup, @skipped.drop)
  are_timed(@visits, travel)
    and are_timed(shorter, travel)
    and is_rider(@visits, pickup, drop)
    and is_without(@visits, pickup, drop, shorter)
    and @shortcuts.size == @visits.size
    and is_shortcut(@shortcuts[pickup], @visits, pickup, travel)
    and is_shortcut(@shortcuts[drop], @visits, drop, travel)
    and every i in 0..@visits.size {
      (lane_at(@shortcuts, @first, i) == @lane) == (i == pickup or i == drop)
    }
}

spec fn Variant.ahead(self, i: Int) -> Int { ahead_at(@visits, @shortcuts, @first, @lane, i) }

spec fn Variant.in_hand(self, i: Int) -> Int { in_hand_at(@visits, @shortcuts, @first, @lane, i) }

// The variant's leg `m` is either one of the route's, or a shortcut past one or both of the visits.
proof fn Variant.crosses(self, shorter: [Visit], travel: TravelTimes, m: Int) {
  require @is_for(shorter, travel) and 0 <= m < shorter.size - 1

  spec (i, j) = (@skipped.stage(m), @skipped.stage(m + 1))
  claim route.is_same_call(shorter[m], @visits[i])
    and route.is_same_call(shorter[m + 1], @visits[j])
  claim lane_at(@shortcuts, @first, i) != @lane and lane_at(@shortcuts, @first, j) != @lane
  claim @ahead(j - 1) == @ahead(i) and @in_hand(i + 1) == @in_hand(j)
  claim if j == i + 1 {
    shorter[m].leg == @visits[i].leg
  } else {
    lane_at(@shortcuts, @first, i + 1) == @lane
      and lane_at(@shortcuts, @first, j - 1) == @lane
      and @shortcuts[j - 1].leg == shorter[m].leg
      and @shortcuts[j - 1].sooner
        == @visits[j - 1].leaves + @visits[j - 1].leg - @visits[i].leaves - shorter[m].leg
      and @shortcuts[i + 1].slack
        == @visits[j].latest - shorter[m].leg - @visits[i].boarding - @visits[i].latest
      and @shortcuts[i + 1].hop == j - i
  }

  route.visit_is_in_time(shorter, travel, m)
  route.visit_is_in_time(@visits, travel, i)
}

proof fn Variant.leaves_as(self, shorter: [Visit], travel: TravelTimes, m: Int) {
  require @is_for(shorter, travel) and 0 <= m < shorter.size
  decreases m

  spec i = @skipped.stage(m)
  claim @ahead(i) >= 0 and shorter[m].leaves == @visits[i].leaves - @ahead(i)

  route.visit_is_in_time(shorter, travel, m)
  route.visit_is_in_time(@visits, travel, i)
  if m > 0 {
    @leaves_as(shorter, travel, m - 1)
    @crosses(shorter, travel, m - 1)
  }
}

proof fn Variant.is_due_as(self, shorter: [Visit], travel: TravelTimes, m: Int) {
  require @is_for(shorter, travel) and 0 <= m < shorter.size
  decreases shorter.size - m

  spec i = @skipped.stage(m)
  claim shorter[m].latest == @visits[i].latest + @in_hand(i)

  route.visit_is_in_time(shorter, travel, m)
  if m + 1 < shorter.size {
    @is_due_as(shorter, travel, m + 1)
    @crosses(shorter, travel, m)
  }
}

proof fn Variant.frees(self, shorter: [Visit], travel: TravelTimes, i: Int) {
  require @is_for(shorter, travel) and 0 <= i < @visits.size
  decreases i

  spec rider = @visits[@skipped.pickup]
  claim freed_at(@visits, @shortcuts, @first, @lane, i)
    == if @skipped.pickup <= i < @skipped.drop {
      (Int(rider.seats), Int(rider.wheelchairs))
    } else {
      (0, 0)
    }

  if i > 0 { @frees(shorter, travel, i - 1) }
}

proof fn Variant.shows(self, shorter: [Visit], sites: [Place], travel: TravelTimes, m: Int) {
  require @is_for(shorter, travel)
    and are_worked_out(@stages, @visits, @shortcuts, @first, sites)
    and 0 <= m < shorter.size

  spec i = @skipped.stage(m)
  claim shows_visit(@stages, @lane, i, shorter, m, sites)
  claim m + 1 == shorter.size or @skipped.stage(m + 1) == i + @stages[i].hop[@lane]

  @leaves_as(shorter, travel, m)
  @is_due_as(shorter, travel, m)
  @frees(shorter, travel, i)
  if m > 0 { @crosses(shorter, travel, m - 1) }
}

proof fn Variant.is_shown(self, shorter: [Visit], sites: [Place], travel: TravelTimes) {
  require @is_for(shorter, travel) and are_worked_out(@stages, @visits, @shortcuts, @first, sites)
  claim show(@stages, @lane, shorter, sites)

  prove every m in 0..shorter.size {
    shows_visit(@stages, @lane, @skipped.stage(m), shorter, m, sites)
      and (m + 1 == shorter.size
        or @skipped.stage(m + 1) == @skipped.stage(m) + @stages[@skipped.stage(m)].hop[@lane])
  } by {
    @shows(shorter, sites, travel, m)
  }

  prove every i in 0..@stages.size {
    (@stages[i].latest[@lane] == left_out) == (i == @skipped.pickup or i == @skipped.drop)
  }
}
