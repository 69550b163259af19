// A route's slack times as they'd be without each of its jobs. Each of those variants has a lane,
// so vector instructions work out 32 of them in one pass along the route.
part proofs/variants

import cpu/simd512
import ./route { Time, Visit, are_timed, is_rider, is_without }
import ./travel { Place, TravelTimes, minutes_in_day }

pub const lanes = 32
pub type Lane = Int where 0 <= it < lanes

// The last lane always has the whole route.
pub const whole_route = lanes - 1

// What a visit's `latest` is in the variant that leaves it out.
const left_out = 2 * minutes_in_day + 1

pub type Earlier = i16 where -minutes_in_day <= it <= minutes_in_day
pub type Later = i16 where 0 <= it <= left_out

// One visit, in every variant.
pub data Stage {
  leaves: [Earlier; lanes] = [0; lanes],
  latest: [Later; lanes] = [0; lanes],
  leg: [Time; lanes] = [0; lanes],  // the drive to this visit
  hop: [u16; lanes] = [0; lanes],   // how many stages on the next visit is
  free_seats: [u16; lanes] = [0; lanes],
  free_spaces: [u16; lanes] = [0; lanes],
  site: u32 = 0,
  boarding: Time = 0,
}

// Lane `lane` of the stages has these visits' places, times and room.
pub spec fn show(stages: [Stage], lane: Lane, visits: [Visit], sites: [Place]) -> Bool {
  opaque
  skipped = skipped_in(stages, lane)
  is_linked(stages, lane)
    and skipped.leg_count(stages.size) == visits.size - 1
    and (every stage in stages { stage.site < sites.size })
    and every m in 0..visits.size {
      shows_visit(stages, lane, skipped.stage(m), visits, m, sites)
    }
}

pub spec fn shows_visit(
  stages: [Stage],
  lane: Lane,
  at: Int,
  visits: [Visit],
  m: Int,
  sites: [Place],
) -> Bool {
  stage = stages.get(at) else return false
  visit = visits.get(m) else return false
  sites.get(stage.site) == visit.place
    and stage.leaves[lane] == visit.leaves
    and stage.latest[lane] == visit.latest
    and stage.boarding == visit.boarding
    and stage.free_seats[lane] == visit.free_seats
    and stage.free_spaces[lane] == visit.free_spaces
    and (m == 0 or stage.leg[lane] == visits[m - 1].leg)
}

pub inline fn Stage.is_left_out(self, lane: Lane) -> Bool { @latest[lane] == left_out }

// A job of the route, and the driving that's saved by taking it out.
pub data Rider { job: u32, saving: i16 }

// What comes of driving past a visit, and past its partner too if that's next to it.
data Shortcut {
  rider: u32 = u32.max_value(),
  leg: Time = 0,
  sooner: Time = 0,  // how much sooner the car gets to the visit after
  slack: Time = 0,   // how much the visit before could be later than its `latest`
  hop: u16 = 1,
}

pub type Variants {
  pub readonly riders: List<Rider> = [],
  rider_of: List<u32>,  // for each of the day's jobs that's in this route

  // These only grow, so they can have spare items.
  shortcuts: List<Shortcut> = [],
  stages: List<Stage> = [],
}
  claim @shortcuts.size == @stages.size
  claim if @shortcuts.first() is some(home) { home.rider == u32.max_value() }

pub fn Variants.new(job_count: Size) -> Variants {
  Variants { rider_of: List.filled(job_count, 0) }
}

// Starts on a route, and lists its riders.
pub fn Variants.start(
  edit self,
  visits: [Visit],
  job_of: [u32],
  site_of: [u32],
  travel: TravelTimes,
) {
  claim @is_started(visits, site_of, travel)
  claim if are_paired(visits, job_of) { @has_riders_of(visits, job_of) }

  if @stages.size < visits.size {
    @stages.grow_to(visits.size, Stage {})
    @shortcuts.grow_to(visits.size, Shortcut {})
  }

  @riders.clear()
  for i, visit in visits { @stages[i].site = site_of[visit.place] }
  @shortcuts[visits.size - 1] = Shortcut {}
  for i in 1..visits.size - 1 {
    invariant if are_paired(visits, job_of) {
      lists_riders(@riders, @rider_of, @shortcuts, visits, job_of, i)
    }

    job = job_of[visits[i].ride]
    if visits[i].action is :pick_up {
      @rider_of[job] = u32(@riders.size)
      @riders.push(Rider { job, saving: 0 })
    }

    follows_partner = visits[i - 1].ride == visits[i].ride
    leads_partner = visits[i + 1].ride == visits[i].ride
    before = visits[i - 1 - Int(follows_partner)]
    last = visits[i + Int(leads_partner)]
    after = visits[i + 1 + Int(leads_partner)]
    leg = Time(travel.between(before.place, after.place))
    @shortcuts[i] = Shortcut {
      rider: @rider_of[job],
      leg,
      sooner: last.leaves + last.leg - (before.leaves + leg),
      slack: after.latest - leg - before.boarding - before.latest,
      hop: 2 + u16(follows_partner | leads_partner),
    }

    @riders[@rider_of[job]].saving += visits[i].leg + (before.leg - leg) * i16(not follows_partner)
  }
}

// Works out the stages for the route that was started. Lane k leaves out the rider `first + k`.
pub fn Variants.fill(edit self, visits: [Visit], first: Size) {
  claim @riders == old @riders and @shortcuts == old @shortcuts and @rider_of == old @rider_of
  claim every i in 0..visits.size { @stages.get(i)?.site == (old @stages).get(i)?.site }
  claim @is_filled(visits, first)

  drive_forward(edit @stages[..visits.size], visits, @shortcuts[..visits.size], first)
  work_back(edit @stages[..visits.size], visits, @shortcuts[..visits.size], first)
}

// What `start` and then `fill` leave, for a route whose slack times are right.
pub spec fn Variants.are_for(
  self,
  visits: [Visit],
  first: Int,
  site_of: [u32],
  sites: [Place],
  travel: TravelTimes,
) -> Bool {
  are_timed(visits, travel)
    and @is_started(visits, site_of, travel)
    and @is_filled(visits, first)
    and every visit in visits {
      site_of.get(visit.place) is some(site) and sites.get(site) == visit.place
    }
}

pub proof fn Variants.last_lane_is_whole(
  self,
  visits: [Visit],
  first: Int,
  site_of: [u32],
  sites: [Place],
  travel: TravelTimes,
) {
  require @are_for(visits, first, site_of, sites, travel)
  claim show(@stages[..visits.size], whole_route, visits, sites)

  whole_is_shown(@stages[..visits.size], visits, @shortcuts[..visits.size], first, sites, travel)
}

// Each other lane is the route as `Route.remove` would leave it without that lane's rider.
pub proof fn Variants.lane_is_without(
  self,
  visits: [Visit],
  first: Size,
  lane: Lane,
  pickup: Int,
  drop: Int,
  shorter: [Visit],
  job_of: [u32],
  site_of: [u32],
  sites: [Place],
  travel: TravelTimes,
) {
  require @are_for(visits, first, site_of, sites, travel) and @has_riders_of(visits, job_of)
  require is_rider(visits, pickup, drop)
    and is_without(visits, pickup, drop, shorter)
    and are_timed(shorter, travel)
  require lane < whole_route and first + lane < min(@riders.size, u32.max_value())
  require every i in 1..visits.size - 1 {
    (job_of.get(visits[i].ride) == @riders[first + lane].job) == (i == pickup or i == drop)
  }

  claim show(@stages[..visits.size], lane, shorter, sites)

  spec variant = Variant {
    stages: @stages[..visits.size],
    visits,
    shortcuts: @shortcuts[..visits.size],
    first,
    lane,
    skipped: Skipped { pickup, drop },
  }

  variant.is_shown(shorter, sites, travel)
}

pub inline fn Variants.stages_of(self, visits: [Visit]) -> [Stage] { @stages[..visits.size] }

// Returns the lane that leaves out the shortcut's visit, or a number that isn't a lane.
inline fn Shortcut.lane(self, first: Size) -> u16 {
  if (first <= @rider) & (@rider < first + whole_route) { u16(@rider - first) } else { lanes }
}

// A variant is ahead of the whole route from where it takes a shortcut until the car has to wait.
simd fn drive_forward(edit stages: [Stage], visits: [Visit], shortcuts: [Shortcut], first: Size) {
  require visits.size == stages.size, shortcuts.size == stages.size
  claim every i in 0..stages.size {
    stages[i].site == (old stages)[i].site and is_driven(stages[i], visits, shortcuts, first, i)
  }

  simd512.enable()
  var ahead: [Time; lanes] = [0; lanes]
  var seats_freed = [u16(0); lanes], spaces_freed = [u16(0); lanes]
  var passed = Shortcut {}, passed_by: u16 = lanes, leg: Time = 0
  for i, visit in visits {
    invariant passed_by == lane_at(shortcuts, first, i - 1)
    invariant if i == 0 {
      leg == 0
    } else {
      passed == shortcuts[i - 1] and leg == visits[i - 1].leg
    }

    invariant every k in 0..lanes {
      ahead[k] == ahead_at(visits, shortcuts, first, k, i - 1)
        and (Int(seats_freed[k]), Int(spaces_freed[k]))
          == freed_at(visits, shortcuts, first, k, i - 1)
    }

    edit stage = stages[i]
    out = shortcuts[i].lane(first)
    can_be_early: Time = visit.leaves - visit.boarding - visit.opens
    seats = u16(max(visit.seats, 0))
    spaces = u16(max(visit.wheelchairs, 0))
    for k in 0..lanes {
      arrives_ahead = if u16(k) == passed_by { ahead[k] + passed.sooner } else { ahead[k] }
      ahead[k] = if u16(k) == out { ahead[k] } else { min(arrives_ahead, can_be_early) }
      seats_freed[k] = if u16(k) == out { seats } else { seats_freed[k] }
      spaces_freed[k] = if u16(k) == out { spaces } else { spaces_freed[k] }
    }

    for k in 0..lanes {
      invariant every done in 0..k {
        stage.leaves[done] == visit.leaves - ahead[done]
          and stage.leg[done] == if done == passed_by { passed.leg } else { leg }
      }

      stage.leaves[k] = visit.leaves - ahead[k]
      stage.leg[k] = if u16(k) == passed_by { passed.leg } else { leg }
    }

    for k in 0..lanes {
      invariant every done in 0..k {
        stage.free_seats[done] == visit.free_seats + seats_freed[done]
          and stage.free_spaces[done] == visit.free_spaces + spaces_freed[done]
      }

      stage.free_seats[k] = visit.free_seats + seats_freed[k]
      stage.free_spaces[k] = visit.free_spaces + spaces_freed[k]
    }

    stage.boarding = visit.boarding
    (passed, passed_by, leg) = (shortcuts[i], out, visit.leg)
  }
}

// A variant has time in hand from where it takes a shortcut back to a visit that's due anyway.
simd fn work_back(edit stages: [Stage], visits: [Visit], shortcuts: [Shortcut], first: Size) {
  require visits.size == stages.size, shortcuts.size == stages.size
  claim every i in 0..stages.size {
    keeps_forward(stages[i], (old stages)[i])
      and is_worked_back(stages[i], visits, shortcuts, first, i)
  }

  simd512.enable()
  var in_hand: [Time; lanes] = [0; lanes]
  var passed = Shortcut {}, passed_by: u16 = lanes, next_latest = visits[visits.size - 1].latest
  for i in reverse 0..visits.size {
    invariant every j in 0..stages.size { keeps_forward(stages[j], (old stages)[j]) }

    invariant passed_by == lane_at(shortcuts, first, i)
      and next_latest == visits[min(i, visits.size - 1)].latest
    invariant i == visits.size or passed == shortcuts[i]
    invariant every k in 0..lanes { in_hand[k] == in_hand_at(visits, shortcuts, first, k, i) }

    visit = visits[i]
    edit stage = stages[i]
    out = shortcuts[i].lane(first)
    slack: Time = next_latest - visit.leg - visit.boarding - visit.latest
    can_be_late: Time = visit.closes - visit.latest
    for k in 0..lanes {
      allowed = in_hand[k] + if u16(k) == passed_by { passed.slack } else { slack }
      in_hand[k] = if u16(k) == out { in_hand[k] } else { min(allowed, can_be_late) }
    }

    for k in 0..lanes {
      stage.latest[k] = if u16(k) == out { left_out } else { visit.latest + in_hand[k] }
      stage.hop[k] = if u16(k) == passed_by { passed.hop } else { 1 }
    }

    prove is_worked_back(stage, visits, shortcuts, first, i)
    (passed, passed_by, next_latest) = (shortcuts[i], out, visit.latest)
  }
}
