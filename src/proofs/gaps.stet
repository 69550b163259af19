// What one lane does at each gap, and why a pass along the route finds its cheapest fit.
part of gaps

// One lane of a block.
pub spec data Party { opens: Int, closes: Int, arrive_by: Int, boarding: Int, direct: Int }

// One lane of `best`, `Aboard` and `Losses`.
pub spec data Progress {
  best: Int,
  leaves: Int = too_late,
  detour: Int = no_fit,
  least_lost: Int = no_fit,
  most_kept: Int = -1,
}

pub spec fn party_in(block: Block, closes: [Time; lanes], k: Lane) -> Party {
  Party {
    opens: block.opens[k],
    closes: closes[k],
    arrive_by: block.arrive_by[k],
    boarding: block.boarding[k],
    direct: block.direct[k],
  }
}

pub spec fn party_of(f: Fitting) -> Party {
  Party {
    opens: f.opens,
    closes: f.closes,
    arrive_by: f.arrive_by,
    boarding: f.boarding,
    direct: f.direct,
  }
}

pub spec fn progress_in(best: Costs, aboard: Aboard, losses: Losses, k: Lane) -> Progress {
  Progress {
    best: best[k],
    leaves: aboard.leaves[k],
    detour: aboard.detour[k],
    least_lost: losses.least_lost[k],
    most_kept: losses.most_kept[k],
  }
}

pub spec fn Gap.leg_in(self, block: Block, k: Lane) -> Leg {
  Leg {
    sets_off: @sets_off,
    minutes: @leg,
    has_room: block.seats[k] <= @free_seats and block.wheelchairs[k] <= @free_spaces,
    to_pickup: @from_here.pickup[k],
    to_drop: @from_here.drop[k],
    from_pickup: @to_next.pickup[k],
    from_drop: @to_next.drop[k],
    latest: @latest,
    boarding: @boarding,
    leaves: @leaves,
  }
}

// This has no losses yet, and only the way that starts on this leg.
pub spec fn picked_up(party: Party, leg: Leg, ceiling: Int, best: Int) -> Progress {
  starts = max(leg.sets_off + leg.to_pickup, party.opens)
  boards = leg.has_room and starts <= party.closes
  fits = boards and starts + 2 * party.boarding + party.direct + leg.from_drop <= leg.latest
  arrives = starts + party.boarding + leg.from_pickup
  detour = leg.to_pickup + leg.from_pickup - leg.minutes
  stays = boards and arrives <= leg.latest and detour < ceiling
  Progress {
    best: if fits {
      min(best, leg.to_pickup + party.direct + leg.from_drop - leg.minutes)
    } else {
      best
    },
    leaves: if stays { max(arrives + leg.boarding, leg.leaves) } else { too_late },
    detour,
  }
}

pub spec fn dropped_off(arrive_by: Int, boarding: Int, leg: Leg, p: Progress) -> Progress {
  stays = leg.has_room and p.leaves + leg.to_drop <= arrive_by
  fits = stays and p.leaves + leg.to_drop + boarding + leg.from_drop <= leg.latest
  Progress {
    ..p,
    best: if fits {
      min(p.best, p.detour + leg.to_drop + leg.from_drop - leg.minutes)
    } else {
      p.best
    },
    leaves: if stays { max(p.leaves + leg.minutes + leg.boarding, leg.leaves) } else { too_late },
  }
}

pub spec fn soonest_kept(p: Progress, leaves: Int, detour: Int) -> Progress {
  cheapest = min(p.detour, detour)
  kept = if leaves == p.leaves { cheapest } else if leaves < p.leaves { detour } else { p.detour }
  is_lost = leaves < too_late and p.leaves < too_late and cheapest < kept
  Progress {
    best: p.best,
    leaves: min(p.leaves, leaves),
    detour: kept,
    least_lost: if is_lost { min(p.least_lost, cheapest) } else { p.least_lost },
    most_kept: if is_lost { max(p.most_kept, kept) } else { p.most_kept },
  }
}

pub spec fn after_leg(party: Party, leg: Leg, ceiling: Int, p: Progress) -> Progress {
  dropped = dropped_off(party.arrive_by, party.boarding, leg, p)
  new = picked_up(party, leg, ceiling, dropped.best)
  soonest_kept(Progress { ..dropped, best: new.best }, new.leaves, new.detour)
}

// A job's `closes` leaves time for the journey, so the lanes don't test that again.
pub spec fn is_fair(f: Fitting) -> Bool {
  f.is_orderly()
    and f.closes + f.boarding + f.direct <= f.arrive_by <= too_far
    and every i in 0..f.legs.size { f.leg(i).latest + f.leg(i).boarding < too_late }
}

// This holds between passes. `best` is real, and no way that the ceiling keeps out could beat it.
pub spec fn is_capped(f: Fitting, ceiling: Int, best: Int) -> Bool {
  opaque
  (best == no_fit or f.has_fit(best)) and every i in 0..f.legs.size {
    every j in i + 1..f.legs.size {
      if f.fits(i, j) and f.detour(i) >= ceiling { best <= f.cost(i, j) }
    }
  }
}

// This holds as the car sets off on leg `m`.
pub spec fn is_on_course(f: Fitting, m: Int, ceiling: Int, p: Progress) -> Bool {
  opaque
  is_capped(f, ceiling, p.best)
    and (p.leaves == too_late or (p.leaves < too_late and any i in 0..m { is_way(f, i, m, p) }))
    and every i in 0..min(m, f.legs.size) {
      every j in i..f.legs.size {
        if f.fits(i, j) { is_covered(f, i, j, m, p) }
      }
    }
}

// The way that's kept is the one that starts on leg `i`.
spec fn is_way(f: Fitting, i: Int, m: Int, p: Progress) -> Bool {
  f.is_aboard(i, m - 1)
    and f.arrives(i, m - 1) <= f.leg(m - 1).latest
    and p.leaves == f.goes_on(i, m - 1)
    and p.detour == f.detour(i)
}

// A way that fits is beaten already, or is noted as lost, or the one that's kept is as good.
spec fn is_covered(f: Fitting, i: Int, j: Int, m: Int, p: Progress) -> Bool {
  p.best <= f.cost(i, j)
    or (i < j and p.least_lost <= f.detour(i) < p.most_kept)
    or (m <= j and p.leaves <= f.goes_on(i, m - 1) and p.detour <= f.detour(i))
}

// No pickup from leg `m` on would be in time.
pub spec fn is_past_pickups(f: Fitting, m: Int) -> Bool {
  m >= f.legs.size or f.leg(m).sets_off > f.closes
}

// No way that fits starts before leg `m`.
pub spec fn is_early_enough(f: Fitting, m: Int) -> Bool {
  0 <= m <= f.legs.size and (m == 0 or f.leg(m - 1).latest < f.opens + f.boarding)
}

pub spec fn is_answer(f: Fitting, cost: Int) -> Bool {
  opaque
  f.is_least(if cost == no_fit { none } else { cost })
}

pub proof fn trip_starts(f: Fitting, m: Int, ceiling: Int, best: Int) {
  require is_fair(f) and is_capped(f, ceiling, best) and is_early_enough(f, m)
  claim is_on_course(f, m, ceiling, Progress { best })

  prove every i in 0..m {
    every j in i..f.legs.size { not f.fits(i, j) }
  } by {
    if f.fits(i, j) { fitting.fit_boards_in_time(f, i, j) }
    fitting.later_legs_are_later(f, i, m - 1)
  }
}

proof fn way_goes_on(f: Fitting, m: Int, ceiling: Int, p: Progress, i: Int) {
  require is_fair(f)
    and 0 <= i < m < f.legs.size
    and is_capped(f, ceiling, p.best)
    and is_way(f, i, m, p)

  spec next = dropped_off(f.arrive_by, f.boarding, f.leg(m), p)
  claim is_capped(f, ceiling, next.best)
  claim next.leaves == too_late or (next.leaves < too_late and is_way(f, i, m + 1, next))
}

proof fn drop_off_is_real(f: Fitting, m: Int, ceiling: Int, p: Progress) {
  require is_fair(f) and 0 <= m < f.legs.size and is_on_course(f, m, ceiling, p)

  spec next = dropped_off(f.arrive_by, f.boarding, f.leg(m), p)
  claim is_capped(f, ceiling, next.best)
  claim next.leaves == too_late
    or (next.leaves < too_late and any i in 0..m { is_way(f, i, m + 1, next) })

  if range_list(0, m).first_where(i => is_way(f, i, m, p)) is some(i) {
    way_goes_on(f, m, ceiling, p, i)
  }
}

proof fn drop_off_covers(f: Fitting, m: Int, p: Progress, i: Int, j: Int) {
  require is_fair(f) and i < m < f.legs.size and f.fits(i, j) and is_covered(f, i, j, m, p)

  spec next = dropped_off(f.arrive_by, f.boarding, f.leg(m), p)
  claim is_covered(f, i, j, m + 1, next)
  claim if m < j { f.goes_on(i, m) < too_late }

  if m <= j { fitting.fit_passes(f, i, m, j) }
}

proof fn pick_up_covers(f: Fitting, m: Int, ceiling: Int, best: Int, j: Int) {
  require is_fair(f) and f.fits(m, j) and is_capped(f, ceiling, best)

  spec new = picked_up(party_of(f), f.leg(m), ceiling, best)
  claim new.best <= f.cost(m, j)
    or (m < j and new.leaves == f.goes_on(m, m) and new.leaves < too_late)

  fitting.fit_passes(f, m, m, j)
}

pub proof fn leg_is_done(f: Fitting, m: Int, ceiling: Int, p: Progress) {
  require is_fair(f) and 0 <= m < f.legs.size and is_on_course(f, m, ceiling, p)

  spec next = after_leg(party_of(f), f.leg(m), ceiling, p)
  claim is_on_course(f, m + 1, ceiling, next)

  spec dropped = dropped_off(f.arrive_by, f.boarding, f.leg(m), p)
  drop_off_is_real(f, m, ceiling, p)
  prove every i in 0..m + 1 {
    every j in i..f.legs.size {
      if f.fits(i, j) { is_covered(f, i, j, m + 1, next) }
    }
  } by {
    if i < m {
      drop_off_covers(f, m, p, i, j)
    } else {
      pick_up_covers(f, m, ceiling, dropped.best, j)
    }
  }
}

proof fn no_later_fit(f: Fitting, m: Int, i: Int, j: Int) {
  require is_fair(f) and 0 <= m and is_past_pickups(f, m) and f.fits(i, j)
  claim i < m

  fitting.fit_boards_in_time(f, i, j)
}

pub proof fn late_leg_is_done(f: Fitting, m: Int, ceiling: Int, p: Progress) {
  require is_fair(f)
    and 0 <= m < f.legs.size
    and is_on_course(f, m, ceiling, p)
    and is_past_pickups(f, m)

  spec next = dropped_off(f.arrive_by, f.boarding, f.leg(m), p)
  claim is_on_course(f, m + 1, ceiling, next) and is_past_pickups(f, m + 1)

  drop_off_is_real(f, m, ceiling, p)
  prove every i in 0..m + 1 {
    every j in i..f.legs.size {
      if f.fits(i, j) { is_covered(f, i, j, m + 1, next) }
    }
  } by {
    no_later_fit(f, m, i, j)
    drop_off_covers(f, m, p, i, j)
  }
}

// If no way that was lost could have won, `best` is the answer. If one could, the next pass may
// leave out the ways that are as dear as the one that pushed it out.
pub proof fn trip_ends(f: Fitting, m: Int, ceiling: Int, p: Progress) {
  require is_fair(f) and 0 <= m and is_on_course(f, m, ceiling, p) and is_past_pickups(f, m)
  require m >= f.legs.size or p.leaves > f.arrive_by or p.detour >= p.best
  claim if p.least_lost >= p.best { is_answer(f, p.best) }
  claim is_capped(f, min(p.most_kept, p.best), p.best)

  prove every i in 0..f.legs.size {
    every j in i..f.legs.size {
      if f.fits(i, j) {
        f.cost(i, j) < no_fit
          and (if i < j { f.detour(i) <= f.cost(i, j) })
          and (p.best <= f.cost(i, j) or (i < j and p.least_lost <= f.detour(i) < p.most_kept))
      }
    }
  } by {
    no_later_fit(f, m, i, j)
    if m <= j { fitting.fit_passes(f, i, m, j) }
  }
}
