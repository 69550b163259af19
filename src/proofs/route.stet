// Why a route's search finds the cheapest way that fits, and why its slack times stay right.
part of route

pub proof fn leg_is_read(visits: [Visit], job: Job, travel: TravelTimes, i: Int) {
  spec f = fitting_of(visits, job, travel)
  claim if 0 <= i < visits.size - 1 {
    f.leg(i) == leg_of(visits[i], visits[i + 1], job, travel)
      and if are_timed(visits, travel) { is_timed(visits[i], visits[i + 1], travel) }
  }
}

pub proof fn timed_is_orderly(visits: [Visit], job: Job, travel: TravelTimes) {
  spec f = fitting_of(visits, job, travel)
  claim if are_timed(visits, travel) and job.boarding >= 0 { f.is_orderly() }
  claim f.opens == job.opens and f.closes == job.closes and f.arrive_by == job.arrive_by
  claim f.boarding == job.boarding and f.direct == travel.minutes(job.from, job.to)

  if are_timed(visits, travel) {
    prove every i in 0..f.legs.size { f.is_orderly_at(i) } by {
      leg_is_orderly(visits, job, travel, i)
    }
  }
}

proof fn leg_is_orderly(visits: [Visit], job: Job, travel: TravelTimes, i: Int) {
  require are_timed(visits, travel) and 0 <= i < visits.size - 1
  claim fitting_of(visits, job, travel).is_orderly_at(i)

  leg_is_read(visits, job, travel, i)
  leg_is_read(visits, job, travel, i + 1)
  spec (here, next) = (visits[i].place, visits[i + 1].place)
  detours_save_no_time(travel, here, job.from, next)
  detours_save_no_time(travel, here, job.to, next)
  detours_save_no_time(travel, here, next, job.from)
  detours_save_no_time(travel, here, next, job.to)
  detours_save_no_time(travel, job.from, next, job.to)
}

// `best` is the cheapest of the ways that come before picking up on leg `i` and dropping off on
// `j`.
spec fn is_best_so_far(f: Fitting, best: Fit, i: Int, j: Int) -> Bool {
  (best.added == Int.max_value()
      or (f.fits(best.pickup_after, best.drop_after)
        and f.cost(best.pickup_after, best.drop_after) == best.added))
    and every a in 0..f.legs.size {
      every b in a..f.legs.size {
        if f.fits(a, b) and (a < i or (a == i and b < j)) { best.added <= f.cost(a, b) }
      }
    }
}

proof fn when_to_pass_over(f: Fitting, best: Fit, i: Int, j: Int) {
  spec is_known = f.is_orderly() and 0 <= i <= j < f.legs.size and is_best_so_far(f, best, i, j)
  claim if is_known
      and (f.leg(i).latest < f.opens + f.boarding
        or not f.leg(i).has_room
        or f.drops_at(i, j) > f.arrive_by) {
    is_best_so_far(f, best, i + 1, i + 1)
  }

  claim if is_known and f.picks_up_at(i) > f.closes {
    is_best_so_far(f, best, f.legs.size, f.legs.size)
  }

  if is_known {
    prove every b in j..f.legs.size {
      if f.fits(i, b) {
        f.leg(i).latest >= f.opens + f.boarding
          and f.leg(i).has_room
          and f.drops_at(i, j) <= f.arrive_by
      }
    } by {
      fitting.fit_boards_in_time(f, i, b)
      fitting.fit_passes(f, i, j, b)
    }

    prove every a in i..f.legs.size {
      every b in a..f.legs.size {
        if f.fits(a, b) { f.picks_up_at(i) <= f.closes }
      }
    } by {
      fitting.fit_boards_in_time(f, a, b)
      fitting.later_legs_are_later(f, i, a)
    }
  }
}

proof fn when_to_stop_carrying(f: Fitting, best: Fit, i: Int, j: Int) {
  spec is_known = f.is_orderly() and 0 <= i <= j < f.legs.size and is_best_so_far(f, best, i, j + 1)
  claim if is_known and (not f.is_aboard(i, j + 1) or f.detour(i) >= best.added) {
    is_best_so_far(f, best, i + 1, i + 1)
  }

  if is_known {
    prove every b in j + 1..f.legs.size {
      if f.fits(i, b) { f.is_aboard(i, j + 1) and f.detour(i) <= f.cost(i, b) }
    } by {
      fitting.fit_passes(f, i, j, b)
      fitting.fit_passes(f, i, j + 1, b)
    }
  }
}

proof fn best_of_all(f: Fitting, best: Fit) {
  claim if f.is_orderly() and is_best_so_far(f, best, f.legs.size, f.legs.size) {
    f.is_least(if best.added == Int.max_value() { none } else { best.added })
  }

  if f.is_orderly() {
    prove every a in 0..f.legs.size {
      every b in a..f.legs.size {
        if f.fits(a, b) { f.cost(a, b) < Int.max_value() }
      }
    } by {
      fitting.fit_boards_in_time(f, a, b)
    }
  }
}

spec fn follows_in_time(visit: Visit, next: Visit, travel: TravelTimes) -> Bool {
  has_leg(visit, next, travel) and has_leaves(visit, next) and has_latest(visit, next)
}

spec fn is_stale_only_within(visits: [Visit], first: Int, last: Int, travel: TravelTimes) -> Bool {
  1 <= first <= last < visits.size and every i in 0..visits.size - 1 {
    if i + 1 < first or i >= last { follows_in_time(visits[i], visits[i + 1], travel) }
  }
}

// The calls and the two ends are as they were, and so are the free seats outside `first..=last`.
spec fn is_refreshed(visits: [Visit], before: [Visit], first: Int, last: Int) -> Bool {
  visits.size == before.size and every i, visit in visits {
    is_same_call(visit, before[i])
      and (i >= first or visit.leaves == before[i].leaves)
      and (i < last or (visit.latest == before[i].latest and visit.leg == before[i].leg))
      and if first <= i <= last {
        i > 0 and has_load(visits[i - 1], visit)
      } else {
        has_same_room(visit, before[i])
      }
  }
}

pub spec fn has_same_room(a: Visit, b: Visit) -> Bool {
  a.free_seats == b.free_seats and a.free_spaces == b.free_spaces
}

// How far each of `refresh`'s three loops has got.
spec fn are_loaded_to(
  visits: [Visit],
  stale: [Visit],
  first: Int,
  i: Int,
  travel: TravelTimes,
) -> Bool {
  visits.size == stale.size and every j, visit in visits {
    is_same_call(visit, stale[j])
      and visit.leaves == stale[j].leaves
      and visit.latest == stale[j].latest
      and (if first <= j + 1 < i {
        j + 1 < visits.size and has_leg(visit, visits[j + 1], travel)
      } else {
        visit.leg == stale[j].leg
      })
      and if first <= j < i {
        j > 0 and has_load(visits[j - 1], visit)
      } else {
        has_same_room(visit, stale[j])
      }
  }
}

spec fn are_driven_to(visits: [Visit], loaded: [Visit], first: Int, i: Int) -> Bool {
  visits.size == loaded.size and every j, visit in visits {
    visit == Visit { ..loaded[j], leaves: visit.leaves }
      and if first <= j < i {
        j > 0 and has_leaves(visits[j - 1], visit)
      } else {
        visit.leaves == loaded[j].leaves
      }
  }
}

spec fn are_worked_back_to(visits: [Visit], driven: [Visit], last: Int, i: Int) -> Bool {
  visits.size == driven.size and every j, visit in visits {
    visit == Visit { ..driven[j], latest: visit.latest }
      and if i <= j < last {
        j + 1 < visits.size and has_latest(visit, visits[j + 1])
      } else {
        visit.latest == driven[j].latest
      }
  }
}
