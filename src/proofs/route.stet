// Why a route's search finds the cheapest way that fits, and why its slack times stay right.
part of route

pub proof fn leg_is_read(visits: [Visit], job: Job, travel: TravelTimes, i: Int) {
  spec f = fitting_of(visits, job, travel)
  claim if 0 <= i < visits.size - 1 {
    f.leg(i) == leg_of(visits[i], visits[i + 1], job, travel)
      and if are_timed(visits, travel) { is_timed(visits[i], visits[i + 1], travel) }
  }
}

pub proof fn timed_is_orderly(visits: [Visit], job: Job, travel: TravelTimes) {
  spec f = fitting_of(visits, job, travel)
  claim if are_timed(visits, travel) and job.boarding >= 0 { f.is_orderly() }
  claim f.opens == job.opens and f.closes == job.closes and f.arrive_by == job.arrive_by
  claim f.boarding == job.boarding and f.direct == travel.minutes(job.from, job.to)

  if are_timed(visits, travel) {
    prove every i in 0..f.legs.size { f.is_orderly_at(i) } by {
      leg_is_orderly(visits, job, travel, i)
    }
  }
}

proof fn leg_is_orderly(visits: [Visit], job: Job, travel: TravelTimes, i: Int) {
  require are_timed(visits, travel) and 0 <= i < visits.size - 1
  claim fitting_of(visits, job, travel).is_orderly_at(i)

  leg_is_read(visits, job, travel, i)
  leg_is_read(visits, job, travel, i + 1)
  spec (here, next) = (visits[i].place, visits[i + 1].place)
  detours_save_no_time(travel, here, job.from, next)
  detours_save_no_time(travel, here, job.to, next)
  detours_save_no_time(travel, here, next, job.from)
  detours_save_no_time(travel, here, next, job.to)
  detours_save_no_time(travel, job.from, next, job.to)
}

// `best` is the cheapest of the ways that come before picking up on leg `i` and dropping off on
// `j`.
spec fn is_best_so_far(f: Fitting, best: Fit, i: Int, j: Int) -> Bool {
  (best.added == Int.max_value()
      or (f.fits(best.pickup_after, best.drop_after)
        and f.cost(best.pickup_after, best.drop_after) == best.added))
    and every a in 0..f.legs.size {
      every b in a..f.legs.size {
        if f.fits(a, b) and (a < i or (a == i and b < j)) { best.added <= f.cost(a, b) }
      }
    }
}

proof fn when_to_pass_over(f: Fitting, best: Fit, i: Int, j: Int) {
  spec is_known = f.is_orderly() and 0 <= i <= j < f.legs.size and is_best_so_far(f, best, i, j)
  claim if is_known
      and (f.leg(i).latest < f.opens + f.boarding
        or not f.leg(i).has_room
        or f.drops_at(i, j) > f.arrive_by) {
    is_best_so_far(f, best, i + 1, i + 1)
  }

  claim if is_known and f.picks_up_at(i) > f.closes {
    is_best_so_far(f, best, f.legs.size, f.legs.size)
  }

  if is_known {
    prove every b in j..f.legs.size {
      if f.fits(i, b) {
        f.leg(i).latest >= f.opens + f.boarding
          and f.leg(i).has_room
          and f.drops_at(i, j) <= f.arrive_by
      }
    } by {
      fitting.fit_passes(f, i, j, b)
    }

    prove every a in i..f.legs.size {
      every b in a..f.legs.size {
        if f.fits(a, b) { f.picks_up_at(i) <= f.closes }
      }
    } by {
      fitting.fit_boards_in_time(f, a, b)
      fitting.later_legs_are_later(f, i, a)
    }
  }
}

proof fn when_to_stop_carrying(f: Fitting, best: Fit, i: Int, j: Int) {
  spec is_known = f.is_orderly() and 0 <= i <= j < f.legs.size and is_best_so_far(f, best, i, j + 1)
  claim if is_known and (not f.is_aboard(i, j + 1) or f.detour(i) >= best.added) {
    is_best_so_far(f, best, i + 1, i + 1)
  }

  if is_known {
    prove every b in j + 1..f.legs.size {
      if f.fits(i, b) { f.is_aboard(i, j + 1) and f.detour(i) <= f.cost(i, b) }
    } by {
      fitting.fit_passes(f, i, j + 1, b)
    }
  }
}

proof fn when_it_cannot_fit(f: Fitting, i: Int, m: Int, j: Int) {
  claim if f.is_orderly() and i <= m <= j and f.fits(i, j) { f.is_aboard(i, m) }
}

spec fn follows_in_time(visit: Visit, next: Visit, travel: TravelTimes) -> Bool {
  has_leg(visit, next, travel) and has_leaves(visit, next) and has_latest(visit, next)
}

spec fn is_stale_only_within(visits: [Visit], first: Int, last: Int, travel: TravelTimes) -> Bool {
  1 <= first <= last < visits.size and every i in 0..visits.size - 1 {
    if i + 1 < first or i >= last { follows_in_time(visits[i], visits[i + 1], travel) }
  }
}

// The calls and the two ends are as they were, and so are the free seats outside `first..=last`.
spec fn is_refreshed(visits: [Visit], before: [Visit], first: Int, last: Int) -> Bool {
  visits.size == before.size and every i, visit in visits {
    is_same_call(visit, before[i])
      and (i >= first or visit.leaves == before[i].leaves)
      and (i < last or (visit.latest == before[i].latest and visit.leg == before[i].leg))
      and if first <= i <= last {
        i > 0 and has_load(visits[i - 1], visit)
      } else {
        has_same_room(visit, before[i])
      }
  }
}

pub spec fn has_same_room(a: Visit, b: Visit) -> Bool {
  a.free_seats == b.free_seats and a.free_spaces == b.free_spaces
}

// How far each of `refresh`'s three loops has got.
spec fn are_loaded_to(
  visits: [Visit],
  stale: [Visit],
  first: Int,
  i: Int,
  travel: TravelTimes,
) -> Bool {
  visits.size == stale.size and every j, visit in visits {
    is_same_call(visit, stale[j])
      and visit.leaves == stale[j].leaves
      and visit.latest == stale[j].latest
      and (if first <= j + 1 < i {
        j + 1 < visits.size and has_leg(visit, visits[j + 1], travel)
      } else {
        visit.leg == stale[j].leg
      })
      and if first <= j < i {
        j > 0 and has_load(visits[j - 1], visit)
      } else {
        has_same_room(visit, stale[j])
      }
  }
}

spec fn are_driven_to(visits: [Visit], loaded: [Visit], first: Int, i: Int) -> Bool {
  visits.size == loaded.size and every j, visit in visits {
    visit == Visit { ..loaded[j], leaves: visit.leaves }
      and if first <= j < i {
        j > 0 and has_leaves(visits[j - 1], visit)
      } else {
        visit.leaves == loaded[j].leaves
      }
  }
}

spec fn are_worked_back_to(visits: [Visit], driven: [Visit], last: Int, i: Int) -> Bool {
  visits.size == driven.size and every j, visit in visits {
    visit == Visit { ..driven[j], latest: visit.latest }
      and if i <= j < last {
        j + 1 < visits.size and has_latest(visit, visits[j + 1])
      } else {
        visit.latest == driven[j].latest
      }
  }
}

// Starting each visit at these times would keep every promise.
spec fn is_timetable(visits: [Visit], times: [Int], travel: TravelTimes) -> Bool {
  times.size == visits.size and every i, visit in visits {
    visit.opens <= times[i] <= visit.closes
      and (i == 0
        or times[i - 1] + visits[i - 1].boarding + travel.minutes(visits[i - 1].place, visit.place)
          <= times[i])
  }
}

// Any timetable lies between the soonest times and the latest, so those can't cross.
proof fn timetable_shows_in_time(visits: [Visit], times: [Int], travel: TravelTimes) {
  require has_home_ends(visits) and is_timetable(visits, times, travel)
  require every i in 0..visits.size - 1 { follows(visits[i], visits[i + 1], travel) }
  claim are_timed(visits, travel)

  prove every i in 0..visits.size { visits[i].leaves <= times[i] + visits[i].boarding }
}

// The calls are those of `longer` without two, and only the legs that join the rest are stale.
spec fn is_cut_from(longer: [Visit], pickup: Int, drop: Int, cut: [Visit]) -> Bool {
  0 <= pickup < drop < longer.size and cut.size == longer.size - 2 and every m, visit in cut {
    visit == longer[if m < pickup { m } else if m + 1 < drop { m + 1 } else { m + 2 }]
  }
}

spec fn refreshes(
  stale: [Visit],
  fresh: [Visit],
  first: Int,
  last: Int,
  travel: TravelTimes,
) -> Bool {
  is_refreshed(fresh, stale, first, last)
    and if is_stale_only_within(stale, first, last, travel) {
      every i in 0..fresh.size - 1 { follows_in_time(fresh[i], fresh[i + 1], travel) }
    }
}

proof fn removal_is_in_time(
  before: [Visit],
  stale: [Visit],
  after: [Visit],
  pickup: Int,
  drop: Int,
  travel: TravelTimes,
) {
  require is_cut_from(before, pickup, drop, stale)
    and refreshes(stale, after, pickup, drop - 1, travel)

  spec is_sound = are_timed(before, travel) and is_rider(before, pickup, drop)
  claim if is_sound {
    are_timed(after, travel) and is_without(before, pickup, drop, after)
  }

  if is_sound {
    prove is_stale_only_within(stale, pickup, drop - 1, travel)
    prove every m in pickup - 1..drop - 1 {
      was = before[m + 1]
      after[m].free_seats == was.free_seats + before[pickup].seats
        and after[m].free_spaces == was.free_spaces + before[pickup].wheelchairs
    }

    prove is_without(before, pickup, drop, after)
    spec times = stale.map(visit => visit.leaves - visit.boarding)
    prove every m in 1..after.size {
      times[m - 1] + after[m - 1].boarding + travel.minutes(after[m - 1].place, after[m].place)
        <= times[m]
    } by {
      spec i = if m - 1 < pickup { m - 1 } else if m < drop { m } else { m + 1 }
      spec j = if m < pickup { m } else if m + 1 < drop { m + 1 } else { m + 2 }
      shortcut_is_sooner(before, travel, i, j)
    }

    prove every i, visit in before {
      visit.opens <= visit.leaves - visit.boarding <= visit.closes
    } by {
      visit_is_in_time(before, travel, i)
    }

    timetable_shows_in_time(after, times, travel)
  }
}

pub proof fn visit_is_in_time(visits: [Visit], travel: TravelTimes, i: Int) {
  require are_timed(visits, travel) and 0 <= i < visits.size
  claim has_home_ends(visits)
    and visits[i].opens
      <= visits[i].leaves - visits[i].boarding
      <= visits[i].latest
      <= visits[i].closes
  claim if i > 0 { is_timed(visits[i - 1], visits[i], travel) }
  claim if i + 1 < visits.size { is_timed(visits[i], visits[i + 1], travel) }
}

proof fn shortcut_is_sooner(visits: [Visit], travel: TravelTimes, i: Int, j: Int) {
  require are_timed(visits, travel) and 0 <= i < j < visits.size
  decreases j - i
  claim visits[i].leaves + travel.minutes(visits[i].place, visits[j].place)
    <= visits[j].leaves - visits[j].boarding

  if i + 1 < j {
    shortcut_is_sooner(visits, travel, i, j - 1)
    detours_save_no_time(travel, visits[i].place, visits[j - 1].place, visits[j].place)
  }
}

// When visit `m` could start, once the job has been put in with its pickup on leg `i` and its
// drop-off on `j`.
spec fn time_with_job(visits: [Visit], f: Fitting, i: Int, j: Int, m: Int) -> Int {
  if m <= i {
    return visits.get(m).map(visit => visit.leaves - visit.boarding) else 0
  }

  if m == i + 1 { return f.picks_up_at(i) }
  if m <= j + 1 { return f.goes_on(i, m - 2) - f.leg(m - 2).boarding }
  if m == j + 2 { return f.drops_at(i, j) }
  visits.get(m - 2).map(visit => Int(visit.latest)) else 0
}

spec fn is_job_added(before: [Visit], stale: [Visit], job: Job, i: Int, j: Int) -> Bool {
  is_cut_from(stale, i + 1, j + 2, before)
    and is_call_of(stale[i + 1], job, job.from, job.closes, 1)
    and is_call_of(stale[j + 2], job, job.to, job.arrive_by, -1)
}

spec fn is_call_of(visit: Visit, job: Job, place: Place, closes: Int, sign: Int) -> Bool {
  visit.place == place
    and visit.opens == job.opens
    and visit.closes == closes
    and visit.boarding == job.boarding
    and visit.seats == sign * job.seats
    and visit.wheelchairs == sign * job.wheelchairs
}

proof fn boards_after_opening(f: Fitting, i: Int, m: Int) {
  require f.is_orderly() and 0 <= i <= m < f.legs.size
  decreases m - i
  claim f.opens <= f.arrives(i, m) and f.opens <= f.drops_at(i, m)

  if i < m { boards_after_opening(f, i, m - 1) }
}

proof fn job_has_a_time(
  before: [Visit],
  stale: [Visit],
  job: Job,
  i: Int,
  j: Int,
  travel: TravelTimes,
  m: Int,
) {
  spec f = fitting_of(before, job, travel)

  require are_timed(before, travel)
    and job.is_sound(travel)
    and f.fits(i, j)
    and is_job_added(before, stale, job, i, j)
    and 0 <= m < stale.size

  spec time = time_with_job(before, f, i, j, m)
  claim stale[m].opens <= time <= stale[m].closes
  claim m == 0
    or time_with_job(before, f, i, j, m - 1)
        + stale[m - 1].boarding
        + travel.minutes(stale[m - 1].place, stale[m].place)
      <= time

  timed_is_orderly(before, job, travel)
  fitting.fit_boards_in_time(f, i, j)
  if m <= i {
    visit_is_in_time(before, travel, m)
    prove stale[m] == before[m] and (m == 0 or stale[m - 1] == before[m - 1])
  } else if m == i + 1 {
    leg_is_read(before, job, travel, i)
  } else if m <= j + 1 {
    leg_is_read(before, job, travel, m - 2)
    leg_is_read(before, job, travel, m - 3)
    visit_is_in_time(before, travel, m - 1)
    fitting.fit_passes(f, i, m - 2, j)
    prove stale[m] == before[m - 1] and (m == i + 2 or stale[m - 1] == before[m - 2])
  } else if m == j + 2 {
    leg_is_read(before, job, travel, j - 1)
    boards_after_opening(f, i, j)
  } else {
    visit_is_in_time(before, travel, m - 2)
  }
}

proof fn insert_is_in_time(
  before: [Visit],
  stale: [Visit],
  after: [Visit],
  job: Job,
  i: Int,
  j: Int,
  travel: TravelTimes,
) {
  spec f = fitting_of(before, job, travel)
  spec is_sound = are_timed(before, travel) and job.is_sound(travel) and f.fits(i, j)

  require if is_sound {
    is_job_added(before, stale, job, i, j) and refreshes(stale, after, i + 1, j + 3, travel)
  }

  claim if is_sound { are_timed(after, travel) }

  if is_sound {
    prove every m in 0..i + 1 { stale[m] == before[m] }
    prove every m in j + 3..stale.size { stale[m] == before[m - 2] }
    prove is_stale_only_within(stale, i + 1, j + 3, travel)
    prove every m in i + 1..j + 2 {
      after[m].free_seats == before[m - 1].free_seats - job.seats
        and after[m].free_spaces == before[m - 1].free_spaces - job.wheelchairs
    }

    prove has_same_room(after[j + 2], before[j]) and has_same_room(after[j + 3], before[j + 1])
    prove every m in 0..after.size - 1 { has_load(after[m], after[m + 1]) }
    spec times = range_list(0, stale.size).map(m => time_with_job(before, f, i, j, m))
    prove every m in 0..stale.size {
      stale[m].opens <= times[m] <= stale[m].closes
        and (m == 0
          or times[m - 1]
              + stale[m - 1].boarding
              + travel.minutes(stale[m - 1].place, stale[m].place)
            <= times[m])
    } by {
      job_has_a_time(before, stale, job, i, j, travel, m)
    }

    timetable_shows_in_time(after, times, travel)
  }
}
