// What follows from a route's being orderly.
part of fitting

pub proof fn orderly_at(f: Fitting, i: Int) {
  claim if f.is_orderly() and 0 <= i < f.legs.size {
    f.is_orderly_at(i) and f.boarding >= 0 and 0 <= f.direct <= too_far
  }
}

// Times only get later along a route.
pub proof fn later_legs_are_later(f: Fitting, i: Int, j: Int) {
  require f.is_orderly() and 0 <= i <= j < f.legs.size
  decreases j - i
  claim f.leg(i).sets_off <= f.leg(j).sets_off and f.leg(i).latest <= f.leg(j).latest
  claim f.picks_up_at(i) <= f.picks_up_at(j)

  if i < j { later_legs_are_later(f, i, j - 1) }
}

// A way that fits is still open on each leg `m` that it passes.
pub proof fn fit_passes(f: Fitting, i: Int, m: Int, j: Int) {
  require f.is_orderly() and f.fits(i, j) and i <= m <= j
  decreases j - m
  claim f.is_aboard(i, m) and f.drops_at(i, m) <= f.arrive_by
  claim if m < j {
    f.arrives(i, m) <= f.leg(m).latest and f.detour(i) <= f.cost(i, j)
  }

  if m < j { fit_passes(f, i, m + 1, j) }
}

// No way that fits starts on a leg that's over before the party could be aboard.
pub proof fn fit_boards_in_time(f: Fitting, i: Int, j: Int) {
  require f.is_orderly() and f.fits(i, j)
  claim f.opens + f.boarding <= f.leg(i).latest
  claim f.leg(i).has_room and f.picks_up_at(i) <= f.closes and f.leg(i).sets_off <= f.closes
  claim f.cost(i, j) <= 4 * too_far
}
