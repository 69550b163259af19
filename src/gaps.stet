// Picks up and drops off a block of jobs in one gap of a route, with a job in each lane.
part proofs/gaps

import masks
import ./blocks { Block, Costs, Time, no_fit }
import ./drives { Drives }
import ./fitting { Fitting, Leg }
import ./route
import ./travel { too_far }
import ./variants { Earlier, Lane, Later, lanes }

// The stretch from one visit to the next.
pub data Gap {
  from_here: Drives,
  to_next: Drives,
  sets_off: Earlier,
  free_seats: u16,
  free_spaces: u16,
  leg: route.Time,

  // These are the next visit's.
  latest: Later,
  boarding: route.Time,
  leaves: Earlier,
}

// These ranges are wide enough to show that no lane overflows.
const too_late = 7500
type Leaving = i16 where -too_late <= it <= too_late
type Detour = i16 where -1500 <= it <= no_fit

// One way for each job to have been picked up: when the car leaves the visit that it has got to,
// and the driving that the pickup added. A job that isn't aboard leaves `too_late`.
pub data Aboard {
  leaves: [Leaving; lanes] = [too_late; lanes],
  detour: [Detour; lanes] = [no_fit; lanes],
}

// The times that `keep_soonest` gave up a cheaper way for a dearer one.
pub data Losses { least_lost: Costs = [no_fit; lanes], most_kept: Costs = [-1; lanes] }

// Tries picking up and dropping off straight away. Returns those who can instead stay aboard past
// the next visit, with a detour of less than `ceiling`.
pub inline fn Gap.pick_up(
  self,
  block: Block,
  closes: [Time; lanes],
  ceiling: Costs,
  edit best: Costs,
) -> Aboard {
  claim every k in 0..lanes {
    progress_in(best, result, Losses {}, k)
      == picked_up(party_in(block, closes, k), @leg_in(block, k), ceiling[k], (old best)[k])
  }

  var aboard = Aboard {}
  for k in 0..lanes {
    starts = max(@sets_off + @from_here.pickup[k], block.opens[k])
    boards = @has_room(block, k) & (starts <= closes[k])
    boarded = starts + block.boarding[k]
    added = @from_here.pickup[k] + block.direct[k] + (@to_next.drop[k] - @leg)
    fits = boards & (boarded + block.direct[k] <= @drop_by(block, k))
    best[k] = if fits { min(best[k], added) } else { best[k] }

    arrives = boarded + @to_next.pickup[k]
    aboard.detour[k] = @from_here.pickup[k] + @to_next.pickup[k] - @leg
    stays = boards & (arrives <= @latest) & (aboard.detour[k] < ceiling[k])
    aboard.leaves[k] = if stays { max(arrives + @boarding, @leaves) } else { too_late }
  }

  aboard
}

// Tries dropping off those who are aboard, and then carries them past the next visit instead. That
// can't make it late, since their pickup was in time for the `latest` of an earlier one.
pub inline fn Gap.drop_off(self, block: Block, edit aboard: Aboard, edit best: Costs) {
  claim every k in 0..lanes {
    progress_in(best, aboard, Losses {}, k) == dropped_off(
      block.arrive_by[k],
      block.boarding[k],
      @leg_in(block, k),
      progress_in(old best, old aboard, Losses {}, k),
    )
  }

  for k in 0..lanes {
    drops = aboard.leaves[k] + @from_here.drop[k]
    stays = @has_room(block, k) & (drops <= block.arrive_by[k])
    added = aboard.detour[k] + @from_here.drop[k] + (@to_next.drop[k] - @leg)
    best[k] = if stays & (drops <= @drop_by(block, k)) { min(best[k], added) } else { best[k] }

    onward = aboard.leaves[k] + @leg + @boarding
    aboard.leaves[k] = if stays { max(onward, @leaves) } else { too_late }
  }
}

inline fn Gap.has_room(self, block: Block, k: Lane) -> Bool {
  (block.seats[k] <= @free_seats) & (block.wheelchairs[k] <= @free_spaces)
}

// The latest drop-off that leaves time to get to the next visit.
inline fn Gap.drop_by(self, block: Block, k: Lane) -> i16 {
  @latest - @to_next.drop[k] - block.boarding[k]
}

// Keeps whichever way leaves sooner, or if neither does, the cheaper.
pub inline fn Aboard.keep_soonest(edit self, other: Aboard, edit losses: Losses) {
  claim every k in 0..lanes {
    progress_in([0; lanes], self, losses, k) == soonest_kept(
      progress_in([0; lanes], old self, old losses, k),
      other.leaves[k],
      other.detour[k],
    )
  }

  for k in 0..lanes {
    cheapest = min(other.detour[k], @detour[k])
    soonest = if other.leaves[k] < @leaves[k] { other.detour[k] } else { @detour[k] }
    kept = if other.leaves[k] == @leaves[k] { cheapest } else { soonest }
    is_lost = (max(other.leaves[k], @leaves[k]) < too_late) & (cheapest < kept)
    losses.least_lost[k] = if is_lost {
      min(losses.least_lost[k], cheapest)
    } else {
      losses.least_lost[k]
    }

    losses.most_kept[k] = if is_lost { max(losses.most_kept[k], kept) } else { losses.most_kept[k] }
    @leaves[k] = min(other.leaves[k], @leaves[k])
    @detour[k] = kept
  }
}

// A drop-off can only add to a detour.
pub inline fn Aboard.might_beat(self, block: Block, best: Costs) -> Bool {
  claim result == any k in 0..lanes { @leaves[k] <= block.arrive_by[k] and @detour[k] < best[k] }

  masks.bitmask_x32(k => (@leaves[k] <= block.arrive_by[k]) & (@detour[k] < best[k])) != 0
}
