// A day's jobs in blocks of 32, laid out so that vector instructions can fit a whole block into a
// route at once. Each job has a lane of its block. Jobs are in order of time, so a block only has
// to be tried in a few of a route's gaps.
import masks
import cpu/simd512
import ./route { Job, Visit }
import ./travel { Place, TravelTimes, minutes_in_day, too_far }

pub const lanes = 32

// Extra minutes of driving. A route lasts a day at most, so a real cost is far below `no_fit`.
pub const no_fit = 8000
pub type Cost = i16 where -no_fit <= it <= no_fit
pub type Costs = [Cost; lanes]

// A time of day, or `too_late` in a lane whose job can't go on.
const too_late = 4000
type Time = i16 where -1 <= it <= too_late

type Drive = i16 where 0 <= it <= too_far

// Times between one place and the two ends of each job in a block.
type Drives { pickup: [Drive; lanes], drop: [Drive; lanes] }

// A lane with no job, or with one that no car could take, closes before the day begins.
type Block {
  opens: [Time; lanes] = [0; lanes],
  arrive_by: [Time; lanes] = [0; lanes],
  boarding: [Drive; lanes] = [0; lanes],
  direct: [Drive; lanes] = [0; lanes],
  closes: [Time; lanes] = [-1; lanes],
  seats: [u16; lanes] = [0; lanes],
  wheelchairs: [u16; lanes] = [0; lanes],

  // No pickup is over before `first_boarded`, or starts after `last_pickup`.
  first_boarded: Int = too_late,
  last_pickup: Int = -1,
}

pub type Blocks {
  blocks: List<Block>,
  place_count: Size,

  // For each block, and then each place, the drives from the place and the drives to it.
  leaving: List<Drives>,
  arriving: List<Drives>,
}

pub fn Blocks.new(jobs: [Job], travel: TravelTimes) -> Blocks {
  var blocks = List<Block>(), leaving = List<Drives>(), arriving = List<Drives>()
  for group in jobs.chunks(lanes) {
    blocks.push(Block.of(group, travel))
    for place in 0..travel.place_count {
      leaving.push(Drives.of(group, end => travel.between(Place(place), end)))
      arriving.push(Drives.of(group, end => travel.between(end, Place(place))))
    }
  }

  Blocks { blocks, place_count: travel.place_count, leaving, arriving }
}

pub fn Blocks.count(self) -> Size { @blocks.size }

// Returns what `Route.best_fit` would add for each job of a block, in a route with these visits.
pub simd fn Blocks.costs(self, index: Size, visits: [Visit]) -> Costs {
  simd512.enable()
  block = @blocks[index]
  leaving = @leaving.chunk(index, @place_count)
  arriving = @arriving.chunk(index, @place_count)
  var best: Costs = [no_fit; lanes]
  for i in 0..visits.size - 1 {
    here = visits[i]
    next = visits[i + 1]
    if next.latest < block.first_boarded { continue }
    if here.leaves > block.last_pickup { break }

    // Pick up between these two visits, and either drop off at once or carry on to the next.
    from_here = leaving[here.place]
    to_next = arriving[next.place]
    var leaves: [Time; lanes] = [0; lanes], detour: Costs = [0; lanes]
    for k in 0..lanes {
      starts = max(here.leaves + from_here.pickup[k], block.opens[k])
      can_board = (starts <= block.closes[k]) & block.has_room(k, here)
      boarded = starts + block.boarding[k]
      onward = block.direct[k] + to_next.drop[k]
      added = from_here.pickup[k] - here.leg
      fits = can_board & (boarded + onward + block.boarding[k] <= next.latest)
      best[k] = if fits { min(best[k], added + onward) } else { best[k] }

      arrives = boarded + to_next.pickup[k]
      detour[k] = added + to_next.pickup[k]
      goes_on = can_board & (arrives <= next.latest) & (detour[k] < best[k])
      leaves[k] = if goes_on { arrives + next.boarding } else { too_late }
    }

    for j in i + 1..visits.size - 1 {
      if masks.bitmask_x32(k => leaves[k] <= block.arrive_by[k]) == 0 { break }
      last = visits[j]
      after = visits[j + 1]
      from_last = leaving[last.place]
      to_after = arriving[after.place]
      for k in 0..lanes {
        left = max(leaves[k], last.leaves)
        drops = left + from_last.drop[k]
        in_time = (drops <= block.arrive_by[k]) & block.has_room(k, last)
        fits = in_time & (drops + block.boarding[k] + to_after.drop[k] <= after.latest)
        added = detour[k] + from_last.drop[k] + to_after.drop[k] - last.leg
        best[k] = if fits { min(best[k], added) } else { best[k] }
        leaves[k] = if in_time { left + last.leg + after.boarding } else { too_late }
      }
    }
  }

  best
}

inline fn Block.has_room(self, lane: masks.Lane32, visit: Visit) -> Bool {
  (@seats[lane] <= visit.free_seats) & (@wheelchairs[lane] <= visit.free_spaces)
}

fn Block.of(jobs: [Job], travel: TravelTimes) -> Block {
  var block = Block {}
  for k, job in jobs {
    seats = u16.of(job.seats) else continue
    if job.closes < job.opens { continue }
    block.opens[k] = Time(job.opens)
    block.closes[k] = Time(job.closes)
    block.arrive_by[k] = Time(job.arrive_by)
    block.boarding[k] = Drive(job.boarding)
    block.direct[k] = Drive(travel.between(job.from, job.to))
    block.seats[k] = seats
    block.wheelchairs[k] = u16(job.wheelchairs)
    block.first_boarded = min(block.first_boarded, job.opens + job.boarding)
    block.last_pickup = max(block.last_pickup, job.closes)
  }

  block
}

inline fn Drives.of(jobs: [Job], minutes: fn(Place) -> Int) -> Drives {
  var drives = Drives { pickup: [0; lanes], drop: [0; lanes] }
  for k, job in jobs {
    drives.pickup[k] = Drive(minutes(job.from))
    drives.drop[k] = Drive(minutes(job.to))
  }

  drives
}
