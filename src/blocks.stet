// A day's jobs in blocks of 32, laid out so that vector instructions can fit a whole block into a
// route at once. Each job has a lane of its block. Jobs are in order of time, so a block only has
// to be tried in a few of a route's gaps.
import masks
import cpu/simd512
import ./ripple { Period }
import ./route { Job }
import ./travel { Place, TravelTimes, minutes_in_day, too_far }
import ./variants { Lane, Stage, lanes }

// Extra minutes of driving. A route lasts a day at most, so a real cost is far below `no_fit`.
pub const no_fit = 8000
pub type Cost = i16 where -no_fit <= it <= no_fit
pub type Costs = [Cost; lanes]

// A time of day, or `too_late` in a lane whose job can't go on.
const too_late = 4500
type Time = i16 where -1 <= it <= too_late

type Drive = i16 where 0 <= it <= too_far

// Times between one place and the two ends of each job in a block.
type Drives { pickup: [Drive; lanes] = [0; lanes], drop: [Drive; lanes] = [0; lanes] }

// A lane with no job, or with one that no car could take, closes before the day begins.
type Block {
  opens: [Drive; lanes] = [0; lanes],
  arrive_by: [Drive; lanes] = [0; lanes],
  boarding: [Drive; lanes] = [0; lanes],
  direct: [Drive; lanes] = [0; lanes],
  closes: [Time; lanes] = [-1; lanes],
  seats: [u16; lanes] = [0; lanes],
  wheelchairs: [u16; lanes] = [0; lanes],
}

// Some of a block's jobs, with a bit of `members` for each. None of them is aboard before
// `first_boarded`, picked up after `last_pickup`, or dropped off after `last_drop`.
pub data Group { block: u32, members: u32, first_boarded: Time, last_pickup: Time, last_drop: Time }

pub inline fn Group.overlaps(self, period: Period) -> Bool {
  (@first_boarded <= period.until) & (@last_drop >= period.from)
}

pub type Blocks {
  blocks: List<Block>,
  pub readonly wholes: List<Group>,  // for each block, all its jobs

  // The places that the day's routes can visit are called sites, and have numbers of their own.
  pub readonly site_of: List<u32>,
  site_count: u32,

  // For each block, and then each site, the drives from the site. The drives to each site start at
  // `arriving`, which is 0 if every journey takes as long each way.
  drives: List<Drives>,
  arriving: Size,
}

pub fn Blocks.new(jobs: [Job], homes: [Place], travel: TravelTimes) -> Blocks {
  var places = Set.of(homes)
  for job in jobs { places.extend([job.from, job.to]) }
  sites = places.keys()
  var site_of = List.filled(travel.place_count, u32.max_value())
  for site, place in sites { site_of[place] = u32(site) }

  blocks = jobs.chunks(lanes).map(group => Block.of(group, travel))
  is_two_way = sites.all(a => sites.all(b => travel.between(a, b) == travel.between(b, a)))
  arriving = if is_two_way { 0 } else { blocks.size * sites.size }
  var drives = List.filled(arriving + blocks.size * sites.size, Drives {})
  drives.parallel_chunks(max(sites.size, 1), (start, edit of_block) => {
    group = jobs.chunk_up_to(start / sites.size % blocks.size, lanes)
    for site, place in sites {
      of_block[site] = if start < arriving {
        Drives.of(group, end => travel.between(place, end))
      } else {
        Drives.of(group, end => travel.between(end, place))
      }
    }
  })

  wholes = List.filled_by(blocks.size, i => blocks[i].group(i, u32.max_value()))
  Blocks { blocks, wholes, site_of, site_count: u32(sites.size), drives, arriving }
}

pub fn Blocks.count(self) -> Size { @blocks.size }

pub fn Blocks.group(self, block: Size, members: u32) -> Group {
  @blocks[block].group(block, members)
}

// Returns what `Route.best_fit` would add for each job of a group, in one variant of a route. Other
// lanes get `no_fit`. `first` is the first gap that can have a pickup.
pub simd fn Blocks.costs(self, group: Group, stages: [Stage], lane: Lane, first: Size) -> Costs {
  simd512.enable()
  block = @blocks[group.block]
  leaving = @drives.chunk(group.block, @site_count)
  arriving = @drives[@arriving..].chunk(group.block, @site_count)
  var best: Costs = [no_fit; lanes], closes = block.closes
  for k in 0..lanes {
    closes[k] = if (group.members >> k) & 1 != 0 { closes[k] } else { -1 }
  }

  var i = first
  while i + 1 < stages.size and stages[i].leaves[lane] <= group.last_pickup {
    here = stages[i]
    i += here.hop[lane]
    next = stages[i]

    // Pick up between these two visits, and either drop off at once or carry on to the next.
    from_here = leaving[here.site]
    to_next = arriving[next.site]
    var leaves: [Time; lanes] = [0; lanes], detour: Costs = [0; lanes]
    for k in 0..lanes {
      starts = max(here.leaves[lane] + from_here.pickup[k], block.opens[k])
      can_board = (starts <= closes[k]) & block.has_room(k, here, lane)
      boarded = starts + block.boarding[k]
      onward = block.direct[k] + to_next.drop[k]
      added = from_here.pickup[k] - next.leg[lane]
      fits = can_board & (boarded + onward + block.boarding[k] <= next.latest[lane])
      best[k] = if fits { min(best[k], added + onward) } else { best[k] }

      arrives = boarded + to_next.pickup[k]
      detour[k] = added + to_next.pickup[k]
      goes_on = can_board & (arrives <= next.latest[lane]) & (detour[k] < best[k])
      leaves[k] = if goes_on { arrives + next.boarding } else { too_late }
    }

    var j = i
    while j + 1 < stages.size and masks.bitmask_x32(k => leaves[k] <= block.arrive_by[k]) != 0 {
      last = stages[j]
      j += last.hop[lane]
      after = stages[j]
      from_last = leaving[last.site]
      to_after = arriving[after.site]
      for k in 0..lanes {
        left = max(leaves[k], last.leaves[lane])
        drops = left + from_last.drop[k]
        in_time = (drops <= block.arrive_by[k]) & block.has_room(k, last, lane)
        fits = in_time & (drops + block.boarding[k] + to_after.drop[k] <= after.latest[lane])
        added = detour[k] + from_last.drop[k] + to_after.drop[k] - after.leg[lane]
        best[k] = if fits { min(best[k], added) } else { best[k] }
        leaves[k] = if in_time { left + after.leg[lane] + after.boarding } else { too_late }
      }
    }
  }

  best
}

inline fn Block.has_room(self, job: Lane, stage: Stage, variant: Lane) -> Bool {
  (@seats[job] <= stage.free_seats[variant]) & (@wheelchairs[job] <= stage.free_spaces[variant])
}

fn Block.group(self, index: Size, members: u32) -> Group {
  var group = Group {
    block: u32(index),
    members,
    first_boarded: too_late,
    last_pickup: -1,
    last_drop: -1,
  }

  for k in 0..lanes {
    if (members >> k) & 1 == 0 or @closes[k] < 0 { continue }
    group.first_boarded = min(group.first_boarded, @opens[k] + @boarding[k])
    group.last_pickup = max(group.last_pickup, @closes[k])
    group.last_drop = max(group.last_drop, @arrive_by[k])
  }

  group
}

fn Block.of(jobs: [Job], travel: TravelTimes) -> Block {
  var block = Block {}
  for k, job in jobs {
    seats = u16.of(job.seats) else continue
    if job.closes < job.opens { continue }
    block.opens[k] = Drive(job.opens)
    block.closes[k] = Time(job.closes)
    block.arrive_by[k] = Drive(job.arrive_by)
    block.boarding[k] = Drive(job.boarding)
    block.direct[k] = Drive(travel.between(job.from, job.to))
    block.seats[k] = seats
    block.wheelchairs[k] = u16(job.wheelchairs)
  }

  block
}

inline fn Drives.of(jobs: [Job], minutes: fn(Place) -> Int) -> Drives {
  var drives = Drives {}
  for k, job in jobs {
    drives.pickup[k] = Drive(minutes(job.from))
    drives.drop[k] = Drive(minutes(job.to))
  }

  drives
}
