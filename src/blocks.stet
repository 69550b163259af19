// A day's jobs in blocks of 32, laid out so that vector instructions can fit a whole block into a
// route at once. Each job has a lane of its block. Jobs are in order of time, so a block only has
// to be tried in a few of a route's gaps.
import ./drives { Tables }
import ./route { Job }
import ./travel { Place, TravelTimes, too_far }
import ./variants { lanes }

// Extra minutes of driving. A route lasts a day at most, so a real cost is far below `no_fit`.
pub const no_fit = 8000
pub type Cost = i16 where -no_fit <= it <= no_fit
pub type Costs = [Cost; lanes]

// A time of day or a length of time, or -1 for a time before the day begins.
pub type Time = i16 where -1 <= it <= too_far

// These are a `Job`'s numbers. A lane with no job, or with one that no car could take, closes
// at -1.
pub data Block {
  opens: [Time; lanes] = [0; lanes],
  arrive_by: [Time; lanes] = [0; lanes],
  boarding: [Time; lanes] = [0; lanes],
  direct: [Time; lanes] = [0; lanes],
  closes: [Time; lanes] = [-1; lanes],
  seats: [u16; lanes] = [0; lanes],
  wheelchairs: [u16; lanes] = [0; lanes],
}

// Some of a block's jobs, with a bit of `members` for each. None of them is aboard before
// `first_boarded`, or picked up after `last_pickup`.
pub data Group { block: u32, members: u32, first_boarded: i16, last_pickup: Time }

pub type Blocks {
  pub readonly all: List<Block>,
  pub readonly wholes: List<Group>,  // for each block, all its jobs
  pub readonly drives: Tables,
  pub readonly site_of: List<u32>,  // for each place that's a site
}

pub fn Blocks.new(jobs: [Job], homes: [Place], travel: TravelTimes) -> Blocks {
  var places = Set.of(homes)
  for job in jobs { places.extend([job.from, job.to]) }
  sites = places.keys()
  var site_of = List.filled(travel.place_count, u32.max_value())
  for site, place in sites { site_of[place] = u32(site) }

  all = jobs.chunks(lanes).map(block => Block.of(block, travel))
  wholes = List.filled_by(all.size, i => all[i].group(i, u32.max_value()))
  Blocks { all, wholes, drives: Tables.new(jobs, sites, travel), site_of }
}

pub fn Blocks.count(self) -> Size { @all.size }

pub fn Blocks.group(self, block: Size, members: u32) -> Group { @all[block].group(block, members) }

fn Block.group(self, index: Size, members: u32) -> Group {
  var group = Group { block: u32(index), members, first_boarded: i16.max_value(), last_pickup: -1 }
  for k in 0..lanes {
    if (members >> k) & 1 == 0 or @closes[k] < 0 { continue }
    group.first_boarded = min(group.first_boarded, @opens[k] + @boarding[k])
    group.last_pickup = max(group.last_pickup, @closes[k])
  }

  group
}

fn Block.of(jobs: [Job], travel: TravelTimes) -> Block {
  var block = Block {}
  for k, job in jobs {
    seats = u16.of(job.seats) else continue
    if job.closes < job.opens { continue }
    block.opens[k] = Time(job.opens)
    block.closes[k] = Time(job.closes)
    block.arrive_by[k] = Time(job.arrive_by)
    block.boarding[k] = Time(job.boarding)
    block.direct[k] = Time(travel.between(job.from, job.to))
    block.seats[k] = seats
    block.wheelchairs[k] = u16(job.wheelchairs)
  }

  block
}
