// A day's jobs in blocks of 32, laid out so that vector instructions can fit a whole block into a
// route at once. Each job has a lane of its block. Jobs are in order of time, so a block only has
// to be tried in a few of a route's gaps.
import parallel
import ./route { Job }
import ./travel { Place, TravelTimes, too_far }
import ./variants { lanes }

// Extra minutes of driving. A route lasts a day at most, so a real cost is far below `no_fit`.
pub const no_fit = 8000
pub type Cost = i16 where -no_fit <= it <= no_fit
pub type Costs = [Cost; lanes]

// A time of day, with -1 for one before it begins, or a length of time.
pub type Time = i16 where -1 <= it <= too_far

// Times between one site and the two ends of each job in a block.
pub data Drives { pickup: [Time; lanes] = [0; lanes], drop: [Time; lanes] = [0; lanes] }

// A lane with no job, or with one that no car could take, closes before the day begins.
pub data Block {
  opens: [Time; lanes] = [0; lanes],
  arrive_by: [Time; lanes] = [0; lanes],
  boarding: [Time; lanes] = [0; lanes],
  direct: [Time; lanes] = [0; lanes],
  closes: [Time; lanes] = [-1; lanes],
  seats: [u16; lanes] = [0; lanes],
  wheelchairs: [u16; lanes] = [0; lanes],

  // The drives from each site, and those to it. The second is empty if they're the same.
  leaving: List<Drives> = [],
  arriving: List<Drives> = [],
}

// Some of a block's jobs, with a bit of `members` for each. None of them is aboard before
// `first_boarded`, or picked up after `last_pickup`.
pub data Group { block: u32, members: u32, first_boarded: i16, last_pickup: Time }

pub type Blocks {
  pub readonly all: List<Block>,
  pub readonly wholes: List<Group>,  // for each block, all its jobs

  // The places that the day's routes can visit are called sites, and have numbers of their own.
  pub readonly site_of: List<u32>,
}

pub fn Blocks.new(jobs: [Job], homes: [Place], travel: TravelTimes) -> Blocks {
  var places = Set.of(homes)
  for job in jobs { places.extend([job.from, job.to]) }
  sites = places.keys()
  var site_of = List.filled(travel.place_count, u32.max_value())
  for site, place in sites { site_of[place] = u32(site) }

  is_two_way = sites.all(a => sites.all(b => travel.between(a, b) == travel.between(b, a)))
  all = parallel.map(jobs.chunks(lanes).list(), group => {
    var block = Block.of(group, travel)
    block.leaving = sites.map(site => Drives.of(group, end => travel.between(site, end)))
    if not is_two_way {
      block.arriving = sites.map(site => Drives.of(group, end => travel.between(end, site)))
    }

    block
  })

  wholes = List.filled_by(all.size, i => all[i].group(i, u32.max_value()))
  Blocks { all, wholes, site_of }
}

pub fn Blocks.count(self) -> Size { @all.size }

pub fn Blocks.group(self, block: Size, members: u32) -> Group { @all[block].group(block, members) }

fn Block.group(self, index: Size, members: u32) -> Group {
  var group = Group { block: u32(index), members, first_boarded: i16.max_value(), last_pickup: -1 }
  for k in 0..lanes {
    if (members >> k) & 1 == 0 or @closes[k] < 0 { continue }
    group.first_boarded = min(group.first_boarded, @opens[k] + @boarding[k])
    group.last_pickup = max(group.last_pickup, @closes[k])
  }

  group
}

fn Block.of(jobs: [Job], travel: TravelTimes) -> Block {
  var block = Block {}
  for k, job in jobs {
    seats = u16.of(job.seats) else continue
    if job.closes < job.opens { continue }
    block.opens[k] = Time(job.opens)
    block.closes[k] = Time(job.closes)
    block.arrive_by[k] = Time(job.arrive_by)
    block.boarding[k] = Time(job.boarding)
    block.direct[k] = Time(travel.between(job.from, job.to))
    block.seats[k] = seats
    block.wheelchairs[k] = u16(job.wheelchairs)
  }

  block
}

inline fn Drives.of(jobs: [Job], minutes: fn(Place) -> Int) -> Drives {
  var drives = Drives {}
  for k, job in jobs {
    drives.pickup[k] = Time(minutes(job.from))
    drives.drop[k] = Time(minutes(job.to))
  }

  drives
}
