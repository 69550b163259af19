// A day's jobs in blocks of 32, laid out so that vector instructions can fit a whole block into a
// route at once. Each job has a lane of its block. Jobs are in order of time, so a block only has
// to be tried in a few of a route's gaps.
import ./drives { Tables, blocks_of }
import ./route { Job }
import ./travel { Place, TravelTimes, too_far }
import ./variants { Lane, lanes }

// Extra minutes of driving. A route lasts a day at most, so a real cost is far below `no_fit`.
pub const no_fit = 8000
pub type Cost = i16 where -no_fit <= it <= no_fit
pub type Costs = [Cost; lanes]

// A time of day or a length of time, or -1 for a time before the day begins.
pub type Time = i16 where -1 <= it <= too_far

// These are a `Job`'s numbers. A lane with no job, or with one that no car could take, closes
// at -1.
pub data Block {
  opens: [Time; lanes] = [0; lanes],
  arrive_by: [Time; lanes] = [0; lanes],
  boarding: [Time; lanes] = [0; lanes],
  direct: [Time; lanes] = [0; lanes],
  closes: [Time; lanes] = [-1; lanes],
  seats: [u16; lanes] = [0; lanes],
  wheelchairs: [u16; lanes] = [0; lanes],
}

// Some of a block's jobs, with a bit of `members` for each. None of them is aboard before
// `first_boarded`, or picked up after `last_pickup`.
pub data Group { block: u32, members: u32, first_boarded: i16, last_pickup: Time }

pub type Blocks {
  pub readonly all: List<Block>,
  pub readonly wholes: List<Group>,  // for each block, all its jobs
  pub readonly drives: Tables,
  pub readonly sites: ProofOnly<List<Place>>,
  pub readonly site_of: List<u32>,  // for each place that's a site
}

// The lane has the job's numbers, unless no car could take it.
pub spec fn Block.holds(self, k: Lane, job: Job, travel: TravelTimes) -> Bool {
  if job.closes < job.opens or not 0 <= job.seats <= 65_535 {
    return @closes[k] == -1 and @opens[k] == 0
  }

  @opens[k] == job.opens
    and @closes[k] == job.closes
    and @arrive_by[k] == job.arrive_by
    and @boarding[k] == job.boarding
    and @direct[k] == travel.minutes(job.from, job.to)
    and @seats[k] == job.seats
    and @wheelchairs[k] == job.wheelchairs
}

pub spec fn Block.holds_all(self, jobs: [Job], travel: TravelTimes) -> Bool {
  every k in 0..lanes {
    if k < jobs.size { @holds(k, jobs[k], travel) } else { @closes[k] == -1 }
  }
}

// The group's times cover each of its members that a car could take.
pub spec fn Block.is_within(self, members: u32, first_boarded: Int, last_pickup: Int) -> Bool {
  every k in 0..lanes {
    if (members >> k) & 1 != 0 and @closes[k] >= 0 {
      first_boarded <= @opens[k] + @boarding[k] and @closes[k] <= last_pickup
    }
  }
}

pub fn Blocks.new(jobs: [Job], homes: [Place], travel: TravelTimes) -> Blocks {
  claim result.are_for(jobs, travel)
  claim every i, group in result.wholes {
    group.block == i and group.members == u32.max_value() and result.is_within(group)
  }

  claim every home in homes { result.has_site(home) }
  claim every job in jobs { result.has_site(job.from) and result.has_site(job.to) }

  var places = Set.of(homes)
  for i, job in jobs {
    invariant every home in homes { places.has(home) }
    invariant every done in jobs[..i] { places.has(done.from) and places.has(done.to) }

    places.extend([job.from, job.to])
  }

  sites = places.keys()
  var site_of = List.filled(travel.place_count, u32.max_value())
  for site, place in sites {
    invariant every done in sites[..site] {
      site_of.get(done) is some(at) and sites.get(at) == done
    }

    site_of[place] = u32(site)
  }

  all = jobs.chunks(lanes).map(block => Block.of(block, travel))
  wholes = List.filled_by(all.size, i => all[i].group(i, u32.max_value()))
  Blocks { all, wholes, drives: Tables.new(jobs, sites, travel), sites: proof_only(sites), site_of }
}

pub spec fn Blocks.are_for(self, jobs: [Job], travel: TravelTimes) -> Bool {
  @all.size == blocks_of(jobs).size
    and (every i, block in @all { block.holds_all(blocks_of(jobs)[i], travel) })
    and @drives.are_for(@sites, jobs, travel)
}

pub spec fn Blocks.is_within(self, group: Group) -> Bool {
  @all.get(group.block) is some(block)
    and block.is_within(group.members, group.first_boarded, group.last_pickup)
}

pub spec fn Blocks.has_site(self, place: Place) -> Bool {
  @site_of.get(place) is some(site) and @sites.get(site) == place
}

pub fn Blocks.count(self) -> Size { @all.size }

pub fn Blocks.group(self, block: Size, members: u32) -> Group {
  claim result.block == block and result.members == members and @is_within(result)

  @all[block].group(block, members)
}

fn Block.group(self, index: Size, members: u32) -> Group {
  claim result.block == index and result.members == members
  claim @is_within(members, result.first_boarded, result.last_pickup)

  var group = Group { block: u32(index), members, first_boarded: i16.max_value(), last_pickup: -1 }
  for k in 0..lanes {
    if (members >> k) & 1 == 0 or @closes[k] < 0 { continue }
    group.first_boarded = min(group.first_boarded, @opens[k] + @boarding[k])
    group.last_pickup = max(group.last_pickup, @closes[k])
  }

  group
}

fn Block.of(jobs: [Job], travel: TravelTimes) -> Block {
  claim result.holds_all(jobs, travel)

  var block = Block {}
  for k, job in jobs {
    seats = u16.of(job.seats) else continue
    if job.closes < job.opens { continue }
    block.opens[k] = Time(job.opens)
    block.closes[k] = Time(job.closes)
    block.arrive_by[k] = Time(job.arrive_by)
    block.boarding[k] = Time(job.boarding)
    block.direct[k] = Time(travel.between(job.from, job.to))
    block.seats[k] = seats
    block.wheelchairs[k] = u16(job.wheelchairs)
  }

  block
}
