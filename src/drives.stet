// Travel times laid out for blocks of jobs: a row has the times between one place and every job of
// a block. Only the places that the day's routes can visit have rows. Those are called sites.
import parallel
import ./route { Job }
import ./travel { Place, TravelTimes, too_far }
import ./variants { lanes }

pub type Drive = i16 where 0 <= it <= too_far

// Times between one site and the two ends of each job.
pub data Drives { pickup: [Drive; lanes] = [0; lanes], drop: [Drive; lanes] = [0; lanes] }

// The same in half the memory, for a day on which no drive is over 255 minutes.
pub data ShortDrives { pickup: [u8; lanes] = [0; lanes], drop: [u8; lanes] = [0; lanes] }

pub trait Stored {
  stored(drives: Drives) -> Self
  widened(self) -> Drives
}

pub Drives is Stored {
  inline fn stored(drives: Drives) -> Drives { drives }
  inline fn widened(self) -> Drives { self }
}

pub ShortDrives is Stored {
  inline fn stored(drives: Drives) -> ShortDrives {
    claim every k in 0..lanes {
      result.pickup[k] == drives.pickup[k] and result.drop[k] == drives.drop[k]
    }

    var short = ShortDrives {}
    for k in 0..lanes {
      (short.pickup[k], short.drop[k]) = (u8(drives.pickup[k]), u8(drives.drop[k]))
    }

    short
  }

  inline fn widened(self) -> Drives {
    claim every k in 0..lanes {
      result.pickup[k] == @pickup[k] and result.drop[k] == @drop[k]
    }

    var drives = Drives {}
    for k in 0..lanes { (drives.pickup[k], drives.drop[k]) = (@pickup[k], @drop[k]) }
    drives
  }
}

// One block's drives from each site, and to it. The second is empty if they're the same.
pub type Table<T> { pub readonly leaving: List<T>, different_arriving: List<T> }

pub inline fn Table.arriving(self) -> [T] {
  if @different_arriving.is_empty() { @leaving[..] } else { @different_arriving[..] }
}

// These have a table for each block.
pub type Tables = short(List<Table<ShortDrives>>) | long(List<Table<Drives>>)

// The drives are the travel times from the site to each of the jobs' ends, or else back to it.
pub spec fn is_row_of(
  drives: Drives,
  jobs: [Job],
  site: Place,
  travel: TravelTimes,
  is_leaving: Bool,
) -> Bool {
  jobs.size <= lanes and every k, job in jobs {
    if is_leaving {
      drives.pickup[k] == travel.minutes(site, job.from)
        and drives.drop[k] == travel.minutes(site, job.to)
    } else {
      drives.pickup[k] == travel.minutes(job.from, site)
        and drives.drop[k] == travel.minutes(job.to, site)
    }
  }
}

pub spec fn is_table_of<T: Stored>(
  table: Table<T>,
  sites: [Place],
  jobs: [Job],
  travel: TravelTimes,
) -> Bool {
  table.leaving.size == sites.size
    and table.arriving().size == sites.size
    and every i, site in sites {
      is_row_of(table.leaving[i].widened(), jobs, site, travel, true)
        and is_row_of(table.arriving()[i].widened(), jobs, site, travel, false)
    }
}

pub spec fn blocks_of(jobs: [Job]) -> List<List<Job>> {
  if jobs.size <= Size.max_items() { jobs.chunks(lanes).remaining() } else { [] }
}

pub spec fn are_tables_of<T: Stored>(
  tables: [Table<T>],
  sites: [Place],
  jobs: [Job],
  travel: TravelTimes,
) -> Bool {
  tables.size == blocks_of(jobs).size
    and every block, table in tables { is_table_of(table, sites, blocks_of(jobs)[block], travel) }
}

pub spec fn Tables.are_for(self, sites: [Place], jobs: [Job], travel: TravelTimes) -> Bool {
  match self {
    :short(tables) => are_tables_of(tables, sites, jobs, travel)
    :long(tables) => are_tables_of(tables, sites, jobs, travel)
  }
}

// Nothing is lost by keeping the drives in bytes, or by keeping them one way only.
pub fn Tables.new(jobs: [Job], sites: [Place], travel: TravelTimes) -> Tables {
  proved require every job in jobs { sites.has(job.from) and sites.has(job.to) }
  claim result.are_for(sites, jobs, travel)

  var longest = 0, is_two_way = true
  for i, a in sites {
    for j, b in sites {
      invariant if is_two_way {
        every done in sites[..i] { is_same_each_way(done, sites, travel) }
      }

      invariant if is_two_way { is_same_each_way(a, sites[..j], travel) }

      longest = max(longest, travel.between(a, b))
      is_two_way = is_two_way & (travel.between(a, b) == travel.between(b, a))
    }
  }

  if longest > u8.max_value() {
    return :long(tables_of<Drives>(jobs, sites, travel, is_two_way))
  }

  :short(tables_of<ShortDrives>(jobs, sites, travel, is_two_way))
}

spec fn is_same_each_way(place: Place, others: [Place], travel: TravelTimes) -> Bool {
  every other in others { travel.minutes(place, other) == travel.minutes(other, place) }
}

spec fn are_same_each_way(jobs: [Job], sites: [Place], travel: TravelTimes) -> Bool {
  every job in jobs {
    is_same_each_way(job.from, sites, travel) and is_same_each_way(job.to, sites, travel)
  }
}

fn tables_of<T: Stored + Plain>(
  jobs: [Job],
  sites: [Place],
  travel: TravelTimes,
  is_two_way: Bool,
) -> List<Table<T>> {
  proved require if is_two_way { are_same_each_way(jobs, sites, travel) }
  claim are_tables_of(result, sites, jobs, travel)

  parallel.map(jobs.chunks(lanes).list(), block => table_of<T>(block, sites, travel, is_two_way))
}

fn table_of<T: Stored + Plain>(
  jobs: [Job],
  sites: [Place],
  travel: TravelTimes,
  is_two_way: Bool,
) -> Table<T> {
  claim if jobs.size <= lanes and (not is_two_way or are_same_each_way(jobs, sites, travel)) {
    is_table_of(result, sites, jobs, travel)
  }

  Table {
    leaving: sites.map(site => row_of<T>(jobs, site, travel, is_leaving: true)),
    different_arriving: if is_two_way {
      List<T>()
    } else {
      sites.map(site => row_of<T>(jobs, site, travel, is_leaving: false))
    },
  }
}

inline fn row_of<T: Stored + Plain>(
  jobs: [Job],
  site: Place,
  travel: TravelTimes,
  is_leaving: Bool,
) -> T {
  claim is_row_of(result.widened(), jobs, site, travel, is_leaving)

  var drives = Drives {}
  for k, job in jobs {
    if is_leaving {
      drives.pickup[k] = Drive(travel.between(site, job.from))
      drives.drop[k] = Drive(travel.between(site, job.to))
    } else {
      drives.pickup[k] = Drive(travel.between(job.from, site))
      drives.drop[k] = Drive(travel.between(job.to, site))
    }
  }

  T.stored(drives)
}
