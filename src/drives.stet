// Travel times laid out for blocks of jobs: a row has the times between one place and every job of
// a block. Only the places that the day's routes can visit have rows. Those are called sites.
import parallel
import ./route { Job }
import ./travel { Place, TravelTimes, too_far }
import ./variants { lanes }

pub type Drive = i16 where 0 <= it <= too_far

// Times between one site and the two ends of each job.
pub data Drives { pickup: [Drive; lanes] = [0; lanes], drop: [Drive; lanes] = [0; lanes] }

// The same in half the memory, for a day on which no drive is over 255 minutes.
pub data ShortDrives { pickup: [u8; lanes] = [0; lanes], drop: [u8; lanes] = [0; lanes] }

pub trait Stored { widened(self) -> Drives }

pub Drives is Stored {
  inline fn widened(self) -> Drives { self }
}

pub ShortDrives is Stored {
  inline fn widened(self) -> Drives {
    var drives = Drives {}
    for k in 0..lanes { (drives.pickup[k], drives.drop[k]) = (@pickup[k], @drop[k]) }
    drives
  }
}

// One block's drives from each site, and to it. The second is empty if they're the same.
pub type Table<T> { pub readonly leaving: List<T>, different_arriving: List<T> }

pub inline fn Table.arriving(self) -> [T] {
  if @different_arriving.is_empty() { @leaving[..] } else { @different_arriving[..] }
}

// These have a table for each block.
pub type Tables = short(List<Table<ShortDrives>>) | long(List<Table<Drives>>)

pub fn Tables.new(jobs: [Job], sites: [Place], travel: TravelTimes) -> Tables {
  var longest = 0, is_two_way = true
  for a in sites {
    for b in sites {
      longest = max(longest, travel.between(a, b))
      is_two_way = is_two_way & (travel.between(a, b) == travel.between(b, a))
    }
  }

  if longest > u8.max_value() {
    return :long(tables_of(jobs, sites, travel, is_two_way, drives => drives))
  }

  :short(tables_of(jobs, sites, travel, is_two_way, drives => {
    var short = ShortDrives {}
    for k in 0..lanes {
      (short.pickup[k], short.drop[k]) = (u8(drives.pickup[k]), u8(drives.drop[k]))
    }

    short
  }))
}

fn tables_of<T: Plain>(
  jobs: [Job],
  sites: [Place],
  travel: TravelTimes,
  is_two_way: Bool,
  store: pure fn(Drives) -> T,
) -> List<Table<T>> {
  parallel.map(jobs.chunks(lanes).list(), block => Table {
    leaving: sites.map(site => store(Drives.of(block, end => travel.between(site, end)))),
    different_arriving: if is_two_way {
      List<T>()
    } else {
      sites.map(site => store(Drives.of(block, end => travel.between(end, site))))
    },
  })
}

inline fn Drives.of(jobs: [Job], minutes: fn(Place) -> Int) -> Drives {
  var drives = Drives {}
  for k, job in jobs {
    drives.pickup[k] = Drive(minutes(job.from))
    drives.drop[k] = Drive(minutes(job.to))
  }

  drives
}
