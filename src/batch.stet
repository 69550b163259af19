// The moves that one round applies together. Each was scored as if it were the only one, which
// stays true as long as no two of them touch the same driver.
import ./schedule { Drivers, Move, share_a_job }

pub data Entry { move: Move, drivers: Drivers }

pub type Batch { pub readonly entries: List<Entry>, is_busy: List<Bool>, is_moving: List<Bool> }
  claim every i in 0..@entries.size {
    every j in 0..i { not share_a_driver(@entries[i].drivers, @entries[j].drivers) }
  }
  claim every entry in @entries {
    every driver in entry.drivers { driver < @is_busy.size and @is_busy[driver] }
  }
  claim every driver, is_busy in @is_busy {
    if is_busy {
      any entry in @entries { entry.drivers.has(driver) }
    }
  }
  claim every job, is_moving in @is_moving {
    if is_moving {
      any entry in @entries { entry.move.is_for(job) }
    }
  }
  claim every i in 0..@entries.size {
    every j in 0..i { not share_a_job(@entries[i].move, @entries[j].move) }
  }
  claim every entry in @entries {
    @is_moving.get(entry.move.job) == true
      and if entry.move.home is some(home) { @is_moving.get(home.job) == true }
  }

spec fn share_a_driver(these: Drivers, those: Drivers) -> Bool {
  these.any(driver => those.has(driver))
}

pub fn Batch.new(driver_count: Size, job_count: Size) -> Batch {
  Batch {
    entries: [],
    is_busy: List.filled(driver_count, false),
    is_moving: List.filled(job_count, false),
  }
}

pub fn Batch.is_free(self, driver: Size) -> Bool { not @is_busy[driver] }

// Adds the move and returns true, unless one of its jobs or drivers is already taken.
pub fn Batch.try_add(edit self, move: Move, drivers: Drivers) -> Bool {
  claim result == every entry in old @entries {
    not share_a_job(entry.move, move) and not share_a_driver(drivers, entry.drivers)
  }

  claim @entries == if result { old @entries + [Entry { move, drivers }] } else { old @entries }

  if drivers.any(driver => @is_busy[driver]) { return false }
  home = move.home?.job else move.job
  if @is_moving[move.job] or @is_moving[home] { return false }
  for driver in drivers { @is_busy[driver] = true }
  @is_moving[move.job] = true
  @is_moving[home] = true
  @entries.push(Entry { move, drivers })
  true
}

test "a move is refused only if it shares a driver or its job with an earlier one" {
  (first, second) = (Move { score: 1, job: 0, to: 0 }, Move { score: 1, job: 1, to: 0 })
  var batch = Batch.new(5, 2)
  expect batch.try_add(first, [0, 1, 1, 1, 1])
  expect not batch.try_add(second, [2, 3, 3, 3, 1])
  expect not batch.try_add(first, [2, 3, 4, 4, 4])
  expect batch.is_free(2) and not batch.is_free(1)
  expect batch.try_add(second, [2, 3, 4, 4, 4])
}
