// The jobs whose places each job tries to take, and the layout of a table for what that costs.
//
// A job's neighbors are itself, its rivals, and the jobs that have it as a rival. They're near it
// in time, so they lie in a few blocks. The table has a row for each of those blocks, with the
// costs of putting them in the job's route in its place.
import parallel
import ./blocks { Blocks, Group }
import ./route { Job }
import ./schedule { Schedule }
import ./travel { TravelTimes }
import ./variants { lanes }

// A job only tries the places of the jobs that are most like it. That keeps a round's work in
// proportion to the number of jobs, and a swap of two unlike jobs is seldom more than two inserts.
pub const rival_count = 32

// A job's rows are `first_row..end_row`, and the one for a block is `block + row_offset`.
pub data Span { first_row: u32, end_row: u32, row_offset: i32 }

pub type Rivals {
  per_job: Size,
  nearest: List<u32>,                // for each job, its rivals from the most like it to the least
  pub readonly spans: List<Span>,    // for each job
  pub readonly groups: List<Group>,  // for each row, the neighbors in it
}

pub fn Rivals.new(schedule: Schedule, blocks: Blocks, travel: TravelTimes) -> Rivals {
  job_count = schedule.jobs.size
  per_job = min(rival_count, max(job_count - 1, 0))
  var nearest = List.filled(job_count * per_job, u32(0))
  parallel.each_index(job_count, job => {
    find_nearest(schedule, job, travel, edit nearest.chunk(job, per_job))
  })

  var reach = List.filled_by(job_count, job => (job, job))
  each_neighbor(job_count, nearest, per_job, (job, other) => {
    reach[job] = (min(reach[job].0, other), max(reach[job].1, other))
  })

  var spans = List<Span>(), row_count = 0
  for (first, last) in reach {
    row_offset = row_count - first / lanes
    spans.push(Span {
      first_row: u32(row_count),
      end_row: u32(row_offset + last / lanes + 1),
      row_offset: i32(row_offset),
    })

    row_count = row_offset + last / lanes + 1
  }

  var members = List.filled(row_count, u32(0)), groups = List<Group>()
  each_neighbor(job_count, nearest, per_job, (job, other) => {
    members[spans[job].row_offset + other / lanes] |= u32(1) << (other % lanes)
  })

  for span in spans {
    for row in span.first_row..span.end_row {
      groups.push(blocks.group(Int(row) - span.row_offset, members[row]))
    }
  }

  Rivals { per_job, nearest, spans, groups }
}

pub inline fn Rivals.of(self, job: Size) -> [u32] { @nearest.chunk(job, @per_job) }

inline fn each_neighbor(job_count: Size, nearest: [u32], per_job: Size, visit: fn(Size, Size)) {
  for job in 0..job_count {
    visit(job, job)
    for rival in nearest.chunk(job, per_job) {
      visit(job, rival)
      visit(rival, job)
    }
  }
}

// Of equals, the one that was booked first comes first. The search goes outward in time, and stops
// where the time alone is too different.
fn find_nearest(schedule: Schedule, job: Size, travel: TravelTimes, edit nearest: [u32]) {
  jobs = schedule.jobs[..]

  // Each of these has a difference above a job's line order, and they're kept in order.
  var keys = [Int.max_value(); rival_count]
  for distance in 1..jobs.size {
    var is_in_reach = false
    for other in [job - distance, job + distance] {
      if other < 0 or other >= jobs.size { continue }
      if Int(jobs[other].opens - jobs[job].opens).abs() > keys[rival_count - 1] >> 32 { continue }
      is_in_reach = true
      key = (difference(jobs[job], jobs[other], travel) << 32) + schedule.line_order_of[other]
      if key < keys[rival_count - 1] { insert_in_order(edit keys, key) }
    }

    if not is_in_reach { break }
  }

  for i, edit rival in nearest { rival = schedule.in_line_order[u32.wrap(keys[i])] }
}

// The greatest key drops out.
inline fn insert_in_order(edit keys: [Int; rival_count], key: Int) {
  var at = rival_count - 1
  while at > 0 and keys[at - 1] > key {
    keys[at] = keys[at - 1]
    at -= 1
  }

  keys[at] = key
}

pub fn difference(a: Job, b: Job, travel: TravelTimes) -> Int {
  travel.between(a.from, b.from)
    + travel.between(a.to, b.to)
    + Int(a.opens - b.opens).abs()
    + Int(a.arrive_by - b.arrive_by).abs()
}
