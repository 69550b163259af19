// Finds each job's best move: into a route, or into a rival's place. Each block's jobs are scored
// together, and only read what's shared, so all the blocks can be scored at once.
part trip_offers

import masks
import cpu/simd512
import ./blocks { Cost, Costs, no_fit }
import ./nudges { Nudges }
import ./pairing
import ./rivals { rival_count }
import ./route { Job }
import ./schedule { Displaced, Move, RideHome, Schedule }
import ./scoring { Cheapest, Scores, Standing }
import ./travel { TravelTimes }
import ./variants { lanes }

// Placing one more ride is worth more than any saving in driving, and placing a wheelchair ride is
// worth more than all the others.
inline fn placing_score(job: Job) -> Int {
  if job.uses_wheelchair() { 1 << 40 } else { 1 << 20 }
}

// A job's moves are ranked for breaking ties. Rank 0 is to move by itself, and rank n is to take
// the place of its nth rival. So a rank needs enough bits to hold `rival_count`.
const rank_bits = rival_count.bit_width()
const last_rank = (1 << rank_bits) - 1

// The better of two moves has the greater merit. A move is only offered if it scores above 0.
inline fn merit(score: Int, rank: Int) -> Int { score * (last_rank + 1) + last_rank - rank }

// A job that some of a block's jobs have as a rival. `lanes` has a bit for each of those, and `row`
// has their costs in its place.
data Rivalry { rival: u32 = 0, row: u32 = 0, lanes: u32 = 0 }

// A job whose moves are being scored. `merit` is its best so far, less what it saves by leaving its
// route, which is the same for all of them.
data Mover { seed: u64 = 0, row_offset: i32 = 0, route: u32 = 0, merit: Int = 0 }

type OffersOfBlock {
  rivalries: List<Rivalry>,
  queue: List<Rivalry>,  // a ring, with room for every rivalry
  merits: [Int; lanes] = [0; lanes],
}

pub type Offers {
  blocks: List<OffersOfBlock>,

  // For each row of costs in a job's place, the rank of that move for each lane's job.
  ranks: List<[u8; lanes]>,
}

pub fn Offers.new(schedule: Schedule, scores: Scores) -> Offers {
  var blocks = List<OffersOfBlock>(), ranks = List.filled(scores.rivals.groups.size, [u8(0); lanes])
  for block in 0..schedule.jobs.size.ceil_div(lanes) {
    var wanted_by = Map<u32, u32>()
    for k in 0..min(lanes, schedule.jobs.size - block * lanes) {
      for i, rival in scores.rivals.of(block * lanes + k) {
        wanted_by.get_or_insert(rival, 0) |= u32(1) << k
        ranks[scores.rivals.spans[rival].row_offset + block][k] = u8(i + 1)
      }
    }

    var rivalries = wanted_by.map((rival, bits) => Rivalry {
      rival,
      row: u32(scores.rivals.spans[rival].row_offset + block),
      lanes: bits,
    })

    rivalries.sort_by_int(rivalry => Int(rivalry.rival))
    blocks.push(OffersOfBlock {
      rivalries,
      queue: List.filled(1 << rivalries.size.bit_width(), Rivalry {}),
    })
  }

  Offers { blocks, ranks }
}

// This has to be called once the scores are up to date.
pub fn Offers.update(
  edit self,
  schedule: Schedule,
  scores: Scores,
  nudges: Nudges,
  travel: TravelTimes,
) {
  @blocks.parallel_each(
    (block, edit offers) => offers.update(block, @ranks, schedule, scores, nudges, travel)
  )
}

// Returns the jobs that have a move to offer, with the best first. A tie goes to the one that was
// booked first. It's a counting sort, in which the few highest scores share the first bucket.
pub fn Offers.in_order(self, schedule: Schedule) -> List<u32> {
  var ends = [u32(0); 256], buckets = List.filled(schedule.jobs.size, u8(0))
  for block, offers in @blocks {
    for k, edit bucket in buckets.chunk_up_to(block, lanes) {
      bucket = u8(255 - min(offers.merits[k] >> rank_bits, 255))
    }
  }

  for bucket in buckets { ends[bucket] += 1 }
  var total: u32 = 0
  for edit end in ends { (end, total) = (total, total + end) }

  var jobs = List.filled(buckets.size, u32(0))
  for job in schedule.in_line_order {
    jobs[ends[buckets[job]]] = job
    ends[buckets[job]] += 1
  }

  jobs.truncate(ends[254])
  jobs[..ends[0]].sort_by_int(job => -@score(job))
  jobs
}

// Returns the job whose place this job's best move takes, if it takes one.
pub inline fn Offers.rival(self, scores: Scores, job: Size) -> u32? {
  rank = last_rank - (@blocks[job / lanes].merits[job % lanes] & last_rank)
  if rank == 0 { none } else { scores.rivals.of(job)[rank - 1] }
}

// Returns the score of the job's best move, or 0 if it has none to offer.
inline fn Offers.score(self, job: Size) -> Int {
  @blocks[job / lanes].merits[job % lanes] >> rank_bits
}

pub fn Offers.move(
  self,
  schedule: Schedule,
  scores: Scores,
  nudges: Nudges,
  job: Size,
  travel: TravelTimes,
) -> Move? {
  claim if result is some(move) { schedule.is_well_formed(move) }

  score = @score(job)
  if score == 0 { return none }
  if schedule.waiting_home(job) is some(home) {
    return best_trip(schedule, scores, nudges, job, home, travel)
  }

  rival = @rival(scores, job)
    else return Move { ..try best_insertion(schedule, scores, job), score }
  swap_above(schedule, scores, nudges, job, rival, 0)
}

// Gives each job its `best_merit`. For those in a route, which is nearly all of them, it takes no
// branch on a cost: one of `no_fit` simply leaves a score far below 0.
simd fn OffersOfBlock.update(
  edit self,
  block: Size,
  ranks: [[u8; lanes]],
  schedule: Schedule,
  scores: Scores,
  nudges: Nudges,
  travel: TravelTimes,
) {
  simd512.enable()
  first = block * lanes
  size = min(lanes, schedule.jobs.size - first)
  rows = scores.rows[..]
  standings = scores.standings[..]
  edit merits = @merits

  // A swap can only beat the job's own move if it adds less to the rival's route than `margins`.
  var margins: Costs = [-no_fit; lanes], movers = [Mover {}; lanes]
  for k, ours in standings[first..first + size] {
    returning = rows[ours.row_offset + block][k]
    stays = returning < min(ours.saving, ours.elsewhere_cost)
    cost = if stays { returning } else { ours.elsewhere_cost }
    seed = nudges.seed(ours.line_order)
    beyond_saving = max(nudges.luck(seed, ours.line_order) - cost, -ours.saving)
    movers[k] = Mover {
      seed,
      row_offset: ours.row_offset,
      route: ours.route,
      merit: merit(beyond_saving, 0),
    }

    margins[k] = Cost(max(nudges.most_luck() - beyond_saving, -no_fit))
  }

  count = find_hopeful(@rivalries, rows, standings, margins, edit @queue)
  score_swaps(edit @queue, count, rows[..ranks.size], ranks, standings, nudges, edit movers)

  for k, ours in standings[first..first + size] {
    merits[k] = movers[k].merit + ours.saving * (last_rank + 1)
    if ours.is_left_over() {
      merits[k] = best_merit(schedule, scores, nudges, first + k, travel)
    }
  }
}

// Queues the lanes that are within their margins, and returns how many rivalries have any.
simd fn find_hopeful(
  rivalries: [Rivalry],
  rows: [Costs],
  standings: [Standing],
  margins: Costs,
  edit queue: [Rivalry],
) -> Size {
  require rivalries.size < queue.size

  simd512.enable()
  var count: Size = 0
  for rivalry in rivalries {
    saving = standings[rivalry.rival].saving
    costs = rows[rivalry.row]
    hopeful = rivalry.lanes & masks.bitmask_x32(k => costs[k] - saving < margins[k])
    queue[count] = Rivalry { ..rivalry, lanes: hopeful }
    count += Int(hopeful != 0)
  }

  count
}

// Each turn scores one lane, and sends any others to the back of the queue.
fn score_swaps(
  edit queue: [Rivalry],
  queued: Size,
  rows: [Costs],
  ranks: [[u8; lanes]],
  standings: [Standing],
  nudges: Nudges,
  edit movers: [Mover; lanes],
) {
  require rows.size == ranks.size, queue.size.is_power_of_two()

  wrap = queue.size - 1
  var done: Size = 0, count = queued
  while done < count {
    turn = queue[done & wrap]
    done += 1
    k = turn.lanes.trailing_zeros()
    others = turn.lanes & (turn.lanes - 1)
    queue[count & wrap] = Rivalry { ..turn, lanes: others }
    count += Int(others != 0)

    edit ours = movers[k]
    theirs = standings[turn.rival]
    giving = rows[Int(ours.row_offset) + turn.rival / lanes][turn.rival % lanes]
    elsewhere = if theirs.elsewhere == ours.route { no_fit } else { theirs.elsewhere_cost }
    added = Int(rows[turn.row][k]) + min(giving, elsewhere) - theirs.saving
    score = nudges.luck(ours.seed, theirs.line_order) - added
    ours.merit = max(ours.merit, merit(score, ranks[turn.row][k]))
  }
}

fn best_merit(
  schedule: Schedule,
  scores: Scores,
  nudges: Nudges,
  job: Size,
  travel: TravelTimes,
) -> Int {
  // A left-over trip's move is offered by its ride out.
  if schedule.route_of[job] is none and schedule.half_of[job] is not none {
    home = schedule.waiting_home(job) else return merit(0, 0)
    return merit(best_trip(schedule, scores, nudges, job, home, travel)?.score else 0, 0)
  }

  var score = 0, rank = 0
  if best_insertion(schedule, scores, job) is some(move) {
    score = max(move.score + luck(schedule, nudges, job, job), 0)
  }

  for i, rival in scores.rivals.of(job) {
    if swap_above(schedule, scores, nudges, job, rival, score) is some(move) {
      (score, rank) = (move.score, i + 1)
    }
  }

  merit(score, rank)
}

pub fn insertion(schedule: Schedule, scores: Scores, job: Size, place: Cheapest) -> Move? {
  if place.cost == no_fit { return none }
  Move { score: lifting(schedule, scores, job) - place.cost, job, to: place.route }
}

inline fn luck(schedule: Schedule, nudges: Nudges, job: Size, other: Size) -> Int {
  nudges.luck(nudges.seed(schedule.line_order_of[job]), schedule.line_order_of[other])
}

// What's gained by taking the job from where it is.
inline fn lifting(schedule: Schedule, scores: Scores, job: Size) -> Int {
  if schedule.route_of[job] is none { return placing_score(schedule.jobs[job]) }
  scores.standings[job].saving
}

// Returns the best way to move the job by itself, to another route or within its own.
fn best_insertion(schedule: Schedule, scores: Scores, job: Size) -> Move? {
  elsewhere = scores.standings[job].cheapest()
  if schedule.route_of[job] is some(own) {
    returning = scores.in_place_of(job, job)
    if returning < min(scores.standings[job].saving, elsewhere.cost) {
      return insertion(schedule, scores, job, Cheapest { cost: returning, route: own })
    }
  }

  insertion(schedule, scores, job, elsewhere)
}

// Returns the best way for the job to take the rival's place, if that scores above `floor`.
inline fn swap_above(
  schedule: Schedule,
  scores: Scores,
  nudges: Nudges,
  job: Size,
  rival: Size,
  floor: Int,
) -> Move? {
  taking = scores.in_place_of(rival, job)
  if taking == no_fit { return none }
  own = schedule.route_of[job]
  to = try schedule.route_of[rival]

  // No new place for the rival can cost less than nothing.
  exchange = luck(schedule, nudges, job, rival) + scores.standings[rival].saving - taking
  gain = lifting(schedule, scores, job) + exchange
  if gain <= floor { return none }

  // The rival can have the place that our job gives up, even if that's to be left over. Or it can
  // go on to its own cheapest route.
  var score = 0, onward: Size? = none
  if own is some(route) {
    giving = scores.in_place_of(job, rival)
    if giving != no_fit { (score, onward) = (gain - giving, route) }
  } else {
    score = gain - placing_score(schedule.jobs[rival]) + nudges.priority(job, rival)

    // Half a trip takes its other half with it.
    if schedule.half_of[rival] is some(half) {
      score -= nudges.urgency_of(half)
      if not nudges.lets_a_ride_oust_a_trip() { score -= placing_score(schedule.jobs[half]) }
    }
  }

  elsewhere = scores.standings[rival].cheapest()
  if elsewhere.cost != no_fit and own != elsewhere.route and gain - elsewhere.cost > score {
    (score, onward) = (gain - elsewhere.cost, elsewhere.route)
  }

  if score <= floor { return none }
  Move { score, job, to, displaced: Displaced { job: rival, to: onward } }
}
