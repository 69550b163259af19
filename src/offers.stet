// Finds each job's best move: into a route, or into a rival's place. Each block's jobs are scored
// together, and only read what's shared, so all the blocks can be scored at once.
import masks
import cpu/simd512
import ./blocks { Cost, Costs, no_fit }
import ./nudges { Nudges }
import ./schedule { Displaced, Move, Schedule }
import ./scoring { Cheapest, Scores }
import ./variants { lanes }

// Placing one more ride is worth more than any saving in driving.
const placing_score = 1 << 20

// A job's moves are ranked for breaking ties. Rank 0 is to move by itself, and rank n is to take
// the place of its nth rival.
const rank_bits = 6
const last_rank = (1 << rank_bits) - 1

// The better of two moves has the greater merit. A move is only offered if it scores above 0.
inline fn merit(score: Int, rank: Int) -> Int { score * (last_rank + 1) + last_rank - rank }

// A job that some of a block's jobs have as a rival. `wanted_by` has a bit for each of those,
// `ranks` says where the rival comes for each, and `row` has their costs in its place.
data Rivalry { rival: u32, row: u32, wanted_by: u32 = 0, ranks: [u8; lanes] = [0; lanes] }

// The lanes of a rivalry that are still to be scored.
data Pending { rivalry: u32, lanes: u32 }

type OffersOfBlock {
  rivalries: List<Rivalry> = [],
  merits: [Int; lanes] = [0; lanes],
  pending: List<Pending> = [],
}

pub type Offers { blocks: List<OffersOfBlock> }

pub fn Offers.new(schedule: Schedule, scores: Scores) -> Offers {
  var blocks = List<OffersOfBlock>()
  for block in 0..schedule.jobs.size.ceil_div(lanes) {
    var found = Map<u32, Rivalry>(), pair_count = 0
    for k in 0..min(lanes, schedule.jobs.size - block * lanes) {
      for i, rival in scores.rivals.of(block * lanes + k) {
        row = u32(scores.rivals.spans[rival].shift + block)
        edit rivalry = found.get_or_insert(rival, Rivalry { rival, row })
        rivalry.wanted_by |= u32(1) << k
        rivalry.ranks[k] = u8(i + 1)
        pair_count += 1
      }
    }

    blocks.push(OffersOfBlock {
      rivalries: found.values().sorted_by(rivalry => rivalry.rival),
      pending: List.filled(pair_count + 1, Pending { rivalry: 0, lanes: 0 }),
    })
  }

  Offers { blocks }
}

// This has to be called once the scores are up to date.
pub fn Offers.update(edit self, schedule: Schedule, scores: Scores, nudges: Nudges) {
  @blocks.parallel_each((block, edit offers) => offers.update(block, schedule, scores, nudges))
}

// Returns the score of the job's best move, or 0 if it has none to offer.
pub inline fn Offers.score(self, job: Size) -> Int {
  @blocks[job / lanes].merits[job % lanes] >> rank_bits
}

pub fn Offers.move(self, schedule: Schedule, scores: Scores, nudges: Nudges, job: Size) -> Move? {
  score = @score(job)
  if score == 0 { return none }
  rank = last_rank - (@blocks[job / lanes].merits[job % lanes] & last_rank)
  if rank == 0 {
    return Move { ..try best_insertion(schedule, scores, job), score }
  }

  swap_above(schedule, scores, nudges, job, scores.rivals.of(job)[rank - 1], 0)
}

// This gives the scores that `best_merit` would, but for a job that's in a route it has no branches
// that depend on them. A cost of `no_fit` simply leaves a score far below 0.
simd fn OffersOfBlock.update(
  edit self,
  block: Size,
  schedule: Schedule,
  scores: Scores,
  nudges: Nudges,
) {
  simd512.enable()
  first = block * lanes
  size = min(lanes, schedule.jobs.size - first)
  rows = scores.rows[..]
  standings = scores.standings[..]
  rivalries = @rivalries[..]
  edit pending = @pending[..]
  edit merits = @merits

  // A swap can only beat the job's own move if it adds less to the rival's route than `margins`.
  var margins: Costs = [-no_fit; lanes]
  for k in 0..size {
    ours = standings[first + k]
    returning = rows[ours.shift + block][k]
    stays = returning < min(ours.saving, ours.elsewhere_cost)
    cost = if stays { returning } else { ours.elsewhere_cost }
    score = max(nudges.luck(ours.booking, ours.booking) + ours.saving - cost, 0)
    merits[k] = merit(score, 0)
    margins[k] = Cost(max(nudges.most_luck() + ours.saving - score, -no_fit))
  }

  var count: Size = 0
  for i, rivalry in rivalries {
    saving = standings[rivalry.rival].saving
    costs = rows[rivalry.row]
    hopeful = rivalry.wanted_by & masks.bitmask_x32(k => costs[k] - saving < margins[k])
    pending[count] = Pending { rivalry: u32(i), lanes: hopeful }
    count += Int(hopeful != 0)
  }

  // Each turn scores one lane, and sends any others to the back of the queue.
  var done: Size = 0
  while done < count {
    turn = pending[done]
    done += 1
    k = turn.lanes.trailing_zeros()
    others = turn.lanes & (turn.lanes - 1)
    pending[count] = Pending { rivalry: turn.rivalry, lanes: others }
    count += Int(others != 0)

    rivalry = rivalries[turn.rivalry]
    ours = standings[first + k]
    theirs = standings[rivalry.rival]
    giving = rows[Int(ours.shift) + rivalry.rival / lanes][rivalry.rival % lanes]
    elsewhere = if theirs.elsewhere == ours.route { no_fit } else { theirs.elsewhere_cost }
    added = Int(rows[rivalry.row][k]) + min(giving, elsewhere)
    score = nudges.luck(ours.booking, theirs.booking) + ours.saving + theirs.saving - added
    merits[k] = max(merits[k], merit(score, rivalry.ranks[k]))
  }

  for k in 0..size {
    if standings[first + k].is_left_over() {
      merits[k] = best_merit(schedule, scores, nudges, first + k)
    }
  }
}

fn best_merit(schedule: Schedule, scores: Scores, nudges: Nudges, job: Size) -> Int {
  var score = 0, rank = 0
  if best_insertion(schedule, scores, job) is some(move) {
    score = max(move.score + nudges.luck(schedule.booking_of[job], schedule.booking_of[job]), 0)
  }

  for i, rival in scores.rivals.of(job) {
    if swap_above(schedule, scores, nudges, job, rival, score) is some(move) {
      (score, rank) = (move.score, i + 1)
    }
  }

  merit(score, rank)
}

pub fn insertion(schedule: Schedule, scores: Scores, job: Size, place: Cheapest) -> Move? {
  if place.cost == no_fit { return none }
  Move { score: lifting(schedule, scores, job) - place.cost, job, to: place.route }
}

// What's gained by taking the job from where it is.
inline fn lifting(schedule: Schedule, scores: Scores, job: Size) -> Int {
  if schedule.route_of[job] is none { placing_score } else { scores.standings[job].saving }
}

// Returns the best way to move the job by itself, to another route or within its own.
fn best_insertion(schedule: Schedule, scores: Scores, job: Size) -> Move? {
  elsewhere = scores.standings[job].cheapest()
  if schedule.route_of[job] is some(own) {
    returning = scores.in_place_of(job, job)
    if returning < min(scores.standings[job].saving, elsewhere.cost) {
      return insertion(schedule, scores, job, Cheapest { cost: returning, route: own })
    }
  }

  insertion(schedule, scores, job, elsewhere)
}

// Returns the best way for the job to take the rival's place, if that scores above `floor`.
inline fn swap_above(
  schedule: Schedule,
  scores: Scores,
  nudges: Nudges,
  job: Size,
  rival: Size,
  floor: Int,
) -> Move? {
  taking = scores.in_place_of(rival, job)
  if taking == no_fit { return none }
  own = schedule.route_of[job]
  to = try schedule.route_of[rival]

  // No new place for the rival can cost less than nothing.
  luck = nudges.luck(schedule.booking_of[job], schedule.booking_of[rival])
  exchange = luck + scores.standings[rival].saving - taking
  gain = lifting(schedule, scores, job) + exchange
  if gain <= floor { return none }

  // The rival can have the place that our job gives up, even if that's to be left over. Or it can
  // go on to its own cheapest route.
  var score = 0, onward: Size? = none
  if own is some(route) {
    giving = scores.in_place_of(job, rival)
    if giving != no_fit { (score, onward) = (gain - giving, route) }
  } else {
    score = exchange + nudges.priority(job, rival)
  }

  elsewhere = scores.standings[rival].cheapest()
  if elsewhere.cost != no_fit and own != elsewhere.route and gain - elsewhere.cost > score {
    (score, onward) = (gain - elsewhere.cost, elsewhere.route)
  }

  if score <= floor { return none }
  Move { score, job, to, displaced: Displaced { job: rival, to: onward } }
}
