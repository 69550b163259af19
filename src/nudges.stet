// Bonuses that tempt the search out of a plan that no single move improves. They're in minutes of
// driving, like the scores that they're added to.
import ./schedule { Schedule }

// On made-up counties, anything from 60 to 200 did about as well.
const first_heat = 120
type Heat = Int where 0 <= it <= first_heat

pub type Nudges {
  round: Size = 0,
  heat: Heat = 0,      // Luck is below this, or else is 0.
  urgency: List<Int>,  // for each job, the rounds that it has spent left over
}

// These give no bonus at all until `advance` is called.
pub fn Nudges.new(job_count: Size) -> Nudges { Nudges { urgency: List.filled(job_count, 0) } }

// Prepares for a round. Luck fades as the rounds go by, as in simulated annealing.
pub fn Nudges.advance(edit self, schedule: Schedule, round: Size, rounds: Size) {
  require round < rounds

  @round = round
  @heat = first_heat * (rounds - round) / rounds
  for job in schedule.left_over { @urgency[job] += 1 }
}

pub inline fn Nudges.most_luck(self) -> Heat { max(@heat - 1, 0) }

// The bonus for leaving `other` over in place of `job`. In time, a ride that's hard to place pushes
// out one that's easier, which may then find room elsewhere.
pub inline fn Nudges.priority(self, job: Size, other: Size) -> Int {
  @urgency[job] - @urgency[other]
}

// No single move exchanges a trip for the two or three rides that would fit in its place. So for
// the first quarter of exploring, one ride may push out a whole trip.
pub inline fn Nudges.lets_a_ride_oust_a_trip(self) -> Bool { @heat > first_heat * 3 / 4 }

pub inline fn Nudges.urgency_of(self, job: Size) -> Int { @urgency[job] }

const factor: u64 = 0x9e37_79b9_7f4a_7c15

// The part of a job's luck that's the same for all its moves in this round.
pub inline fn Nudges.seed(self, job: u32) -> u64 { (u64(@round) *% factor) ^ (u64(job) << 32) }

// This is a hash of the round and two jobs' numbers in `line_order_of`. A generator that threads
// shared would make the plan depend on their timing.
pub inline fn Nudges.luck(self, seed: u64, other: u32) -> Int {
  key = (seed ^ u64(other)) *% factor
  mixed = (key *% factor) ^ key.mul_high(factor)
  Int(mixed.mul_high(u64(@heat)))
}
