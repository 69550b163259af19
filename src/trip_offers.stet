// Finds a left-over trip's best move, which places both its rides. Once they're placed, each is
// moved by itself like any other ride.
part of offers

// One way to place half a trip, as if the other half weren't there.
data Way {
  job: Size,
  to: Size,
  saved: Int,  // the driving that it saves in that route, which is usually below 0
  displaced: Displaced? = none,
  bonus: Int = 0,  // its luck, less any driving that the displaced job adds to another route
  loss: Int = 0,   // the worth of any booking that it leaves over
}

// Of equals, this returns the one whose way out comes first, and then whose way home does.
fn best_trip(
  schedule: Schedule,
  scores: Scores,
  nudges: Nudges,
  out: Size,
  home: Size,
  travel: TravelTimes,
) -> Move? {
  proved require schedule.route_of.get(home) is some(none)
  claim if result is some(move) { schedule.is_well_formed(move) }

  ways_out = ways_of(schedule, scores, nudges, out)
  if ways_out.is_empty() { return none }
  ways_home = ways_of(schedule, scores, nudges, home)

  worth = worth_of(schedule, nudges, out)
  var best: Move? = none
  for way_out in ways_out {
    for way_home in ways_home {
      best =
        trip_above(schedule, worth, way_out, way_home, best?.score else 0, travel) else continue
    }
  }

  best
}

// Returns a move that adds each ride to its cheapest route of those that are allowed.
pub fn trip_insertion(
  schedule: Schedule,
  scores: Scores,
  nudges: Nudges,
  out: Size,
  home: Size,
  travel: TravelTimes,
  is_allowed: fn(Size) -> Bool,
) -> Move? {
  way_out = try way_into(out, scores.cheapest_among(out, is_allowed))
  way_home = try way_into(home, scores.cheapest_among(home, is_allowed))
  trip_above(schedule, worth_of(schedule, nudges, out), way_out, way_home, 0, travel)
}

// What it's worth to have the job placed, along with any other half.
inline fn worth_of(schedule: Schedule, nudges: Nudges, job: Size) -> Int {
  rides = if schedule.half_of[job] is none { 1 } else { 2 }
  rides * (placing_score(schedule.jobs[job]) + nudges.urgency_of(job))
}

spec fn is_way_for(schedule: Schedule, job: Size, way: Way) -> Bool {
  way.job == job and if way.displaced is some(other) { schedule.is_in(other.job, way.to) }
}

fn ways_of(schedule: Schedule, scores: Scores, nudges: Nudges, job: Size) -> List<Way> {
  claim every way in result { is_way_for(schedule, job, way) }

  // Both halves may want one route that can't take them together. So each also offers its second
  // cheapest, and then a trip that would fit always has a move.
  var ways = List<Way>()
  if way_into(job, scores.standings[job].cheapest()) is some(first) {
    ways.push(first)
    if way_into(job, scores.cheapest_among(job, route => route != first.to)) is some(second) {
      ways.push(second)
    }
  }

  // A rival can go on to its own cheapest route, or be left over.
  for rival in scores.rivals.of(job) {
    taking = scores.in_place_of(rival, job)
    if taking == no_fit { continue }
    to = schedule.route_of[rival] else continue
    saved = scores.standings[rival].saving - taking
    swap = Way { job, to, saved, bonus: luck(schedule, nudges, job, rival) }
    onward = scores.standings[rival].cheapest()
    if onward.cost != no_fit {
      displaced = Displaced { job: rival, to: onward.route }
      ways.push(Way { ..swap, displaced, bonus: swap.bonus - onward.cost })
    }

    displaced = Displaced { job: rival, to: none }
    ways.push(Way { ..swap, displaced, loss: worth_of(schedule, nudges, rival) })
  }

  ways
}

fn way_into(job: Size, place: Cheapest) -> Way? {
  if place.cost == no_fit { none } else { Way { job, to: place.route, saved: -place.cost } }
}

// Returns the move that takes both ways, if they go together and it scores above `floor`. A score
// is never more than the move gains, or settling could go round in circles.
inline fn trip_above(
  schedule: Schedule,
  worth: Int,
  out: Way,
  home: Way,
  floor: Int,
  travel: TravelTimes,
) -> Move? {
  // A trip that loses both its places is only lost once.
  is_one_trip = out.displaced is some(other)
    and home.displaced is some(half)
    and schedule.half_of[other.job] == half.job
  loss = if is_one_trip { max(out.loss, home.loss) } else { out.loss + home.loss }
  net = worth - loss + out.bonus + home.bonus
  var score = net + out.saved + home.saved
  if score <= floor or clash(out, home) { return none }

  // In one route, each ride can make the other cost more.
  if out.to == home.to {
    score = min(score, net + try saved_together(schedule, out, home, travel))
    if score <= floor { return none }
  }

  Move {
    score,
    job: out.job,
    to: out.to,
    displaced: out.displaced,
    home: RideHome { job: home.job, to: home.to, displaced: home.displaced },
  }
}

// Two ways can't displace the same rival, and one that goes on needs its new route to itself.
fn clash(out: Way, home: Way) -> Bool {
  (ours, theirs) = (out.displaced, home.displaced)
  (ours is some(other) and theirs?.job == other.job)
    or (ours?.to is some(onward) and (onward == home.to or theirs?.to == onward))
    or theirs?.to == out.to
}

// Returns the driving that two ways into the same route save there, or none if they don't both fit.
fn saved_together(schedule: Schedule, out: Way, home: Way, travel: TravelTimes) -> Int? {
  var route = copy schedule.routes[out.to]
  for way in [out, home] {
    if way.displaced is some(other) { route.remove(schedule.jobs[other.job], travel) }
  }

  fits = try pairing.fit_both(route, schedule.jobs[out.job], schedule.jobs[home.job], travel)
  schedule.routes[out.to].driving - route.driving - fits.added()
}
