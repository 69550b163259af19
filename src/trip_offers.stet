// Finds a left-over trip's best move, which places both its rides. Once they're placed, each is
// moved by itself like any other ride.
part of offers

// One way to place half a trip, as if the other half weren't there. `gain` is the driving that it
// saves, which is usually below 0.
data Way { gain: Int, to: Size }

// Of equals, this returns the one whose way out comes first, and then whose way home does.
fn best_trip(
  schedule: Schedule,
  scores: Scores,
  out: Size,
  home: Size,
  travel: TravelTimes,
) -> Move? {
  ways_out = ways_of(scores, out)
  if ways_out.is_empty() { return none }
  ways_home = ways_of(scores, home)

  var best: Move? = none
  for way_out in ways_out {
    for way_home in ways_home {
      floor = best?.score else 0
      move = trip_above(schedule, (out, way_out), (home, way_home), floor, travel) else continue
      best = move
    }
  }

  best
}

// Returns a move that adds each ride to its cheapest route of those that are allowed.
pub fn trip_insertion(
  schedule: Schedule,
  scores: Scores,
  out: Size,
  home: Size,
  travel: TravelTimes,
  is_allowed: fn(Size) -> Bool,
) -> Move? {
  way_out = try way_into(scores.cheapest_among(out, is_allowed))
  way_home = try way_into(scores.cheapest_among(home, is_allowed))
  trip_above(schedule, (out, way_out), (home, way_home), 0, travel)
}

// Both halves may want one route that can't take them together. So each also offers its second
// cheapest, and then a trip that would fit always has a move.
fn ways_of(scores: Scores, job: Size) -> List<Way> {
  var ways = List<Way>()
  if way_into(scores.standings[job].cheapest()) is some(first) {
    ways.push(first)
    if way_into(scores.cheapest_among(job, route => route != first.to)) is some(second) {
      ways.push(second)
    }
  }

  ways
}

fn way_into(place: Cheapest) -> Way? {
  if place.cost == no_fit { none } else { Way { gain: -place.cost, to: place.route } }
}

// Returns the move that takes both ways, if they go together and it scores above `floor`.
fn trip_above(
  schedule: Schedule,
  first: (Size, Way),
  second: (Size, Way),
  floor: Int,
  travel: TravelTimes,
) -> Move? {
  ((out, way_out), (home, way_home)) = (first, second)
  worth = 2 * placing_score(schedule.jobs[out])
  var score = worth + way_out.gain + way_home.gain
  if score <= floor { return none }

  // In one route, each ride can make the other cost more.
  if way_out.to == way_home.to {
    route = schedule.routes[way_out.to]
    fits = try pairing.fit_both(route, schedule.jobs[out], schedule.jobs[home], travel)
    score = min(score, worth - fits.added())
    if score <= floor { return none }
  }

  Move { score, job: out, to: way_out.to, home: RideHome { job: home, to: way_home.to } }
}
