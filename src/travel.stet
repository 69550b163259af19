// The quickest travel time between any two places.
import parallel

pub const minutes_in_day = 24 * 60

// The time of a journey that has no road, or can't be made in a day.
pub const too_far = minutes_in_day + 1

// Places are numbered from 0.
pub type Place = u32

// A time of day in minutes after midnight, or a length of time that fits in a day.
pub type Minutes = Int where 0 <= it <= minutes_in_day

// A road leads one way only.
pub data Road { from: Place, to: Place, minutes: Minutes }

// Every time is for the quickest chain of roads, so a detour never saves time. The search relies on
// that: taking a ride out of a route can't make the rest of it late.
pub type TravelTimes { pub readonly place_count: Size, table: List<u16> }

pub fn TravelTimes.new(place_count: Size, roads: [Road]) -> TravelTimes {
  require roads.all(road => road.from < place_count and road.to < place_count)

  var roads_from = List.filled_by(place_count, _ => List<Road>())
  for road in roads { roads_from[road.from].push(road) }

  var table = List.filled(place_count * place_count, u16(too_far))
  parallel.each_index(place_count, start => {
    find_quickest(roads_from, Place(start), edit table.chunk(start, place_count))
  })

  TravelTimes { place_count, table }
}

pub inline fn TravelTimes.between(self, from: Place, to: Place) -> Int {
  claim result == @minutes(from, to)

  @table[Int(from) * @place_count + Int(to)]
}

// This is `between` for claims, which need an answer even for a place that doesn't exist.
pub spec fn TravelTimes.minutes(self, from: Place, to: Place) -> Int {
  @table.get(Int(from) * @place_count + Int(to)) else too_far
}

// Dijkstra's algorithm. Every item of `quickest` has to start as too_far.
fn find_quickest(roads_from: [List<Road>], start: Place, edit quickest: [u16]) {
  // Each item has the minutes above the place, so that one comparison orders them.
  var frontier = Heap<u64>()
  quickest[start] = 0
  frontier.push(u64(start), (a, b) => a < b)
  while frontier.pop((a, b) => a < b) is some(nearest) {
    (minutes, place) = (nearest >> 32, Place.wrap(nearest))
    if minutes > quickest[place] { continue }
    for road in roads_from[place] {
      arrival = Int(minutes) + road.minutes
      if arrival < quickest[road.to] {
        quickest[road.to] = u16(arrival)
        frontier.push((u64(arrival) << 32) | u64(road.to), (a, b) => a < b)
      }
    }
  }
}
