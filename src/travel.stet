// The quickest travel time between any two places.
part proofs/travel

import parallel

pub const minutes_in_day = 24 * 60

// The time of a journey that has no road, or can't be made in a day.
pub const too_far = minutes_in_day + 1

// Places are numbered from 0.
pub type Place = u32

// A time of day in minutes after midnight, or a length of time that fits in a day.
pub type Minutes = Int where 0 <= it <= minutes_in_day

// A road leads one way only.
pub data Road { from: Place, to: Place, minutes: Minutes }

// Roads to drive along, one after another.
pub spec data Chain { roads: List<Road> }

// The chain leads from one place to the other, and only uses these roads.
pub spec fn leads(roads: [Road], chain: [Road], from: Int, to: Int) -> Bool {
  last = chain.last() else return from == to
  roads.has(last) and last.to == to and leads(roads, chain[..chain.size - 1], from, last.from)
}

pub spec fn duration(chain: [Road]) -> Int { chain.sum(road => road.minutes) }

// Some chain of these roads makes the journey in exactly that time.
pub spec fn has_way(roads: [Road], from: Int, to: Int, minutes: Int) -> Bool {
  opaque
  any chain: Chain {
    leads(roads, chain.roads, from, to) and duration(chain.roads) == minutes
  }
}

// No chain of these roads makes the journey in less than that time.
pub spec fn has_no_quicker_way(roads: [Road], from: Int, to: Int, minutes: Int) -> Bool {
  opaque
  every chain: Chain {
    if leads(roads, chain.roads, from, to) { minutes <= duration(chain.roads) }
  }
}

// A time of too_far says only that there's no way within a day.
pub spec fn is_quickest(roads: [Road], from: Int, to: Int, minutes: Int) -> Bool {
  0 <= minutes <= too_far
    and (minutes == too_far or has_way(roads, from, to, minutes))
    and has_no_quicker_way(roads, from, to, minutes)
}

// Every time is for the quickest chain of roads, so a detour never saves time. The search relies on
// that: taking a ride out of a route can't make the rest of it late.
pub type TravelTimes {
  pub readonly place_count: Size,
  pub readonly roads: ProofOnly<List<Road>>,
  table: List<u16>,
}
  claim is_table_of(@roads, @place_count, @table)

pub fn TravelTimes.new(place_count: Size, roads: [Road]) -> TravelTimes {
  require roads.all(road => road.from < place_count and road.to < place_count)
  claim result.place_count == place_count and result.roads == roads

  var roads_from = List.filled_by(place_count, _ => List<Road>())
  for road in roads { roads_from[road.from].push(road) }

  entered: ProofOnly<List<Road>> = proof_only(roads)
  var table = List.filled(place_count * place_count, u16(too_far))
  parallel.each_index(place_count, start => {
    find_quickest(roads_from, Place(start), edit table.chunk(start, place_count), entered)
  })

  TravelTimes { place_count, roads: entered, table }
}

pub inline fn TravelTimes.between(self, from: Place, to: Place) -> Int {
  require from < @place_count and to < @place_count
  claim result == @minutes(from, to)

  @table[Int(from) * @place_count + Int(to)]
}

// This is `between` for claims, which need an answer even for a place that doesn't exist.
pub spec fn TravelTimes.minutes(self, from: Place, to: Place) -> Int {
  if from >= @place_count or to >= @place_count { return too_far }
  @table.get(Int(from) * @place_count + Int(to)) else too_far
}

// Each time is that of the quickest chain of the roads that the table was made from.
pub proof fn times_are_quickest(travel: TravelTimes, from: Place, to: Place) {
  claim if from < travel.place_count and to < travel.place_count {
    is_quickest(travel.roads, from, to, travel.minutes(from, to))
  }
}

pub proof fn detours_save_no_time(travel: TravelTimes, from: Place, via: Place, to: Place) {
  claim travel.minutes(from, to) <= travel.minutes(from, via) + travel.minutes(via, to)

  times_are_quickest(travel, from, to)
  spec (first, second) = (travel.minutes(from, via), travel.minutes(via, to))
  if first < too_far and second < too_far { ways_join(travel.roads, from, via, to, first, second) }
}

// Dijkstra's algorithm.
fn find_quickest(
  roads_from: [List<Road>],
  start: Place,
  edit quickest: [u16],
  roads: ProofOnly<List<Road>>,
) {
  proved require are_grouped(roads, roads_from) and quickest.size == roads_from.size
  proved require every road in roads { road.to < quickest.size }
  proved require every minutes in quickest { minutes == too_far }
  claim every to in 0..quickest.size { is_quickest(roads, start, to, quickest[to]) }

  // Each item has the minutes above the place, so that one comparison orders them.
  var frontier = Heap<u64>()
  quickest[start] = 0
  frontier.push(u64(start), (a, b) => a < b)
  proof staying_put(roads, start)
  while frontier.pop((a, b) => a < b) is some(nearest) {
    // Every time is that of a real chain, and every road that could shorten one is still waiting.
    invariant quickest[start] == 0 and are_reached(roads, start, quickest)
    invariant are_not_early(frontier.items(), quickest)
    invariant every road in roads { is_covered(road, quickest, frontier.items()) }

    (minutes, place) = (nearest >> 32, Place.wrap(nearest))
    if minutes > quickest[place] { continue }
    for i, road in roads_from[place] {
      invariant quickest[start] == 0 and quickest[place] == minutes
      invariant are_reached(roads, start, quickest) and are_not_early(frontier.items(), quickest)
      invariant every other in roads {
        other.from == place or is_covered(other, quickest, frontier.items())
      }

      invariant every done in roads_from[place][..i] { is_no_shortcut(done, quickest) }

      arrival = Int(minutes) + road.minutes
      if arrival < quickest[road.to] {
        proof one_more_road(roads, start, road, minutes)
        quickest[road.to] = u16(arrival)
        frontier.push((u64(arrival) << 32) | u64(road.to), (a, b) => a < b)
      }
    }
  }

  prove every to in 0..quickest.size { has_no_quicker_way(roads, start, to, quickest[to]) } by {
    none_is_quicker(roads, start, quickest, to)
  }
}
