// Why Dijkstra's algorithm finds the quickest chains of roads.
part of travel

spec fn is_table_of(roads: [Road], place_count: Int, table: [u16]) -> Bool {
  opaque
  table.size == place_count * place_count
    and has_quickest_rows(roads, place_count, table, place_count)
}

spec fn has_quickest_rows(roads: [Road], place_count: Int, table: [u16], rows: Int) -> Bool {
  every from in 0..rows {
    every to in 0..place_count {
      is_quickest(roads, from, to, table.get(from * place_count + to) else too_far)
    }
  }
}

// `roads_from` has each place's own roads.
spec fn are_grouped(roads: [Road], roads_from: [List<Road>]) -> Bool {
  (every road in roads {
    road.from < roads_from.size and roads_from[road.from].has(road)
  })
    and every place in 0..roads_from.size {
      every road in roads_from[place] { road.from == place and roads.has(road) }
    }
}

// Each time that has been found is that of a real chain.
spec fn are_reached(roads: [Road], start: Int, quickest: [u16]) -> Bool {
  every to in 0..quickest.size {
    quickest[to] == too_far or (quickest[to] < too_far and has_way(roads, start, to, quickest[to]))
  }
}

// No item of the frontier is sooner than the time that's known for its place.
spec fn are_not_early(frontier: [u64], quickest: [u16]) -> Bool {
  every key in frontier {
    key % (1 << 32) < quickest.size and quickest[key % (1 << 32)] <= key / (1 << 32)
  }
}

spec fn is_no_shortcut(road: Road, quickest: [u16]) -> Bool {
  road.from < quickest.size
    and road.to < quickest.size
    and quickest[road.to] <= quickest[road.from] + road.minutes
}

// The road saves no time, or it's still to be looked at.
spec fn is_covered(road: Road, quickest: [u16], frontier: [u64]) -> Bool {
  is_no_shortcut(road, quickest)
    or (road.from < quickest.size
      and frontier.has(u64(quickest[road.from] * (1 << 32) + road.from)))
}

proof fn staying_put(roads: [Road], place: Int) {
  claim has_way(roads, place, place, 0)

  spec chain = Chain { roads: [] }
  prove leads(roads, chain.roads, place, place) and duration(chain.roads) == 0
}

proof fn one_more_road(roads: [Road], start: Int, road: Road, minutes: Int) {
  require roads.has(road) and has_way(roads, start, road.from, minutes)
  claim has_way(roads, start, road.to, minutes + road.minutes)

  prove every chain: Chain {
    if leads(roads, chain.roads, start, road.from) and duration(chain.roads) == minutes {
      has_way(roads, start, road.to, minutes + road.minutes)
    }
  } by {
    is_a_way(roads, Chain { roads: chain.roads + [road] }, start, road.to)
  }
}

proof fn is_a_way(roads: [Road], chain: Chain, from: Int, to: Int) {
  require leads(roads, chain.roads, from, to)
  claim has_way(roads, from, to, duration(chain.roads))
}

proof fn none_is_quicker(roads: [Road], start: Int, quickest: [u16], to: Int) {
  require 0 <= start < quickest.size and quickest[start] == 0 and 0 <= to < quickest.size
  require every road in roads { is_no_shortcut(road, quickest) }
  claim has_no_quicker_way(roads, start, to, quickest[to])

  prove every chain: Chain {
    if leads(roads, chain.roads, start, to) { quickest[to] <= duration(chain.roads) }
  } by {
    chain_is_no_quicker(roads, start, quickest, chain.roads, to)
  }
}

proof fn chain_is_no_quicker(roads: [Road], start: Int, quickest: [u16], chain: [Road], to: Int) {
  require 0 <= start < quickest.size and quickest[start] == 0 and leads(roads, chain, start, to)
  require every road in roads { is_no_shortcut(road, quickest) }
  claim 0 <= to < quickest.size and quickest[to] <= duration(chain)

  if chain.last() is some(last) {
    chain_is_no_quicker(roads, start, quickest, chain[..chain.size - 1], last.from)
  }
}

proof fn ways_join(roads: [Road], from: Int, via: Int, to: Int, first: Int, second: Int) {
  require has_way(roads, from, via, first) and has_way(roads, via, to, second)
  claim has_way(roads, from, to, first + second)

  prove every chain: Chain {
    if leads(roads, chain.roads, via, to) and duration(chain.roads) == second {
      has_way(roads, from, to, first + second)
    }
  } by {
    way_goes_on(roads, from, via, to, first, chain.roads)
  }
}

proof fn way_goes_on(roads: [Road], from: Int, via: Int, to: Int, first: Int, chain: [Road]) {
  require has_way(roads, from, via, first) and leads(roads, chain, via, to)
  claim has_way(roads, from, to, first + duration(chain))

  if chain.last() is some(last) {
    way_goes_on(roads, from, via, last.from, first, chain[..chain.size - 1])
    one_more_road(roads, from, last, first + duration(chain[..chain.size - 1]))
  }
}
