// What it means for a ride to fit into a route, and what that costs. Only proofs use this. The
// route's own search and the vector code are each proved to find the least cost that's defined
// here.
part proofs/fitting

import ./travel { too_far }

// The stretch from one visit to the next, as it is without the ride.
pub spec data Leg {
  sets_off: Int = 0,
  minutes: Int = 0,
  has_room: Bool = false,

  // The drives from the first visit to each end of the ride, and from there to the next visit
  to_pickup: Int = 0,
  to_drop: Int = 0,
  from_pickup: Int = 0,
  from_drop: Int = 0,

  // These are the next visit's.
  latest: Int = 0,
  boarding: Int = 0,
  leaves: Int = 0,
}

// One ride, and the legs of one route. Below, the pickup is on leg `i`, and `j` is that or a later
// one.
pub spec data Fitting {
  legs: List<Leg>,
  opens: Int,
  closes: Int,
  arrive_by: Int,
  boarding: Int,
  direct: Int,
}

pub spec fn Fitting.leg(self, i: Int) -> Leg { @legs.get(i) else Leg {} }

pub spec fn Fitting.picks_up_at(self, i: Int) -> Int {
  max(@leg(i).sets_off + @leg(i).to_pickup, @opens)
}

// When the car gets to the end of leg `j` with the party aboard.
pub spec fn Fitting.arrives(self, i: Int, j: Int) -> Int {
  decreases j - i

  if j <= i { return @picks_up_at(i) + @boarding + @leg(i).from_pickup }
  max(@arrives(i, j - 1) + @leg(j - 1).boarding, @leg(j - 1).leaves) + @leg(j).minutes
}

// When it leaves there, which is no sooner than it would have.
pub spec fn Fitting.goes_on(self, i: Int, j: Int) -> Int {
  max(@arrives(i, j) + @leg(j).boarding, @leg(j).leaves)
}

// The party is picked up in time, has room as far as leg `j`, and has made no visit late.
pub spec fn Fitting.is_aboard(self, i: Int, j: Int) -> Bool {
  decreases j - i

  if j <= i { return @leg(i).has_room and @picks_up_at(i) <= @closes }
  @is_aboard(i, j - 1) and @arrives(i, j - 1) <= @leg(j - 1).latest and @leg(j).has_room
}

pub spec fn Fitting.drops_at(self, i: Int, j: Int) -> Int {
  if j == i { @picks_up_at(i) + @boarding + @direct } else { @goes_on(i, j - 1) + @leg(j).to_drop }
}

pub spec fn Fitting.fits(self, i: Int, j: Int) -> Bool {
  0 <= i <= j < @legs.size
    and @is_aboard(i, j)
    and @drops_at(i, j) <= @arrive_by
    and @drops_at(i, j) + @boarding + @leg(j).from_drop <= @leg(j).latest
}

// The driving that the pickup adds by itself.
pub spec fn Fitting.detour(self, i: Int) -> Int {
  @leg(i).to_pickup + @leg(i).from_pickup - @leg(i).minutes
}

pub spec fn Fitting.cost(self, i: Int, j: Int) -> Int {
  before = if j == i { @leg(i).to_pickup + @direct } else { @detour(i) + @leg(j).to_drop }
  before + @leg(j).from_drop - @leg(j).minutes
}

// This is the cost of the cheapest way that fits, or none if no way does.
pub spec fn Fitting.is_least(self, cost: Int?) -> Bool {
  (if cost is some(least) { @has_fit(least) }) and every i in 0..@legs.size {
    every j in i..@legs.size {
      if @fits(i, j) { cost is some(least) and least <= @cost(i, j) }
    }
  }
}

pub spec fn Fitting.has_fit(self, cost: Int) -> Bool {
  any i in 0..@legs.size {
    any j in i..@legs.size { @fits(i, j) and @cost(i, j) == cost }
  }
}

// The route can be driven, its times are in order, and no detour saves time. Both searches rely on
// this to pass over ways that can't win.
pub spec fn Fitting.is_orderly(self) -> Bool {
  opaque
  @boarding >= 0 and 0 <= @direct <= too_far and every i in 0..@legs.size { @is_orderly_at(i) }
}

pub spec fn Fitting.is_orderly_at(self, i: Int) -> Bool {
  (leg, next) = (@leg(i), @leg(i + 1))
  0 <= leg.to_pickup <= too_far
    and 0 <= leg.from_pickup <= too_far
    and 0 <= leg.to_drop <= too_far
    and 0 <= leg.from_drop <= too_far
    and leg.minutes >= 0
    and leg.boarding >= 0
    and leg.minutes <= leg.to_pickup + leg.from_pickup
    and leg.minutes <= leg.to_drop + leg.from_drop
    and leg.sets_off + leg.minutes + leg.boarding <= leg.leaves <= leg.latest + leg.boarding
    and if i + 1 < @legs.size {
      next.sets_off == leg.leaves
        and leg.latest + leg.boarding + next.minutes <= next.latest
        and leg.to_pickup <= leg.minutes + next.to_pickup
        and leg.to_drop <= leg.minutes + next.to_drop
        and @direct <= leg.from_pickup + next.to_drop
    }
}
