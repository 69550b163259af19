// What the coordinator enters: a week's bookings, and the volunteers who can drive them.
import ./travel { Minutes, Place, TravelTimes }

pub table Day | title: Str {
  mon         | "Monday"
  tue         | "Tuesday"
  wed         | "Wednesday"
  thu         | "Thursday"
  fri         | "Friday"
  sat         | "Saturday"
  sun         | "Sunday"
}

// Both ends are included.
pub data Window { opens: Minutes, closes: Minutes } where opens <= closes

// A trip is two of the week's rides: the ride out, and right after it the ride home.
pub type Half = out | home

pub data Ride {
  passenger: Text,
  day: Day,
  from: Place,
  pickup: Window,
  to: Place,
  arrive_by: Minutes,
  uses_wheelchair: Bool,
  companions: u16,
  boarding: Minutes,         // The party takes this long to get in, and as long again to get out.
  is_standby: Bool = false,  // It's added to the sheets once the others have been planned.
  half: Half? = none,        // none unless it's part of a trip
}

// One `ride` or `trip` line. `first` is the index of its only ride, or of its ride out.
pub data Booking { first: Size }

// Each half of a trip has the other beside it.
pub spec fn are_in_pairs(rides: [Ride]) -> Bool {
  every i, ride in rides {
    (if ride.half == :out { i + 1 < rides.size and is_trip(ride, rides[i + 1]) })
      and if ride.half == :home { i > 0 and is_trip(rides[i - 1], ride) }
  }
}

// The same party goes back the way it came, and isn't due to be picked up until it has got out.
pub spec fn is_trip(out: Ride, home: Ride) -> Bool {
  out.half == :out
    and home.half == :home
    and home.passenger == out.passenger
    and home.day == out.day
    and home.from == out.to
    and home.to == out.from
    and home.uses_wheelchair == out.uses_wheelchair
    and home.companions == out.companions
    and home.boarding == out.boarding
    and home.is_standby == out.is_standby
    and home.pickup.opens >= out.arrive_by + out.boarding
    and home.pickup.opens > out.arrive_by
}

// A passenger in a wheelchair stays in it, so only their companions need seats.
pub fn Ride.seats(self) -> Int {
  Int(@companions) + if @uses_wheelchair { 0 } else { 1 }
}

pub fn Ride.wheelchairs(self) -> Int {
  if @uses_wheelchair { 1 } else { 0 }
}

// The seats don't include the driver's.
pub data Volunteer { name: Text, home: Place, seats: u16, wheelchair_spaces: u16 }

// Hours that a volunteer offers, from leaving home to getting back. `volunteer` is an index into
// the week's volunteers, and no two shifts of one volunteer overlap.
pub data Shift { volunteer: Size, day: Day, hours: Window }

// Of any two shifts that a volunteer has on one day, one is over by the time the other begins.
pub spec fn never_overlap(shifts: [Shift]) -> Bool {
  every i, a in shifts {
    every b in shifts[..i] {
      if a.volunteer == b.volunteer and a.day == b.day {
        a.hours.closes <= b.hours.opens or b.hours.closes <= a.hours.opens
      }
    }
  }
}

pub data Week {
  place_names: List<Text>,
  travel: TravelTimes,
  volunteers: List<Volunteer>,
  shifts: List<Shift>,
  rides: List<Ride>,
}

// Returns the index of the other ride of the same trip.
pub fn Week.other_half(self, ride: Size) -> Size? {
  match try @rides[ride].half {
    :out => ride + 1
    :home => ride - 1
  }
}

// Returns none unless the ride is a trip's ride out.
pub fn Week.ride_home(self, ride: Size) -> Size? {
  if @rides[ride].half == :out { @other_half(ride) } else { none }
}

pub fn Week.booking_of(self, ride: Size) -> Booking {
  Booking { first: min(ride, @other_half(ride) else ride) }
}

pub fn Week.rides_of(self, booking: Booking) -> List<Size> {
  if @ride_home(booking.first) is some(home) { [booking.first, home] } else { [booking.first] }
}

// Lists the bookings that begin with one of these rides, in the same order.
pub fn Week.bookings_among(self, rides: [Size]) -> List<Booking> {
  rides.filter(ride => @booking_of(ride).first == ride).map(first => Booking { first })
}
