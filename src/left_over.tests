import ./input
import ./samples
import ./search

// Plans Cy's ride and the ones given, and explains the first that's left over.
fn first_explanation(rides: Str, rounds: Size = 10) -> Explanation {
  week = input.read_week("""
    road, A, B, 10
    road, Isle, Harbor, 5
    volunteer, Ann, A, seats 1
    hours, Ann, mon, 08:00-12:00
    ride, Cy, mon, A, 09:00, A, by 09:10
    {rides}
    """) catch _ {
    panic("the sample is well formed")
  }

  explain(week, search.plan_week(week, rounds))[0]
}

fn reason(ride: Str) -> Reason { first_explanation("ride, Di, {ride}").reason }

test reason {
  "mon, A, 10:00, Isle, by 12:00"            => :no_road
  "mon, A, 10:00, B, by 10:11"               => :too_tight
  "tue, A, 10:00, B, by 10:12"               => :no_volunteer
  "mon, A, 10:00, B, by 11:00, wheelchair"   => :no_vehicle
  "mon, A, 10:00, B, by 11:00, companions 1" => :no_vehicle
  "mon, A, 11:37, B, by 12:00"               => :out_of_hours
  "mon, Isle, 10:00, Harbor, by 11:00"       => :out_of_hours
  "mon, A, 09:00, B, by 09:30"               => :all_busy
}

test "a ride that would still fit is blamed on the rounds" {
  expect first_explanation("ride, Di, mon, A, 11:36, B, by 12:00", rounds: 1).reason
    == :out_of_rounds
}

test "a passenger who is taken out but not brought back is pointed out" {
  expect first_explanation("ride, CY, mon, B, 15:00, A, by 16:00").has_other_ride
  expect not first_explanation("ride, Cy, tue, B, 15:00, A, by 16:00").has_other_ride
  expect not first_explanation("ride, Di, mon, B, 15:00, A, by 16:00").has_other_ride
}

test "a left-over trip only warns of stranding if the passenger has another ride" {
  trip = "mon, A, 10:00, B, by 10:30, back 15:00, by 16:00"
  expect first_explanation("trip, Di, {trip}")
    == Explanation { ride: 1, reason: :other_half, has_other_ride: false }
  expect first_explanation("trip, Cy, {trip}").has_other_ride
}

// Finds the first reason that applies, by driving each route that the ride could be added to.
fn plain_reason(week: Week, plan: Plan, index: Size) -> Reason {
  ride = week.rides[index]
  journey = week.travel.between(ride.from, ride.to)
  if journey > 24 * 60 { return :no_road }
  if ride.pickup.opens + ride.boarding + journey > ride.arrive_by { return :too_tight }

  shifts = week.shifts.filter(shift => shift.day == ride.day)
  if shifts.is_empty() { return :no_volunteer }

  in_wheelchairs = Int(ride.uses_wheelchair)
  has_vehicle = shifts.map(shift => week.volunteers[shift.volunteer]).any(volunteer => {
    in_wheelchairs <= volunteer.wheelchair_spaces
      and 1 + Int(ride.companions) - in_wheelchairs <= volunteer.seats
  })

  if not has_vehicle { return :no_vehicle }

  if shifts.all(shift => samples.plain_best_insertion(week, shift, [], index) is none) {
    return :out_of_hours
  }

  outings = samples.calls_by_shift(plan)
  for i, shift in week.shifts {
    if samples.plain_best_insertion(week, shift, outings[i], index) is none { continue }
    half = ride.half else return :out_of_rounds
    out = if half is :out { index } else { index - 1 }
    return if samples.plain_would_fit(week, outings, out) { :out_of_rounds } else { :other_half }
  }

  :all_busy
}

test "each ride gets the first reason that applies, and they're listed by time" (seed: u32) {
  var week = if each(false, true) {
    samples.awkward_day(seed, 3, 12)
  } else {
    samples.random_week(seed, 3, 12, day_count: 3)
  }

  if each(false, true) { week = samples.with_trips(week, seed) }
  found = search.plan_week(week, each(1, 20))
  entries = explain(week, found)
  for entry in entries { expect entry.reason == plain_reason(week, found, entry.ride) }

  rides = entries.map(entry => week.rides[entry.ride])
  expect rides.map(ride => (Int(ride.day), Int(ride.pickup.opens))).is_sorted()
}
