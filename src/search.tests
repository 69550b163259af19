import ./input
import ./samples { Call }

fn calls_of(outing: Outing) -> List<Call> { outing.stops.map(stop => (stop.ride, stop.action)) }

test "every plan keeps the rules, however soon the search stops" (seed: u32, rounds: u8) {
  week = samples.random_week(seed, 5, 16, day_count: 2)
  found = plan_week(week, rounds % 32)
  for i, shift in week.shifts {
    expect samples.plain_driving(week, shift, calls_of(found.outings[i])) is not none
  }

  expect found.outings.sum(outing => outing.stops.size) == 2 * (16 - found.left_over.size)
}

test "no ride is left over that would fit on a sheet" (seed: u32) {
  week = samples.random_week(seed, 4, 12)
  found = plan_week(week, 60)
  for ride in found.left_over {
    for i, shift in week.shifts {
      expect samples.plain_best_insertion(week, shift, calls_of(found.outings[i]), ride) is none
    }
  }
}

test "one round gives each driver one ride, even if they all want the same driver" {
  week = input.read_week("""
    road, A, B, 10
    volunteer, Ann, A, seats 3
    volunteer, Bo, B, seats 3
    hours, Ann, mon, 08:00-12:00
    hours, Ann, mon, 13:00-17:00
    hours, Bo, mon, 08:00-12:00
    ride, P0, mon, A, 09:00-09:30, A, by 10:00
    ride, P1, mon, A, 09:00-09:30, A, by 10:00
    ride, P2, mon, A, 14:00-14:30, A, by 15:00
    """)
  found = plan_week(week, 1)
  expect found.outings.map(outing => outing.stops.map(stop => stop.ride)) == [[0, 0], [], [1, 1]]
  expect found.left_over == [2]
}
