// A trip's two rides are placed together or left over together.
import server/scenarios { run_command }
import ../main { expect_report, with_tool }
import ./fixtures { one_van }

const brook_roads = """
  road, Ashby, Surgery, 15, 18
  road, Brook, Surgery, 10

  """

test "a ride out says who drives the ride home, and when" with scenarios {
  week = brook_roads + """
    volunteer, Raj Shah, Ashby, seats 2, wheelchairs 1
    volunteer, Ann, Brook, seats 1, wheelchairs 1
    hours, Raj Shah, mon, 09:00-11:00
    hours, Ann, mon, 11:55-15:00
    trip, Eve Cole, mon, Ashby, 09:30-10:00, Surgery, by 11:00, back 12:00-12:30, by 13:30, wheelchair,, companions 1
    """
  report = """
    Raj Shah
      Monday 09:00-11:00: 1 ride, 33 minutes of driving
        09:30  Leave home  Ashby
        09:30  Pick up     Ashby    Eve Cole (wheelchair, 1 companion)  promised 09:30-10:00
        09:50  Drop off    Surgery  Eve Cole                            promised by 11:00, back with Ann at 12:05
        10:13  Back home   Ashby

    Ann
      Monday 11:55-15:00: 1 ride, 53 minutes of driving
        11:55  Leave home  Brook
        12:05  Pick up     Surgery  Eve Cole (wheelchair, 1 companion)  promised 12:00-12:30
        12:28  Drop off    Ashby    Eve Cole                            promised by 13:30
        12:58  Back home   Brook

    Placed 2 of 2 rides, with 86 minutes of driving.

    """
  expect_report(week, report)
}

test "a ride out names the driver of the ride home even if it's the same one" with scenarios {
  week = one_van + "trip, Ben, mon, Ashby, 09:00, Surgery, by 09:20, back 11:00-11:30, by 12:00"
  with_tool(() => {
    expect run_command("", input: week).stdout
      .contains("Ben  promised by 09:20, back with Raj at 11:00\n")
  })
}

test "a trip is left over whole, where two ride lines aren't" with scenarios {
  week = brook_roads + """
    volunteer, Ann, Ashby, seats 3
    hours, Ann, mon, 08:00-12:00
    trip, Ben, mon, Ashby, 09:00-09:10, Surgery, by 09:40, back 14:00-14:30, by 15:00
    ride, Cy, mon, Ashby, 09:00-09:10, Surgery, by 09:40
    ride, Cy, mon, Surgery, 14:00-14:30, Ashby, by 15:00
    """
  report = """
    Ann
      Monday 08:00-12:00: 1 ride, 33 minutes of driving
        09:00  Leave home  Ashby
        09:00  Pick up     Ashby    Cy  promised 09:00-09:10
        09:17  Drop off    Surgery  Cy  promised by 09:40
        09:37  Back home   Ashby

    Left over
      Monday 09:00-09:10: Ben, Ashby to Surgery by 09:40
        It would fit, but not with the other half of the trip.
      Monday 14:00-14:30: Ben, Surgery to Ashby by 15:00
        No volunteer with a suitable vehicle could do it within their hours.
      Monday 14:00-14:30: Cy, Surgery to Ashby by 15:00
        No volunteer with a suitable vehicle could do it within their hours.
        Careful: another ride of theirs that day is on a sheet, so they could be stranded.

    Placed 1 of 4 rides, with 33 minutes of driving.

    """
  expect_report(week, report)
}

test "a wheelchair user in the place of half a trip takes the other half off too" with scenarios {
  week = brook_roads + """
    volunteer, Raj, Ashby, seats 1, wheelchairs 1
    hours, Raj, tue, 08:00-16:00
    trip, Ben, tue, Ashby, 09:00, Surgery, by 09:20, back 13:00, by 13:25
    ride, Eve, tue, Brook, 13:00, Surgery, by 13:20, wheelchair
    """
  report = """
    Raj
      Tuesday 08:00-16:00: 1 ride, 53 minutes of driving
        12:35  Leave home  Ashby
        13:00  Pick up     Brook    Eve (wheelchair)  promised 13:00
        13:15  Drop off    Surgery  Eve               promised by 13:20
        13:38  Back home   Ashby

    Left over
      Tuesday 09:00: Ben, Ashby to Surgery by 09:20
        It would fit, but not with the other half of the trip.
      Tuesday 13:00: Ben, Surgery to Ashby by 13:25
        Every volunteer who could do it is busy with other rides.

    Placed 1 of 3 rides, with 53 minutes of driving.

    """
  expect_report(week, report)
}

test "a wheelchair trip that can't be finished holds no van" with scenarios {
  week = brook_roads + """
    volunteer, Raj, Ashby, seats 1, wheelchairs 1
    volunteer, Ann, Brook, seats 3
    hours, Raj, wed, 08:00-12:00
    hours, Ann, wed, 12:00-16:00
    trip, Eve, wed, Brook, 09:00, Surgery, by 09:20, back 13:00-13:30, by 14:00, wheelchair
    trip, Ben, wed, Ashby, 09:00, Surgery, by 09:20, back 13:00-13:30, by 14:00
    """
  report = """
    Raj
      Wednesday 08:00-12:00: 1 ride, 33 minutes of driving
        09:00  Leave home  Ashby
        09:00  Pick up     Ashby    Ben  promised 09:00
        09:17  Drop off    Surgery  Ben  promised by 09:20, back with Ann at 13:00
        09:37  Back home   Ashby

    Ann
      Wednesday 12:00-16:00: 1 ride, 53 minutes of driving
        12:50  Leave home  Brook
        13:00  Pick up     Surgery  Ben  promised 13:00-13:30
        13:20  Drop off    Ashby    Ben  promised by 14:00
        13:47  Back home   Brook

    Left over
      Wednesday 09:00: Eve (wheelchair), Brook to Surgery by 09:20
        Every volunteer who could do it is busy with other rides.
      Wednesday 13:00-13:30: Eve (wheelchair), Surgery to Brook by 14:00
        No volunteer with a suitable vehicle could do it within their hours.

    Placed 2 of 4 rides, with 86 minutes of driving.

    """
  expect_report(week, report)
}

test "a trip is left over if each half would fit, but not both" with scenarios {
  week = """
    road, Ashby, Surgery, 10
    road, Ashby, Brook, 10
    road, Brook, Surgery, 10
    volunteer, Raj, Ashby, seats 1, wheelchairs 1
    hours, Raj, thu, 08:00-12:00
    ride, Eve, thu, Brook, 09:00-09:40, Brook, by 09:50, wheelchair, boarding 10
    trip, Ben, thu, Ashby, 09:00, Surgery, by 09:15, back 09:45, by 10:00
    """
  report = """
    Raj
      Thursday 08:00-12:00: 1 ride, 20 minutes of driving
        08:50  Leave home  Ashby
        09:00  Pick up     Brook  Eve (wheelchair)  promised 09:00-09:40
        09:10  Drop off    Brook  Eve               promised by 09:50
        09:30  Back home   Ashby

    Left over
      Thursday 09:00: Ben, Ashby to Surgery by 09:15
        It would fit, but not with the other half of the trip.
      Thursday 09:45: Ben, Surgery to Ashby by 10:00
        It would fit, but not with the other half of the trip.

    Placed 1 of 3 rides, with 20 minutes of driving.

    """
  expect_report(week, report)
}

test "with no rounds, only a trip that would fit is blamed on them" with scenarios {
  week = brook_roads + """
    volunteer, Ann, Ashby, seats 3
    hours, Ann, fri, 08:00-12:00
    trip, Ben, fri, Ashby, 09:00, Surgery, by 09:30, back 09:32, by 10:00
    trip, Cy, fri, Ashby, 09:15, Surgery, by 09:45, back 11:00, by 11:10
    """
  report = """
    Ann
      Friday 08:00-12:00: not needed

    Left over
      Friday 09:00: Ben, Ashby to Surgery by 09:30
        It would fit, but the search ran out of rounds. Try more.
      Friday 09:15: Cy, Ashby to Surgery by 09:45
        It would fit, but not with the other half of the trip.
      Friday 09:32: Ben, Surgery to Ashby by 10:00
        It would fit, but the search ran out of rounds. Try more.
      Friday 11:00: Cy, Surgery to Ashby by 11:10
        The promised times are too close for boarding and the journey.

    Placed 0 of 4 rides, with 0 minutes of driving.

    """
  expect_report(week, report, "--rounds 0")
}

test "a trip that comes back too soon, or has a part missing, is a mistake" with scenarios {
  trip = each(
    "Eve, mon, Ashby, 09:30-10:00, Surgery, by 11:00, back 11:04-12:00, by 13:00, wheelchair",
    "Ben, mon, Ashby, 09:30-10:00, Surgery, by 11:00, back 12:00-12:30, companions 1",
  )
  week = brook_roads + """
    volunteer, Raj, Ashby, seats 2, wheelchairs 1
    hours, Raj, mon, 08:00-16:00
    trip, {trip}
    """
  with_tool(() => {
    found = run_command("", input: week)
    expect found.exit_code == 1 and found.stdout == ""
    expect found.stderr.starts_with("ride-planner: line 5: ")
  })
}
