// Standby bookings are fitted in around the others.
import server/scenarios { run_command }
import ../main { expect_report, with_tool }

const bramley_roads = """
  road, Ashby, Bramley, 10
  road, Bramley, Surgery, 15
  road, Coldwell, Surgery, 20

  """

const one_car = bramley_roads + """
  volunteer, Ann, Ashby, seats 3
  hours, Ann, mon, 08:00-14:00

  """

test "a standby ride joins an outing" with scenarios {
  week = one_car + """
    ride, Tom, mon, Ashby, 09:00-09:20, Surgery, by 10:00
    ride, Sam, mon, Bramley, 09:20-09:30, Coldwell, by 10:30, standby
    """
  report = """
    Ann
      Monday 08:00-14:00: 2 rides, 90 minutes of driving
        09:00  Leave home  Ashby
        09:00  Pick up     Ashby     Tom  promised 09:00-09:20
        09:20  Pick up     Bramley   Sam  promised 09:20-09:30
        09:37  Drop off    Surgery   Tom  promised by 10:00
        09:59  Drop off    Coldwell  Sam  promised by 10:30
        10:46  Back home   Ashby

    Placed 2 of 2 rides, with 90 minutes of driving.

    """
  expect_report(week, report)
}

test "a standby ride takes nobody's place, even if its line comes first" with scenarios {
  week = one_car + """
    volunteer, Raj, Coldwell, seats 1
    hours, Raj, mon, 08:00-14:00
    ride, Sam, mon, Ashby, 09:00-09:10, Bramley, by 09:30, standby, companions 2
    ride, Tom, mon, Bramley, 09:00-09:05, Surgery, by 09:30
    """
  report = """
    Ann
      Monday 08:00-14:00: 1 ride, 50 minutes of driving
        08:50  Leave home  Ashby
        09:00  Pick up     Bramley  Tom  promised 09:00-09:05
        09:17  Drop off    Surgery  Tom  promised by 09:30
        09:44  Back home   Ashby

    Raj
      Monday 08:00-14:00: not needed

    Left over
      Monday 09:00-09:10: Sam (2 companions), Ashby to Bramley by 09:30
        Every volunteer who could do it is busy with other rides.

    Placed 1 of 2 rides, with 50 minutes of driving.

    """
  expect_report(week, report)
}

test "standby is first come first served, so a trip has no advantage" with scenarios {
  week = one_car + """
    ride, Tom, mon, Ashby, 12:30-12:40, Bramley, by 13:00
    ride, Sam, mon, Coldwell, 09:00-09:10, Surgery, by 09:40, standby
    trip, Pat, mon, Ashby, 09:00-09:10, Bramley, by 09:30, back 11:00-11:15, by 11:45, standby
    """
  report = """
    Ann
      Monday 08:00-14:00: 2 rides, 110 minutes of driving
        08:15  Leave home  Ashby
        09:00  Pick up     Coldwell  Sam  promised 09:00-09:10
        09:22  Drop off    Surgery   Sam  promised by 09:40
        12:30  Pick up     Ashby     Tom  promised 12:30-12:40
        12:42  Drop off    Bramley   Tom  promised by 13:00
        12:54  Back home   Ashby

    Left over
      Monday 09:00-09:10: Pat, Ashby to Bramley by 09:30
        Every volunteer who could do it is busy with other rides.
      Monday 11:00-11:15: Pat, Bramley to Ashby by 11:45
        It would fit, but not with the other half of the trip.

    Placed 2 of 4 rides, with 110 minutes of driving.

    """
  expect_report(week, report)
}

test "a standby trip can have two drivers, one of whom wasn't needed" with scenarios {
  week = bramley_roads + """
    volunteer, Ann, Ashby, seats 3
    hours, Ann, mon, 08:00-11:00
    volunteer, Raj, Coldwell, seats 3
    hours, Raj, mon, 11:00-14:00
    trip, Pat, mon, Bramley, 09:25-09:40, Surgery, by 10:00, back 12:00-12:15, by 13:00, standby
    ride, Tom, mon, Ashby, 09:00-09:20, Bramley, by 09:20
    """
  report = """
    Ann
      Monday 08:00-11:00: 2 rides, 50 minutes of driving
        09:00  Leave home  Ashby
        09:00  Pick up     Ashby    Tom  promised 09:00-09:20
        09:12  Drop off    Bramley  Tom  promised by 09:20
        09:25  Pick up     Bramley  Pat  promised 09:25-09:40
        09:42  Drop off    Surgery  Pat  promised by 10:00, back with Raj at 12:00
        10:09  Back home   Ashby

    Raj
      Monday 11:00-14:00: 1 ride, 70 minutes of driving
        11:40  Leave home  Coldwell
        12:00  Pick up     Surgery   Pat  promised 12:00-12:15
        12:17  Drop off    Bramley   Pat  promised by 13:00
        12:54  Back home   Coldwell

    Placed 3 of 3 rides, with 120 minutes of driving.

    """
  expect_report(week, report)
}

test "a standby ride isn't moved to suit a later one" with scenarios {
  week = one_car + """
    volunteer, Raj, Coldwell, seats 3
    hours, Raj, mon, 08:00-14:00
    ride, Tom, mon, Surgery, 09:00-09:20, Bramley, by 10:15, standby
    ride, Sam, mon, Coldwell, 08:30-08:40, Ashby, by 10:15, standby
    """
  report = """
    Ann
      Monday 08:00-14:00: 1 ride, 50 minutes of driving
        08:35  Leave home  Ashby
        09:00  Pick up     Surgery  Tom  promised 09:00-09:20
        09:17  Drop off    Bramley  Tom  promised by 10:15
        09:29  Back home   Ashby

    Raj
      Monday 08:00-14:00: 1 ride, 90 minutes of driving
        08:30  Leave home  Coldwell
        08:30  Pick up     Coldwell  Sam  promised 08:30-08:40
        09:17  Drop off    Ashby     Sam  promised by 10:15
        10:04  Back home   Coldwell

    Placed 2 of 2 rides, with 140 minutes of driving.

    """
  expect_report(week, report)
}

test "a standby trip is placed even with no rounds" with scenarios {
  week = bramley_roads + """
    volunteer, Raj, Coldwell, seats 2, wheelchairs 1
    hours, Raj, mon, 08:00-14:00
    trip, Eve, mon, Coldwell, 09:00-09:20, Surgery, by 10:00, back 11:00-11:30, by 12:30, , STANDBY, , wheelchair
    """
  report = """
    Raj
      Monday 08:00-14:00: 2 rides, 40 minutes of driving
        09:00  Leave home  Coldwell
        09:00  Pick up     Coldwell  Eve (wheelchair)  promised 09:00-09:20
        09:25  Drop off    Surgery   Eve               promised by 10:00, back with Raj at 11:00
        11:00  Pick up     Surgery   Eve (wheelchair)  promised 11:00-11:30
        11:25  Drop off    Coldwell  Eve               promised by 12:30
        11:30  Back home   Coldwell

    Placed 2 of 2 rides, with 40 minutes of driving.

    """
  expect_report(week, report, "--rounds 0")
}

test "standby twice, or with a value, is a mistake" with scenarios {
  booking = each(
    "ride, Tom, mon, Ashby, 09:00-09:20, Surgery, by 10:00, standby, companions 1, standby",
    "trip, Pat, mon, Ashby, 09:00-09:10, Bramley, by 09:30, back 11:00-11:15, by 11:45, standby 1",
  )
  week = one_car + "ride, Sam, mon, Bramley, 09:20-09:30, Surgery, by 10:30, standby\n{booking}\n"
  with_tool(() => {
    found = run_command("", input: week)
    expect found.exit_code == 1 and found.stdout == ""
    expect found.stderr.starts_with("ride-planner: line 7: ")
  })
}
