// These tests run the real main on a simulated machine.
import random
import server/scenarios { CommandResult, run_command, start_command, write_file }

const small_week = """
  road, Ashby, Bramley, 10
  road, Bramley, Surgery, 15, 20
  volunteer, Ann, Ashby, seats 2, wheelchairs 1
  volunteer, Bo, Bramley, seats 4
  hours, Ann, tue, 09:00-12:00
  hours, Ann, mon, 08:00-12:00
  ride, Mrs Patel, mon, Ashby, 09:00-09:20, Surgery, by 10:00, wheelchair, companions 1
  ride, Tom, mon, Bramley, 09:20, Surgery, by 09:37
  ride, Zoe, sat, Bramley, 09:00-09:30, Ashby, by 10:00
  ride, Tom, mon, Surgery, 14:00-14:15, Bramley, by 15:00
  """

const small_report = """
  Ann
    Monday 08:00-12:00: 2 rides, 55 minutes of driving
      09:00  Leave home  Ashby
      09:00  Pick up     Ashby    Mrs Patel (wheelchair, 1 companion)  promised 09:00-09:20
      09:20  Pick up     Bramley  Tom                                  promised 09:20
      09:37  Drop off    Surgery  Tom                                  promised by 09:37
      09:39  Drop off    Surgery  Mrs Patel                            promised by 10:00
      10:14  Back home   Ashby
    Tuesday 09:00-12:00: not needed

  Bo
    No hours this week

  Left over
    Monday 14:00-14:15: Tom, Surgery to Bramley by 15:00
      No volunteer with a suitable vehicle could do it within their hours.
      Careful: another ride of theirs that day is on a sheet, so they could be stranded.
    Saturday 09:00-09:30: Zoe, Bramley to Ashby by 10:00
      No volunteer has hours that day.

  Placed 2 of 4 rides, with 55 minutes of driving.

  """

fn with_tool(scene: fn()) {
  scenarios.run(main, autostart: false, files: [("week.csv", small_week)], scene)
}

test "the sheets are printed for a file or for standard input" with scenarios {
  with_tool(() => {
    expect run_command("week.csv --rounds 20") == CommandResult { stdout: small_report }
    expect run_command("-r 20 -t 1", input: small_week) == CommandResult { stdout: small_report }
  })
}

test "an empty week has nothing to plan" with scenarios {
  with_tool(() => {
    expect run_command("")
      == CommandResult { stdout: "Placed 0 of 0 rides, with 0 minutes of driving.\n" }
  })
}

test "a mistake in the input exits with 1, and one in the command with 2" with scenarios {
  with_tool(() => {
    expect run_command("", input: "\nvolunteer, Ann, Ashbee, seats 1") == CommandResult {
      exit_code: 1,
      stderr: "ride-planner: line 2: no road leads to \"Ashbee\"\n",
    }

    write_file("latin1.csv", [u8(0xe9)])
    expect run_command("latin1.csv")
      == CommandResult { exit_code: 1, stderr: "ride-planner: the input isn't UTF-8 text\n" }
    expect run_command("x")
      == CommandResult { exit_code: 2, stderr: "ride-planner: \"x\": no such file or folder\n" }
    expect run_command("week.csv --threads 0").exit_code == 2
    expect run_command("week.csv --rounds -1").exit_code == 2
  })
}

const hospital_roads = """
  road, Ashby, Surgery, 15
  road, Ashby, Coldwell, 20
  road, Coldwell, Hospital, 30

  """

test "hours with one time are a mistake, and no sheet is printed" with scenarios {
  week = hospital_roads + """
    volunteer, Ann, Ashby, seats 3
    hours, Ann, mon, {each("09:00", "14:00-14:00")}
    ride, Cy, mon, Ashby, 09:30-10:00, Surgery, by 11:00
    """
  with_tool(() => {
    expect run_command("", input: week) == CommandResult {
      exit_code: 1,
      stderr: "ride-planner: line 5: hours need a start and a later end, such as 09:00-13:00\n",
    }
  })
}

test "a spreadsheet can have a column for each option" with scenarios {
  week = hospital_roads + """
    volunteer,Raj,Ashby,,seats 2, ,wheelchairs 1,,
    hours,Raj,mon,08:00-13:00,,,,,
    ride,Ben,mon,Ashby,09:00-09:10,Surgery,by 09:40,,companions 1,
    ride,Eve,mon,Surgery,11:00-11:10,Ashby,by 12:00,wheelchair,,boarding 8
    """
  report = """
    Raj
      Monday 08:00-13:00: 2 rides, 30 minutes of driving
        09:00  Leave home  Ashby
        09:00  Pick up     Ashby    Ben (1 companion)  promised 09:00-09:10
        09:17  Drop off    Surgery  Ben                promised by 09:40
        11:00  Pick up     Surgery  Eve (wheelchair)   promised 11:00-11:10
        11:23  Drop off    Ashby    Eve                promised by 12:00
        11:31  Back home   Ashby

    Placed 2 of 2 rides, with 30 minutes of driving.

    """
  expect_report(week, report)
}

const one_van = hospital_roads + """
  volunteer, Raj, Ashby, seats 2, wheelchairs 1
  hours, Raj, mon, 08:00-13:00

  """

test "a wheelchair ride is placed even if that costs two others" with scenarios {
  week = one_van + """
    ride, Ben, mon, Ashby, 09:00-09:10, Surgery, by 09:40
    ride, Cy, mon, Ashby, 09:05-09:15, Surgery, by 09:30
    ride, Eve, mon, Coldwell, 09:00-09:10, Hospital, by 10:00, wheelchair
    """
  report = """
    Raj
      Monday 08:00-13:00: 1 ride, 100 minutes of driving
        08:40  Leave home  Ashby
        09:00  Pick up     Coldwell  Eve (wheelchair)  promised 09:00-09:10
        09:35  Drop off    Hospital  Eve               promised by 10:00
        10:30  Back home   Ashby

    Left over
      Monday 09:00-09:10: Ben, Ashby to Surgery by 09:40
        Every volunteer who could do it is busy with other rides.
      Monday 09:05-09:15: Cy, Ashby to Surgery by 09:30
        Every volunteer who could do it is busy with other rides.

    Placed 1 of 3 rides, with 100 minutes of driving.

    """
  expect_report(week, report)
}

test "of two rides that clash, the wheelchair ride is placed, even with more driving"
    with scenarios {
  week = one_van + """
    ride, Ben, mon, Ashby, 09:00-09:10, Surgery, by 09:40
    ride, Eve, mon, Coldwell, 09:00-09:10, Hospital, by 10:00, wheelchair
    """
  report = """
    Raj
      Monday 08:00-13:00: 1 ride, 100 minutes of driving
        08:40  Leave home  Ashby
        09:00  Pick up     Coldwell  Eve (wheelchair)  promised 09:00-09:10
        09:35  Drop off    Hospital  Eve               promised by 10:00
        10:30  Back home   Ashby

    Left over
      Monday 09:00-09:10: Ben, Ashby to Surgery by 09:40
        Every volunteer who could do it is busy with other rides.

    Placed 1 of 2 rides, with 100 minutes of driving.

    """
  expect_report(week, report, "--threads 2")
}

test "of two wheelchair rides that clash, the one that leaves room for another ride is placed"
    with scenarios {
  week = one_van + """
    ride, Dot, mon, Ashby, 09:00-09:10, Surgery, by 09:40, wheelchair
    ride, Eve, mon, Coldwell, 09:00-09:10, Hospital, by 09:45, wheelchair
    ride, Ben, mon, Hospital, 09:45-10:00, Coldwell, by 10:45
    """
  report = """
    Raj
      Monday 08:00-13:00: 2 rides, 100 minutes of driving
        08:40  Leave home  Ashby
        09:00  Pick up     Coldwell  Eve (wheelchair)  promised 09:00-09:10
        09:35  Drop off    Hospital  Eve               promised by 09:45
        09:45  Pick up     Hospital  Ben               promised 09:45-10:00
        10:17  Drop off    Coldwell  Ben               promised by 10:45
        10:39  Back home   Ashby

    Left over
      Monday 09:00-09:10: Dot (wheelchair), Ashby to Surgery by 09:40
        Every volunteer who could do it is busy with other rides.

    Placed 2 of 3 rides, with 100 minutes of driving.

    """
  expect_report(week, report)
}

test "a van still carries others where that costs no wheelchair ride" with scenarios {
  week = one_van + """
    volunteer, Ann, Ashby, seats 1
    hours, Ann, mon, 08:00-10:00
    ride, Ben, mon, Ashby, 09:00-09:10, Surgery, by 09:40, companions 1
    ride, Cy, mon, Surgery, 09:20-09:30, Ashby, by 09:50, companions 1
    ride, Flo, mon, Ashby, 08:30-08:40, Surgery, by 09:00
    ride, Eve, mon, Coldwell, 09:00-09:10, Hospital, by 10:00, wheelchair
    ride, Gus, mon, Coldwell, 11:00-11:30, Ashby, by 12:00
    """
  report = """
    Raj
      Monday 08:00-13:00: 2 rides, 100 minutes of driving
        08:40  Leave home  Ashby
        09:00  Pick up     Coldwell  Eve (wheelchair)  promised 09:00-09:10
        09:35  Drop off    Hospital  Eve               promised by 10:00
        11:00  Pick up     Coldwell  Gus               promised 11:00-11:30
        11:22  Drop off    Ashby     Gus               promised by 12:00
        11:24  Back home   Ashby

    Ann
      Monday 08:00-10:00: 1 ride, 30 minutes of driving
        08:30  Leave home  Ashby
        08:30  Pick up     Ashby    Flo  promised 08:30-08:40
        08:47  Drop off    Surgery  Flo  promised by 09:00
        09:04  Back home   Ashby

    Left over
      Monday 09:00-09:10: Ben (1 companion), Ashby to Surgery by 09:40
        Every volunteer who could do it is busy with other rides.
      Monday 09:20-09:30: Cy (1 companion), Surgery to Ashby by 09:50
        Every volunteer who could do it is busy with other rides.

    Placed 3 of 5 rides, with 130 minutes of driving.

    """
  expect_report(week, report)
}

const brook_roads = """
  road, Ashby, Surgery, 15, 18
  road, Brook, Surgery, 10

  """

fn expect_report(week: Str, report: Str, options: Str = "") {
  with_tool(() => {
    expect run_command(options, input: week) == CommandResult { stdout: report }
  })
}

test "a ride out says who drives the ride home, and when" with scenarios {
  week = brook_roads + """
    volunteer, Raj Shah, Ashby, seats 2, wheelchairs 1
    volunteer, Ann, Brook, seats 1, wheelchairs 1
    hours, Raj Shah, mon, 09:00-11:00
    hours, Ann, mon, 11:55-15:00
    trip, Eve Cole, mon, Ashby, 09:30-10:00, Surgery, by 11:00, back 12:00-12:30, by 13:30, wheelchair,, companions 1
    """
  report = """
    Raj Shah
      Monday 09:00-11:00: 1 ride, 33 minutes of driving
        09:30  Leave home  Ashby
        09:30  Pick up     Ashby    Eve Cole (wheelchair, 1 companion)  promised 09:30-10:00
        09:50  Drop off    Surgery  Eve Cole                            promised by 11:00, back with Ann at 12:05
        10:13  Back home   Ashby

    Ann
      Monday 11:55-15:00: 1 ride, 53 minutes of driving
        11:55  Leave home  Brook
        12:05  Pick up     Surgery  Eve Cole (wheelchair, 1 companion)  promised 12:00-12:30
        12:28  Drop off    Ashby    Eve Cole                            promised by 13:30
        12:58  Back home   Brook

    Placed 2 of 2 rides, with 86 minutes of driving.

    """
  expect_report(week, report)
}

test "a trip is left over whole, where two ride lines aren't" with scenarios {
  week = brook_roads + """
    volunteer, Ann, Ashby, seats 3
    hours, Ann, mon, 08:00-12:00
    trip, Ben, mon, Ashby, 09:00-09:10, Surgery, by 09:40, back 14:00-14:30, by 15:00
    ride, Cy, mon, Ashby, 09:00-09:10, Surgery, by 09:40
    ride, Cy, mon, Surgery, 14:00-14:30, Ashby, by 15:00
    """
  report = """
    Ann
      Monday 08:00-12:00: 1 ride, 33 minutes of driving
        09:00  Leave home  Ashby
        09:00  Pick up     Ashby    Cy  promised 09:00-09:10
        09:17  Drop off    Surgery  Cy  promised by 09:40
        09:37  Back home   Ashby

    Left over
      Monday 09:00-09:10: Ben, Ashby to Surgery by 09:40
        It would fit, but not with the other half of the trip.
      Monday 14:00-14:30: Ben, Surgery to Ashby by 15:00
        No volunteer with a suitable vehicle could do it within their hours.
      Monday 14:00-14:30: Cy, Surgery to Ashby by 15:00
        No volunteer with a suitable vehicle could do it within their hours.
        Careful: another ride of theirs that day is on a sheet, so they could be stranded.

    Placed 1 of 4 rides, with 33 minutes of driving.

    """
  expect_report(week, report)
}

test "a wheelchair user in the place of half a trip takes the other half off too" with scenarios {
  week = brook_roads + """
    volunteer, Raj, Ashby, seats 1, wheelchairs 1
    hours, Raj, tue, 08:00-16:00
    trip, Ben, tue, Ashby, 09:00, Surgery, by 09:20, back 13:00, by 13:25
    ride, Eve, tue, Brook, 13:00, Surgery, by 13:20, wheelchair
    """
  report = """
    Raj
      Tuesday 08:00-16:00: 1 ride, 53 minutes of driving
        12:35  Leave home  Ashby
        13:00  Pick up     Brook    Eve (wheelchair)  promised 13:00
        13:15  Drop off    Surgery  Eve               promised by 13:20
        13:38  Back home   Ashby

    Left over
      Tuesday 09:00: Ben, Ashby to Surgery by 09:20
        It would fit, but not with the other half of the trip.
      Tuesday 13:00: Ben, Surgery to Ashby by 13:25
        Every volunteer who could do it is busy with other rides.

    Placed 1 of 3 rides, with 53 minutes of driving.

    """
  expect_report(week, report)
}

test "a wheelchair trip that can't be finished holds no van" with scenarios {
  week = brook_roads + """
    volunteer, Raj, Ashby, seats 1, wheelchairs 1
    volunteer, Ann, Brook, seats 3
    hours, Raj, wed, 08:00-12:00
    hours, Ann, wed, 12:00-16:00
    trip, Eve, wed, Brook, 09:00, Surgery, by 09:20, back 13:00-13:30, by 14:00, wheelchair
    trip, Ben, wed, Ashby, 09:00, Surgery, by 09:20, back 13:00-13:30, by 14:00
    """
  report = """
    Raj
      Wednesday 08:00-12:00: 1 ride, 33 minutes of driving
        09:00  Leave home  Ashby
        09:00  Pick up     Ashby    Ben  promised 09:00
        09:17  Drop off    Surgery  Ben  promised by 09:20, back with Ann at 13:00
        09:37  Back home   Ashby

    Ann
      Wednesday 12:00-16:00: 1 ride, 53 minutes of driving
        12:50  Leave home  Brook
        13:00  Pick up     Surgery  Ben  promised 13:00-13:30
        13:20  Drop off    Ashby    Ben  promised by 14:00
        13:47  Back home   Brook

    Left over
      Wednesday 09:00: Eve (wheelchair), Brook to Surgery by 09:20
        Every volunteer who could do it is busy with other rides.
      Wednesday 13:00-13:30: Eve (wheelchair), Surgery to Brook by 14:00
        No volunteer with a suitable vehicle could do it within their hours.

    Placed 2 of 4 rides, with 86 minutes of driving.

    """
  expect_report(week, report)
}

test "a trip is left over if each half would fit, but not both" with scenarios {
  week = """
    road, Ashby, Surgery, 10
    road, Ashby, Brook, 10
    road, Brook, Surgery, 10
    volunteer, Raj, Ashby, seats 1, wheelchairs 1
    hours, Raj, thu, 08:00-12:00
    ride, Eve, thu, Brook, 09:00-09:40, Brook, by 09:50, wheelchair, boarding 10
    trip, Ben, thu, Ashby, 09:00, Surgery, by 09:15, back 09:45, by 10:00
    """
  report = """
    Raj
      Thursday 08:00-12:00: 1 ride, 20 minutes of driving
        08:50  Leave home  Ashby
        09:00  Pick up     Brook  Eve (wheelchair)  promised 09:00-09:40
        09:10  Drop off    Brook  Eve               promised by 09:50
        09:30  Back home   Ashby

    Left over
      Thursday 09:00: Ben, Ashby to Surgery by 09:15
        It would fit, but not with the other half of the trip.
      Thursday 09:45: Ben, Surgery to Ashby by 10:00
        It would fit, but not with the other half of the trip.

    Placed 1 of 3 rides, with 20 minutes of driving.

    """
  expect_report(week, report)
}

test "with no rounds, only a trip that would fit is blamed on them" with scenarios {
  week = brook_roads + """
    volunteer, Ann, Ashby, seats 3
    hours, Ann, fri, 08:00-12:00
    trip, Ben, fri, Ashby, 09:00, Surgery, by 09:30, back 09:32, by 10:00
    trip, Cy, fri, Ashby, 09:15, Surgery, by 09:45, back 11:00, by 11:10
    """
  report = """
    Ann
      Friday 08:00-12:00: not needed

    Left over
      Friday 09:00: Ben, Ashby to Surgery by 09:30
        It would fit, but the search ran out of rounds. Try more.
      Friday 09:15: Cy, Ashby to Surgery by 09:45
        It would fit, but not with the other half of the trip.
      Friday 09:32: Ben, Surgery to Ashby by 10:00
        It would fit, but the search ran out of rounds. Try more.
      Friday 11:00: Cy, Surgery to Ashby by 11:10
        The promised times are too close for boarding and the journey.

    Placed 0 of 4 rides, with 0 minutes of driving.

    """
  expect_report(week, report, "--rounds 0")
}

test "a ride out names the driver of the ride home even if it's the same one" with scenarios {
  week = one_van + "trip, Ben, mon, Ashby, 09:00, Surgery, by 09:20, back 11:00-11:30, by 12:00"
  with_tool(() => {
    expect run_command("", input: week).stdout
      .contains("Ben  promised by 09:20, back with Raj at 11:00\n")
  })
}

test "a trip that comes back too soon, or has a part missing, is a mistake" with scenarios {
  trip = each(
    "Eve, mon, Ashby, 09:30-10:00, Surgery, by 11:00, back 11:04-12:00, by 13:00, wheelchair",
    "Ben, mon, Ashby, 09:30-10:00, Surgery, by 11:00, back 12:00-12:30, companions 1",
  )
  week = brook_roads + """
    volunteer, Raj, Ashby, seats 2, wheelchairs 1
    hours, Raj, mon, 08:00-16:00
    trip, {trip}
    """
  with_tool(() => {
    found = run_command("", input: week)
    expect found.exit_code == 1 and found.stdout == ""
    expect found.stderr.starts_with("ride-planner: line 5: ")
  })
}

const bramley_roads = """
  road, Ashby, Bramley, 10
  road, Bramley, Surgery, 15
  road, Coldwell, Surgery, 20

  """

const one_car = bramley_roads + """
  volunteer, Ann, Ashby, seats 3
  hours, Ann, mon, 08:00-14:00

  """

test "a standby ride joins an outing" with scenarios {
  week = one_car + """
    ride, Tom, mon, Ashby, 09:00-09:20, Surgery, by 10:00
    ride, Sam, mon, Bramley, 09:20-09:30, Coldwell, by 10:30, standby
    """
  report = """
    Ann
      Monday 08:00-14:00: 2 rides, 90 minutes of driving
        09:00  Leave home  Ashby
        09:00  Pick up     Ashby     Tom  promised 09:00-09:20
        09:20  Pick up     Bramley   Sam  promised 09:20-09:30
        09:37  Drop off    Surgery   Tom  promised by 10:00
        09:59  Drop off    Coldwell  Sam  promised by 10:30
        10:46  Back home   Ashby

    Placed 2 of 2 rides, with 90 minutes of driving.

    """
  expect_report(week, report)
}

test "a standby ride takes nobody's place, even if its line comes first" with scenarios {
  week = one_car + """
    volunteer, Raj, Coldwell, seats 1
    hours, Raj, mon, 08:00-14:00
    ride, Sam, mon, Ashby, 09:00-09:10, Bramley, by 09:30, standby, companions 2
    ride, Tom, mon, Bramley, 09:00-09:05, Surgery, by 09:30
    """
  report = """
    Ann
      Monday 08:00-14:00: 1 ride, 50 minutes of driving
        08:50  Leave home  Ashby
        09:00  Pick up     Bramley  Tom  promised 09:00-09:05
        09:17  Drop off    Surgery  Tom  promised by 09:30
        09:44  Back home   Ashby

    Raj
      Monday 08:00-14:00: not needed

    Left over
      Monday 09:00-09:10: Sam (2 companions), Ashby to Bramley by 09:30
        Every volunteer who could do it is busy with other rides.

    Placed 1 of 2 rides, with 50 minutes of driving.

    """
  expect_report(week, report)
}

test "standby is first come first served, so a trip has no advantage" with scenarios {
  week = one_car + """
    ride, Tom, mon, Ashby, 12:30-12:40, Bramley, by 13:00
    ride, Sam, mon, Coldwell, 09:00-09:10, Surgery, by 09:40, standby
    trip, Pat, mon, Ashby, 09:00-09:10, Bramley, by 09:30, back 11:00-11:15, by 11:45, standby
    """
  report = """
    Ann
      Monday 08:00-14:00: 2 rides, 110 minutes of driving
        08:15  Leave home  Ashby
        09:00  Pick up     Coldwell  Sam  promised 09:00-09:10
        09:22  Drop off    Surgery   Sam  promised by 09:40
        12:30  Pick up     Ashby     Tom  promised 12:30-12:40
        12:42  Drop off    Bramley   Tom  promised by 13:00
        12:54  Back home   Ashby

    Left over
      Monday 09:00-09:10: Pat, Ashby to Bramley by 09:30
        Every volunteer who could do it is busy with other rides.
      Monday 11:00-11:15: Pat, Bramley to Ashby by 11:45
        It would fit, but not with the other half of the trip.

    Placed 2 of 4 rides, with 110 minutes of driving.

    """
  expect_report(week, report)
}

test "a standby trip can have two drivers, one of whom wasn't needed" with scenarios {
  week = bramley_roads + """
    volunteer, Ann, Ashby, seats 3
    hours, Ann, mon, 08:00-11:00
    volunteer, Raj, Coldwell, seats 3
    hours, Raj, mon, 11:00-14:00
    trip, Pat, mon, Bramley, 09:25-09:40, Surgery, by 10:00, back 12:00-12:15, by 13:00, standby
    ride, Tom, mon, Ashby, 09:00-09:20, Bramley, by 09:20
    """
  report = """
    Ann
      Monday 08:00-11:00: 2 rides, 50 minutes of driving
        09:00  Leave home  Ashby
        09:00  Pick up     Ashby    Tom  promised 09:00-09:20
        09:12  Drop off    Bramley  Tom  promised by 09:20
        09:25  Pick up     Bramley  Pat  promised 09:25-09:40
        09:42  Drop off    Surgery  Pat  promised by 10:00, back with Raj at 12:00
        10:09  Back home   Ashby

    Raj
      Monday 11:00-14:00: 1 ride, 70 minutes of driving
        11:40  Leave home  Coldwell
        12:00  Pick up     Surgery   Pat  promised 12:00-12:15
        12:17  Drop off    Bramley   Pat  promised by 13:00
        12:54  Back home   Coldwell

    Placed 3 of 3 rides, with 120 minutes of driving.

    """
  expect_report(week, report)
}

test "a standby ride isn't moved to suit a later one" with scenarios {
  week = one_car + """
    volunteer, Raj, Coldwell, seats 3
    hours, Raj, mon, 08:00-14:00
    ride, Tom, mon, Surgery, 09:00-09:20, Bramley, by 10:15, standby
    ride, Sam, mon, Coldwell, 08:30-08:40, Ashby, by 10:15, standby
    """
  report = """
    Ann
      Monday 08:00-14:00: 1 ride, 50 minutes of driving
        08:35  Leave home  Ashby
        09:00  Pick up     Surgery  Tom  promised 09:00-09:20
        09:17  Drop off    Bramley  Tom  promised by 10:15
        09:29  Back home   Ashby

    Raj
      Monday 08:00-14:00: 1 ride, 90 minutes of driving
        08:30  Leave home  Coldwell
        08:30  Pick up     Coldwell  Sam  promised 08:30-08:40
        09:17  Drop off    Ashby     Sam  promised by 10:15
        10:04  Back home   Coldwell

    Placed 2 of 2 rides, with 140 minutes of driving.

    """
  expect_report(week, report)
}

test "a standby trip is placed even with no rounds" with scenarios {
  week = bramley_roads + """
    volunteer, Raj, Coldwell, seats 2, wheelchairs 1
    hours, Raj, mon, 08:00-14:00
    trip, Eve, mon, Coldwell, 09:00-09:20, Surgery, by 10:00, back 11:00-11:30, by 12:30, , STANDBY, , wheelchair
    """
  report = """
    Raj
      Monday 08:00-14:00: 2 rides, 40 minutes of driving
        09:00  Leave home  Coldwell
        09:00  Pick up     Coldwell  Eve (wheelchair)  promised 09:00-09:20
        09:25  Drop off    Surgery   Eve               promised by 10:00, back with Raj at 11:00
        11:00  Pick up     Surgery   Eve (wheelchair)  promised 11:00-11:30
        11:25  Drop off    Coldwell  Eve               promised by 12:30
        11:30  Back home   Coldwell

    Placed 2 of 2 rides, with 40 minutes of driving.

    """
  expect_report(week, report, "--rounds 0")
}

test "standby twice, or with a value, is a mistake" with scenarios {
  booking = each(
    "ride, Tom, mon, Ashby, 09:00-09:20, Surgery, by 10:00, standby, companions 1, standby",
    "trip, Pat, mon, Ashby, 09:00-09:10, Bramley, by 09:30, back 11:00-11:15, by 11:45, standby 1",
  )
  week = one_car + "ride, Sam, mon, Bramley, 09:20-09:30, Surgery, by 10:30, standby\n{booking}\n"
  with_tool(() => {
    found = run_command("", input: week)
    expect found.exit_code == 1 and found.stdout == ""
    expect found.stderr.starts_with("ride-planner: line 7: ")
  })
}

const hall_roads_and_a_shopper = """
  road, Ashby, Shop, 5
  road, Ashby, Bramley, 20
  road, Bramley, Hall, 10
  trip, Al, mon, Ashby, 10:10-10:20, Shop, by 10:45, back 12:00-12:15, by 12:45

  """

test "a bus takes sixteen of a club before one shopper, however many have booked" with scenarios {
  set_time_limit(120s)
  var week =
    hall_roads_and_a_shopper + "volunteer, Bus, Ashby, seats 16\nhours, Bus, mon, 08:00-17:00\n"
  for i in 0..each(32, 33, 200) {
    week.add("trip, M{i}, mon, Bramley, 10:00-10:30, Hall, by 11:30, back 14:00-14:30, by 15:30\n")
  }

  if each(false, true) { week = week.lines().reversed().join("\n") }
  with_tool(() => {
    expect run_command("", input: week).stdout.contains("\nPlaced 32 of ")
  })
}

test "a car takes the only two of a large club who can share it" with scenarios {
  var week = hall_roads_and_a_shopper + """
    volunteer, Ann, Ashby, seats 2
    hours, Ann, mon, 08:00-17:00
    trip, M1, mon, Bramley, 10:00, Hall, by 10:14, back 14:00, by 14:14
    trip, M2, mon, Bramley, 10:02, Hall, by 10:16, back 14:02, by 14:16

    """
  var rides_out = "", rides_home = ""
  busy = "    Every volunteer who could do it is busy with other rides.\n"
  for i in 3..=33 {
    week.add(
      "trip, M{i}, mon, Bramley, 10:00, Hall, by 10:15, back 14:00, by 14:15, companions 1\n"
    )
    rides_out.add("  Monday 10:00: M{i} (1 companion), Bramley to Hall by 10:15\n{busy}")
    rides_home.add("  Monday 14:00: M{i} (1 companion), Hall to Bramley by 14:15\n{busy}")
  }

  sheet = """
    Ann
      Monday 08:00-17:00: 4 rides, 60 minutes of driving
        09:40  Leave home  Ashby
        10:00  Pick up     Bramley  M1  promised 10:00
        10:02  Pick up     Bramley  M2  promised 10:02
        10:14  Drop off    Hall     M1  promised by 10:14, back with Ann at 14:00
        10:16  Drop off    Hall     M2  promised by 10:16, back with Ann at 14:02
        14:00  Pick up     Hall     M1  promised 14:00
        14:02  Pick up     Hall     M2  promised 14:02
        14:14  Drop off    Bramley  M1  promised by 14:14
        14:16  Drop off    Bramley  M2  promised by 14:16
        14:38  Back home   Ashby

    Left over
    {rides_out}  Monday 10:10-10:20: Al, Ashby to Shop by 10:45
    {busy}  Monday 12:00-12:15: Al, Shop to Ashby by 12:45
        It would fit, but not with the other half of the trip.
    {rides_home}
    Placed 4 of 68 rides, with 60 minutes of driving.

    """
  expect_report(week, sheet)
}

test "a trip that's lost to a standby booking says so, and one that never had a seat doesn't"
    with scenarios {
  week = """
    road, A, B, 10
    road, A, C, 3
    volunteer, Van, A, seats 2, wheelchairs 1
    hours, Van, mon, 08:00-16:00
    trip, Al, mon, A, 08:58, B, by 09:17, back 12:00, by 12:15
    ride, Cy, mon, C, 08:55-09:00, B, by 09:17
    ride, Bo, mon, A, 09:00, B, by 09:17
    trip, Eve, mon, A, 09:02-09:15, B, by 09:45, back 12:10, by 12:30, wheelchair, companions 1, standby
    """
  report = """
    Van
      Monday 08:00-16:00: 3 rides, 20 minutes of driving
        09:00  Leave home  A
        09:00  Pick up     A  Bo                             promised 09:00
        09:02  Pick up     A  Eve (wheelchair, 1 companion)  promised 09:02-09:15
        09:17  Drop off    B  Bo                             promised by 09:17
        09:19  Drop off    B  Eve                            promised by 09:45, back with Van at 12:10
        12:10  Pick up     B  Eve (wheelchair, 1 companion)  promised 12:10
        12:25  Drop off    A  Eve                            promised by 12:30
        12:30  Back home   A

    Left over
      Monday 08:55-09:00: Cy, C to B by 09:17
        Every volunteer who could do it is busy with other rides.
      Monday 08:58: Al, A to B by 09:17
        Every volunteer who could do it is busy with other rides.
        Was with Van, until room was made for Eve.
      Monday 12:00: Al, B to A by 12:15
        Every volunteer who could do it is busy with other rides.
        Was with Van, until room was made for Eve.

    Placed 3 of 6 rides, with 20 minutes of driving.

    """
  expect_report(week, report)
}

test "a lost ride says who it was with whatever its reason, and those not in the way stay"
    with scenarios {
  week = """
    road, A, B, 10
    road, A, C, 3
    volunteer, Van, A, seats 2, wheelchairs 1
    hours, Van, mon, 08:00-16:00
    trip, Al, mon, A, 08:58, B, by 09:17, back 12:00, by 12:15
    volunteer, Car, C, seats 1
    hours, Car, mon, 08:00-11:00
    ride, Bo, mon, A, 09:00, B, by 09:17
    trip, Eve, mon, A, 09:02-09:15, B, by 09:45, back 12:10, by 12:30, wheelchair, companions 1, standby
    """
  report = """
    Van
      Monday 08:00-16:00: 3 rides, 20 minutes of driving
        09:00  Leave home  A
        09:00  Pick up     A  Bo                             promised 09:00
        09:02  Pick up     A  Eve (wheelchair, 1 companion)  promised 09:02-09:15
        09:17  Drop off    B  Bo                             promised by 09:17
        09:19  Drop off    B  Eve                            promised by 09:45, back with Van at 12:10
        12:10  Pick up     B  Eve (wheelchair, 1 companion)  promised 12:10
        12:25  Drop off    A  Eve                            promised by 12:30
        12:30  Back home   A

    Car
      Monday 08:00-11:00: not needed

    Left over
      Monday 08:58: Al, A to B by 09:17
        It would fit, but not with the other half of the trip.
        Was with Van, until room was made for Eve.
      Monday 12:00: Al, B to A by 12:15
        Every volunteer who could do it is busy with other rides.
        Was with Van, until room was made for Eve.

    Placed 3 of 5 rides, with 20 minutes of driving.

    """
  expect_report(week, report)
}

test "each ride of a lost trip names its own driver, before any warning" with scenarios {
  week = """
    road, Ashby, Surgery, 10
    volunteer, Raj, Ashby, seats 1, wheelchairs 1
    volunteer, Ann, Ashby, seats 1
    hours, Raj, mon, 08:00-11:00
    hours, Ann, mon, 11:30-17:00
    trip, Tom, mon, Ashby, 09:00, Surgery, by 09:20, back 12:00, by 12:20
    ride, Tom, mon, Ashby, 15:00, Surgery, by 15:20
    ride, Eve, mon, Surgery, 09:00, Ashby, by 09:20, wheelchair, standby
    """
  report = """
    Raj
      Monday 08:00-11:00: 1 ride, 20 minutes of driving
        08:50  Leave home  Ashby
        09:00  Pick up     Surgery  Eve (wheelchair)  promised 09:00
        09:15  Drop off    Ashby    Eve               promised by 09:20
        09:20  Back home   Ashby

    Ann
      Monday 11:30-17:00: 1 ride, 20 minutes of driving
        15:00  Leave home  Ashby
        15:00  Pick up     Ashby    Tom  promised 15:00
        15:12  Drop off    Surgery  Tom  promised by 15:20
        15:24  Back home   Ashby

    Left over
      Monday 09:00: Tom, Ashby to Surgery by 09:20
        Every volunteer who could do it is busy with other rides.
        Was with Raj, until room was made for Eve.
        Careful: another ride of theirs that day is on a sheet, so they could be stranded.
      Monday 12:00: Tom, Surgery to Ashby by 12:20
        It would fit, but not with the other half of the trip.
        Was with Ann, until room was made for Eve.
        Careful: another ride of theirs that day is on a sheet, so they could be stranded.

    Placed 2 of 4 rides, with 40 minutes of driving.

    """
  expect_report(week, report)
}

const one_seat = """
  road, Ashby, Surgery, 10
  volunteer, Ann, Ashby, seats 1
  hours, Ann, mon, 08:00-12:00

  """

test "a need that's only typed in the name is a mistake" with scenarios {
  (bookings, complaint) = each(
    (
      "ride, Al (Wheelchair), mon, Ashby, 09:00, Surgery, by 09:30",
      "line 4: the name says wheelchair, so add the option wheelchair, or change the name",
    ),
    (
      """
        ride, Bo, mon, Ashby, 10:00, Surgery, by 10:30
        trip, Al (2 companions), mon, Ashby, 09:00, Surgery, by 09:30, back 11:00, by 11:30, standby
        """,
      "line 5: the name says companion, so add the option companions N, even if N is 0",
    ),
  )
  with_tool(() => {
    expect run_command("", input: one_seat + bookings)
      == CommandResult { exit_code: 1, stderr: "ride-planner: {complaint}\n" }
  })
}

test "a need in a name is accepted with its option, or in the name of a volunteer or a place"
    with scenarios {
  week = """
    road, Ashby, Wheelchair Clinic, 10
    volunteer, Wheelchair Van, Ashby, seats 1, wheelchairs 1
    hours, Wheelchair Van, mon, 08:00-12:00
    ride, Al with wheelchair, mon, Ashby, 09:00, Wheelchair Clinic, by 09:30, wheelchair
    ride, Jo Companion, mon, Wheelchair Clinic, 10:00, Ashby, by 10:30, companions 0
    """
  report = """
    Wheelchair Van
      Monday 08:00-12:00: 2 rides, 20 minutes of driving
        09:00  Leave home  Ashby
        09:00  Pick up     Ashby              Al with wheelchair (wheelchair)  promised 09:00
        09:15  Drop off    Wheelchair Clinic  Al with wheelchair               promised by 09:30
        10:00  Pick up     Wheelchair Clinic  Jo Companion                     promised 10:00
        10:12  Drop off    Ashby              Jo Companion                     promised by 10:30
        10:14  Back home   Ashby

    Placed 2 of 2 rides, with 20 minutes of driving.

    """
  expect_report(week, report)
}

test "names match whatever their spaces and apostrophes, and print as they were typed"
    with scenarios {
  week = """
    road, Ashby, Market Square, 5
    road, Market  Square, Surgery, 5
    road, Ashby, Surgery, 40
    volunteer, Ann Lee, Ashby, seats 3
    hours, Ann\u{a0}Lee, mon, 08:00-12:00
    ride, Pat O'Neil, mon, Ashby, 09:00, Surgery, by 09:30
    ride, Pat O’Neil, mon, Surgery, 14:00, Ashby, by 14:30
    """
  report = """
    Ann Lee
      Monday 08:00-12:00: 1 ride, 20 minutes of driving
        09:00  Leave home  Ashby
        09:00  Pick up     Ashby    Pat O'Neil  promised 09:00
        09:12  Drop off    Surgery  Pat O'Neil  promised by 09:30
        09:24  Back home   Ashby

    Left over
      Monday 14:00: Pat O’Neil, Surgery to Ashby by 14:30
        No volunteer with a suitable vehicle could do it within their hours.
        Careful: another ride of theirs that day is on a sheet, so they could be stranded.

    Placed 1 of 2 rides, with 20 minutes of driving.

    """
  expect_report(week, report)
}

// Types each _ as some spaces, and each ' as some apostrophe.
fn retyped(text: Str, edit rng: random.Rng) -> Text {
  var typed = ""
  for char in text.chars {
    match char {
      '_' => for _ in 0..rng.between(1, 3) { typed.add([" ", "\u{a0}"][rng.below(2)]) }
      '\'' => typed.add(["'", "‘", "’"][rng.below(3)])
      else => typed.push_char(char)
    }
  }

  typed
}

// Returns the words that were printed, as someone would read them out.
fn words_in(found: CommandResult) -> List<Text> {
  text = (found.stdout + found.stderr).replace("‘", "'").replace("’", "'").replace("\u{a0}", " ")
  text.words().map(word => copy word)
}

test "how a name's spaces and apostrophes are typed changes no plan, warning or complaint" (
  seed: u32,
) with scenarios {
  extra = each(
    "",
    "volunteer, Ann_D'Arcy, St_Ann's_Well, seats 1",
    "hours, Ann_D'Arcy, mon, 11:00-13:00",
    "road, King's_Lynn, St_Ann's_Well, 7",
    "road, King's_Lynn, King's_Lynn, 7",
  )
  week = """
    road, St_Ann's_Well, King's_Lynn, 5
    road, King's_Lynn, Dr_O'Dea's, 5
    volunteer, Ann_D'Arcy, St_Ann's_Well, seats 3
    hours, Ann_D'Arcy, mon, 08:00-12:00
    ride, Pat_O'Neil, mon, St_Ann's_Well, 09:00, Dr_O'Dea's, by 09:30
    trip, Pat_O'Neil, mon, Dr_O'Dea's, 14:00, King's_Lynn, by 14:30, back 15:00, by 15:30
    {extra}
    """
  var rng = random.new(seed)
  typed = retyped(week, edit rng)
  with_tool(() => {
    plain = run_command("-r 10", input: week.replace("_", " "))
    expect if extra == "" { plain.stdout.contains("Careful") } else { plain.exit_code == 1 }
    expect words_in(run_command("-r 10", input: typed)) == words_in(plain)
  })
}

test "a reader that goes away ends the tool with 141" with scenarios {
  with_tool(() => {
    process = start_command("week.csv --rounds 1")
    process.close_output()
    expect process.wait_for_exit(1m) == 141
  })
}

test "an outing can end at midnight, and left-over rides are listed by day and time"
    with scenarios {
  week = """
    road, Ashby, Surgery, 10
    road, Isle, Quay, 5
    volunteer, Ann, Ashby, seats 1
    volunteer, Raj, Ashby, seats 4, wheelchairs 1
    hours, Ann, sun, 22:00-24:00
    hours, Ann, mon, 08:00-12:00
    ride, Zoe, sat, Ashby, 09:00, Surgery, by 09:30
    ride, Eve, mon, Ashby, 11:00, Surgery, by 11:30, wheelchair
    ride, Ian, mon, Ashby, 09:00, Isle, by 12:00
    ride, Tom, sun, Surgery, 23:46, Ashby, by 24:00
    """
  report = """
    Ann
      Monday 08:00-12:00: not needed
      Sunday 22:00-24:00: 1 ride, 20 minutes of driving
        23:36  Leave home  Ashby
        23:46  Pick up     Surgery  Tom  promised 23:46
        23:58  Drop off    Ashby    Tom  promised by 24:00
        24:00  Back home   Ashby

    Raj
      No hours this week

    Left over
      Monday 09:00: Ian, Ashby to Isle by 12:00
        The roads that were entered don't make that journey in a day.
      Monday 11:00: Eve (wheelchair), Ashby to Surgery by 11:30
        No vehicle that day has the seats or wheelchair space.
      Saturday 09:00: Zoe, Ashby to Surgery by 09:30
        No volunteer has hours that day.

    Placed 1 of 4 rides, with 20 minutes of driving.

    """
  expect_report(week, report)
}

test "a spreadsheet's file is read as it was saved, with its lines in any order" with scenarios {
  rows = [
    "\"# Week 2, final\",,,,,,,,",
    "Trip,\"Jones, Mary\",Tuesday,ashby,11:30,Surgery,By 11:45,Back 12:00-12:30,By 13:00",
    "ride,Tom,tue,Ashby,11:55,Surgery,by 12:15,,",
    ",,,,,,,,",
    "hours,Ann,tue,12:00-16:00,,,,,",
    "hours,Ann,tue,8:00-12:00,,,,,",
    "volunteer,Ann,Ashby,seats 2,,,,,",
    "road,Ashby,Surgery,10,,,,,",
  ]
  report = """
    Ann
      Tuesday 08:00-12:00: 1 ride, 20 minutes of driving
        11:30  Leave home  Ashby
        11:30  Pick up     Ashby    Jones, Mary  promised 11:30
        11:42  Drop off    Surgery  Jones, Mary  promised by 11:45, back with Ann at 12:10
        11:54  Back home   Ashby
      Tuesday 12:00-16:00: 1 ride, 20 minutes of driving
        12:00  Leave home  Ashby
        12:10  Pick up     Surgery  Jones, Mary  promised 12:00-12:30
        12:22  Drop off    Ashby    Jones, Mary  promised by 13:00
        12:24  Back home   Ashby

    Left over
      Tuesday 11:55: Tom, Ashby to Surgery by 12:15
        No volunteer with a suitable vehicle could do it within their hours.

    Placed 2 of 3 rides, with 40 minutes of driving.

    """
  with_tool(() => {
    write_file("saved.csv", "\u{feff}{rows.join("\r\n")}\r\n")
    expect run_command("saved.csv") == CommandResult { stdout: report }
  })
}

test "parties board one after another, and nothing limits their time aboard" with scenarios {
  week = """
    road, Ashby, Surgery, 10
    road, Surgery, Hall, 5
    volunteer, Ann, Ashby, seats 3
    hours, Ann, mon, 08:00-12:00
    hours, Ann, tue, 07:00-18:00
    ride, Cy, mon, Ashby, 09:00, Hall, by 10:00
    ride, Di, mon, Ashby, 09:00, Surgery, by 10:00
    ride, Al, tue, Ashby, 08:00, Surgery, by 17:00
    ride, Bo, tue, Ashby, 16:00, Surgery, by 16:12
    """
  report = """
    Ann
      Monday 08:00-12:00: 1 ride, 20 minutes of driving
        09:00  Leave home  Ashby
        09:00  Pick up     Ashby    Di  promised 09:00
        09:12  Drop off    Surgery  Di  promised by 10:00
        09:24  Back home   Ashby
      Tuesday 07:00-18:00: 2 rides, 20 minutes of driving
        08:00  Leave home  Ashby
        08:00  Pick up     Ashby    Al  promised 08:00
        16:00  Pick up     Ashby    Bo  promised 16:00
        16:12  Drop off    Surgery  Bo  promised by 16:12
        16:14  Drop off    Surgery  Al  promised by 17:00
        16:26  Back home   Ashby

    Left over
      Monday 09:00: Cy, Ashby to Hall by 10:00
        Every volunteer who could do it is busy with other rides.

    Placed 3 of 4 rides, with 40 minutes of driving.

    """
  expect_report(week, report)
}

// The search gives Al the only van, which Eve then needs.
const al_has_the_van = """
  road, Ashby, Surgery, 10
  road, Ashby, Coldwell, 30
  volunteer, Van, Ashby, seats 2, wheelchairs 1
  hours, Van, mon, 08:00-16:00
  volunteer, Car, Surgery, seats 1
  hours, Car, mon, 08:00-12:00
  road, Ashby, Shop, 3
  ride, Al, mon, Ashby, 09:00, Shop, by 09:15
  ride, Eve, mon, Coldwell, 09:00, Ashby, by 09:40, wheelchair, standby
  """

test "a passenger who makes room for a standby wheelchair user goes by car" with scenarios {
  report = """
    Van
      Monday 08:00-16:00: 1 ride, 60 minutes of driving
        08:30  Leave home  Ashby
        09:00  Pick up     Coldwell  Eve (wheelchair)  promised 09:00
        09:35  Drop off    Ashby     Eve               promised by 09:40
        09:40  Back home   Ashby

    Car
      Monday 08:00-12:00: 1 ride, 26 minutes of driving
        08:50  Leave home  Surgery
        09:00  Pick up     Ashby    Al  promised 09:00
        09:05  Drop off    Shop     Al  promised by 09:15
        09:20  Back home   Surgery

    Placed 2 of 2 rides, with 86 minutes of driving.

    """
  expect_report(al_has_the_van, report)
}

test "no room is made for a standby wheelchair user if the rounds are too few" with scenarios {
  report = """
    Van
      Monday 08:00-16:00: 1 ride, 6 minutes of driving
        09:00  Leave home  Ashby
        09:00  Pick up     Ashby  Al  promised 09:00
        09:05  Drop off    Shop   Al  promised by 09:15
        09:10  Back home   Ashby

    Car
      Monday 08:00-12:00: not needed

    Left over
      Monday 09:00: Eve (wheelchair), Coldwell to Ashby by 09:40
        Every volunteer who could do it is busy with other rides.

    Placed 1 of 2 rides, with 6 minutes of driving.

    """
  expect_report(al_has_the_van, report, "--rounds 1")
}

test "a left-over ride gets the gap that a lost trip leaves" with scenarios {
  week = """
    road, Ashby, Surgery, 10
    road, Ashby, Coldwell, 30
    volunteer, Van, Ashby, seats 2, wheelchairs 1
    hours, Van, mon, 08:00-16:00
    trip, Al, mon, Ashby, 09:00, Surgery, by 09:15, back 14:00, by 14:15
    ride, Bo, mon, Ashby, 14:00, Surgery, by 14:15
    ride, Eve, mon, Coldwell, 09:00, Ashby, by 09:40, wheelchair, standby
    """
  report = """
    Van
      Monday 08:00-16:00: 2 rides, 80 minutes of driving
        08:30  Leave home  Ashby
        09:00  Pick up     Coldwell  Eve (wheelchair)  promised 09:00
        09:35  Drop off    Ashby     Eve               promised by 09:40
        14:00  Pick up     Ashby     Bo                promised 14:00
        14:12  Drop off    Surgery   Bo                promised by 14:15
        14:24  Back home   Ashby

    Left over
      Monday 09:00: Al, Ashby to Surgery by 09:15
        Every volunteer who could do it is busy with other rides.
        Was with Van, until room was made for Eve.
      Monday 14:00: Al, Surgery to Ashby by 14:15
        Every volunteer who could do it is busy with other rides.
        Was with Van, until room was made for Eve.

    Placed 2 of 4 rides, with 80 minutes of driving.

    """
  expect_report(week, report)
}

test "the earlier line stays in a van, even if that loses more rides" with scenarios {
  week = """
    road, Ashby, Surgery, 10
    volunteer, Van, Ashby, seats 2, wheelchairs 1
    hours, Van, mon, 08:00-16:00
    ride, Al, mon, Ashby, 08:58, Surgery, by 09:17
    trip, Bo, mon, Ashby, 09:00, Surgery, by 09:17, back 12:00, by 12:15
    ride, Eve, mon, Ashby, 09:02, Surgery, by 09:45, wheelchair, companions 1, standby
    """
  report = """
    Van
      Monday 08:00-16:00: 2 rides, 20 minutes of driving
        08:58  Leave home  Ashby
        08:58  Pick up     Ashby    Al                             promised 08:58
        09:02  Pick up     Ashby    Eve (wheelchair, 1 companion)  promised 09:02
        09:17  Drop off    Surgery  Al                             promised by 09:17
        09:19  Drop off    Surgery  Eve                            promised by 09:45
        09:34  Back home   Ashby

    Left over
      Monday 09:00: Bo, Ashby to Surgery by 09:17
        Every volunteer who could do it is busy with other rides.
        Was with Van, until room was made for Eve.
      Monday 12:00: Bo, Surgery to Ashby by 12:15
        It would fit, but not with the other half of the trip.
        Was with Van, until room was made for Eve.

    Placed 2 of 4 rides, with 20 minutes of driving.

    """
  expect_report(week, report)
}

test "a missing file is named, and no sheet is printed" with scenarios {
  with_tool(() => {
    expect run_command("missing.csv") == CommandResult {
      exit_code: 2,
      stderr: "ride-planner: \"missing.csv\": no such file or folder\n",
    }
  })
}
