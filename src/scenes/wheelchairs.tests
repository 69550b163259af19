// Wheelchair rides come before other rides.
import server/scenarios
import ../main { expect_report }
import ./fixtures { one_van }

test "a wheelchair ride is placed even if that costs two others" with scenarios {
  week = one_van + """
    ride, Ben, mon, Ashby, 09:00-09:10, Surgery, by 09:40
    ride, Cy, mon, Ashby, 09:05-09:15, Surgery, by 09:30
    ride, Eve, mon, Coldwell, 09:00-09:10, Hospital, by 10:00, wheelchair
    """
  report = """
    Raj
      Monday 08:00-13:00: 1 ride, 100 minutes of driving
        08:40  Leave home  Ashby
        09:00  Pick up     Coldwell  Eve (wheelchair)  promised 09:00-09:10
        09:35  Drop off    Hospital  Eve               promised by 10:00
        10:30  Back home   Ashby

    Left over
      Monday 09:00-09:10: Ben, Ashby to Surgery by 09:40
        Every volunteer who could do it is busy with other rides.
      Monday 09:05-09:15: Cy, Ashby to Surgery by 09:30
        Every volunteer who could do it is busy with other rides.

    Placed 1 of 3 rides, with 100 minutes of driving.

    """
  expect_report(week, report)
}

test "of two rides that clash, the wheelchair ride is placed, even with more driving"
    with scenarios {
  week = one_van + """
    ride, Ben, mon, Ashby, 09:00-09:10, Surgery, by 09:40
    ride, Eve, mon, Coldwell, 09:00-09:10, Hospital, by 10:00, wheelchair
    """
  report = """
    Raj
      Monday 08:00-13:00: 1 ride, 100 minutes of driving
        08:40  Leave home  Ashby
        09:00  Pick up     Coldwell  Eve (wheelchair)  promised 09:00-09:10
        09:35  Drop off    Hospital  Eve               promised by 10:00
        10:30  Back home   Ashby

    Left over
      Monday 09:00-09:10: Ben, Ashby to Surgery by 09:40
        Every volunteer who could do it is busy with other rides.

    Placed 1 of 2 rides, with 100 minutes of driving.

    """
  expect_report(week, report, "--threads 2")
}

test "of two wheelchair rides that clash, the one that leaves room for another ride is placed"
    with scenarios {
  week = one_van + """
    ride, Dot, mon, Ashby, 09:00-09:10, Surgery, by 09:40, wheelchair
    ride, Eve, mon, Coldwell, 09:00-09:10, Hospital, by 09:45, wheelchair
    ride, Ben, mon, Hospital, 09:45-10:00, Coldwell, by 10:45
    """
  report = """
    Raj
      Monday 08:00-13:00: 2 rides, 100 minutes of driving
        08:40  Leave home  Ashby
        09:00  Pick up     Coldwell  Eve (wheelchair)  promised 09:00-09:10
        09:35  Drop off    Hospital  Eve               promised by 09:45
        09:45  Pick up     Hospital  Ben               promised 09:45-10:00
        10:17  Drop off    Coldwell  Ben               promised by 10:45
        10:39  Back home   Ashby

    Left over
      Monday 09:00-09:10: Dot (wheelchair), Ashby to Surgery by 09:40
        Every volunteer who could do it is busy with other rides.

    Placed 2 of 3 rides, with 100 minutes of driving.

    """
  expect_report(week, report)
}

test "a van still carries others where that costs no wheelchair ride" with scenarios {
  week = one_van + """
    volunteer, Ann, Ashby, seats 1
    hours, Ann, mon, 08:00-10:00
    ride, Ben, mon, Ashby, 09:00-09:10, Surgery, by 09:40, companions 1
    ride, Cy, mon, Surgery, 09:20-09:30, Ashby, by 09:50, companions 1
    ride, Flo, mon, Ashby, 08:30-08:40, Surgery, by 09:00
    ride, Eve, mon, Coldwell, 09:00-09:10, Hospital, by 10:00, wheelchair
    ride, Gus, mon, Coldwell, 11:00-11:30, Ashby, by 12:00
    """
  report = """
    Raj
      Monday 08:00-13:00: 2 rides, 100 minutes of driving
        08:40  Leave home  Ashby
        09:00  Pick up     Coldwell  Eve (wheelchair)  promised 09:00-09:10
        09:35  Drop off    Hospital  Eve               promised by 10:00
        11:00  Pick up     Coldwell  Gus               promised 11:00-11:30
        11:22  Drop off    Ashby     Gus               promised by 12:00
        11:24  Back home   Ashby

    Ann
      Monday 08:00-10:00: 1 ride, 30 minutes of driving
        08:30  Leave home  Ashby
        08:30  Pick up     Ashby    Flo  promised 08:30-08:40
        08:47  Drop off    Surgery  Flo  promised by 09:00
        09:04  Back home   Ashby

    Left over
      Monday 09:00-09:10: Ben (1 companion), Ashby to Surgery by 09:40
        Every volunteer who could do it is busy with other rides.
      Monday 09:20-09:30: Cy (1 companion), Surgery to Ashby by 09:50
        Every volunteer who could do it is busy with other rides.

    Placed 3 of 5 rides, with 130 minutes of driving.

    """
  expect_report(week, report)
}
