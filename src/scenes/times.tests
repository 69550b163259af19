// The times on a sheet, at the edges of what's allowed.
import server/scenarios
import ../main { expect_report }

test "an outing can end at midnight, and left-over rides are listed by day and time"
    with scenarios {
  week = """
    road, Ashby, Surgery, 10
    road, Isle, Quay, 5
    volunteer, Ann, Ashby, seats 1
    volunteer, Raj, Ashby, seats 4, wheelchairs 1
    hours, Ann, sun, 22:00-24:00
    hours, Ann, mon, 08:00-12:00
    ride, Zoe, sat, Ashby, 09:00, Surgery, by 09:30
    ride, Eve, mon, Ashby, 11:00, Surgery, by 11:30, wheelchair
    ride, Ian, mon, Ashby, 09:00, Isle, by 12:00
    ride, Tom, sun, Surgery, 23:46, Ashby, by 24:00
    """
  report = """
    Ann
      Monday 08:00-12:00: not needed
      Sunday 22:00-24:00: 1 ride, 20 minutes of driving
        23:36  Leave home  Ashby
        23:46  Pick up     Surgery  Tom  promised 23:46
        23:58  Drop off    Ashby    Tom  promised by 24:00
        24:00  Back home   Ashby

    Raj
      No hours this week

    Left over
      Monday 09:00: Ian, Ashby to Isle by 12:00
        The roads that were entered don't make that journey in a day.
      Monday 11:00: Eve (wheelchair), Ashby to Surgery by 11:30
        No vehicle that day has the seats or wheelchair space.
      Saturday 09:00: Zoe, Ashby to Surgery by 09:30
        No volunteer has hours that day.

    Placed 1 of 4 rides, with 20 minutes of driving.

    """
  expect_report(week, report)
}

test "parties board one after another, and nothing limits their time aboard" with scenarios {
  week = """
    road, Ashby, Surgery, 10
    road, Surgery, Hall, 5
    volunteer, Ann, Ashby, seats 3
    hours, Ann, mon, 08:00-12:00
    hours, Ann, tue, 07:00-18:00
    ride, Cy, mon, Ashby, 09:00, Hall, by 10:00
    ride, Di, mon, Ashby, 09:00, Surgery, by 10:00
    ride, Al, tue, Ashby, 08:00, Surgery, by 17:00
    ride, Bo, tue, Ashby, 16:00, Surgery, by 16:12
    """
  report = """
    Ann
      Monday 08:00-12:00: 1 ride, 20 minutes of driving
        09:00  Leave home  Ashby
        09:00  Pick up     Ashby    Di  promised 09:00
        09:12  Drop off    Surgery  Di  promised by 10:00
        09:24  Back home   Ashby
      Tuesday 07:00-18:00: 2 rides, 20 minutes of driving
        08:00  Leave home  Ashby
        08:00  Pick up     Ashby    Al  promised 08:00
        16:00  Pick up     Ashby    Bo  promised 16:00
        16:12  Drop off    Surgery  Bo  promised by 16:12
        16:14  Drop off    Surgery  Al  promised by 17:00
        16:26  Back home   Ashby

    Left over
      Monday 09:00: Cy, Ashby to Hall by 10:00
        Every volunteer who could do it is busy with other rides.

    Placed 3 of 4 rides, with 40 minutes of driving.

    """
  expect_report(week, report)
}
