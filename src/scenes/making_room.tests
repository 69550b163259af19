// Other passengers make room for a wheelchair user on standby.
import server/scenarios
import ../main { expect_report }

// The search gives Al the only van, which Eve then needs.
const al_has_the_van = """
  road, Ashby, Surgery, 10
  road, Ashby, Coldwell, 30
  volunteer, Van, Ashby, seats 2, wheelchairs 1
  hours, Van, mon, 08:00-16:00
  volunteer, Car, Surgery, seats 1
  hours, Car, mon, 08:00-12:00
  road, Ashby, Shop, 3
  ride, Al, mon, Ashby, 09:00, Shop, by 09:15
  ride, Eve, mon, Coldwell, 09:00, Ashby, by 09:40, wheelchair, standby
  """

test "a passenger who makes room for a standby wheelchair user goes by car" with scenarios {
  report = """
    Van
      Monday 08:00-16:00: 1 ride, 60 minutes of driving
        08:30  Leave home  Ashby
        09:00  Pick up     Coldwell  Eve (wheelchair)  promised 09:00
        09:35  Drop off    Ashby     Eve               promised by 09:40
        09:40  Back home   Ashby

    Car
      Monday 08:00-12:00: 1 ride, 26 minutes of driving
        08:50  Leave home  Surgery
        09:00  Pick up     Ashby    Al  promised 09:00
        09:05  Drop off    Shop     Al  promised by 09:15
        09:20  Back home   Surgery

    Placed 2 of 2 rides, with 86 minutes of driving.

    """
  expect_report(al_has_the_van, report)
}

test "no room is made for a standby wheelchair user if the rounds are too few" with scenarios {
  report = """
    Van
      Monday 08:00-16:00: 1 ride, 6 minutes of driving
        09:00  Leave home  Ashby
        09:00  Pick up     Ashby  Al  promised 09:00
        09:05  Drop off    Shop   Al  promised by 09:15
        09:10  Back home   Ashby

    Car
      Monday 08:00-12:00: not needed

    Left over
      Monday 09:00: Eve (wheelchair), Coldwell to Ashby by 09:40
        Every volunteer who could do it is busy with other rides.

    Placed 1 of 2 rides, with 6 minutes of driving.

    """
  expect_report(al_has_the_van, report, "--rounds 1")
}

test "the earlier line stays in a van, even if that loses more rides" with scenarios {
  week = """
    road, Ashby, Surgery, 10
    volunteer, Van, Ashby, seats 2, wheelchairs 1
    hours, Van, mon, 08:00-16:00
    ride, Al, mon, Ashby, 08:58, Surgery, by 09:17
    trip, Bo, mon, Ashby, 09:00, Surgery, by 09:17, back 12:00, by 12:15
    ride, Eve, mon, Ashby, 09:02, Surgery, by 09:45, wheelchair, companions 1, standby
    """
  report = """
    Van
      Monday 08:00-16:00: 2 rides, 20 minutes of driving
        08:58  Leave home  Ashby
        08:58  Pick up     Ashby    Al                             promised 08:58
        09:02  Pick up     Ashby    Eve (wheelchair, 1 companion)  promised 09:02
        09:17  Drop off    Surgery  Al                             promised by 09:17
        09:19  Drop off    Surgery  Eve                            promised by 09:45
        09:34  Back home   Ashby

    Left over
      Monday 09:00: Bo, Ashby to Surgery by 09:17
        Every volunteer who could do it is busy with other rides.
        Was with Van, until room was made for Eve.
      Monday 12:00: Bo, Surgery to Ashby by 12:15
        It would fit, but not with the other half of the trip.
        Was with Van, until room was made for Eve.

    Placed 2 of 4 rides, with 20 minutes of driving.

    """
  expect_report(week, report)
}

test "a left-over ride gets the gap that a lost trip leaves" with scenarios {
  week = """
    road, Ashby, Surgery, 10
    road, Ashby, Coldwell, 30
    volunteer, Van, Ashby, seats 2, wheelchairs 1
    hours, Van, mon, 08:00-16:00
    trip, Al, mon, Ashby, 09:00, Surgery, by 09:15, back 14:00, by 14:15
    ride, Bo, mon, Ashby, 14:00, Surgery, by 14:15
    ride, Eve, mon, Coldwell, 09:00, Ashby, by 09:40, wheelchair, standby
    """
  report = """
    Van
      Monday 08:00-16:00: 2 rides, 80 minutes of driving
        08:30  Leave home  Ashby
        09:00  Pick up     Coldwell  Eve (wheelchair)  promised 09:00
        09:35  Drop off    Ashby     Eve               promised by 09:40
        14:00  Pick up     Ashby     Bo                promised 14:00
        14:12  Drop off    Surgery   Bo                promised by 14:15
        14:24  Back home   Ashby

    Left over
      Monday 09:00: Al, Ashby to Surgery by 09:15
        Every volunteer who could do it is busy with other rides.
        Was with Van, until room was made for Eve.
      Monday 14:00: Al, Surgery to Ashby by 14:15
        Every volunteer who could do it is busy with other rides.
        Was with Van, until room was made for Eve.

    Placed 2 of 4 rides, with 80 minutes of driving.

    """
  expect_report(week, report)
}

test "a trip that's lost to a standby booking says so, and one that never had a seat doesn't"
    with scenarios {
  week = """
    road, A, B, 10
    road, A, C, 3
    volunteer, Van, A, seats 2, wheelchairs 1
    hours, Van, mon, 08:00-16:00
    trip, Al, mon, A, 08:58, B, by 09:17, back 12:00, by 12:15
    ride, Cy, mon, C, 08:55-09:00, B, by 09:17
    ride, Bo, mon, A, 09:00, B, by 09:17
    trip, Eve, mon, A, 09:02-09:15, B, by 09:45, back 12:10, by 12:30, wheelchair, companions 1, standby
    """
  report = """
    Van
      Monday 08:00-16:00: 3 rides, 20 minutes of driving
        09:00  Leave home  A
        09:00  Pick up     A  Bo                             promised 09:00
        09:02  Pick up     A  Eve (wheelchair, 1 companion)  promised 09:02-09:15
        09:17  Drop off    B  Bo                             promised by 09:17
        09:19  Drop off    B  Eve                            promised by 09:45, back with Van at 12:10
        12:10  Pick up     B  Eve (wheelchair, 1 companion)  promised 12:10
        12:25  Drop off    A  Eve                            promised by 12:30
        12:30  Back home   A

    Left over
      Monday 08:55-09:00: Cy, C to B by 09:17
        Every volunteer who could do it is busy with other rides.
      Monday 08:58: Al, A to B by 09:17
        Every volunteer who could do it is busy with other rides.
        Was with Van, until room was made for Eve.
      Monday 12:00: Al, B to A by 12:15
        Every volunteer who could do it is busy with other rides.
        Was with Van, until room was made for Eve.

    Placed 3 of 6 rides, with 20 minutes of driving.

    """
  expect_report(week, report)
}

test "a lost ride says who it was with whatever its reason, and those not in the way stay"
    with scenarios {
  week = """
    road, A, B, 10
    road, A, C, 3
    volunteer, Van, A, seats 2, wheelchairs 1
    hours, Van, mon, 08:00-16:00
    trip, Al, mon, A, 08:58, B, by 09:17, back 12:00, by 12:15
    volunteer, Car, C, seats 1
    hours, Car, mon, 08:00-11:00
    ride, Bo, mon, A, 09:00, B, by 09:17
    trip, Eve, mon, A, 09:02-09:15, B, by 09:45, back 12:10, by 12:30, wheelchair, companions 1, standby
    """
  report = """
    Van
      Monday 08:00-16:00: 3 rides, 20 minutes of driving
        09:00  Leave home  A
        09:00  Pick up     A  Bo                             promised 09:00
        09:02  Pick up     A  Eve (wheelchair, 1 companion)  promised 09:02-09:15
        09:17  Drop off    B  Bo                             promised by 09:17
        09:19  Drop off    B  Eve                            promised by 09:45, back with Van at 12:10
        12:10  Pick up     B  Eve (wheelchair, 1 companion)  promised 12:10
        12:25  Drop off    A  Eve                            promised by 12:30
        12:30  Back home   A

    Car
      Monday 08:00-11:00: not needed

    Left over
      Monday 08:58: Al, A to B by 09:17
        It would fit, but not with the other half of the trip.
        Was with Van, until room was made for Eve.
      Monday 12:00: Al, B to A by 12:15
        Every volunteer who could do it is busy with other rides.
        Was with Van, until room was made for Eve.

    Placed 3 of 5 rides, with 20 minutes of driving.

    """
  expect_report(week, report)
}

test "each ride of a lost trip names its own driver, before any warning" with scenarios {
  week = """
    road, Ashby, Surgery, 10
    volunteer, Raj, Ashby, seats 1, wheelchairs 1
    volunteer, Ann, Ashby, seats 1
    hours, Raj, mon, 08:00-11:00
    hours, Ann, mon, 11:30-17:00
    trip, Tom, mon, Ashby, 09:00, Surgery, by 09:20, back 12:00, by 12:20
    ride, Tom, mon, Ashby, 15:00, Surgery, by 15:20
    ride, Eve, mon, Surgery, 09:00, Ashby, by 09:20, wheelchair, standby
    """
  report = """
    Raj
      Monday 08:00-11:00: 1 ride, 20 minutes of driving
        08:50  Leave home  Ashby
        09:00  Pick up     Surgery  Eve (wheelchair)  promised 09:00
        09:15  Drop off    Ashby    Eve               promised by 09:20
        09:20  Back home   Ashby

    Ann
      Monday 11:30-17:00: 1 ride, 20 minutes of driving
        15:00  Leave home  Ashby
        15:00  Pick up     Ashby    Tom  promised 15:00
        15:12  Drop off    Surgery  Tom  promised by 15:20
        15:24  Back home   Ashby

    Left over
      Monday 09:00: Tom, Ashby to Surgery by 09:20
        Every volunteer who could do it is busy with other rides.
        Was with Raj, until room was made for Eve.
        Careful: another ride of theirs that day is on a sheet, so they could be stranded.
      Monday 12:00: Tom, Surgery to Ashby by 12:20
        It would fit, but not with the other half of the trip.
        Was with Ann, until room was made for Eve.
        Careful: another ride of theirs that day is on a sheet, so they could be stranded.

    Placed 2 of 4 rides, with 40 minutes of driving.

    """
  expect_report(week, report)
}
