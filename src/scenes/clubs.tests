// A large group isn't kept out by one booking that clashes with it.
import server/scenarios { run_command }
import ../main { expect_report, with_tool }

const hall_roads_and_a_shopper = """
  road, Ashby, Shop, 5
  road, Ashby, Bramley, 20
  road, Bramley, Hall, 10
  trip, Al, mon, Ashby, 10:10-10:20, Shop, by 10:45, back 12:00-12:15, by 12:45

  """

test "a bus takes sixteen of a club before one shopper, however many have booked" with scenarios {
  set_time_limit(120s)
  var week =
    hall_roads_and_a_shopper + "volunteer, Bus, Ashby, seats 16\nhours, Bus, mon, 08:00-17:00\n"
  for i in 0..each(32, 33, 200) {
    week.add("trip, M{i}, mon, Bramley, 10:00-10:30, Hall, by 11:30, back 14:00-14:30, by 15:30\n")
  }

  if each(false, true) { week = week.lines().reversed().join("\n") }
  with_tool(() => {
    expect run_command("", input: week).stdout.contains("\nPlaced 32 of ")
  })
}

test "a car takes the only two of a large club who can share it" with scenarios {
  var week = hall_roads_and_a_shopper + """
    volunteer, Ann, Ashby, seats 2
    hours, Ann, mon, 08:00-17:00
    trip, M1, mon, Bramley, 10:00, Hall, by 10:14, back 14:00, by 14:14
    trip, M2, mon, Bramley, 10:02, Hall, by 10:16, back 14:02, by 14:16

    """
  var rides_out = "", rides_home = ""
  busy = "    Every volunteer who could do it is busy with other rides.\n"
  for i in 3..=33 {
    week.add(
      "trip, M{i}, mon, Bramley, 10:00, Hall, by 10:15, back 14:00, by 14:15, companions 1\n"
    )
    rides_out.add("  Monday 10:00: M{i} (1 companion), Bramley to Hall by 10:15\n{busy}")
    rides_home.add("  Monday 14:00: M{i} (1 companion), Hall to Bramley by 14:15\n{busy}")
  }

  sheet = """
    Ann
      Monday 08:00-17:00: 4 rides, 60 minutes of driving
        09:40  Leave home  Ashby
        10:00  Pick up     Bramley  M1  promised 10:00
        10:02  Pick up     Bramley  M2  promised 10:02
        10:14  Drop off    Hall     M1  promised by 10:14, back with Ann at 14:00
        10:16  Drop off    Hall     M2  promised by 10:16, back with Ann at 14:02
        14:00  Pick up     Hall     M1  promised 14:00
        14:02  Pick up     Hall     M2  promised 14:02
        14:14  Drop off    Bramley  M1  promised by 14:14
        14:16  Drop off    Bramley  M2  promised by 14:16
        14:38  Back home   Ashby

    Left over
    {rides_out}  Monday 10:10-10:20: Al, Ashby to Shop by 10:45
    {busy}  Monday 12:00-12:15: Al, Shop to Ashby by 12:45
        It would fit, but not with the other half of the trip.
    {rides_home}
    Placed 4 of 68 rides, with 60 minutes of driving.

    """
  expect_report(week, sheet)
}
