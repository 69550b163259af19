// Which names match, and needs that are typed in a name.
import random
import server/scenarios { CommandResult, run_command }
import ../main { expect_report, with_tool }

const one_seat = """
  road, Ashby, Surgery, 10
  volunteer, Ann, Ashby, seats 1
  hours, Ann, mon, 08:00-12:00

  """

test "a need that's only typed in the name is a mistake" with scenarios {
  (bookings, complaint) = each(
    (
      "ride, Al (Wheelchair), mon, Ashby, 09:00, Surgery, by 09:30",
      "line 4: the name says wheelchair, so add the option wheelchair, or change the name",
    ),
    (
      """
        ride, Bo, mon, Ashby, 10:00, Surgery, by 10:30
        trip, Al (2 companions), mon, Ashby, 09:00, Surgery, by 09:30, back 11:00, by 11:30, standby
        """,
      "line 5: the name says companion, so add the option companions N, even if N is 0",
    ),
  )
  with_tool(() => {
    expect run_command("", input: one_seat + bookings)
      == CommandResult { exit_code: 1, stderr: "ride-planner: {complaint}\n" }
  })
}

test "a need in a name is accepted with its option, or in the name of a volunteer or a place"
    with scenarios {
  week = """
    road, Ashby, Wheelchair Clinic, 10
    volunteer, Wheelchair Van, Ashby, seats 1, wheelchairs 1
    hours, Wheelchair Van, mon, 08:00-12:00
    ride, Al with wheelchair, mon, Ashby, 09:00, Wheelchair Clinic, by 09:30, wheelchair
    ride, Jo Companion, mon, Wheelchair Clinic, 10:00, Ashby, by 10:30, companions 0
    """
  report = """
    Wheelchair Van
      Monday 08:00-12:00: 2 rides, 20 minutes of driving
        09:00  Leave home  Ashby
        09:00  Pick up     Ashby              Al with wheelchair (wheelchair)  promised 09:00
        09:15  Drop off    Wheelchair Clinic  Al with wheelchair               promised by 09:30
        10:00  Pick up     Wheelchair Clinic  Jo Companion                     promised 10:00
        10:12  Drop off    Ashby              Jo Companion                     promised by 10:30
        10:14  Back home   Ashby

    Placed 2 of 2 rides, with 20 minutes of driving.

    """
  expect_report(week, report)
}

test "names match whatever their spaces and apostrophes, and print as they were typed"
    with scenarios {
  week = """
    road, Ashby, Market Square, 5
    road, Market  Square, Surgery, 5
    road, Ashby, Surgery, 40
    volunteer, Ann Lee, Ashby, seats 3
    hours, Ann\u{a0}Lee, mon, 08:00-12:00
    ride, Pat O'Neil, mon, Ashby, 09:00, Surgery, by 09:30
    ride, Pat O’Neil, mon, Surgery, 14:00, Ashby, by 14:30
    """
  report = """
    Ann Lee
      Monday 08:00-12:00: 1 ride, 20 minutes of driving
        09:00  Leave home  Ashby
        09:00  Pick up     Ashby    Pat O'Neil  promised 09:00
        09:12  Drop off    Surgery  Pat O'Neil  promised by 09:30
        09:24  Back home   Ashby

    Left over
      Monday 14:00: Pat O’Neil, Surgery to Ashby by 14:30
        No volunteer with a suitable vehicle could do it within their hours.
        Careful: another ride of theirs that day is on a sheet, so they could be stranded.

    Placed 1 of 2 rides, with 20 minutes of driving.

    """
  expect_report(week, report)
}

// Types each _ as some spaces, and each ' as some apostrophe.
fn retyped(text: Str, edit rng: random.Rng) -> Text {
  var typed = ""
  for char in text.chars {
    match char {
      '_' => for _ in 0..rng.between(1, 3) { typed.add([" ", "\u{a0}"][rng.below(2)]) }
      '\'' => typed.add(["'", "‘", "’"][rng.below(3)])
      else => typed.push_char(char)
    }
  }

  typed
}

// Returns the words that were printed, as someone would read them out.
fn words_in(found: CommandResult) -> List<Text> {
  text = (found.stdout + found.stderr).replace("‘", "'").replace("’", "'").replace("\u{a0}", " ")
  text.words().map(word => copy word)
}

test "how a name's spaces and apostrophes are typed changes no plan, warning or complaint" (
  seed: u32,
) with scenarios {
  extra = each(
    "",
    "volunteer, Ann_D'Arcy, St_Ann's_Well, seats 1",
    "hours, Ann_D'Arcy, mon, 11:00-13:00",
    "road, King's_Lynn, St_Ann's_Well, 7",
    "road, King's_Lynn, King's_Lynn, 7",
  )
  week = """
    road, St_Ann's_Well, King's_Lynn, 5
    road, King's_Lynn, Dr_O'Dea's, 5
    volunteer, Ann_D'Arcy, St_Ann's_Well, seats 3
    hours, Ann_D'Arcy, mon, 08:00-12:00
    ride, Pat_O'Neil, mon, St_Ann's_Well, 09:00, Dr_O'Dea's, by 09:30
    trip, Pat_O'Neil, mon, Dr_O'Dea's, 14:00, King's_Lynn, by 14:30, back 15:00, by 15:30
    {extra}
    """
  var rng = random.new(seed)
  typed = retyped(week, edit rng)
  with_tool(() => {
    plain = run_command("-r 10", input: week.replace("_", " "))
    expect if extra == "" { plain.stdout.contains("Careful") } else { plain.exit_code == 1 }
    expect words_in(run_command("-r 10", input: typed)) == words_in(plain)
  })
}
