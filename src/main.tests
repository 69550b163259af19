// These tests run the real main on a simulated machine. The ones here are about the command itself,
// and scenes/ has a file for each of the other subjects.
import server/scenarios { CommandResult, run_command, start_command, write_file }

const small_week = """
  road, Ashby, Bramley, 10
  road, Bramley, Surgery, 15, 20
  volunteer, Ann, Ashby, seats 2, wheelchairs 1
  volunteer, Bo, Bramley, seats 4
  hours, Ann, tue, 09:00-12:00
  hours, Ann, mon, 08:00-12:00
  ride, Mrs Patel, mon, Ashby, 09:00-09:20, Surgery, by 10:00, wheelchair, companions 1
  ride, Tom, mon, Bramley, 09:20, Surgery, by 09:37
  ride, Zoe, sat, Bramley, 09:00-09:30, Ashby, by 10:00
  ride, Tom, mon, Surgery, 14:00-14:15, Bramley, by 15:00
  """

const small_report = """
  Ann
    Monday 08:00-12:00: 2 rides, 55 minutes of driving
      09:00  Leave home  Ashby
      09:00  Pick up     Ashby    Mrs Patel (wheelchair, 1 companion)  promised 09:00-09:20
      09:20  Pick up     Bramley  Tom                                  promised 09:20
      09:37  Drop off    Surgery  Tom                                  promised by 09:37
      09:39  Drop off    Surgery  Mrs Patel                            promised by 10:00
      10:14  Back home   Ashby
    Tuesday 09:00-12:00: not needed

  Bo
    No hours this week

  Left over
    Monday 14:00-14:15: Tom, Surgery to Bramley by 15:00
      No volunteer with a suitable vehicle could do it within their hours.
      Careful: another ride of theirs that day is on a sheet, so they could be stranded.
    Saturday 09:00-09:30: Zoe, Bramley to Ashby by 10:00
      No volunteer has hours that day.

  Placed 2 of 4 rides, with 55 minutes of driving.

  """

pub fn with_tool(scene: fn()) {
  scenarios.run(main, autostart: false, files: [("week.csv", small_week)], scene)
}

pub fn expect_report(week: Str, report: Str, options: Str = "") {
  with_tool(() => {
    expect run_command(options, input: week) == CommandResult { stdout: report }
  })
}

test "the sheets are printed for a file or for standard input" with scenarios {
  with_tool(() => {
    expect run_command("week.csv --rounds 20") == CommandResult { stdout: small_report }
    expect run_command("-r 20 -t 1", input: small_week) == CommandResult { stdout: small_report }
  })
}

test "an empty week has nothing to plan" with scenarios {
  with_tool(() => {
    expect run_command("")
      == CommandResult { stdout: "Placed 0 of 0 rides, with 0 minutes of driving.\n" }
  })
}

test "a mistake in the input exits with 1, and one in the command with 2" with scenarios {
  with_tool(() => {
    expect run_command("", input: "\nvolunteer, Ann, Ashbee, seats 1") == CommandResult {
      exit_code: 1,
      stderr: "ride-planner: line 2: no road leads to \"Ashbee\"\n",
    }

    write_file("latin1.csv", [u8(0xe9)])
    expect run_command("latin1.csv")
      == CommandResult { exit_code: 1, stderr: "ride-planner: the input isn't UTF-8 text\n" }
    expect run_command("x")
      == CommandResult { exit_code: 2, stderr: "ride-planner: \"x\": no such file or folder\n" }
    expect run_command("week.csv --threads 0").exit_code == 2
    expect run_command("week.csv --rounds -1").exit_code == 2
  })
}

test "a missing file is named, and no sheet is printed" with scenarios {
  with_tool(() => {
    expect run_command("missing.csv") == CommandResult {
      exit_code: 2,
      stderr: "ride-planner: \"missing.csv\": no such file or folder\n",
    }
  })
}

test "a reader that goes away ends the tool with 141" with scenarios {
  with_tool(() => {
    process = start_command("week.csv --rounds 1")
    process.close_output()
    expect process.wait_for_exit(1m) == 141
  })
}
