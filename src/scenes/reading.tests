// What a file may hold, and the mistakes that stop the planner.
import server/scenarios { CommandResult, run_command, write_file }
import ../main { expect_report, with_tool }
import ./fixtures { hospital_roads }

test "a spreadsheet can have a column for each option" with scenarios {
  week = hospital_roads + """
    volunteer,Raj,Ashby,,seats 2, ,wheelchairs 1,,
    hours,Raj,mon,08:00-13:00,,,,,
    ride,Ben,mon,Ashby,09:00-09:10,Surgery,by 09:40,,companions 1,
    ride,Eve,mon,Surgery,11:00-11:10,Ashby,by 12:00,wheelchair,,boarding 8
    """
  report = """
    Raj
      Monday 08:00-13:00: 2 rides, 30 minutes of driving
        09:00  Leave home  Ashby
        09:00  Pick up     Ashby    Ben (1 companion)  promised 09:00-09:10
        09:17  Drop off    Surgery  Ben                promised by 09:40
        11:00  Pick up     Surgery  Eve (wheelchair)   promised 11:00-11:10
        11:23  Drop off    Ashby    Eve                promised by 12:00
        11:31  Back home   Ashby

    Placed 2 of 2 rides, with 30 minutes of driving.

    """
  expect_report(week, report)
}

test "a spreadsheet's file is read as it was saved, with its lines in any order" with scenarios {
  rows = [
    "\"# Week 2, final\",,,,,,,,",
    "Trip,\"Jones, Mary\",Tuesday,ashby,11:30,Surgery,By 11:45,Back 12:00-12:30,By 13:00",
    "ride,Tom,tue,Ashby,11:55,Surgery,by 12:15,,",
    ",,,,,,,,",
    "hours,Ann,tue,12:00-16:00,,,,,",
    "hours,Ann,tue,8:00-12:00,,,,,",
    "volunteer,Ann,Ashby,seats 2,,,,,",
    "road,Ashby,Surgery,10,,,,,",
  ]
  report = """
    Ann
      Tuesday 08:00-12:00: 1 ride, 20 minutes of driving
        11:30  Leave home  Ashby
        11:30  Pick up     Ashby    Jones, Mary  promised 11:30
        11:42  Drop off    Surgery  Jones, Mary  promised by 11:45, back with Ann at 12:10
        11:54  Back home   Ashby
      Tuesday 12:00-16:00: 1 ride, 20 minutes of driving
        12:00  Leave home  Ashby
        12:10  Pick up     Surgery  Jones, Mary  promised 12:00-12:30
        12:22  Drop off    Ashby    Jones, Mary  promised by 13:00
        12:24  Back home   Ashby

    Left over
      Tuesday 11:55: Tom, Ashby to Surgery by 12:15
        No volunteer with a suitable vehicle could do it within their hours.

    Placed 2 of 3 rides, with 40 minutes of driving.

    """
  with_tool(() => {
    write_file("saved.csv", "\u{feff}{rows.join("\r\n")}\r\n")
    expect run_command("saved.csv") == CommandResult { stdout: report }
  })
}

test "hours with one time are a mistake, and no sheet is printed" with scenarios {
  week = hospital_roads + """
    volunteer, Ann, Ashby, seats 3
    hours, Ann, mon, {each("09:00", "14:00-14:00")}
    ride, Cy, mon, Ashby, 09:30-10:00, Surgery, by 11:00
    """
  with_tool(() => {
    expect run_command("", input: week) == CommandResult {
      exit_code: 1,
      stderr: "ride-planner: line 5: hours need a start and a later end, such as 09:00-13:00\n",
    }
  })
}
