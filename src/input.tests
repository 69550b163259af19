const county = """
  road, Ashby, Bramley, 12, 15
  volunteer, Ann, Ashby, seats 3

  """

// Returns the complaint about these lines, which start at line 3.
fn complaint(lines: Str) -> Text {
  _ = read_week(county + lines) catch mistake { return "{mistake.line}: {mistake.message}" }
  "accepted"
}

test "it reads every kind of line, in any order and any case" {
  week = read_week("""
    # Week 2, "final"
    Ride, "Jones, Mary", TUE, ashby, 9:00 - 09:20, Bramley, By 10:00, wheelchair, companions 2
    ride, Tom, Sunday, Bramley, 23:00, Ashby, by 24:00, boarding 0
    hours, ANN, tue, 08:30-13:00

    volunteer, Ann, Bramley, wheelchairs 1, seats 3
    road, Ashby, Bramley, 12, 15
    """)
  expect week.place_names == ["Ashby", "Bramley"]
  expect week.travel.between(0, 1) == 12 and week.travel.between(1, 0) == 15
  expect week.volunteers == [Volunteer { name: "Ann", home: 1, seats: 3, wheelchair_spaces: 1 }]
  expect week.shifts
    == [Shift { volunteer: 0, day: :tue, hours: Window { opens: 510, closes: 780 } }]
  expect week.rides == [
    Ride {
      passenger: "Jones, Mary",
      day: :tue,
      from: 0,
      pickup: Window { opens: 540, closes: 560 },
      to: 1,
      arrive_by: 600,
      uses_wheelchair: true,
      companions: 2,
      boarding: 5,
    },
    Ride {
      passenger: "Tom",
      day: :sun,
      from: 1,
      pickup: Window { opens: 1380, closes: 1380 },
      to: 0,
      arrive_by: 1440,
      uses_wheelchair: false,
      companions: 0,
      boarding: 0,
    },
  ]
}

test "it reads what a spreadsheet saves" {
  week = read_week("\u{feff}\"# Roads, first\",,,,\r\nroad,A,B,7,,\r\n,,,,\r\n")
  expect week.travel.between(1, 0) == 7
}

test "a line that ends with a CR alone can't hide the booking after it" {
  first = each("# Monday", "\"# Monday, early\"", "road, A, B, 1", ",,,")
  expect complaint("{first}\rride, Cy, mon, Ashby, 9:00, Bramley, by 10:00")
    == "3: a CR isn't followed by an LF"
  expect complaint("# Monday\r\r\n") == "accepted"
}

test "a name can't send codes to the terminal" {
  expect read_week("road, A\u{1b}[2J, B, 1").place_names[0] == "A\u{fffd}[2J"
}

test "a place with a tab or a direction mark in its name can still be used" {
  name = each("Mill\tEnd", "Mill\u{200f}")
  expect complaint("road, Ashby, {name}, 5\nvolunteer, Bo, {name}, seats 1") == "accepted"
}

test complaint {
  "bus, 9"                                       => "3: a line has to begin with road, volunteer, hours or ride, and then a comma"
  "road, \"A, B, 1"                              => "3: a quote isn't closed"
  "road, A, B"                                   => "3: expected {Kind.road.form}"
  "road, A, B, 1, 2, 3"                          => "3: expected {Kind.road.form}"
  "road, , B, 1"                                 => "3: a name is missing"
  "road, A, a, 1"                                => "3: a road has to join two different places"
  "road, Bramley, Ashby, 20"                     => "3: the road between Bramley and Ashby is already on line 1"
  "road, A, B, 1441"                             => "3: \"1441\" isn't a number of minutes from 0 to 1440"
  "road, A, B, -1"                               => "3: \"-1\" isn't a number of minutes from 0 to 1440"
  "volunteer, ann, Ashby, seats 1"               => "3: there's already a volunteer called ann"
  "volunteer, Bo, Ashbee, seats 1"               => "3: no road leads to \"Ashbee\""
  "volunteer, Bo, Ashby"                         => "3: expected {Kind.volunteer.form}"
  "volunteer, Bo, Ashby, seats 1, seats 2"       => "3: expected {Kind.volunteer.form}"
  "volunteer, Bo, Ashby, seats 65536"            => "3: \"65536\" isn't a number from 0 to 65535"
  "hours, Bo, mon, 09:00-10:00"                  => "3: no volunteer is called \"Bo\""
  "hours, Ann, mo, 09:00-10:00"                  => "3: \"mo\" isn't a day, such as mon or Monday"
  "hours, Ann, mon, 10:00-09:00"                 => "3: \"10:00-09:00\" ends before it starts"
  "hours, Ann, mon, 09:60-10:00"                 => "3: \"09:60\" isn't a time from 00:00 to 24:00"
  "hours, Ann, mon, 09:00-24:01"                 => "3: \"24:01\" isn't a time from 00:00 to 24:00"
  "hours, Ann, mon, 9:00-12:00\nhours, Ann, mon, 11:59-14:00" => "4: these hours overlap others that Ann has on Monday"
  "hours, Ann, mon, 9:00-12:00\nhours, Ann, mon, 12:00-14:00" => "accepted"
  "hours, Ann, mon, 9:00-12:00\nhours, Ann, tue, 9:00-12:00" => "accepted"
  "ride, Cy, mon, Ashby, 9:00, Bramley, 10:00"   => "3: expected {Kind.ride.form}"
  "ride, Cy, mon, Ashby, 9:00, Bramley, by 8:59" => "3: the arrival is before the pickup"
  "ride, Cy, mon, Ashby, 9:00, Bramley, by 10:00, weelchair" => "3: expected {Kind.ride.form}"
  "ride, Cy, mon, Ashby, 9:00, Bramley, by 10:00, wheelchair 2" => "3: expected {Kind.ride.form}"
}

test "a plain line has the cells that the CSV reader finds" (choices: List<u8>) {
  pieces = [",", ",", " ", "a", "\t", "\"", "\r", "\u{0}", "\u{b}", "\\", "'", ";", "\u{feff}"]
  content = "ride" + choices.map(choice => pieces[choice % pieces.size]).join("")
  for size in 1..=content.size {
    start = content.first_bytes(size)
    if is_plain(start) { expect plain_cells(start) == csv_cells(1, start) }
  }
}
