import random
import ./samples

const county = """
  road, Ashby, Bramley, 12, 15
  volunteer, Ann, Ashby, seats 3

  """

// Returns the complaint about these lines, which start at line 3.
fn complaint(lines: Str) -> Text {
  _ = read_week(county + lines) catch mistake { return "{mistake.line}: {mistake.message}" }
  "accepted"
}

test "every kind of line is read, in any order and any case" {
  week = read_week("""
    # Week 2, "final"
    Ride, "Jones, Mary", TUE, ashby, 9:00 - 09:20, Bramley, By 10:00, wheelchair, companions 2
    ride, Tom, Sunday, Bramley, 23:00, Ashby, by 24:00, boarding 0
    hours, ANN, tue, 08:30-13:00

    volunteer, Ann, Bramley, wheelchairs 1, seats 3
    road, Ashby, Bramley, 12, 15
    """)
  expect week.place_names == ["Ashby", "Bramley"]
  expect week.travel.between(0, 1) == 12 and week.travel.between(1, 0) == 15
  expect week.volunteers == [Volunteer { name: "Ann", home: 1, seats: 3, wheelchair_spaces: 1 }]
  expect week.shifts
    == [Shift { volunteer: 0, day: :tue, hours: Window { opens: 510, closes: 780 } }]
  expect week.rides == [
    Ride {
      passenger: "Jones, Mary",
      day: :tue,
      from: 0,
      pickup: Window { opens: 540, closes: 560 },
      to: 1,
      arrive_by: 600,
      uses_wheelchair: true,
      companions: 2,
      boarding: 5,
    },
    Ride {
      passenger: "Tom",
      day: :sun,
      from: 1,
      pickup: Window { opens: 1380, closes: 1380 },
      to: 0,
      arrive_by: 1440,
      uses_wheelchair: false,
      companions: 0,
      boarding: 0,
    },
  ]
}

test "a trip is a ride out and a ride home, in its line's place among the other rides" {
  week = read_week(
    county + """
      ride, Al, mon, Ashby, 9:00, Bramley, by 10:00
      Trip, Eve, tue, Ashby, 9:30-10:00, Bramley, by 11:00, Back 12:00 - 12:30, BY 13:30, wheelchair,, companions 1
      ride, Cy, mon, Ashby, 9:00, Bramley, by 10:00
      """
  )
  out = Ride {
    passenger: "Eve",
    day: :tue,
    from: 0,
    pickup: Window { opens: 570, closes: 600 },
    to: 1,
    arrive_by: 660,
    uses_wheelchair: true,
    companions: 1,
    boarding: 5,
    half: :out,
  }

  pickup = Window { opens: 720, closes: 750 }
  expect week.rides[1..3]
    == [out, Ride { ..out, from: 1, pickup, to: 0, arrive_by: 810, half: :home }]
  expect week.rides.map(ride => ride.passenger) == ["Al", "Eve", "Eve", "Cy"]
  expect week.rides[0].half is none and week.rides[3].half is none
}

// Returns the complaint about a trip whose ride out has to arrive by 10:00.
fn trip_complaint(ending: Str) -> Text {
  complaint("trip, Cy, mon, Ashby, 9:00, Bramley, by 10:00, {ending}")
}

fn too_soon(wait: Str) -> Text {
  "3: the back times have to start at least {wait} after the first by time"
}

test trip_complaint {
  "back 10:02, by 11:00"             => "accepted"
  "back 10:01-10:30, by 11:00"       => too_soon("2 minutes")
  "back 8:00, by 8:30"               => too_soon("2 minutes")
  "back 10:05, by 11:00, wheelchair" => "accepted"
  "back 10:04, by 11:00, wheelchair" => too_soon("5 minutes")
  "back 10:08, by 11:00, boarding 9" => too_soon("9 minutes")
  "back 10:01, by 11:00, boarding 0" => "accepted"
  "back 10:00, by 11:00, boarding 0" => too_soon("1 minute")
  "back 12:00, by 11:59"             => "3: the arrival is before the pickup"
  "back 12:30-12:00, by 13:00"       => "3: \"12:30-12:00\" ends before it starts"
  "back 23:00, by 24:01"             => "3: \"24:01\" isn't a time from 00:00 to 24:00"
  ""                                 => "3: expected {Kind.trip.form}"
  "back 12:00"                       => "3: expected {Kind.trip.form}"
  "back, by 13:00"                   => "3: expected {Kind.trip.form}"
  "12:00, by 13:00"                  => "3: expected {Kind.trip.form}"
  "by 13:00, back 12:00"             => "3: expected {Kind.trip.form}"
  "back 12:00-12:30, companions 1"   => "3: expected {Kind.trip.form}"
  "wheelchair, back 12:00, by 13:00" => "3: expected {Kind.trip.form}"
  "back 12:00, by 13:00, back 14:00" => "3: expected {Kind.trip.form}"
  "back 12:00, by 13:00, wheelchair, wheelchair" => "3: expected {Kind.trip.form}"
  "back 12:00, by 13:00, standby"    => "accepted"
  "back 12:00, by 13:00, standby 1"  => "3: expected {Kind.trip.form}"
  "standby, back 12:00, by 13:00"    => "3: expected {Kind.trip.form}"
}

// Returns the word in the name that the reader objects to, if it does.
fn unbooked_need(name: Str, options: Str) -> Text {
  found = complaint("ride, \"{name}\", mon, Ashby, 9:00, Bramley, by 10:00, {options}")
  copy found.trim_prefix("3: the name says ").cut(',').0
}

test unbooked_need {
  "Al WHEELCHAIRS", "companions 1"                           => "wheelchair"
  "Al's Companion", "wheelchair"                             => "companion"
  "Al (wheelchair, 1 companion)", ""                         => "wheelchair"
  "Al (wheelchair, 1 companion)", "wheelchair"               => "companion"
  "Al (wheelchair, 1 companion)", "Companions 0, Wheelchair" => "accepted"
  "Al (wheel chair) and carer", ""                           => "accepted"
}

test "a spreadsheet's byte order mark, quotes and empty cells are read" {
  week = read_week("\u{feff}\"# Roads, first\",,,,\r\nroad,A,B,7,,\r\n,,,,\r\n")
  expect week.travel.between(1, 0) == 7
}

test "a line that ends with a CR alone can't hide the booking after it" {
  first = each("# Monday", "\"# Monday, early\"", "road, A, B, 1", ",,,")
  expect complaint("{first}\rride, Cy, mon, Ashby, 9:00, Bramley, by 10:00")
    == "3: a CR isn't followed by an LF"
  expect complaint("# Monday\r\r\n") == "accepted"
}

test "no line break in a comment can hide the booking after it" {
  line_break = each("\u{b}", "\u{c}", "\u{85}", "\u{2028}", "\u{2029}")
  expect complaint("# Monday{line_break}ride, Cy, mon, Ashby, 9:00, Bramley, by 10:00")
    == "3: a comment has a line break that isn't an LF"
  expect complaint("# Monday{line_break}\n") == "accepted"
}

test "a name can't send codes to the terminal" {
  expect read_week("road, A\u{1b}[2J, B, 1").place_names[0] == "A\u{fffd}[2J"
}

test "a place with a tab or a direction mark in its name can still be used" {
  name = each("Mill\tEnd", "Mill\u{200f}")
  expect complaint("road, Ashby, {name}, 5\nvolunteer, Bo, {name}, seats 1") == "accepted"
}

test complaint {
  "bus, 9"                                       => "3: a line has to begin with road, volunteer, hours, ride or trip, and then a comma"
  "road, \"A, B, 1"                              => "3: a quote isn't closed"
  "road, A, B"                                   => "3: expected {Kind.road.form}"
  "road, A, B, 1, 2, 3"                          => "3: expected {Kind.road.form}"
  "road, , B, 1"                                 => "3: a name is missing"
  "road, A, a, 1"                                => "3: a road has to join two different places"
  "road, Bramley, Ashby, 20"                     => "3: the road between Bramley and Ashby is already on line 1"
  "road, A, B, 1441"                             => "3: \"1441\" isn't a number of minutes from 0 to 1440"
  "road, A, B, -1"                               => "3: \"-1\" isn't a number of minutes from 0 to 1440"
  "volunteer, ann, Ashby, seats 1"               => "3: there's already a volunteer called ann"
  "volunteer, Bo, Ashbee, seats 1"               => "3: no road leads to \"Ashbee\""
  "volunteer, Bo, Ashby"                         => "3: expected {Kind.volunteer.form}"
  "volunteer, Bo, Ashby, seats 1, seats 2"       => "3: expected {Kind.volunteer.form}"
  "volunteer, Bo, Ashby, seats 65536"            => "3: \"65536\" isn't a number from 0 to 65535"
  "volunteer, Bo"                                => "3: expected {Kind.volunteer.form}"
  "hours, Ann, mon"                              => "3: expected {Kind.hours.form}"
  "hours, Ann, mon, 0900-1000"                   => "3: \"0900\" isn't a time from 00:00 to 24:00"
  "hours, Ann, mon, 9:5-10:00"                   => "3: \"9:5\" isn't a time from 00:00 to 24:00"
  "hours, Bo, mon, 09:00-10:00"                  => "3: no volunteer is called \"Bo\""
  "hours, Ann, mo, 09:00-10:00"                  => "3: \"mo\" isn't a day, such as mon or Monday"
  "hours, Ann, mon, 10:00-09:00"                 => "3: \"10:00-09:00\" ends before it starts"
  "hours, Ann, mon, 09:00"                       => "3: hours need a start and a later end, such as 09:00-13:00"
  "hours, Ann, mon, 8:00-13:00\nhours, Ann, tue, 14:00-14:00" => "4: hours need a start and a later end, such as 09:00-13:00"
  "hours, Ann, mon, 14:00-14:01"                 => "accepted"
  "hours, Ann, mon, 09:60-10:00"                 => "3: \"09:60\" isn't a time from 00:00 to 24:00"
  "hours, Ann, mon, 09:00-24:01"                 => "3: \"24:01\" isn't a time from 00:00 to 24:00"
  "hours, Ann, mon, 9:00-12:00\nhours, Ann, mon, 11:59-14:00" => "4: these hours overlap others that Ann has on Monday"
  "hours, Ann, mon, 9:00-12:00\nhours, Ann, mon, 12:00-14:00" => "accepted"
  "hours, Ann, mon, 9:00-12:00\nhours, Ann, tue, 9:00-12:00" => "accepted"
  "ride, Cy, mon, Ashby, 9:00, Bramley"          => "3: expected {Kind.ride.form}"
  "ride, Cy, mon, Ashby, 9:00, Bramley, 10:00"   => "3: expected {Kind.ride.form}"
  "ride, Cy, mon, Ashby, 9:00, Bramley, by 8:59" => "3: the arrival is before the pickup"
  "ride, Cy, mon, Ashby, 9:00, Bramley, by 10:00, weelchair" => "3: expected {Kind.ride.form}"
  "ride, Cy, mon, Ashby, 9:00, Bramley, by 10:00, wheelchair 2" => "3: expected {Kind.ride.form}"
  "ride, Cy and Di, mon, Ashby, 9:00, Bramley, by 10:00, wheelchair, wheelchair" => "3: expected {Kind.ride.form}"
  "ride, Cy, mon, Ashby, 9:00, Bramley, by 10:00, back 12:00, by 13:00" => "3: expected {Kind.ride.form}"

  // Only a booking can be on standby, and that takes no value.
  "ride, Cy, mon, Ashby, 9:00, Bramley, by 10:00, standby" => "accepted"
  "ride, Cy, mon, Ashby, 9:00, Bramley, by 10:00, standby 1" => "3: expected {Kind.ride.form}"
  "ride, Cy, mon, Ashby, 9:00, Bramley, by 10:00, standby, boarding 1, STANDBY" => "3: expected {Kind.ride.form}"
  "volunteer, Bo, Ashby, seats 1, standby"       => "3: expected {Kind.volunteer.form}"
  "hours, Ann, mon, 09:00-10:00, standby"        => "3: expected {Kind.hours.form}"
  "road, A, B, 1, standby"                       => "3: \"standby\" isn't a number of minutes from 0 to 1440"

  // An empty cell excuses nothing else.
  "road, A, B, 1, , 2"                           => "3: expected {Kind.road.form}"
  "hours, Ann, mon, , 09:00-10:00"               => "3: expected {Kind.hours.form}"
  "volunteer, Bo, Ashby, , wheelchairs 1"        => "3: expected {Kind.volunteer.form}"
  "volunteer, Bo, Ashby, seats 1, , seats 2"     => "3: expected {Kind.volunteer.form}"
  "ride,Cy,mon,Ashby,9:00-9:10,,Bramley,by 9:40,,companions 1" => "3: expected {Kind.ride.form}"
  "ride, Cy, mon, Ashby, 9:00, Bramley, by 10:00, , weelchair" => "3: expected {Kind.ride.form}"
  "ride, Cy, mon, Ashby, 9:00, Bramley, by 10:00, wheelchair, , wheelchair" => "3: expected {Kind.ride.form}"
}

test "a plain line has the cells that the CSV reader finds" (choices: List<u8>) {
  pieces = [",", ",", " ", "a", "\t", "\"", "\r", "\u{0}", "\u{b}", "\\", "'", ";", "\u{feff}"]
  content = "ride" + choices.map(choice => pieces[choice % pieces.size]).join("")
  for size in 1..=content.size {
    start = content.first_bytes(size)
    if is_plain(start) { expect plain_cells(start) == csv_cells(1, start) }
  }
}

// Cutting a line into cells isn't proved, and nor is it that a good file is accepted. So these type
// out a week in many styles.
const awkward_names = [
  "Jones, Mary", "Zoë \"Z\" Ng", "O'Neil", "王 芳", "#9", "wheelchair", "seats 2",
]

fn typed_time(time: Int, edit rng: random.Rng) -> Text {
  "{(time / 60).zero_pad(rng.between(1, 2))}:{(time % 60).zero_pad(2)}"
}

fn typed_window(window: Window, edit rng: random.Rng) -> Text {
  opens = typed_time(window.opens, edit rng)
  if window.opens == window.closes and rng.chance(0.5) { return opens }
  opens + ["-", " - "][rng.below(2)] + typed_time(window.closes, edit rng)
}

fn typed_line(cells: [Text], edit rng: random.Rng) -> Text {
  var typed = List<Text>()
  for cell in cells {
    needs_quotes = cell.has(',') or cell.has('"') or rng.chance(0.1)
    quoted = if needs_quotes { "\"{cell.replace("\"", "\"\"")}\"" } else { cell }
    typed.push(" ".repeat(rng.below(2)) + quoted + " ".repeat(rng.below(2)))
  }

  typed.join(",") + ",".repeat(rng.below(3)) + ["\n", "\r\n", "\n\n", "\n# ride, 1\n"][rng.below(4)]
}

// A spreadsheet's unused columns can be anywhere among the options.
fn among_empty_cells(options: [Text], edit rng: random.Rng) -> List<Text> {
  var cells = copy options
  for _ in 0..rng.below(4) { cells.push(["", "", "  ", "\u{a0}"][rng.below(4)]) }
  rng.shuffle(edit cells)
  cells
}

// With a ride `home`, they're the cells of a trip.
fn booking_cells(ride: Ride, home: Ride?, places: [Text], edit rng: random.Rng) -> List<Text> {
  var extras: List<Text> = ["Boarding {ride.boarding}"]
  if ride.uses_wheelchair { extras.push("WHEELCHAIR") }
  if ride.is_standby { extras.push(["standby", "STANDBY", "Standby"][rng.below(3)]) }
  if ride.companions > 0 or rng.chance(0.3) { extras.push("companions  {ride.companions}") }
  var cells: List<Text> = [
    if home is none { "Ride" } else { "Trip" },
    ride.passenger,
    ride.day.name,
    places[ride.from],
    typed_window(ride.pickup, edit rng),
    places[ride.to].upper_ascii(),
    "by {typed_time(ride.arrive_by, edit rng)}",
  ]
  if home is some(back) {
    cells.push("back {typed_window(back.pickup, edit rng)}")
    cells.push("by {typed_time(back.arrive_by, edit rng)}")
  }

  cells + among_empty_cells(extras, edit rng)
}

test "a week reads back the same, however it's typed" (seed: u32) {
  var week = samples.awkward_day(seed, 5, 14), rng = random.new(seed), text = ""
  places = awkward_names.map(name => "{name} End")
  for i, edit ride in week.rides {
    (ride.passenger, ride.day) = (awkward_names[i % 7], Day.all[rng.below(7)])
    if ride.passenger == "wheelchair" { ride.uses_wheelchair = true }
  }

  week = samples.with_standby(samples.with_trips(week, seed), seed)
  for i, ride in week.rides {
    if ride.half == :home { continue }
    home: Ride? = if ride.half == :out { week.rides[i + 1] } else { none }
    text.add(typed_line(booking_cells(ride, home, places, edit rng), edit rng))
  }

  for i, edit volunteer in week.volunteers { volunteer.name = awkward_names[i] }
  for shift in week.shifts {
    name = week.volunteers[shift.volunteer].name.lower_ascii()
    hours = typed_window(shift.hours, edit rng)
    text.add(typed_line(["hours", name, shift.day.title, hours], edit rng))
  }

  for volunteer in week.volunteers {
    (seats, spaces) = ("seats {volunteer.seats}", "wheelchairs {volunteer.wheelchair_spaces}")
    cells: List<Text> = ["VOLUNTEER", volunteer.name, places[volunteer.home]]
    options = among_empty_cells([spaces, seats], edit rng)
    text.add(typed_line(cells + options, edit rng))
  }

  for i in 0..4 {
    text.add(typed_line(["road", places[i], places[i + 1], "7", "9"], edit rng))
  }

  found = read_week(text)
  expect found.rides == week.rides and found.volunteers == week.volunteers
  expect found.shifts == week.shifts and found.place_names == places[..5]
  expect found.travel.between(0, 4) == 28 and found.travel.between(4, 0) == 36
}

test "an empty cell before the options is refused, whether it's extra or in another's place" {
  (line, required) = each(
    ("road,A,B,1,2", 4),
    ("hours,Ann,mon,9:00-10:00", 4),
    ("volunteer,Bo,Ashby,seats 1", 3),
    ("ride,Cy,mon,Ashby,9:00,Bramley,by 10:00,wheelchair", 7),
    ("trip,Cy,mon,Ashby,9:00,Bramley,by 10:00,back 12:00,by 13:00,wheelchair", 9),
  )
  expect complaint(line) == "accepted"
  for at in 0..required {
    var cells = plain_cells(line)
    cells.insert(at, "")
    expect complaint(cells.join(",")).starts_with("3: ")
    _ = cells.remove(at + 1)
    expect complaint(cells.join(",")).starts_with("3: ")
  }
}
