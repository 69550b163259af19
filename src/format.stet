// What the cells and lines of the coordinator's file mean. The reader is proved to agree with this.
part of input

spec fn is_number(cell: [u8]) -> Bool {
  cell.size > 0 and every byte in cell { '0' <= byte <= '9' }
}

spec fn says_number(cell: [u8], number: Int) -> Bool {
  is_number(cell) and number == value_of_digits(cell, 10)
}

// A time is H:MM or HH:MM, from 00:00 to 24:00. This is its minutes after midnight.
pub spec fn time_in(cell: [u8]) -> Int? {
  if cell.size != 4 and cell.size != 5 { return none }
  (hours, minutes) = (cell[..cell.size - 3], cell[cell.size - 2..])
  if cell[cell.size - 3] != ':' or not is_number(hours) or not is_number(minutes) { return none }
  time = 60 * value_of_digits(hours, 10) + value_of_digits(minutes, 10)
  if value_of_digits(minutes, 10) < 60 and time <= 24 * 60 { time } else { none }
}

// A window is two times with a dash between them, or one time for both of its ends.
pub spec fn says_window(cell: [u8], window: Window) -> Bool {
  (first, second) = cell.cut('-')
  time_in(first.trim()) == window.opens and time_in((second else first).trim()) == window.closes
}

spec fn says_day(cell: [u8], day: Day) -> Bool {
  cell.equals_no_case_ascii(day.name) or cell.equals_no_case_ascii(day.title)
}

spec fn is_called(name: Str, cell: Str) -> Bool { names.key(name) == key_of(cell) }

spec fn says_place(cell: Str, places: [Text], place: Int) -> Bool {
  0 <= place < places.size and is_called(places[place], cell)
}

// A cell such as "Seats 3" has a label, in any case, and a value.
spec fn label_of(cell: [u8]) -> [u8] { cell.cut(' ').0.lower_ascii() }

spec fn has_label(cell: [u8], label: [u8]) -> Bool { label_of(cell) == label }

spec fn value_in(cell: [u8]) -> [u8] { (cell.cut(' ').1 else []).trim() }

// Every cell with the label gives that number. If there's no such cell, it has to be the `usual`.
spec fn says_labeled(cells: [Text], label: [u8], number: Int?, usual: Int?) -> Bool {
  (every cell in cells {
    if has_label(cell, label) { number is some(given) and says_number(value_in(cell), given) }
  }) and (number == usual or any cell in cells { has_label(cell, label) })
}

// Nothing at the end of a line is passed over: each cell is empty or an option of its kind, and no
// option is given twice.
spec fn are_volunteer_options(cells: [Text]) -> Bool {
  have_distinct_labels(cells) and every cell in cells {
    cell.size == 0 or has_label(cell, "seats") or has_label(cell, "wheelchairs")
  }
}

spec fn are_ride_options(cells: [Text]) -> Bool {
  have_distinct_labels(cells) and every cell in cells {
    cell.size == 0
      or (has_label(cell, "wheelchair") and value_in(cell).size == 0)
      or (has_label(cell, "standby") and value_in(cell).size == 0)
      or has_label(cell, "companions")
      or has_label(cell, "boarding")
  }
}

// A sheet shows a party's needs after its name, so a name mustn't suggest one that isn't booked.
spec fn books_what_it_names(name: Str, options: [Text]) -> Bool {
  (if name.lower_ascii().contains("wheelchair") {
    any cell in options { has_label(cell, "wheelchair") }
  })
    and if name.lower_ascii().contains("companion") {
      any cell in options { has_label(cell, "companions") }
    }
}

spec fn have_distinct_labels(cells: [Text]) -> Bool {
  every i, a in cells {
    every b in cells[..i] { a.size == 0 or label_of(a) != label_of(b) }
  }
}

// These take a line's cells, after the first one that gives its kind.
spec fn says_roads(cells: [Text], places: [Text], there: Road, back: Road) -> Bool {
  3 <= cells.size <= 4
    and says_place(cells[0], places, there.from)
    and says_place(cells[1], places, there.to)
    and says_number(cells[2], there.minutes)
    and back.from == there.to
    and back.to == there.from
    and says_number(cells[cells.size - 1], back.minutes)
}

spec fn says_volunteer(cells: [Text], places: [Text], volunteer: Volunteer) -> Bool {
  cells.size >= 2
    and volunteer.name == printf.replace_control_chars(cells[0])
    and says_place(cells[1], places, volunteer.home)
    and are_volunteer_options(cells[2..])
    and says_labeled(cells[2..], "seats", Int(volunteer.seats), none)
    and says_labeled(cells[2..], "wheelchairs", Int(volunteer.wheelchair_spaces), 0)
}

spec fn says_shift(cells: [Text], volunteers: [Volunteer], shift: Shift) -> Bool {
  cells.size == 3
    and shift.volunteer < volunteers.size
    and is_called(volunteers[shift.volunteer].name, cells[0])
    and says_day(cells[1], shift.day)
    and says_window(cells[2], shift.hours)
}

spec fn says_ride(cells: [Text], places: [Text], ride: Ride) -> Bool {
  says_first_ride(cells, 6, places, ride) and ride.half is none
}

spec fn says_trip(cells: [Text], places: [Text], out: Ride, home: Ride) -> Bool {
  says_first_ride(cells, 8, places, out)
    and is_trip(out, home)
    and has_label(cells[6], "back")
    and says_window(value_in(cells[6]), home.pickup)
    and says_deadline(cells[7], home.arrive_by)
}

spec fn says_deadline(cell: [u8], time: Int) -> Bool {
  has_label(cell, "by") and time_in(value_in(cell)) == time
}

spec fn says_first_ride(cells: [Text], options_at: Size, places: [Text], ride: Ride) -> Bool {
  cells.size >= max(options_at, 6)
    and ride.passenger == printf.replace_control_chars(cells[0])
    and says_day(cells[1], ride.day)
    and says_place(cells[2], places, ride.from)
    and says_window(cells[3], ride.pickup)
    and says_place(cells[4], places, ride.to)
    and says_deadline(cells[5], ride.arrive_by)
    and are_ride_options(cells[options_at..])
    and books_what_it_names(ride.passenger, cells[options_at..])
    and ride.uses_wheelchair == (any cell in cells[options_at..] { has_label(cell, "wheelchair") })
    and ride.is_standby == (any cell in cells[options_at..] { has_label(cell, "standby") })
    and says_labeled(cells[options_at..], "companions", Int(ride.companions), 0)
    and says_labeled(
      cells[options_at..],
      "boarding",
      ride.boarding,
      if ride.uses_wheelchair { 5 } else { 2 },
    )
}

// The line begins with a #, and nothing in it could be shown as a line of its own.
spec fn is_only_a_comment(content: Str) -> Bool {
  (content.trim().starts_with("#") or content.trim().starts_with("\"#"))
    and not has_line_break(unicode.trim(content))
}

// These are all that Unicode says must end a line, apart from the LF.
spec fn has_line_break(text: [u8]) -> Bool {
  text.contains("\u{b}")
    or text.contains("\u{c}")
    or text.contains("\r")
    or text.contains("\u{85}")
    or text.contains("\u{2028}")
    or text.contains("\u{2029}")
}

spec fn are_empty(cells: [Text]) -> Bool {
  every cell in cells { cell.size == 0 }
}

// The first cell gives the line's kind, and it has the others, less any empty ones at the end.
spec fn says_line(cells: [Text], line: Line) -> Bool {
  line.cells.size < cells.size
    and cells[0].lower_ascii() == line.kind.name
    and line.cells.is_prefix_of(cells[1..])
    and are_empty(cells[1 + line.cells.size..])
}

// The week has what the file says, no more and no less, in the order of its lines.
pub spec fn says_week(text: Str, week: Week) -> Bool {
  contents = text.trim_prefix("\u{feff}").lines()
  are_roads_of(lines_of(contents, :roads, contents.size), week.place_names, week.travel.roads)
    and are_volunteers_of(
      lines_of(contents, :volunteers, contents.size),
      week.place_names,
      week.volunteers,
    )
    and are_shifts_of(lines_of(contents, :hours, contents.size), week.volunteers, week.shifts)
    and are_rides_of(lines_of(contents, :bookings, contents.size), week.place_names, week.rides)
}

// So a name means the same place or volunteer on every line.
pub spec fn has_distinct_names(week: Week) -> Bool {
  (every i, a in week.place_names {
    every b in week.place_names[..i] { names.key(a) != names.key(b) }
  })
    and every i, a in week.volunteers {
      every b in week.volunteers[..i] { names.key(a.name) != names.key(b.name) }
    }
}

// The lines of that pass, among the first `count`.
spec fn lines_of(contents: [Str], pass: Pass, count: Int) -> List<Line> {
  decreases count

  if count <= 0 or count > contents.size { return [] }
  earlier = lines_of(contents, pass, count - 1)
  if Line.split(count, contents[count - 1]) returns some(line) and line.pass() == pass {
    earlier + [line]
  } else {
    earlier
  }
}

spec fn are_roads_of(lines: [Line], places: [Text], roads: [Road]) -> Bool {
  roads.size == 2 * lines.size and every i in 0..lines.size {
    says_roads(lines[i].cells, places, roads[2 * i], roads[2 * i + 1])
  }
}

spec fn are_volunteers_of(lines: [Line], places: [Text], volunteers: [Volunteer]) -> Bool {
  volunteers.size == lines.size
    and every i in 0..lines.size { says_volunteer(lines[i].cells, places, volunteers[i]) }
}

spec fn are_shifts_of(lines: [Line], volunteers: [Volunteer], shifts: [Shift]) -> Bool {
  shifts.size == lines.size
    and every i in 0..lines.size { says_shift(lines[i].cells, volunteers, shifts[i]) }
}

spec fn are_rides_of(lines: [Line], places: [Text], rides: [Ride]) -> Bool {
  line = lines.last() else return rides.size == 0
  first = rides.size - if line.kind is :trip { 2 } else { 1 }
  first >= 0
    and are_rides_of(lines[..lines.size - 1], places, rides[..first])
    and if line.kind is :trip {
      says_trip(line.cells, places, rides[first], rides[first + 1])
    } else {
      says_ride(line.cells, places, rides[first])
    }
}
