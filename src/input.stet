// Reads the coordinator's file, whose format is in README.md.
part format, proofs/input

import csv
import printf
import unicode
import ./names
import ./travel { Minutes, Place, Road, TravelTimes, minutes_in_day }
import ./week { Day, Ride, Shift, Volunteer, Week, Window, are_in_pairs, is_trip, never_overlap }

const walking_boarding_minutes = 2
const wheelchair_boarding_minutes = 5

// Vertical tab, form feed, next line, line separator and paragraph separator
const other_line_breaks = ["\u{b}", "\u{c}", "\u{85}", "\u{2028}", "\u{2029}"]

pub data Mistake { line: Int, message: Text }

table Kind  | form: Str {
  road      | "road, PLACE, PLACE, MINUTES[, MINUTES BACK]"
  volunteer | "volunteer, NAME, HOME, seats N[, wheelchairs N]"
  hours     | "hours, NAME, DAY, HH:MM-HH:MM"
  ride      | "ride, NAME, DAY, FROM, HH:MM-HH:MM, TO, by HH:MM[, wheelchair][, companions N][, boarding MINUTES][, standby]"
  trip      | "trip, NAME, DAY, FROM, HH:MM-HH:MM, TO, by HH:MM, back HH:MM-HH:MM, by HH:MM[, wheelchair][, companions N][, boarding MINUTES][, standby]"
}

// The lines of a file can be in any order. They're read in these passes, so that each can use the
// names that the earlier ones define.
type Pass = roads | volunteers | hours | bookings

table pass_of(kind: Kind) -> Pass {
  :road          => :roads
  :volunteer     => :volunteers
  :hours         => :hours
  :ride or :trip => :bookings
}

type Line { number: Int, kind: Kind, cells: List<Text> }

pub fn read_week(text: Str) -> Week {
  claim if succeeds { says_week(text, result) }
  claim if succeeds { never_overlap(result.shifts) and has_distinct_names(result) }
  claim if succeeds { are_in_pairs(result.rides) }

  // No volunteer is lost to hours that offer no time.
  claim if succeeds {
    every shift in result.shifts { shift.hours.opens < shift.hours.closes }
  }

  // A line that can't be split isn't passed over.
  spec lines = text.trim_prefix("\u{feff}").lines()
  claim every i in 0..lines.size {
    if Line.split(i + 1, lines[i]) fails _ { fails }
  }

  // A line is split once to learn its kind, and again when it's read. That's quicker than keeping
  // every line's cells, and takes far less memory.
  contents = text.trim_prefix("\u{feff}").lines()
  var passes = List<Pass?>()
  for index, content in contents {
    invariant passes.size == index
    invariant every i in 0..index {
      Line.split(i + 1, contents[i]) returns line and line?.pass() == passes[i]
    }

    passes.push(Line.split(index + 1, content)?.pass())
  }

  var draft = Draft {}
  for number, pass in Pass.all {
    invariant draft.has_read(contents, number, 0)

    for index, content in contents {
      invariant draft.has_read(contents, number, index)

      if passes[index] != pass { continue }
      line = Line.split(index + 1, content) else panic("it has been split before")
      match line.kind {
        :road => draft.add_road(line)
        :volunteer => draft.add_volunteer(line)
        :hours => draft.add_hours(line)
        :ride => draft.add_ride(line)
        :trip => draft.add_trip(line)
      }
    }
  }

  Draft { place_names, roads, volunteers, shifts, rides, .. } = take draft
  Week { travel: TravelTimes.new(place_names.size, roads), place_names, volunteers, shifts, rides }
}

// The maps of names have `key_of` each name as their keys.
type Draft {
  place_names: List<Text> = [],
  places: Map<Text, Place> = Map(),
  roads: List<Road> = [],
  road_lines: Map<(Place, Place), Int> = Map(),
  volunteers: List<Volunteer> = [],
  volunteer_ids: Map<Text, Size> = Map(),
  shifts: List<Shift> = [],
  offered: Map<(Size, Day), List<Window>> = Map(),
  rides: List<Ride> = [],
}
  // The maps agree with the lists.
  claim every key, place in @places {
    place < @place_names.size and names.key(@place_names[place]) == key
  }
  claim every key, id in @volunteer_ids {
    id < @volunteers.size and names.key(@volunteers[id].name) == key
  }
  claim every place, name in @place_names {
    @places.get(names.key(name)) is some(known) and known == place
  }
  claim every id, volunteer in @volunteers { @volunteer_ids.get(names.key(volunteer.name)) == id }
  claim every shift in @shifts {
    @offered.get((shift.volunteer, shift.day)) is some(offered) and offered.has(shift.hours)
  }

  claim are_in_pairs(@rides)
  claim never_overlap(@shifts)
  claim every shift in @shifts { shift.hours.opens < shift.hours.closes }

fn Draft.add_road(edit self, line: Line) {
  claim (old @place_names).is_prefix_of(@place_names)
  claim if succeeds {
    count = old @roads.size
    @roads.size == count + 2
      and @roads[..count] == old @roads
      and says_roads(line.cells, @place_names, @roads[count], @roads[count + 1])
  }

  [from_name, to_name, there, ..] = line.cells else fail line.misshapen()
  if line.cells.size > 4 { fail line.misshapen() }
  from = @define_place(line, from_name)
  to = @define_place(line, to_name)
  if from == to { fail line.mistake("a road has to join two different places") }

  ends = (min(from, to), max(from, to))
  if @road_lines.get(ends) is some(earlier) {
    fail line.mistake("the road between {from_name} and {to_name} is already on line {earlier}")
  }

  @road_lines[ends] = line.number
  back = if line.cells.size == 4 { line.cells[3][..] } else { there[..] }
  @roads.push(Road { from, to, minutes: line.minutes(there) })
  @roads.push(Road { from: to, to: from, minutes: line.minutes(back) })
}

fn Draft.add_volunteer(edit self, line: Line) {
  claim if succeeds {
    @volunteers.last() is some(added)
      and @volunteers == old @volunteers + [added]
      and says_volunteer(line.cells, @place_names, added)
  }

  [name, home, ..] = line.cells else fail line.misshapen()
  var seats: u16? = none, wheelchair_spaces: u16? = none
  extras = line.cells[2..]
  for i, cell in extras {
    invariant are_volunteer_options(extras[..i])
    invariant says_labeled(extras[..i], "seats", seats, none)
    invariant says_labeled(extras[..i], "wheelchairs", wheelchair_spaces, none)

    if cell.is_empty() { continue }
    match labeled(cell) {
      ("seats", some(count)) if seats is none => seats = line.count(count)
      ("wheelchairs", some(count)) if wheelchair_spaces is none => {
        wheelchair_spaces = line.count(count)
      }
      else => fail line.misshapen()
    }
  }

  key = key_of(name)
  if @volunteer_ids.has(key) {
    fail line.mistake("there's already a volunteer called {name}")
  }

  @volunteers.push(Volunteer {
    name: line.name(name),
    home: @place(line, home),
    seats: seats else fail line.misshapen(),
    wheelchair_spaces: wheelchair_spaces else 0,
  })

  @volunteer_ids[key] = @volunteers.size - 1
}

fn Draft.add_hours(edit self, line: Line) {
  claim if succeeds {
    @shifts.last() is some(added)
      and @shifts == old @shifts + [added]
      and says_shift(line.cells, @volunteers, added)
  }

  [name, day_name, times] = line.cells else fail line.misshapen()
  volunteer =
    @volunteer_ids.get(key_of(name)) else fail line.mistake("no volunteer is called \"{name}\"")

  day = line.day(day_name)
  hours = line.window(times)
  if hours.opens == hours.closes {
    fail line.mistake("hours need a start and a later end, such as 09:00-13:00")
  }

  edit offered = @offered.get_or_insert((volunteer, day), [])
  if offered.any(other => other.opens < hours.closes and hours.opens < other.closes) {
    fail line.mistake("these hours overlap others that {name} has on {day.title}")
  }

  offered.push(hours)
  @shifts.push(Shift { volunteer, day, hours })
}

fn Draft.add_ride(edit self, line: Line) {
  claim if succeeds {
    @rides.last() is some(added)
      and @rides == old @rides + [added]
      and says_ride(line.cells, @place_names, added)
  }

  @rides.push(@first_ride(line, options_at: 6))
}

fn Draft.add_trip(edit self, line: Line) {
  claim if succeeds {
    count = old @rides.size
    @rides.size == count + 2
      and @rides[..count] == old @rides
      and says_trip(line.cells, @place_names, @rides[count], @rides[count + 1])
  }

  [_, _, _, _, _, _, back, deadline, ..] = line.cells else fail line.misshapen()
  ("back", some(times)) = labeled(back) else fail line.misshapen()
  out = Ride { ..@first_ride(line, options_at: 8), half: :out }
  (pickup, arrive_by) = line.promises(times, deadline)
  gap = max(out.boarding, 1)
  if pickup.opens < out.arrive_by + gap {
    wait = gap.with_noun("minute", "minutes")
    fail line.mistake("the back times have to start at least {wait} after the first by time")
  }

  home = Ride { ..out, from: out.to, pickup, to: out.from, arrive_by, half: :home }
  @rides.extend([out, home])
}

// Reads the line as far as its first `by`, and the options at its end.
fn Draft.first_ride(self, line: Line, options_at: Size) -> Ride {
  claim if succeeds {
    says_first_ride(line.cells, options_at, @place_names, result) and result.half is none
  }

  [passenger, day, from, times, to, deadline, ..] = line.cells else fail line.misshapen()
  (pickup, arrive_by) = line.promises(times, deadline)

  var uses_wheelchair = false, is_standby = false
  var companions: u16? = none, boarding: Minutes? = none
  extras = line.cells[options_at..]
  for i, cell in extras {
    invariant are_ride_options(extras[..i])
    invariant uses_wheelchair == any done in extras[..i] { has_label(done, "wheelchair") }
    invariant is_standby == any done in extras[..i] { has_label(done, "standby") }
    invariant says_labeled(extras[..i], "companions", companions, none)
    invariant says_labeled(extras[..i], "boarding", boarding, none)

    if cell.is_empty() { continue }
    match labeled(cell) {
      ("wheelchair", none) if not uses_wheelchair => uses_wheelchair = true
      ("standby", none) if not is_standby => is_standby = true
      ("companions", some(count)) if companions is none => companions = line.count(count)
      ("boarding", some(minutes)) if boarding is none => boarding = line.minutes(minutes)
      else => fail line.misshapen()
    }
  }

  // A name that's copied from a sheet may have the party's needs after it.
  name = line.name(passenger)
  if name.lower_ascii().contains("wheelchair") and not uses_wheelchair {
    fail line.mistake("the name says wheelchair, so add the option wheelchair, or change the name")
  }

  if name.lower_ascii().contains("companion") and companions is none {
    fail line.mistake("the name says companion, so add the option companions N, even if N is 0")
  }

  usual_boarding = if uses_wheelchair {
    wheelchair_boarding_minutes
  } else {
    walking_boarding_minutes
  }

  Ride {
    passenger: name,
    day: line.day(day),
    from: @place(line, from),
    pickup,
    to: @place(line, to),
    arrive_by,
    uses_wheelchair,
    companions: companions else 0,
    boarding: boarding else usual_boarding,
    is_standby,
  }
}

fn Draft.define_place(edit self, line: Line, cell: Str) -> Place {
  claim (old @place_names).is_prefix_of(@place_names)
  claim if succeeds { says_place(cell, @place_names, result) }

  name = line.name(cell)
  place = @places.get_or_insert(key_of(cell), Place(@place_names.size))
  if place == @place_names.size { @place_names.push(name) }
  place
}

fn Draft.place(self, line: Line, name: Str) -> Place {
  @places.get(key_of(name)) else fail line.mistake("no road leads to \"{name}\"")
}

// A name is matched as it would be printed.
fn key_of(cell: Str) -> Text { names.key(printf.replace_control_chars(cell)) }

// Returns none for a comment or a blank line.
fn Line.split(number: Int, content: Str) -> Line? {
  // No booking is skipped, and none loses a cell.
  claim if succeeds {
    match result {
      some(line) => cells_of(number, content) returns all and says_line(all, line)
      none =>
        is_only_a_comment(content) or (cells_of(number, content) returns all and are_empty(all))
    }
  }

  // A spreadsheet puts quotes around a comment that has a comma in it.
  if content.trim().trim_prefix("\"").starts_with("#") {
    // Some programs end lines in other ways, so what follows one of those could be a booking.
    comment = unicode.trim(content)
    if comment.contains("\r") {
      fail Mistake { line: number, message: "a CR isn't followed by an LF" }
    }

    if other_line_breaks.any(line_break => comment.contains(line_break)) {
      fail Mistake { line: number, message: "a comment has a line break that isn't an LF" }
    }

    return none
  }

  var cells = cells_of(number, content)

  // A spreadsheet also pads short rows with empty cells.
  while cells.last() is some(last) and last.is_empty() { _ = cells.pop() }
  if cells.is_empty() { return none }

  kind = Kind.from_name(cells.remove(0).lower_ascii()) else fail Mistake {
    line: number,
    message: "a line has to begin with road, volunteer, hours, ride or trip, and then a comma",
  }

  Line { number, kind, cells }
}

fn cells_of(number: Int, content: Str) -> List<Text> {
  if is_plain(content) { plain_cells(content) } else { csv_cells(number, content) }
}

// Most lines have nothing that needs a CSV reader.
fn is_plain(content: Str) -> Bool {
  content.is_ascii() and not content.has('"') and not content.has('\r')
}

fn plain_cells(content: Str) -> List<Text> {
  content.split(',').map(cell => copy unicode.trim(cell))
}

fn csv_cells(number: Int, content: Str) -> List<Text> {
  strict = csv.repair(content, ',', csv.Leniency { trim_around_quotes: true })
  rows = csv.rows(strict, ',') catch e {
    fail Mistake { line: number, message: "{e.kind.message()}" }
  }

  row = rows.first() else return []
  row.map(cell => copy unicode.trim(cell))
}

// Splits a cell such as "Seats 3" into its label, in lower case, and its value.
fn labeled(cell: Str) -> (Text, Str?) {
  claim has_label(cell, result.0) and (result.1 else "") == value_in(cell)

  (label, value) = cell.cut(' ')
  (label.lower_ascii(), value?.trim())
}

fn Line.pass(self) -> Pass { pass_of(@kind) }

fn Line.mistake(self, message: Str) -> Mistake { Mistake { line: @number, message } }

fn Line.misshapen(self) -> Mistake { @mistake("expected {@kind.form}") }

// Names are printed, so this makes them safe for a terminal.
fn Line.name(self, cell: Str) -> Text {
  if cell.is_empty() { fail @mistake("a name is missing") }
  printf.replace_control_chars(cell)
}

fn Line.day(self, cell: Str) -> Day {
  claim if succeeds { says_day(cell, result) }

  Day.all.first_where(
    day => cell.equals_no_case_ascii(day.name) or cell.equals_no_case_ascii(day.title)
  ) else fail @mistake("\"{cell}\" isn't a day, such as mon or Monday")
}

fn Line.count(self, cell: Str) -> u16 {
  claim if succeeds { says_number(cell, result) }
  claim succeeds == (is_number(cell) and value_of_digits(cell, 10) <= 65_535)

  if cell.parse_digits(10) is some(number) and u16.of(number) is some(count) { return count }
  fail @mistake("\"{cell}\" isn't a number from 0 to 65535")
}

fn Line.minutes(self, cell: Str) -> Minutes {
  claim if succeeds { says_number(cell, result) }
  claim succeeds == (is_number(cell) and value_of_digits(cell, 10) <= 24 * 60)

  if cell.parse_digits(10) is some(number) and Minutes.of(number) is some(minutes) {
    return minutes
  }

  fail @mistake("\"{cell}\" isn't a number of minutes from 0 to {minutes_in_day}")
}

fn Line.time(self, cell: Str) -> Minutes {
  parse_time(cell) else fail @mistake("\"{cell}\" isn't a time from 00:00 to 24:00")
}

// Returns a ride's pickup times and its latest arrival.
fn Line.promises(self, times: Str, deadline: Str) -> (Window, Minutes) {
  claim if succeeds {
    says_window(times, result.0) and says_deadline(deadline, result.1)
  }

  ("by", some(latest)) = labeled(deadline) else fail @misshapen()
  pickup = @window(times)
  arrive_by = @time(latest)
  if arrive_by < pickup.opens { fail @mistake("the arrival is before the pickup") }
  (pickup, arrive_by)
}

// A single time is a window that opens and closes at once.
fn Line.window(self, cell: Str) -> Window {
  claim if succeeds { says_window(cell, result) }
  claim every window: Window {
    if says_window(cell, window) { succeeds }
  }

  (first, second) = cell.cut('-')
  opens = @time(first.trim())
  closes = @time((second else first).trim())
  if closes < opens { fail @mistake("\"{cell}\" ends before it starts") }
  Window { opens, closes }
}

fn parse_time(text: Str) -> Minutes? {
  claim result == time_in(text)

  (hour_digits, some(minute_digits)) = text.cut(':') else return none
  if hour_digits.size > 2 or minute_digits.size != 2 { return none }
  hour = Int(try hour_digits.parse_digits(10))
  minute = Int(try minute_digits.parse_digits(10))
  if minute < 60 { Minutes.of(hour * 60 + minute) } else { none }
}
