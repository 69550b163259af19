// Writes a plan out for people: a sheet for each volunteer, the rides left over, and the totals.
import unicode
import ./input { says_window, time_in }
import ./left_over
import ./plan { Bump, Outing, Plan, Stop, keeps_the_rules, outing_keeps_the_rules }
import ./travel { minutes_in_day }
import ./week { Ride, Shift, Week, Window }

const stranded_line =
  "    Careful: another ride of theirs that day is on a sheet, so they could be stranded.\n"

pub fn report(week: Week, plan: Plan) -> Text {
  proved require keeps_the_rules(week, plan)
  claim result
    == range_list(0, week.volunteers.size).flat_map(i => sheet(week, plan, Size(i)).bytes)
      + left_over_list(week, plan)
      + totals(week, plan)

  var out = ""
  for volunteer in 0..week.volunteers.size { out.add(sheet(week, plan, volunteer)) }
  out.add(left_over_list(week, plan))
  out.add(totals(week, plan))
  out
}

// A sheet has the volunteer's name, and then the outing for each of their shifts.
fn sheet(week: Week, plan: Plan, volunteer: Size) -> Text {
  proved require keeps_the_rules(week, plan)
  spec own = shifts_of(week, volunteer)
  claim if own.size > 0 {
    result
      == week.volunteers[volunteer].name
        + "\n"
        + own.flat_map(i => outing_text(week, plan, week.shifts[i], plan.outings[i]).bytes)
        + "\n"
  }

  shifts = shifts_of(week, volunteer)
  var out = "{week.volunteers[volunteer].name}\n"
  if shifts.is_empty() { out.add("  No hours this week\n") }
  for i in shifts {
    out.add(outing_text(week, plan, week.shifts[i], plan.outings[i]))
  }

  out.add("\n")
  out
}

// Returns the volunteer's shifts in order of time.
fn shifts_of(week: Week, volunteer: Size) -> List<Size> {
  claim every i in result { i < week.shifts.size }
  claim every i in 0..week.shifts.size {
    result.count(listed => listed == i) == if week.shifts[i].volunteer == volunteer { 1 } else { 0 }
  }

  var shifts = List<Size>()
  for i, shift in week.shifts {
    if shift.volunteer == volunteer { shifts.push(i) }
  }

  shifts.sorted_by(i => (Int(week.shifts[i].day), week.shifts[i].hours.opens))
}

fn outing_text(week: Week, plan: Plan, shift: Shift, outing: Outing) -> Text {
  proved require keeps_the_rules(week, plan) and outing_keeps_the_rules(week, shift, outing)
  claim result.starts_with("  " + shift.day.title + " " + span(shift.hours) + ": ")
  claim if outing.stops.size > 0 {
    result.ends_with(table_text(outing_rows(week, plan, shift, outing)))
  }

  heading = "  {shift.day.title} {span(shift.hours)}: "
  if outing.stops.is_empty() { return "{heading}not needed\n" }

  rides = (outing.stops.size / 2).with_noun("ride", "rides")
  driving = minutes(minutes_driven(week, shift, outing))
  "{heading}{rides}, {driving} of driving\n{table_text(outing_rows(week, plan, shift, outing))}"
}

// A driver reads the plan's times and places, and every stop in order.
fn outing_rows(week: Week, plan: Plan, shift: Shift, outing: Outing) -> List<List<Text>> {
  proved require keeps_the_rules(week, plan)
  proved require outing_keeps_the_rules(week, shift, outing) and outing.stops.size > 0
  spec home_name = week.place_names.get(week.volunteers[shift.volunteer].home)
  claim result.size == outing.stops.size + 2
  claim shows(result[0], outing.leaves, "Leave home", home_name)
  claim every i, stop in outing.stops { shows_stop(result[i + 1], week, plan, stop) }
  claim shows(result[result.size - 1], outing.returns, "Back home", home_name)

  home = week.place_names[week.volunteers[shift.volunteer].home]
  var rows: List<List<Text>> = [[clock(outing.leaves), "Leave home", home]]
  for stop in outing.stops { rows.push(stop_row(week, plan, stop)) }
  rows.push([clock(outing.returns), "Back home", home])
  rows
}

spec fn shows(row: [Text], time: Int, action: [u8], place: Text?) -> Bool {
  row.size >= 3 and time_in(row[0]) == time and row[1] == action and row[2] == place
}

spec fn shows_stop(row: [Text], week: Week, plan: Plan, stop: Stop) -> Bool {
  ride = week.rides.get(stop.ride) else return false
  row.size == 5 and match stop.action {
    :pick_up => shows(row, stop.at, "Pick up", week.place_names.get(ride.from))
      and shows_party(row[3], ride)
      and row[4].strip_prefix("promised ") is some(times)
      and says_window(times, ride.pickup)
    :drop_off => shows(row, stop.at, "Drop off", week.place_names.get(ride.to))
      and row[3] == ride.passenger
      and row[4].strip_prefix("promised by ") is some(rest)
      and rest.size >= 5
      and time_in(rest.bytes[..5]) == ride.arrive_by
      and if ride.half == :out {
        shows_way_back(rest.bytes[5..], week, plan, stop.ride + 1)
      } else {
        rest.size == 5
      }
  }
}

// The note names the volunteer whose outing picks up the ride home, and the time of that stop.
spec fn shows_way_back(note: [u8], week: Week, plan: Plan, home: Int) -> Bool {
  any i, outing in plan.outings {
    any stop in outing.stops {
      stop.ride == home
        and stop.action is :pick_up
        and week.shifts.get(i) is some(shift)
        and week.volunteers.get(shift.volunteer) is some(driver)
        and note.size >= 5
        and note[..note.size - 5] == ", back with " + driver.name + " at "
        and time_in(note[note.size - 5..]) == stop.at
    }
  }
}

spec fn shows_party(cell: [u8], ride: Ride) -> Bool {
  noun = if ride.companions == 1 { " companion" } else { " companions" }
  companions = decimal_with_commas(ride.companions) + noun
  cell
    == ride.passenger + match (ride.uses_wheelchair, ride.companions > 0) {
      (false, false) => ""
      (true, false) => " (wheelchair)"
      (false, true) => " (" + companions + ")"
      (true, true) => " (wheelchair, " + companions + ")"
    }
}

fn stop_row(week: Week, plan: Plan, stop: Stop) -> List<Text> {
  proved require keeps_the_rules(week, plan) and 0 <= stop.at <= minutes_in_day
  claim shows_stop(result, week, plan, stop)

  ride = week.rides[stop.ride]
  place = week.place_names[stop.place(week.rides)]
  match stop.action {
    :pick_up => [clock(stop.at), "Pick up", place, party(ride), "promised {span(ride.pickup)}"]
    :drop_off => [
      clock(stop.at),
      "Drop off",
      place,
      ride.passenger,
      "promised by {clock(ride.arrive_by)}{way_back(week, plan, stop.ride)}",
    ]
  }
}

// Returns nothing unless the ride is a trip's ride out.
fn way_back(week: Week, plan: Plan, out: Size) -> Text {
  proved require keeps_the_rules(week, plan)
  claim if week.rides.get(out)?.half == :out {
    shows_way_back(result, week, plan, out + 1)
  } else {
    result == ""
  }

  home = week.ride_home(out) else return ""
  for i, shift in week.shifts {
    if shift.day != week.rides[out].day { continue }
    pickup = plan.outings[i].stops.first_where(
      stop => stop.ride == home and stop.action is :pick_up
    ) else continue
    return ", back with {week.volunteers[shift.volunteer].name} at {clock(pickup.at)}"
  }

  panic("both rides of a trip are placed, or neither is")
}

fn left_over_list(week: Week, plan: Plan) -> Text {
  claim result
    == if plan.left_over.size == 0 {
      ""
    } else {
      "Left over\n"
        + left_over.explain(week, plan).flat_map(entry => left_over_entry(week, entry).bytes)
        + "\n"
    }

  if plan.left_over.is_empty() { return "" }

  var out = "Left over\n"
  entries = left_over.explain(week, plan)
  for i, explanation in entries {
    invariant out
      == "Left over\n" + entries[..i].flat_map(entry => left_over_entry(week, entry).bytes)

    out.add(left_over_entry(week, explanation))
  }

  out.add("\n")
  out
}

fn left_over_entry(week: Week, explanation: left_over.Explanation) -> Text {
  // The coordinator is told whose ride it is, when it was to be, and why it's left over.
  claim week.rides.get(explanation.ride) is some(ride)
    and result.starts_with("  " + ride.day.title + " " + span(ride.pickup) + ": " + party(ride))
  claim result.ends_with(
    explanation.reason.message
      + "\n"
      + bump_line(week, explanation.bump)
      + if explanation.has_other_ride { stranded_line } else { "" }
  )

  ride = week.rides[explanation.ride]
  journey = "{week.place_names[ride.from]} to {week.place_names[ride.to]}"
  var out =
    "  {ride.day.title} {span(ride.pickup)}: {party(ride)}, {journey} by {clock(ride.arrive_by)}\n"
  out.add("    {explanation.reason.message}\n")
  out.add(bump_line(week, explanation.bump))
  if explanation.has_other_ride { out.add(stranded_line) }
  out
}

fn bump_line(week: Week, last: Bump?) -> Text {
  bump = last else return ""
  (driver, standby) = (week.volunteers[bump.driver], week.rides[bump.booking.first])
  "    Was with {driver.name}, until room was made for {standby.passenger}.\n"
}

fn totals(week: Week, plan: Plan) -> Text {
  var driving = 0
  for i, shift in week.shifts { driving += minutes_driven(week, shift, plan.outings[i]) }

  placed = week.rides.size - plan.left_over.size
  booked = week.rides.size.with_noun("ride", "rides")
  "Placed {placed.with_commas()} of {booked}, with {minutes(driving)} of driving.\n"
}

fn minutes_driven(week: Week, shift: Shift, outing: Outing) -> Int {
  home = week.volunteers[shift.volunteer].home
  var place = home, total = 0
  for stop in outing.stops {
    total += week.travel.between(place, stop.place(week.rides))
    place = stop.place(week.rides)
  }

  total + week.travel.between(place, home)
}

fn table_text(rows: [List<Text>]) -> Text {
  var out = ""
  for line in unicode.format_table(rows, []).lines() { out.add("    {line}\n") }
  out
}

fn party(ride: Ride) -> Text {
  claim shows_party(result, ride)

  var needs = List<Text>()
  if ride.uses_wheelchair { needs.push("wheelchair") }
  if ride.companions > 0 {
    needs.push(Int(ride.companions).with_noun("companion", "companions"))
  }

  if needs.is_empty() { ride.passenger } else { "{ride.passenger} ({needs.join(", ")})" }
}

fn minutes(count: Int) -> Text { count.with_noun("minute", "minutes") }

fn span(window: Window) -> Text {
  claim says_window(result, window)

  if window.opens == window.closes { return clock(window.opens) }
  "{clock(window.opens)}-{clock(window.closes)}"
}

fn clock(time: Int) -> Text {
  proved require 0 <= time <= minutes_in_day
  claim result.size == 5 and time_in(result) == time

  "{(time / 60).zero_pad(2)}:{(time % 60).zero_pad(2)}"
}
