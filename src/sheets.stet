// Writes a plan out for people: a sheet for each volunteer, the rides left over, and the totals.
import unicode
import ./input { says_window, time_in }
import ./left_over
import ./plan { Outing, Plan, Stop, keeps_the_rules, outing_keeps_the_rules }
import ./travel { minutes_in_day }
import ./week { Ride, Shift, Week, Window }

pub fn report(week: Week, plan: Plan) -> Text {
  proved require keeps_the_rules(week, plan)

  var shifts_of = List.filled_by(week.volunteers.size, _ => List<Size>())
  for i, shift in week.shifts { shifts_of[shift.volunteer].push(i) }

  var out = "", driving = 0
  for i, volunteer in week.volunteers {
    out.add("{volunteer.name}\n")
    if shifts_of[i].is_empty() { out.add("  No hours this week\n") }
    for s in shifts_of[i].sorted_by(s => (Int(week.shifts[s].day), week.shifts[s].hours.opens)) {
      add_outing(edit out, week, week.shifts[s], plan.outings[s])
      driving += minutes_driven(week, week.shifts[s], plan.outings[s])
    }

    out.add("\n")
  }

  add_left_over(edit out, week, plan)
  placed = week.rides.size - plan.left_over.size
  out.add(
    "Placed {placed} of {week.rides.size.with_noun("ride", "rides")}, with {minutes(driving)} of driving.\n"
  )
  out
}

fn add_outing(edit out: Text, week: Week, shift: Shift, outing: Outing) {
  proved require outing_keeps_the_rules(week, shift, outing)

  out.add("  {shift.day.title} {span(shift.hours)}: ")
  if outing.stops.is_empty() {
    out.add("not needed\n")
    return
  }

  rides = (outing.stops.size / 2).with_noun("ride", "rides")
  out.add("{rides}, {minutes(minutes_driven(week, shift, outing))} of driving\n")

  add_table(edit out, "    ", outing_rows(week, shift, outing))
}

// A driver reads the plan's times and places, and every stop in order.
fn outing_rows(week: Week, shift: Shift, outing: Outing) -> List<List<Text>> {
  proved require outing_keeps_the_rules(week, shift, outing) and outing.stops.size > 0
  spec home_name = week.place_names.get(week.volunteers[shift.volunteer].home)
  claim result.size == outing.stops.size + 2
  claim shows(result[0], outing.leaves, "Leave home", home_name)
  claim every i, stop in outing.stops { shows_stop(result[i + 1], week, stop) }
  claim shows(result[result.size - 1], outing.returns, "Back home", home_name)

  home = week.place_names[week.volunteers[shift.volunteer].home]
  var rows: List<List<Text>> = [[clock(outing.leaves), "Leave home", home]]
  for stop in outing.stops { rows.push(stop_row(week, stop)) }
  rows.push([clock(outing.returns), "Back home", home])
  rows
}

spec fn shows(row: [Text], time: Int, action: [u8], place: Text?) -> Bool {
  row.size >= 3 and time_in(row[0]) == time and row[1] == action and row[2] == place
}

spec fn shows_stop(row: [Text], week: Week, stop: Stop) -> Bool {
  ride = week.rides.get(stop.ride) else return false
  row.size == 5 and match stop.action {
    :pick_up => shows(row, stop.at, "Pick up", week.place_names.get(ride.from))
      and shows_party(row[3], ride)
      and row[4].strip_prefix("promised ") is some(times)
      and says_window(times, ride.pickup)
    :drop_off => shows(row, stop.at, "Drop off", week.place_names.get(ride.to))
      and row[3] == ride.passenger
      and row[4].strip_prefix("promised by ") is some(time)
      and time_in(time) == ride.arrive_by
  }
}

spec fn shows_party(cell: [u8], ride: Ride) -> Bool {
  noun = if ride.companions == 1 { " companion" } else { " companions" }
  companions = decimal_with_commas(ride.companions) + noun
  cell
    == ride.passenger + match (ride.uses_wheelchair, ride.companions > 0) {
      (false, false) => ""
      (true, false) => " (wheelchair)"
      (false, true) => " (" + companions + ")"
      (true, true) => " (wheelchair, " + companions + ")"
    }
}

fn stop_row(week: Week, stop: Stop) -> List<Text> {
  proved require 0 <= stop.at <= minutes_in_day
  claim shows_stop(result, week, stop)

  ride = week.rides[stop.ride]
  place = week.place_names[stop.place(week.rides)]
  match stop.action {
    :pick_up => [clock(stop.at), "Pick up", place, party(ride), "promised {span(ride.pickup)}"]
    :drop_off => [
      clock(stop.at),
      "Drop off",
      place,
      ride.passenger,
      "promised by {clock(ride.arrive_by)}",
    ]
  }
}

fn add_left_over(edit out: Text, week: Week, plan: Plan) {
  if plan.left_over.is_empty() { return }

  out.add("Left over\n")
  for explanation in left_over.explain(week, plan) {
    ride = week.rides[explanation.ride]
    journey = "{week.place_names[ride.from]} to {week.place_names[ride.to]}"
    out.add(
      "  {ride.day.title} {span(ride.pickup)}: {party(ride)}, {journey} by {clock(ride.arrive_by)}\n"
    )
    out.add("    {explanation.reason.message}\n")
    if explanation.has_other_ride {
      out.add(
        "    Careful: another ride of theirs that day is on a sheet, so they could be stranded.\n"
      )
    }
  }

  out.add("\n")
}

fn minutes_driven(week: Week, shift: Shift, outing: Outing) -> Int {
  home = week.volunteers[shift.volunteer].home
  var place = home, total = 0
  for stop in outing.stops {
    total += week.travel.between(place, stop.place(week.rides))
    place = stop.place(week.rides)
  }

  total + week.travel.between(place, home)
}

fn add_table(edit out: Text, indent: Str, rows: [List<Text>]) {
  for line in unicode.format_table(rows, []).lines() { out.add("{indent}{line}\n") }
}

fn party(ride: Ride) -> Text {
  claim shows_party(result, ride)

  var needs = List<Text>()
  if ride.uses_wheelchair { needs.push("wheelchair") }
  if ride.companions > 0 {
    needs.push(Int(ride.companions).with_noun("companion", "companions"))
  }

  if needs.is_empty() { ride.passenger } else { "{ride.passenger} ({needs.join(", ")})" }
}

fn minutes(count: Int) -> Text { count.with_noun("minute", "minutes") }

fn span(window: Window) -> Text {
  claim says_window(result, window)

  if window.opens == window.closes { return clock(window.opens) }
  "{clock(window.opens)}-{clock(window.closes)}"
}

fn clock(time: Int) -> Text {
  proved require 0 <= time <= minutes_in_day
  claim result.size == 5 and time_in(result) == time

  "{(time / 60).zero_pad(2)}:{(time % 60).zero_pad(2)}"
}
