# Notes

## Open questions
None.

## Rules that must always hold
1. Whoever is picked up is dropped off later, by the same car.
2. Everyone is picked up and dropped off within the times that they were promised.
3. A car never carries more people than it has seats for.
4. A wheelchair user only travels in a vehicle with a wheelchair space that's free.
5. A sheet can really be driven: it allows for travel and boarding, and gets the volunteer from home
   and back within their hours.
6. No booking is lost or doubled: each is on one sheet, or else in the list of rides left over.
7. The sheets are the same with any number of threads.
8. Every cell that isn't empty, on a line that isn't a comment, is either used or refused.
9. Once the search has settled, no wheelchair user's ride or trip is left over that would fit without
   the passengers who use no wheelchair. That includes one on standby.
10. A trip's two rides are both on sheets or both left over, and the ride home starts after the ride
    out has ended.
11. No standby booking is left over that would fit on the printed sheets.
12. Making room for a standby booking takes nobody from their driver who could have stayed in their
    place.
13. Every ride that loses its place to a standby booking, and ends up left over, says so.

## Other rules
- Of two plans that the search finds, the better places more wheelchair rides, then more rides in all,
  and then has less driving. So one wheelchair ride may cost several others. A van still carries other
  passengers wherever that costs no wheelchair ride. Nothing else in the search puts one ride before
  another.
- A trip counts as two rides when plans are compared, so it comes before a single ride of its kind.
- A day's search has settled when one of its last tenth of rounds changes nothing. No ride or trip
  that would fit is then left over.
- A ride would fit if its two stops can be added to an outing, with the other stops kept in their
  order. A trip would fit if both its rides can be added at once, to one outing or two.
- Half a trip that loses its place goes to any outing where it fits. If there's none, the other half
  comes off too.
- The search leaves out `standby` bookings. They're then added one at a time, in the order of their
  lines, each where it adds the least driving. Those on a sheet keep their driver and order of stops.
- The one exception is a standby wheelchair booking that only fits without other passengers, on a day
  whose search has settled. A day with nothing to search settles in its first round.
- A vehicle's seats and its wheelchair spaces are separate, and can all be used at once.
- Each `ride` or `trip` line is a booking of its own. It isn't tied to, or checked against, another
  line with the same name, even an identical one. The left-over list warns when that passenger has
  another ride on a sheet that day.
- A left-over trip is listed as two rides, each with its own reason. One that would fit by itself is
  blamed on the other half if the trip wouldn't fit, and on the rounds if it would.
- A time on a sheet is when a party starts to get in or out. Both ends of a promise count as on time.
- Parties board one after another, so two bookings at one door for exactly 09:00 can't share a car.
  Book them as one ride with a companion, or give them a window.
- An option can't be given twice on a line. A ride has at most one wheelchair, so two wheelchair
  users need a ride each.
- Every stop is as early as it can be, so a car may wait at a pickup with others aboard. The volunteer
  leaves home just in time for the first pickup, and doesn't go home between rides.
- Nothing runs past midnight. Times go from 00:00 to 24:00.
- A volunteer's hours on one day can touch but not overlap, and they go home between them.
- A pickup can be a single time, but `hours` need a start and a later end.
- Lines can be in any order. Days and labels match in any case, and a name with a comma goes in double
  quotes. A control character in a name is printed, and matched, as U+FFFD.
- Where matching names are typed in different ways, a place is printed as in its first road, a
  volunteer as on their `volunteer` line, and a passenger as on each booking's own line.
- A place exists only if a road names it, so a misspelled one in a booking is refused. So is a second
  road between the same two places. A chain of roads is used even where a slower direct road exists.
- A ride can start and end at the same place, and then takes no driving.
- An empty cell, or one of only spaces, is ignored at the end of any line, and anywhere after a ride's
  `by` time, a trip's second one or a volunteer's home. Anywhere else it's refused.
- Lines end with LF or CR LF. A CR alone is refused. So is any line break within a comment (CR,
  vertical tab, form feed, U+0085, U+2028 or U+2029), where it could hide bookings.
- Only one mistake in the input is reported, with its line, and then no sheet is printed.
- A change to the file, even to the order of its lines, or to `--rounds` may change any sheet. Adding
  a standby line after the others only gives new stops to the drivers who get it, unless it makes room
  as above.

### Making room for a wheelchair user on standby
1. **Who stays in a van.** Those who fit in no other outing are *stuck*, and are the first to stay.
   Then it goes by line, with standby bookings last.
2. **Which vans.** They're those where the fewest stuck rides come off, counting both halves of a
   trip. Then it goes by the fewest rides off, then the fewest that aren't on standby, and then the
   least added driving.
3. **Where the others go.** A ride that's taken off goes back in the same outing if it fits elsewhere
   in it, or else to the cheapest other one. If there's none it's left over, with any other half of
   its trip. Such a trip gets a second try in the places that the other lost trips have freed.
4. **A lost trip holds no seat.** Half a trip only stays if the other half does too, or finds another
   place.
5. **Gaps are filled.** Any left-over booking that now fits is added, before the next standby line is.
