# Notes

## Open questions
None.

## Rules that must always hold
1. Whoever is picked up is dropped off later, by the same car.
2. Everyone is picked up and dropped off within the times that they were promised.
3. A car never carries more people than it has seats for.
4. A wheelchair user only travels in a vehicle with a wheelchair space that's free.
5. A sheet can really be driven: it allows for travel and boarding, and gets the volunteer from home
   and back within their hours.
6. No booking is lost or doubled: each is on one sheet, or else in the list of rides left over.
7. The sheets are the same with any number of threads.
8. Every cell that isn't empty, on a line that isn't a comment, is either used or refused.
9. Once the search has settled, no wheelchair user's ride or trip is left over that would fit without
   the passengers who use no wheelchair. That includes one on standby.
10. A trip's two rides are both on sheets or both left over, and the ride home starts after the ride
    out has ended.
11. No standby booking is left over that would fit on the printed sheets.
12. Making room for a standby booking takes nobody from their driver who could have stayed in their
    place.
13. Every ride that loses its place to a standby booking, and ends up left over, says so.

## Other rules
These are the ones that neither SPEC.md nor README.md gives.

- A van carries other passengers wherever that costs no wheelchair ride. Apart from wheelchairs, and a
  trip counting as two, nothing in the search puts one ride before another.
- A day with nothing to search settles in its first round.
- A vehicle's seats and its wheelchair spaces are separate, and can all be used at once.
- A time on a sheet is when a party starts to get in or out. Both ends of a promise count as on time.
- A ride has at most one wheelchair, so two wheelchair users need a ride each.
- Every stop is as early as it can be, so a car may wait at a pickup with others aboard. The volunteer
  leaves home just in time for the first pickup, and doesn't go home between rides.
- Nothing runs past midnight. Times go from 00:00 to 24:00.
- A volunteer's hours on one day can touch, and they go home between them.
- Lines can be in any order. Days and labels match in any case, and a name with a comma goes in double
  quotes. A control character in a name is printed, and matched, as U+FFFD.
- Where matching names are typed in different ways, a place is printed as in its first road, a
  volunteer as on their `volunteer` line, and a passenger as on each booking's own line.
- A place exists only if a road names it, so a misspelled one in a booking is refused. So is a second
  road between the same two places. A chain of roads is used even where a slower direct road exists.
- A ride can start and end at the same place, and then takes no driving.
- Lines end with LF or CR LF. A CR alone is refused. So is any line break within a comment (CR,
  vertical tab, form feed, U+0085, U+2028 or U+2029), where it could hide bookings.
- Only one mistake in the input is reported, with its line, and then no sheet is printed.

### Making room for a wheelchair user on standby
1. **Who stays in a van.** Those who fit in no other outing are *stuck*, and are the first to stay.
   Then it goes by line, with standby bookings last.
2. **Which vans.** They're those where the fewest stuck rides come off, counting both halves of a
   trip. Then it goes by the fewest rides off, then the fewest that aren't on standby, and then the
   least added driving.
3. **Where the others go.** A ride that's taken off goes back in the same outing if it fits elsewhere
   in it, or else to the cheapest other one. If there's none it's left over, with any other half of
   its trip. Such a trip gets a second try in the places that the other lost trips have freed.
4. **A lost trip holds no seat.** Half a trip only stays if the other half does too, or finds another
   place.
5. **Gaps are filled.** Any left-over booking that now fits is added, before the next standby line is.
