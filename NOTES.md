# Notes

## Open questions
SPEC.md is a brief, so these were decided without the owner.

1. **Should a trip out and its trip home stand or fall together?** For now each is a booking of its
   own, so one can be placed while the other is left over. So that nobody is stranded unnoticed, the
   left-over list says when that passenger has another ride that day on a sheet.
2. **Should some rides come first, such as hospital appointments or wheelchair users?** For now
   every ride counts the same. The planner places as many as it can, and then drives as little as
   it can.
3. **Does a wheelchair take the place of seats?** For now a vehicle's seats and its wheelchair
   spaces are separate, and can all be used at once.

## Rules that must always hold
1. Whoever is picked up is dropped off later, by the same car.
2. Everyone is picked up and dropped off within the times that they were promised.
3. A car never carries more people than it has seats for.
4. A wheelchair user only travels in a vehicle with a wheelchair space that's free.
5. A sheet can really be driven: it allows for travel and boarding, and gets the volunteer from home
   and back within their hours.
6. No booking is lost or doubled: each is on one sheet, or else in the list of rides left over.
7. The sheets are the same with any number of threads.
