# Reviews

## 2027-01-07, of 750dfe0
One bug, in making room for a wheelchair user on standby.

### Bug: a passenger who isn't in the wheelchair user's way loses their ride, or their driver

    road, A, B, 10
    road, A, C, 3
    volunteer, Van, A, seats 2, wheelchairs 1
    hours, Van, mon, 08:00-16:00
    trip, Al, mon, A, 09:00-09:15, B, by 09:45, back 12:00, by 12:15
    ride, Cy, mon, C, 09:00-09:15, B, by 09:45
    ride, Bo, mon, A, 09:00-09:15, B, by 09:45
    trip, Eve, mon, A, 09:00-09:15, B, by 09:45, back 12:10, by 12:30, wheelchair, companions 1, standby

Without the last line, Al and Bo are on Van's sheet and Cy is left over.

**The right answer:** Van takes Eve and Bo. Al's ride home clashes with Eve's, so his whole trip comes
off, and that frees a seat for her companion. NOTES.md says "nobody is taken off who could stay in
their place", and the ticket says that those on a sheet keep their driver. Without Cy's line, the
program prints this very plan.

**What it did:** it left Bo over, as "Every volunteer who could do it is busy with other rides", and
gave his seat to Cy, who had no ride before. That places no more rides, with 26 minutes of driving in
place of 20.

With these two lines in place of Cy's, Bo is moved to Car, who wasn't needed before, while Van makes
the same journey with Bo's seat empty:

    volunteer, Car, C, seats 1
    hours, Car, mon, 08:00-11:00

### For the owner to decide
These follow README.md and NOTES.md, but could hurt someone.

1. **A wheelchair user on standby often costs someone their ride, and the output doesn't say who.**
   This is the open question in NOTES.md. In 20,000 small, crowded days, room was made 2,615 times,
   and 1,780 of those left over someone who had been on a sheet. Their entry reads like any other, so
   only comparing with the old output shows whom to ring. The ticket says that they keep their driver.
2. **A ride can be lost where using another van would lose none.** Below, Eve gets Van1, Al goes by
   Car1, and Bo is left over. If she gets Van2, Cy and Di go by Car2 and all five are placed, which is
   what the program prints once Van1's `wheelchairs 1` is removed.

       road, A, B, 10
       road, A, Far, 30
       road, B, Far, 35
       road, A, A1, 2
       road, B, B1, 2
       road, A, Shop, 3
       road, B, Hall, 3
       volunteer, Van1, A, seats 2, wheelchairs 1
       volunteer, Van2, B, seats 2, wheelchairs 1
       volunteer, Car1, A1, seats 1
       volunteer, Car2, B1, seats 2
       hours, Van1, mon, 08:00-12:00
       hours, Van2, mon, 08:00-12:00
       hours, Car1, mon, 08:58-09:30
       hours, Car2, mon, 08:58-09:30
       ride, Al, mon, A, 09:00-09:05, Shop, by 09:15
       ride, Bo, mon, A, 09:00-09:05, Shop, by 09:15
       ride, Cy, mon, B, 09:00-09:05, Hall, by 09:15
       ride, Di, mon, B, 09:00-09:05, Hall, by 09:15
       ride, Eve, mon, Far, 09:00, A, by 10:00, wheelchair, standby

3. **Who stays in a van goes by line, even if that loses more rides.** A four-seat van carries Al
   with a companion, and the trips of Bo and Cy. A standby wheelchair user with two companions leaves
   both trips over, which is four rides, where Al's one would have done.
4. **Nothing limits the time that someone sits in a car.** With `A, 08:00, B, by 17:00`, Al arrives
   at 08:12. Add `A, 16:00, B, by 17:00, standby` for Bo, and Al is still picked up at 08:00, but
   waits aboard for Bo and arrives at 16:14, to save 20 minutes of driving.
5. **The output doesn't say when a day hasn't settled.** With `--rounds 3`, the wheelchair user in
   item 3 is left over because "every volunteer" is busy, with no hint that more rounds would place
   her. This wasn't seen with the default rounds.

### Tried, with nothing found
- About 8,000 generated weeks against a separate checker that tries every stop in every place. They
  had 0 to 2,000 rounds, ties, no boarding or driving, midnight, touching hours and 0 to 65,535 seats.
  Standby lines were added one at a time, and also scattered through the file. It checked the times,
  seats, totals, whole trips, "would fit" reasons, least driving, who moves, rules 9 and 11, and 1
  thread against 2 to 4.
- Size: 1,500 trips with a fifth on standby print the same on 1, 2, 3, 4 and 16 threads. On one day,
  5,000 standby trips took 1.2 s, 1,500 trips for ten drivers 0.5 s, and 1,000 rides that can go at
  any time 6 s. Making room in long routes with wide windows took under a second.
- Text: `standby` in capitals, quoted, twice, with a value, as a name and on other kinds of line;
  quotes and commas in names; stray CRs; huge numbers; a line cut short; a booking or a whole file
  twice.
- Files: an empty one, a folder, a link, a pipe, a full disk, and the output piped back in.
