# Reviews
Both bugs below have since been fixed. So have item 1 of the first review's list for the owner, and
items 2 to 4 of the second's, as far as README.md says.

## 2027-01-07, of 750dfe0
One bug, in making room for a wheelchair user on standby.

### Bug: a passenger who isn't in the wheelchair user's way loses their ride, or their driver

    road, A, B, 10
    road, A, C, 3
    volunteer, Van, A, seats 2, wheelchairs 1
    hours, Van, mon, 08:00-16:00
    trip, Al, mon, A, 09:00-09:15, B, by 09:45, back 12:00, by 12:15
    ride, Cy, mon, C, 09:00-09:15, B, by 09:45
    ride, Bo, mon, A, 09:00-09:15, B, by 09:45
    trip, Eve, mon, A, 09:00-09:15, B, by 09:45, back 12:10, by 12:30, wheelchair, companions 1, standby

Without the last line, Al and Bo are on Van's sheet and Cy is left over.

**The right answer:** Van takes Eve and Bo. Al's ride home clashes with Eve's, so his whole trip comes
off, and that frees a seat for her companion. NOTES.md says "nobody is taken off who could stay in
their place", and the ticket says that those on a sheet keep their driver. Without Cy's line, the
program prints this very plan.

**What it did:** it left Bo over, as "Every volunteer who could do it is busy with other rides", and
gave his seat to Cy, who had no ride before. That places no more rides, with 26 minutes of driving in
place of 20.

With these two lines in place of Cy's, Bo is moved to Car, who wasn't needed before, while Van makes
the same journey with Bo's seat empty:

    volunteer, Car, C, seats 1
    hours, Car, mon, 08:00-11:00

### For the owner to decide
These follow README.md and NOTES.md, but could hurt someone.

1. **A wheelchair user on standby often costs someone their ride, and the output doesn't say who.**
   This is the open question in NOTES.md. In 20,000 small, crowded days, room was made 2,615 times,
   and 1,780 of those left over someone who had been on a sheet. Their entry reads like any other, so
   only comparing with the old output shows whom to ring. The ticket says that they keep their driver.
2. **A ride can be lost where using another van would lose none.** Below, Eve gets Van1, Al goes by
   Car1, and Bo is left over. If she gets Van2, Cy and Di go by Car2 and all five are placed, which is
   what the program prints once Van1's `wheelchairs 1` is removed.

       road, A, B, 10
       road, A, Far, 30
       road, B, Far, 35
       road, A, A1, 2
       road, B, B1, 2
       road, A, Shop, 3
       road, B, Hall, 3
       volunteer, Van1, A, seats 2, wheelchairs 1
       volunteer, Van2, B, seats 2, wheelchairs 1
       volunteer, Car1, A1, seats 1
       volunteer, Car2, B1, seats 2
       hours, Van1, mon, 08:00-12:00
       hours, Van2, mon, 08:00-12:00
       hours, Car1, mon, 08:58-09:30
       hours, Car2, mon, 08:58-09:30
       ride, Al, mon, A, 09:00-09:05, Shop, by 09:15
       ride, Bo, mon, A, 09:00-09:05, Shop, by 09:15
       ride, Cy, mon, B, 09:00-09:05, Hall, by 09:15
       ride, Di, mon, B, 09:00-09:05, Hall, by 09:15
       ride, Eve, mon, Far, 09:00, A, by 10:00, wheelchair, standby

3. **Who stays in a van goes by line, even if that loses more rides.** A four-seat van carries Al
   with a companion, and the trips of Bo and Cy. A standby wheelchair user with two companions leaves
   both trips over, which is four rides, where Al's one would have done.
4. **Nothing limits the time that someone sits in a car.** With `A, 08:00, B, by 17:00`, Al arrives
   at 08:12. Add `A, 16:00, B, by 17:00, standby` for Bo, and Al is still picked up at 08:00, but
   waits aboard for Bo and arrives at 16:14, to save 20 minutes of driving.
5. **The output doesn't say when a day hasn't settled.** With `--rounds 3`, the wheelchair user in
   item 3 is left over because "every volunteer" is busy, with no hint that more rounds would place
   her. This wasn't seen with the default rounds.

### Tried, with nothing found
- About 8,000 generated weeks against a separate checker that tries every stop in every place. They
  had 0 to 2,000 rounds, ties, no boarding or driving, midnight, touching hours and 0 to 65,535 seats.
  Standby lines were added one at a time, and also scattered through the file. It checked the times,
  seats, totals, whole trips, "would fit" reasons, least driving, who moves, rules 9 and 11, and 1
  thread against 2 to 4.
- Size: 1,500 trips with a fifth on standby print the same on 1, 2, 3, 4 and 16 threads. On one day,
  5,000 standby trips took 1.2 s, 1,500 trips for ten drivers 0.5 s, and 1,000 rides that can go at
  any time 6 s. Making room in long routes with wide windows took under a second.
- Text: `standby` in capitals, quoted, twice, with a value, as a name and on other kinds of line;
  quotes and commas in names; stray CRs; huge numbers; a line cut short; a booking or a whole file
  twice.
- Files: an empty one, a folder, a link, a pipe, a full disk, and the output piped back in.

## 2027-01-07, of 67bb94e
The review above was mostly of standby, so this one is of the main search, names and options. It found
one new bug. The bug above is still there.

### Bug: a 33rd booking for one event leaves the whole group at home

    road, Ashby, Shop, 5
    road, Ashby, Bramley, 20
    road, Bramley, Hall, 10
    volunteer, Bus, Ashby, seats 16
    hours, Bus, mon, 08:00-17:00
    trip, Al, mon, Ashby, 10:10-10:20, Shop, by 10:45, back 12:00-12:15, by 12:45

Add the lines that this prints, for a lunch club of 33:

    seq -f 'trip, M%g, mon, Bramley, 10:00-10:30, Hall, by 11:30, back 14:00-14:30, by 15:30' 33

**The right answer:** Bus takes 16 members there and back, which is 32 rides, and Al is left over. The
better plan is the one with more rides. The program places those 32 when the club has 32 members, and
also with 33 if Al is on standby. README.md says that a plan may not be the best possible, but no
owner would take that to cover one more booking costing 30 of the 32 rides.

**What it did:** "Placed 2 of 68 rides". The 16-seat bus takes Al alone, and all 33 members are left
over, their rides out as "Every volunteer who could do it is busy with other rides". It's still 2 rides
with 40 or 100 members, with the lines reversed, and with 1,000,000 rounds.

The bookings needn't be identical. With members from six villages and varied pickup times, 92 of 100
days with 33 members placed under half as many rides as they did without Al. None did with 32 members.
With two cars as well, the 33rd member took the average from 56 rides to 45. If everyone above has a
wheelchair, and Bus has four spaces, it goes from 8 rides to 2. As one-way `ride` lines, with Bramley
60 minutes from Ashby, it goes from 16 to 1.

### For the owner to decide
These follow README.md and NOTES.md, but could hurt someone.

1. **Even a tiny day can lose a ride that could be placed.** Of 20,000 days with two to five bookings,
   47 placed fewer rides than the best plan, and 3 of those placed fewer wheelchair rides. Below, Al is
   left over, even with 300,000 rounds. Remove Ann's `wheelchairs 1`, and all four are placed.

       road, A, B, 20
       road, A, C, 9
       road, B, D, 14
       volunteer, Ann, C, seats 3, wheelchairs 1
       volunteer, Raj, C, seats 2, wheelchairs 2
       hours, Ann, mon, 08:00-17:00
       hours, Raj, mon, 08:00-17:00
       ride, Al, mon, D, 10:15-10:30, C, by 11:35, companions 2
       ride, Bo, mon, D, 09:50-10:20, B, by 10:46
       ride, Cy, mon, A, 09:30-10:00, C, by 10:21, companions 1
       ride, Di, mon, D, 09:25-09:55, C, by 11:03, wheelchair, companions 1

2. **Names that look alike get no warning of stranding.** If a `ride` out for `O'Neil` is placed, and
   one home for `O’Neil`, with a curly apostrophe, is left over, there's no "Careful" line. It's the
   same with a doubled, non-breaking or zero-width space, and with `Işık` and `IŞIK`.
3. **A slip in a road's place makes a new place, without a word.** With roads from Ashby to
   `Market Square`, and from `Market  Square` to Surgery, the chain is broken. A 10-minute ride was
   timed by a 40-minute road, and left over because "the promised times are too close".
4. **A need that's typed in the name prints just like a real one.** `ride, Al (wheelchair), …` with no
   `wheelchair` option went to a car with no space, whose sheet says to pick up "Al (wheelchair)".
5. **One person can be in two cars at once, with no warning.** A line for exactly 09:00 that's entered
   twice sent two drivers to the door. A volunteer who booked a ride was driving during it.
6. **Two people at one door for exactly 09:00 need two cars.** With one three-seat car, one of them is
   left over as "busy", with no hint that a window would place both.

### Tried, with nothing found
- Those 20,000 tiny days against a search of every plan. All kept the rules, and 98 in 100 were the
  best possible, where README.md says at least 95.
- About 2,000 days of 16 to 260 bookings at the default rounds, against a separate checker. Over 300
  had an outing of more than 31 rides, and the longest had 417. It checked times, seats, totals, whole
  trips, that a sample of those left over wouldn't fit, rule 9, and that other passengers cost no
  wheelchair ride. None ran out of rounds.
- The sheets are the same from a `--no-avx512` build, on 500 such days and two large weeks. Large weeks
  are the same with `STET_CORES` at 5, 7, 16 and 32, and so is a busy day with eight runs at once.
- Time: overbooked clubs of up to 200 trips took under a second, 500 trips on one day with half-day
  windows took 3 s at most, and 10,000 places took 0.8 s in 200 MB.
- Text: byte order marks, CR LF, UTF-16, Windows-1252, semicolons, times with seconds, a comment after
  a booking, accents typed two ways, and wide and right-to-left names.
- Options: zero, negative and huge thread counts, and negative, malformed, out-of-range and repeated
  rounds.
