# Volunteer Ride Planner

This program is for the coordinator of a volunteer driver scheme. You give it one file with the local
roads, the volunteers' hours and a week's bookings. It prints a sheet for each volunteer to drive by,
and then lists the rides that are left over, each with a reason.

It looks for the plan that places the most wheelchair rides, then the most rides in all, and then
needs the least driving. So in a busy week, one wheelchair ride may cost several others.

## An example
This is week.csv, which is in this folder:

    # Roads, with the minutes each way
    road, Ashby, Bramley, 12
    road, Bramley, Market Square, 15, 18
    road, Market Square, Surgery, 4
    road, Coldwell, Market Square, 20
    road, Coldwell, Ashby, 14
    road, Surgery, County Hospital, 25

    # Volunteers, and the hours that they offer
    volunteer, Ann Lee, Ashby, seats 3
    volunteer, Raj Shah, Coldwell, seats 2, wheelchairs 1
    hours, Ann Lee, mon, 08:30-13:00
    hours, Ann Lee, thu, 13:00-17:00
    hours, Raj Shah, mon, 09:00-15:00

    # Trips out and home again, and rides one way
    trip, Mrs Patel, mon, Ashby, 09:00-09:20, Surgery, by 10:00, back 11:00-11:30, by 12:30
    trip, Tom Reed, mon, Bramley, 09:10-09:40, Market Square, by 10:15, back 11:15-11:45, by 12:30, companions 1
    trip, Eve Cole, mon, Coldwell, 09:30-10:00, County Hospital, by 11:00, back 12:30-13:00, by 14:15, wheelchair
    ride, Sam Okoro, thu, Bramley, 14:00-14:20, Surgery, by 15:00, wheelchair

    # A late booking, fitted in around the others
    ride, Jo Hart, thu, Bramley, 14:00-14:20, Surgery, by 15:00, standby

Build the planner once with `stet build -o tmp/ride-planner`, and then run it on that file:

    tmp/ride-planner week.csv

It prints this:

    Ann Lee
      Monday 08:30-13:00: 4 rides, 65 minutes of driving
        09:00  Leave home  Ashby
        09:00  Pick up     Ashby          Mrs Patel               promised 09:00-09:20
        09:14  Pick up     Bramley        Tom Reed (1 companion)  promised 09:10-09:40
        09:31  Drop off    Market Square  Tom Reed                promised by 10:15, back with Ann Lee at 11:15
        09:37  Drop off    Surgery        Mrs Patel               promised by 10:00, back with Ann Lee at 11:00
        11:00  Pick up     Surgery        Mrs Patel               promised 11:00-11:30
        11:15  Pick up     Market Square  Tom Reed (1 companion)  promised 11:15-11:45
        11:35  Drop off    Bramley        Tom Reed                promised by 12:30
        11:49  Drop off    Ashby          Mrs Patel               promised by 12:30
        11:51  Back home   Ashby
      Thursday 13:00-17:00: 1 ride, 65 minutes of driving
        13:48  Leave home  Ashby
        14:00  Pick up     Bramley  Jo Hart  promised 14:00-14:20
        14:21  Drop off    Surgery  Jo Hart  promised by 15:00
        14:57  Back home   Ashby

    Raj Shah
      Monday 09:00-15:00: 2 rides, 98 minutes of driving
        09:30  Leave home  Coldwell
        09:30  Pick up     Coldwell         Eve Cole (wheelchair)  promised 09:30-10:00
        10:24  Drop off    County Hospital  Eve Cole               promised by 11:00, back with Raj Shah at 12:30
        12:30  Pick up     County Hospital  Eve Cole (wheelchair)  promised 12:30-13:00
        13:24  Drop off    Coldwell         Eve Cole               promised by 14:15
        13:29  Back home   Coldwell

    Left over
      Thursday 14:00-14:20: Sam Okoro (wheelchair), Bramley to Surgery by 15:00
        No vehicle that day has the seats or wheelchair space.

    Placed 7 of 8 rides, with 228 minutes of driving.

## What you can trust
Something is *proved* if the compiler has shown it for every input on which the program finishes. It's
*only tested* if it has been tried on examples, many of them made up at random.

**Every plan is checked before it's printed, and that check is proved.** The planner would stop with
an error rather than print a plan that breaks one of these rules:
- Whoever is picked up is dropped off later by the same car, within the promised times.
- No car has more people than seats, and every wheelchair user has a wheelchair space.
- Each sheet can be driven within the volunteer's hours, going by the road times that you entered.
- Each ride is on one sheet or else is left over, and nobody on a `trip` is taken out without a ride
  home.

It's also proved that the plan is for the bookings in your file's cells, and that the rows of a sheet
show the plan's times, places and passengers.

**The rest is only tested, in whole or in part.** That includes these things:
- A line is cut into the right cells, names are matched, and the totals add up.
- With enough rounds, nothing is left over that could simply be added to a sheet, and other passengers
  keep no wheelchair user out.
- A standby booking moves other people only as "Late bookings" says.
- The sheets are the same with any number of threads.

"What's proved, checked and tested", at the end, has the details.

### Limits
- Nothing limits the time that someone spends aboard, so a loose `by` can keep them in a car for hours.
- Even on a tiny day, the planner can miss the best plan, and so leave a ride over.
- With very few rounds, a day may not *settle*, which means that the search was still changing its plan
  when it stopped. Nothing in the output says so, and a wheelchair user on standby can then be left
  over because the volunteers are "busy".
- Making room for a standby booking can lose more rides than another choice of van or passenger would.
- A line that's entered twice is two bookings, and can send two cars.
- Parties board one after another, so two bookings at one door for one exact time can't share a car,
  unless boarding takes no time. Book them as one ride with a companion, or give them a window.

## Options and exit codes
With no file, the planner reads standard input. `--rounds N` says how long to search each day. More
rounds usually give a better plan, and the default is 2,000. `--threads N` uses at most that many
threads, and the default is one for each core.

It exits with 0 if it printed a plan, even one with rides left over. It exits with 1 for a mistake in
the input, with 2 for a wrong option or a file that can't be read, and with 3 if the output couldn't
be written. If what reads the output stops early, as `head` does, it ends quietly with 141.

## The input
The file is comma-separated UTF-8, typed by hand or saved from a spreadsheet. A line that starts with
`#` is a comment, and each other line starts with one of these words:

| Word | The cells that follow it |
|-|-|
| `road` | Two places, the minutes between them, and the minutes back if that differs |
| `volunteer` | A name, their home, `seats N` besides the driver's, and any `wheelchairs N` |
| `hours` | A volunteer, a day, and the times from leaving home to getting back, which has to be later |
| `ride` | A passenger, a day, from where, the pickup times or a single time, to where, and `by` the latest arrival |
| `trip` | The same as a ride, and then `back` with the pickup times and a second `by` for the ride home |

You needn't enter a road for every pair of places, since the planner takes the quickest chain of
roads. A volunteer can have several `hours` lines for one day.

A ride or a trip can end with `wheelchair`, `standby`, `companions N` and `boarding MINUTES`, which is
how long the party takes to get in, and again to get out. That's 2 minutes unless you say, or 5 with a
wheelchair.

A cell that's empty, or has only spaces, is ignored at the end of any line, and anywhere after a
booking's last `by` or a volunteer's home. So a spreadsheet can have a column for each option. An empty
cell anywhere else is refused.

Names of passengers, volunteers and places match in any case. A run of spaces or non-breaking spaces
counts as one space, and `‘` and `’` count as `'`. Any other slip makes a different name: in a road
that's a new place, and in a passenger's name it's someone else.

A need has to be an option, and not just part of the name. So a booking is refused if its passenger's
name contains `wheelchair` and it doesn't have that option, or `companion` and it doesn't have
`companions`, for which `companions 0` will do. Only those two words are noticed, in any case.
`Al (w/chair)` or `Al and carer` gets one ordinary seat.

Book someone who has to get home again as a `trip`. The ride home goes between the same places the
other way, and the options apply to both rides. The `back` times have to start at least the party's
boarding time, and at least a minute, after the first `by`.

Both rides of a trip are placed, or neither is. They may have different drivers, so the drop-off row
of the ride out says who is coming back, and when. A trip counts as two rides, so the search puts it
before a single ride of its kind. A left-over trip is listed as two rides, each with its own reason.

Each line is a booking of its own. It isn't tied to, or checked against, another line with the same
name. So of two `ride` lines, one can be placed while the other is left over. The left-over list warns
that a passenger could be stranded whenever they have another ride on a sheet that day. It's up to you
to see that a passenger's separate bookings don't clash.

## Late bookings
Any ordinary change to the file, even to the order of its lines, may change every sheet, and so may a
change to the rounds. Once the drivers have their sheets, put a late ride or trip at the end of the
file with `standby` among its options, as Jo Hart's is in the example. Then run the planner again with
the same rounds.

The other bookings are planned as if the standby lines weren't there. Those are then added one at a
time, in the order of their lines, each where it adds the least driving. Only the drivers who get a
booking have new stops. Everyone else keeps their driver and their order of stops, though their times
may move within their promises. A standby booking that doesn't fit is left over like any other.

**A wheelchair user on standby is the exception,** since other passengers never keep one out. If the
booking only fits once some of them are taken off a van, they are. They go wherever else they fit, or
are left over, and a left-over booking may get the gap. That doesn't happen if the rounds were too few
for the day's search to settle. NOTES.md says who is taken off.

A ride that's left over in this way says so, with the driver that it had just before. If it happened
more than once, that's the last time.

    Monday 09:00: Tom, Ashby to Surgery by 09:20
      Every volunteer who could do it is busy with other rides.
      Was with Raj, until room was made for Eve.

A ride that only changes its driver shows nothing new, so also compare that day's sheets with the old
ones.

## How it searches
The rest of this page is for programmers.

The search leaves out standby bookings, which are added after it (src/standby.stet). Making room for
one takes the steps that are listed at the top of src/standby_room.stet.

Each day is searched in rounds (src/search.stet). A round finds each ride's best move: into a route,
or into the place of a similar ride (src/offers.stet). The best moves that touch different drivers
are then applied together (src/batch.stet). Most rounds also accept some moves that lose a little,
to get out of dead ends (src/nudges.stet). The plan may not be the best possible.

Wheelchair rides come first. A day that also has other rides begins with a search of its wheelchair
rides alone, for the same number of rounds, so it places at least as many of them as a file of their
own would. A left-over ride or trip also takes any vans that would have room without their other
passengers, who then get back in if they still fit (src/room.stet).

One move places both rides of a left-over trip (src/trip_offers.stet), and after that each moves like
any other ride. Half a trip that loses its place goes wherever else it fits, or else the other half
comes off too. So every round ends with whole trips. Early on, one ride may push out a whole trip, in
case several would fit in its place.

A move only takes the place of one similar ride, which may not be the one that's in the way. So after
the first quarter of exploring, every second round also tries a *refill* (src/refill.stet). It empties
one route, puts in a left-over ride and those most like it, and puts the others back wherever they
fit. That's kept if it places more rides, as when a bus takes a club in place of a shopper or two.

Most of the time goes on the costs of moves, which are kept from round to round (src/scoring.stet).
- A route stores slack times, so a test only looks at the stops during that ride (src/route.stet).
- Vector instructions test 32 rides at once (src/trials.stet), in a route as it is or without one of
  its rides (src/variants.stet).
- Only the times of day that a change reaches are scored again (src/ripple.stet).
- Threads take turns at the days (src/turns.stet). Where there are more threads than busy days, they
  also share each round (src/workers.stet).

| Made-up week | Rounds | Four cores | One thread |
|-|-:|-:|-:|
| 400 rides, 20 volunteers | 2,000 | 0.04 s, in 4 MB | 0.14 s, in 3 MB |
| 2,500 rides, 80 volunteers | 2,000 | 0.3 s, in 11 MB | 1.1 s, in 5 MB |
| 3,000 rides, 150 volunteers (`test/large_county.py 1`) | 2,000 | 0.6 s, in 11 MB | 2.1 s, in 5 MB |
| The same as 1,500 trips (`test/large_county.py 1 trips`) | 2,000 | about the same | about the same |
| 20,000 rides, 800 volunteers, 2,000 places | 200 | 2.4 s, in 245 MB | 9 s, in 56 MB |

Those times are with AVX-512. With only AVX2, the third takes nearly twice as long. Those weeks
have pickup windows of 20 or 30 minutes, and wide ones are far slower: one day of 1,000 rides that
can each go at any time takes about 20 s. A week in which most rides have a wheelchair takes up to two
and a half times as long as the table says, since those rides are searched twice. Where most rides
are left over, refills add up to about half as much time again.

Standby bookings are added on one thread. With all of them on standby, 3,000 rides take 0.03 s, and
30,000 among 800 volunteers take about 3 s.

Travel times take two bytes for each pair of places, so 10,000 places need 200 MB. A day also takes
two bytes for each of its rides and each place that it uses. That's doubled if any journey differs
each way, and again if any is over 255 minutes. With one thread, only one day is held at a time.
Memory also grows with the square of the rides that start at about the same time: 3,000 at once need
about 50 MB, and 20,000 need 1.3 GB.

## What's proved, checked and tested
The claims stand beside the code, and the longer proofs are in src/proofs/. They cover the calls that
return. Nothing proves that the program never panics.

`stet prove --thorough` proves the claims, and `stet test --thorough --scripts` runs the tests. The
tests of the whole command are in src/main.tests and src/scenes/. The scripts in test/ run the built
program, mostly on weeks from test/weeks.py. slow/large_week.py has to be run by hand.

An *outing*, or *route*, is a volunteer's stops from leaving home to getting back. A ride *fits* in one
if its two stops can be added, with the others kept in order, nobody late and room for everyone. A trip
fits if both its rides can be added at once, to one outing or two. The proofs define a fit by slack
times (src/fitting.stet). That the definition misses no way that could really be driven is only
tested. A day has *settled* once one of its last tenth of rounds, the *settling* ones, changes nothing.

### From the file to the sheets
**Reading is proved, once a line has been cut into cells** (src/format.stet).
- If a file is accepted, the week has exactly its roads, volunteers, hours, rides and trips, with
  the times, places, seats, wheelchairs, companions and `standby` that were written.
- A trip is two rides for the same party, the second going back the way the first came. Its pickup
  times start at least the boarding time, and at least a minute, after the first has to arrive.
- Only an empty cell is passed over. Each other one at the end of a volunteer, a ride or a trip is a
  known option, given once.
- No booking is accepted whose passenger's name has `wheelchair` or `companion` without that option.
- A line is only skipped if its cells are all empty, or it's a comment with no line break within it.
- A volunteer's hours always end later than they start, and never overlap.

Cutting a line into cells and deciding which names match are only tested. So are the wording of the
complaints, and that a good file is accepted.

**Travel times are proved.** Each is that of the quickest chain of the file's roads, or else no chain
makes that journey within a day (src/travel.stet).

**The plan is checked on every run.** The search as a whole isn't proved, and the program would stop
with a panic rather than print a plan that fails the check. It's proved that the check can't be
skipped, and that it passes a plan only if these rules hold (src/plan.stet):
- Each pickup is followed by its drop-off in the same car, on the right day and within the promised
  times.
- A car never has more people than seats, or more wheelchairs than spaces, and a wheelchair user is
  never in a vehicle without one.
- Each outing allows for boarding, and for driving each leg on the file's roads, from home and back
  within the volunteer's hours. So nobody is sent on two outings at once.
- Each ride is in exactly one outing, or else is left over.
- A trip's two rides are both in outings or both left over. With the times that the reader accepts,
  the ride home then starts after the party has got out of the ride out.

**The sheets are proved, as far as their rows** (src/sheets.stet).
- A run that exits with 0, other than for `--help`, has printed the report of a checked plan for the
  input that it was given.
- Each outing is on its own volunteer's sheet, once. Its rows have every stop in order, with the
  plan's time, the right place and passenger, and the promise. A pickup shows any wheelchair and
  companions. The drop-off of a trip's ride out shows the driver and pickup time of its ride home.
- The left-over list has one entry for each ride that's left over, with its day, pickup times,
  passenger and reason. It warns just when that passenger has another ride on a sheet that day.
- A ride is only blamed on the roads, its promised times, or the volunteers' vehicles or hours if
  those rule it out.
- A ride is only blamed on busy volunteers if it fits on none of their sheets.
- Half a trip that fits on a sheet by itself is blamed on the other half just when the two wouldn't
  fit at once (src/pairing.stet). If they would, it's blamed on the rounds.

Lining the rows up in columns, the order of outings and of left-over rides, and the counts and
minutes of driving are only tested. So are a left-over entry's places and arrival time, and which
reason it gives if several apply. test/audit.py follows each printed sheet as a driver would.

### Standby bookings
The plan is checked after they're added, so they keep all the rules above.

**The first try at adding a booking is proved** (src/standby.stet).
- It succeeds just when the booking fits in the day's routes as they stand. If it fails, it changes
  nothing.
- It changes nobody else's driver or order of stops.
- Taking passengers off to make room is only tried for a wheelchair booking that doesn't fit, on a day
  that's been found to have settled.

**What ends up on the sheets is only tested,** on generated weeks against a plain version that tries
every stop in every place, and by test/standby.py on a large week's printed sheets.
- The other bookings are first planned as if the standby lines weren't there. Unless room is made,
  they're printed with those drivers and that order of stops.
- Standby bookings go in the order of their lines, each where it adds the least driving.
- None is left over that would fit on the printed sheets.
- Once a day has settled, other passengers never keep out a wheelchair user on standby. Making room
  for one changes no other wheelchair user's driver or order of stops.
- Making room takes nobody from their driver who could have stayed in their place. For a trip with
  new drivers both ways, that's only tested where nobody else has been moved into its old outing.
- Just the left-over rides that lost their place to a standby booking say so, with the right driver
  and passenger.

Which days have settled, which van is chosen, which of two passengers stays and where the other goes
are only tested on a few examples.

### Inside the search
**Batches are proved.** No two moves of a batch change routes of the same driver, so each finds its
routes as the round began. Every route that a batch changes is listed to be scored again, and so is
each that changes when trips are made whole after it (src/schedule.stet), or in a refill.

**That other passengers keep no wheelchair user out is proved of the round in which a day settles**
(src/room.stet). No wheelchair ride or trip that the search then leaves over would fit in the vans,
even without their other passengers. It's only tested that the search is given the right rides, that
it settles, and that the rule still holds on the printed sheets, after standby bookings are added.

**Working out a cost is proved.** A ride's cost is the driving that it adds to a route. These proofs
suppose a route whose slack times are right, and which has each of its rides' two stops once.
- A route's own search finds the cheapest fit, and finds none only if there is none (src/route.stet).
- Adding a ride where it fits, or taking one out, leaves the slack times right and nobody late. A
  route that's made from stops has the right slack times, and is checked for lateness on every call.
- The vector code gets that same cost for each of a block's rides, in the whole route or without any
  one of its rides. That holds for drives that are kept in bytes, or one way only. The proof is of
  the calls in src/agreement.stet. That src/workers.stet makes them in the same way is only tested.
- A change to a route leaves its times and free seats as they were, outside the stretch that's found
  for it (src/ripple.stet).

**Keeping the costs and choosing moves are only tested.** A slip there can't print a plan that fails
the check above, but it could end in a panic, or leave a ride over.
- Each cost that's kept from an earlier round is still right, and is filed under the right ride and
  route. The tests compare every cost with the route's own search as the rounds go by, on days with
  tied times, no driving or boarding, drives of hours, and rides at midnight.
- The search only gives the proved code the kind of route that its proofs suppose.
- The definitions of a fit, for a ride and for a trip, and the scores of moves agree with a plain
  version that drives each route again. A settling move that places or displaces a trip may gain
  more than it scored, but never less.
- Half a trip that loses its place goes to another route if it fits in one.
- The search finds the same plan as a plain one that keeps no costs and uses no vectors
  (src/plain_search.tests).
- The search places no fewer wheelchair rides than if nobody else had booked.
- A few bookings that clash with a club never cost a busload of rides, in generated clubs of 8 to 100.
- Once the search has settled, no ride or trip is left over that would fit. On tiny weeks, with trips
  or without, at least 95 plans in 100 are the best possible.

**That the sheets are the same at any thread count is only tested.** The compiler rules out data
races, and a day's search is handed one round at a time, so it can't tell where a turn ends.
- One worker and 2 to 8 of them leave the same scores after every round.
- With two or three busy days among quiet ones, the days take turns and threads also share their
  rounds. The plan for 4 and 6 threads is compared with the plain search's there, and
  test/threads.py compares the built program on 1 to 8 real threads.
