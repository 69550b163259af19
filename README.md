# Volunteer Ride Planner

Fits a week of booked rides into volunteers' days. It places as many rides as it can, with as little
driving as it can, and prints a sheet for each volunteer and the rides that are left over, each with
a reason.

    stet build -o tmp/ride-planner
    tmp/ride-planner week.csv
    tmp/ride-planner --rounds 10000 --threads 2 < week.csv

More rounds usually give a better plan, and the default is 2,000. It exits with 0 if it printed a
plan, even one with rides left over, with 1 for a mistake in the input, with 2 for a wrong option or
a file that can't be read, and with 3 if the output couldn't be written.

## The input
The file is comma-separated UTF-8, typed by hand or saved from a spreadsheet. week.csv is a sample.

    # Minutes between two places, and then the minutes back if that differs
    road, Ashby, Surgery, 15, 18

    # Name, home, seats besides the driver's, and any wheelchair spaces
    volunteer, Raj Shah, Ashby, seats 2, wheelchairs 1

    # From leaving home to getting back. A day can have several of these.
    hours, Raj Shah, mon, 09:00-15:00

    # Passenger, day, from where, pickup times, to where, and the latest arrival
    ride, Eve Cole, mon, Ashby, 09:30-10:00, Surgery, by 11:00, wheelchair, companions 1

A ride can end with `wheelchair`, `companions N` and `boarding MINUTES`, which is how long the party
takes to get in, and again to get out. That's 2 minutes unless you say, or 5 with a wheelchair.
A trip home is a ride of its own. You needn't enter a road for every pair of places, since the
planner takes the quickest chain of roads. The file above gives this:

    Raj Shah
      Monday 09:00-15:00: 1 ride, 33 minutes of driving
        09:30  Leave home  Ashby
        09:30  Pick up     Ashby    Eve Cole (wheelchair, 1 companion)  promised 09:30-10:00
        09:50  Drop off    Surgery  Eve Cole                            promised by 11:00
        10:13  Back home   Ashby

    Placed 1 of 1 ride, with 33 minutes of driving.

## How it searches
Each day is searched in rounds (src/search.stet). A round finds each ride's best move: into a route,
or into the place of a similar ride (src/offers.stet). The best moves that touch different drivers
are then applied together (src/batch.stet). Most rounds also accept some moves that lose a little,
to get out of dead ends (src/nudges.stet). The plan may not be the best possible.

Most of the time goes on the costs of moves, which are kept from round to round (src/scoring.stet).
- A route stores slack times, so a test only looks at the stops during that ride (src/route.stet).
- Vector instructions test 32 rides at once (src/trials.stet), in a route as it is or without one of
  its rides (src/variants.stet).
- Only the times of day that a change reaches are scored again (src/ripple.stet).
- Threads take turns at the days (src/turns.stet). Where there are more threads than busy days, they
  also share each round (src/workers.stet).

| Made-up week | Rounds | Four cores | One thread |
|-|-:|-:|-:|
| 400 rides, 20 volunteers | 2,000 | 0.04 s, in 4 MB | 0.14 s, in 3 MB |
| 2,500 rides, 80 volunteers | 2,000 | 0.3 s, in 11 MB | 1.1 s, in 5 MB |
| 3,000 rides, 150 volunteers (`test/large_county.py 1`) | 2,000 | 0.6 s, in 11 MB | 2.1 s, in 5 MB |
| 20,000 rides, 800 volunteers, 2,000 places | 200 | 2.4 s, in 245 MB | 9 s, in 56 MB |

Those times are with AVX-512. With only AVX2, the third takes nearly twice as long.

Travel times take two bytes for each pair of places, so 10,000 places need 200 MB. A day also takes
two bytes for each of its rides and each place that it uses. That's doubled if any journey differs
each way, and again if any is over 255 minutes. With one thread, only one day is held at a time.

## What's proved, checked and tested
**Checked on every run.** The search itself isn't proved. Its plan is checked before it's printed, and
the program would stop with a panic rather than print one that fails. It's proved that the check
can't be skipped, and that it passes a plan only if these rules hold (src/plan.stet):
- Each pickup is followed by its drop-off in the same car, on the right day and within the promised
  times.
- A car never has more people than seats, or more wheelchairs than spaces, and a wheelchair user is
  never in a vehicle without one.
- Each outing allows for boarding and for the travel times that were worked out, from home and back
  within the volunteer's hours.
- Each ride is in exactly one outing, or else is left over.

**Proved.** No two moves in a batch list the same driver. Which drivers a move lists is only tested.

**Only tested.**
- The sheets are the same at any thread count. The built program is compared with 1 to 4 threads.
- Reading the file, refusing hours that overlap, and finding the quickest roads.
- Writing the plan as sheets. test/county.py follows each printed sheet as a driver would.
- Slack times and the scores of moves agree with a plain version that drives each route again.
- The search finds the same plan as a plain one that keeps no costs and uses no vectors
  (src/plain_search.tests).
- How good the plans are. On tiny weeks, at least 95 in 100 are the best possible.
- The reasons for left-over rides, and the warning that a passenger could be stranded.
