#!/usr/bin/env python3
"""Plans and audits a large county's week.

`large_county.py SEED` prints such a week, for timing, and `large_county.py SEED trips` books it as
trips.

The digests and exact totals here pin whole reports, to catch a plan that changes by accident. A
change that only tidies or speeds up the program has to leave them alone. Replace one only in a
commit that's meant to change which plan is found, how it's printed or the made-up week, and say
there how the rides placed and the driving compare. The other checks have to hold even then.
"""
import collections
import hashlib
import sys

from audit import run, settled_plan
from weeks import LargeCounty


def digest(report):
    return hashlib.sha256(report.encode()).hexdigest()[:16]


def main():
    county = LargeCounty(seed=1)
    found = settled_plan(county)
    assert len(found.left_over) <= 80, len(found.left_over)
    assert all(county.rides[name].wheelchair for name in found.left_over)
    assert (found.placed, found.driving) == (2923, 31_752)
    assert digest(found.report) == "50a1bd85c9438c52"

    # This week has no wheelchair rides, so a change that's only about those leaves it alone.
    walkers = LargeCounty(seed=1)
    walkers.rides = {name: ride for name, ride in county.rides.items() if not ride.wheelchair}
    assert digest(run(walkers)) == "11f5f6181c9bc01d"

    # Booked as trips, it may leave 60 with a wheelchair and 5 others over.
    trips = LargeCounty(seed=1).as_trips()
    found = settled_plan(trips)
    left = [trips.rides[name].wheelchair for name in found.left_over if name in trips.trips]
    assert left.count(True) <= 60 and left.count(False) <= 5, collections.Counter(left)

    # With only one day, the threads share each of its rounds.
    county.rides = {name: ride for name, ride in county.rides.items() if ride.day == "Monday"}
    for threads in ["1", "2", "3", "4"]:
        report = run(county, "--rounds", "400", "--threads", threads)
        assert digest(report) == "913682f708af6409", threads


if __name__ == "__main__":
    if len(sys.argv) > 1:
        week = LargeCounty(int(sys.argv[1]))
        print((week.as_trips() if sys.argv[2:] == ["trips"] else week).text(), end="")
    else:
        main()
