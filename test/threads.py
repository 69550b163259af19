#!/usr/bin/env python3
"""Compares thread counts on weeks where the days take turns and threads also share their rounds."""
import os

from audit import WOULD_FIT, plan, run
from weeks import DAYS, County

# The days take turns on fewer threads than there are days. Threads share a day's rounds if it has
# over 128 rides, and more than one thread's share of the week's. With two or three busy days and a
# few rides on each of the rest, both happen on 4 to 6 threads.
os.environ["STET_CORES"] = "8"  # Otherwise the program starts no more than the machine has cores.

for busy_days, share_of_trips in [(2, 0), (3, 0), (2, 0.6)]:
    county = County(seed=busy_days, place_count=100, volunteer_count=60)
    county.book_at_random(400 * busy_days + 40)
    for i, (name, ride) in enumerate(county.rides.items()):
        day = DAYS[i % 7] if i < 40 else DAYS[i % busy_days]
        county.rides[name] = ride._replace(day=day)
    county.book_rides_home(share_of_trips)

    # Exploring ends at the end of a turn with 320 rounds, and in the middle of one with 333.
    for rounds in ["320", "333"]:
        found = plan(county, "--rounds", rounds, "--threads", "1")
        assert found.placed >= 300 * busy_days and WOULD_FIT not in found.report, found.placed

        # The threads' timing differs from run to run, so four of them get several tries.
        for threads in "2344445678":
            assert run(county, "--rounds", rounds, "--threads", threads) == found.report, (
                busy_days, share_of_trips, rounds, threads)
