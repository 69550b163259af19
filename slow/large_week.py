#!/usr/bin/env python3
"""Plans and audits a week far larger than a county's. Set PROGRAM to the built program."""
import pathlib
import sys

sys.path.insert(0, str(pathlib.Path(__file__).resolve().parent.parent / "test"))
from audit import WOULD_FIT, plan, run
from weeks import County

county = County(seed=1, place_count=2000, volunteer_count=800)
county.book_at_random(20_000)
found = plan(county, "--rounds", "50")
assert found.placed >= 19_900, found.placed
assert run(county, "--rounds", "50", "--threads", "1") == found.report

# With a ride home for half of them, far more are booked than can be placed.
county.book_rides_home(share=0.5)
found = plan(county, "--rounds", "50")
assert run(county, "--rounds", "50", "--threads", "1") == found.report

# With every booking on standby, room has to be made for many of the wheelchair users.
county.standby = set(county.rides)
found = plan(county)
assert WOULD_FIT not in found.report
