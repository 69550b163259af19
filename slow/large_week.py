#!/usr/bin/env python3
"""Plans and audits a week far larger than a county's. Set PROGRAM to the built program."""
import pathlib
import sys

sys.path.insert(0, str(pathlib.Path(__file__).resolve().parent.parent / "test"))
from county import WOULD_FIT, County, run

county = County(seed=1, place_count=2000, volunteer_count=800)
county.book_at_random(20_000)
report = run(county, "--rounds", "50")
placed, _ = county.audit(report)
assert placed >= 19_900, placed
assert run(county, "--rounds", "50", "--threads", "1") == report

# With a ride home for half of them, far more are booked than can be placed.
county.book_rides_home(share=0.5)
report = run(county, "--rounds", "50")
county.audit(report)
assert run(county, "--rounds", "50", "--threads", "1") == report

# With every booking on standby, room has to be made for many of the wheelchair users.
county.standby = set(county.rides)
report = run(county)
county.audit(report)
assert WOULD_FIT not in report
