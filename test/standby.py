#!/usr/bin/env python3
"""Adds standby bookings to a large county's week, and compares the printed sheets."""
import copy

from county import WOULD_FIT, County, run
from large_county import LargeCounty


def without(county, names):
    """Returns the county without those trips."""
    gone = set(names) | {county.trips[name] for name in names}
    rest = copy.copy(county)
    rest.rides = {name: ride for name, ride in county.rides.items() if name not in gone}
    rest.trips = {out: home for out, home in county.trips.items() if out not in gone}
    return rest


def check(county):
    report = run(county)
    county.audit(report)
    assert WOULD_FIT not in report
    assert not county.shut_out(), county.shut_out()
    return report


# Standby trips with no wheelchair move nobody, wherever their lines stand.
county = LargeCounty(seed=1).as_trips()
county.standby = {out for out in list(county.trips)[::5] if not county.rides[out].wheelchair}
others = without(county, county.standby)
check(others)
check(county)
assert len(county.standby - set(county.left_over)) >= 200
for shift, calls in county.calls.items():
    assert [call for call in calls if call[1] in others.rides] == others.calls[shift], shift

# Those with one aren't shut out, whether a fifth of the week is on standby or all of it.
for step in [5, 1]:
    county.standby = set(list(county.trips)[::step])
    assert check(county) == run(county, "--threads", "1")

# Whoever had a place before the standby bookings, and has none after them, says so.
county = County(seed=1, place_count=300, volunteer_count=80)
county.book_at_random(2500)
county.book_rides_home(share=0.5)
county.standby = set(list(county.trips)[::5])
others = without(county, county.standby)
check(others)
check(county)
assert not others.bumped
lost = set(county.left_over) & set(others.pickups)
assert lost and lost <= county.bumped, lost - county.bumped
