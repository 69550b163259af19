#!/usr/bin/env python3
"""Adds standby bookings to a large county's week, and compares the printed sheets."""
from audit import run, settled_plan
from weeks import County, LargeCounty

# Standby trips with no wheelchair move nobody, wherever their lines stand.
county = LargeCounty(seed=1).as_trips()
county.standby = {out for out in list(county.trips)[::5] if not county.rides[out].wheelchair}
before = settled_plan(county.without_trips(county.standby))
after = settled_plan(county)
assert len(county.standby - set(after.left_over)) >= 200
for shift, calls in after.calls.items():
    assert [call for call in calls if call[1] in before.week.rides] == before.calls[shift], shift

# Those with one aren't shut out, whether a fifth of the week is on standby or all of it.
for step in [5, 1]:
    county.standby = set(list(county.trips)[::step])
    assert settled_plan(county).report == run(county, "--threads", "1")

# Whoever had a place before the standby bookings, and has none after them, says so.
county = County(seed=1, place_count=300, volunteer_count=80)
county.book_at_random(2500)
county.book_rides_home(share=0.5)
county.standby = set(list(county.trips)[::5])
before = settled_plan(county.without_trips(county.standby))
after = settled_plan(county)
assert not before.bumped
lost = set(after.left_over) & set(before.pickups)
assert lost and lost <= after.bumped, lost - after.bumped
