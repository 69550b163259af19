#!/usr/bin/env python3
"""Plans and audits a county's week, first of single rides and then with trips among them."""
from audit import plan, run, settled_plan
from weeks import County

county = County(seed=1, place_count=300, volunteer_count=80)
county.book_at_random(2500)

# Without exploring, the search places 2,385 rides, with 41,618 minutes of driving.
found = settled_plan(county)
assert found.placed >= 2430 and found.driving <= 37_500, (found.placed, found.driving)

# The program starts no more threads than the machine has cores.
report = plan(county, "--rounds", "400", "--threads", "1").report
for threads in ["2", "3", "16"]:
    assert run(county, "--rounds", "400", "--threads", threads) == report, threads

# Trips can be mixed with rides, and stay whole however few the rounds.
county.book_rides_home(share=0.5)
for rounds in ["1", "7"]:
    plan(county, "--rounds", rounds)
settled_plan(county)
