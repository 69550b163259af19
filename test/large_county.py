#!/usr/bin/env python3
"""Plans and audits a large county's week.

`large_county.py SEED` prints such a week, for timing, and `large_county.py SEED trips` books it as
trips.
"""
import collections
import hashlib
import math
import random
import sys

from county import DAYS, WOULD_FIT, County, Ride, Volunteer, run


class LargeCounty(County):
    """400 places, 150 volunteers, and 1,500 trips out and home again from Monday to Friday."""

    def __init__(self, seed):
        self.rng = random.Random(seed)
        self.places, self.towns, self.hospital = range(400), range(12), 12
        self.roads, self.links, self.times_from = {}, collections.defaultdict(list), {}
        self.volunteers, self.shifts, self.rides, self.trips = {}, [], {}, {}
        self.lay_roads()
        for i in range(150):
            self.add_volunteer(f"V{i}")
        for _ in range(1500):
            self.book_trip()

    def lay_roads(self):
        rng = self.rng
        spots = [(x + rng.random(), y + rng.random()) for x in range(20) for y in range(20)]
        rng.shuffle(spots)
        for a in self.places:
            for b in sorted(self.places, key=lambda b: math.dist(spots[a], spots[b]))[1:5]:
                if (b, a) not in self.roads:
                    time = max(1, round(math.dist(spots[a], spots[b]) * 2.2))
                    self.roads[a, b] = (time, time)
                    self.links[a].append((b, time))
                    self.links[b].append((a, time))

    def add_volunteer(self, name):
        rng = self.rng
        spaces = rng.randint(1, 2) if rng.random() < 1 / 7 else 0
        self.volunteers[name] = Volunteer(rng.choice(self.places), rng.randint(2, 6), spaces)
        for day in rng.sample(DAYS[:5], rng.randint(1, 3)):
            opens, closes = rng.choice([(8, 13), (13, 18), (8, 18)])
            self.shifts.append((name, day, opens * 60, closes * 60))

    def book_trip(self):
        rng = self.rng
        home, day = rng.choice(self.places[13:]), rng.choice(DAYS[:5])
        town = min(self.towns, key=lambda town: self.travel(home, town))
        goal = town if rng.random() < 0.75 else self.hospital
        wheelchair, companions = rng.random() < 0.1, int(rng.random() < 0.2)
        out = rng.randrange(510, 810, 5)
        back = out + self.travel(home, goal) + rng.randrange(75, 180, 5)
        for start, end, opens in [(home, goal, out), (goal, home, back)]:
            self.rides[f"P{len(self.rides)}"] = Ride(
                day, start, opens, opens + 30, end, opens + 45 + self.travel(start, end),
                wheelchair, companions, 5 if wheelchair else 2)

    def as_trips(self):
        self.trips = {f"P{i}": f"P{i + 1}" for i in range(0, len(self.rides), 2)}
        return self


def digest(report):
    return hashlib.sha256(report.encode()).hexdigest()[:16]


def main():
    county = LargeCounty(seed=1)
    report = run(county)
    totals = county.audit(report)
    assert len(county.left_over) <= 80, len(county.left_over)
    assert all(county.rides[name].wheelchair for name in county.left_over)
    assert not county.shut_out(), len(county.shut_out())

    # Tuning mustn't change a sheet.
    assert totals == (2923, 31_752)
    assert digest(report) == "50a1bd85c9438c52"

    # Putting wheelchair rides first mustn't change a week that has none.
    walkers = LargeCounty(seed=1)
    walkers.rides = {name: ride for name, ride in county.rides.items() if not ride.wheelchair}
    assert digest(run(walkers)) == "11f5f6181c9bc01d"

    # Booked as trips, it may leave 60 with a wheelchair and 5 others over.
    trips = LargeCounty(seed=1).as_trips()
    report = run(trips)
    trips.audit(report)
    left = [trips.rides[name].wheelchair for name in trips.left_over if name in trips.trips]
    assert left.count(True) <= 60 and left.count(False) <= 5, collections.Counter(left)
    assert WOULD_FIT not in report
    assert not trips.shut_out(), trips.shut_out()

    # With only one day, the threads share each of its rounds.
    county.rides = {name: ride for name, ride in county.rides.items() if ride.day == "Monday"}
    for threads in ["1", "2", "3", "4"]:
        report = run(county, "--rounds", "400", "--threads", threads)
        assert digest(report) == "913682f708af6409", threads


if __name__ == "__main__":
    if len(sys.argv) > 1:
        week = LargeCounty(int(sys.argv[1]))
        print((week.as_trips() if sys.argv[2:] == ["trips"] else week).text(), end="")
    else:
        main()
