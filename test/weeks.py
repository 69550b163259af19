"""Makes up weeks for the scripts to plan. A seed always gives the same week."""
import collections
import copy
import math
import random

DAYS = ["Monday", "Tuesday", "Wednesday", "Thursday", "Friday", "Saturday", "Sunday"]
Volunteer = collections.namedtuple("Volunteer", "home seats spaces")
Ride = collections.namedtuple("Ride", "day start opens closes end by wheelchair companions boarding")


def clock(time):
    return f"{time // 60:02}:{time % 60:02}"


class Week:
    """Roads, volunteers and bookings, with none of them yet. The first few places are towns."""

    def __init__(self, seed, place_count, town_count):
        self.rng = random.Random(seed)
        self.places, self.towns = range(place_count), range(town_count)
        self.roads, self.links, self.times_from = {}, collections.defaultdict(dict), {}
        self.volunteers, self.shifts, self.rides = {}, [], {}
        self.trips = {}  # the ride home's name for each ride out. A trip's line has the ride out's.
        self.standby = set()  # the names on the lines that have that option

    def add_road(self, a, b, there, back):
        self.roads[a, b] = (there, back)
        self.links[a][b], self.links[b][a] = there, back

    def travel(self, start, end):
        if start not in self.times_from:
            times, waiting = {start: 0}, collections.deque([start])
            while waiting:
                place = waiting.popleft()
                for other, time in self.links[place].items():
                    if times[place] + time < times.get(other, math.inf):
                        times[other] = times[place] + time
                        waiting.append(other)
            self.times_from[start] = times
        return self.times_from[start][end]

    def without_trips(self, names):
        gone = set(names) | {self.trips[name] for name in names}
        rest = copy.copy(self)
        rest.rides = {name: ride for name, ride in self.rides.items() if name not in gone}
        rest.trips = {out: home for out, home in self.trips.items() if out not in gone}
        return rest

    def text(self):
        lines = [f"road, L{a}, L{b}, {there}, {back}" for (a, b), (there, back) in self.roads.items()]
        for name, v in self.volunteers.items():
            lines.append(f"volunteer, {name}, L{v.home}, seats {v.seats}, wheelchairs {v.spaces}")
        for name, day, opens, closes in self.shifts:
            lines.append(f"hours, {name}, {day}, {clock(opens)}-{clock(closes)}")
        homes = set(self.trips.values())
        for name, r in self.rides.items():
            if name in homes:
                continue
            kind, back = "ride", ""
            if name in self.trips:
                h = self.rides[self.trips[name]]
                kind, back = "trip", f"back {clock(h.opens)}-{clock(h.closes)}, by {clock(h.by)}, "
            lines.append(
                f"{kind}, {name}, {r.day}, L{r.start}, {clock(r.opens)}-{clock(r.closes)}, L{r.end}, "
                f"by {clock(r.by)}, {back}companions {r.companions}" + ", wheelchair" * r.wheelchair
                + ", standby" * (name in self.standby))
        return "\n".join(lines) + "\n"


class County(Week):
    """Villages on a square that takes about an hour to cross. It starts with no bookings."""

    def __init__(self, seed, place_count, volunteer_count):
        super().__init__(seed, place_count, town_count=max(2, place_count // 25))
        self.lay_roads()
        for i in range(volunteer_count):
            self.add_volunteer(f"V{i}")

    def lay_roads(self):
        rng = self.rng
        spots = [(rng.random() * 45, rng.random() * 45) for _ in self.places]
        self.roads = {}
        for a in self.places:
            nearest = sorted(self.places, key=lambda b: math.dist(spots[a], spots[b]))
            for b in nearest[1:6] + [0]:
                if a != b and (b, a) not in self.roads:
                    there = 1 + int(math.dist(spots[a], spots[b]) * (2 if b == 0 else 1))
                    self.add_road(a, b, there, there + rng.randrange(2))

    def add_volunteer(self, name):
        rng = self.rng
        is_van = rng.random() < 0.2
        seats = rng.randint(3, 7) if is_van else rng.randint(1, 4)
        spaces = rng.randint(1, 2) if is_van else 0
        self.volunteers[name] = Volunteer(rng.choice(self.places), seats, spaces)
        for day in rng.sample(DAYS[:6], 3):
            for hours in rng.choice([[(8, 13)], [(12, 18)], [(8, 17)], [(8, 12), (14, 18)]]):
                self.shifts.append((name, day, hours[0] * 60, hours[1] * 60))

    def book_at_random(self, count):
        """Books rides between villages and their nearest town, whether or not they can all fit."""
        rng = self.rng
        for _ in range(count):
            village = rng.choice(self.places)
            ends = [village, min(self.towns, key=lambda town: self.travel(village, town))]
            rng.shuffle(ends)
            opens, wheelchair = rng.randrange(510, 990, 5), rng.random() < 0.12
            by = opens + self.travel(*ends) + rng.choice([30, 40, 50])
            self.rides[f"P{len(self.rides)}"] = Ride(
                rng.choice(DAYS[:6]), ends[0], opens, opens + 20, ends[1], by,
                wheelchair, int(rng.random() < 0.2), 5 if wheelchair else 2)

    def book_rides_home(self, share):
        """Makes trips of about that share of the rides."""
        for name, out in list(self.rides.items()):
            if self.rng.random() < share:
                opens = out.by + self.rng.randrange(5, 120, 5)
                self.trips[name] = home = f"P{len(self.rides)}"
                self.rides[home] = out._replace(
                    start=out.end, opens=opens, closes=opens + 20, end=out.start,
                    by=opens + out.by - out.opens)


class LargeCounty(Week):
    """400 places, 150 volunteers, and 1,500 trips out and home again from Monday to Friday."""

    def __init__(self, seed):
        super().__init__(seed, place_count=400, town_count=12)
        self.hospital = 12
        self.lay_roads()
        for i in range(150):
            self.add_volunteer(f"V{i}")
        for _ in range(1500):
            self.book_trip()

    def lay_roads(self):
        rng = self.rng
        spots = [(x + rng.random(), y + rng.random()) for x in range(20) for y in range(20)]
        rng.shuffle(spots)
        for a in self.places:
            for b in sorted(self.places, key=lambda b: math.dist(spots[a], spots[b]))[1:5]:
                if (b, a) not in self.roads:
                    time = max(1, round(math.dist(spots[a], spots[b]) * 2.2))
                    self.add_road(a, b, time, time)

    def add_volunteer(self, name):
        rng = self.rng
        spaces = rng.randint(1, 2) if rng.random() < 1 / 7 else 0
        self.volunteers[name] = Volunteer(rng.choice(self.places), rng.randint(2, 6), spaces)
        for day in rng.sample(DAYS[:5], rng.randint(1, 3)):
            opens, closes = rng.choice([(8, 13), (13, 18), (8, 18)])
            self.shifts.append((name, day, opens * 60, closes * 60))

    def book_trip(self):
        rng = self.rng
        home, day = rng.choice(self.places[13:]), rng.choice(DAYS[:5])
        town = min(self.towns, key=lambda town: self.travel(home, town))
        goal = town if rng.random() < 0.75 else self.hospital
        wheelchair, companions = rng.random() < 0.1, int(rng.random() < 0.2)
        out = rng.randrange(510, 810, 5)
        back = out + self.travel(home, goal) + rng.randrange(75, 180, 5)
        for start, end, opens in [(home, goal, out), (goal, home, back)]:
            self.rides[f"P{len(self.rides)}"] = Ride(
                day, start, opens, opens + 30, end, opens + 45 + self.travel(start, end),
                wheelchair, companions, 5 if wheelchair else 2)

    def as_trips(self):
        self.trips = {f"P{i}": f"P{i + 1}" for i in range(0, len(self.rides), 2)}
        return self
