#!/usr/bin/env python3
"""Runs the built program on made-up counties, and audits the sheets as they're printed."""
import collections
import math
import os
import random
import re
import subprocess

DAYS = ["Monday", "Tuesday", "Wednesday", "Thursday", "Friday", "Saturday", "Sunday"]
WOULD_FIT = "It would fit, but the search"
Volunteer = collections.namedtuple("Volunteer", "home seats spaces")
Ride = collections.namedtuple("Ride", "day start opens closes end by wheelchair companions boarding")


def clock(time):
    return f"{time // 60:02}:{time % 60:02}"


def minutes(text):
    return int(text[:2]) * 60 + int(text[3:5])


class County:
    """Villages on a square that takes about an hour to cross. The first few are towns."""

    standby = frozenset()  # the names on the lines that have that option

    def __init__(self, seed, place_count, volunteer_count):
        self.rng = rng = random.Random(seed)
        self.places = range(place_count)
        self.towns = range(max(2, place_count // 25))
        spots = [(rng.random() * 45, rng.random() * 45) for _ in self.places]
        self.roads = {}
        for a in self.places:
            nearest = sorted(self.places, key=lambda b: math.dist(spots[a], spots[b]))
            for b in nearest[1:6] + [0]:
                if a != b and (b, a) not in self.roads:
                    there = 1 + int(math.dist(spots[a], spots[b]) * (2 if b == 0 else 1))
                    self.roads[a, b] = (there, there + rng.randrange(2))
        self.links = collections.defaultdict(list)
        for (a, b), (there, back) in self.roads.items():
            self.links[a].append((b, there))
            self.links[b].append((a, back))
        self.times_from = {}

        # `trips` has the name of the ride home for each ride out. A trip's line has the ride out's.
        self.volunteers, self.shifts, self.rides, self.trips = {}, [], {}, {}
        for i in range(volunteer_count):
            is_van = rng.random() < 0.2
            seats = rng.randint(3, 7) if is_van else rng.randint(1, 4)
            spaces = rng.randint(1, 2) if is_van else 0
            self.volunteers[f"V{i}"] = Volunteer(rng.choice(self.places), seats, spaces)
            for day in rng.sample(DAYS[:6], 3):
                for hours in rng.choice([[(8, 13)], [(12, 18)], [(8, 17)], [(8, 12), (14, 18)]]):
                    self.shifts.append((f"V{i}", day, hours[0] * 60, hours[1] * 60))

    def travel(self, start, end):
        if start not in self.times_from:
            times, waiting = {start: 0}, collections.deque([start])
            while waiting:
                place = waiting.popleft()
                for other, time in self.links[place]:
                    if times[place] + time < times.get(other, math.inf):
                        times[other] = times[place] + time
                        waiting.append(other)
            self.times_from[start] = times
        return self.times_from[start][end]

    def book_at_random(self, count):
        """Books rides between villages and their nearest town, whether or not they can all fit."""
        rng = self.rng
        for _ in range(count):
            village = rng.choice(self.places)
            ends = [village, min(self.towns, key=lambda town: self.travel(village, town))]
            rng.shuffle(ends)
            opens, wheelchair = rng.randrange(510, 990, 5), rng.random() < 0.12
            by = opens + self.travel(*ends) + rng.choice([30, 40, 50])
            self.rides[f"P{len(self.rides)}"] = Ride(
                rng.choice(DAYS[:6]), ends[0], opens, opens + 20, ends[1], by,
                wheelchair, int(rng.random() < 0.2), 5 if wheelchair else 2)

    def book_rides_home(self, share):
        """Makes trips of about that share of the rides."""
        for name, out in list(self.rides.items()):
            if self.rng.random() < share:
                opens = out.by + self.rng.randrange(5, 120, 5)
                self.trips[name] = home = f"P{len(self.rides)}"
                self.rides[home] = out._replace(
                    start=out.end, opens=opens, closes=opens + 20, end=out.start,
                    by=opens + out.by - out.opens)

    def text(self):
        lines = [f"road, L{a}, L{b}, {there}, {back}" for (a, b), (there, back) in self.roads.items()]
        for name, v in self.volunteers.items():
            lines.append(f"volunteer, {name}, L{v.home}, seats {v.seats}, wheelchairs {v.spaces}")
        for name, day, opens, closes in self.shifts:
            lines.append(f"hours, {name}, {day}, {clock(opens)}-{clock(closes)}")
        homes = set(self.trips.values())
        for name, r in self.rides.items():
            if name in homes:
                continue
            kind, back = "ride", ""
            if name in self.trips:
                h = self.rides[self.trips[name]]
                kind, back = "trip", f"back {clock(h.opens)}-{clock(h.closes)}, by {clock(h.by)}, "
            lines.append(
                f"{kind}, {name}, {r.day}, L{r.start}, {clock(r.opens)}-{clock(r.closes)}, L{r.end}, "
                f"by {clock(r.by)}, {back}companions {r.companions}" + ", wheelchair" * r.wheelchair
                + ", standby" * (name in self.standby))
        return "\n".join(lines) + "\n"

    def audit(self, report):
        """Follows every sheet as its driver would. Returns the rides placed and minutes driven."""
        *sections, totals = "\n".join(map(self.with_own_name, report.split("\n"))).split("\n\n")
        listed, driving, self.calls, self.pickups, self.drops = [], 0, {}, {}, {}
        self.bumped = set()
        if sections[-1].startswith("Left over\n"):
            entries = sections.pop()
            listed = re.findall(r"^  \w+ [\d:-]+: (P\d+)", entries, re.M)
            self.bumped = set(re.findall(r": (P\d+).*\n.*\n    Was with V\d+, until", entries))
        placed, self.left_over = len(self.rides) - len(listed), list(listed)

        unseen = set(self.shifts)
        for sheet in sections:
            name, *outings = re.split(r"\n  (?=\w)", sheet)
            for outing in outings:
                heading, *rows = outing.split("\n")
                day, hours = heading.split()[:2]
                shift = (name, day, minutes(hours), minutes(hours[6:]))
                unseen.remove(shift)
                self.calls[shift] = re.findall(r"(Pick up|Drop off) +L\d+ +(P\d+)", outing)
                if rows:
                    driving += self.drive(shift, [re.split(r"  +", r.strip()) for r in rows], listed)

        assert not unseen, unseen
        assert sorted(listed) == sorted(self.rides), "a ride is lost or doubled"
        assert [int(n) for n in re.findall(r"\d+", totals.replace(",", ""))] == [
            placed, len(self.rides), driving], totals
        self.audit_trips()
        return placed, driving

    def with_own_name(self, line):
        """Renames a ride home, which is told from its ride out by the promised time."""
        name = re.search(r"\bP\d+", line)
        if not name or name[0] not in self.trips or line.startswith("    Was with "):
            return line
        home = self.trips[name[0]]
        promise = minutes(re.search(r"(?:promised|by|day) (\d\d:\d\d)", line)[1])
        return line.replace(name[0], home) if promise >= self.rides[home].opens else line

    def audit_trips(self):
        for out, home in self.trips.items():
            assert (out in self.drops) == (home in self.pickups), f"{out} has half a trip"
        for name, (time, promise) in self.drops.items():
            expected = f"promised by {clock(self.rides[name].by)}"
            if name in self.trips:
                driver, back_at = self.pickups[self.trips[name]]
                assert back_at >= time + self.rides[name].boarding, name
                expected += f", back with {driver} at {clock(back_at)}"
            assert promise == expected, (name, promise)

    def drive(self, shift, rows, listed):
        name, day, ready, closes = shift
        volunteer, aboard, driving = self.volunteers[name], {}, 0
        place = volunteer.home
        assert rows[0][1:] == ["Leave home", f"L{place}"], rows[0]
        assert rows[-1][1:] == ["Back home", f"L{place}"], rows[-1]
        for row in rows:
            time, next_place = minutes(row[0]), int(row[2][1:])
            driving += self.travel(place, next_place)
            assert ready + self.travel(place, next_place) <= time <= closes, (shift, row)
            place, ready = next_place, time
            if row[1] == "Pick up":
                passenger = row[3].split()[0]
                ride = aboard[passenger] = self.rides[passenger]
                assert (ride.day, ride.start) == (day, place), (shift, row)
                assert ride.opens <= time <= ride.closes, (shift, row)
                listed.append(passenger)
                self.pickups[passenger] = (name, time)
                ready += ride.boarding
            elif row[1] == "Drop off":
                ride = aboard.pop(row[3])
                assert ride.end == place and time <= ride.by, (shift, row)
                self.drops[row[3]] = (time, row[4])
                ready += ride.boarding
            wheelchairs = sum(r.wheelchair for r in aboard.values())
            people = sum(1 + r.companions for r in aboard.values())
            assert wheelchairs <= volunteer.spaces, (shift, row)
            assert people - wheelchairs <= volunteer.seats, (shift, row)
        assert not aboard, (shift, aboard)
        return driving

    def shut_out(self):
        """After an audit, lists the wheelchair bookings that only other passengers keep out."""
        def ways(name, outings):
            pickup, drop = [("Pick up", name)], [("Drop off", name)]
            for shift, calls in outings.items():
                for j in range(len(calls) + 1 if shift[1] == self.rides[name].day else 0):
                    for i in range(j + 1):
                        way = calls[:i] + pickup + calls[i:j] + drop + calls[j:]
                        if self.can_drive(shift, way):
                            yield {**outings, shift: way}

        kept = {
            shift: [call for call in calls if self.rides[call[1]].wheelchair]
            for shift, calls in self.calls.items()}
        homes = set(self.trips.values())
        return [
            name for name in self.left_over
            if self.rides[name].wheelchair and name not in homes and any(
                name not in self.trips or any(ways(self.trips[name], outings))
                for outings in ways(name, kept))]

    def can_drive(self, shift, wheelchair_calls):
        name, _, now, closes = shift
        place, seats, spaces = volunteer = self.volunteers[name]
        for action, passenger in wheelchair_calls:
            ride = self.rides[passenger]
            stop, due, sign = (
                (ride.start, ride.closes, 1) if action == "Pick up" else (ride.end, ride.by, -1))
            now = max(now + self.travel(place, stop), ride.opens)
            seats, spaces = seats - sign * ride.companions, spaces - sign
            if now > due or seats < 0 or spaces < 0:
                return False
            place, now = stop, now + ride.boarding
        return now + self.travel(place, volunteer.home) <= closes


def run(county, *options):
    command = [os.environ["PROGRAM"], *options]
    return subprocess.check_output(command, input=county.text(), text=True)


def main():
    county = County(seed=1, place_count=300, volunteer_count=80)
    county.book_at_random(2500)

    # Without exploring, the search places 2,385 rides, with 41,618 minutes of driving.
    report = run(county)
    placed, driving = county.audit(report)
    assert placed >= 2430 and driving <= 37_500, (placed, driving)

    # That reason is worked out without the search's costs, so it shows a ride that they refused.
    assert WOULD_FIT not in report
    assert not county.shut_out(), county.shut_out()

    # The program starts no more threads than the machine has cores.
    report = run(county, "--rounds", "400", "--threads", "1")
    county.audit(report)
    for threads in ["2", "3", "16"]:
        assert run(county, "--rounds", "400", "--threads", threads) == report, threads

    # Trips can be mixed with rides, and stay whole however few the rounds.
    county.book_rides_home(share=0.5)
    for rounds in ["1", "7"]:
        county.audit(run(county, "--rounds", rounds))
    report = run(county)
    county.audit(report)
    assert WOULD_FIT not in report
    assert not county.shut_out(), county.shut_out()


if __name__ == "__main__":
    main()
