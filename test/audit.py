"""Runs the built program, $PROGRAM, on a made-up week, and audits the sheets as they're printed."""
import os
import re
import subprocess

from weeks import clock

WOULD_FIT = "It would fit, but the search"


def run(week, *options):
    command = [os.environ["PROGRAM"], *options]
    return subprocess.check_output(command, input=week.text(), text=True)


def plan(week, *options):
    return Audit(week, run(week, *options))


def settled_plan(week):
    """Plans with the default rounds, and also checks what has to hold once each day has settled."""
    found = plan(week)

    # That reason is worked out without the search's costs, so it shows a ride that they refused.
    assert WOULD_FIT not in found.report
    assert not found.shut_out(), found.shut_out()
    return found


def minutes(text):
    return int(text[:2]) * 60 + int(text[3:5])


class Audit:
    """Follows every sheet as its driver would, fails on any fault, and keeps what it found."""

    def __init__(self, week, report):
        self.week, self.report = week, report
        self.left_over = []
        self.bumped = set()  # the left-over rides that say who they were with
        self.calls = {}  # for each shift, its stops' actions and rides
        self.pickups = {}  # for each placed ride, its driver and time
        self.drops = {}  # for each placed ride, its time and printed promise
        self.driving = 0

        *sections, totals = "\n".join(map(self.with_own_name, report.split("\n"))).split("\n\n")
        if sections[-1].startswith("Left over\n"):
            entries = sections.pop()
            self.left_over = re.findall(r"^  \w+ [\d:-]+: (P\d+)", entries, re.M)
            self.bumped = set(re.findall(r": (P\d+).*\n.*\n    Was with V\d+, until", entries))
        self.placed = len(week.rides) - len(self.left_over)

        self.follow_sheets(sections)
        assert [int(n) for n in re.findall(r"\d+", totals.replace(",", ""))] == [
            self.placed, len(week.rides), self.driving], totals
        self.audit_trips()

    def follow_sheets(self, sheets):
        unseen, listed = set(self.week.shifts), list(self.left_over)
        for sheet in sheets:
            name, *outings = re.split(r"\n  (?=\w)", sheet)
            for outing in outings:
                heading, *rows = outing.split("\n")
                day, hours = heading.split()[:2]
                shift = (name, day, minutes(hours), minutes(hours[6:]))
                unseen.remove(shift)
                self.calls[shift] = re.findall(r"(Pick up|Drop off) +L\d+ +(P\d+)", outing)
                if rows:
                    cells = [re.split(r"  +", row.strip()) for row in rows]
                    self.driving += self.drive(shift, cells, listed)

        assert not unseen, unseen
        assert sorted(listed) == sorted(self.week.rides), "a ride is lost or doubled"

    def with_own_name(self, line):
        """Renames a ride home, which is told from its ride out by the promised time."""
        name = re.search(r"\bP\d+", line)
        if not name or name[0] not in self.week.trips or line.startswith("    Was with "):
            return line
        home = self.week.trips[name[0]]
        promise = minutes(re.search(r"(?:promised|by|day) (\d\d:\d\d)", line)[1])
        return line.replace(name[0], home) if promise >= self.week.rides[home].opens else line

    def audit_trips(self):
        for out, home in self.week.trips.items():
            assert (out in self.drops) == (home in self.pickups), f"{out} has half a trip"
        for name, (time, promise) in self.drops.items():
            expected = f"promised by {clock(self.week.rides[name].by)}"
            if name in self.week.trips:
                driver, back_at = self.pickups[self.week.trips[name]]
                assert back_at >= time + self.week.rides[name].boarding, name
                expected += f", back with {driver} at {clock(back_at)}"
            assert promise == expected, (name, promise)

    def drive(self, shift, rows, listed):
        name, day, ready, closes = shift
        volunteer, aboard, driving = self.week.volunteers[name], {}, 0
        place = volunteer.home
        assert rows[0][1:] == ["Leave home", f"L{place}"], rows[0]
        assert rows[-1][1:] == ["Back home", f"L{place}"], rows[-1]
        for row in rows:
            time, next_place = minutes(row[0]), int(row[2][1:])
            driving += self.week.travel(place, next_place)
            assert ready + self.week.travel(place, next_place) <= time <= closes, (shift, row)
            place, ready = next_place, time
            if row[1] == "Pick up":
                passenger = row[3].split()[0]
                ride = aboard[passenger] = self.week.rides[passenger]
                assert (ride.day, ride.start) == (day, place), (shift, row)
                assert ride.opens <= time <= ride.closes, (shift, row)
                listed.append(passenger)
                self.pickups[passenger] = (name, time)
                ready += ride.boarding
            elif row[1] == "Drop off":
                ride = aboard.pop(row[3])
                assert ride.end == place and time <= ride.by, (shift, row)
                self.drops[row[3]] = (time, row[4])
                ready += ride.boarding
            wheelchairs = sum(r.wheelchair for r in aboard.values())
            people = sum(1 + r.companions for r in aboard.values())
            assert wheelchairs <= volunteer.spaces, (shift, row)
            assert people - wheelchairs <= volunteer.seats, (shift, row)
        assert not aboard, (shift, aboard)
        return driving

    def shut_out(self):
        """Lists the wheelchair bookings that only other passengers keep out."""
        def ways(name, outings):
            pickup, drop = [("Pick up", name)], [("Drop off", name)]
            for shift, calls in outings.items():
                for j in range(len(calls) + 1 if shift[1] == self.week.rides[name].day else 0):
                    for i in range(j + 1):
                        way = calls[:i] + pickup + calls[i:j] + drop + calls[j:]
                        if self.can_drive(shift, way):
                            yield {**outings, shift: way}

        kept = {
            shift: [call for call in calls if self.week.rides[call[1]].wheelchair]
            for shift, calls in self.calls.items()}
        homes = set(self.week.trips.values())
        return [
            name for name in self.left_over
            if self.week.rides[name].wheelchair and name not in homes and any(
                name not in self.week.trips or any(ways(self.week.trips[name], outings))
                for outings in ways(name, kept))]

    def can_drive(self, shift, wheelchair_calls):
        name, _, now, closes = shift
        place, seats, spaces = volunteer = self.week.volunteers[name]
        for action, passenger in wheelchair_calls:
            ride = self.week.rides[passenger]
            stop, due, sign = (
                (ride.start, ride.closes, 1) if action == "Pick up" else (ride.end, ride.by, -1))
            now = max(now + self.week.travel(place, stop), ride.opens)
            seats, spaces = seats - sign * ride.companions, spaces - sign
            if now > due or seats < 0 or spaces < 0:
                return False
            place, now = stop, now + ride.boarding
        return now + self.week.travel(place, volunteer.home) <= closes
