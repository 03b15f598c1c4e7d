"""The family's old planner. It knows nothing of the command that now calls it.

Places are numbered from 0, and times are minutes since midnight.
"""
import math
from collections import namedtuple

EARTH_RADIUS_KM = 6371
ROAD_KM_PER_KM = 1.3  # Roads aren't straight.
KM_PER_HOUR = 30  # Town traffic, at school time.


def estimate_minutes(start, end):
    """Estimates the drive between two (latitude, longitude) pairs, rounding up."""
    lat1, lon1, lat2, lon2 = map(math.radians, (*start, *end))
    haversine = math.sin((lat2 - lat1) / 2) ** 2 + math.cos(lat1) * math.cos(lat2) * math.sin((lon2 - lon1) / 2) ** 2
    km = 2 * EARTH_RADIUS_KM * math.asin(math.sqrt(min(haversine, 1)))  # Rounding can take it past 1.
    return max(1, math.ceil(km * ROAD_KM_PER_KM / KM_PER_HOUR * 60))


def time_drives(positions, timed):
    """Returns the minutes from each place to each other, as a list of rows.

    `timed` maps (start, end) to the minutes that a drive was found to take. That replaces the
    estimate, for the way back too unless that was timed as well.
    """
    def minutes(start, end):
        if start == end:
            return 0
        return timed.get((start, end)) or timed.get((end, start)) or estimate_minutes(positions[start], positions[end])

    places = range(len(positions))
    return [[minutes(start, end) for end in places] for start in places]


Rider = namedtuple("Rider", "start end ready opens due")
Driver = namedtuple("Driver", "seats free_from back_by")
Stop = namedtuple("Stop", "rider is_pickup place earliest latest")


class Planner:
    """Plans by cheapest insertion. Any child may go with any driver who has room and time."""

    def __init__(self, drives, home, stop_minutes):
        self.drives = drives
        self.home = home
        self.stop_minutes = stop_minutes

    def gap(self, start, end):
        return 0 if start == end else self.stop_minutes + self.drives[start][end]

    def driving(self, stops):
        places = [self.home, *(stop.place for stop in stops), self.home]
        return sum(self.drives[start][end] for start, end in zip(places, places[1:]))

    def earliest_times(self, driver, stops):
        """Returns the first time that each stop can be made, or None if the run doesn't fit."""
        times, here, now, aboard = [], self.home, driver.free_from, 0
        for stop in stops:
            now = max(now + self.gap(here, stop.place), stop.earliest)
            aboard += 1 if stop.is_pickup else -1
            if now > stop.latest or aboard > driver.seats:
                return None
            times.append(now)
            here = stop.place
        return times if now + self.gap(here, self.home) <= driver.back_by else None

    def time_run(self, driver, stops):
        """Times a run that fits, putting off pickups as far as that doesn't delay a trip's end."""
        times, aboard = self.earliest_times(driver, stops), 0
        for at in reversed(range(len(stops))):
            if aboard:
                times[at] = min(stops[at].latest, times[at + 1] - self.gap(stops[at].place, stops[at + 1].place))
            aboard += -1 if stops[at].is_pickup else 1
        put_off = [stop._replace(earliest=time) if stop.is_pickup else stop for stop, time in zip(stops, times)]
        return self.earliest_times(driver, put_off)

    def plan(self, drivers, riders):
        """Returns each driver's stops. Each child in turn goes wherever adds least driving, if anywhere."""
        runs = [[] for _ in drivers]
        for number, rider in enumerate(riders):
            pickup = Stop(number, True, rider.start, rider.ready, rider.due)
            drop_off = Stop(number, False, rider.end, rider.opens, rider.due)
            best = None
            for which, (driver, stops) in enumerate(zip(drivers, runs)):
                before = self.driving(stops)
                for on in range(len(stops) + 1):
                    for off in range(on, len(stops) + 1):
                        tried = [*stops[:on], pickup, *stops[on:off], drop_off, *stops[off:]]
                        if self.earliest_times(driver, tried) is None:
                            continue
                        added = self.driving(tried) - before
                        if best is None or added < best[0]:
                            best = (added, which, tried)
            if best:
                runs[best[1]] = best[2]
        return runs
