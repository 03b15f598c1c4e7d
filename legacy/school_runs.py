"""The family's old planner. It knows nothing of the command that now calls it.

Places are numbered from 0, and times are minutes since midnight.
"""
import math

EARTH_RADIUS_KM = 6371
ROAD_KM_PER_KM = 1.3  # Roads aren't straight.
KM_PER_HOUR = 30  # Town traffic, at school time.


def estimate_minutes(start, end):
    """Estimates the drive between two (latitude, longitude) pairs, rounding up."""
    lat1, lon1, lat2, lon2 = map(math.radians, (*start, *end))
    haversine = math.sin((lat2 - lat1) / 2) ** 2 + math.cos(lat1) * math.cos(lat2) * math.sin((lon2 - lon1) / 2) ** 2
    km = 2 * EARTH_RADIUS_KM * math.asin(math.sqrt(min(haversine, 1)))  # Rounding can take it past 1.
    return max(1, math.ceil(km * ROAD_KM_PER_KM / KM_PER_HOUR * 60))


def time_drives(positions, timed):
    """Returns the minutes from each place to each other, as a list of rows.

    `timed` maps (start, end) to the minutes that a drive was found to take. That replaces the
    estimate, for the way back too unless that was timed as well.
    """
    def minutes(start, end):
        if start == end:
            return 0
        return timed.get((start, end)) or timed.get((end, start)) or estimate_minutes(positions[start], positions[end])

    places = range(len(positions))
    return [[minutes(start, end) for end in places] for start in places]
