"""The Python side of old_module.stet, which translates to and from legacy/school_runs.py."""
import school_runs


def time_drives(house):
    positions = [(place.latitude, place.longitude) for place in house.places]
    timed = {(drive.from_, drive.to): drive.minutes for drive in house.timed_drives}
    return school_runs.time_drives(positions, timed)
