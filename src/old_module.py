"""The Python side of old_module.stet, which translates to and from legacy/school_runs.py."""
import school_runs
from stet import OldRun, OldStop


def positions_of(house):
    return [(place.latitude, place.longitude) for place in house.places]


def time_drives(house):
    timed = {(drive.from_, drive.to): drive.minutes for drive in house.timed_drives}
    return school_runs.time_drives(positions_of(house), timed)


def estimate_timed_drives(house):
    positions = positions_of(house)
    return [school_runs.estimate_minutes(positions[drive.from_], positions[drive.to]) for drive in house.timed_drives]


def usual_crews(house):
    """The old module doesn't choose cars, so each adult in turn takes their first that's free."""
    car_of = {}
    for number, adult in enumerate(house.adults):
        free = [car for car in adult.cars if car not in car_of.values()]
        if free:
            car_of[number] = free[0]
    return list(car_of.items())


def plan(house, drives):
    crews = usual_crews(house)
    drivers = [
        school_runs.Driver(len(house.cars[car].seats), house.adults[adult].free_from, house.adults[adult].back_by)
        for adult, car in crews
    ]
    going = {number: child for number, child in enumerate(house.children) if not child.is_off}
    child_of = list(going)
    riders = [
        school_runs.Rider(child.from_, child.to, child.ready_at, child.gate_opens, child.due_by)
        for child in going.values()
    ]

    planner = school_runs.Planner(drives, house.home, house.stop_minutes)
    runs = []
    for (adult, car), driver, stops in zip(crews, drivers, planner.plan(drivers, riders)):
        times = planner.time_run(driver, stops)
        timed = [OldStop(child_of[stop.rider], stop.is_pickup, time) for stop, time in zip(stops, times)]
        runs.append(OldRun(adult, car, timed))
    return runs
