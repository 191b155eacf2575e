#!/usr/bin/env python3
"""Gives the built server a destination for every country, with three of the longest routes allowed.

It gives every leg special departures, publishes, slows the leg that they all share, and compares
each date and warning with what it gets by following a letter forward.
"""
import datetime
import time

from support import office
from support.office import call

WEEKDAYS = ["monday", "tuesday", "wednesday", "thursday", "friday", "saturday", "sunday"]
DUE = datetime.date(2150, 12, 24)
DAY = datetime.timedelta(days=1)
# The days that each takes, by its leg's name and its date.
SPECIALS = {(f"Leg {n}", DUE - ago * DAY): (n + ago) % 6 for n in range(101) for ago in range(n % 25, 125, 25)}


def arrival(services, day):
    for service in services:
        soonest = datetime.date.max
        while day < soonest:
            usual = service["days"] if WEEKDAYS[day.weekday()] in service["departs"] else None
            days = SPECIALS.get((service["name"], day), usual)
            if days is not None:
                soonest = min(soonest, day + days * DAY)
            day += DAY
        day = soonest
    return day


def deadline(services):
    day = DUE
    while day.weekday() == 6 or arrival(services, day) > DUE:
        day -= DAY
    return day


def fill_office():
    season = {"office": "Central", "holiday": "Christmas", "arrive_by": str(DUE)}
    call("season/set", change={"was": None, "now": season})
    services, routes = {}, {}
    for n in range(101):
        departs = [WEEKDAYS[n % 7], WEEKDAYS[(n + 3) % 7]]
        service = {"name": f"Leg {n}", "mode": "road", "departs": departs, "days": n % 4}
        services[call("legs/add", service=service)] = service
    ids = {service["name"]: leg for leg, service in services.items()}
    for (name, date), days in SPECIALS.items():
        call("specials/add", leg_id=ids[name], special={"date": str(date), "days": days, "reason": "Relief"})
    shared, *others = services
    for n in range(250):
        plan = {
            mail_class: [shared] + [others[(n + stride * step) % 100] for step in range(19)]
            for mail_class, stride in [("economy", 1), ("standard", 3), ("express", 7)]
        }
        added = call("destinations/add", plan={"name": f"Country {n}", **plan})
        routes.update({(added, mail_class): route for mail_class, route in plan.items()})
    return shared, services, routes


def check():
    shared, services, routes = fill_office()
    office.publish()
    slower = {**services, shared: {**services[shared], "days": 2}}
    call("legs/update", id=shared, change={"was": services[shared], "now": slower[shared]})

    started = time.monotonic()
    entries = [entry for group in call("editions/current")["groups"] for entry in group["entries"]]
    print(f"The poster took {1000 * (time.monotonic() - started):.0f} ms.")
    assert len(entries) == len(routes)
    assert 0 < sum(entry.get("warning") == "too_late" for entry in entries) < len(routes)
    for entry in entries:
        route = routes.pop((entry["line"]["id"], entry["line"]["class"]))
        published = deadline([services[leg] for leg in route])
        is_late = arrival([slower[leg] for leg in route], published) > DUE
        assert entry["line"]["date"] == str(published), entry
        assert entry.get("warning") == ("too_late" if is_late else None), entry


with office.running():
    check()
