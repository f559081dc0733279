"""Fills the server's quotas. Each script chooses its own names, periods and daylight."""
import datetime

from support.harness import clock

DAYS = [datetime.date(2027, 1, 1) + datetime.timedelta(n) for n in range(1100)]
READINGS = " ".join(f"{clock(minute)}={minute}" for minute in range(1440))


def long_name(n):
    """The longest names take the most memory."""
    return f"{n:032}"


def after_sunrise(minutes):
    return f"sunrise{'-' if minutes < 0 else '+'}{clock(abs(minutes))}"


def full_tracks(name, heat, vent):
    """Maps 16 periods on each track to their settings. Each argument is a function of a period's number."""
    return {
        f"{track} {name(n)}": settings(n)
        for n in range(16)
        for track, settings in (("heat", heat), ("vent", vent))
    }


def fill_schedules(client, names, periods):
    for name in names:
        client.ok(f"EDIT schedule {name}")
        for period, settings in periods.items():
            client.ok("ADD {} {start} {ramp} {temp} {boost}".format(period, **settings))
        client.ok("COMMIT")


def fill_compartment(client, name, follows, overrides, stages=()):
    """Each dated stage gets a copy of the overrides."""
    client.ok(f"EDIT compartment {name} {follows}")
    for period, settings in overrides.items():
        for field, value in settings.items():
            client.ok(f"SET {period} {field} {value}")
    for date in stages:
        client.ok(f"STAGE {date}")
    client.ok("COMMIT")


def fill_weather(client):
    for day in DAYS:
        client.ok(f"WEATHER {day} {READINGS}")
