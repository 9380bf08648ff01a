"""A plain model of README.md's rules, which reference.py compares with the built program.

It adds up each stay's contribution in 40-digit decimals, and tries every day. Times are in seconds
since START, and days are counted from then too.
"""
import functools
import math
from datetime import datetime, timedelta
from decimal import Decimal, getcontext
from typing import NamedTuple

getcontext().prec = 40
LN2 = Decimal(2).ln()
DAY = 86400
HOUR = 3600
START = datetime(2026, 1, 1)
FACTOR = "2.7"
LAST_DAY = (datetime(9999, 12, 31) - START).days
UNDERGROUND = {"cellar": "0.05", "mine": "1e-4", "tunnel": "1e-7"}
FLUX = {"shop": "1", "hill": "3.5", "plane": "120", **UNDERGROUND}

# Each isotope has a half-life and a rate.
MATERIALS = {
    "tin": {"quick": ("3.1", "400"), "medium": ("17", "90"), "slow": ("60.5", "11")},
    "lead": {"slow": ("60.5", "300"), "brief": ("1.2", "25")},
    "zinc": {"fleeting": ("0.2", "500"), "medium": ("17", "60")},
}

# In this many days, every isotope has leveled off, so the model looks no further.
DAYS_TO_SETTLE = 1200


class Stay(NamedTuple):
    place: str
    start: int
    end: int | None


class Leg(NamedTuple):
    place: str
    from_hour: int
    to_hour: int | None


class Part(NamedTuple):
    stays: list[Stay]
    material: str
    limit: int
    needed_on: int | None = None


class Relapse(NamedTuple):
    day: int
    stays_under_from: int | None


class Report(NamedTuple):
    """What the report says of one part. The cells leave out its name."""

    date_cells: list[str]
    ready: int | None = None
    cause_cells: list[str] | None = None
    note: str | None = None
    relapse: Relapse | None = None
    is_released_over_limit: bool = False


class PlanRow(NamedTuple):
    """The cells of one row of the plan, from Route on."""

    route: str
    usable_from: str = "-"
    margin: str = "-"
    leave_before: str = "-"


def time_text(time):
    """A time as the report prints it, without its seconds."""
    return (START + timedelta(seconds=time)).strftime("%Y-%m-%d %H:%M").removesuffix(" 00:00")


def day_text(day):
    return "never" if day is None else time_text(day * DAY)


def days_text(count):
    return f"{count:,} day" + ("" if count == 1 else "s")


@functools.cache
def left_after_a_second(half_life):
    return (-LN2 / DAY / Decimal(half_life)).exp()


@functools.cache
def left_after(half_life, seconds):
    return left_after_a_second(half_life) ** seconds


def made(isotope, stay, time):
    half_life, rate = isotope
    place, start, end = stay
    if start >= time:
        return 0
    end = time if end is None else min(end, time)
    saturation = Decimal(rate) * Decimal(FLUX[place]) * 10**6 / 86400
    return saturation * (left_after(half_life, time - end) - left_after(half_life, time - start))


class Activity:
    def __init__(self, part):
        self.stays = part.stays
        self.isotopes = MATERIALS[part.material]
        self.total_at = functools.cache(self.total_at)

    def level(self, name, time):
        return sum(made(self.isotopes[name], stay, time) for stay in self.stays)

    def total_at(self, time):
        return sum(self.level(name, time) for name in self.isotopes)

    def peak(self, day):
        moves = [stay.start for stay in self.stays[1:] if stay.start // DAY == day]
        return max([day * DAY, *moves, (day + 1) * DAY], key=self.total_at)

    def total_on(self, day):
        return self.total_at(self.peak(day))


def cause(activity, day):
    """Returns the cells and the note."""
    time = activity.peak(day)
    name = max(activity.isotopes, key=lambda each: activity.level(each, time))
    isotope, level = activity.isotopes[name], activity.level(name, time)
    trip = max(activity.stays, key=lambda each: made(isotope, each, time))
    start = time_text(trip.start)
    span = f"{start} to {time_text(trip.end)}" if trip.end else f"since {start}"
    cells = [
        name,
        f"{level / activity.total_at(time):.0%}",
        f"{trip.place}, {span}",
        f"{made(isotope, trip, time) / level:.0%}",
    ]
    by_place = {}
    for stay in activity.stays:
        if stay.start <= time:
            by_place.setdefault(stay.place, []).append(made(isotope, stay, time))
    most = max(by_place, key=lambda each: sum(by_place[each]))
    if sum(by_place[most]) <= sum(by_place[trip.place]):
        return cells, None
    share = sum(by_place[most]) / level
    return cells, f"got {share:.0%} of its {name} in {most}, over {len(by_place[most])} trips."


def difference(ready, old):
    if ready is None:
        return "too early"
    days = days_text(abs(ready - old))
    return "the same" if old == ready else f"{days} early" if old < ready else f"{days} late"


def relapse_of(days_over):
    if not days_over:
        return None
    return Relapse(days_over[0], None if days_over[-1] == LAST_DAY else days_over[-1] + 1)


def warning(relapse):
    start = f"goes back over its limit on {day_text(relapse.day)}, from activation underground."
    if relapse.stays_under_from is None:
        return f"{start} It never stays under."
    return f"{start} It stays under from {day_text(relapse.stays_under_from)}."


def expected_report(part):
    stays, limit = part.stays, part.limit
    if stays[-1].place not in UNDERGROUND:
        return Report(["above ground"])

    activity = Activity(part)
    total = activity.total_on
    above = [stay for stay in stays if stay.place not in UNDERGROUND]
    first = math.ceil((above[-1].end if above else stays[0].start) / DAY)
    settled = stays[-1].start // DAY + DAYS_TO_SETTLE
    assert (total(settled) <= limit) == (total(LAST_DAY) <= limit)
    ready = next((day for day in range(first, settled) if total(day) <= limit), None)
    minutes_above = sum(stay.end // 60 - stay.start // 60 for stay in above)
    old = first + math.ceil(Decimal(FACTOR) * minutes_above / 1440)
    date_cells = [
        day_text(ready),
        day_text(old),
        difference(ready, old),
        f"{math.ceil(total(old) / limit * 100)}% of limit",
    ]
    if ready is None:
        cause_cells, note = cause(activity, LAST_DAY)
        relapse = None
    else:
        cause_cells, note = cause(activity, ready - 1) if ready > first else (None, None)
        later_days = [*range(ready, settled), LAST_DAY]
        relapse = relapse_of([day for day in later_days if total(day) > limit])
    return Report(date_cells, ready, cause_cells, note, relapse, total(old) > limit)


def usable_from(part):
    report = expected_report(part)
    return report.relapse.stays_under_from if report.relapse else report.ready


def is_in_time(usable, needed_on):
    return usable is not None and needed_on is not None and usable <= needed_on


def margin(usable, needed_on):
    if needed_on is None:
        return "-"
    if usable is None:
        return "too late"
    spare = needed_on - usable
    return f"{days_text(abs(spare))} {'late' if spare < 0 else 'spare'}"


def shipped(part, legs, day):
    """The part, with a journey that leaves on this day entered as stays."""
    *earlier, now = part.stays
    leaves = day * DAY
    journey = [Stay(place, leaves + a * HOUR, b and leaves + b * HOUR) for place, a, b in legs]
    return part._replace(stays=[*earlier, now._replace(end=leaves), *journey])


def expected_plan(part, routes, shipping_starts):
    """Plans as people used to: type in the journey, rerun, and try the next date."""
    now = part.stays[-1]
    if now.place in UNDERGROUND:
        usable = usable_from(part)
        return [PlanRow("-", day_text(usable), margin(usable, part.needed_on))]

    rows = []
    first = max(shipping_starts, now.start // DAY + 1)
    for (origin, name), legs in routes.items():
        if origin == now.place:
            usable = usable_from(shipped(part, legs, first))
            day, usable_then = first, usable
            while is_in_time(usable_then, part.needed_on):
                day += 1
                usable_then = usable_from(shipped(part, legs, day))
            last = day_text(day - 1) if day > first else "-"
            rows.append(PlanRow(name, day_text(usable), margin(usable, part.needed_on), last))
    return rows or [PlanRow("no route")]
