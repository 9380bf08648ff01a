#!/usr/bin/env python3
"""Compares the built program with a plain model of README.md's rules, on a random laboratory.

The model adds up each stay's contribution in 40-digit decimals, and tries every day.
"""
import functools
import math
import os
import random
import re
import subprocess
from datetime import datetime, timedelta
from decimal import Decimal, getcontext

getcontext().prec = 40
LN2 = Decimal(2).ln()
DAY = 86400
HOUR = 3600
START = datetime(2026, 1, 1)
FACTOR = "2.7"
LAST_DAY = (datetime(9999, 12, 31) - START).days
UNDERGROUND = {"cellar": "0.05", "mine": "1e-4", "tunnel": "1e-7"}
FLUX = {"shop": "1", "hill": "3.5", "plane": "120", **UNDERGROUND}
MATERIALS = {
    "tin": {"quick": ("3.1", "400"), "medium": ("17", "90"), "slow": ("60.5", "11")},
    "lead": {"slow": ("60.5", "300"), "brief": ("1.2", "25")},
    "zinc": {"fleeting": ("0.2", "500"), "medium": ("17", "60")},
}

# In this many days, every isotope has leveled off, so the model looks no further.
DAYS_TO_SETTLE = 1200


def when(second):
    """A time as the report prints it, without its seconds."""
    return (START + timedelta(seconds=second)).strftime("%Y-%m-%d %H:%M").removesuffix(" 00:00")


@functools.cache
def left_after_a_second(half_life):
    return (-LN2 / DAY / Decimal(half_life)).exp()


@functools.cache
def left_after(half_life, seconds):
    return left_after_a_second(half_life) ** seconds


def made(isotope, stay, second):
    half_life, rate = isotope
    place, start, end = stay
    if start >= second:
        return 0
    end = second if end is None else min(end, second)
    saturation = Decimal(rate) * Decimal(FLUX[place]) * 10**6 / 86400
    return saturation * (left_after(half_life, second - end) - left_after(half_life, second - start))


def difference(ready, old):
    if ready is None:
        return "too early"
    days = f"{abs(ready - old):,} day" + ("" if abs(ready - old) == 1 else "s")
    return "the same" if old == ready else f"{days} early" if old < ready else f"{days} late"


def warning(days_over):
    if not days_over:
        return None
    start = f"goes back over its limit on {when(days_over[0] * DAY)}, from activation underground."
    if days_over[-1] == LAST_DAY:
        return f"{start} It never stays under."
    return f"{start} It stays under from {when((days_over[-1] + 1) * DAY)}."


def expected_report(stays, isotopes, limit):
    """Returns a part's cells in both tables, its note, its warning, and if it's let out early."""

    def level(name, second):
        return sum(made(isotopes[name], stay, second) for stay in stays)

    @functools.cache
    def total_at(second):
        return sum(level(name, second) for name in isotopes)

    def peak(day):
        moves = [start for _, start, _ in stays[1:] if start // DAY == day]
        return max([day * DAY, *moves, (day + 1) * DAY], key=total_at)

    def total(day):
        return total_at(peak(day))

    def cause(day):
        """Returns the cells and the note."""
        second = peak(day)
        name = max(isotopes, key=lambda each: level(each, second))
        place, start, end = stay = max(stays, key=lambda each: made(isotopes[name], each, second))
        cells = [
            name,
            f"{level(name, second) / total_at(second):.0%}",
            f"{place}, {when(start)} to {when(end)}" if end else f"{place}, since {when(start)}",
            f"{made(isotopes[name], stay, second) / level(name, second):.0%}",
        ]
        by_place = {}
        for trip in stays:
            if trip[1] <= second:
                by_place.setdefault(trip[0], []).append(made(isotopes[name], trip, second))
        most = max(by_place, key=lambda each: sum(by_place[each]))
        if sum(by_place[most]) <= sum(by_place[place]):
            return cells, None
        share = sum(by_place[most]) / level(name, second)
        return cells, f"got {share:.0%} of its {name} in {most}, over {len(by_place[most])} trips."

    if stays[-1][0] not in UNDERGROUND:
        return ["above ground"], None, None, None, False

    above = [stay for stay in stays if stay[0] not in UNDERGROUND]
    first = math.ceil((above[-1][2] if above else stays[0][1]) / DAY)
    settled = stays[-1][1] // DAY + DAYS_TO_SETTLE
    assert (total(settled) <= limit) == (total(LAST_DAY) <= limit)
    ready = next((day for day in range(first, settled) if total(day) <= limit), None)
    minutes_above = sum(end // 60 - start // 60 for _, start, end in above)
    old = first + math.ceil(Decimal(FACTOR) * minutes_above / 1440)
    dates = [
        "never" if ready is None else when(ready * DAY),
        when(old * DAY),
        difference(ready, old),
        f"{math.ceil(total(old) / limit * 100)}% of limit",
    ]
    if ready is None:
        return dates, *cause(LAST_DAY), None, total(old) > limit
    relapse = warning([day for day in [*range(ready, settled), LAST_DAY] if total(day) > limit])
    cells, note = cause(ready - 1) if ready > first else (None, None)
    return dates, cells, note, relapse, total(old) > limit


def random_end(rng, start, longest):
    """Some stays last under a minute, and some end within seconds of a midnight."""
    end = start + rng.randrange(2, 60 if rng.random() < 0.15 else longest)
    near_midnight = end - end % DAY + rng.choice([-30, -1, 0, 1, 30])
    return near_midnight if near_midnight >= start + 2 and rng.random() < 0.3 else end


def random_stays(rng):
    places = [rng.choice(sorted(UNDERGROUND) * 3 + ["shop"])]
    for _ in range(rng.randrange(6)):
        places.insert(0, rng.choice([place for place in FLUX if place != places[0]]))
    stays, second = [], rng.randrange(5 * DAY)
    for place in places:
        end = random_end(rng, second, 15 * HOUR if place == "plane" else 30 * DAY)
        stays.append((place, second, end))
        second = end
    return stays[:-1] + [(places[-1], stays[-1][1], None)]


def random_visits(rng):
    """Hours in the cellar, whose activity may be gone again by midnight."""
    stays, second = [], rng.randrange(DAY)
    for place in ["shop"] + ["tunnel", "cellar"] * rng.randrange(1, 5):
        end = random_end(rng, second, 2 * DAY if place == "tunnel" else DAY // 3)
        stays.append((place, second, end))
        second = end
    return stays + [("tunnel", second, None)]


def random_connections(rng):
    """Many short stays in a few places, so that one trip needn't tell the whole story."""
    stays, second, place = [], rng.randrange(DAY), None
    for _ in range(rng.randrange(4, 10)):
        place = rng.choice([each for each in ["shop", "hill", "plane"] if each != place])
        end = second + int(rng.randrange(3 * DAY, 6 * DAY) / float(FLUX[place]))
        stays.append((place, second, end))
        second = end
    return stays + [("tunnel", second, None)]


def saved(second):
    """Writes a time in any of the forms that can hold it."""
    time = START + timedelta(seconds=second)
    hour = forms.choice([f"{time.hour}", f"{time.hour:02}"])
    seconds = f":{time:%S}" if time.second else forms.choice(["", ":00"])
    in_full = f"{time:%Y-%m-%d}{forms.choice(' T')}{hour}:{time:%M}{seconds}"
    return in_full if time.second else forms.choice([when(second), in_full])


def stay_rows(rng, part, stay):
    """Half of the stays are written as two, which the model doesn't see."""
    place, start, end = stay
    cuts = [rng.randrange(start + 1, end or start + 400 * DAY)] if rng.random() < 0.5 else []
    times = [start, *cuts, end]
    return [f"{part},{place},{saved(a)},{saved(b) if b else ''}" for a, b in zip(times, times[1:])]


def write(name, heading, rows):
    with open(name, "w") as file:
        file.write("\n".join([heading, *rows]) + "\n")


rng, forms = random.Random(1), random.Random(2)
parts = {
    f"p{n}": (random_stays(rng), rng.choice(["tin", "lead"]), rng.choice([2, 20, 150, 200, 2000]))
    for n in range(120)
}
parts |= {f"v{n}": (random_visits(rng), "zinc", rng.choice([20, 60, 150])) for n in range(40)}
parts |= {f"c{n}": (random_connections(rng), "lead", rng.choice([20, 150])) for n in range(40)}
logged = [row for part in parts for stay in parts[part][0] for row in stay_rows(rng, part, stay)]
rates = [f"{m},{name},{','.join(MATERIALS[m][name])}" for m in MATERIALS for name in MATERIALS[m]]
rng.shuffle(rates)
rng.shuffle(logged)
write("stays.csv", "part,place,from,to", logged)
write("places.csv", "place,underground,flux", [f"{p},{p in UNDERGROUND},{FLUX[p]}" for p in FLUX])
limits = [f"{part},{material},{limit}" for part, (_, material, limit) in parts.items()]
write("parts.csv", "part,material,limit_uBq_per_kg", limits)
write("rates.csv", "material,isotope,half_life_days,atoms_per_kg_day", rates)

output = subprocess.check_output([os.environ["PROGRAM"], ".", "--factor", FACTOR], text=True)
date_table, holdup_table, note_lines, warnings, summary = map(str.splitlines, output.split("\n\n"))
expected = {part: expected_report(s, MATERIALS[m], limit) for part, (s, m, limit) in parts.items()}
dates, causes, notes, relapses, is_early = ({p: expected[p][i] for p in parts} for i in range(5))
in_order = sorted(parts, key=lambda part: (dates[part][0] == "above ground", dates[part][0]))


def check_table(lines, cells):
    rows = [[part, *cells[part]] for part in in_order if cells[part]]
    for line, row in zip(lines[1:], rows, strict=True):
        assert re.split(r"  +", line) == row, f"expected {row}, but got {line}"


check_table(date_table, dates)
check_table(holdup_table, causes)
assert note_lines == [f"Note: {part} {notes[part]}" for part in in_order if notes[part]], note_lines
for line, part in zip(warnings, filter(relapses.get, in_order), strict=True):
    assert line == f"Warning: {part} {relapses[part]}", f"expected {relapses[part]}, but got {line}"
assert summary == [
    f"The old rule would release {sum(is_early.values())} of {len(parts)} parts over the limit."
], summary

# The laboratory has several parts with each outcome.
assert len(note_lines) >= 5
assert all(sum(end in line for line in warnings) >= 3 for end in ["It stays", "It never stays"])
assert all(sum(row[0] == word for row in dates.values()) >= 3 for word in ["never", "above ground"])


# The plan is modeled as people used to make it: type in the journey, rerun, and try the next date.
def usable_from(stays, material, limit):
    dates, _, _, relapse, _ = expected_report(stays, MATERIALS[material], limit)
    if relapse:
        return "never" if "never" in relapse else relapse[-11:-1]
    return dates[0]


def margin(usable, needed):
    if needed is None:
        return "-"
    if usable == "never":
        return "too late"
    spare = needed - (datetime.fromisoformat(usable) - START).days
    return f"{abs(spare):,} day{'' if abs(spare) == 1 else 's'} {'late' if spare < 0 else 'spare'}"


def expected_plan(stays, material, limit, needed):
    """Returns the cells of a part's rows, from Route on."""
    place, arrival, _ = stays[-1]
    if place in UNDERGROUND:
        usable = usable_from(stays, material, limit)
        return [["-", usable, margin(usable, needed), "-"]]

    def leaving(day, legs):
        journey = [(at, day * DAY + a * HOUR, b and day * DAY + b * HOUR) for at, a, b in legs]
        return usable_from([*stays[:-1], (place, arrival, day * DAY), *journey], material, limit)

    rows = []
    first = max(SHIPPING_STARTS, arrival // DAY + 1)
    for (origin, name), legs in ROUTES.items():
        if origin == place:
            usable, day = leaving(first, legs), first
            while margin(usable if day == first else leaving(day, legs), needed).endswith("spare"):
                day += 1
            last = when((day - 1) * DAY) if day > first else "-"
            rows.append([name, usable, margin(usable, needed), last])
    return rows or [["no route", "-", "-", "-"]]


def leg_rows(route, leg):
    """Each leg is written as two, which the model doesn't see."""
    place, start, end = leg
    cut = rng.randrange(start + 1, end or start + 500)
    return [f"{','.join(route)},{place},{a},{b}" for a, b in [(start, cut), (cut, end or "")]]


SHIPPING_STARTS = 40
ROUTES = {
    ("shop", "road"): [("shop", 0, 30), ("hill", 30, 55), ("tunnel", 55, None)],
    ("shop", "air"): [("plane", 0, 3), ("cellar", 3, 200), ("mine", 200, None)],
    ("hill", "road"): [("tunnel", 0, 100), ("shop", 100, 120), ("cellar", 120, None)],
    ("hill", "lift"): [("mine", 0, None)],
}

parts = dict(list(parts.items())[::5])
for n in range(20):
    *earlier, (_, start, _) = random_stays(rng)
    now = ["shop", "hill", "shop", "hill", "plane"][n % 5]
    if earlier and earlier[-1][0] == now:
        _, start, _ = earlier.pop()
    limit = rng.choice([1000, 3000, 6000, 15000])
    parts[f"w{n}"] = ([*earlier, (now, start, None)], rng.choice(["tin", "zinc"]), limit)
needs = {}
for part, (stays, _, _) in parts.items():
    wait = rng.choice([None, *range(4, 20)])
    needs[part] = wait and max(SHIPPING_STARTS, stays[-1][1] // DAY) + wait
needed_on = {part: "" if day is None else when(day * DAY) for part, day in needs.items()}
logged = [row for part in parts for stay in parts[part][0] for row in stay_rows(rng, part, stay)]
legs = [row for route in ROUTES for leg in ROUTES[route] for row in leg_rows(route, leg)]
rng.shuffle(legs)
ROUTES = {route: ROUTES[route] for route in (tuple(row.split(",")[:2]) for row in legs)}
write("stays.csv", "part,place,from,to", logged)
write("routes.csv", "origin,route,place,from_hour,to_hour", legs)
limits = [f"{p},{material},{limit},{needed_on[p]}" for p, (_, material, limit) in parts.items()]
write("parts.csv", "part,material,limit_uBq_per_kg,needed_on", limits)

command = [os.environ["PROGRAM"], ".", "--factor", FACTOR, "--plan", when(SHIPPING_STARTS * DAY)]
*_, plan_table, summary = subprocess.check_output(command, text=True).split("\n\n")
plans = {part: expected_plan(*parts[part], needs[part]) for part in parts}
rows = [[part, needed_on[part] or "-", *row] for part in parts for row in plans[part]]
for line, row in zip(plan_table.splitlines()[1:], rows, strict=True):
    assert re.split(r"  +", line) == row, f"expected {row}, but got {line}"
in_time = sum(any(row[2].endswith("spare") for row in plans[part]) for part in parts)
needed = sum(day is not None for day in needs.values())
assert summary == f"The plan has {in_time} of {needed} needed parts in time.\n", summary

# The plan has several rows with each outcome.
assert sum(row[5] != "-" for row in rows) >= 10
assert all(plan_table.count(words) >= 3 for words in ["no route", "never", "days late"])
