#!/usr/bin/env python3
"""Compares the built program with a plain model of README.md's rules, on a random laboratory.

The model adds up each stay's contribution in 40-digit decimals, and tries every day.
"""
import math
import os
import random
import re
import subprocess
from datetime import datetime, timedelta
from decimal import Decimal, getcontext

getcontext().prec = 40
LN2 = Decimal(2).ln()
DAY = 1440
START = datetime(2026, 1, 1)
FACTOR = "2.7"
FLUX = {"shop": "1", "hill": "3.5", "plane": "120", "mine": "1e-4", "tunnel": "1e-7"}
UNDERGROUND = {"mine", "tunnel"}
ISOTOPES = {"quick": ("3.1", "400"), "medium": ("17", "90"), "slow": ("60.5", "11")}


def when(minute):
    return (START + timedelta(minutes=minute)).strftime("%Y-%m-%d %H:%M").removesuffix(" 00:00")


def made(isotope, stay, minute):
    half_life, rate = map(Decimal, ISOTOPES[isotope])
    place, start, end = stay
    if start >= minute:
        return 0
    end = minute if end is None else min(end, minute)

    def left(since):
        return (-LN2 * (minute - since) / DAY / half_life).exp()

    return rate * Decimal(FLUX[place]) * 10**6 / 86400 * (left(end) - left(start))


def expected_rows(stays, limit):
    def level(isotope, day):
        return sum(made(isotope, stay, day * DAY) for stay in stays)

    above = [stay for stay in stays if stay[0] not in UNDERGROUND]
    first = math.ceil((above[-1][2] if above else stays[0][1]) / DAY)
    ready = first
    while sum(level(isotope, ready) for isotope in ISOTOPES) > limit:
        ready += 1

    wait = math.ceil(Decimal(FACTOR) * sum(end - start for _, start, end in above) / DAY)
    dates = [when(ready * DAY), when((first + wait) * DAY)]
    if ready == first:
        return dates, None
    isotope = max(ISOTOPES, key=lambda name: level(name, ready - 1))
    place, start, end = max(stays, key=lambda stay: made(isotope, stay, (ready - 1) * DAY))
    return dates, [isotope, f"{place}, {when(start)} to {when(end)}"]


def random_stays(rng):
    places = [rng.choice(sorted(UNDERGROUND))]
    for _ in range(rng.randrange(6)):
        places.insert(0, rng.choice([place for place in FLUX if place != places[0]]))
    stays, minute = [], rng.randrange(5 * DAY)
    for place in places:
        end = minute + rng.randrange(2, 900 if place == "plane" else 30 * DAY)
        stays.append((place, minute, end))
        minute = end
    return stays[:-1] + [(places[-1], stays[-1][1], None)]


def stay_rows(rng, part, stay):
    """Half of the stays are written as two, which the model doesn't see."""
    place, start, end = stay
    cuts = [rng.randrange(start + 1, end or start + 400 * DAY)] if rng.random() < 0.5 else []
    times = [when(minute) for minute in [start] + cuts] + [when(end) if end else ""]
    return [f"{part},{place},{a},{b}" for a, b in zip(times, times[1:])]


def write(name, heading, rows):
    with open(name, "w") as file:
        file.write("\n".join([heading, *rows]) + "\n")


rng = random.Random(1)
parts = {f"p{n}": (random_stays(rng), rng.choice([2, 20, 200, 2000])) for n in range(80)}
logged = [row for part, (stays, _) in parts.items() for s in stays for row in stay_rows(rng, part, s)]
rng.shuffle(logged)
write("stays.csv", "part,place,from,to", logged)
write("places.csv", "place,underground,flux", [f"{p},{p in UNDERGROUND},{FLUX[p]}" for p in FLUX])
write("parts.csv", "part,material,limit_uBq_per_kg", [f"{p},tin,{parts[p][1]}" for p in parts])
write(
    "rates.csv",
    "material,isotope,half_life_days,atoms_per_kg_day",
    [f"tin,{name},{half_life},{rate}" for name, (half_life, rate) in ISOTOPES.items()],
)

output = subprocess.check_output([os.environ["PROGRAM"], ".", "--factor", FACTOR], text=True)
date_table, holdup_table = (
    {row[0]: row for row in (re.split(r"  +", line) for line in table.splitlines()[1:])}
    for table in output.split("\n\n")[:2]
)
assert list(date_table) == sorted(parts, key=lambda part: date_table[part][1])
for part, (stays, limit) in parts.items():
    holdup = holdup_table.get(part)
    actual = date_table[part][1:3], holdup and [holdup[1], holdup[3]]
    expected = expected_rows(stays, limit)
    assert actual == expected, f"{part}: expected {expected}, but got {actual}"
