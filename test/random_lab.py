"""Makes up laboratories for reference.py.

Their rows are split, shuffled and given times in mixed forms, none of which the model sees.
"""
from datetime import timedelta
from typing import NamedTuple

from model import DAY, FLUX, HOUR, MATERIALS, START, UNDERGROUND
from model import Leg, Part, Stay, day_text, time_text

SHIPPING_STARTS = 40
ROUTES = {
    ("shop", "road"): [Leg("shop", 0, 30), Leg("hill", 30, 55), Leg("tunnel", 55, None)],
    ("shop", "air"): [Leg("plane", 0, 3), Leg("cellar", 3, 200), Leg("mine", 200, None)],
    ("hill", "road"): [Leg("tunnel", 0, 100), Leg("shop", 100, 120), Leg("cellar", 120, None)],
    ("hill", "lift"): [Leg("mine", 0, None)],
}


def random_end(rng, start, longest):
    """Some stays last under a minute, and some end within seconds of a midnight."""
    end = start + rng.randrange(2, 60 if rng.random() < 0.15 else longest)
    near_midnight = end - end % DAY + rng.choice([-30, -1, 0, 1, 30])
    return near_midnight if near_midnight >= start + 2 and rng.random() < 0.3 else end


def random_stays(rng):
    places = [rng.choice(sorted(UNDERGROUND) * 3 + ["shop"])]
    for _ in range(rng.randrange(6)):
        places.insert(0, rng.choice([place for place in FLUX if place != places[0]]))
    stays, time = [], rng.randrange(5 * DAY)
    for place in places:
        end = random_end(rng, time, 15 * HOUR if place == "plane" else 30 * DAY)
        stays.append(Stay(place, time, end))
        time = end
    return stays[:-1] + [stays[-1]._replace(end=None)]


def random_visits(rng):
    """Hours in the cellar, whose activity may be gone again by midnight."""
    stays, time = [], rng.randrange(DAY)
    for place in ["shop"] + ["tunnel", "cellar"] * rng.randrange(1, 5):
        end = random_end(rng, time, 2 * DAY if place == "tunnel" else DAY // 3)
        stays.append(Stay(place, time, end))
        time = end
    return stays + [Stay("tunnel", time, None)]


def random_connections(rng):
    """Many short stays in a few places, so that one trip needn't tell the whole story."""
    stays, time, place = [], rng.randrange(DAY), None
    for _ in range(rng.randrange(4, 10)):
        place = rng.choice([each for each in ["shop", "hill", "plane"] if each != place])
        end = time + int(rng.randrange(3 * DAY, 6 * DAY) / float(FLUX[place]))
        stays.append(Stay(place, time, end))
        time = end
    return stays + [Stay("tunnel", time, None)]


def random_parts(rng):
    parts = {}
    for n in range(120):
        stays, material = random_stays(rng), rng.choice(["tin", "lead"])
        parts[f"p{n}"] = Part(stays, material, rng.choice([2, 20, 150, 200, 2000]))
    for n in range(40):
        parts[f"v{n}"] = Part(random_visits(rng), "zinc", rng.choice([20, 60, 150]))
    for n in range(40):
        parts[f"c{n}"] = Part(random_connections(rng), "lead", rng.choice([20, 150]))
    return parts


def random_waiting_parts(rng):
    """Parts that are still above ground."""
    parts = {}
    for n in range(20):
        *earlier, last = random_stays(rng)
        now = ["shop", "hill", "shop", "hill", "plane"][n % 5]
        start = earlier.pop().start if earlier and earlier[-1].place == now else last.start
        limit = rng.choice([1000, 3000, 6000, 15000])
        material = rng.choice(["tin", "zinc"])
        parts[f"w{n}"] = Part([*earlier, Stay(now, start, None)], material, limit)
    return parts


def with_random_need(rng, part):
    wait = rng.choice([None, *range(4, 20)])
    earliest = max(SHIPPING_STARTS, part.stays[-1].start // DAY)
    return part._replace(needed_on=wait and earliest + wait)


def saved_time(forms, time):
    """Writes a time in any of the forms that can hold it. `forms` chooses one."""
    clock = START + timedelta(seconds=time)
    hour = forms.choice([f"{clock.hour}", f"{clock.hour:02}"])
    seconds = f":{clock:%S}" if clock.second else forms.choice(["", ":00"])
    in_full = f"{clock:%Y-%m-%d}{forms.choice(' T')}{hour}:{clock:%M}{seconds}"
    return in_full if clock.second else forms.choice([time_text(time), in_full])


def stay_rows(rng, forms, parts):
    """Half of the stays are written as two."""
    rows = []
    for name, part in parts.items():
        for place, start, end in part.stays:
            is_split = rng.random() < 0.5
            cuts = [rng.randrange(start + 1, end or start + 400 * DAY)] if is_split else []
            for a, b in zip([start, *cuts], [*cuts, end]):
                times = f"{saved_time(forms, a)},{saved_time(forms, b) if b else ''}"
                rows.append(f"{name},{place},{times}")
    return rows


def leg_rows(rng, routes):
    """Each leg is written as two."""
    rows = []
    for (origin, name), legs in routes.items():
        for place, start, end in legs:
            cut = rng.randrange(start + 1, end or start + 500)
            rows.append(f"{origin},{name},{place},{start},{cut}")
            rows.append(f"{origin},{name},{place},{cut},{end or ''}")
    return rows


class Lab(NamedTuple):
    """What the model is told, and the rows of each table that the program is given."""

    parts: dict[str, Part]
    routes: dict[tuple[str, str], list[Leg]]  # by origin and name, as they're first listed
    tables: dict[str, list[str]]  # by file, each with its heading


def lab_for_report(rng, forms):
    parts = random_parts(rng)
    stays = stay_rows(rng, forms, parts)
    rates = [
        f"{material},{name},{half_life},{rate}"
        for material, isotopes in MATERIALS.items()
        for name, (half_life, rate) in isotopes.items()
    ]
    rng.shuffle(rates)
    rng.shuffle(stays)
    places = [f"{place},{place in UNDERGROUND},{flux}" for place, flux in FLUX.items()]
    limits = [f"{name},{part.material},{part.limit}" for name, part in parts.items()]
    tables = {
        "places.csv": ["place,underground,flux", *places],
        "rates.csv": ["material,isotope,half_life_days,atoms_per_kg_day", *rates],
        "parts.csv": ["part,material,limit_uBq_per_kg", *limits],
        "stays.csv": ["part,place,from,to", *stays],
    }
    return Lab(parts, {}, tables)


def lab_for_plan(rng, forms, base):
    """Has the places, the rates and every fifth part of `base`, and more parts to ship."""
    chosen = dict(list(base.parts.items())[::5]) | random_waiting_parts(rng)
    parts = {name: with_random_need(rng, part) for name, part in chosen.items()}
    stays = stay_rows(rng, forms, parts)
    legs = leg_rows(rng, ROUTES)
    rng.shuffle(legs)
    routes = {route: ROUTES[route] for route in (tuple(row.split(",")[:2]) for row in legs)}
    needs = [
        f"{name},{part.material},{part.limit},{day_text(part.needed_on) if part.needed_on else ''}"
        for name, part in parts.items()
    ]
    tables = base.tables | {
        "parts.csv": ["part,material,limit_uBq_per_kg,needed_on", *needs],
        "stays.csv": ["part,place,from,to", *stays],
        "routes.csv": ["origin,route,place,from_hour,to_hour", *legs],
    }
    return Lab(parts, routes, tables)
