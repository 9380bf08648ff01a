#!/usr/bin/env python3
"""Runs the built program on far more than a laboratory has, and on the longest searches."""
import re
from datetime import date, timedelta

from command import run

FIRST_DAY = date(2026, 1, 1)
DEPOT_COUNT = 100_000


class Lab:
    """The tables of one load. `extra_column` heads a fourth cell in parts.csv."""

    def __init__(self, extra_column=None):
        self.places = ["place,underground,flux", "shop,no,1", "cellar,yes,0.1", "tunnel,yes,1e-6"]
        self.rates = [
            "material,isotope,half_life_days,atoms_per_kg_day",
            *(f"alloy,x{n},{15 * 2**n},30" for n in range(8)),
            "argon,Ar-39,98000,800",
        ]
        extra_heading = f",{extra_column}" if extra_column else ""
        self.parts = [f"part,material,limit_uBq_per_kg{extra_heading}"]
        self.stays = ["part,place,from,to"]
        self.routes = []

    def add_depots(self):
        self.places += [f"depot {n},no,2" for n in range(DEPOT_COUNT)]

    def add_part(self, name, material, limit, extra_cell=None):
        self.parts.append(f"{name},{material},{limit}" + (f",{extra_cell}" if extra_cell else ""))

    def add_stay(self, part, place, start, end=""):
        self.stays.append(f"{part},{place},{start},{end}")

    def shuttle(self, part, stay_count, now, between=("shop", "tunnel"), start=FIRST_DAY):
        """Adds stays of three days in each of two places by turns, and then one with no end."""
        day = start
        for n in range(stay_count):
            self.add_stay(part, between[n % 2], day, day + timedelta(3))
            day += timedelta(3)
        self.add_stay(part, now, day)

    def run(self, *options, timeout=None):
        tables = {
            "places.csv": self.places,
            "rates.csv": self.rates,
            "parts.csv": self.parts,
            "stays.csv": self.stays,
        }
        if self.routes:
            tables["routes.csv"] = ["origin,route,place,from_hour,to_hour", *self.routes]
        return run(tables, "--factor", "8", *options, timeout=timeout)


def check_many_parts():
    """Ten thousand parts, one with 200,000 stays, and one that waits for millennia."""
    lab = Lab()
    for n in range(10_000):
        lab.add_part(f"p{n}", "alloy", 1 + n % 50)
        lab.shuttle(f"p{n}", 20, now="cellar" if n % 10 == 0 else "tunnel")
    lab.add_part("restless", "alloy", 1)
    lab.shuttle("restless", 200_000, now="tunnel")
    lab.add_part("millennia", "argon", 0.00927)
    lab.shuttle("millennia", 20, now="tunnel")

    output = lab.run()
    ready = dict(line.split()[:2] for line in output.split("\n\n")[0].splitlines()[1:])
    assert len(ready) == 10_002
    assert sum(day == "never" for day in ready.values()) == 1_000
    assert "3668" < ready["restless"] < "3800", ready["restless"]
    assert "6000" < ready["millennia"] < "7000", ready["millennia"]
    assert output.endswith("would release 10,001 of 10,002 parts over the limit.\n")


def check_distant_warnings():
    """The search for a "stays under" date, past many moves and across millennia."""
    lab = Lab(extra_column="clean_at")
    moved = date(2036, 1, 1)
    lab.add_part("shuttled", "alloy", 200, extra_cell=FIRST_DAY)
    lab.add_stay("shuttled", "cellar", FIRST_DAY, moved)
    lab.shuttle("shuttled", 200_000, now="tunnel", between=("tunnel", "cellar"), start=moved)
    for n in range(1_000):
        lab.add_part(f"p{n}", "argon", 0.01, extra_cell=FIRST_DAY)
        lab.add_stay(f"p{n}", "cellar", FIRST_DAY, moved)
        lab.add_stay(f"p{n}", "tunnel", moved)

    under = dict(re.findall(r"Warning: (\w+) .* It stays under from (.*)\.", lab.run()))
    assert len(under) == 1_001
    assert "2036" < under["shuttled"] < "2037", under["shuttled"]
    assert "6000" < under["p0"] < "6100", under["p0"]


def check_note_over_many_places():
    """A note adds up 200,000 trips, half in the shop and the rest each in a place of its own."""
    lab = Lab()
    lab.add_depots()
    lab.add_part("toured", "alloy", 1)
    day = FIRST_DAY
    for n in range(DEPOT_COUNT):
        lab.add_stay("toured", "shop", day, f"{day} 12:00:01")
        lab.add_stay("toured", f"depot {n}", f"{day} 12:00:01", day + timedelta(1))
        day += timedelta(1)
    lab.add_stay("toured", "tunnel", day)
    lab.add_part("spare", "argon", 1)  # Every material has to be used.
    lab.add_stay("spare", "tunnel", day)

    output = lab.run(timeout=60)
    assert "\nNote: toured got 33% of its x7 in shop, over 100,000 trips.\n" in output, output


def check_long_plans():
    """A plan has to try each departure for five years, since these limits allow all of them.

    The second route is still on a middle leg underground when the parts are needed.
    """
    lab = Lab(extra_column="needed_on")
    lab.add_depots()  # The routes are checked against every place.
    lab.routes += ["shop,road,shop,0,30", "shop,road,tunnel,30,"]
    lab.routes += ["shop,stored,cellar,0,100000", "shop,stored,tunnel,100000,"]
    parts = [(f"p{n}", "alloy", 5000 + n, "2032-01-01") for n in range(1_000)]
    parts.append(("someday", "alloy", 5000, "9999-12-31"))
    parts.append(("millennia", "argon", 0.00927, "2032-01-01"))
    for name, material, limit, needed_on in parts:
        lab.add_part(name, material, limit, extra_cell=needed_on)
        lab.shuttle(name, 10, now="shop")

    *_, plan, summary = lab.run("--plan", "2027-01-01", timeout=60).split("\n\n")
    rows = [re.split(r"  +", line) for line in plan.splitlines()[1:]]
    assert [row[5] for row in rows[:2000]] == ["2031-12-30", "2032-01-01"] * 1_000
    assert [row[5] for row in rows[2000:]] == ["9999-12-29", "9988-08-03", "-", "-"], rows[2000:]
    assert "7000" < rows[2002][3] < "9000", rows[2002]
    assert summary == "The plan has 1,001 of 1,002 needed parts in time.\n"


if __name__ == "__main__":
    check_many_parts()
    check_distant_warnings()
    check_note_over_many_places()
    check_long_plans()
