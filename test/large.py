#!/usr/bin/env python3
"""Runs the built program on far more than a laboratory has, and on the longest searches."""
import os
import re
import subprocess
from datetime import date, timedelta

with open("places.csv", "w") as places:
    places.write("place,underground,flux\nshop,no,1\ncellar,yes,0.1\ntunnel,yes,1e-6\n")

with open("rates.csv", "w") as rates:
    rates.write("material,isotope,half_life_days,atoms_per_kg_day\n")
    rates.writelines(f"alloy,x{n},{15 * 2**n},30\n" for n in range(8))
    rates.write("argon,Ar-39,98000,800\n")

with open("parts.csv", "w") as parts, open("stays.csv", "w") as stays:
    parts.write("part,material,limit_uBq_per_kg\n")
    stays.write("part,place,from,to\n")

    def add(part, material, limit, stay_count, now):
        parts.write(f"{part},{material},{limit}\n")
        day = date(2026, 1, 1)
        for n in range(stay_count):
            stays.write(f"{part},{('shop', 'tunnel')[n % 2]},{day},{day + timedelta(3)}\n")
            day += timedelta(3)
        stays.write(f"{part},{now},{day},\n")

    for n in range(10_000):
        add(f"p{n}", "alloy", 1 + n % 50, 20, "cellar" if n % 10 == 0 else "tunnel")
    add("restless", "alloy", 1, 200_000, "tunnel")
    add("millennia", "argon", 0.00927, 20, "tunnel")

output = subprocess.check_output([os.environ["PROGRAM"], ".", "--factor", "8"], text=True)
ready = dict(line.split()[:2] for line in output.split("\n\n")[0].splitlines()[1:])
assert len(ready) == 10_002
assert sum(day == "never" for day in ready.values()) == 1_000
assert "3668" < ready["restless"] < "3800", ready["restless"]
assert "6000" < ready["millennia"] < "7000", ready["millennia"]
assert output.endswith("would release 10,001 of 10,002 parts over the limit.\n")

# The search for a "stays under" date, past many moves and across millennia.
with open("parts.csv", "w") as parts, open("stays.csv", "w") as stays:
    parts.write("part,material,limit_uBq_per_kg,clean_at\nshuttled,alloy,200,2026-01-01\n")
    stays.write("part,place,from,to\nshuttled,cellar,2026-01-01,2036-01-01\n")
    day = date(2036, 1, 1)
    for n in range(200_000):
        stays.write(f"shuttled,{('tunnel', 'cellar')[n % 2]},{day},{day + timedelta(3)}\n")
        day += timedelta(3)
    stays.write(f"shuttled,tunnel,{day},\n")
    for n in range(1_000):
        parts.write(f"p{n},argon,0.01,2026-01-01\n")
        stays.write(f"p{n},cellar,2026-01-01,2036-01-01\np{n},tunnel,2036-01-01,\n")

output = subprocess.check_output([os.environ["PROGRAM"], ".", "--factor", "8"], text=True)
under = dict(re.findall(r"Warning: (\w+) .* It stays under from (.*)\.", output))
assert len(under) == 1_001
assert "2036" < under["shuttled"] < "2037", under["shuttled"]
assert "6000" < under["p0"] < "6100", under["p0"]

# A note adds up 200,000 trips, half of them in the shop and the rest each in a place of its own.
with open("places.csv", "a") as places, open("stays.csv", "w") as stays:
    stays.write("part,place,from,to\n")
    day = date(2026, 1, 1)
    for n in range(100_000):
        places.write(f"depot {n},no,2\n")
        stays.write(f"toured,shop,{day},{day} 12:00:01\n")
        stays.write(f"toured,depot {n},{day} 12:00:01,{day + timedelta(1)}\n")
        day += timedelta(1)
    stays.write(f"toured,tunnel,{day},\nspare,tunnel,{day},\n")

with open("parts.csv", "w") as parts:
    parts.write("part,material,limit_uBq_per_kg\ntoured,alloy,1\nspare,argon,1\n")

command = [os.environ["PROGRAM"], ".", "--factor", "8"]
output = subprocess.check_output(command, text=True, timeout=60)
assert "\nNote: toured got 33% of its x7 in shop, over 100,000 trips.\n" in output, output

# A plan has to try each departure for five years, since these limits allow all of them. The second
# route is still on a middle leg underground when the parts are needed.
with open("routes.csv", "w") as routes:
    routes.write("origin,route,place,from_hour,to_hour\n")
    routes.write("shop,road,shop,0,30\nshop,road,tunnel,30,\n")
    routes.write("shop,stored,cellar,0,100000\nshop,stored,tunnel,100000,\n")

with open("parts.csv", "w") as parts, open("stays.csv", "w") as stays:
    parts.write("part,material,limit_uBq_per_kg,needed_on\n")
    stays.write("part,place,from,to\n")
    for n in range(1_000):
        add(f"p{n}", "alloy", f"{5000 + n},2032-01-01", 10, "shop")
    add("someday", "alloy", "5000,9999-12-31", 10, "shop")
    add("millennia", "argon", "0.00927,2032-01-01", 10, "shop")

command = [os.environ["PROGRAM"], ".", "--factor", "8", "--plan", "2027-01-01"]
*_, plan, summary = subprocess.check_output(command, text=True, timeout=60).split("\n\n")
rows = [re.split(r"  +", line) for line in plan.splitlines()[1:]]
assert [row[5] for row in rows[:2000]] == ["2031-12-30", "2032-01-01"] * 1_000
assert [row[5] for row in rows[2000:]] == ["9999-12-29", "9988-08-03", "-", "-"], rows[2000:]
assert "7000" < rows[2002][3] < "9000", rows[2002]
assert summary == "The plan has 1,001 of 1,002 needed parts in time.\n"
