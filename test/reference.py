#!/usr/bin/env python3
"""Compares every cell that the built program prints with model.py, on random laboratories."""
import random
import re

from command import run
from model import FACTOR, day_text, expected_plan, expected_report, warning
from random_lab import SHIPPING_STARTS, lab_for_plan, lab_for_report


def check_table(text, rows):
    for line, row in zip(text.splitlines()[1:], rows, strict=True):
        assert re.split(r"  +", line) == row, f"expected {row}, but got {line}"


def check_lines(text, lines):
    for line, expected in zip(text.splitlines(), lines, strict=True):
        assert line == expected, f"expected {expected}, but got {line}"


def check_report(lab):
    dates, causes, notes, warnings, summary = run(lab.tables, "--factor", FACTOR).split("\n\n")
    reports = [(name, expected_report(part)) for name, part in lab.parts.items()]
    reports.sort(key=lambda pair: (pair[1].date_cells == ["above ground"], pair[1].date_cells[0]))

    check_table(dates, [[name, *r.date_cells] for name, r in reports])
    check_table(causes, [[name, *r.cause_cells] for name, r in reports if r.cause_cells])
    check_lines(notes, [f"Note: {name} {r.note}" for name, r in reports if r.note])
    check_lines(warnings, [f"Warning: {n} {warning(r.relapse)}" for n, r in reports if r.relapse])
    released = f"{sum(r.is_released_over_limit for _, r in reports)} of {len(reports)} parts"
    check_lines(summary, [f"The old rule would release {released} over the limit."])

    # The laboratory has several parts with each outcome.
    assert len(notes.splitlines()) >= 5
    assert all(warnings.count(words) >= 3 for words in ["It stays", "It never stays"])
    verdicts = [r.date_cells[0] for _, r in reports]
    assert all(verdicts.count(verdict) >= 3 for verdict in ["never", "above ground"])


def check_plan(lab):
    output = run(lab.tables, "--factor", FACTOR, "--plan", day_text(SHIPPING_STARTS))
    *_, table, summary = output.split("\n\n")
    plans = {name: expected_plan(p, lab.routes, SHIPPING_STARTS) for name, p in lab.parts.items()}
    needed = {name: day_text(p.needed_on) for name, p in lab.parts.items() if p.needed_on}

    check_table(table, [[name, needed.get(name, "-"), *r] for name in plans for r in plans[name]])
    in_time = sum(any(row.margin.endswith("spare") for row in rows) for rows in plans.values())
    assert summary == f"The plan has {in_time} of {len(needed)} needed parts in time.\n", summary

    # The plan has several rows with each outcome.
    assert sum(row.leave_before != "-" for rows in plans.values() for row in rows) >= 10
    assert all(table.count(words) >= 3 for words in ["no route", "never", "days late"])


def main():
    rng, forms = random.Random(1), random.Random(2)
    lab = lab_for_report(rng, forms)
    check_report(lab)
    check_plan(lab_for_plan(rng, forms, lab))


if __name__ == "__main__":
    main()
