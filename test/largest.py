#!/usr/bin/env python3
"""Fills a claim to its quota through the built program, with the largest numbers that fit, in 50
departments that were last counted ten years ago. Then fills another with one item at 130,000
prices, and removes all but one unit of it. Then fills one with missing notes that each name every
department, and one with each other kind of record that has lines. Each loss has to come back exact."""
from served import (
    ADMIN, QUANTITY, UNIT_COST, call, days_before, fill, must, new_token, open_claim, running, timed_report,
)

DEPARTMENTS = [f"D{n}" for n in range(50)]


def fill_with_largest_numbers():
    family, claim = open_claim(DEPARTMENTS)
    adjuster_id, adjuster = new_token("bo")
    must(ADMIN, "PUT", f"{claim}/parties/{adjuster_id}", {"side": "adjuster"})

    for department in DEPARTMENTS:
        count = {"kind": "count", "department": department, "day": days_before(3653), "lines": []}
        must(family, "POST", f"{claim}/records", count)

    lines = [
        {"department": DEPARTMENTS[n % 50], "item": f"é{n}", "quantity": QUANTITY, "unit_cost": UNIT_COST}
        for n in range(10_000)
    ]
    notes = fill(family, claim, lambda n: {
        "kind": "delivery", "supplier": "S", "number": str(n), "day": days_before(n + 1), "lines": lines,
    })
    assert notes >= 19, notes

    exclusion = {"department": "D0", "amount": 0.01, "reason": "é" * 1000}
    for _ in range(1000):
        must(adjuster, "POST", f"{claim}/exclusions", exclusion)
    assert call(adjuster, "POST", f"{claim}/exclusions", exclusion)[1]["code"] == "quota"

    report = timed_report(adjuster, claim, "the largest numbers")
    assert report["loss"] == {"low": 0, "high": notes * len(lines) * QUANTITY * UNIT_COST - 10}
    assert len(report["exclusions"]) == 1000 and report["missing_count"] == 50
    assert len(must(family, "GET", f"{claim}/book?department=D0")["days"]) == 3653
    assert len(must(family, "GET", f"{claim}/records")["items"]) == 50 + notes


def remove_nearly_everything():
    family, claim = open_claim(["D"])
    for n in range(13):
        lines = [{"department": "D", "item": "T", "quantity": 1, "unit_cost": i * 13 + n} for i in range(10_000)]
        note = {"kind": "delivery", "supplier": "S", "number": str(n), "day": days_before(3653 - n)}
        must(family, "POST", f"{claim}/records", note | {"lines": lines})
        lines = [{"item": "T", "quantity": 1, "unit_cost": 0}] * (10_000 - (n == 0))
        removal = {"kind": "removal", "department": "D", "reference": "R", "day": days_before(n + 1)}
        must(family, "POST", f"{claim}/records", removal | {"lines": lines})

    report = timed_report(family, claim, "nearly everything removed")
    assert report["loss"] == {"low": 0, "high": 129_999}, report["loss"]


def lose_every_note():
    family, claim = open_claim(DEPARTMENTS)
    lines = [{"department": department, "up_to": 1} for department in DEPARTMENTS]
    notes = fill(family, claim, lambda n: {
        "kind": "missing_note", "supplier": "S" * 100, "number": f"{n:0100}", "day": days_before(1),
        "lines": lines,
    })

    report = must(family, "GET", f"{claim}/loss")
    assert report["loss"] == {"low": 0, "high": 50 * notes}, report["loss"]

    # Each department also lacks its count and its takings.
    assert len(report["missing"]) == 100 and report["missing_count"] == 50 * (notes + 2)


def fill_with_short_lines(kind, fields, line):
    """Short lines, each of a new item, take the most memory for their share of the quota."""
    family, claim = open_claim(["D"])
    fill(family, claim, lambda n: {
        "kind": kind, "day": days_before(n + 1), **fields(str(n)),
        "lines": [line | {"item": f"{n * 10_000 + i:x}", "quantity": 1} for i in range(10_000)],
    })
    assert must(family, "GET", f"{claim}/loss")["loss"] == {"low": 0, "high": 0}
    assert must(family, "GET", f"{claim}/book?department=D")["stock"] == {"low": 0, "high": 0}


with running():
    fill_with_largest_numbers()
    remove_nearly_everything()
    lose_every_note()
    fill_with_short_lines("count", lambda _: {"department": "D"}, {"unit_cost": 0})
    fill_with_short_lines("delivery", lambda n: {"supplier": "S", "number": n}, {"department": "D", "unit_cost": 0})
    fill_with_short_lines("removal", lambda n: {"department": "D", "reference": n}, {"unit_cost": 0})
    fill_with_short_lines("item_sales", lambda n: {"department": "D", "reference": n}, {"amount": 0})
