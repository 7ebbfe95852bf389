#!/usr/bin/env python3
"""Fills a claim to its quota through the built program, with the largest numbers that fit, in 50
departments that were last counted ten years ago. Then fills another with one item at 130,000
prices, and removes all but one unit of it. Then fills one with missing notes that each name every
department, and one with each other kind of record that has lines. Then covers every day of every
department with one total, and with a total for each day. Then fills one with till rolls of the
longest Turkish names. Each loss has to come back exact."""
import time

from served import ADMIN, FIRE, QUANTITY, UNIT_COST, call, days_before, fill, must, new_token, running

DEPARTMENTS = [f"D{n}" for n in range(50)]


def run():
    (_, family), (adjuster_id, adjuster) = new_token("ann"), new_token("bo")
    shop = {"shop": "Emporium", "fire": {"day": str(FIRE), "time": "23:00"}, "departments": DEPARTMENTS}
    claim = "/claims/" + must(family, "POST", "/claims", shop)["id"]
    must(ADMIN, "PUT", f"{claim}/parties/{adjuster_id}", {"side": "adjuster"})

    for department in DEPARTMENTS:
        count = {"kind": "count", "department": department, "day": days_before(3653), "lines": []}
        must(family, "POST", f"{claim}/records", count)

    lines = [
        {"department": DEPARTMENTS[n % 50], "item": f"é{n}", "quantity": QUANTITY, "unit_cost": UNIT_COST}
        for n in range(10_000)
    ]
    notes = fill(family, claim, lambda n: {
        "kind": "delivery", "supplier": "S", "number": str(n), "day": days_before(n + 1), "lines": lines,
    })
    assert notes >= 19, notes

    exclusion = {"department": "D0", "amount": 0.01, "reason": "é" * 1000}
    for _ in range(1000):
        must(adjuster, "POST", f"{claim}/exclusions", exclusion)
    assert call(adjuster, "POST", f"{claim}/exclusions", exclusion)[1]["code"] == "quota"

    started = time.monotonic()
    report = must(adjuster, "GET", f"{claim}/loss")
    print(f"the loss took {time.monotonic() - started:.2f} s")
    assert report["loss"] == {"low": 0, "high": notes * len(lines) * QUANTITY * UNIT_COST - 10}
    assert len(report["exclusions"]) == 1000 and report["missing_count"] == 50
    assert len(must(family, "GET", f"{claim}/book?department=D0")["days"]) == 3653
    assert len(must(family, "GET", f"{claim}/records")["items"]) == 50 + notes


def remove_nearly_everything():
    _, family = new_token("cy")
    shop = {"shop": "Tea Room", "fire": {"day": str(FIRE), "time": "23:00"}, "departments": ["D"]}
    claim = "/claims/" + must(family, "POST", "/claims", shop)["id"]
    for n in range(13):
        lines = [{"department": "D", "item": "T", "quantity": 1, "unit_cost": i * 13 + n} for i in range(10_000)]
        note = {"kind": "delivery", "supplier": "S", "number": str(n), "day": days_before(3653 - n)}
        must(family, "POST", f"{claim}/records", note | {"lines": lines})
        lines = [{"item": "T", "quantity": 1, "unit_cost": 0}] * (10_000 - (n == 0))
        removal = {"kind": "removal", "department": "D", "reference": "R", "day": days_before(n + 1)}
        must(family, "POST", f"{claim}/records", removal | {"lines": lines})

    started = time.monotonic()
    report = must(family, "GET", f"{claim}/loss")
    print(f"the loss after the removals took {time.monotonic() - started:.2f} s")
    assert report["loss"] == {"low": 0, "high": 129_999}, report["loss"]


def lose_every_note():
    _, family = new_token("di")
    shop = {"shop": "Arcade", "fire": {"day": str(FIRE), "time": "23:00"}, "departments": DEPARTMENTS}
    claim = "/claims/" + must(family, "POST", "/claims", shop)["id"]
    lines = [{"department": department, "up_to": 1} for department in DEPARTMENTS]
    notes = fill(family, claim, lambda n: {
        "kind": "missing_note", "supplier": "S" * 100, "number": f"{n:0100}", "day": days_before(1),
        "lines": lines,
    })

    report = must(family, "GET", f"{claim}/loss")
    assert report["loss"] == {"low": 0, "high": 50 * notes}, report["loss"]

    # Each department also lacks its count and its takings.
    assert len(report["missing"]) == 100 and report["missing_count"] == 50 * (notes + 2)


def fill_with_short_lines(kind, fields, line):
    """Short lines, each of a new item, take the most memory for their share of the quota."""
    _, family = new_token(kind)
    shop = {"shop": "Bazaar", "fire": {"day": str(FIRE), "time": "23:00"}, "departments": ["D"]}
    claim = "/claims/" + must(family, "POST", "/claims", shop)["id"]
    fill(family, claim, lambda n: {
        "kind": kind, "day": days_before(n + 1), **fields(str(n)),
        "lines": [line | {"item": f"{n * 10_000 + i:x}", "quantity": 1} for i in range(10_000)],
    })
    assert must(family, "GET", f"{claim}/loss")["loss"] == {"low": 0, "high": 0}
    assert must(family, "GET", f"{claim}/book?department=D")["stock"] == {"low": 0, "high": 0}


def bank_every_day(days_in_total):
    _, family = new_token(f"banked by {days_in_total}")
    names = [f"{n:080}" for n in range(50)]
    shop = {"shop": "Mall", "fire": {"day": str(FIRE), "time": "23:00"}, "departments": names}
    claim = "/claims/" + must(family, "POST", "/claims", shop)["id"]
    lines = [{"item": "T", "quantity": QUANTITY, "unit_cost": UNIT_COST}]
    for name in names:
        for record in [
            {"kind": "count", "day": days_before(3653), "lines": lines},
            {"kind": "takings", "day": days_before(3653), "amount": 1_000_000_000},
            {"kind": "markup", "period": "1", "percent": 0},
        ]:
            must(family, "POST", f"{claim}/records", record | {"department": name})

    totals, most = 3653 // days_in_total, 1_000_000_000
    for n in range(totals):
        must(family, "POST", f"{claim}/records", {
            "kind": "takings_total", "departments": names, "source": "S", "time": "23:00",
            "from": days_before(n + days_in_total - 1), "to": days_before(n), "amount": most, "unbanked": 1,
        })

    started = time.monotonic()
    report = must(family, "GET", f"{claim}/loss")
    print(f"the loss with {totals} totals took {time.monotonic() - started:.2f} s")
    left = 50 * QUANTITY * UNIT_COST - totals * most
    assert report["loss"] == {"low": left - totals, "high": left}, report["loss"]
    assert len(report["totals"]) == totals
    days = must(family, "GET", f"{claim}/book?department={names[0]}")["days"]
    assert [day["takings_are"] for day in days] == ["shared"] * 3653


def sell_in_turkish_capitals():
    _, family = new_token("ece")
    shop = {"shop": "Çarşı", "fire": {"day": str(FIRE), "time": "23:00"}, "departments": ["D"]}
    claim = "/claims/" + must(family, "POST", "/claims", shop)["id"]
    goods = [{"item": f"{n:ı>100}", "quantity": QUANTITY, "unit_cost": UNIT_COST} for n in range(5000)]
    sold = [{"item": f"{n:İ>100}", "quantity": 1, "amount": 1} for n in range(5000)]
    for record in [
        {"kind": "count", "day": days_before(2), "lines": goods},
        {"kind": "takings", "day": days_before(1), "amount": len(sold)},
    ]:
        must(family, "POST", f"{claim}/records", record | {"department": "D"})
    rolls = fill(family, claim, lambda n: {
        "kind": "item_sales", "department": "D", "reference": str(n), "day": days_before(1), "lines": sold,
    })

    started = time.monotonic()
    report = must(family, "GET", f"{claim}/loss")
    print(f"the loss with {rolls} Turkish rolls took {time.monotonic() - started:.2f} s")
    assert report["loss"]["high"] == len(goods) * (QUANTITY - rolls) * UNIT_COST, report["loss"]
    assert report["departments"][0]["cautions"] == ["one_takings", "below_cost", "rolls_disagree"]


with running():
    run()
    remove_nearly_everything()
    lose_every_note()
    fill_with_short_lines("count", lambda _: {"department": "D"}, {"unit_cost": 0})
    fill_with_short_lines("delivery", lambda n: {"supplier": "S", "number": n}, {"department": "D", "unit_cost": 0})
    fill_with_short_lines("removal", lambda n: {"department": "D", "reference": n}, {"unit_cost": 0})
    fill_with_short_lines("item_sales", lambda n: {"department": "D", "reference": n}, {"amount": 0})
    bank_every_day(3653)
    bank_every_day(1)
    sell_in_turkish_capitals()
