#!/usr/bin/env python3
"""Covers ten years of 50 departments through the built program, with one total, and then with a
total for each day. Each loss has to come back exact."""
from served import QUANTITY, UNIT_COST, days_before, must, open_claim, running, timed_report


def bank_every_day(days_in_total):
    names = [f"{n:080}" for n in range(50)]
    family, claim = open_claim(names)
    lines = [{"item": "T", "quantity": QUANTITY, "unit_cost": UNIT_COST}]
    for name in names:
        for record in [
            {"kind": "count", "day": days_before(3653), "lines": lines},
            {"kind": "takings", "day": days_before(3653), "amount": 1_000_000_000},
            {"kind": "markup", "period": "1", "percent": 0},
        ]:
            must(family, "POST", f"{claim}/records", record | {"department": name})

    totals, most = 3653 // days_in_total, 1_000_000_000
    for n in range(totals):
        must(family, "POST", f"{claim}/records", {
            "kind": "takings_total", "departments": names, "source": "S", "time": "23:00",
            "from": days_before(n + days_in_total - 1), "to": days_before(n), "amount": most, "unbanked": 1,
        })

    report = timed_report(family, claim, f"{totals} totals")
    left = 50 * QUANTITY * UNIT_COST - totals * most
    assert report["loss"] == {"low": left - totals, "high": left}, report["loss"]
    assert len(report["totals"]) == totals
    days = must(family, "GET", f"{claim}/book?department={names[0]}")["days"]
    assert [day["takings_are"] for day in days] == ["shared"] * 3653


with running():
    bank_every_day(3653)
    bank_every_day(1)
