#!/usr/bin/env python3
"""Covers ten years of 50 departments through the built program, with one total, and then with a
total for each day. Each loss has to come back exact."""
import time

from served import FIRE, QUANTITY, UNIT_COST, days_before, must, new_token, running


def bank_every_day(days_in_total):
    _, family = new_token(f"banked by {days_in_total}")
    names = [f"{n:080}" for n in range(50)]
    shop = {"shop": "Mall", "fire": {"day": str(FIRE), "time": "23:00"}, "departments": names}
    claim = "/claims/" + must(family, "POST", "/claims", shop)["id"]
    lines = [{"item": "T", "quantity": QUANTITY, "unit_cost": UNIT_COST}]
    for name in names:
        for record in [
            {"kind": "count", "day": days_before(3653), "lines": lines},
            {"kind": "takings", "day": days_before(3653), "amount": 1_000_000_000},
            {"kind": "markup", "period": "1", "percent": 0},
        ]:
            must(family, "POST", f"{claim}/records", record | {"department": name})

    totals, most = 3653 // days_in_total, 1_000_000_000
    for n in range(totals):
        must(family, "POST", f"{claim}/records", {
            "kind": "takings_total", "departments": names, "source": "S", "time": "23:00",
            "from": days_before(n + days_in_total - 1), "to": days_before(n), "amount": most, "unbanked": 1,
        })

    started = time.monotonic()
    report = must(family, "GET", f"{claim}/loss")
    print(f"the loss with {totals} totals took {time.monotonic() - started:.2f} s")
    left = 50 * QUANTITY * UNIT_COST - totals * most
    assert report["loss"] == {"low": left - totals, "high": left}, report["loss"]
    assert len(report["totals"]) == totals
    days = must(family, "GET", f"{claim}/book?department={names[0]}")["days"]
    assert [day["takings_are"] for day in days] == ["shared"] * 3653


with running():
    bank_every_day(3653)
    bank_every_day(1)
