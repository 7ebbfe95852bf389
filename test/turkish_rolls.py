#!/usr/bin/env python3
"""Fills a claim to its quota with till rolls of the longest Turkish names, through the built program.
The high figure has to come back exact, with both cautions about rolls."""
from served import QUANTITY, UNIT_COST, days_before, fill, must, open_claim, running, timed_report


def sell_in_turkish_capitals():
    family, claim = open_claim(["D"], shop="Çarşı")
    goods = [{"item": f"{n:ı>100}", "quantity": QUANTITY, "unit_cost": UNIT_COST} for n in range(5000)]
    sold = [{"item": f"{n:İ>100}", "quantity": 1, "amount": 1} for n in range(5000)]
    for record in [
        {"kind": "count", "day": days_before(2), "lines": goods},
        {"kind": "takings", "day": days_before(1), "amount": len(sold)},
    ]:
        must(family, "POST", f"{claim}/records", record | {"department": "D"})
    rolls = fill(family, claim, lambda n: {
        "kind": "item_sales", "department": "D", "reference": str(n), "day": days_before(1), "lines": sold,
    })

    report = timed_report(family, claim, f"{rolls} Turkish rolls")
    assert report["loss"]["high"] == len(goods) * (QUANTITY - rolls) * UNIT_COST, report["loss"]
    assert report["departments"][0]["cautions"] == ["one_takings", "below_cost", "rolls_disagree"]


with running():
    sell_in_turkish_capitals()
