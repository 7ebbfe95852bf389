#!/usr/bin/env python3
"""Fills a claim to its quota with salvage sales, at the highest price and with the longest labels,
through the built program. The report has to list them all, and the loss has to come back exact."""
from served import QUANTITY, UNIT_COST, days_before, fill, must, open_claim, running, timed_report

LABEL, PRICE = "𠮷" * 100, 1_000_000_000

with running():
    family, claim = open_claim([LABEL])
    lines = [{"item": f"T{n}", "quantity": QUANTITY, "unit_cost": UNIT_COST} for n in range(1000)]
    count = {"kind": "count", "department": LABEL, "day": days_before(1), "lines": lines}
    must(family, "POST", f"{claim}/records", count)

    sales = fill(family, claim, lambda n: {
        "kind": "salvage_sale", "department": LABEL, "lot": f"{n}{LABEL}"[:100], "buyer": LABEL,
        "price": PRICE, "costs": 1,
    })
    assert sales >= 12_000, sales

    report = timed_report(family, claim, f"{sales} salvage sales")
    left = len(lines) * QUANTITY * UNIT_COST - sales * (PRICE - 1)
    assert report["loss"] == {"low": 0, "high": left}, report["loss"]
    assert [lot["buyer"] for lot in report["salvage_lots"]] == [LABEL] * sales
