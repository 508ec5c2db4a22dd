#!/usr/bin/env python3
"""Enters the largest allowed report in the built server, reads it back after a restart, and pays it."""
from decimal import Decimal
from serving import RATES, date, entry, hire, running_server, signed_in

DAYS, LINES = 92, 500
LAST_DAY, LONGEST = date(DAYS - 1), "旅" * 120


def claim_largest(employee, amount):
    return employee.claim([entry(date(at % DAYS), "other", amount, LONGEST) for at in range(LINES)], LAST_DAY)


with running_server():
    admin = signed_in("admin")
    admin.call("rates/add", period={"starts": date(0), "rates": RATES})
    report_id = claim_largest(admin, 999_999.99)

with running_server():
    totals = admin.summary(report_id)["totals"]
    assert Decimal(str(totals["pending"])) == LINES * Decimal("999999.99"), totals

    # No limit covers those days, so one that passes is paid, with a warning on each of its days.
    ann, _ = hire(admin, "ann")
    report_id = claim_largest(ann, 30)
    admin.call("rates/remove", seen=admin.call("rates/list")[0])
    for step in ["start_payment", "cancel_payment", "start_payment", "mark_repaid"]:
        opened = admin.call("reports/one", id=report_id)
        assert len(opened["warnings"]) == DAYS
        admin.call(f"repayments/{step}", seen=opened["summary"])
    summary = ann.summary(report_id)
    assert (summary["status"], summary["totals"]["approved"]) == ("repaid", LINES * 30), summary

    # A stay on every night, and fares for the other lines, which wait for a manager on every day.
    admin.call("rates/add", period={"starts": date(0), "rates": RATES})
    bo, bo_id = hire(admin, "bo", limit=1_000_000)
    cy, _ = hire(admin, "cy", bo_id)
    stays = [entry(date(at), "lodging", 150, LONGEST, nights=1) for at in range(DAYS - 1)]
    fares = [entry(date(at % DAYS), "fare", 150, LONGEST) for at in range(DAYS - 1, LINES)]
    report_id = cy.claim(stays + fares, LAST_DAY)

    admin.call("rates/add", period={"starts": date(1), "rates": {**RATES, "nightly_cap": 149.99}})
    assert len(admin.call("reports/one", id=report_id)["warnings"]) == DAYS - 2
    waiting = bo.call("approvals/waiting")
    assert sum(it["day"]["totals"]["pending"] for it in waiting) == (LINES - DAYS + 1) * 150
    for it in waiting:
        bo.call("approvals/accept_rest", seen=it["which"])
    summary = cy.summary(report_id)
    assert (summary["status"], summary["totals"]["approved"]) == ("settled", LINES * 150), summary
