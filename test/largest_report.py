#!/usr/bin/env python3
"""Enters the largest allowed report in the built server, reads it back after a restart, and pays it."""
from decimal import Decimal
from serving import RATES, date, hire, running_server, signed_in

DAYS, LINES = 92, 500


def submit_largest(call, amount):
    trip = {"purpose": "Tour", "destination": "Asia", "first_day": date(0), "last_day": date(DAYS - 1)}
    report_id = call("reports/start", trip=trip)
    expense = {"category": "other", "description": "旅" * 120, "amount": amount}
    for line in range(LINES):
        call("expenses/add", id=report_id, entry={"date": date(line % DAYS), "expense": expense})
    call("submitting/submit", seen=call("reports/one", id=report_id)["summary"])
    return report_id


with running_server():
    call = signed_in("admin").call
    call("rates/add", period={"starts": date(0), "rates": RATES})
    report_id = submit_largest(call, 999_999.99)

with running_server():
    totals = call("reports/one", id=report_id)["summary"]["totals"]
    assert Decimal(str(totals["pending"])) == LINES * Decimal("999999.99"), totals

    # No limit covers those days, so one that passes is paid, with a warning on each of its days.
    ann, _ = hire(signed_in("admin"), "ann")
    report_id = submit_largest(ann.call, 30)
    call("rates/remove", seen=call("rates/list")[0])
    for step in ["start_payment", "cancel_payment", "start_payment", "mark_repaid"]:
        opened = call("reports/one", id=report_id)
        assert len(opened["warnings"]) == DAYS
        call(f"repayments/{step}", seen=opened["summary"])
    summary = ann.call("reports/one", id=report_id)["summary"]
    assert (summary["status"], summary["totals"]["approved"]) == ("repaid", LINES * 30), summary
