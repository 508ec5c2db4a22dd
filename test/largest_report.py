#!/usr/bin/env python3
"""Enters the largest allowed report in the built server, reads it back after a restart, and pays it."""
from decimal import Decimal
from serving import RATES, date, hire, running_server, signed_in

DAYS, LINES = 92, 500
TRIP = {"purpose": "Tour", "destination": "Asia", "first_day": date(0), "last_day": date(DAYS - 1)}


def submit_largest(call, amount):
    report_id = call("reports/start", trip=TRIP)
    expense = {"category": "other", "description": "旅" * 120, "amount": amount}
    for line in range(LINES):
        call("expenses/add", id=report_id, entry={"date": date(line % DAYS), "expense": expense})
    call("submitting/submit", seen=call("reports/one", id=report_id)["summary"])
    return report_id


with running_server():
    call = signed_in("admin").call
    call("rates/add", period={"starts": date(0), "rates": RATES})
    report_id = submit_largest(call, 999_999.99)

with running_server():
    totals = call("reports/one", id=report_id)["summary"]["totals"]
    assert Decimal(str(totals["pending"])) == LINES * Decimal("999999.99"), totals

    # No limit covers those days, so one that passes is paid, with a warning on each of its days.
    ann, _ = hire(signed_in("admin"), "ann")
    report_id = submit_largest(ann.call, 30)
    call("rates/remove", seen=call("rates/list")[0])
    for step in ["start_payment", "cancel_payment", "start_payment", "mark_repaid"]:
        opened = call("reports/one", id=report_id)
        assert len(opened["warnings"]) == DAYS
        call(f"repayments/{step}", seen=opened["summary"])
    summary = ann.call("reports/one", id=report_id)["summary"]
    assert (summary["status"], summary["totals"]["approved"]) == ("repaid", LINES * 30), summary

    # A stay on every night, and fares for the other lines, which wait for a manager on every day.
    call("rates/add", period={"starts": date(0), "rates": RATES})
    bo, bo_id = hire(signed_in("admin"), "bo", limit=1_000_000)
    cy, _ = hire(signed_in("admin"), "cy", bo_id)
    report_id = cy.call("reports/start", trip=TRIP)
    for line in range(LINES):
        kind = {"category": "lodging", "nights": 1} if line < DAYS - 1 else {"category": "fare"}
        entry = {"date": date(line % DAYS), "expense": {"description": "旅" * 120, "amount": 150, **kind}}
        cy.attach_receipt(report_id, cy.call("expenses/add", id=report_id, entry=entry))
    cy.call("submitting/submit", seen=cy.call("reports/one", id=report_id)["summary"])

    call("rates/add", period={"starts": date(1), "rates": {**RATES, "nightly_cap": 149.99}})
    assert len(call("reports/one", id=report_id)["warnings"]) == DAYS - 2
    waiting = bo.call("approvals/waiting")
    assert sum(it["day"]["totals"]["pending"] for it in waiting) == (LINES - DAYS + 1) * 150
    for it in waiting:
        bo.call("approvals/accept_rest", seen=it["which"])
    summary = cy.call("reports/one", id=report_id)["summary"]
    assert (summary["status"], summary["totals"]["approved"]) == ("settled", LINES * 150), summary
