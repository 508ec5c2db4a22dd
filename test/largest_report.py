#!/usr/bin/env python3
"""Enters the largest allowed report in the built server, and reads it back after a restart."""
from decimal import Decimal
from serving import RATES, date, running_server, signed_in

DAYS, LINES = 92, 500

with running_server():
    call = signed_in("admin").call
    call("rates/add", period={"starts": date(0), "rates": RATES})
    trip = {"purpose": "Tour", "destination": "Asia", "first_day": date(0), "last_day": date(DAYS - 1)}
    report_id = call("reports/start", trip=trip)
    expense = {"category": "other", "description": "旅" * 120, "amount": 999_999.99}
    for line in range(LINES):
        call("expenses/add", id=report_id, entry={"date": date(line % DAYS), "expense": expense})
    call("submitting/submit", seen=call("reports/one", id=report_id)["summary"])

with running_server():
    totals = call("reports/one", id=report_id)["summary"]["totals"]
    assert Decimal(str(totals["pending"])) == LINES * Decimal("999999.99"), totals
