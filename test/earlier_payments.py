#!/usr/bin/env python3
"""Starts the built server on data from the last release in which a payment had no start.

In earlier_payments.zip, Fay has repaid her own $90, and Ann's $150 is decided."""
from urllib.error import HTTPError
from serving import running_server, signed_in, unpack_data

unpack_data("earlier_payments.zip")

with running_server():
    fay = signed_in("fay")
    rows = fay.call("repayments/list", with_repaid=True)
    anns, fays = [row["summary"] for row in rows]
    assert (fays["employee"], fays["status"], fays["totals"]["approved"]) == ("fay", "repaid", 90), fays
    assert (anns["employee"], anns["status"], anns["totals"]["approved"]) == ("ann", "settled", 150), anns
    assert [row["offer"] for row in rows] == ["start", "no_step"], rows

    try:
        fay.call("repayments/mark_repaid", seen=anns)
        raise AssertionError("it was repaid without being started")
    except HTTPError as refusal:
        assert b"hasn't been started" in refusal.read()

    fay.call("repayments/start_payment", seen=anns)
    fay.call("repayments/mark_repaid", seen=fay.summary(anns["id"]))
    assert fay.call("repayments/list", with_repaid=False) == []
