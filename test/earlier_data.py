#!/usr/bin/env python3
"""Starts the built server on data from the last release in which a payment had no start.

In earlier_data.zip, Fay has repaid her own $90, and Ann's $150 is decided."""
from pathlib import Path
from urllib.error import HTTPError
from zipfile import ZipFile
from serving import running_server, signed_in

Path("data").mkdir(mode=0o700)
ZipFile(Path(__file__).with_suffix(".zip")).extractall("data")

with running_server():
    fay = signed_in("fay")
    rows = fay.call("repayments/list", with_repaid=True)
    anns, fays = [row["summary"] for row in rows]
    assert (fays["employee"], fays["status"], fays["totals"]["approved"]) == ("fay", "repaid", 90), fays
    assert (anns["employee"], anns["status"], anns["totals"]["approved"]) == ("ann", "settled", 150), anns
    assert [row["offer"] for row in rows] == ["start", "no_step"], rows

    try:
        fay.call("repayments/mark_repaid", seen=anns)
        raise AssertionError("it was repaid without being started")
    except HTTPError as refusal:
        assert b"hasn't been started" in refusal.read()

    fay.call("repayments/start_payment", seen=anns)
    fay.call("repayments/mark_repaid", seen=fay.call("reports/one", id=anns["id"])["summary"])
    assert fay.call("repayments/list", with_repaid=False) == []
