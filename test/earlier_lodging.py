#!/usr/bin/env python3
"""Starts the built server on data from the last release that had no caps.

In earlier_lodging.zip, Ann has three one-day reports. On March 2, $180 of lodging was approved at
once. On the 9th, $447 of lodging and a $40 dinner wait for Cy. The 16th is a draft with $180 of lodging."""
from pathlib import Path
from urllib.error import HTTPError
from zipfile import ZipFile
from serving import claim_taxi, running_server, signed_in

Path("data").mkdir(mode=0o700)
ZipFile(Path(__file__).with_suffix(".zip")).extractall("data")


def summary(report_id):
    return ann.call("reports/one", id=report_id)["summary"]


def outcome(report_id):
    shown = summary(report_id)
    return shown["status"], shown["totals"]["approved"], shown["totals"]["pending"]


def waiting_for(manager):
    return [it["day"]["totals"]["pending"] for it in manager.call("approvals/waiting")]


def hotel(day, amount, **more):
    return {"date": day, "expense": {"category": "lodging", "description": "Hotel", "amount": amount, **more}}


with running_server():
    ann, bo, cy, fay = map(signed_in, ["ann", "bo", "cy", "fay"])
    [period] = ann.call("rates/list")
    assert (period["rates"]["nightly_cap"], period["rates"]["fare_cap"]) == (0, 0), period

    passed, pending, draft = [it["id"] for it in ann.call("reports/mine")]
    assert (outcome(passed), outcome(pending)) == (("settled", 180, 0), ("waiting", 0, 487))
    assert (waiting_for(bo), waiting_for(cy)) == ([], [487])
    assert [row["has_warnings"] for row in fay.call("repayments/list", with_repaid=False)] == [False, False]

    ann.call("submitting/submit", seen=summary(draft))
    assert outcome(draft) == ("settled", 180, 0)

    # The saved rates' nightly cap is $0.
    trip = {**summary(draft)["trip"], "first_day": "2026-03-23", "last_day": "2026-03-24"}
    new = ann.call("reports/start", trip=trip)
    ann.attach_receipt(new, ann.call("expenses/add", id=new, entry=hotel("2026-03-23", 100, nights=1)))
    ann.call("submitting/submit", seen=summary(new))
    assert waiting_for(bo) == [100]

    # Old lodging counts against the allowance until it's given nights, even if it's corrected.
    ann.call("submitting/take_back", seen=summary(draft))
    [line] = ann.call("reports/one", id=draft)["days"][0]["lines"]
    corrected = hotel("2026-03-16", 170)
    ann.call("expenses/update", id=draft, line_id=line["id"], change={"was": hotel("2026-03-16", 180), "now": corrected})
    assert outcome(draft) == ("draft", 170, 0)

    trip = summary(draft)["trip"]
    ann.call("reports/change_trip", id=draft, change={"was": trip, "now": {**trip, "last_day": "2026-03-17"}})
    stay = hotel("2026-03-16", 170, nights=1)
    ann.call("expenses/update", id=draft, line_id=line["id"], change={"was": corrected, "now": stay})
    assert outcome(draft) == ("draft", 0, 170)

    # Old lodging still claims its day.
    try:
        claim_taxi(ann, "2026-03-02", 20)
    except HTTPError as refusal:
        assert b"already claimed 2026-03-02" in refusal.read()
    else:
        raise AssertionError("a day was claimed twice")
