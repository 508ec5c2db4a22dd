#!/usr/bin/env python3
"""Starts the built server on data from the last release that had no caps.

In earlier_lodging.zip, Ann has three one-day reports. On March 2, $180 of lodging was approved at
once. On the 9th, $447 of lodging and a $40 dinner wait for Cy. The 16th is a draft with $180 of lodging."""
from urllib.error import HTTPError
from serving import entry, outcome, running_server, signed_in, unpack_data

unpack_data("earlier_lodging.zip")


def hotel(day, amount, **more):
    return entry(day, "lodging", amount, "Hotel", **more)


with running_server():
    ann, bo, cy, fay = map(signed_in, ["ann", "bo", "cy", "fay"])
    [period] = ann.call("rates/list")
    assert (period["rates"]["nightly_cap"], period["rates"]["fare_cap"]) == (0, 0), period

    passed, pending, draft = [it["id"] for it in ann.call("reports/mine")]
    assert outcome(ann.summary(passed)) == ("settled", 180, 0)
    assert outcome(ann.summary(pending)) == ("waiting", 0, 487)
    assert (bo.inbox_amounts(), cy.inbox_amounts()) == ([], [487])
    assert [row["has_warnings"] for row in fay.call("repayments/list", with_repaid=False)] == [False, False]

    ann.submit(draft)
    assert outcome(ann.summary(draft)) == ("settled", 180, 0)

    # The saved rates' nightly cap is $0.
    ann.claim([hotel("2026-03-23", 100, nights=1)], last_day="2026-03-24")
    assert bo.inbox_amounts() == [100]

    # Old lodging counts against the allowance until it's given nights, even if it's corrected.
    ann.call("submitting/take_back", seen=ann.summary(draft))
    [line] = ann.call("reports/one", id=draft)["days"][0]["lines"]
    corrected = hotel("2026-03-16", 170)
    ann.call("expenses/update", id=draft, line_id=line["id"], change={"was": hotel("2026-03-16", 180), "now": corrected})
    assert outcome(ann.summary(draft)) == ("draft", 170, 0)

    trip = ann.summary(draft)["trip"]
    ann.call("reports/change_trip", id=draft, change={"was": trip, "now": {**trip, "last_day": "2026-03-17"}})
    stay = hotel("2026-03-16", 170, nights=1)
    ann.call("expenses/update", id=draft, line_id=line["id"], change={"was": corrected, "now": stay})
    assert outcome(ann.summary(draft)) == ("draft", 0, 170)

    # Old lodging still claims its day.
    try:
        ann.claim([entry("2026-03-02", "transport", 20)])
    except HTTPError as refusal:
        assert b"already claimed 2026-03-02" in refusal.read()
    else:
        raise AssertionError("a day was claimed twice")
