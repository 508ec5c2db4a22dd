#!/usr/bin/env python3
"""Starts the built server on data from the last release in which a stay claimed its first day.

In earlier_stays.zip, Ann has two reports that each have only a stay of two nights. $280 from
March 12 was approved at once, and $320 from the 19th waits for Cy."""
from serving import entry, outcome, running_server, signed_in, unpack_data

unpack_data("earlier_stays.zip")


def outcomes():
    return [outcome(it) for it in ann.call("reports/mine")]


with running_server():
    ann = signed_in("ann")
    saved = [("settled", 280, 0), ("waiting", 0, 320)]
    assert outcomes() == saved
    for day in ["2026-03-12", "2026-03-19"]:
        ann.claim([entry(day, "transport", 20)])

with running_server():
    assert outcomes() == saved + [("settled", 20, 0)] * 2
