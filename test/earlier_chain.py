#!/usr/bin/env python3
"""Starts the built server on data from the last release that had no stand-ins.

In earlier_chain.zip, Ann has a $250 day that waits for Bo, and a $400 day that waits for Cy."""
from pathlib import Path
from zipfile import ZipFile
from serving import name_stand_in, running_server, signed_in

Path("data").mkdir(mode=0o700)
ZipFile(Path(__file__).with_suffix(".zip")).extractall("data")


def stand_ins():
    return {it["name"]: it["stand_in"]["name"] for it in fay.call("chain/everyone") if it.get("stand_in")}


def waiting_for(*readers):
    return [[it["day"]["totals"]["pending"] for it in reader.call("approvals/waiting")] for reader in readers]


with running_server():
    bo, cy, di, fay = map(signed_in, ["bo", "cy", "di", "fay"])
    ids = {it["name"]: it["id"] for it in fay.call("chain/everyone")}
    assert stand_ins() == {}
    assert waiting_for(bo, cy, di) == [[250], [400], []]
    name_stand_in(fay, ids["bo"], ids["di"])

with running_server():
    assert stand_ins() == {"bo": "di"}
    assert waiting_for(bo, cy, di) == [[], [400], [250]]
    assert di.call("approvals/waiting_count") == 1
