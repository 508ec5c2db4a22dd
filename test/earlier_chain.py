#!/usr/bin/env python3
"""Starts the built server on data from the last release that had no stand-ins.

In earlier_chain.zip, Ann has a $250 day that waits for Bo, and a $400 day that waits for Cy."""
from serving import name_stand_in, running_server, signed_in, unpack_data

unpack_data("earlier_chain.zip")


def stand_ins():
    return {it["name"]: it["stand_in"]["name"] for it in fay.call("chain/everyone") if it.get("stand_in")}


with running_server():
    bo, cy, di, fay = map(signed_in, ["bo", "cy", "di", "fay"])
    ids = {it["name"]: it["id"] for it in fay.call("chain/everyone")}
    assert stand_ins() == {}
    assert [it.inbox_amounts() for it in (bo, cy, di)] == [[250], [400], []]
    name_stand_in(fay, ids["bo"], ids["di"])

with running_server():
    assert stand_ins() == {"bo": "di"}
    assert [it.inbox_amounts() for it in (bo, cy, di)] == [[], [400], [250]]
    assert di.call("approvals/waiting_count") == 1
