#!/usr/bin/env python3
"""With the quotas full, recalls a product that's in every dish, amid crowds that want its memory.

It opens only three branches, unless BRANCHES says otherwise.
"""
import sys
import time

sys.dont_write_bytecode = True
from support.crowds import BLOATED_MENU, Crowd, compact, full_server, request, save_full_quotas
from support.quotas import BRANCHES, DEEPEST, MENU, SWAPS, long_id
from support.server import product

FULL_MENU = {"dishes": [dish | {"swaps": [long_id("s", s) for s in range(SWAPS)]} for dish in MENU["dishes"]]}


def recall(staff, what):
    staff.timed(f"a recall amid {what}", "PUT", "/products/p0", product("peanuts"), 204)
    assert staff.dish_count("b0") == 0


def let_gather(seconds):
    """Only a run with every branch has the time for all of this."""
    time.sleep(seconds if BRANCHES == 100 else seconds / 4)


def check_bloated_publications(staff, sender, connections, refusals):
    sent = request(sender, "PUT", "/branches/b0/publication", compact(BLOATED_MENU))
    with full_server(), Crowd([(sent, "repeatedly")] * connections) as crowd:
        let_gather(8)
        recall(staff, f"{connections} bloated publications")
    assert crowd.statuses and set(crowd.statuses) <= refusals and not crowd.was_short_of_memory, crowd.statuses


def check_valid_publications(staff):
    sent = request(staff, "PUT", "/branches/b1/publication", compact(FULL_MENU))
    with full_server(), Crowd([(sent, "once")] * 600) as crowd:
        let_gather(4)
        recall(staff, "600 publications")
        crowd.thread.join()
        assert set(crowd.statuses) <= {204, 503} and not crowd.was_short_of_memory, crowd.statuses
        staff.call("PUT", "/branches/b1/publication", FULL_MENU, 204)


def check_questions(staff):
    paths = [f"{DEEPEST}/label", f"{DEEPEST}/trace", "/pulls"] * 100
    with full_server():
        with Crowd([(request(staff, "GET", path), "once") for path in paths]):
            let_gather(2)
            recall(staff, "labels, traces and lists of pulls")
            staff.call("PUT", "/products/p0", product("peanuts", "sesame"), 204)
            staff.call("PUT", "/products/p0", product("peanuts"), 204)
        pulls = staff.call("GET", "/pulls")["pulls"]
        assert [(entry["adds"], entry["drops"]) for entry in pulls] == [(["peanuts"], ["sesame"])] * 50


staff, _, stranger = save_full_quotas()
for connections in 100, 300:
    check_bloated_publications(staff, stranger, connections, {403})
    check_bloated_publications(staff, staff, connections, {400, 503})
check_valid_publications(staff)
check_questions(staff)
