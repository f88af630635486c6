#!/usr/bin/env python3
"""With the quotas full, ends every substitution at one moment, amid a crowd of readers.

That pulls every dish. It opens only three branches, unless BRANCHES says otherwise.
"""
import sys
import time
from concurrent.futures import ThreadPoolExecutor

sys.dont_write_bytecode = True
from support.crowds import CROWD
from support.quotas import BRANCHES, DISHES, INGREDIENTS, SUBSTITUTIONS, fill, long_id
from support.server import product, reconnect, start, utc


def end_all_at(staff, until):
    staff.put_all("substitutions with an end", [
        (f"/branches/b{b}/substitutions/{long_id('i', 1 + i)}", {"product": f"p{INGREDIENTS + i}", "until": until})
        for b in range(BRANCHES) for i in range(SUBSTITUTIONS)
    ])


def check_endings(staff):
    began = time.monotonic()
    end_all_at(staff, utc(time.time() + 86_400))
    seconds_to_save = time.monotonic() - began

    allergens = "celery crustaceans fish gluten lupin molluscs mustard sesame soya sulphites tree_nuts".split()
    staff.put_all("usual products that nobody buys yet", [
        (f"/products/p{1 + i}", product(allergens[i % len(allergens)])) for i in range(SUBSTITUTIONS)
    ])
    until = int(time.time() + 2 * seconds_to_save + 5)
    end_all_at(staff, utc(until))
    reconnect()
    assert staff.dish_count("b0") == DISHES

    while time.time() < until:
        time.sleep(0.01)
    reconnect()
    with ThreadPoolExecutor(4 * CROWD) as pool:
        counts = [pool.submit(staff.dish_count, f"b{d % BRANCHES}") for d in range(3 * CROWD)]
        page = pool.submit(staff.call, "GET", "/pulls?limit=200")
        staff.timed("a change as they all end", "DELETE", f"/products/p{INGREDIENTS}")
        assert all(count.result() == 0 for count in counts)
        print(f"menus as they all end: {time.time() - until:.3f} s", flush=True)
        cause = {"kind": "substitution", "id": min(long_id("i", 1 + i) for i in range(SUBSTITUTIONS))}
        pulls = [entry["dish"]["pulled"] for entry in page.result()["pulls"]]
        assert [(pull["at"], pull["cause"]) for pull in pulls] == [(utc(until), cause)] * 200


server = start()
try:
    check_endings(fill())
finally:
    server.kill()
