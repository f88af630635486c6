#!/usr/bin/env python3
"""Sends the built server its costliest requests under valgrind, which makes it some 6 times slower.

A request's limit is on CPU time, so pausing the server or sharing its cores wouldn't do.
"""
import os
import shutil
import sys
import time

sys.dont_write_bytecode = True
os.environ.setdefault("BRANCHES", "1")
from support.crowds import amid
from support.quotas import AMENDED, BRANCHES, DEEPEST, RECIPES, fill, long_id, recipe_id
from support.server import product, start, utc

if not shutil.which("valgrind"):
    with open(os.environ["SKIP_FILE"], "w") as reason:
        reason.write("valgrind isn't installed")
    sys.exit()

COSTLY = [f"{DEEPEST}/label", f"{DEEPEST}/trace"]

# The other reads that grow with the recipes or the menu.
LARGE = [
    "/branches/b0/menu",
    "/branches/b0/publication",
    "/branches/b0/fryers",
    "/recipes?limit=200",
    f"/recipes/{recipe_id(RECIPES - 1)}",
]

server = start()
try:
    staff = fill(buys_products=False)  # An unknown ingredient is a source to trace too.
    staff.call("PUT", "/products/nuts", product("peanuts"))
    server.terminate()
    server.wait()
    server = start("valgrind", "--quiet", "--tool=none")

    for path in COSTLY:
        staff.timed(path, "GET", path, None, 200)

    # Nothing is bought for that ingredient, so the server has to find it in the last recipe.
    recall = ("PUT", f"/branches/b0/substitutions/{long_id('i', 0)}", {"product": "nuts"})
    amid(staff, [("GET", path) for path in COSTLY * max(BRANCHES, 6) + LARGE * 2], "a recall", *recall)
    assert staff.dish_count("b0") == 0
    staff.timed("a publication that's all pulled", "GET", "/branches/b0/publication", None, 200)
    pulls = staff.timed("the largest page of pulls", "GET", "/pulls?limit=200", None, 200)["pulls"]
    amendment = {"publish": [entry["proposal"] for entry in pulls[:AMENDED]]}
    staff.timed("the largest amendment", "POST", "/branches/b0/amendments", amendment, 204)

    # Those dishes are back, until the nuts give way to a usual product that has fish.
    staff.call("PUT", "/products/fish", product("fish"))
    staff.call("PUT", f"/ingredients/{long_id('i', 0)}", {"product": "fish"})
    assert staff.dish_count("b0") == AMENDED
    until = time.time() + 5
    staff.call("PUT", recall[1], {"product": "nuts", "until": utc(until)})
    time.sleep(max(0, until - time.time()))
    assert staff.timed("a menu as a substitution ends", "GET", "/branches/b0/menu")["dishes"] == []
finally:
    server.kill()
