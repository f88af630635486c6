#!/usr/bin/env python3
"""Asks the built server its costliest questions under valgrind, which makes it some 6 times slower.

A request's limit is on CPU time, so pausing the server or sharing its cores wouldn't do.
"""
import os
import shutil
import sys
from concurrent.futures import ThreadPoolExecutor

sys.dont_write_bytecode = True
os.environ["BRANCHES"] = "1"
from largest import RECIPES, call, fill, recipe_id, start, timed

if not shutil.which("valgrind"):
    with open(os.environ["SKIP_FILE"], "w") as reason:
        reason.write("valgrind isn't installed")
    sys.exit()

DEEPEST = f"/branches/b0/recipes/{recipe_id(RECIPES - 1)}"
COSTLY = [f"{DEEPEST}/label", f"{DEEPEST}/trace"]

server = start()
try:
    fill(buys_products=False)  # An unknown ingredient is a source to trace too.
    server.terminate()
    server.wait()
    server = start("valgrind", "--quiet", "--tool=none")

    for path in COSTLY:
        timed(path, "GET", path, None, 200)
    with ThreadPoolExecutor(12) as pool:
        list(pool.map(lambda path: call("GET", path, may_be_busy=True), COSTLY * 6))
finally:
    server.kill()
