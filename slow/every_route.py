#!/usr/bin/env python3
"""With every quota full, crowds each route in turn, and then all at once, and recalls a product.

The recall has to succeed, and the server must never come near to refusing anyone for want of memory.
It finds the routes in the source. It takes about ten minutes.
Usage: slow/every_route.py PROGRAM
"""
import os
import re
import sys
import tempfile
import time
from pathlib import Path

PROJECT = Path(__file__).resolve().parent.parent
os.environ |= {"BRANCHES": "100", "PROGRAM": os.path.realpath(sys.argv[1]), "PORT": os.environ.get("PORT", "18080")}
sys.dont_write_bytecode = True
sys.path.insert(0, str(PROJECT / "test"))
from support.crowds import BLOATED_MENU, Crowd, compact, full_server, request, save_full_quotas
from support.quotas import RECIPES, long_id, recipe, recipe_id
from support.server import product, reconnect

# Once three quarters of its 1 GB are in use, the server stops the requests that need more.
MOST_MB = 768

IDS = {
    ":branch": "b1",
    ":recipe": recipe_id(RECIPES - 1),
    ":product": "p19999",
    ":ingredient": long_id("i", 4),
    ":fryer": "f0",
    ":member": "nobody",
}

# Each is as costly to hold as its route allows, and is padded to that route's limit.
LOGIN = {"name": "nobody", "password": "p" * 4000}
BODIES = {
    "POST /join": LOGIN,
    "POST /login": LOGIN,
    "POST /logout": {},
    "PUT /branches/:branch": {"name": "b" * 200},
    "PUT /staff/:member": {"manages": ["a"] * 16_000},
    "PUT /products/:product": product(*["soya"] * 9_000),
    "PUT /ingredients/:ingredient": {"product": "p4"},
    "PUT /branches/:branch/substitutions/:ingredient": {"product": "p4", "until": "9" * 60_000},
    "PUT /recipes/:recipe": recipe(RECIPES - 1),
    "PUT /branches/:branch/fryers/:fryer": {"oil": "a", "recipes": ["a"] * 16_000},
    "PUT /branches/:branch/publication": BLOATED_MENU,
    "POST /branches/:branch/amendments": {"remove": ["a"] * 260_000},
}
LIMITS = {"PUT /branches/:branch/publication": 512 << 10, "POST /branches/:branch/amendments": 1 << 20}

# These end a token, so they're only sent with one that nothing else needs.
LEAVING = {"POST /logout", "DELETE /me"}


def routes():
    source = "".join(path.read_text() for path in sorted(PROJECT.glob("src/**/*.stet")))
    return re.findall(r'"((?:GET|PUT|POST|PATCH|DELETE) /[^"]*)"', source)


def crowd_on(route, client):
    """Some keep asking, some never read the answer, and some never finish the request."""
    method, path = re.sub(r":\w+", lambda name: IDS[name[0]], route).split()
    body = b"" if method == "GET" else compact({} if method == "DELETE" else BODIES[route]).ljust(LIMITS.get(route, 1 << 16))
    sent = request(client, method, path, body, headers=f"x-padding: {'x' * 31_000}\r\n")
    return [(sent, "repeatedly"), (sent, "unread"), (sent[:-1], "unread")] * 1000


def peak_mb(server):
    return int(re.search(r"VmHWM:\s*(\d+)", Path(f"/proc/{server.pid}/status").read_text())[1]) >> 10


def check_recall_amid(buyer, what, requests):
    with full_server() as server:
        with Crowd(requests) as crowd:
            time.sleep(5)
            reconnect()
            buyer.timed(f"a recall amid {what}", "PUT", "/products/p0", product("peanuts"), 204)
        reconnect()
        assert buyer.dish_count("b0") == 0
        print(f"  at most {peak_mb(server)} MB, with {dict(crowd.statuses)}", flush=True)
        assert peak_mb(server) < MOST_MB and not crowd.was_short_of_memory and 500 not in crowd.statuses


with tempfile.TemporaryDirectory() as folder:
    os.chdir(folder)
    # The recall is a buyer's own. A full server turns away those who have the most requests waiting.
    staff, buyer, stranger = save_full_quotas()
    everyone = []
    for route in routes():
        by_stranger = crowd_on(route, stranger)
        if route in LEAVING:
            check_recall_amid(buyer, route, by_stranger * 2)
            continue
        by_staff = crowd_on(route, staff)
        check_recall_amid(buyer, route, by_staff + by_stranger)
        everyone += by_staff[:150] + by_stranger[:60]
    check_recall_amid(buyer, "every route", everyone)
