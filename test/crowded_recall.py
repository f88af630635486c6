#!/usr/bin/env python3
"""With the quotas full, recalls a product that's in every dish, amid crowds that want its memory.

It opens only three branches, unless BRANCHES says otherwise.
"""
import asyncio
import json
import os
import resource
import shutil
import socket
import sys
import threading
import time
from collections import Counter
from contextlib import contextmanager

sys.dont_write_bytecode = True
import largest
from largest import BRANCHES, DISHES, MENU, RECIPES, SWAPS
from largest import call, dish_count, fill, long_id, product, recipe_id, start, timed

DEEPEST = f"/branches/b0/recipes/{recipe_id(RECIPES - 1)}"
BLOATED_MENU = {"dishes": [{"recipe": "a", "swaps": ["a"] * 130_000}]}
FULL_MENU = {"dishes": [dish | {"swaps": [long_id("s", s) for s in range(SWAPS)]} for dish in MENU["dishes"]]}

# Each connection of a crowd takes a file.
_, most_files = resource.getrlimit(resource.RLIMIT_NOFILE)
resource.setrlimit(resource.RLIMIT_NOFILE, (most_files, most_files))


def compact(body):
    return json.dumps(body, separators=(",", ":")).encode()


def request(token, method, path, body=b"", headers=""):
    headers += f"authorization: Bearer {token}\r\ncontent-type: application/json\r\ncontent-length: {len(body)}\r\n"
    return f"{method} {path} HTTP/1.1\r\nhost: localhost\r\n{headers}\r\n".encode() + body


class Crowd:
    """Sends each request on a connection of its own, and counts the answers by status.

    Each is sent "once" or "repeatedly", or else "unread", with no attempt to read its answer.
    """

    def __init__(self, requests):
        self.requests, self.statuses, self.was_short_of_memory = requests, Counter(), False
        self.is_over = threading.Event()
        self.thread = threading.Thread(target=lambda: asyncio.run(self.send_all()), daemon=True)

    def __enter__(self):
        self.thread.start()
        return self

    def __exit__(self, *_):
        self.is_over.set()
        self.thread.join()

    async def send_all(self):
        self.clients = [asyncio.create_task(self.send(*each)) for each in self.requests]
        while not self.is_over.is_set() and not all(client.done() for client in self.clients):
            await asyncio.sleep(0.1)

    async def send(self, sent, manner):
        while True:
            try:
                return await self.connect_and_send(sent, manner)
            except (OSError, EOFError):
                self.statuses["cut off"] += 1
                if manner == "once":
                    return
                await asyncio.sleep(0.1)

    async def connect_and_send(self, sent, manner):
        with socket.socket() as connection:
            connection.setblocking(False)
            if manner == "unread":  # so that the answer stays in the server, and not in the kernel
                connection.setsockopt(socket.SOL_SOCKET, socket.SO_RCVBUF, 4096)
                connection.setsockopt(socket.IPPROTO_TCP, socket.TCP_MAXSEG, 500)
            loop = asyncio.get_running_loop()
            await loop.sock_connect(connection, ("127.0.0.1", int(os.environ["PORT"])))
            while True:
                await loop.sock_sendall(connection, sent)
                if manner == "unread":
                    await asyncio.Event().wait()
                status, body = await read_answer(loop, connection)
                self.statuses[status] += 1
                self.was_short_of_memory |= status >= 500 and b"memory" in body
                if manner == "once":
                    return


async def read_answer(loop, connection):
    received = bytearray()

    async def receive():
        more = await loop.sock_recv(connection, 1 << 18)
        if not more:
            raise EOFError
        received.extend(more)

    while b"\r\n\r\n" not in received:
        await receive()
    head = bytes(received.partition(b"\r\n\r\n")[0]).lower()
    size = int(head.partition(b"content-length:")[2].partition(b"\r")[0] or 0)
    while len(received) < len(head) + 4 + size:
        await receive()
    return int(head[9:12]), received[len(head) + 4 :]


def save_full_quotas():
    """Returns the tokens of someone with every duty, of a buyer, and of someone who has only signed up."""
    server = start()
    try:
        fill()
        buyer, stranger = (call("POST", "/join", {"name": name, "password": "another long password"}) for name in ("bo", "sam"))
        call("PUT", f"/staff/{buyer['id']}", {"is_buyer": True})
    finally:
        server.kill()
        server.wait()
    os.rename("data", "full")
    return largest.token, buyer["token"], stranger["token"]


@contextmanager
def full_server():
    """Every dish is live, and free of peanuts."""
    shutil.copytree("full", "data")
    server = start()
    try:
        assert len(call("GET", "/branches/b0/menu?free_of=peanuts")["dishes"]) == DISHES
        yield server
    finally:
        server.kill()
        server.wait()
        shutil.rmtree("data")


def recall(what):
    timed(f"a recall amid {what}", "PUT", "/products/p0", product("peanuts"), 204)
    assert dish_count("b0") == 0


def let_gather(seconds):
    """Only a run with every branch has the time for all of this."""
    time.sleep(seconds if BRANCHES == 100 else seconds / 4)


def check_bloated_publications(token, connections, refusals):
    sent = request(token, "PUT", "/branches/b0/publication", compact(BLOATED_MENU))
    with full_server(), Crowd([(sent, "repeatedly")] * connections) as crowd:
        let_gather(8)
        recall(f"{connections} bloated publications")
    assert crowd.statuses and set(crowd.statuses) <= refusals and not crowd.was_short_of_memory, crowd.statuses


def check_valid_publications(manager):
    sent = request(manager, "PUT", "/branches/b1/publication", compact(FULL_MENU))
    with full_server(), Crowd([(sent, "once")] * 600) as crowd:
        let_gather(4)
        recall("600 publications")
        crowd.thread.join()
        assert set(crowd.statuses) <= {204, 503} and not crowd.was_short_of_memory, crowd.statuses
        call("PUT", "/branches/b1/publication", FULL_MENU, 204)


def check_questions(staff):
    paths = [f"{DEEPEST}/label", f"{DEEPEST}/trace", "/pulls"] * 100
    with full_server():
        with Crowd([(request(staff, "GET", path), "once") for path in paths]):
            let_gather(2)
            recall("labels, traces and lists of pulls")
            call("PUT", "/products/p0", product("peanuts", "sesame"), 204)
            call("PUT", "/products/p0", product("peanuts"), 204)
        pulls = call("GET", "/pulls")["pulls"]
        assert [(entry["adds"], entry["drops"]) for entry in pulls] == [(["peanuts"], ["sesame"])] * 50


if __name__ == "__main__":
    staff, _, stranger = save_full_quotas()
    for connections in 100, 300:
        check_bloated_publications(stranger, connections, {403})
        check_bloated_publications(staff, connections, {400, 503})
    check_valid_publications(staff)
    check_questions(staff)
