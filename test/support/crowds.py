"""Crowds of requests that compete with a recall, and a full server to send them to."""
import asyncio
import json
import os
import resource
import shutil
import socket
import threading
from collections import Counter
from concurrent.futures import FIRST_COMPLETED, ThreadPoolExecutor, wait
from contextlib import contextmanager

from .quotas import DISHES, fill
from .server import Client, sign_up, start

CROWD = 16
BLOATED_MENU = {"dishes": [{"recipe": "a", "swaps": ["a"] * 130_000}]}

# Each connection of a crowd takes a file.
_, most_files = resource.getrlimit(resource.RLIMIT_NOFILE)
resource.setrlimit(resource.RLIMIT_NOFILE, (most_files, most_files))


def amid(client, crowd, what, *request):
    """Sends the request while the whole crowd waits, and returns how many of them finish first."""
    with ThreadPoolExecutor(len(crowd)) as pool:
        sent = [pool.submit(client.call, *other, may_be_busy=True) for other in crowd]
        wait(sent, return_when=FIRST_COMPLETED)
        earlier = sum(other.done() for other in sent)
        client.timed(what, *request)
        ahead = sum(other.done() for other in sent) - earlier
    for other in sent:
        other.result()
    return ahead


def compact(body):
    return json.dumps(body, separators=(",", ":")).encode()


def request(client, method, path, body=b"", headers=""):
    headers += f"authorization: Bearer {client.token}\r\ncontent-type: application/json\r\ncontent-length: {len(body)}\r\n"
    return f"{method} {path} HTTP/1.1\r\nhost: localhost\r\n{headers}\r\n".encode() + body


class Crowd:
    """Sends each request on a connection of its own, and counts the answers by status.

    Each is sent "once" or "repeatedly", or else "unread", with no attempt to read its answer.
    """

    def __init__(self, requests):
        self.requests, self.statuses, self.was_short_of_memory = requests, Counter(), False
        self.is_over = threading.Event()
        self.thread = threading.Thread(target=lambda: asyncio.run(self.send_all()), daemon=True)

    def __enter__(self):
        self.thread.start()
        return self

    def __exit__(self, *_):
        self.is_over.set()
        self.thread.join()

    async def send_all(self):
        self.clients = [asyncio.create_task(self.send(*each)) for each in self.requests]
        while not self.is_over.is_set() and not all(client.done() for client in self.clients):
            await asyncio.sleep(0.1)

    async def send(self, sent, manner):
        while True:
            try:
                return await self.connect_and_send(sent, manner)
            except (OSError, EOFError):
                self.statuses["cut off"] += 1
                if manner == "once":
                    return
                await asyncio.sleep(0.1)

    async def connect_and_send(self, sent, manner):
        with socket.socket() as connection:
            connection.setblocking(False)
            if manner == "unread":  # so that the answer stays in the server, and not in the kernel
                connection.setsockopt(socket.SOL_SOCKET, socket.SO_RCVBUF, 4096)
                connection.setsockopt(socket.IPPROTO_TCP, socket.TCP_MAXSEG, 500)
            loop = asyncio.get_running_loop()
            await loop.sock_connect(connection, ("127.0.0.1", int(os.environ["PORT"])))
            while True:
                await loop.sock_sendall(connection, sent)
                if manner == "unread":
                    await asyncio.Event().wait()
                status, body = await read_answer(loop, connection)
                self.statuses[status] += 1
                self.was_short_of_memory |= status >= 500 and b"memory" in body
                if manner == "once":
                    return


async def read_answer(loop, connection):
    received = bytearray()

    async def receive():
        more = await loop.sock_recv(connection, 1 << 18)
        if not more:
            raise EOFError
        received.extend(more)

    while b"\r\n\r\n" not in received:
        await receive()
    head = bytes(received.partition(b"\r\n\r\n")[0]).lower()
    size = int(head.partition(b"content-length:")[2].partition(b"\r")[0] or 0)
    while len(received) < len(head) + 4 + size:
        await receive()
    return int(head[9:12]), received[len(head) + 4 :]


def save_full_quotas():
    """Returns someone with every duty, a buyer, and someone who has only signed up."""
    server = start()
    try:
        staff, buyer, stranger = fill(), sign_up("bo"), sign_up("sam")
        staff.put(f"/staff/{buyer.id}", {"is_buyer": True})
    finally:
        server.kill()
        server.wait()
    os.rename("data", "full")
    return staff, buyer, stranger


@contextmanager
def full_server():
    """Every dish is live, and free of peanuts."""
    shutil.copytree("full", "data")
    server = start()
    try:
        assert len(Client().call("GET", "/branches/b0/menu?free_of=peanuts")["dishes"]) == DISHES
        yield server
    finally:
        server.kill()
        server.wait()
        shutil.rmtree("data")
