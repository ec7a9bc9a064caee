"""What the scripts share: two copies of the built server, and calls to them."""
import contextlib
import http.client
import itertools
import json
import os
import subprocess
import threading
import time
from concurrent.futures import ThreadPoolExecutor

TOKEN = "a token for the large village test"
PORTS = [int(os.environ["PORT"]), int(os.environ["PORT"]) + 1]

next_port = itertools.cycle(PORTS)
local = threading.local()


def encode(body):
    return json.dumps(body, separators=(",", ":"))


def send(method, path, body=None):
    if not hasattr(local, "connection"):
        local.connection = http.client.HTTPConnection("127.0.0.1", next(next_port), timeout=60)
    headers = {"authorization": f"Bearer {TOKEN}", "content-type": "application/json"}
    local.connection.request(method, path, None if body is None else encode(body), headers)
    reply = local.connection.getresponse()
    return reply.status, reply.read()


def call(method, path, body=None, expect=200):
    status, text = send(method, path, body)
    assert status == expect, (method, path, status, text[:300])
    return json.loads(text)


def in_parallel(work, items):
    with ThreadPoolExecutor(16) as pool:
        return list(pool.map(work, items))


def add(path, **fields):
    return call("POST", path, fields, expect=201)["id"]


def add_households(village, count):
    path = f"/villages/{village}/households"
    return in_parallel(lambda n: add(path, code=f"{n}", name=f"Household {n}"), range(count))


def enter_all(accounts):
    def enter(household):
        call("PUT", f"/households/{household}/account", {"parcels": accounts[household]})

    in_parallel(enter, accounts)


def report(path):
    began = time.monotonic()
    reply = call("GET", path)
    print(f"{path} took {time.monotonic() - began:.2f} s", flush=True)
    return reply


def deal(household, area, terms="lease"):
    return {"household": household, "terms": terms, "area": area}


def areas(reply):
    return reply["cultivated"], reply["idle"], reply["unresolved"]


def wait_for(port):
    for _ in range(600):
        try:
            connection = http.client.HTTPConnection("127.0.0.1", port)
            connection.request("GET", "/healthz")
            if connection.getresponse().status == 200:
                return
        except OSError:
            pass
        time.sleep(0.1)
    raise SystemExit("the server didn't start")


@contextlib.contextmanager
def two_servers():
    servers = [
        subprocess.Popen(os.environ["PROGRAM"], env={**os.environ, "PORT": f"{port}", "ADMIN_TOKEN": TOKEN})
        for port in PORTS
    ]
    try:
        for port in PORTS:
            wait_for(port)
        yield
    finally:
        for server in servers:
            server.terminate()
            server.wait()
